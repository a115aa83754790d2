// What may go into the wagon for a group.
import json { Json }
import sql { Row }
import ./units { Name, Weight }

pub data Feed is Json, Row { pile: Name, ingredient: Name, kg: Weight }

pub fn has_forbidden(mix: [Feed], forbidden: [Name]) -> Bool {
  claim result == any feed in mix { feed.kg > 0 and forbidden.has(feed.ingredient) }

  mix.any(feed => feed.kg > 0 and forbidden.has(feed.ingredient))
}
