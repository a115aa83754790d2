// What may go into the wagon for a group.
import json { Json }
import sql { Row }
import ./dry_matter { whole }
import ./shares
import ./units { Limit, Name, Weight }

pub data Feed is Json, Row { pile: Name, ingredient: Name, kg: Weight }

pub fn has_forbidden(mix: [Feed], forbidden: [Name]) -> Bool {
  claim result == any feed in mix { feed.kg > 0 and forbidden.has(feed.ingredient) }

  mix.any(feed => feed.kg > 0 and forbidden.has(feed.ingredient))
}

pub data NextLoad is Json {
  discard_first_kg: Weight,  // Nothing, or all that's aboard.
  carried_kg: Weight,
  add: List<Feed>,
}

// Plans a mix of at least `batch_kg` in the proportions of `recipe`, counting what's aboard toward
// it. That's thrown out if it's forbidden, or if it would put the mix off by more than `tolerance`.
pub fn next_load(
  recipe: [Feed],
  forbidden: [Name],
  batch_kg: Weight,
  aboard: [Feed],
  tolerance: Limit,
) -> NextLoad {
  proved require every feed in recipe { not forbidden.has(feed.ingredient) }
  require recipe.sum(feed => feed.kg) > 0

  // Nothing that's forbidden is added, or is still in the wagon when the group is fed.
  claim not has_forbidden(result.add, forbidden)
  claim if has_forbidden(aboard, forbidden) { result.carried_kg == 0 }

  spec all_aboard = aboard.sum(feed => feed.kg)
  claim result.discard_first_kg + result.carried_kg == all_aboard
  claim result.carried_kg == 0 or result.discard_first_kg == 0

  // The wagon is filled to the batch's weight, and no further.
  claim result.carried_kg + result.add.sum(feed => feed.kg) == max(batch_kg, result.carried_kg)

  aboard_kg = aboard.sum(feed => feed.kg)
  if not has_forbidden(aboard, forbidden)
      and top_up(recipe, batch_kg, aboard, tolerance) is some(kgs) {
    return NextLoad { discard_first_kg: 0, carried_kg: aboard_kg, add: with_weights(recipe, kgs) }
  }

  kgs = shares.split(batch_kg, recipe.map(feed => feed.kg))
  NextLoad { discard_first_kg: aboard_kg, carried_kg: 0, add: with_weights(recipe, kgs) }
}

// Returns what to add of each of the recipe's piles, or none if too much of what's aboard has no
// place in the recipe. What has no place takes the room of the rest, in proportion.
fn top_up(recipe: [Feed], batch_kg: Weight, aboard: [Feed], tolerance: Limit) -> List<Weight>? {
  require recipe.sum(feed => feed.kg) > 0
  claim if result is some(kgs) {
    kgs.size == recipe.size and kgs.sum() == max(batch_kg - aboard.sum(feed => feed.kg), 0)
  }

  aboard_kg = aboard.sum(feed => feed.kg)
  mix_kg = max(batch_kg, aboard_kg)
  targets = shares.split(mix_kg, recipe.map(feed => feed.kg))
  missing = List.filled_by(recipe.size, i => shortfall(targets[i], recipe[i].pile, aboard))

  room_kg = mix_kg - aboard_kg
  misplaced_kg = missing.sum() - room_kg
  if misplaced_kg.units * whole > mix_kg.units * tolerance.units { return none }
  if room_kg == 0 { return List.filled(recipe.size, Weight(0)) }
  shares.split(room_kg, missing)
}

fn shortfall(target: Weight, pile: Name, aboard: [Feed]) -> Weight {
  max(target - aboard.sum(feed => if feed.pile == pile { feed.kg } else { 0 }), 0)
}

fn with_weights(recipe: [Feed], kgs: [Weight]) -> List<Feed> {
  require kgs.size == recipe.size
  claim result.size == recipe.size and result.sum(feed => feed.kg) == kgs.sum()
  claim every i in 0..recipe.size { result[i] == Feed { ..recipe[i], kg: kgs[i] } }

  var feeds = List<Feed>()
  for i, feed in recipe { feeds.push(Feed { ..feed, kg: kgs[i] }) }
  feeds
}
