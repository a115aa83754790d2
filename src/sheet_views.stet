// The loading sheet as the robot and the workers read it.
import error
import json { Json }
import sql { Row }
import server/db { Tx }
import server/http
import server/verbs { Verbs }
import ./access { Anybody }
import ./groups
import ./intake
import ./loading { Feed, NextLoad }
import ./sheets { Entry }
import ./units { Cows, Day, Kg, Moisture, Name, Percent, Limit, Weighing, Weight }

pub fn add_routes(edit router: http.Router<Text>) {
  router.change("PUT /sheets/:day", issue_sheet)
  router.query("GET /sheets/:day", show_sheet)
  router.query("GET /sheets/:day/next-load/:group", show_next_load)
}

data Sheet is Json { day: Day, groups: List<GroupSheet> }

data GroupSheet {
  group: Name,
  cows: Cows,
  appetite_percent: Percent,
  daily_limit_percent: Limit,
  total_kg: Kg,
  lines: List<Line>,
  left_out: List<Name>,  // The ration's piles whose ingredient is forbidden.
  forbidden: List<Name>,

  // Whether the wagon holds something that's forbidden, or will after another group's load.
  empty_wagon_first: Bool = false,
}

data Line is Row {
  pile: Name,
  ingredient: Name,
  kg: Weight,
  baseline_kg: Kg,
  wanted_kg: Kg,
  ration_dry_kg: Kg,
  moisture_percent: Moisture,
}

fn Line.feed(self) -> Feed { Feed { pile: @pile, ingredient: @ingredient, kg: @kg } }

fn issue_sheet(caller: Anybody, edit tx: Tx, day: Day) -> Sheet {
  sheets.issue(edit tx, day)
  show_sheet(caller, edit tx, day)
}

fn show_sheet(_: Anybody, edit tx: Tx, day: Day) -> Sheet {
  if not sheets.is_issued(edit tx, day) {
    fail error.new(404, "That day's sheet hasn't been issued.", code: "no_sheet")
  }

  entries =
    tx.all<Entry>("select * from {access.sheet_entries()} where day = {day} order by group_name")
  var parts = entries.map(entry => read_group(edit tx, entry))

  // Groups may be fed in any order, so any of this may be left in the wagon.
  in_wagon = feed_aboard(edit tx) + parts.flat_map(part => part.lines.map(line => line.feed()))
  for edit part in parts {
    part.empty_wagon_first = loading.has_forbidden(in_wagon, part.forbidden)
  }

  Sheet { day, groups: parts }
}

fn read_group(edit tx: Tx, entry: Entry) -> GroupSheet {
  lines = tx.all<Line>("""
    select portion.*, pile.ingredient
    from {access.sheet_portions()} portion join {access.piles()} pile on pile.name = portion.pile
    where portion.group_name = {entry.group_name} and portion.day = {entry.day} order by portion.pile
    """)
  group_sheet(entry, lines, groups.forbidden_to(edit tx, entry.group_name))
}

fn group_sheet(entry: Entry, lines: [Line], forbidden: [Name]) -> GroupSheet {
  claim every line in result.lines { not forbidden.has(line.ingredient) and lines.has(line) }
  claim every line in lines { forbidden.has(line.ingredient) or result.lines.has(line) }

  allowed = lines.filter(line => not forbidden.has(line.ingredient))
  GroupSheet {
    group: entry.group_name,
    cows: entry.cows,
    appetite_percent: entry.appetite_percent,
    daily_limit_percent: entry.daily_limit_percent,
    total_kg: allowed.sum(line => line.kg),
    lines: allowed,
    left_out: lines.filter(line => forbidden.has(line.ingredient)).map(line => line.pile),
    forbidden: copy forbidden,
  }
}

fn feed_aboard(edit tx: Tx) -> List<Feed> {
  tx.all<Feed>("""
    select lot.pile, pile.ingredient, sum(lot.kg) as kg
    from {access.wagon_lots()} lot join {access.piles()} pile on pile.name = lot.pile
    group by lot.pile, pile.ingredient order by lot.pile
    """)
}

// ## The next load
// The sheet has a whole day's weights. This is what to do now, with the wagon as it is.

data Batch is http.Query { max_kg: Weighing? = none }

// `load` is none once the group has had its feed for the day.
data LoadOrder { due_kg: Weight, drop_kg: Weight, load: NextLoad? }
LoadOrder is Json { writes_null = true }

fn show_next_load(_: Anybody, edit tx: Tx, day: Day, group: Name, batch: Batch) -> LoadOrder {
  entry = sheets.entry_on(edit tx, group, day)
    else fail error.new(404, "That group has no sheet for that day.", code: "no_sheet")
  part = read_group(edit tx, entry)
  load_order(part, intake.dropped_to(edit tx, group, day), batch.max_kg, feed_aboard(edit tx))
}

fn load_order(
  part: GroupSheet,
  dropped_kg: Weight,
  max_kg: Weighing?,
  aboard: [Feed],
) -> LoadOrder {
  proved require every line in part.lines { not part.forbidden.has(line.ingredient) }

  // The group gets the rest of its day's feed and no more, and nothing that's forbidden to it.
  claim result.due_kg == max(part.total_kg - dropped_kg, 0) and result.drop_kg <= result.due_kg
  claim (result.load is none) == (result.due_kg == 0)
  claim if result.load is some(load) {
    not loading.has_forbidden(load.add, part.forbidden)
      and (load.carried_kg == 0 or not loading.has_forbidden(aboard, part.forbidden))
  }

  due_kg = max(part.total_kg - dropped_kg, 0)
  if due_kg == 0 { return LoadOrder { due_kg, drop_kg: 0, load: none } }

  drop_kg = if max_kg is some(most) { min(due_kg, most) } else { due_kg }
  recipe = part.lines.map(line => line.feed())
  load = loading.next_load(recipe, part.forbidden, drop_kg, aboard, part.daily_limit_percent)
  LoadOrder { due_kg, drop_kg, load }
}
