// The loading sheet as the robot and the workers read it.
import error
import json { Json }
import sql { Row }
import server/db { Tx }
import server/http
import server/verbs { Verbs }
import ./access { Anybody }
import ./bans
import ./changeovers
import ./entries { Entry }
import ./groups
import ./loading { Feed, NextLoad }
import ./sheets
import ./stock
import ./succession { Successions }
import ./units { Cows, Day, Kg, Moisture, Name, Percent, Limit, Weighing, Weight }

pub fn add_routes(edit router: http.Router<Text>) {
  router.change("PUT /sheets/:day", issue_sheet)
  router.query("GET /sheets/:day", show_sheet)
  router.query("GET /sheets/:day/next-load/:group", show_next_load)
}

data Sheet is Json { day: Day, groups: List<GroupSheet>, running_low: List<Name> }

data GroupSheet {
  group: Name,
  cows: Cows,
  appetite_percent: Percent,
  daily_limit_percent: Limit,
  total_kg: Kg,
  lines: List<Line>,
  left_out: List<Name>,  // The ration's piles whose ingredient is forbidden.
  forbidden: List<Name>,

  // Whether the wagon holds something that's forbidden, or will after another group's load.
  empty_wagon_first: Bool = false,
}

spec fn GroupSheet.obeys_bans(self) -> Bool {
  every line in @lines { not @forbidden.has(line.ingredient) }
}

data Line is Row {
  pile: Name,
  ingredient: Name,
  kg: Weight,
  baseline_kg: Kg,
  wanted_kg: Kg,
  ration_dry_kg: Kg,
  moisture_percent: Moisture,
}

fn Line.feed(self) -> Feed { Feed { pile: @pile, ingredient: @ingredient, kg: @kg } }

fn issue_sheet(caller: Anybody, edit tx: Tx, day: Day) -> Sheet {
  sheets.issue(edit tx, day)
  show_sheet(caller, edit tx, day)
}

fn show_sheet(_: Anybody, edit tx: Tx, day: Day) -> Sheet {
  // Each group's sheet obeys the bans that this request read for that group.
  claim if succeeds {
    every group_sheet in result.groups {
      group_sheet.obeys_bans()
        and bans.forbidden_ingredients(group: group_sheet.group) returned group_sheet.forbidden
    }
  }

  if not sheets.is_issued(edit tx, day) {
    fail error.new(404, "That day's sheet hasn't been issued.", code: "no_sheet")
  }

  stored =
    tx.all<Entry>("select * from {access.sheet_entries()} where day = {day} order by group_name")
  var group_sheets = stored.map(entry => read_group(edit tx, entry))
  warn_of_carry_over(edit group_sheets, feed_aboard(edit tx))
  used = Set.of(group_sheets.flat_map(group_sheet => group_sheet.lines.map(line => line.pile)))
  Sheet { day, groups: group_sheets, running_low: stock.running_low(edit tx, used.keys()) }
}

// Groups may be fed in any order, so any group's feed may be left in the wagon for any other.
fn warn_of_carry_over(edit group_sheets: List<GroupSheet>, aboard: [Feed]) {
  claim group_sheets.size == (old group_sheets).size and every i in 0..group_sheets.size {
    group_sheets[i] == GroupSheet {
      ..(old group_sheets)[i],
      empty_wagon_first: may_meet_forbidden(group_sheets[i].forbidden, old group_sheets, aboard),
    }
  }

  in_wagon =
    aboard + group_sheets.flat_map(group_sheet => group_sheet.lines.map(line => line.feed()))
  for edit group_sheet in group_sheets {
    group_sheet.empty_wagon_first = loading.has_forbidden(in_wagon, group_sheet.forbidden)
  }
}

spec fn may_meet_forbidden(forbidden: [Name], group_sheets: [GroupSheet], aboard: [Feed]) -> Bool {
  (any feed in aboard { feed.kg > 0 and forbidden.has(feed.ingredient) })
    or any group_sheet in group_sheets {
      any line in group_sheet.lines { line.kg > 0 and forbidden.has(line.ingredient) }
    }
}

fn read_group(edit tx: Tx, entry: Entry) -> GroupSheet {
  claim if succeeds {
    result.group == entry.group_name
      and result.obeys_bans()
      and bans.forbidden_ingredients(group: entry.group_name) returned result.forbidden
  }

  lines = tx.all<Line>("""
    select portion.*, pile.ingredient
    from {access.sheet_portions()} portion join {access.piles()} pile on pile.name = portion.pile
    where portion.group_name = {entry.group_name} and portion.day = {entry.day} order by portion.pile
    """)
  apply_bans(entry, lines, bans.forbidden_ingredients(edit tx, entry.group_name))
}

fn apply_bans(entry: Entry, lines: [Line], forbidden: [Name]) -> GroupSheet {
  claim result.group == entry.group_name and result.forbidden == forbidden
  claim result.daily_limit_percent == entry.daily_limit_percent
  claim every line in result.lines { not forbidden.has(line.ingredient) and lines.has(line) }
  claim every line in lines { forbidden.has(line.ingredient) or result.lines.has(line) }

  // Nothing is fed in the banned feed's place.
  claim result.total_kg == result.lines.sum(line => line.kg)
  claim result.total_kg
    == lines.sum(line => if forbidden.has(line.ingredient) { 0 } else { line.kg })

  allowed = lines.filter(line => not forbidden.has(line.ingredient))
  GroupSheet {
    group: entry.group_name,
    cows: entry.cows,
    appetite_percent: entry.appetite_percent,
    daily_limit_percent: entry.daily_limit_percent,
    total_kg: allowed.sum(line => line.kg),
    lines: allowed,
    left_out: lines.filter(line => forbidden.has(line.ingredient)).map(line => line.pile),
    forbidden: copy forbidden,
  }
}

fn feed_aboard(edit tx: Tx) -> List<Feed> {
  tx.all<Feed>("""
    select lot.pile, pile.ingredient, sum(lot.kg) as kg
    from {access.wagon_lots()} lot join {access.piles()} pile on pile.name = lot.pile
    group by lot.pile, pile.ingredient order by lot.pile
    """)
}

data GroupFeed is Row { group_name: Name, feed: Feed }

// Each group's weights on that day's sheet, without what's forbidden to it.
fn recipes_on(edit tx: Tx, day: Day) -> List<List<Feed>> {
  names = groups.names(edit tx)  // The index of portions begins with the group.
  rows = tx.all<GroupFeed>("""
    select group_name, pile, ingredient, kg from {bans.allowed_portions()} portion
    where group_name = any({names}) and day = {day}
    """)
  rows.group_by(row => row.group_name).map((_, of_group) => of_group.map(row => row.feed))
}

// ## The next load
// The sheet has a whole day's weights. This is what to do now, with the wagon as it is.

data Batch is http.Query { max_kg: Weighing? = none }

// `load` is none once the group has had its feed for the day.
data LoadOrder { due_kg: Weight, drop_kg: Weight, load: NextLoad? }
LoadOrder is Json { writes_null = true }

fn show_next_load(_: Anybody, edit tx: Tx, day: Day, group: Name, batch: Batch) -> LoadOrder {
  // The load is safe by the bans of this group's entry, and the wagon as this request found it.
  claim before bans.forbidden_ingredients(_, read_for) {
    any sheets.entry_on(_, asked, _) returned found {
      asked == group and found is some(entry) and entry.group_name == read_for
    }
  }

  claim if succeeds and result.load is some(load) {
    any bans.forbidden_ingredients(_, _) returned forbidden {
      any feed_aboard(_) returned aboard { is_safe(load, forbidden, aboard) }
    }
  }

  // Its ceilings are those of the same day's sheet, and its changeovers are that day's.
  claim before load_order(_, _, _, _, sheet, successions) {
    recipes_on(day: day) returned sheet and changeovers.on_day(day: day) returned successions
  }

  entry = sheets.entry_on(edit tx, group, day)
    else fail error.new(404, "That group has no sheet for that day.", code: "no_sheet")
  group_sheet = read_group(edit tx, entry)
  dropped_kg = sheets.counted_drops(edit tx, group, day)
  load_order(
    group_sheet,
    dropped_kg,
    batch.max_kg,
    feed_aboard(edit tx),
    recipes_on(edit tx, day),
    changeovers.on_day(edit tx, day),
  )
}

fn load_order(
  group_sheet: GroupSheet,
  dropped_kg: Weight,
  max_kg: Weighing?,
  aboard: [Feed],
  sheet: [List<Feed>],
  successions: Successions,
) -> LoadOrder {
  proved require group_sheet.obeys_bans()

  // The group gets the rest of its day's feed and no more, and nothing that's forbidden to it.
  claim result.due_kg == max(group_sheet.total_kg - dropped_kg, 0)
  claim result.drop_kg == min(result.due_kg, max_kg else result.due_kg)
  claim (result.load is none) == (result.due_kg == 0)
  claim if result.load is some(load) { is_safe(load, group_sheet.forbidden, aboard) }

  // The recipe is the group's own sheet, and the tolerance is its daily limit.
  claim before loading.next_load(recipe, _, _, carried, tolerance, recipes) {
    recipe == group_sheet.lines.map(line => Feed {
      pile: line.pile,
      ingredient: line.ingredient,
      kg: line.kg,
    })
      and carried == loading.count_toward(recipe, aboard, successions)
      and tolerance == group_sheet.daily_limit_percent
      and recipes == sheet
  }

  claim if result.load is some(load) { loading.next_load(batch_kg: result.drop_kg) returned load }

  due_kg = max(group_sheet.total_kg - dropped_kg, 0)
  if due_kg == 0 { return LoadOrder { due_kg, drop_kg: 0, load: none } }

  drop_kg = if max_kg is some(most) { min(due_kg, most) } else { due_kg }
  recipe = group_sheet.lines.map(line => line.feed())
  counted = loading.count_toward(recipe, aboard, successions)
  load = loading.next_load(
    recipe, group_sheet.forbidden, drop_kg, counted, group_sheet.daily_limit_percent, sheet,
  )
  LoadOrder { due_kg, drop_kg, load }
}

// Nothing that's forbidden is added, and if any is aboard then all that's aboard is thrown out.
spec fn is_safe(load: NextLoad, forbidden: [Name], aboard: [Feed]) -> Bool {
  not loading.has_forbidden(load.add, forbidden)
    and if loading.has_forbidden(aboard, forbidden) {
      load.carried_kg == 0 and load.discard_first_kg == aboard.sum(feed => feed.kg)
    }
}
