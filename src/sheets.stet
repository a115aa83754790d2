// Issuing a day's loading sheet. Its weights are stored, since the next sheet is measured against
// them. sheet_views.stet shows them, with the bans that hold at that moment.
import error
import sql { Row }
import server/db { Tx }
import ./access { Worker }
import ./adjustment { Appetite, Meal, Need, Portion }
import ./bans
import ./baselines { AppetiteScale, LastPortion, unscaled }
import ./calendar
import ./changeovers
import ./groups
import ./intake
import ./piles
import ./steps
import ./succession { Part, SplitRation }
import ./units { Cows, Day, Limit, Moisture, Name, Weight }

// Older leftovers say too little about tomorrow's appetite.
const leftover_days = 7

// One group's sheet for a day, apart from its portions.
pub data Entry is Row {
  group_name: Name,
  day: Day,
  cows: Cows,
  appetite_percent: Appetite,
  daily_limit_percent: Limit,
  scale: AppetiteScale,      // It's kept so that the database can check the limit.
  ration_piles: List<Name>,  // As written, before any split. An older build's sheet has none.
}

data PortionRow is Row { group_name: Name, day: Day, portion: Portion }

pub fn is_issued(edit tx: Tx, day: Day) -> Bool {
  tx.one<Day>("select day from {access.sheets()} where day = {day}") is not none
}

// Issuing a day again starts from the same earlier sheet, so adjustments don't pile up.
pub fn issue(edit tx: Tx, day: Day) {
  calendar.refuse_after(calendar.tomorrow(), day)
  if day < calendar.today() { fail error.conflict("That day is over.", code: "past_day") }

  tx.execute("insert into {access.sheets()} (day) values ({day}) on conflict (day) do nothing")
  for group in groups.names(edit tx) { revise(edit tx, group, from: day) }
}

// Works out the group's entry on each sheet from that day on, in order, since each one rests on the
// one before. Weights that the robot has begun to feed stand, and so do those that they rest on.
pub fn revise(edit tx: Tx, group: Name, from: Day) {
  days = days_in_use(edit tx, from)
  last_begun = days.find_last_where(day => has_begun(edit tx, group, day))
  first_open = if last_begun is some(at) { at + 1 } else { 0 }
  for day in days[first_open..] { write_entry(edit tx, group, day) }
}

// For a change in the number of cows. What's been dropped still counts toward the new weights.
pub fn revise_even_if_begun(edit tx: Tx, group: Name, from: Day) {
  for day in days_in_use(edit tx, from) { write_entry(edit tx, group, day) }
}

data GroupDay is Row { group_name: Name, day: Day }

// Works each group out again from its first sheet that has the pile, even if feeding has begun. The
// same share of each day's feed stays due.
pub fn revise_for_empty_pile(worker: Worker, edit tx: Tx, pile: Name, from: Day) {
  firsts = tx.all<GroupDay>("""
    select distinct on (group_name) group_name, day from {access.sheet_portions()}
    where pile = {pile} and day >= {from} order by group_name, day
    """)
  for first in firsts {
    for day in days_in_use(edit tx, first.day) {
      rewrite_keeping_share(worker, edit tx, first.group_name, day)
    }
  }
}

fn rewrite_keeping_share(worker: Worker, edit tx: Tx, group: Name, day: Day) {
  dropped_kg = intake.dropped_to(edit tx, group, day)
  if dropped_kg == 0 { return write_entry(edit tx, group, day) }

  old_total = allowed_total(edit tx, group, day)
  write_entry(edit tx, group, day)
  new_total = allowed_total(edit tx, group, day)
  counted_kg = succession.rescale_drops(counted_drops(edit tx, group, day), old_total, new_total)
  tx.execute("""
    insert into {access.edit_rescaled_drops(worker)} (group_name, day, dropped_kg, counted_kg)
    values ({group}, {day}, {dropped_kg}, {counted_kg})
    on conflict (group_name, day) do update
    set dropped_kg = excluded.dropped_kg, counted_kg = excluded.counted_kg
    """)
}

fn allowed_total(edit tx: Tx, group: Name, day: Day) -> Weight {
  entry = entry_on(edit tx, group, day) else return 0
  forbidden_piles = bans.forbidden_piles(edit tx, group)
  allowed =
    portions_of(edit tx, entry).filter(portion => not forbidden_piles.has(portion.need.pile))
  allowed.sum(portion => portion.kg)
}

data RescaledDrops is Row { dropped_kg: Weight, counted_kg: Weight }

// What the group's drops count for toward that day's sheet. That's their weight, unless a pile has
// run out since.
pub fn counted_drops(edit tx: Tx, group: Name, day: Day) -> Weight {
  dropped_kg = intake.dropped_to(edit tx, group, day)
  earlier = tx.one<RescaledDrops>(
    "select * from {access.rescaled_drops()} where group_name = {group} and day = {day}"
  ) else return dropped_kg
  earlier.counted_kg + (dropped_kg - earlier.dropped_kg)
}

fn days_in_use(edit tx: Tx, from: Day) -> List<Day> {
  first = max(from, calendar.today())
  tx.all<Day>("select day from {access.sheets()} where day >= {first} order by day")
}

fn has_begun(edit tx: Tx, group: Name, day: Day) -> Bool {
  entry_on(edit tx, group, day) is not none and intake.dropped_to(edit tx, group, day) > 0
}

fn write_entry(edit tx: Tx, group: Name, day: Day) {
  tx.execute("delete from {access.sheet_entries()} where group_name = {group} and day = {day}")
  plan = groups.plan_on(edit tx, group, day)
  ration = plan.ration else return
  if plan.cows == 0 { return }

  last = tx.one<Entry>("""
    select * from {access.sheet_entries()} where group_name = {group} and day < {day}
    order by day desc limit 1
    """)
  last_portions = if last is some(entry) { portions_of(edit tx, entry) } else { List<Portion>() }

  // The appetite will only scale the feed that's allowed, so it's measured on that.
  forbidden_piles = bans.forbidden_piles(edit tx, group)
  split = ration.split(changeovers.on_day(edit tx, day), day)
  per_cow = split.dry_per_cow(without: forbidden_piles)
  var previous: Appetite = 100, scale = unscaled
  if last is some(entry) {
    restated = restate_appetite(entry, last_portions, forbidden_piles, per_cow)
    previous = restated.to

    // Under a limit of 0 the weights didn't follow the appetite, so there's nothing to scale back.
    if entry.daily_limit_percent > 0 { scale = restated }
  }

  appetite = adjustment.next_appetite(
    previous,
    latest_meal(edit tx, group, day, forbidden_piles, per_cow),
    ration.limits,
  )

  lines = split.parts
  moistures = piles.moistures(edit tx, lines.map(line => (line.pile, day)))
  pile_steps = steps.of_piles(edit tx, lines.map(line => line.pile))
  known = piles.find_all(
    edit tx,
    lines.map(line => line.pile) + last_portions.map(portion => portion.need.pile),
  )
  tested = if last is some(entry) {
    with_tests(edit tx, entry.day, last_portions)
  } else {
    List<LastPortion>()
  }

  last_by_ingredient = tested.group_by(before => known[before.portion.need.pile].ingredient)

  var rows = List<PortionRow>()
  for i, line in lines {
    need = Need {
      pile: line.pile,
      ration_dry_kg: line.dry_kg_per_cow * plan.cows,
      moisture_percent: moistures[i],
      step_kg: pile_steps.get(line.pile),
    }

    before = last_by_ingredient.get(known[line.pile].ingredient) else []
    portion = adjustment.next_portion(need, before, appetite, ration.limits, scale)
    rows.push(PortionRow { group_name: group, day, portion })
  }

  tx.insert(access.sheet_entries(), Entry {
    group_name: group,
    day,
    cows: plan.cows,
    appetite_percent: appetite,
    daily_limit_percent: ration.limits.daily_limit_percent,
    scale,
    ration_piles: split.written_piles,
  })

  _ = tx.insert_all(access.sheet_portions(), rows)
}

fn with_tests(edit tx: Tx, day: Day, portions: [Portion]) -> List<LastPortion> {
  moistures = piles.moistures(edit tx, portions.map(portion => (portion.need.pile, day)))
  List.filled_by(portions.size, i => LastPortion {
    portion: portions[i],
    tested_percent: moistures[i],
  })
}

fn restate_appetite(
  last: Entry,
  portions: [Portion],
  forbidden_piles: [Name],
  per_cow: Weight,
) -> AppetiteScale {
  old_per_cow = last.ration(portions).dry_per_cow(without: forbidden_piles)
  AppetiteScale {
    from: last.appetite_percent,
    to: adjustment.restate(last.appetite_percent, old_per_cow, per_cow),
  }
}

// The last day before `day` on which the group had a ration, was fed and had its leftovers weighed.
// Its percentage is restated for a ration of `per_cow`.
fn latest_meal(
  edit tx: Tx,
  group: Name,
  day: Day,
  forbidden_piles: [Name],
  per_cow: Weight,
) -> Meal? {
  weighed_days = tx.all<Day>("""
    select day from {access.leftovers()}
    where group_name = {group} and day < {day} and day >= {day}::date - {leftover_days}::int
    order by day desc
    """)

  for weighed in weighed_days {
    feeding = intake.feeding_on(edit tx, group, weighed)
    successions = changeovers.on_day(edit tx, weighed)
    ration = if entry_on(edit tx, group, weighed) is some(entry) {
      entry.ration(portions_of(edit tx, entry))
    } else {
      groups.split_ration_on(edit tx, group, weighed, successions)
    }

    withheld_piles = bans.piles_withheld_from_meal(edit tx, group, weighed)
    meal = feeding.as_meal(ration, successions, withheld_piles) else continue

    // Both totals leave out the same piles, so that lifting a ban isn't a change of ration.
    old_per_cow = ration.dry_per_cow(without: forbidden_piles)
    percent_of_ration = adjustment.restate(meal.percent_of_ration, old_per_cow, per_cow)
    return Meal { ..meal, percent_of_ration }
  }

  none
}

// The ration that the entry was worked out with. The dated one may have been replaced since.
fn Entry.ration(self, portions: [Portion]) -> SplitRation {
  parts = portions.map(portion => Part {
    pile: portion.need.pile,
    dry_kg_per_cow: portion.need.ration_dry_kg.div(@cows, :floor),
  })

  SplitRation { written_piles: @ration_piles, parts }
}

pub fn entry_on(edit tx: Tx, group: Name, day: Day) -> Entry? {
  tx.one<Entry>("select * from {access.sheet_entries()} where group_name = {group} and day = {day}")
}

fn portions_of(edit tx: Tx, entry: Entry) -> List<Portion> {
  tx.all<Portion>("""
    select * from {access.sheet_portions()}
    where group_name = {entry.group_name} and day = {entry.day} order by pile
    """)
}
