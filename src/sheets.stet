// Issuing a day's loading sheet. Its weights are stored, since the next sheet is measured against
// them. entries.stet works them out, and sheet_views.stet shows them, with the bans that hold at
// that moment.
import error
import sql { Row }
import server/db { Tx }
import ./access { Worker }
import ./adjustment { Portion }
import ./bans
import ./calendar
import ./changeovers
import ./entries { Entry, Facts, LastMeal, LastSheet }
import ./groups
import ./intake
import ./piles
import ./steps
import ./succession
import ./units { Day, Name, Weight }

// Older leftovers say too little about tomorrow's appetite.
const leftover_days = 7

pub fn is_issued(edit tx: Tx, day: Day) -> Bool {
  tx.one<Day>("select day from {access.sheets()} where day = {day}") is not none
}

// Issuing a day again starts from the same earlier sheet, so adjustments don't pile up.
pub fn issue(edit tx: Tx, day: Day) {
  calendar.refuse_after(calendar.tomorrow(), day)
  if day < calendar.today() { fail error.conflict("That day is over.", code: "past_day") }

  tx.execute("insert into {access.sheets()} (day) values ({day}) on conflict (day) do nothing")
  for group in groups.names(edit tx) { revise(edit tx, group, from: day) }
}

// Works out the group's entry on each sheet from that day on, in order, since each one rests on the
// one before. Weights that the robot has begun to feed stand, and so do those that they rest on.
pub fn revise(edit tx: Tx, group: Name, from: Day) {
  days = days_in_use(edit tx, from)
  last_begun = days.find_last_where(day => has_begun(edit tx, group, day))
  first_open = if last_begun is some(at) { at + 1 } else { 0 }
  for day in days[first_open..] { write_entry(edit tx, group, day) }
}

// For a change in the number of cows. What's been dropped still counts toward the new weights.
pub fn revise_even_if_begun(edit tx: Tx, group: Name, from: Day) {
  for day in days_in_use(edit tx, from) { write_entry(edit tx, group, day) }
}

fn days_in_use(edit tx: Tx, from: Day) -> List<Day> {
  first = max(from, calendar.today())
  tx.all<Day>("select day from {access.sheets()} where day >= {first} order by day")
}

fn has_begun(edit tx: Tx, group: Name, day: Day) -> Bool {
  entry_on(edit tx, group, day) is not none and intake.dropped_to(edit tx, group, day) > 0
}

// ## When a pile runs out

data GroupDay is Row { group_name: Name, day: Day }

// Works each group out again from its first sheet that has the pile, even if feeding has begun. The
// same share of each day's feed stays due.
pub fn revise_for_empty_pile(worker: Worker, edit tx: Tx, pile: Name, from: Day) {
  firsts = tx.all<GroupDay>("""
    select distinct on (group_name) group_name, day from {access.sheet_portions()}
    where pile = {pile} and day >= {from} order by group_name, day
    """)
  for first in firsts {
    for day in days_in_use(edit tx, first.day) {
      rewrite_keeping_share(worker, edit tx, first.group_name, day)
    }
  }
}

fn rewrite_keeping_share(worker: Worker, edit tx: Tx, group: Name, day: Day) {
  dropped_kg = intake.dropped_to(edit tx, group, day)
  if dropped_kg == 0 { return write_entry(edit tx, group, day) }

  old_total = allowed_total(edit tx, group, day)
  write_entry(edit tx, group, day)
  new_total = allowed_total(edit tx, group, day)
  counted_kg = succession.rescale_drops(counted_drops(edit tx, group, day), old_total, new_total)
  tx.execute("""
    insert into {access.edit_rescaled_drops(worker)} (group_name, day, dropped_kg, counted_kg)
    values ({group}, {day}, {dropped_kg}, {counted_kg})
    on conflict (group_name, day) do update
    set dropped_kg = excluded.dropped_kg, counted_kg = excluded.counted_kg
    """)
}

fn allowed_total(edit tx: Tx, group: Name, day: Day) -> Weight {
  entry = entry_on(edit tx, group, day) else return 0
  forbidden_piles = bans.forbidden_piles(edit tx, group)
  allowed =
    portions_of(edit tx, entry).filter(portion => not forbidden_piles.has(portion.need.pile))
  allowed.sum(portion => portion.kg)
}

data RescaledDrops is Row { dropped_kg: Weight, counted_kg: Weight }

// What the group's drops count for toward that day's sheet. That's their weight, unless a pile has
// run out since.
pub fn counted_drops(edit tx: Tx, group: Name, day: Day) -> Weight {
  dropped_kg = intake.dropped_to(edit tx, group, day)
  earlier = tx.one<RescaledDrops>(
    "select * from {access.rescaled_drops()} where group_name = {group} and day = {day}"
  ) else return dropped_kg
  earlier.counted_kg + (dropped_kg - earlier.dropped_kg)
}

// ## Stored entries

data PortionRow is Row { group_name: Name, day: Day, portion: Portion }

fn write_entry(edit tx: Tx, group: Name, day: Day) {
  tx.execute("delete from {access.sheet_entries()} where group_name = {group} and day = {day}")
  facts = read_facts(edit tx, group, day) else return
  (entry, portions) = entries.work_out(facts)
  tx.insert(access.sheet_entries(), entry)
  _ = tx.insert_all(
    access.sheet_portions(),
    portions.map(portion => PortionRow { group_name: group, day, portion }),
  )
}

pub fn entry_on(edit tx: Tx, group: Name, day: Day) -> Entry? {
  tx.one<Entry>("select * from {access.sheet_entries()} where group_name = {group} and day = {day}")
}

fn portions_of(edit tx: Tx, entry: Entry) -> List<Portion> {
  tx.all<Portion>("""
    select * from {access.sheet_portions()}
    where group_name = {entry.group_name} and day = {entry.day} order by pile
    """)
}

// ## What an entry is worked out from

// Returns none for a group with no ration or no cows, which isn't on the sheet.
fn read_facts(edit tx: Tx, group: Name, day: Day) -> Facts? {
  written = try groups.ration_on(edit tx, group, day)
  cows = groups.cows_on(edit tx, group, day)
  if cows == 0 { return none }

  ration = written.split(changeovers.on_day(edit tx, day), day)
  last_sheet = read_last_sheet(edit tx, group, day)
  ration_piles = ration.parts.map(part => part.pile)
  last_piles = if last_sheet is some(last) { last.tests.keys() } else { List<Name>() }
  known = piles.find_all(edit tx, ration_piles + last_piles)
  Facts {
    group,
    day,
    cows,
    ration,
    limits: written.limits,
    forbidden_piles: bans.forbidden_piles(edit tx, group),
    last_sheet,
    last_meal: read_last_meal(edit tx, group, day),
    moistures: piles.moistures_on(edit tx, ration_piles, day),
    steps: steps.of_piles(edit tx, ration_piles),
    ingredients: Map.of(known.values(), pile => (pile.name, pile.ingredient)),
  }
}

fn read_last_sheet(edit tx: Tx, group: Name, day: Day) -> LastSheet? {
  entry = try tx.one<Entry>("""
    select * from {access.sheet_entries()} where group_name = {group} and day < {day}
    order by day desc limit 1
    """)
  portions = portions_of(edit tx, entry)
  tests = piles.moistures_on(edit tx, portions.map(portion => portion.need.pile), entry.day)
  LastSheet { entry, portions, tests }
}

// The last day before `day` on which the group had a ration, was fed and had its leftovers weighed.
fn read_last_meal(edit tx: Tx, group: Name, day: Day) -> LastMeal? {
  weighed_days = tx.all<Day>("""
    select day from {access.leftovers()}
    where group_name = {group} and day < {day} and day >= {day}::date - {leftover_days}::int
    order by day desc
    """)

  for weighed in weighed_days {
    successions = changeovers.on_day(edit tx, weighed)
    ration = if entry_on(edit tx, group, weighed) is some(entry) {
      entry.ration(portions_of(edit tx, entry))
    } else {
      groups.split_ration_on(edit tx, group, weighed, successions)
    }

    feeding = intake.feeding_on(edit tx, group, weighed)
    withheld_piles = bans.piles_withheld_from_meal(edit tx, group, weighed)
    if feeding.as_meal(ration, successions, withheld_piles) is some(meal) {
      return LastMeal { meal, ration }
    }
  }

  none
}
