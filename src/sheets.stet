// Issuing a day's loading sheet. Its weights are stored, since the next sheet is measured against
// them. sheet_views.stet shows them, with the bans that hold at that moment.
import error
import sql { Row }
import server/db { Tx }
import ./access
import ./adjustment { Appetite, Meal, Need, Portion }
import ./calendar
import ./groups
import ./intake
import ./piles
import ./units { Cows, Day, Limit, Name }

// Older leftovers say too little about tomorrow's appetite.
const leftover_days = 7

// One group's part of a sheet.
pub data Entry is Row {
  group_name: Name,
  day: Day,
  cows: Cows,
  appetite_percent: Appetite,
  daily_limit_percent: Limit,
}

data PortionRow is Row { group_name: Name, day: Day, portion: Portion }

pub fn is_issued(edit tx: Tx, day: Day) -> Bool {
  tx.one<Day>("select day from {access.sheets()} where day = {day}") is not none
}

// Issuing a day again starts from the same earlier sheet, so adjustments don't pile up.
pub fn issue(edit tx: Tx, day: Day) {
  calendar.refuse_after(calendar.tomorrow(), day)
  if day < calendar.today() { fail error.conflict("That day is over.", code: "past_day") }

  tx.execute("insert into {access.sheets()} (day) values ({day}) on conflict (day) do nothing")
  for group in groups.names(edit tx) { revise(edit tx, group, from: day) }
}

// Works out the group's part of each sheet from that day on, in order, since each one rests on the
// one before. Weights that the robot has begun to feed stand, and so do those that they rest on.
pub fn revise(edit tx: Tx, group: Name, from: Day) {
  first = max(from, calendar.today())
  days = tx.all<Day>("select day from {access.sheets()} where day >= {first} order by day")
  last_begun = days.find_last_where(day => has_begun(edit tx, group, day))
  first_open = if last_begun is some(at) { at + 1 } else { 0 }
  for day in days[first_open..] { write_entry(edit tx, group, day) }
}

fn has_begun(edit tx: Tx, group: Name, day: Day) -> Bool {
  entry_on(edit tx, group, day) is not none and intake.dropped_to(edit tx, group, day) > 0
}

fn write_entry(edit tx: Tx, group: Name, day: Day) {
  tx.execute("delete from {access.sheet_entries()} where group_name = {group} and day = {day}")
  plan = groups.plan_on(edit tx, group, day)
  ration = plan.ration else return
  if plan.cows == 0 { return }

  last = tx.one<Entry>("""
    select * from {access.sheet_entries()} where group_name = {group} and day < {day}
    order by day desc limit 1
    """)
  last_portions = if last is some(entry) { portions_of(edit tx, entry) } else { List<Portion>() }
  appetite = adjustment.next_appetite(
    last?.appetite_percent else 100,
    latest_meal(edit tx, group, day),
    ration.limits,
  )

  moistures = piles.moistures(edit tx, ration.lines.map(line => (line.pile, day)))
  var rows = List<PortionRow>()
  for i, line in ration.lines {
    need = Need {
      pile: line.pile,
      ration_dry_kg: line.dry_kg_per_cow * plan.cows,
      moisture_percent: moistures[i],
    }

    before = last_portions.first_where(portion => portion.need.pile == line.pile)
    portion = adjustment.next_portion(need, before, appetite, ration.limits)
    rows.push(PortionRow { group_name: group, day, portion })
  }

  tx.insert(access.sheet_entries(), Entry {
    group_name: group,
    day,
    cows: plan.cows,
    appetite_percent: appetite,
    daily_limit_percent: ration.limits.daily_limit_percent,
  })

  _ = tx.insert_all(access.sheet_portions(), rows)
}

// The last day before `day` on which the group had a ration, was fed and had its leftovers weighed.
fn latest_meal(edit tx: Tx, group: Name, day: Day) -> Meal? {
  weighed_days = tx.all<Day>("""
    select day from {access.leftovers()}
    where group_name = {group} and day < {day} and day >= {day}::date - {leftover_days}::int
    order by day desc
    """)

  // The appetite will only scale the feed that's allowed, so it's measured on that.
  banned = groups.piles_forbidden_to(edit tx, group)
  for weighed in weighed_days {
    ate = intake.on_day(edit tx, group, weighed)
    if ate.dropped_kg > 0 and ate.percent_without(banned) is some(percent_of_ration) {
      leftover_kg = ate.leftover_kg else panic("that day's leftovers were weighed")
      return Meal { dropped_kg: ate.dropped_kg, leftover_kg, percent_of_ration }
    }
  }

  none
}

pub fn entry_on(edit tx: Tx, group: Name, day: Day) -> Entry? {
  tx.one<Entry>("select * from {access.sheet_entries()} where group_name = {group} and day = {day}")
}

fn portions_of(edit tx: Tx, entry: Entry) -> List<Portion> {
  tx.all<Portion>("""
    select * from {access.sheet_portions()}
    where group_name = {entry.group_name} and day = {entry.day} order by pile
    """)
}
