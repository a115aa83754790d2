// Changeovers from one pile to the next. One that's replaced or ended is kept for the days on which
// it held.
import error
import json { Json }
import sql { Row }
import server/db { Tx }
import server/http
import server/verbs { Verbs }
import ./access { Nutritionist, Worker }
import ./calendar
import ./groups
import ./piles
import ./sheets
import ./succession { Changeover, Successions, Days }
import ./units { Day, Name }

pub fn add_routes(edit router: http.Router<Text>) {
  router.change("PUT /piles/:pile/changeover", set_changeover)
  router.change("DELETE /piles/:pile/changeover", end_changeover)
  router.change("PUT /piles/:pile/empty", mark_empty)
}

data PileChangeover is Row { pile: Name, changeover: Changeover }

pub fn on_day(edit tx: Tx, day: Day) -> Successions {
  rows = tx.all<PileChangeover>("""
    select pile, successor as "to", first_day, days, coalesce(empty_from <= {day}, false) as empty
    from {access.changeovers()} where set_on <= {day} and ended_on > {day}
    """)
  Map.of(rows, row => (row.pile, row.changeover))
}

// What the nutritionist sets of a changeover.
data Schedule is Json { to: Name, first_day: Day, days: Days }
Schedule is Row { to as "successor" }

data ScheduleRow is Row { pile: Name, set_on: Day, schedule: Schedule, empty_from: Day? }

fn current(edit tx: Tx, pile: Name, today: Day) -> ScheduleRow? {
  tx.one<ScheduleRow>("""
    select * from {access.changeovers()} where pile = {pile} and ended_on > {today}
    order by set_on desc limit 1
    """)
}

fn set_changeover(nutritionist: Nutritionist, edit tx: Tx, pile: Name, schedule: Schedule) {
  today = calendar.today()
  ingredient = piles.find(edit tx, pile).ingredient
  before = current(edit tx, pile, today)
  if before?.schedule == schedule { return }

  successor = piles.find_open(edit tx, schedule.to, today)
  if schedule.to == pile
      or successor.ingredient != ingredient
      or current(edit tx, schedule.to, today) is not none {
    fail error.conflict(
      "The next pile has to be another of the same ingredient, with no changeover of its own.",
      code: "bad_successor",
    )
  }

  close(nutritionist, edit tx, pile, today)
  tx.insert(access.edit_changeovers(nutritionist), ScheduleRow {
    pile,
    set_on: today,
    schedule,
    empty_from: before?.empty_from,
  })

  revise_sheets(edit tx, pile, today)
}

fn end_changeover(nutritionist: Nutritionist, edit tx: Tx, pile: Name) {
  today = calendar.today()
  _ = piles.find(edit tx, pile)
  if current(edit tx, pile, today) is none {
    fail error.new(404, "That pile has no changeover.", code: "no_changeover")
  }

  close(nutritionist, edit tx, pile, today)
  revise_sheets(edit tx, pile, today)
}

fn mark_empty(worker: Worker, edit tx: Tx, pile: Name) {
  today = calendar.today()
  _ = piles.find(edit tx, pile)
  row = current(edit tx, pile, today)
    else fail error.conflict("That pile has no changeover.", code: "no_changeover")
  if row.empty_from is not none { return }

  tx.must_change("""
    update {access.edit_empty_marks(worker)} set empty_from = {today}
    where pile = {pile} and ended_on > {today}
    """)
  sheets.revise_for_empty_pile(worker, edit tx, pile, from: today)
}

// Leaves the pile with no changeover from today on.
fn close(nutritionist: Nutritionist, edit tx: Tx, pile: Name, today: Day) {
  rows = access.edit_changeovers(nutritionist)
  tx.execute("delete from {rows} where pile = {pile} and set_on >= {today}")
  tx.execute("update {rows} set ended_on = {today} where pile = {pile} and ended_on > {today}")
}

// Revises each group from the first day on which any of its ration reaches the pile.
fn revise_sheets(edit tx: Tx, pile: Name, today: Day) {
  others = on_day(edit tx, today).filter((old_pile, _) => old_pile != pile)
  for group in groups.names(edit tx) {
    for day in [today, calendar.tomorrow()] {
      ration = groups.ration_on(edit tx, group, day) else continue
      if ration.split(others, day).parts.any(part => part.pile == pile) {
        sheets.revise(edit tx, group, from: day)
        break
      }
    }
  }
}
