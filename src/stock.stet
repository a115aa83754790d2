// What's left in each pile, and how long it will last. The books are kept in dry feed, since rain
// makes a pile heavier without making it last longer.
import json { Json }
import sql { Row }
import server/db { Page, Tx }
import server/http
import server/owned
import server/row
import server/verbs { Verbs }
import ./access { Anybody }
import ./adjustment { Portion }
import ./calendar
import ./changeovers
import ./dry_matter
import ./piles { Pile }
import ./succession { Changeover }
import ./units { Day, Kg, Moisture, Name, Weight }

pub fn add_routes(edit router: http.Router<Text>) {
  router.query("GET /piles", list_piles)
  router.query("GET /piles/:pile", show_pile)
}

data PileView {
  name: Name,
  ingredient: Name,
  opened_on: Day,
  moisture_percent: Moisture,
  remaining_dry_kg: Kg,  // It's negative if more has been loaded than the last count found.
  daily_kg: Weight,      // What the latest sheet takes.
  daily_dry_kg: Weight,  // That as dry feed, or more while the limit is holding a weight back.
  remaining_days: Int?,
  changeover: Changeover?,
}

PileView is Json { writes_null = true }

fn list_piles(_: Anybody, edit tx: Tx, paging: owned.Wanted<50>) -> Page<PileView> {
  page = tx.page<Pile>(access.piles(), "name", paging.page())
  Page { items: page.items.map(pile => view(edit tx, pile)), next: page.next }
}

fn show_pile(_: Anybody, edit tx: Tx, pile: Name) -> PileView {
  found = piles.find(edit tx, pile)
  view(edit tx, found)
}

fn view(edit tx: Tx, pile: Pile) -> PileView {
  // A change of BARN_ZONE can put today before the day that a pile was opened.
  day = max(calendar.today(), pile.opened_on)
  moisture_percent = piles.moistures(edit tx, [(pile.name, day)])[0]
  remaining_dry_kg = remaining_dry(edit tx, pile.name)
  portions = latest_portions(edit tx, pile)
  daily_dry_kg = portions.sum(portion => daily_dry(portion, moisture_percent))
  PileView {
    name: pile.name,
    ingredient: pile.ingredient,
    opened_on: pile.opened_on,
    moisture_percent,
    remaining_dry_kg,
    daily_kg: portions.sum(portion => portion.kg),
    daily_dry_kg,
    remaining_days: remaining_days(remaining_dry_kg, daily_dry_kg),
    changeover: changeovers.on_day(edit tx, calendar.today()).get(pile.name),
  }
}

// Later sheets move a weight toward the dry feed that's wanted, which rain doesn't change. So no
// day takes more than the greater of that and what the weight holds now.
fn daily_dry(portion: Portion, moisture_now: Moisture) -> Weight {
  max(
    dry_matter.dry(portion.kg, moisture_now),
    dry_matter.dry(portion.wanted_kg, portion.need.moisture_percent),
  )
}

// Returns none for a pile that isn't being used.
fn remaining_days(remaining: Kg, daily: Weight) -> Int? {
  claim (result is none) == (daily == 0)

  // There's enough for each day that's promised, and not for one more.
  claim if result is some(days) { daily * days <= max(remaining, 0) < daily * (days + 1) }

  if daily == 0 { return none }
  max(remaining.units, 0) / daily.units
}

expect remaining_days(99.999, 10) == 9 and remaining_days(100, 10) == 10
expect remaining_days(-50, 10) == 0 and remaining_days(100, 0) is none

data DayWeight is Row { day: Day, kg: Weight }

fn remaining_dry(edit tx: Tx, pile: Name) -> Kg {
  count = row.required(
    tx.one<DayWeight>(
      "select day, kg from {access.stock_counts()} where pile = {pile} order by day desc limit 1"
    )
  )
  loads = tx.all<DayWeight>("""
    select day, sum(kg) as kg from {access.reports()} where pile = {pile} and day >= {count.day}
    group by day
    """)
  total_dry(edit tx, pile, [count]) - total_dry(edit tx, pile, loads)
}

fn total_dry(edit tx: Tx, pile: Name, weights: [DayWeight]) -> Kg {
  moistures = piles.moistures(edit tx, weights.map(weight => (pile, weight.day)))
  var total: Kg = 0
  for i, weight in weights { total += dry_matter.dry(weight.kg, moistures[i]) }
  total
}

// Has one for each group that the latest sheet feeds from the pile.
fn latest_portions(edit tx: Tx, pile: Pile) -> List<Portion> {
  tx.all<Portion>("""
    select portion.* from {access.sheet_portions()} portion
    where portion.pile = {pile.name} and portion.day = (select max(day) from {access.sheets()})
      and not exists (
        select 1 from {access.bans()} ban
        where ban.group_name = portion.group_name and ban.ingredient = {pile.ingredient})
    """)
}
