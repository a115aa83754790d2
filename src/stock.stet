// What's left in each pile, and how long it will last. The books are kept in dry feed, since rain
// makes a pile heavier without making it last longer.
import json { Json }
import sql { Row }
import server/db { Page, Tx }
import server/http
import server/owned
import server/verbs { Verbs }
import ./access { Anybody }
import ./adjustment { Portion }
import ./bans
import ./calendar
import ./changeovers
import ./dry_matter
import ./piles { Pile }
import ./steps
import ./succession { Changeover }
import ./units { Day, Kg, Moisture, Name, Step, Weight }

pub fn add_routes(edit router: http.Router<Text>) {
  router.query("GET /piles", list_piles)
  router.query("GET /piles/:pile", show_pile)
}

data PileView {
  name: Name,
  ingredient: Name,
  opened_on: Day,
  moisture_percent: Moisture,
  remaining_dry_kg: Kg,  // It's negative if more has been loaded than the last count found.
  daily_kg: Weight,      // What the latest sheet takes.

  // That as dry feed, or more while the limit is holding a weight back. It also counts the piles
  // that change over to this one.
  daily_dry_kg: Weight,
  remaining_days: Int?,
  changeover: Changeover?,
  step_kg: Step?,
}

PileView is Json { writes_null = true }

fn list_piles(_: Anybody, edit tx: Tx, paging: owned.Wanted<50>) -> Page<PileView> {
  page = tx.page<Pile>(access.piles(), "name", paging.page())
  Page { items: views(edit tx, page.items), next: page.next }
}

fn show_pile(_: Anybody, edit tx: Tx, pile: Name) -> PileView {
  found = piles.find(edit tx, pile)
  views(edit tx, [found])[0]
}

const low_days = 7

// Returns, sorted, those of the piles that have fewer than low_days left.
pub fn running_low(edit tx: Tx, names: [Name]) -> List<Name> {
  found = piles.find_all(edit tx, names).values()
  low = views(edit tx, found).filter(view => view.remaining_days is some(days) and days < low_days)
  low.map(view => view.name).sorted()
}

// This takes the same few statements for any number of piles.
fn views(edit tx: Tx, listed: [Pile]) -> List<PileView> {
  today = calendar.today()
  successions = changeovers.on_day(edit tx, today)
  names = listed.map(pile => pile.name)
  uses = own_uses(edit tx, names + succession.predecessors(Set.of(names), successions), today)

  // A pile will have to give what the piles before it give now.
  var daily = Map.of_pairs(uses.map((pile, use) => (pile, use.dry_kg)))
  for pile, use in uses {
    for next in succession.successors(pile, successions) {
      daily.get_or_insert(next, 0) += use.dry_kg
    }
  }

  remaining = remaining_dry(edit tx, names)
  pile_steps = steps.of_piles(edit tx, names)
  listed.map(pile => PileView {
    name: pile.name,
    ingredient: pile.ingredient,
    opened_on: pile.opened_on,
    moisture_percent: uses[pile.name].moisture_percent,
    remaining_dry_kg: remaining[pile.name],
    daily_kg: uses[pile.name].kg,
    daily_dry_kg: daily[pile.name],
    remaining_days: remaining_days(remaining[pile.name], daily[pile.name]),
    changeover: successions.get(pile.name),
    step_kg: pile_steps.get(pile.name),
  })
}

// A pile's present moisture, and what the latest sheet takes from it.
data Use { moisture_percent: Moisture, kg: Weight = 0, dry_kg: Weight = 0 }

fn own_uses(edit tx: Tx, names: [Name], today: Day) -> Map<Name, Use> {
  found = piles.find_all(edit tx, names).values()

  // A change of BARN_ZONE can put today before the day that a pile was opened.
  moistures = piles.moistures(edit tx, found.map(pile => (pile.name, max(today, pile.opened_on))))
  var uses = Map<Name, Use>()
  for i, pile in found { uses[pile.name] = Use { moisture_percent: moistures[i] } }
  for portion in latest_portions(edit tx, names) {
    edit use = uses[portion.need.pile]
    use.kg += portion.kg
    use.dry_kg += daily_dry(portion, use.moisture_percent)
  }

  uses
}

// Later sheets move a weight toward the dry feed that's wanted, which rain doesn't change. So no
// day takes more than the greater of that and what the weight holds now, apart from rounding. A
// weight that only its step keeps from the wanted one has no further to go.
fn daily_dry(portion: Portion, moisture_now: Moisture) -> Weight {
  has_arrived = portion.kg == adjustment.round_to_step(portion.wanted_kg, portion.need.step_kg)
  goal_kg = if has_arrived { portion.kg } else { portion.wanted_kg }
  max(
    dry_matter.dry(portion.kg, moisture_now),
    dry_matter.dry(goal_kg, portion.need.moisture_percent),
  )
}

// Returns none for a pile that isn't being used.
fn remaining_days(remaining: Kg, daily: Weight) -> Int? {
  claim (result is none) == (daily == 0)

  // There's enough for each day that's promised, and not for one more.
  claim if result is some(days) { daily * days <= max(remaining, 0) < daily * (days + 1) }

  if daily == 0 { return none }
  max(remaining.units, 0) / daily.units
}

expect remaining_days(99.999, 10) == 9 and remaining_days(100, 10) == 10
expect remaining_days(-50, 10) == 0 and remaining_days(100, 0) is none

// A stock count, or a day's loads.
data DayWeight is Row { pile: Name, day: Day, kg: Weight, is_count: Bool }

fn remaining_dry(edit tx: Tx, names: [Name]) -> Map<Name, Kg> {
  weights = tx.all<DayWeight>("""
    select wanted.pile, weight.day, weight.kg, weight.is_count
    from unnest({names}::text[]) as wanted (pile),
      lateral (
        select day, kg from {access.stock_counts()} where pile = wanted.pile order by day desc limit 1
      ) counted,
      lateral (
        select counted.day, counted.kg, true as is_count
        union all
        select day, sum(kg), false from {access.reports()}
        where pile = wanted.pile and day >= counted.day group by day
      ) weight
    """)
  moistures = piles.moistures(edit tx, weights.map(weight => (weight.pile, weight.day)))
  var remaining = Map<Name, Kg>()
  for i, weight in weights {
    dry_kg: Kg = dry_matter.dry(weight.kg, moistures[i])
    remaining.get_or_insert(weight.pile, 0) += if weight.is_count { dry_kg } else { -dry_kg }
  }

  remaining
}

// Has one for each group that the latest sheet feeds from each of the piles.
fn latest_portions(edit tx: Tx, names: [Name]) -> List<Portion> {
  tx.all<Portion>("""
    select * from {bans.allowed_portions()} portion
    where pile = any({names}) and day = (select max(day) from {access.sheets()})
    """)
}
