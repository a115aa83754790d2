// What each group really ate. It's worked out each time that it's asked for, so a moisture test or
// a leftover that's entered late corrects the past.
import error
import json { Json }
import sql { Row }
import server/db { Tx }
import server/http
import server/row
import server/verbs { Verbs }
import ./access { Anybody, Worker }
import ./calendar
import ./changeovers
import ./dry_matter
import ./groups
import ./meals { Feeding, Given }
import ./piles
import ./succession { SplitRation }
import ./units { Cows, Day, Kg, Name, Percent, Weight }

pub fn add_routes(edit router: http.Router<Text>) {
  router.change("PUT /groups/:group/leftovers/:day", enter_leftover)
  router.query("GET /groups/:group/intake/:day", show_intake)
}

pub fn dropped_to(edit tx: Tx, group: Name, day: Day) -> Weight {
  row.required(tx.one<Weight>("""
    select coalesce(sum(kg), 0) from {access.reports()} where group_name = {group} and day = {day}
    """))
}

data Leftover is Json { kg: Weight }

// `day` is the day that the feed was dropped for, though it's often weighed the next morning.
fn enter_leftover(worker: Worker, edit tx: Tx, group: Name, day: Day, leftover: Leftover) {
  calendar.refuse_after(calendar.today(), day)
  groups.check_known(edit tx, group)
  if leftover.kg > dropped_to(edit tx, group, day) {
    fail error.conflict("That's more than was dropped that day.", code: "more_than_dropped")
  }

  tx.execute("""
    insert into {access.edit_leftovers(worker)} (group_name, day, kg)
    values ({group}, {day}, {leftover.kg})
    on conflict (group_name, day) do update set kg = excluded.kg
    """)
}

data DroppedLot is Row { pile: Name, loaded_on: Day, kg: Weight, was_forbidden: Bool }

// Each lot is dried by the test for the day that it was loaded.
pub fn feeding_on(edit tx: Tx, group: Name, day: Day) -> Feeding {
  lots = tx.all<DroppedLot>("""
    select lot.pile, lot.loaded_on, sum(lot.kg) as kg, bool_or(lot.was_forbidden) as was_forbidden
    from {access.reports()} report join {access.unloaded_lots()} lot on lot.report = report.number
    where report.group_name = {group} and report.day = {day}
    group by lot.pile, lot.loaded_on
    """)
  moistures = piles.moistures(edit tx, lots.map(lot => (lot.pile, lot.loaded_on)))
  var by_pile = Map<Name, Given>()
  for i, lot in lots {
    edit given = by_pile.get_or_insert(lot.pile, Given { pile: lot.pile })
    given.kg += lot.kg
    given.dry_kg += dry_matter.dry(lot.kg, moistures[i])
    if lot.was_forbidden { given.was_forbidden = true }
  }

  leftover_kg =
    tx.one<Weight>("select kg from {access.leftovers()} where group_name = {group} and day = {day}")
  Feeding {
    cows: groups.cows_on(edit tx, group, day),
    given: by_pile.values(),
    dropped_kg: lots.sum(lot => lot.kg),
    leftover_kg,
  }
}

// ## The reply

// What was eaten is none until the leftovers have been entered.
data Intake {
  group: Name,
  day: Day,
  cows: Cows,
  dropped_kg: Weight,
  leftover_kg: Weight?,
  dropped_dry_kg: Weight,
  eaten_dry_kg: Weight?,
  eaten_dry_kg_per_cow: Kg?,
  ration_dry_kg: Weight,
  percent_of_ration: Percent?,
  lines: List<IntakeLine>,
}

data IntakeLine {
  pile: Name,
  dropped_kg: Weight,
  dropped_dry_kg: Weight,
  eaten_dry_kg: Weight?,
  ration_dry_kg: Weight,
  over_ration_dry_kg: Kg?,
  was_forbidden: Bool,
}

Intake is Json { writes_null = true }
IntakeLine is Json { writes_null = true }

// This compares with the ration that's dated for that day, whatever its sheet was worked out with.
fn show_intake(_: Anybody, edit tx: Tx, group: Name, day: Day) -> Intake {
  groups.check_known(edit tx, group)
  feeding = feeding_on(edit tx, group, day)
  ration = groups.split_ration_on(edit tx, group, day, changeovers.on_day(edit tx, day))

  lines = lines_by_pile(feeding, ration)
  eaten_dry_kg = feeding.eaten_dry_kg()
  ration_dry_kg = lines.sum(line => line.ration_dry_kg)
  Intake {
    group,
    day,
    cows: feeding.cows,
    dropped_kg: feeding.dropped_kg,
    leftover_kg: feeding.leftover_kg,
    dropped_dry_kg: lines.sum(line => line.dropped_dry_kg),
    eaten_dry_kg,
    eaten_dry_kg_per_cow: per_cow(eaten_dry_kg, feeding.cows),
    ration_dry_kg,
    percent_of_ration: meals.percent_of(eaten_dry_kg, ration_dry_kg),
    lines,
  }
}

// Has a line for each pile that was dropped or is in that day's split of the ration.
fn lines_by_pile(feeding: Feeding, ration: SplitRation) -> List<IntakeLine> {
  asked = Map.of(ration.parts, part => (part.pile, part.dry_kg_per_cow * feeding.cows))
  dropped = Map.of(feeding.given, given => (given.pile, given))
  Set.of(asked.keys() + dropped.keys()).keys().sorted().map(pile => {
    given = dropped.get(pile) else Given { pile }
    ration_dry_kg = asked.get(pile) else 0
    eaten_dry_kg = feeding.eaten_of(given)
    IntakeLine {
      pile,
      dropped_kg: given.kg,
      dropped_dry_kg: given.dry_kg,
      eaten_dry_kg,
      ration_dry_kg,
      over_ration_dry_kg: eaten_dry_kg.map(eaten => eaten - ration_dry_kg),
      was_forbidden: given.was_forbidden,
    }
  })
}

// Returns none if there are no cows.
fn per_cow(kg: Kg?, cows: Cows) -> Kg? { (try kg).mul_div(1, cows, :half_up) }
