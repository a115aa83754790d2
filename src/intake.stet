// What each group really ate. It's worked out each time that it's asked for, so a moisture test or
// a leftover that's entered late corrects the past.
import error
import json { Json }
import sql { Row }
import server/db { Tx }
import server/http
import server/row
import server/verbs { Verbs }
import ./access { Anybody, Worker }
import ./calendar
import ./changeovers
import ./dry_matter
import ./groups
import ./piles
import ./succession { Successions, Part }
import ./units { Cows, Day, Kg, Moisture, Name, Percent, Weight }

pub fn add_routes(edit router: http.Router<Text>) {
  router.change("PUT /groups/:group/leftovers/:day", enter_leftover)
  router.query("GET /groups/:group/intake/:day", show_intake)
}

pub fn dropped_to(edit tx: Tx, group: Name, day: Day) -> Weight {
  row.required(tx.one<Weight>("""
    select coalesce(sum(kg), 0) from {access.reports()} where group_name = {group} and day = {day}
    """))
}

data Leftover is Json { kg: Weight }

// `day` is the day that the feed was dropped for, though it's often weighed the next morning.
fn enter_leftover(worker: Worker, edit tx: Tx, group: Name, day: Day, leftover: Leftover) {
  calendar.refuse_after(calendar.today(), day)
  groups.check_known(edit tx, group)
  if leftover.kg > dropped_to(edit tx, group, day) {
    fail error.conflict("That's more than was dropped that day.", code: "more_than_dropped")
  }

  tx.execute("""
    insert into {access.edit_leftovers(worker)} (group_name, day, kg)
    values ({group}, {day}, {leftover.kg})
    on conflict (group_name, day) do update set kg = excluded.kg
    """)
}

// What was eaten is none until the leftovers have been entered.
pub data Intake {
  group: Name,
  day: Day,
  cows: Cows,
  dropped_kg: Weight,
  leftover_kg: Weight?,
  dropped_dry_kg: Weight,
  eaten_dry_kg: Weight?,
  eaten_dry_kg_per_cow: Kg?,
  ration_dry_kg: Weight,
  percent_of_ration: Percent?,
  lines: List<IntakeLine>,
}

pub data IntakeLine {
  pile: Name,
  dropped_kg: Weight = 0,
  dropped_dry_kg: Weight = 0,
  eaten_dry_kg: Weight? = none,
  ration_dry_kg: Weight = 0,
  over_ration_dry_kg: Kg? = none,
  was_forbidden: Bool = false,
  is_in_ration: Bool = false,  // As written or as a successor, even if the split asks for none.
}

Intake is Json { writes_null = true }

IntakeLine is Json {
  writes_null = true
  skip is_in_ration
}

fn show_intake(_: Anybody, edit tx: Tx, group: Name, day: Day) -> Intake {
  groups.check_known(edit tx, group)
  on_day(edit tx, group, day)
}

data DroppedLot is Row { pile: Name, loaded_on: Day, kg: Weight, was_forbidden: Bool }

// A ration on one day, with the piles that it names and what its split asks of each pile.
pub data DayRation { piles: List<Name> = [], parts: List<Part> = [] }

fn dated_ration(edit tx: Tx, group: Name, day: Day, successions: Successions) -> DayRation {
  ration = groups.ration_on(edit tx, group, day) else return DayRation {}
  DayRation { piles: ration.lines.map(line => line.pile), parts: ration.split(successions, day) }
}

// Compares with the ration that's dated for that day, unless it's given another.
pub fn on_day(edit tx: Tx, group: Name, day: Day, against: DayRation? = none) -> Intake {
  lots = tx.all<DroppedLot>("""
    select lot.pile, lot.loaded_on, sum(lot.kg) as kg, bool_or(lot.was_forbidden) as was_forbidden
    from {access.reports()} report join {access.unloaded_lots()} lot on lot.report = report.number
    where report.group_name = {group} and report.day = {day}
    group by lot.pile, lot.loaded_on
    """)
  leftover_kg =
    tx.one<Weight>("select kg from {access.leftovers()} where group_name = {group} and day = {day}")
  moistures = piles.moistures(edit tx, lots.map(lot => (lot.pile, lot.loaded_on)))
  cows = groups.cows_on(edit tx, group, day)
  successions = changeovers.on_day(edit tx, day)
  ration = against else dated_ration(edit tx, group, day, successions)

  var lines = lines_by_pile(ration, cows, successions, lots, moistures)
  dropped_kg = lines.sum(line => line.dropped_kg)
  ration_dry_kg = lines.sum(line => line.ration_dry_kg)

  var eaten_dry_kg: Weight? = none
  if leftover_kg is some(left) {
    var total: Weight = 0
    for edit line in lines {
      eaten = dry_matter.eaten(line.dropped_dry_kg, dropped_kg, left)
      line.eaten_dry_kg = eaten
      line.over_ration_dry_kg = eaten - line.ration_dry_kg
      total += eaten
    }

    eaten_dry_kg = total
  }

  Intake {
    group,
    day,
    cows,
    dropped_kg,
    leftover_kg,
    dropped_dry_kg: lines.sum(line => line.dropped_dry_kg),
    eaten_dry_kg,
    eaten_dry_kg_per_cow: per_cow(eaten_dry_kg, cows),
    ration_dry_kg,
    percent_of_ration: percent_of(eaten_dry_kg, ration_dry_kg),
    lines,
  }
}

// What percent_of_ration would be if the ration's lines for these piles were left out, both of what
// was asked for and of what was eaten.
pub fn Intake.percent_without(self, left_out: [Name]) -> Percent? {
  lines = @lines.filter(line => line.is_in_ration and left_out.has(line.pile))
  percent_of(
    (try @eaten_dry_kg) - lines.sum(line => line.eaten_dry_kg else panic("the leftovers are in")),
    @ration_dry_kg - lines.sum(line => line.ration_dry_kg),
  )
}

// Has a line for each pile that was dropped or is in that day's split of the ration.
fn lines_by_pile(
  ration: DayRation,
  cows: Cows,
  successions: Successions,
  lots: [DroppedLot],
  moistures: [Moisture],
) -> List<IntakeLine> {
  var lines = Map<Name, IntakeLine>(), in_ration = Set<Name>()
  for pile in ration.piles {
    in_ration.add(pile)
    in_ration.extend(succession.successors(pile, successions))
  }

  for part in ration.parts {
    lines[part.pile] = IntakeLine { pile: part.pile, ration_dry_kg: part.dry_kg_per_cow * cows }
  }

  for i, lot in lots {
    edit line = lines.get_or_insert(lot.pile, IntakeLine { pile: lot.pile })
    line.dropped_kg += lot.kg
    line.dropped_dry_kg += dry_matter.dry(lot.kg, moistures[i])
    if lot.was_forbidden { line.was_forbidden = true }
  }

  for pile, edit line in lines { line.is_in_ration = in_ration.has(pile) }
  lines.values().sorted_by(line => line.pile[..])
}

// Each of these is none if there's nothing to divide by.
fn per_cow(kg: Kg?, cows: Cows) -> Kg? { (try kg).mul_div(1, cows, :half_up) }

fn percent_of(kg: Kg?, base: Kg) -> Percent? {
  Percent.from_ratio((try kg).units * 100, base.units, :half_up)
}
