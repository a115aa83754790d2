// What the robot loads, drops and discards. It numbers its reports 1, 2, 3…, so that one that's
// sent twice counts once, and one that's lost is missed before the wagon's mix goes wrong.
import error
import json { Json }
import sql { Row }
import server/db { Tx }
import server/http
import server/row
import server/verbs { Verbs }
import ./access { Anybody, Robot }
import ./bans
import ./calendar
import ./groups
import ./piles
import ./units { Day, Kg, Name, Weighing }
import ./wagon { Lot, Outlet, Totals, Wagon }

pub fn add_routes(edit router: http.Router<Text>) {
  router.change("PUT /reports/:number", take_report)
  router.query("GET /wagon", show_wagon)
}

// Every report reads all the lots. A wagon that's in use holds a few dozen.
const max_lots = 1_000

type Report = load(Load) | drop(Drop) | discard(Discard)
Report is Json { tag = :member("type") }
data Load { day: Day, pile: Name, kg: Weighing }
data Drop { day: Day, group: Name, kg: Weighing }
data Discard { day: Day, kg: Weighing }

type Kind = load | drop | discard
Kind is Row

data ReportRow is Row {
  number: Int,
  kind: Kind,
  day: Day,
  kg: Weighing,
  pile: Name? = none,
  group_name: Name? = none,
}

fn Report.as_row(self, number: Int) -> ReportRow {
  match self {
    :load(r) => ReportRow { number, kind: :load, day: r.day, kg: r.kg, pile: r.pile }
    :drop(r) => ReportRow { number, kind: :drop, day: r.day, kg: r.kg, group_name: r.group }
    :discard(r) => ReportRow { number, kind: :discard, day: r.day, kg: r.kg }
  }
}

// A drop of forbidden feed has already happened, so it's recorded, and named in the reply.
data Receipt is Json { number: Int, forbidden_ingredients: List<Name> }

fn take_report(robot: Robot, edit tx: Tx, number: Int, report: Report) -> Receipt {
  sent = report.as_row(number)
  if tx.one<ReportRow>("select * from {access.reports()} where number = {number}") is some(first) {
    if first != sent {
      fail error.conflict("Another report has that number.", code: "number_used")
    }

    return receipt(edit tx, number)
  }

  expected = next_number(edit tx)
  if number != expected {
    fail error.conflict("The next report is number {expected}.", code: "out_of_order")
  }

  // The wagon may be loaded in the evening for the next morning.
  calendar.refuse_after(calendar.tomorrow(), sent.day)

  before = read_wagon(edit tx)
  var mixer = copy before
  var unloaded = List<Lot>(), flagged_piles = List<Name>()
  match report {
    :load(load) => {
      _ = piles.find_open(edit tx, load.pile, load.day)
      mixer.load(load.pile, load.day, load.kg)
    }
    :drop(drop) => {
      groups.check_known(edit tx, drop.group)
      flagged_piles = bans.piles_flagged_in_drop(edit tx, drop.group, drop.day)
      unloaded = unload(edit mixer, :drop, drop.kg)
    }
    :discard(discard) => unloaded = unload(edit mixer, :discard, discard.kg)
  }

  tx.insert(access.edit_reports(robot), sent)
  _ = tx.insert_all(
    access.edit_unloaded_lots(robot),
    unloaded.map(lot => UnloadedLot {
      report: number,
      lot,
      was_forbidden: flagged_piles.has(lot.pile),
    }),
  )
  save_wagon(robot, edit tx, before, mixer, last_report: number)
  receipt(edit tx, number)
}

data UnloadedLot is Row { report: Int, lot: Lot, was_forbidden: Bool }

fn unload(edit mixer: Wagon, outlet: Outlet, kg: Weighing) -> List<Lot> {
  lots = mixer.unload(outlet, kg) catch _ {
    fail error.conflict("That's more than is in the wagon.", code: "not_enough_aboard")
  }

  lots.filter(lot => lot.kg > 0)
}

fn next_number(edit tx: Tx) -> Int {
  row.required(tx.one<Int>("select coalesce(max(number), 0) + 1 from {access.reports()}"))
}

fn receipt(edit tx: Tx, number: Int) -> Receipt {
  forbidden_ingredients = tx.all<Name>("""
    select distinct pile.ingredient
    from {access.unloaded_lots()} lot join {access.piles()} pile on pile.name = lot.pile
    where lot.report = {number} and lot.was_forbidden order by pile.ingredient
    """)
  Receipt { number, forbidden_ingredients }
}

pub fn read_wagon(edit tx: Tx) -> Wagon {
  lots = tx.all<Lot>("select * from {access.wagon_lots()} order by loaded_on, pile")
  totals = row.required(tx.one<Totals>("select * from {access.wagon_totals()}"))
  Wagon.restore(lots, totals) else panic("the database's rule wagon_adds_up holds")
}

fn save_wagon(robot: Robot, edit tx: Tx, before: Wagon, mixer: Wagon, last_report: Int) {
  if mixer.lots.size > max_lots {
    fail error.conflict("The wagon can hold {max_lots} lots.", code: "too_many_lots")
  }

  unchanged = Set.of(before.lots)
  changed = mixer.lots.filter(lot => not unchanged.has(lot))
  changed_piles = changed.map(lot => lot.pile)
  changed_days = changed.map(lot => lot.loaded_on)
  tx.execute("""
    delete from {access.edit_wagon_lots(robot)}
    where (pile, loaded_on) in (select * from unnest({changed_piles}::text[], {changed_days}::date[]))
    """)
  _ = tx.insert_all(access.edit_wagon_lots(robot), changed.filter(lot => lot.kg > 0))

  totals = mixer.totals
  tx.must_change("""
    update {access.edit_wagon_totals(robot)}
    set loaded_kg = {totals.loaded_kg}, dropped_kg = {totals.dropped_kg},
      discarded_kg = {totals.discarded_kg}, last_report = {last_report}
    where true
    """)
}

data WagonView is Json {
  next_report: Int,
  loaded_kg: Kg,
  dropped_kg: Kg,
  discarded_kg: Kg,
  aboard_kg: Kg,
  lots: List<Lot>,
}

fn show_wagon(_: Anybody, edit tx: Tx) -> WagonView {
  mixer = read_wagon(edit tx)
  WagonView {
    next_report: next_number(edit tx),
    loaded_kg: mixer.totals.loaded_kg,
    dropped_kg: mixer.totals.dropped_kg,
    discarded_kg: mixer.totals.discarded_kg,
    aboard_kg: mixer.aboard(),
    lots: mixer.lots,
  }
}
