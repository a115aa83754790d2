// Piles of feed, and what workers measure at them. A bin of grain or minerals is a pile too.
import error
import json { Json }
import sql { Row }
import server/db { Page, Tx }
import server/http { Created }
import server/owned
import server/verbs { Verbs }
import ./access { Anybody, Worker }
import ./calendar
import ./ingredients
import ./units { Day, Kg, Moisture, Name }

pub fn add_routes(edit router: http.Router<Text>) {
  router.change("POST /piles", open_pile)
  router.query("GET /piles/:pile/moisture", list_tests)
  router.change("PUT /piles/:pile/moisture/:day", enter_test)
  router.change("PUT /piles/:pile/stock/:day", enter_count)
}

pub data Pile is Json, Row { name: Name, ingredient: Name, opened_on: Day }

pub fn find(edit tx: Tx, name: Name) -> Pile {
  tx.one<Pile>("select * from {access.piles()} where name = {name}")
    else fail error.new(404, "There's no such pile.", code: "unknown_pile")
}

pub fn find_all(edit tx: Tx, names: [Name]) -> Map<Name, Pile> {
  found = tx.all<Pile>("select * from {access.piles()} where name = any({names})")
  Map.of(found, pile => (pile.name, pile))
}

// A pile has a moisture test and a count for every day since it was opened, and for none before.
pub fn find_open(edit tx: Tx, name: Name, day: Day) -> Pile {
  pile = find(edit tx, name)
  if day < pile.opened_on {
    fail error.conflict("The pile wasn't open yet.", code: "not_open")
  }

  pile
}

type Stock = Kg where 0 <= it <= 100_000_000

data NewPile is Json {
  name: Name,
  ingredient: Name,
  opened_on: Day,
  kg: Stock,
  moisture_percent: Moisture,
}

fn open_pile(worker: Worker, edit tx: Tx, new: NewPile) -> Created<Pile> {
  ingredients.check_known(edit tx, new.ingredient)
  pile = tx.execute_one<Pile>("""
    insert into {access.edit_piles(worker)} (name, ingredient, opened_on)
    values ({new.name}, {new.ingredient}, {new.opened_on})
    on conflict (name) do nothing returning *
    """)
    else fail error.conflict("There's already a pile of that name.", code: "name_taken")

  test = NewTest { moisture_percent: new.moisture_percent }
  enter_test(worker, edit tx, new.name, new.opened_on, test)
  enter_count(worker, edit tx, new.name, new.opened_on, NewCount { kg: new.kg })
  Created(pile)
}

data NewTest is Json { moisture_percent: Moisture }

// A test holds from its day until the next test's. Entering a day again corrects it.
fn enter_test(worker: Worker, edit tx: Tx, pile: Name, day: Day, test: NewTest) {
  calendar.refuse_after(calendar.today(), day)
  ingredient = find_open(edit tx, pile, day).ingredient
  ingredients.check_moisture(edit tx, ingredient, test.moisture_percent)
  tx.execute("""
    insert into {access.edit_moisture_tests(worker)} (pile, day, moisture_percent)
    values ({pile}, {day}, {test.moisture_percent})
    on conflict (pile, day) do update set moisture_percent = excluded.moisture_percent
    """)
}

// Returns the moisture of each pile on the day beside it, on which it has to have been open.
pub fn moistures(edit tx: Tx, wanted: [(Name, Day)]) -> List<Moisture> {
  names = wanted.map(((pile, _)) => pile)
  days = wanted.map(((_, day)) => day)
  tx.all<Moisture>("""
    select (
      select test.moisture_percent from {access.moisture_tests()} test
      where test.pile = wanted.pile and test.day <= wanted.day order by test.day desc limit 1)
    from unnest({names}::text[], {days}::date[]) with ordinality as wanted (pile, day, place)
    order by wanted.place
    """)
}

pub fn moistures_on(edit tx: Tx, names: [Name], day: Day) -> Map<Name, Moisture> {
  found = moistures(edit tx, names.map(name => (name, day)))
  Map.of_pairs(List.filled_by(names.size, i => (names[i], found[i])))
}

data MoistureTest is Json, Row { day: Day, moisture_percent: Moisture }

fn list_tests(
  _: Anybody,
  edit tx: Tx,
  pile: Name,
  paging: owned.Wanted<100>,
) -> Page<MoistureTest> {
  _ = find(edit tx, pile)
  tx.page<MoistureTest>(access.moisture_tests().where("pile = {pile}"), "day desc", paging.page())
}

data NewCount is Json { kg: Stock }

// What the pile weighed before that day's loads, as found by a survey or after a delivery.
fn enter_count(worker: Worker, edit tx: Tx, pile: Name, day: Day, count: NewCount) {
  calendar.refuse_after(calendar.today(), day)
  _ = find_open(edit tx, pile, day)
  tx.execute("""
    insert into {access.edit_stock_counts(worker)} (pile, day, kg)
    values ({pile}, {day}, {count.kg})
    on conflict (pile, day) do update set kg = excluded.kg
    """)
}
