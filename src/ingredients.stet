// The kinds of feed, such as corn silage. They're listed so that a misspelled one is refused.
import error
import json { Json }
import sql { Row }
import server/db { Page, Tx }
import server/http
import server/owned
import server/verbs { Verbs }
import ./access { Anybody, Nutritionist, Worker }
import ./units { Moisture, Name }

pub fn add_routes(edit router: http.Router<Text>) {
  router.read("GET /ingredients", list_ingredients)
  router.change("PUT /ingredients/:name", add_ingredient)
  router.query("GET /ingredients/:name/moisture-range", show_range)
  router.change("PUT /ingredients/:name/moisture-range", set_range)
  router.change("DELETE /ingredients/:name/moisture-range", end_range)
}

data Ingredient is Json, Row { name: Name }

fn list_ingredients(_: Anybody, paging: owned.Wanted<100>) -> Page<Ingredient> {
  db.page<Ingredient>(access.ingredients(), "name", paging.page())
}

fn add_ingredient(worker: Worker, edit tx: Tx, name: Name) {
  tx.execute("""
    insert into {access.edit_ingredients(worker)} (name) values ({name})
    on conflict (name) do nothing
    """)
}

pub fn check_known(edit tx: Tx, name: Name) {
  if tx.one<Name>("select name from {access.ingredients()} where name = {name}") is none {
    fail error.new(404, "There's no such ingredient.", code: "unknown_ingredient")
  }
}

// ## Moisture ranges

// What a test of the ingredient may show. Both ends are allowed.
data MoistureRange is Json, Row { least_percent: Moisture, most_percent: Moisture }
  where least_percent <= most_percent, "least_percent can't be above most_percent"

fn range_of(edit tx: Tx, name: Name) -> MoistureRange? {
  tx.one<MoistureRange>("select * from {access.moisture_ranges()} where ingredient = {name}")
}

fn show_range(_: Anybody, edit tx: Tx, name: Name) -> MoistureRange {
  check_known(edit tx, name)
  range_of(edit tx, name)
    else fail error.new(404, "That ingredient has no moisture range.", code: "no_moisture_range")
}

// Tests that were entered earlier stand.
fn set_range(nutritionist: Nutritionist, edit tx: Tx, name: Name, range: MoistureRange) {
  check_known(edit tx, name)
  tx.execute("""
    insert into {access.edit_moisture_ranges(nutritionist)} (ingredient, least_percent, most_percent)
    values ({name}, {range.least_percent}, {range.most_percent})
    on conflict (ingredient) do update
    set least_percent = excluded.least_percent, most_percent = excluded.most_percent
    """)
}

fn end_range(nutritionist: Nutritionist, edit tx: Tx, name: Name) {
  tx.must_change(
    "delete from {access.edit_moisture_ranges(nutritionist)} where ingredient = {name}"
  )
}

pub fn check_moisture(edit tx: Tx, name: Name, percent: Moisture) {
  range = range_of(edit tx, name) else return
  if percent < range.least_percent or percent > range.most_percent {
    fail error.conflict(
      "That's outside the ingredient's moisture range.",
      code: "outside_moisture_range",
    )
  }
}
