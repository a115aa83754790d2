// The kinds of feed, such as corn silage. They're listed so that a misspelled one is refused.
import error
import json { Json }
import sql { Row }
import server/db { Page, Tx }
import server/http
import server/owned
import server/verbs { Verbs }
import ./access { Anybody, Worker }
import ./units { Name }

pub fn add_routes(edit router: http.Router<Text>) {
  router.read("GET /ingredients", list_ingredients)
  router.change("PUT /ingredients/:name", add_ingredient)
}

data Ingredient is Json, Row { name: Name }

fn list_ingredients(_: Anybody, paging: owned.Wanted<100>) -> Page<Ingredient> {
  db.page<Ingredient>(access.ingredients(), "name", paging.page())
}

fn add_ingredient(worker: Worker, edit tx: Tx, name: Name) {
  tx.execute("""
    insert into {access.edit_ingredients(worker)} (name) values ({name})
    on conflict (name) do nothing
    """)
}

pub fn check_known(edit tx: Tx, name: Name) {
  if tx.one<Name>("select name from {access.ingredients()} where name = {name}") is none {
    fail error.new(404, "There's no such ingredient.", code: "unknown_ingredient")
  }
}
