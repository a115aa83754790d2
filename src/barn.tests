// Helpers for the tests that call the real server. scenes.tests has the barns that they start from.
import json
import keys { FakeKeys }
import server/scenarios { Reply, TestClient, as_user, kill, start, wait }
import ./units { Kg, Percent }

// ## Days
// The clock starts on 2027-03-01, just after 09:00 UTC.

pub const yesterday: Str = "2027-02-28"
pub const today: Str = "2027-03-01"
pub const tomorrow: Str = "2027-03-02"

pub fn march(day: Int) -> Text { "2027-03-{day.zero_pad(2)}" }

// Time passes quickest while the server is off.
pub fn pass_days(days: Int) {
  kill()
  wait(24h * days)
  start([])
}

// ## Callers

const admin_token: Str = "the admin's token for tests"

// The test database accepts any client, so its password is empty.
pub fn test_keys() -> FakeKeys {
  FakeKeys.with_keys([("DATABASE_URL", "".bytes), ("ADMIN_TOKEN", admin_token.bytes)])
}

fn with_token(name: Str, token: Str) -> TestClient {
  as_user(name).with_header("authorization", "Bearer {token}")
}

pub fn admin() -> TestClient { with_token("admin", admin_token) }

pub fn hire(name: Str, role: Str) -> TestClient {
  body = json.object().put("role", role).finish()
  with_token(name, admin().put("/accounts/{name}", body).text_at("token"))
}

// ## Bodies and replies

// The body is written with ' for ", so that it can hold values in braces.
pub fn body(fields: Str) -> Text { "\{{fields.replace("'", "\"")}}" }

// Returns these fields of the reply, or of the object at `path`, with spaces between them.
pub fn fields(reply: Reply, names: Str, path: Str = "") -> Text {
  names.words().map(name => reply.json_at("{path}{name}")).join(" ")
}

pub fn kg_at(reply: Reply, path: Str) -> Kg { json.decode<Kg>(reply.json_at(path)) }

// Returns each line's pile and weight, from the list at `path`.
pub fn weights(reply: Reply, path: Str = "groups.0.lines", column: Str = "kg") -> Text {
  List
    .filled_by(reply.int_at("{path}.size"), i => {
      kg = kg_at(reply, "{path}.{i}.{column}").text().without_trailing_zeros()
      "{reply.text_at("{path}.{i}.pile")} {kg}"
    })
    .join(", ")
}

// ## Piles

pub fn open_pile(name: Str, ingredient: Str, kg: Int, moisture: Int) -> Reply {
  _ = admin().put("/ingredients/{ingredient}", "")
  admin().post("/piles", body("""
    'name':'{name}', 'ingredient':'{ingredient}', 'opened_on':'2027-02-01',
    'kg':{kg}, 'moisture_percent':{moisture}
    """))
}

pub fn test_moisture(pile: Str, day: Str, percent: Percent) -> Reply {
  admin().put("/piles/{pile}/moisture/{day}", body("'moisture_percent':{percent}"))
}

pub const corn_range: Str = "/ingredients/corn/moisture-range"

pub fn moisture_range(least: Percent, most: Percent) -> Text {
  body("'least_percent':{least}, 'most_percent':{most}")
}

pub fn changeover(to: Str, first_day: Str, days: Int) -> Text {
  body("'to':'{to}', 'first_day':'{first_day}', 'days':{days}")
}

pub fn change_over(pile: Str, to: Str, first_day: Str, days: Int) -> Reply {
  admin().put("/piles/{pile}/changeover", changeover(to, first_day, days))
}

pub fn end_changeover(pile: Str) -> Reply { admin().delete("/piles/{pile}/changeover") }

pub fn changeover_of(pile: Str) -> Text { admin().get("/piles/{pile}").json_at("changeover") }

pub fn mark_empty(pile: Str) -> Reply { admin().put("/piles/{pile}/empty", "") }

pub fn set_step(pile: Str, kg: Kg) {
  expect admin().put("/piles/{pile}/step", body("'kg':{kg}")).status() == 204
}

pub fn end_step(pile: Str) -> Reply { admin().delete("/piles/{pile}/step") }

pub fn stock_of(pile: Str) -> Text {
  fields(admin().get("/piles/{pile}"), "remaining_dry_kg daily_kg remaining_days")
}

pub fn use_of(pile: Str) -> Text {
  fields(admin().get("/piles/{pile}"), "daily_kg daily_dry_kg remaining_days")
}

// ## Groups

pub fn count_cows(group: Str, day: Str, cows: Int) {
  expect admin().put("/groups/{group}/cows/{day}", body("'cows':{cows}")).status() == 204
}

// A ration's three limits, in percent. The defaults are those of the owner's examples.
pub data Limits { daily: Int = 5, appetite: Int = 15, leftover_target: Int = 0 }

pub fn exact_ration(lines: [(Str, Kg)], limits: Limits = Limits {}) -> Text {
  items = lines.map(((pile, kg)) => body("'pile':'{pile}', 'dry_kg_per_cow':{kg}"))
  percents = body("""
    'daily_limit_percent':{limits.daily}, 'appetite_limit_percent':{limits.appetite},
    'leftover_target_percent':{limits.leftover_target}
    """)
  body("'lines':[{items.join(",")}], 'limits':{percents}")
}

pub fn ration(lines: [(Str, Int)], daily_limit: Int = 10, leftover_target: Int = 0) -> Text {
  limits = Limits { daily: daily_limit, appetite: 20, leftover_target }
  exact_ration(lines.map(((pile, kg)) => (pile, Kg(kg))), limits)
}

pub fn set_ration(group: Str, day: Str, new: Str) -> Reply {
  admin().put("/groups/{group}/rations/{day}", new)
}

pub fn add_group(group: Str, cows: Int, first_ration: Str) {
  expect admin().put("/groups/{group}", "").status() == 204
  count_cows(group, "2027-02-01", cows)
  expect set_ration(group, "2027-02-01", first_ration).status() == 204
}

pub fn forbid(group: Str, ingredients: [Str]) {
  for ingredient in ingredients {
    expect admin().put("/groups/{group}/forbidden/{ingredient}", "").status() == 204
  }
}

pub fn allow(group: Str, ingredient: Str) {
  expect admin().delete("/groups/{group}/forbidden/{ingredient}").status() == 204
}

// ## Feeding

pub fn load(day: Str, pile: Str, kg: Kg) -> Text {
  body("'type':'load', 'day':'{day}', 'pile':'{pile}', 'kg':{kg}")
}

pub fn drop(day: Str, group: Str, kg: Kg) -> Text {
  body("'type':'drop', 'day':'{day}', 'group':'{group}', 'kg':{kg}")
}

pub fn discard(day: Str, kg: Kg) -> Text { body("'type':'discard', 'day':'{day}', 'kg':{kg}") }

// Sends these as the robot's next reports.
pub fn report(reports: [Text]) {
  first = admin().get("/wagon").int_at("next_report")
  for i, each_report in reports {
    expect admin().put("/reports/{first + i}", each_report).status() == 200
  }
}

pub fn leave(group: Str, day: Str, kg: Kg) -> Reply {
  admin().put("/groups/{group}/leftovers/{day}", body("'kg':{kg}"))
}

pub fn issue(day: Str) -> Reply { admin().put("/sheets/{day}", "") }

pub fn sheet(day: Str) -> Reply { admin().get("/sheets/{day}") }

pub fn next_load(group: Str, query: Str = "") -> Reply {
  admin().get("/sheets/{today}/next-load/{group}{query}")
}

pub fn load_as_ordered(order: Reply) {
  for i in 0..order.int_at("load.add.size") {
    report([load(today, order.text_at("load.add.{i}.pile"), kg_at(order, "load.add.{i}.kg"))])
  }
}

// Gives the group what's on today's sheet, and has it leave that share.
pub fn feed_by_sheet(group: Str, left_percent: Int) {
  order = next_load(group)
  load_as_ordered(order)
  kg = kg_at(order, "drop_kg")
  report([drop(today, group, kg)])
  expect leave(group, today, Kg.units(kg.units * left_percent / 100)).status() == 204
}

// Reports a load and a drop of 15 kg from the pile that's named for the ingredient, and returns
// whether the reply and the intake flag it.
pub fn is_drop_flagged(group: Str, day: Str, ingredient: Str = "urea") -> Bool {
  report([load(day, ingredient, 15)])
  number = admin().get("/wagon").int_at("next_report")
  named = admin().put("/reports/{number}", drop(day, group, 15)).json_at("forbidden_ingredients")
  ate = admin().get("/groups/{group}/intake/{day}")
  last_line = "lines.{ate.int_at("lines.size") - 1}"
  expect ate.text_at("{last_line}.pile") == ingredient
  is_flagged = ate.json_at("{last_line}.was_forbidden") == "true"
  expect named == if is_flagged { "[\"{ingredient}\"]" } else { "[]" }
  is_flagged
}
