// Helpers for the tests that run the real server, beside an empty database. The clock starts on
// 2027-03-01, just after 09:00 UTC.
import json
import keys { FakeKeys }
import server/scenarios { Reply, TestClient, as_user, kill, start, wait }
import ./units { Kg, Percent }

const admin_token: Str = "the admin's token for tests"

// The test database accepts any client, so its password is empty.
pub fn test_keys() -> FakeKeys {
  FakeKeys.with_keys([("DATABASE_URL", "".bytes), ("ADMIN_TOKEN", admin_token.bytes)])
}

fn with_token(name: Str, token: Str) -> TestClient {
  as_user(name).with_header("authorization", "Bearer {token}")
}

pub fn admin() -> TestClient { with_token("admin", admin_token) }

pub fn hire(name: Str, role: Str) -> TestClient {
  body = json.object().put("role", role).finish()
  with_token(name, admin().put("/accounts/{name}", body).text_at("token"))
}

// The body is written with ' for ", so that it can hold values in braces.
pub fn body(fields: Str) -> Text { "\{{fields.replace("'", "\"")}}" }

pub fn open_pile(name: Str, ingredient: Str, kg: Int, moisture: Int) -> Reply {
  _ = admin().put("/ingredients/{ingredient}", "")
  admin().post("/piles", body("""
    'name':'{name}', 'ingredient':'{ingredient}', 'opened_on':'2027-02-01',
    'kg':{kg}, 'moisture_percent':{moisture}
    """))
}

pub fn test_moisture(pile: Str, day: Str, percent: Percent) -> Reply {
  admin().put("/piles/{pile}/moisture/{day}", body("'moisture_percent':{percent}"))
}

pub fn moisture_range(least: Percent, most: Percent) -> Text {
  body("'least_percent':{least}, 'most_percent':{most}")
}

pub fn count_cows(group: Str, day: Str, cows: Int) {
  expect admin().put("/groups/{group}/cows/{day}", body("'cows':{cows}")).status() == 204
}

pub fn ration(lines: [(Str, Int)], daily_limit: Int = 10, leftover_target: Int = 0) -> Text {
  limits = Limits { daily: daily_limit, appetite: 20, leftover_target }
  exact_ration(lines.map(((pile, kg)) => (pile, Kg(kg))), limits)
}

pub fn set_ration(group: Str, day: Str, new: Str) -> Reply {
  admin().put("/groups/{group}/rations/{day}", new)
}

// A sheet starts with 3,000 kg from north and 500 kg from soy-bin for the 100 milkers, and 250 kg
// from north for the 10 heifers, to whom soy is forbidden.
pub fn set_up_barn() {
  expect open_pile("north", "corn", 100_000, 60).status() == 201
  expect open_pile("soy-bin", "soy", 10_000, 20).status() == 201
  for group in ["milkers", "heifers"] { expect admin().put("/groups/{group}", "").status() == 204 }
  count_cows("milkers", "2027-02-01", 100)
  count_cows("heifers", "2027-02-01", 10)
  expect set_ration("milkers", "2027-02-01", ration([("north", 12), ("soy-bin", 4)])).status()
    == 204
  expect set_ration("heifers", "2027-02-01", ration([("north", 10)])).status() == 204
  expect admin().put("/groups/heifers/forbidden/soy", "").status() == 204
}

// A ration's three limits, in percent. The defaults are those of the owner's examples.
pub data Limits { daily: Int = 5, appetite: Int = 15, leftover_target: Int = 0 }

pub fn exact_ration(lines: [(Str, Kg)], limits: Limits = Limits {}) -> Text {
  items = lines.map(((pile, kg)) => body("'pile':'{pile}', 'dry_kg_per_cow':{kg}"))
  percents = body("""
    'daily_limit_percent':{limits.daily}, 'appetite_limit_percent':{limits.appetite},
    'leftover_target_percent':{limits.leftover_target}
    """)
  body("'lines':[{items.join(",")}], 'limits':{percents}")
}

pub fn add_group(group: Str, cows: Int, first_ration: Str) {
  expect admin().put("/groups/{group}", "").status() == 204
  count_cows(group, "2027-02-01", cows)
  expect set_ration(group, "2027-02-01", first_ration).status() == 204
}

pub fn changeover(to: Str, first_day: Str, days: Int) -> Text {
  body("'to':'{to}', 'first_day':'{first_day}', 'days':{days}")
}

pub fn change_over(pile: Str, to: Str, first_day: Str, days: Int) -> Reply {
  admin().put("/piles/{pile}/changeover", changeover(to, first_day, days))
}

pub fn end_changeover(pile: Str) -> Reply { admin().delete("/piles/{pile}/changeover") }

pub fn mark_empty(pile: Str) -> Reply { admin().put("/piles/{pile}/empty", "") }

pub fn set_step(pile: Str, kg: Kg) {
  expect admin().put("/piles/{pile}/step", body("'kg':{kg}")).status() == 204
}

pub fn end_step(pile: Str) -> Reply { admin().delete("/piles/{pile}/step") }

pub fn load(day: Str, pile: Str, kg: Kg) -> Text {
  body("'type':'load', 'day':'{day}', 'pile':'{pile}', 'kg':{kg}")
}

pub fn drop(day: Str, group: Str, kg: Kg) -> Text {
  body("'type':'drop', 'day':'{day}', 'group':'{group}', 'kg':{kg}")
}

pub fn discard(day: Str, kg: Kg) -> Text { body("'type':'discard', 'day':'{day}', 'kg':{kg}") }

// Sends these as the robot's next reports.
pub fn report(reports: [Text]) {
  first = admin().get("/wagon").int_at("next_report")
  for i, each_report in reports {
    expect admin().put("/reports/{first + i}", each_report).status() == 200
  }
}

pub fn leave(group: Str, day: Str, kg: Kg) -> Reply {
  admin().put("/groups/{group}/leftovers/{day}", body("'kg':{kg}"))
}

// Time passes quickest while the server is off.
pub fn pass_days(days: Int) {
  kill()
  wait(24h * days)
  start([])
}

// Returns these fields of the reply, or of the object at `path`, with spaces between them.
pub fn fields(reply: Reply, names: Str, path: Str = "") -> Text {
  names.words().map(name => reply.json_at("{path}{name}")).join(" ")
}

pub fn kg_at(reply: Reply, path: Str) -> Kg { json.decode<Kg>(reply.json_at(path)) }
