// Helpers for the tests that run the real server, beside an empty database. The clock starts on
// 2027-03-01, just after 09:00 UTC.
import json
import keys { FakeKeys }
import server/scenarios { Reply, TestClient, as_user }

const admin_token: Str = "the admin's token for tests"

// The test database accepts any client, so its password is empty.
pub fn test_keys() -> FakeKeys {
  FakeKeys.with_keys([("DATABASE_URL", "".bytes), ("ADMIN_TOKEN", admin_token.bytes)])
}

fn with_token(name: Str, token: Str) -> TestClient {
  as_user(name).with_header("authorization", "Bearer {token}")
}

pub fn admin() -> TestClient { with_token("admin", admin_token) }

pub fn hire(name: Str, role: Str) -> TestClient {
  body = json.object().put("role", role).finish()
  with_token(name, admin().put("/accounts/{name}", body).text_at("token"))
}

// The body is written with ' for ", so that it can hold values in braces.
pub fn body(fields: Str) -> Text { "\{{fields.replace("'", "\"")}}" }

pub fn open_pile(name: Str, ingredient: Str, kg: Int, moisture: Int) -> Reply {
  _ = admin().put("/ingredients/{ingredient}", "")
  admin().post("/piles", body("""
    'name':'{name}', 'ingredient':'{ingredient}', 'opened_on':'2027-02-01',
    'kg':{kg}, 'moisture_percent':{moisture}
    """))
}

pub fn test_moisture(pile: Str, day: Str, percent: Int) -> Reply {
  admin().put("/piles/{pile}/moisture/{day}", body("'moisture_percent':{percent}"))
}
