// Ingredients, piles and their moisture tests.
import keys
import server/scenarios
import ../barn {
  admin, body, corn_range, fields, hire, moisture_range, open_pile, test_moisture, today, yesterday,
}
import ../main { with_server }
import ../units { Percent }

with scenarios, Keys, keys.KeyChecks = barn.test_keys()

test "an ingredient is listed once, under one spelling" {
  with_server(() => {
    worker = hire("wes", "worker")
    for _ in 0..2 { expect worker.put("/ingredients/urea", "").status() == 204 }
    expect worker.put("/ingredients/Urea", "").status() == 404
    expect worker.get("/ingredients").json_at("items") == `[{"name":"urea"}]`
  })
}

test "the nutritionist sets and ends an ingredient's moisture range, and anybody reads it" {
  with_server(() => {
    nina = hire("nina", "nutritionist")
    expect nina.put(corn_range, moisture_range(55, 72)).text_at("code") == "unknown_ingredient"
    _ = admin().put("/ingredients/corn", "")
    expect nina.get(corn_range).status() == 404
    expect admin().put(corn_range, moisture_range(60, 60)).status() == 204
    expect nina.put(corn_range, moisture_range(55, 72)).status() == 204
    for bad in [moisture_range(72, 55), moisture_range(-1, 55), body("'least_percent':55")] {
      expect nina.put(corn_range, bad).status() == 400
    }

    for role in ["worker", "robot"] {
      client = hire(role, role)
      expect client.put(corn_range, moisture_range(0, 99)).status() == 403
      expect client.delete(corn_range).status() == 403
      expect client.get(corn_range).body == `{"least_percent":55.00,"most_percent":72.00}`
    }

    expect nina.delete(corn_range).status() == 204
    expect nina.get(corn_range).status() == 404
  })
}

test "a pile opens with its first moisture test, and a test can be corrected" {
  with_server(() => {
    expect open_pile("north", "corn", 1000, 65).status() == 201
    expect open_pile("north", "grass", 5, 10).text_at("code") == "name_taken"
    for percent in [Percent(7), 70] {
      expect test_moisture("north", "2027-03-01", percent).status() == 204
    }

    expect admin().get("/piles/north/moisture").json_at("items")
      == `[{"day":"2027-03-01","moisture_percent":70.00},{"day":"2027-02-01","moisture_percent":65.00}]`
  })
}

test "an impossible measurement is refused" {
  with_server(() => {
    _ = open_pile("north", "corn", 1000, 65)
    for percent in [Percent(-1), 100] {
      expect test_moisture("north", "2027-03-01", percent).status() == 400
    }

    expect test_moisture("north", "2027-03-02", 60).text_at("code") == "future_day"
    expect test_moisture("north", "2027-01-31", 60).text_at("code") == "not_open"
    expect test_moisture("south", "2027-03-01", 60).text_at("code") == "unknown_pile"
    expect admin().put("/piles/north/stock/2027-03-01", body("'kg':-1")).status() == 400
    expect admin().put("/piles/north/stock/2027-03-01", body("'kg':1.0001")).status() == 400
  })
}

test "a test outside its ingredient's range is refused, even a pile's first" {
  with_server(() => {
    _ = open_pile("old", "corn", 1000, 80)
    expect admin().put(corn_range, moisture_range(55, 72)).status() == 204

    refused = open_pile("north", "corn", 1000, 95)
    expect refused.status() == 409 and refused.text_at("code") == "outside_moisture_range"
    expect admin().get("/piles/north").status() == 404
    expect open_pile("north", "corn", 1000, 59).status() == 201
    expect open_pile("soy-bin", "soy", 1000, 95).status() == 201

    for percent in [Percent(55), 72] {
      expect test_moisture("north", today, percent).status() == 204
    }

    for percent in [Percent(35), 54.99, 72.01] {
      for day in [yesterday, today] {
        expect test_moisture("north", day, percent).text_at("code") == "outside_moisture_range"
      }
    }

    expect fields(admin().get("/piles"), "0.moisture_percent 1.moisture_percent", "items.")
      == "72.00 80.00"
    expect admin().delete(corn_range).status() == 204
    expect test_moisture("north", today, 35).status() == 204
  })
}
