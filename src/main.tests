import server/db { Schema }
import server/scenarios { anonymous }
import server/test_db
import ./barn { admin, body, count_cows, hire, open_pile, ration, set_ration, test_moisture }

with scenarios, Keys, KeyChecks = barn.test_keys()

fn with_server(scene: fn()) { test_db.run(main, database.Migrations.steps, scene) }

fn with_barn(scene: fn()) {
  with_server(() => {
    barn.set_up_barn()
    scene()
  })
}

// ## Accounts and ingredients

test "only the manager hands out tokens, and can end them" {
  with_server(() => {
    ann = hire("ann", "nutritionist")
    expect ann.get("/ingredients").status() == 200
    expect anonymous().get("/ingredients").status() == 401
    expect ann.put("/accounts/ann", `{"role":"manager"}`).status() == 403

    ann_again = hire("ann", "worker")
    expect ann.get("/ingredients").status() == 401
    expect admin().delete("/accounts/ann").status() == 204
    expect ann_again.get("/ingredients").status() == 401
  })
}

test "an ingredient is listed once, under one spelling" {
  with_server(() => {
    worker = hire("wes", "worker")
    for _ in 0..2 { expect worker.put("/ingredients/urea", "").status() == 204 }
    expect worker.put("/ingredients/Urea", "").status() == 404
    expect worker.get("/ingredients").json_at("items") == `[{"name":"urea"}]`
  })
}

// ## Piles

test "a pile opens with its first moisture test, and a test can be corrected" {
  with_server(() => {
    expect open_pile("north", "corn", 1000, 65).status() == 201
    expect open_pile("north", "grass", 5, 10).text_at("code") == "name_taken"
    for percent in [7, 70] {
      expect test_moisture("north", "2027-03-01", percent).status() == 204
    }

    expect admin().get("/piles/north/moisture").json_at("items")
      == `[{"day":"2027-03-01","moisture_percent":70.00},{"day":"2027-02-01","moisture_percent":65.00}]`
  })
}

test "an impossible measurement is refused" {
  with_server(() => {
    _ = open_pile("north", "corn", 1000, 65)
    for percent in [-1, 100] {
      expect test_moisture("north", "2027-03-01", percent).status() == 400
    }

    expect test_moisture("north", "2027-03-02", 60).text_at("code") == "future_day"
    expect test_moisture("north", "2027-01-31", 60).text_at("code") == "not_open"
    expect test_moisture("south", "2027-03-01", 60).text_at("code") == "unknown_pile"
    expect admin().put("/piles/north/stock/2027-03-01", body("'kg':-1")).status() == 400
    expect admin().put("/piles/north/stock/2027-03-01", body("'kg':1.0001")).status() == 400
  })
}

test "today is the barn's, and not UTC's" {
  test_db.run(main, database.Migrations.steps, settings: ["BARN_ZONE=Pacific/Honolulu"], () => {
    _ = open_pile("north", "corn", 1000, 65)
    expect test_moisture("north", "2027-02-28", 60).status() == 204
    expect test_moisture("north", "2027-03-01", 60).text_at("code") == "future_day"
  })
}

// ## Groups

test "a head count and a ration hold until the next" {
  with_barn(() => {
    count_cows("heifers", "2027-02-20", 12)
    for kg in [80, 8] {
      _ = set_ration("heifers", "2027-02-21", ration([("north", kg)]))
    }

    for (day, cows, kg) in [("19", 10, "10.000"), ("20", 12, "10.000"), ("21", 12, "8.000")] {
      plan = admin().get("/groups/heifers/plan/2027-02-{day}")
      expect plan.int_at("cows") == cows and plan.json_at("ration.lines.0.dry_kg_per_cow") == kg
    }

    expect admin().get("/groups/heifers/plan/2027-01-31").body
      == `{"cows":0,"ration":null,"forbidden":["soy"]}`
  })
}

test "a ration can't be empty, name a pile twice or hold what's forbidden" {
  with_barn(() => {
    for bad in [ration([]), ration([("north", 1), ("north", 2)]), ration([("north", 0)])] {
      expect set_ration("heifers", "2027-03-01", bad).status() == 400
    }

    soy = ration([("soy-bin", 1)])
    expect set_ration("heifers", "2027-03-01", soy).text_at("code") == "forbidden_ingredient"
    expect admin().put("/groups/heifers/forbidden/soya", "").text_at("code") == "unknown_ingredient"
    expect admin().delete("/groups/heifers/forbidden/soy").status() == 204
    expect set_ration("heifers", "2027-03-03", soy).text_at("code") == "future_day"
    expect set_ration("heifers", "2027-03-02", soy).status() == 204
  })
}

test "only the nutritionist changes a ration or a ban, and the robot enters no measurements" {
  with_barn(() => {
    for (role, status) in [("robot", 403), ("worker", 403), ("nutritionist", 204)] {
      client = hire(role, role)
      expect client.put("/groups/heifers/rations/2027-03-01", ration([("north", 9)])).status()
        == status
      expect client.put("/groups/milkers/forbidden/soy", "").status() == status
      expect client.delete("/groups/heifers/forbidden/soy").status() == status

      entered = client.put("/piles/north/moisture/2027-03-01", body("'moisture_percent':61"))
      expect entered.status() == if role == "robot" { 403 } else { 204 }
    }
  })
}
