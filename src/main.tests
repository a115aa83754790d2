import json { Json }
import random { Rng }
import server/access_test { Customer }
import server/db { Schema }
import server/scenarios { anonymous }
import server/test_db
import ./barn {
  Limits, add_group, admin, allow, body, change_over, changeover, corn_range, count_cows, discard,
  drop, end_changeover, exact_ration, fields, forbid, hire, issue, kg_at, leave, load,
  load_as_ordered, march, mark_empty, moisture_range, next_load, open_pile, pass_days, ration,
  report, set_ration, set_step, sheet, stock_of, test_moisture, today, tomorrow, use_of, yesterday,
}
import ./direct_sql { insert_barn, write_directly }
import ./drawn_days
import ./scenes { change_ration, with_barn, with_milkers, with_north_and_soy }
import ./units { Kg, Percent }

with scenarios, Keys, KeyChecks = barn.test_keys()

pub fn with_server(scene: fn()) { test_db.run(main, database.Migrations.steps, scene) }

// Each of these builds had run the migrations up to the one that it's named for.
pub table OldBuild                          | migrations_run: Size {
  before_add_wagon_last_report              | 17
  before_add_entry_last_appetite            | 28
  before_entry_after_limit_0_scales_nothing | 38
  before_add_portion_step                   | 46
}

// The database is as that build left it, with `insert_barn`'s rows. The server hasn't started.
pub fn with_old_database(build: OldBuild, scene: fn()) {
  test_db.run(main, database.Migrations.steps[..build.migrations_run], autostart: false, () => {
    write_directly(insert_barn())
    scene()
  })
}

test "only the manager hands out tokens, and can end them" {
  with_server(() => {
    ann = hire("ann", "nutritionist")
    expect ann.get("/ingredients").status() == 200
    expect anonymous().get("/ingredients").status() == 401
    expect ann.put("/accounts/ann", `{"role":"manager"}`).status() == 403

    ann_again = hire("ann", "worker")
    expect ann.get("/ingredients").status() == 401
    expect admin().delete("/accounts/ann").status() == 204
    expect ann_again.get("/ingredients").status() == 401
  })
}

test "an ingredient is listed once, under one spelling" {
  with_server(() => {
    worker = hire("wes", "worker")
    for _ in 0..2 { expect worker.put("/ingredients/urea", "").status() == 204 }
    expect worker.put("/ingredients/Urea", "").status() == 404
    expect worker.get("/ingredients").json_at("items") == `[{"name":"urea"}]`
  })
}

test "the nutritionist sets and ends an ingredient's moisture range, and anybody reads it" {
  with_server(() => {
    nina = hire("nina", "nutritionist")
    expect nina.put(corn_range, moisture_range(55, 72)).text_at("code") == "unknown_ingredient"
    _ = admin().put("/ingredients/corn", "")
    expect nina.get(corn_range).status() == 404
    expect admin().put(corn_range, moisture_range(60, 60)).status() == 204
    expect nina.put(corn_range, moisture_range(55, 72)).status() == 204
    for bad in [moisture_range(72, 55), moisture_range(-1, 55), body("'least_percent':55")] {
      expect nina.put(corn_range, bad).status() == 400
    }

    for role in ["worker", "robot"] {
      client = hire(role, role)
      expect client.put(corn_range, moisture_range(0, 99)).status() == 403
      expect client.delete(corn_range).status() == 403
      expect client.get(corn_range).body == `{"least_percent":55.00,"most_percent":72.00}`
    }

    expect nina.delete(corn_range).status() == 204
    expect nina.get(corn_range).status() == 404
  })
}

test "a pile opens with its first moisture test, and a test can be corrected" {
  with_server(() => {
    expect open_pile("north", "corn", 1000, 65).status() == 201
    expect open_pile("north", "grass", 5, 10).text_at("code") == "name_taken"
    for percent in [Percent(7), 70] {
      expect test_moisture("north", "2027-03-01", percent).status() == 204
    }

    expect admin().get("/piles/north/moisture").json_at("items")
      == `[{"day":"2027-03-01","moisture_percent":70.00},{"day":"2027-02-01","moisture_percent":65.00}]`
  })
}

test "an impossible measurement is refused" {
  with_server(() => {
    _ = open_pile("north", "corn", 1000, 65)
    for percent in [Percent(-1), 100] {
      expect test_moisture("north", "2027-03-01", percent).status() == 400
    }

    expect test_moisture("north", "2027-03-02", 60).text_at("code") == "future_day"
    expect test_moisture("north", "2027-01-31", 60).text_at("code") == "not_open"
    expect test_moisture("south", "2027-03-01", 60).text_at("code") == "unknown_pile"
    expect admin().put("/piles/north/stock/2027-03-01", body("'kg':-1")).status() == 400
    expect admin().put("/piles/north/stock/2027-03-01", body("'kg':1.0001")).status() == 400
  })
}

test "a test outside its ingredient's range is refused, even a pile's first" {
  with_server(() => {
    _ = open_pile("old", "corn", 1000, 80)
    expect admin().put(corn_range, moisture_range(55, 72)).status() == 204

    refused = open_pile("north", "corn", 1000, 95)
    expect refused.status() == 409 and refused.text_at("code") == "outside_moisture_range"
    expect admin().get("/piles/north").status() == 404
    expect open_pile("north", "corn", 1000, 59).status() == 201
    expect open_pile("soy-bin", "soy", 1000, 95).status() == 201

    for percent in [Percent(55), 72] {
      expect test_moisture("north", today, percent).status() == 204
    }

    for percent in [Percent(35), 54.99, 72.01] {
      for day in [yesterday, today] {
        expect test_moisture("north", day, percent).text_at("code") == "outside_moisture_range"
      }
    }

    expect fields(admin().get("/piles"), "0.moisture_percent 1.moisture_percent", "items.")
      == "72.00 80.00"
    expect admin().delete(corn_range).status() == 204
    expect test_moisture("north", today, 35).status() == 204
  })
}

test "today is the barn's, and not UTC's" {
  test_db.run(main, database.Migrations.steps, settings: ["BARN_ZONE=Pacific/Honolulu"], () => {
    _ = open_pile("north", "corn", 1000, 65)
    expect test_moisture("north", "2027-02-28", 60).status() == 204
    expect test_moisture("north", "2027-03-01", 60).text_at("code") == "future_day"
  })
}

test "a head count and a ration hold until the next" {
  with_barn(() => {
    count_cows("heifers", "2027-02-20", 12)
    for kg in [80, 8] {
      _ = set_ration("heifers", "2027-02-21", ration([("north", kg)]))
    }

    for (day, cows, kg) in [("19", 10, "10.000"), ("20", 12, "10.000"), ("21", 12, "8.000")] {
      plan = admin().get("/groups/heifers/plan/2027-02-{day}")
      expect plan.int_at("cows") == cows and plan.json_at("ration.lines.0.dry_kg_per_cow") == kg
    }

    expect admin().get("/groups/heifers/plan/2027-01-31").body
      == `{"cows":0,"ration":null,"forbidden":["soy"]}`
  })
}

test "a ration can't be empty, name a pile twice or hold what's forbidden" {
  with_barn(() => {
    for bad in [ration([]), ration([("north", 1), ("north", 2)]), ration([("north", 0)])] {
      expect set_ration("heifers", "2027-03-01", bad).status() == 400
    }

    soy = ration([("soy-bin", 1)])
    expect set_ration("heifers", "2027-03-01", soy).text_at("code") == "forbidden_ingredient"
    expect admin().put("/groups/heifers/forbidden/soya", "").text_at("code") == "unknown_ingredient"
    allow("heifers", "soy")
    expect set_ration("heifers", "2027-03-03", soy).text_at("code") == "future_day"
    expect set_ration("heifers", "2027-03-02", soy).status() == 204
  })
}

test "only the nutritionist changes a ration or a ban, and the robot enters no measurements" {
  with_barn(() => {
    for (role, status) in [("robot", 403), ("worker", 403), ("nutritionist", 204)] {
      client = hire(role, role)
      expect client.put("/groups/heifers/rations/2027-03-01", ration([("north", 9)])).status()
        == status
      expect client.put("/groups/milkers/forbidden/soy", "").status() == status
      expect client.delete("/groups/heifers/forbidden/soy").status() == status

      entered = client.put("/piles/north/moisture/2027-03-01", body("'moisture_percent':61"))
      expect entered.status() == if role == "robot" { 403 } else { 204 }
    }
  })
}

// This finds the routes for itself, so it also covers any that are added.
test "no route lets a role change what isn't theirs to change" {
  set_time_limit(5m)
  access_test.run(with_barn, hire_crew, [:shared("/*")], read_rows: test_db.rows)
}

fn hire_crew(name: Str) -> Customer {
  [nutritionist, worker, robot] = ["nutritionist", "worker", "robot"].map(
    role => hire("{name}-{role}", role)
  ) else panic("there are three")
  _ = nutritionist.put("/groups/milkers/rations/{today}", ration([("north", 11), ("soy-bin", 3)]))
  _ = test_moisture("north", today, 61)
  _ = worker.put("/piles/north/stock/{today}", body("'kg':90000"))
  _ = nutritionist.put(corn_range, moisture_range(0, 99))
  _ = nutritionist.put("/piles/north/step", body("'kg':10"))
  _ = nutritionist.delete("/piles/north/step")
  set_step("north", 20)
  _ = open_pile("{name}-pile", "corn", 100_000, 70)
  _ = nutritionist.put("/piles/north/changeover", changeover("{name}-pile", tomorrow, 4))
  _ = nutritionist.delete("/groups/heifers/forbidden/soy")
  forbid("heifers", ["soy"])
  after = worker.get("/piles/north/moisture?limit=1").text_at("next")
  _ = worker.get("/piles/north/moisture?after={after}")
  _ = issue(today)
  report([load(today, "north", 100), drop(today, "milkers", 50), discard(today, 10)])
  _ = leave("milkers", today, 1)
  _ = worker.put("/piles/north/empty", "")
  Customer {
    people: [nutritionist, worker, robot],
    staff: [admin()],
    staff_only: ["/accounts/*"],
    never_changes: [
      ([worker, robot], "select * from ration"),
      ([worker, robot], "select * from ration_line"),
      ([worker, robot], "select * from ban"),
      ([worker, robot], "select * from lifted_ban"),
      ([worker, robot], "select * from past_ban"),
      ([worker, robot], "select * from moisture_range"),
      ([worker, robot], "select * from pile_step"),
      (
        [worker, robot],
        "select pile, set_on, ended_on, successor, first_day, days from changeover",
      ),
      ([nutritionist, worker], "select * from report"),
    ],
    refused: [(robot, "POST PUT DELETE /* except /reports/* /sheets/*")],
  }
}

test "the wagon accounts for every kilogram, and carries its mix overnight" {
  with_barn(() => {
    report([load(yesterday, "north", 750), load(yesterday, "soy-bin", 250)])
    report([drop(yesterday, "milkers", 900), load(today, "north", 400), discard(today, 250)])

    shown = admin().get("/wagon")
    expect ["loaded", "dropped", "discarded", "aboard"].map(what => shown.json_at("{what}_kg"))
      == ["1400.000", "900.000", "250.000", "250.000"]
    expect [0, 1, 2].map(i => shown.json_at("lots.{i}")) == [
      `{"pile":"north","loaded_on":"2027-02-28","kg":37.500}`,
      `{"pile":"soy-bin","loaded_on":"2027-02-28","kg":12.500}`,
      `{"pile":"north","loaded_on":"2027-03-01","kg":200.000}`,
    ]
  })
}

test "a refused report changes nothing, and leaves its number free" {
  with_barn(() => {
    report([load(today, "north", 100)])
    before = admin().get("/wagon").body
    for (number, sent, code) in [
      (1, load(today, "north", 101), "number_used"),
      (0, load(today, "north", 1), "out_of_order"),
      (3, load(today, "north", 1), "out_of_order"),
      (2, load(today, "south", 1), "unknown_pile"),
      (2, load("2027-01-31", "north", 1), "not_open"),
      (2, load("2027-03-03", "north", 1), "future_day"),
      (2, drop(today, "goats", 1), "unknown_group"),
      (2, drop(today, "milkers", 101), "not_enough_aboard"),
      (2, discard(today, 101), "not_enough_aboard"),
    ] {
      expect admin().put("/reports/{number}", sent).text_at("code") == code
    }

    for kg in [Kg(-1), 0, 100_001] {
      expect admin().put("/reports/2", load(today, "north", kg)).status() == 400
    }

    for role in ["worker", "nutritionist"] {
      client = hire(role, role)
      for sent in [load(today, "north", 1), drop(today, "milkers", 1), discard(today, 1)] {
        expect client.put("/reports/2", sent).status() == 403
      }
    }

    expect admin().get("/wagon").body == before
  })
}

test "a report that's sent again after any failure counts once" {
  set_time_limit(5m)
  with_barn(() => {
    report([load(today, "north", 100)])
    sent = drop(today, "milkers", 30)
    _ = simulate(() => admin().put("/reports/2", sent))
    expect admin().put("/reports/2", sent).status() == 200
    expect admin().get("/wagon").json_at("aboard_kg") == "70.000"
  })
}

test "a group ate what was dropped less what it left, which is set beside its ration" {
  with_barn(() => {
    report([load(today, "north", 3000), load(today, "soy-bin", 1000), drop(today, "milkers", 3600)])
    path = "/groups/milkers/intake/{today}"
    expect fields(admin().get(path), "dropped_kg dropped_dry_kg ration_dry_kg eaten_dry_kg")
      == "3600.000 1800.000 1600.000 null"

    expect leave("milkers", today, 3601).text_at("code") == "more_than_dropped"
    for kg in [Kg(3600), 360] { expect leave("milkers", today, kg).status() == 204 }
    ate = admin().get(path)
    expect fields(ate, "eaten_dry_kg eaten_dry_kg_per_cow percent_of_ration")
      == "1620.000 16.200 101.25"

    columns = "pile dropped_kg eaten_dry_kg ration_dry_kg over_ration_dry_kg"
    expect fields(ate, columns, "lines.0.") == `"north" 2700.000 972.000 1200.000 -228.000`
    expect fields(ate, columns, "lines.1.") == `"soy-bin" 900.000 648.000 400.000 248.000`
  })
}

test "carried feed keeps the moisture of the day that it was loaded, even if that's tested late" {
  with_barn(() => {
    report([load(yesterday, "north", 100), load(today, "north", 200), drop(today, "heifers", 300)])
    path = "/groups/heifers/intake/{today}"
    expect admin().get(path).json_at("dropped_dry_kg") == "120.000"
    _ = test_moisture("north", today, 75)
    expect admin().get(path).json_at("dropped_dry_kg") == "90.000"
    _ = test_moisture("north", yesterday, 70)
    expect admin().get(path).json_at("dropped_dry_kg") == "80.000"
  })
}

test "another group's feed that came in the wagon shows in what was eaten" {
  with_barn(() => {
    report([load(today, "soy-bin", 100), drop(today, "milkers", 90), load(today, "north", 240)])
    report([drop(today, "heifers", 250)])
    expect fields(
      admin().get("/groups/heifers/intake/{today}"),
      "pile dropped_dry_kg ration_dry_kg was_forbidden",
      "lines.1.",
    ) == `"soy-bin" 8.000 0.000 true`
  })
}

test "a day with no cows, ration or feed has nothing to compare" {
  with_barn(() => {
    expect leave("heifers", "2027-01-01", 0).status() == 204
    ate = admin().get("/groups/heifers/intake/2027-01-01")
    expect fields(ate, "eaten_dry_kg eaten_dry_kg_per_cow percent_of_ration lines")
      == "0.000 null null []"
  })
}

test "the next load is the rest of the day's feed, less what's aboard" {
  with_barn(() => {
    expect next_load("milkers").text_at("code") == "no_sheet"
    _ = issue(today)
    columns = "due_kg drop_kg load.carried_kg load.add.0.kg load.add.1.kg"
    expect fields(next_load("milkers", "?max_kg=2100"), columns)
      == "3500.000 2100.000 0.000 1800.000 300.000"

    report([load(today, "north", 1800), load(today, "soy-bin", 300), drop(today, "milkers", 2030)])
    expect fields(next_load("milkers"), columns) == "1470.000 1470.000 70.000 1200.000 200.000"

    report([load(today, "north", 1250), load(today, "soy-bin", 200), drop(today, "milkers", 1500)])
    expect next_load("milkers").body == `{"due_kg":0.000,"drop_kg":0.000,"load":null}`
  })
}

test "a mix that was loaded as ordered isn't thrown out between drops, even under a limit of 0" {
  with_barn(() => {
    _ = open_pile("barn", "hay", 10_000, 13)
    lines: List<(Str, Int)> = [("barn", 3), ("north", 12), ("soy-bin", 4)]
    _ = set_ration("milkers", today, ration(lines, daily_limit: 0))
    _ = issue(today)
    load_as_ordered(next_load("milkers"))
    for _ in 0..10 {
      report([drop(today, "milkers", 200)])
      expect next_load("milkers").json_at("load.discard_first_kg") == "0.000"
    }
  })
}

test "the wagon is emptied before a group to which some of its mix is forbidden" {
  with_barn(() => {
    _ = issue(today)
    report([load(today, "north", 60), load(today, "soy-bin", 10), drop(today, "milkers", 63)])
    expect fields(next_load("heifers"), "discard_first_kg carried_kg add", "load.")
      == `7.000 0.000 [{"pile":"north","ingredient":"corn","kg":250.000}]`

    forbid("heifers", ["corn"])
    expect next_load("heifers").json_at("load") == "null"
  })
}

// Today's sheet has 3,000 kg of corn and 3 kg of urea for the milkers.
fn with_urea_barn(scene: fn()) {
  with_milkers([("north", 12), ("urea", 0.03)], limits: Limits { daily: 10 }, () => {
    expect fields(issue(today), "0.kg 1.kg", "groups.0.lines.") == "3000.000 3.000"
    scene()
  })
}

// Empties the wagon, and loads just this.
fn leave_aboard(aboard: [(Str, Kg)]) {
  left_kg = kg_at(admin().get("/wagon"), "aboard_kg")
  if left_kg > 0 { report([discard(today, left_kg)]) }
  report(aboard.map(((pile, kg)) => load(today, pile, kg)))
}

// Returns what the group's next load discards, carries and adds, and the ingredients that it names.
fn load_with(aboard: [(Str, Kg)], group: Str) -> Text {
  leave_aboard(aboard)
  order = next_load(group)
  added = List.filled_by(order.int_at("load.add.size"), i => "add.{i}.kg")
  fields(order, "discard_first_kg carried_kg {added.join(" ")} over_ceiling", "load.")
}

test "urea that's aboard is discarded once it's past twice its share" {
  with_urea_barn(() => {
    expect load_with([("urea", 300)], "milkers") == `300.000 0.000 3000.000 3.000 ["urea"]`
    expect load_with([("urea", 6.101)], "milkers") == `6.101 0.000 3000.000 3.000 ["urea"]`
    expect load_with([("urea", 6.1)], "milkers") == "0.000 6.100 2996.900 0.000 []"
  })
}

test "an ingredient's ceiling comes from whichever group gets it, and is 0 if none does" {
  with_urea_barn(() => {
    add_group("heifers", 20, exact_ration([("north", 12)], Limits { daily: 10 }))
    expect load_with([("north", 100), ("urea", 0.1)], "heifers") == "0.000 100.100 499.900 []"
    expect load_with([("north", 100), ("urea", 2)], "heifers") == `102.000 0.000 600.000 ["urea"]`
    expect load_with([("north", 100), ("soy", 0.5)], "heifers") == `100.500 0.000 600.000 ["soy"]`
  })
}

data Recipes is Json { groups: List<Recipe> }

data Recipe { group: Text, total_kg: Kg, lines: List<RecipeLine> }

data RecipeLine { ingredient: Text, kg: Kg }

// The most of the ingredient that a mix may carry, going only by the sheet that the workers see.
fn most_carried(shown: Recipes, ingredient: Str, mix_kg: Kg) -> Kg {
  ceilings = shown.groups.filter(recipe => recipe.total_kg > 0).map(recipe => {
    kg = recipe.lines.filter(line => line.ingredient == ingredient).sum(line => line.kg)
    2 * kg.units * mix_kg.units / recipe.total_kg.units
  })

  Kg.units((ceilings.max() else 0) + 100)
}

const mixed_ingredients: List<Text> = ["corn", "soy", "urea"]

// Each ingredient has two piles. Each group has a ban, and another ration tomorrow.
fn draw_mixed_barn(edit rng: Rng) {
  piles = mixed_ingredients.flat_map(ingredient => ["{ingredient}-1", "{ingredient}-2"])
  for pile in piles {
    _ = open_pile(pile, pile.cut('-').0, 100_000, rng.between(0, 70))
  }

  for group in ["dry", "heifers", "milkers"] {
    rations = List.filled_by(2, _ => {
      lines = rng.sample(piles, rng.between(1, 5)).map(
        pile => (
          pile[..],
          Kg.units(rng.between(1, if pile.starts_with("corn") { 12_000 } else { 300 })),
        )
      )
      exact_ration(lines, Limits { daily: [0, 10, 100][rng.below(3)], leftover_target: 4 })
    })

    add_group(group, rng.between(1, 100), rations[0])
    _ = set_ration(group, tomorrow, rations[1])
    forbid(group, [mixed_ingredients[rng.below(3)]])
  }
}

// The wagon holds one ingredient at or just past its ceiling, and often some of another.
test "no load carries an ingredient that's past its ceiling" (seed: u64) {
  set_time_limit(5m)
  var rng = random.new(seed)
  with_server(() => {
    draw_mixed_barn(edit rng)
    _ = issue(tomorrow)
    shown = json.decode<Recipes>(issue(today).body)
    for recipe in shown.groups.filter(recipe => recipe.total_kg > 0) {
      for ingredient in mixed_ingredients {
        drop_kg = min(recipe.total_kg, Kg.units(rng.between(1, 2_000_000)))
        kg = most_carried(shown, ingredient, drop_kg) + Kg.units(rng.below(2))
        var lots: List<(Text, Kg)> = [("{ingredient}-1", kg - 0.05), ("{ingredient}-2", 0.05)]
        if rng.chance(0.5) {
          lots.push(("{mixed_ingredients[rng.below(3)]}-1", Kg.units(rng.between(1, 900_000))))
        }

        leave_aboard(lots.map(((pile, lot_kg)) => (pile[..], lot_kg)))
        mix_kg = max(drop_kg, lots.sum(lot => lot.1))
        over = mixed_ingredients.filter(name => {
          lots.filter(lot => lot.0.starts_with(name)).sum(lot => lot.1)
            > most_carried(shown, name, mix_kg)
        })

        order = next_load(recipe.group, "?max_kg={drop_kg}")
        if not over.is_empty() { expect kg_at(order, "load.carried_kg") == 0 }
        expect order.json_at("load.over_ceiling") == json.encode(over)
      }
    }
  })
}

test "a pile's days come from the latest sheet, and rain doesn't add to them" {
  with_barn(() => {
    expect stock_of("north") == "40000.000 0.000 null"
    _ = issue(today)
    report([load(yesterday, "north", 5000)])
    expect stock_of("north") == "38000.000 3250.000 29"

    _ = test_moisture("north", today, 62)
    _ = issue(tomorrow)
    expect stock_of("north") == "38000.000 3421.053 29"
    expect fields(admin().get("/piles"), "0.remaining_days 1.remaining_days", "items.") == "29 20"

    forbid("milkers", ["soy"])
    expect stock_of("soy-bin") == "8000.000 0.000 null"
  })
}

test "heavy rain adds no days to a pile while the sheets are catching up with it" {
  with_barn(() => {
    _ = issue(today)
    expect stock_of("north") == "40000.000 3250.000 30"
    _ = test_moisture("north", today, 70)
    expect stock_of("north") == "40000.000 3250.000 30"
    _ = issue(tomorrow)
    expect stock_of("north") == "40000.000 3575.000 30"
  })
}

// Each pile has about a week's feed when its moisture changes, either way. Each group's weights
// follow at the pace of its own limit.
test "a pile lasts for the days that were promised, if the sheets are followed" (seed: u64) {
  set_time_limit(5m)
  var rng = random.new(seed)
  piles = ["a", "b", "c", "d", "e", "f"]
  with_server(() => {
    for pile in piles {
      moisture = rng.between(20, 75)
      _ = open_pile(pile, "corn", rng.between(1_000_000, 1_500_000) / (100 - moisture), moisture)
    }

    for group in ["heifers", "milkers"] {
      _ = admin().put("/groups/{group}", "")
      count_cows(group, today, 100)
      lines = piles.map(pile => (pile, 10))
      _ = set_ration(group, today, ration(lines, rng.between(0, 30), leftover_target: 4))
    }

    _ = issue(today)
    pass_days(1)
    for pile in piles {
      _ = issue(tomorrow)  // So the sheet has every new test but the last.
      _ = test_moisture(pile, tomorrow, Percent(rng.between(20, 75)))
    }

    promised = piles.map(pile => admin().get("/piles/{pile}").int_at("remaining_days"))
    for days_fed in 1..=(promised.max() else 0) {
      day = march(days_fed + 1)
      issued = issue(day)
      for i, pile in piles {
        if days_fed > promised[i] { continue }
        kg = [0, 1].sum(group => kg_at(issued, "groups.{group}.lines.{i}.kg"))
        report([load(day, pile, kg)])

        // Rounding a weight, and then its dry feed, can take 2 grams a day for each group.
        expect kg_at(admin().get("/piles/{pile}"), "remaining_dry_kg").units >= -4 * days_fed
      }

      pass_days(1)
    }
  })
}

test "a load past the books is recorded, and a new count puts them right" {
  with_barn(() => {
    _ = issue(today)
    report([load(yesterday, "soy-bin", 10_000), load(today, "soy-bin", 500)])
    expect stock_of("soy-bin") == "-400.000 500.000 0"
    expect admin().put("/piles/soy-bin/stock/{today}", body("'kg':2000")).status() == 204
    expect stock_of("soy-bin") == "1200.000 500.000 3"
  })
}

test "one day's feed from a pile is followed into later loads and other groups" {
  with_barn(() => {
    report([load(yesterday, "north", 1000), drop(yesterday, "milkers", 900)])
    report([load(today, "north", 300), drop(today, "heifers", 240), discard(today, 120)])

    traced = admin().get("/piles/north/trace?from={yesterday}&to={yesterday}")
    expect fields(traced, "loaded_kg discarded_kg aboard_kg") == "1000.000 30.000 10.000"
    expect fields(traced, "0.group 0.kg 0.first_day 1.group 1.kg", "dropped.")
      == `"heifers" 60.000 "2027-03-01" "milkers" 900.000`
    expect admin().get("/piles/north/trace?from={today}&to={yesterday}").status() == 400
  })
}

test "feed aboard counts toward its own pile, or else its first successor in the recipe" {
  with_milkers([("south", 6), ("west", 6)], () => {
    expect issue(today).status() == 200
    expect load_with([("north", 500)], "milkers") == "500.000 0.000 2000.000 1200.000 []"
    _ = change_over("north", "south", march(8), 4)
    _ = change_over("south", "west", march(8), 4)
    for pile in ["north", "south"] {
      expect load_with([(pile, 500)], "milkers") == "0.000 500.000 1500.000 1200.000 []"
    }

    _ = mark_empty("south")
    expect load_with([("north", 500), ("south", 100)], "milkers") == "0.000 600.000 1800.000 []"

    // It has a place only up to the successor's share.
    change_ration(today, [("west", 6), ("soy", 12)])
    expect load_with([("north", 1321)], "milkers") == "1321.000 0.000 1200.000 1200.000 []"
  })
}

fn count_stock(pile: Str, kg: Kg) {
  expect admin().put("/piles/{pile}/stock/{today}", body("'kg':{kg}")).status() == 204
}

test "a pile's days count the use of each pile that changes over to it" {
  with_north_and_soy(() => {
    count_stock("north", 15_000)
    expect use_of("north") == "3000.000 1200.000 5" and use_of("south") == "0.000 0.000 null"
    _ = change_over("north", "south", tomorrow, 4)
    expect use_of("south") == "0.000 1200.000 22"

    _ = issue(tomorrow)
    expect use_of("north") == "2250.000 900.000 6" and use_of("south") == "1000.000 1200.000 22"

    _ = change_over("south", "west", march(20), 4)
    expect use_of("west") == "0.000 1200.000 37"
    _ = end_changeover("north")
    expect use_of("west") == "0.000 0.000 null"
  })
}

test "a sheet names its piles that now have fewer than 7 days left" {
  with_north_and_soy(() => {
    count_stock("west", 0)  // It isn't on the sheet.
    count_stock("soy", 2100)
    expect sheet(today).json_at("running_low") == "[]"
    count_stock("north", 15_000)
    expect sheet(today).json_at("running_low") == `["north"]`
    count_stock("soy", 2099.999)
    expect issue(today).json_at("running_low") == `["north","soy"]`

    forbid("milkers", ["soy"])
    _ = change_over("north", "west", tomorrow, 4)
    expect issue(tomorrow).json_at("running_low") == `["north","west"]`
    expect sheet(today).json_at("running_low") == `["north"]`
  })
}

test "the server agrees with plain books, through any run of days" (seed: u64) {
  set_time_limit(5m)
  with_server(() => drawn_days.run(seed, steps: 80))
}
