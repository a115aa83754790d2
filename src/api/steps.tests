// Rounding a sheet's weights to their piles' steps.
import keys
import server/scenarios { Reply }
import ../barn {
  Limits, admin, body, change_over, count_cows, drop, end_step, fields, hire, issue, kg_at, load,
  march, pass_days, report, set_step, sheet, test_moisture, today, tomorrow, use_of, weights,
}
import ../scenes { change_ration, due_on, with_milkers, with_north_and_soy }
import ../units { Kg, Percent }

with scenarios, Keys, keys.KeyChecks = barn.test_keys()

fn step_of(pile: Str) -> Text { admin().get("/piles/{pile}").json_at("step_kg") }

test "the nutritionist sets, replaces and ends a step, and the pile shows it" {
  with_north_and_soy(() => {
    path = "/piles/north/step"
    nina = hire("nina", "nutritionist")
    expect nina.delete(path).status() == 404 and step_of("north") == "null"
    expect nina.put(path, body("'kg':0.001")).status() == 204
    for role in ["worker", "robot"] {
      client = hire(role, role)
      expect client.put(path, body("'kg':10")).status() == 403
      expect client.delete(path).status() == 403
    }

    for kg in ["0", "-10", "0.0005", "100.001", "null"] {
      expect nina.put(path, body("'kg':{kg}")).status() == 400
    }

    for reply in [nina.put("/piles/east/step", body("'kg':10")), end_step("east")] {
      expect reply.status() == 404 and reply.text_at("code") == "unknown_pile"
    }

    expect step_of("north") == "0.001"
    set_step("north", 100)
    set_step("soy", 1)
    expect fields(admin().get("/piles"), "0.step_kg 1.step_kg", "items.") == "100.000 null"
    expect nina.delete(path).status() == 204
    expect step_of("north") == "null" and step_of("soy") == "1.000"
    expect nina.delete(path).text_at("code") == "no_step"
  })
}

// North has a step of 10 and has tested at 61%, and only tomorrow's sheet has been issued since.
fn with_rounded_north(scene: fn()) {
  with_north_and_soy(() => {
    set_step("north", 10)
    _ = test_moisture("north", today, 61)
    _ = issue(tomorrow)
    scene()
  })
}

fn first_line(reply: Reply) -> Text {
  fields(reply, "kg wanted_kg baseline_kg", "groups.0.lines.0.")
}

test "a rounded weight is the total's, the pile's and the next baseline's, however often it's issued" {
  with_rounded_north(() => {
    shown = sheet(tomorrow)
    expect first_line(shown) == "3080.000 3076.924 3000.000"
    expect shown.json_at("groups.0.total_kg") == "3380.000" and due_on(tomorrow) == "3380.000"
    expect fields(admin().get("/piles/north"), "step_kg daily_kg") == "10.000 3080.000"
    expect issue(tomorrow).body == shown.body

    pass_days(1)
    expect first_line(issue(march(3))) == "3080.000 3076.924 3080.000"
  })
}

test "a new head count's weights are rounded, with a half going up" {
  for (step_kg, kg) in [(Kg(20), 3040), (25, 3025)] {
    with_north_and_soy(() => {
      set_step("north", step_kg)
      count_cows("milkers", today, 101)
      expect first_line(sheet(today)) == "{kg}.000 3030.000 3030.000"
      expect weights(sheet(today)) == "north {kg}, soy 303"
    })
  }
}

test "a step counts when the weights are next worked out, and begun weights stand" {
  with_north_and_soy(() => {
    count_cows("milkers", today, 101)
    set_step("north", 20)
    expect weights(sheet(today)) == "north 3030, soy 303"
    expect weights(issue(today)) == "north 3040, soy 303"
    _ = end_step("north")
    expect weights(sheet(today)) == "north 3040, soy 303"
    expect weights(issue(today)) == "north 3030, soy 303"

    report([load(today, "north", 100), drop(today, "milkers", 100)])
    set_step("north", 20)
    expect weights(issue(today)) == "north 3030, soy 303"
    expect weights(issue(tomorrow)) == "north 3040, soy 303"
  })
}

test "a step stays with its own pile in a changeover" {
  with_north_and_soy(() => {
    for pile in ["north", "south"] { set_step(pile, 10) }
    _ = change_over("north", "south", tomorrow, 7)
    expect weights(issue(tomorrow)) == "north 2570, south 570, soy 300"
    _ = end_step("south")
    expect weights(issue(tomorrow)) == "north 2570, south 571.334, soy 300"

    set_step("south", 10)
    _ = issue(tomorrow)
    pass_days(1)
    expect weights(issue(march(3))) == "north 2140, south 1140, soy 300"
  })
}

test "a weight that would round to 0 is left as it is" {
  with_north_and_soy(() => {
    set_step("soy", 1)
    change_ration(today, [("north", 12), ("soy", 0.004)])
    expect weights(sheet(today)) == "north 3000, soy 0.4"
  })
}

test "a step rounds no load, report or ration" {
  with_rounded_north(() => {
    path = "/sheets/{tomorrow}/next-load/milkers"
    expect weights(admin().get(path), "load.add") == "north 3080, soy 300"
    expect weights(admin().get("{path}?max_kg=422.5"), "load.add") == "north 385, soy 37.5"

    report([load(tomorrow, "north", 383.2)])
    expect weights(admin().get("/wagon"), "lots") == "north 383.2"
    expect weights(sheet(tomorrow), column: "ration_dry_kg") == "north 1200, soy 300"
    plan = admin().get("/groups/milkers/plan/{tomorrow}")
    expect weights(plan, "ration.lines", "dry_kg_per_cow") == "north 12, soy 3"
  })
}

test "rounding takes no weight past the daily limit" {
  with_north_and_soy(() => {
    for pile in ["north", "soy"] { set_step(pile, 20) }
    _ = test_moisture("north", today, 70)
    _ = test_moisture("soy", today, 10)
    expect weights(issue(tomorrow)) == "north 3140, soy 315"

    change_ration(tomorrow, [("north", 12), ("soy", 3)], Limits { daily: 0 })
    count_cows("milkers", tomorrow, 101)
    expect weights(sheet(tomorrow)) == "north 3030, soy 303"
  })
}

test "a weight with a step follows a group that shrinks by a cow a day" {
  with_milkers([("north", 12), ("urea", 0.1)], cows: 50, () => {
    set_step("urea", 1)
    var urea = Map<Int, Kg>()
    for day in 1..=31 {
      count_cows("milkers", march(day), 51 - day)
      urea[51 - day] = kg_at(issue(march(day)), "groups.0.lines.1.kg")
      pass_days(1)
    }

    expect [45, 44, 41, 20].map(cows => urea[cows]) == [5, 4.645, 4, 2]
    count_cows("milkers", "2027-04-01", 50)
    expect weights(issue("2027-04-01")) == "north 1500, urea 5"
  })
}

test "a slow changeover between piles with steps loses no feed" {
  with_milkers([("soy", 2)], cows: 30, () => {
    for pile in ["soy", "soy-2"] { set_step(pile, 10) }
    _ = change_over("soy", "soy-2", tomorrow, 30)
    for day in 1..=30 {
      _ = issue(march(day))
      pass_days(1)
    }

    for day in [march(31), "2027-04-01"] { expect weights(issue(day)) == "soy-2 60" }
  })
}

test "a step doesn't stop a correction, and rounds it where that's still a move" {
  cases: List<(Int, Kg, Percent, List<Kg>)> = [
    (3, 10, 70, [90, 94.5, 99.225, 100, 105, 110, 115.5, 120, 120]),
    (100, 20, 64, [3000, 3140, 3280, 3340]),
  ]

  for (cows, step_kg, moisture, expected) in cases {
    with_milkers([("north", 12)], cows: cows, () => {
      set_step("north", step_kg)
      for i, kg in expected {
        if i == 1 { _ = test_moisture("north", tomorrow, moisture) }
        expect kg_at(issue(march(i + 1)), "groups.0.total_kg") == kg
        pass_days(1)
      }
    })
  }
}

test "a pile's dry use goes by the rounded weight, unless the limit is holding that back" {
  with_north_and_soy(() => {
    set_step("north", 25)
    count_cows("milkers", today, 101)
    expect use_of("north") == "3025.000 1210.000 29"
    _ = end_step("north")
    expect use_of("north") == "3025.000 1210.000 29"

    set_step("north", 20)
    _ = issue(today)
    _ = test_moisture("north", today, 70)
    expect use_of("north") == "3040.000 1216.000 29"
    _ = issue(tomorrow)
    expect use_of("north") == "3180.000 1212.000 29"
  })
}
