// Changing over from one pile to the next.
import keys
import server/scenarios
import ../barn {
  add_group, admin, change_over, changeover, changeover_of, drop, end_changeover, exact_ration,
  hire, issue, load, march, pass_days, report, sheet, test_moisture, today, tomorrow, weights,
}
import ../scenes { intake_on, with_milkers, with_north_and_soy, with_second_day }

with scenarios, Keys, keys.KeyChecks = barn.test_keys()

test "the nutritionist sets, replaces and ends a changeover, and the pile shows it" {
  with_north_and_soy(() => {
    path = "/piles/north/changeover"
    nina = hire("nina", "nutritionist")
    expect nina.delete(path).status() == 404 and changeover_of("north") == "null"
    expect nina.put(path, changeover("south", tomorrow, 4)).status() == 204
    for role in ["worker", "robot"] {
      client = hire(role, role)
      expect client.put(path, changeover("west", today, 1)).status() == 403
      expect client.delete(path).status() == 403
    }

    expect changeover_of("north")
      == `{"to":"south","first_day":"2027-03-02","days":4,"empty":false}`
    pass_days(1)
    for first_day in ["2000-01-01", "2999-12-31"] {
      expect nina.put(path, changeover("west", first_day, 30)).status() == 204
    }

    expect admin().get("/piles").json_at("items.0.changeover")
      == `{"to":"west","first_day":"2999-12-31","days":30,"empty":false}`
    expect nina.delete(path).status() == 204 and changeover_of("north") == "null"
    expect nina.delete(path).status() == 404
  })
}

test "the next pile is another of the same ingredient, with no changeover of its own" {
  with_north_and_soy(() => {
    for days in [0, 31] {
      expect change_over("north", "south", today, days).status() == 400
    }

    for (pile, to) in [("north", "east"), ("east", "north")] {
      refused = change_over(pile, to, today, 4)
      expect refused.status() == 404 and refused.text_at("code") == "unknown_pile"
    }

    for (pile, to) in [("north", "south"), ("south", "west"), ("north", "south")] {
      expect change_over(pile, to, today, 4).status() == 204
    }

    for (pile, to) in [("west", "west"), ("north", "soy"), ("west", "north"), ("north", "south")] {
      refused = change_over(pile, to, today, 5)
      expect refused.status() == 409 and refused.text_at("code") == "bad_successor"
    }

    // A changeover that has ended is no longer in the way.
    pass_days(1)
    expect end_changeover("north").status() == 204
    expect change_over("west", "north", today, 4).status() == 204
  })
}

test "a changeover moves the sheet to the next pile a day at a time, and leaves the ration" {
  with_north_and_soy(() => {
    _ = issue(tomorrow)
    _ = change_over("north", "south", tomorrow, 7)
    expect weights(sheet(tomorrow)) == "north 2571.5, south 571.334, soy 300"

    _ = change_over("north", "south", tomorrow, 4)
    expect weights(sheet(today)) == "north 3000, soy 300"
    for i, corn in [
      "north 2250, south 1000",
      "north 1500, south 2000",
      "north 750, south 3000",
      "south 4000",
      "south 4000",
    ] {
      expect weights(issue(march(i + 2))) == "{corn}, soy 300"
      pass_days(1)
    }

    plan = admin().get("/groups/milkers/plan/{march(6)}")
    expect weights(plan, "ration.lines", "dry_kg_per_cow") == "north 12, soy 3"
  })
}

test "a changeover that's ended or replaced leaves earlier days their split" {
  with_second_day(() => {
    _ = issue(march(3))
    pass_days(1)
    expect weights(issue(march(4))) == "north 750, south 3000, soy 300"
    expect end_changeover("north").status() == 204
    expect weights(sheet(march(4))) == "north 3000, soy 300"
    expect intake_on(march(3), "ration_dry_kg") == "north 600, south 600, soy 300"

    // This one's first day is past, so today is its fourth.
    _ = change_over("north", "west", today, 5)
    expect [1, 3, 4].map(day => intake_on(march(day), "ration_dry_kg"))
      == ["north 1200, soy 300", "north 600, south 600, soy 300", "north 240, soy 300, west 960"]
  })
}

test "a part that reaches a pile with its own changeover is split again" {
  with_milkers([("north", 8), ("south", 4), ("soy", 3)], () => {
    expect issue(today).status() == 200
    _ = change_over("north", "south", tomorrow, 2)
    _ = change_over("south", "west", tomorrow, 4)
    expect weights(issue(tomorrow)) == "north 1000, south 2000, soy 300, west 400"
    expect change_over("north", "south", tomorrow, 2).status() == 204
    expect change_over("west", "north", tomorrow, 2).text_at("code") == "bad_successor"
  })
}

test "a changeover leaves alone begun weights and other groups, and the same one revises none" {
  with_north_and_soy(() => {
    add_group("steers", 10, exact_ration([("west", 10)]))
    _ = issue(tomorrow)
    report([load(today, "north", 100), drop(today, "milkers", 100)])
    _ = test_moisture("west", today, 60)

    _ = change_over("north", "south", today, 4)
    expect weights(sheet(today)) == "north 3000, soy 300"
    expect weights(sheet(today), "groups.1.lines") == "west 200"
    expect weights(sheet(tomorrow)) == "north 1500, south 2000, soy 300"

    _ = test_moisture("south", today, 76)
    _ = change_over("north", "south", today, 4)
    expect weights(sheet(tomorrow)) == "north 1500, south 2000, soy 300"
  })
}
