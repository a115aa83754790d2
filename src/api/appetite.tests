// How leftovers set a group's appetite, and what a meal is measured against.
import keys
import random { Rng }
import server/scenarios
import ../barn {
  Limits, add_group, admin, change_over, count_cows, drop, exact_ration, feed_by_sheet, fields,
  forbid, issue, leave, load, march, pass_days, ration, report, set_ration, today, tomorrow,
  yesterday,
}
import ../scenes {
  appetite_and_total, change_ration, feed_milkers, milkers_weights, with_barn, with_milkers,
}
import ../units { Kg }

with scenarios, Keys, keys.KeyChecks = barn.test_keys()

test "leftovers lower the next sheet, for a week" {
  with_barn(() => {
    report([load(yesterday, "north", 3000), load(yesterday, "soy-bin", 500)])
    report([drop(yesterday, "milkers", 3500)])
    _ = leave("milkers", yesterday, 175)
    _ = leave("milkers", today, 0)  // Nothing was dropped, so this shows nothing.
    expect milkers_weights(issue(tomorrow)) == "2850.000 475.000"

    pass_days(6)
    expect milkers_weights(issue("2027-03-07")) == "2850.000 475.000"
    expect milkers_weights(issue("2027-03-08")) == "3000.000 500.000"
  })
}

test "a short load with little left doesn't undo the appetite on the last sheet" {
  with_barn(() => {
    _ = set_ration("heifers", yesterday, ration([("north", 10)], leftover_target: 5))
    report([load(yesterday, "north", 275), drop(yesterday, "heifers", 275)])
    _ = leave("heifers", yesterday, 0)
    expect issue(today).json_at("groups.0.appetite_percent") == "110.00"

    report([load(today, "north", 100), drop(today, "heifers", 100)])
    for (left_kg, appetite) in [(Kg(5), "110.00"), (6, "80.00")] {
      _ = leave("heifers", today, left_kg)
      expect issue(tomorrow).json_at("groups.0.appetite_percent") == appetite
    }
  })
}

test "a ration that's changed after the day's feeding isn't what the meal is measured against" {
  for (left_kg, north_kg, expected, percent) in [
    (Kg(0), Kg(10), "100.00 2500.000", "120.00"),
    (30, 14, "99.00 3465.000", "84.86"),
  ] {
    with_milkers([("north", 12)], () => {
      feed_milkers(today)
      _ = leave("milkers", today, left_kg)
      change_ration(today, [("north", north_kg)])
      pass_days(1)
      expect appetite_and_total(issue(march(2))) == expected
      expect admin().get("/groups/milkers/intake/{today}").json_at("percent_of_ration") == percent
    })
  }
}

test "a meal goes by the day's count as it now is, and by the ration of a sheet that's worked out again" {
  with_milkers([("north", 12)], limits: Limits { appetite: 50 }, () => {
    feed_milkers(today)
    _ = leave("milkers", today, 30)
    change_ration(today, [("north", 10)], Limits { appetite: 50 })
    expect issue(tomorrow).json_at("groups.0.appetite_percent") == "100.00"
    count_cows("milkers", today, 99)
    expect issue(tomorrow).json_at("groups.0.appetite_percent") == "120.00"

    // The first's sheet is over, so it stays as it was for 99 cows.
    pass_days(1)
    count_cows("milkers", today, 90)
    expect issue(tomorrow).json_at("groups.0.appetite_percent") == "132.00"
  })
}

const all_piles: List<Text> = ["north", "south", "soy", "soy-2", "urea"]

fn draw_ration(edit rng: Rng) -> Text {
  piles = rng.sample(all_piles, rng.between(1, 4))
  lines = piles.map(pile => (pile[..], Kg.units(rng.between(3_000, 6_000))))
  exact_ration(lines, Limits {
    daily: rng.between(0, 20),
    appetite: 50,
    leftover_target: rng.between(0, 5),
  })
}

// The twins are fed alike, with some feed that nobody ordered, and are then given the same new
// ration. Only its date differs.
test "once cows are fed, a new ration gives the same next sheet whatever its date" (seed: u64) {
  set_time_limit(5m)
  var rng = random.new(seed)
  twins = ["twin-a", "twin-b"]
  with_milkers([("north", 12)], cows: 0, () => {
    first = draw_ration(edit rng)
    for group in twins { add_group(group, 100, first) }
    if rng.chance(0.5) { _ = change_over("north", "south", today, rng.between(1, 3)) }
    _ = issue(today)

    stray = all_piles[rng.below(all_piles.size)]
    left_percent = rng.between(0, 2) * rng.between(1, 10)
    for group in twins {
      report([load(today, stray, 50), drop(today, group, 50)])
      feed_by_sheet(group, left_percent)
    }

    next = draw_ration(edit rng)
    expect set_ration(twins[0], [yesterday, today][rng.below(2)], next).status() == 204
    expect set_ration(twins[1], tomorrow, next).status() == 204
    for banned in ["", "corn", "soy"] {
      if not banned.is_empty() {
        for group in twins { forbid(group, [banned]) }
      }

      issued = issue(tomorrow)
      expect fields(issued, "appetite_percent lines", "groups.0.")
        == fields(issued, "appetite_percent lines", "groups.1.")
    }
  })
}
