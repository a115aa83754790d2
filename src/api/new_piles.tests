// Where the weight of a pile that's new to a group starts.
import keys
import random
import server/scenarios
import ../barn {
  Limits, admin, change_over, fields, issue, kg_at, leave, march, pass_days, sheet, test_moisture,
  today, weights,
}
import ../scenes {
  change_ration, feed_milkers, outcome, with_milkers, with_north_and_soy, with_second_day,
}
import ../units { Kg, Percent }

with scenarios, Keys, keys.KeyChecks = barn.test_keys()

// The milkers eat 1,200 kg of dry feed a day, and it's now the fifth of March, which has been fed.
fn with_small_appetite(scene: fn()) {
  with_north_and_soy(() => {
    for day in 1..=5 {
      if day > 1 { pass_days(1) }
      feed_milkers(march(day), eats_kg: 2640)
    }

    expect weights(sheet(march(5))) == "north 2550, soy 255"
    expect sheet(march(5)).json_at("groups.0.appetite_percent") == "85.00"
    scene()
  })
}

// All of the sixth's corn comes from south.
fn expect_south_to_follow_north() {
  expect weights(issue(march(6))) == "south 3400, soy 255"
  expect weights(sheet(march(6)), column: "baseline_kg") == "south 3400, soy 255"

  _ = leave("milkers", march(5), 0)
  expect weights(issue(march(6))) == "south 3570, soy 267.75"
  expect sheet(march(6)).json_at("groups.0.appetite_percent") == "100.00"
}

test "a pile that's written into the ration by hand starts from its ingredient's last weight" {
  with_small_appetite(() => {
    change_ration(march(6), [("south", 12), ("soy", 3)])
    expect_south_to_follow_north()
  })
}

test "a changeover in one day starts the new pile as a ration by hand does" {
  with_small_appetite(() => {
    _ = change_over("north", "south", march(6), 1)
    expect_south_to_follow_north()
  })
}

test "a test of the new pile is held to the limit" {
  with_second_day(() => {
    _ = test_moisture("south", march(3), 76)
    expect fields(issue(march(3)), "pile wanted_kg kg", "groups.0.lines.1.")
      == `"south" 2500.000 2100.000`
  })
}

test "a new pile doesn't inherit a test that has been corrected, or a late one that's further off" {
  cases: List<(Percent, Percent, Kg, Str)> = [
    (6, 60, 2850, "100.00: from south 3800, soy 300 to south 3990, soy 300"),
    (60, 68, 3000, "100.00: from south 4000, soy 300 to south 4000, soy 300"),
  ]

  for (before_feeding, after_feeding, north_kg, expected) in cases {
    with_milkers([("north", 12), ("soy", 3)], () => {
      _ = issue(today)
      pass_days(1)
      if before_feeding != 60 { _ = test_moisture("north", march(2), before_feeding) }
      feed_milkers(march(2))
      expect kg_at(sheet(march(2)), "groups.0.lines.0.kg") == north_kg

      _ = test_moisture("north", march(2), after_feeding)
      _ = change_over("north", "south", march(3), 1)
      pass_days(1)
      expect outcome(march(3)) == expected
      pass_days(1)
      expect weights(issue(march(4))) == "south 4000, soy 300"
    })
  }
}

// Both corn piles may be tested wrongly or late. What the cows really had comes from the intake.
test "a new pile starts no further from what's wanted than the feed that was planned or given" (
  seed: u64,
) {
  set_time_limit(5m)
  var rng = random.new(seed)
  old_piles = ["north", "south"]
  with_milkers([("north", 8), ("south", 4)], limits: Limits { daily: rng.between(0, 30) }, () => {
    _ = issue(today)
    pass_days(1)
    for pile in old_piles {
      _ = test_moisture(pile, march(2), Percent(rng.between(0, 90)))
    }

    feed_milkers(march(2))
    path = "/groups/milkers/intake/{march(2)}"
    planned_kg = kg_at(admin().get(path), "dropped_dry_kg")

    pass_days(1)
    for pile in old_piles {
      _ = test_moisture(pile, march(rng.between(1, 3)), Percent(rng.between(50, 75)))
      _ = change_over(pile, "west", march(3), 1)
    }

    // West is half water. The intake's rounding and the baseline's can come to 3 g.
    given_kg = kg_at(admin().get(path), "dropped_dry_kg")
    baseline_kg = kg_at(issue(march(3)), "groups.0.lines.0.baseline_kg")
    starts = [planned_kg * 2, given_kg * 2]
    expect starts.any(kg => (baseline_kg - kg).abs() <= 0.003)
    expect starts.all(kg => (baseline_kg - 2400).abs() <= (kg - 2400).abs() + 0.003)
  })
}

test "a new ingredient starts from the ration, and follows the appetite within the limit" {
  with_milkers([("north", 12)], () => {
    feed_milkers(today, eats_kg: 2550)
    pass_days(1)
    _ = issue(march(2))

    pass_days(1)
    change_ration(march(3), [("north", 12), ("soy", 3)])
    expect outcome(march(3)) == "85.00: from north 2850, soy 300 to north 2707.5, soy 285"
    expect weights(sheet(march(3)), column: "wanted_kg") == "north 2550, soy 255"
  })
}
