// How a new ration restates an appetite, and the baselines with it.
import keys
import random
import server/scenarios
import ../barn {
  Limits, add_group, drop, exact_ration, fields, forbid, issue, kg_at, leave, load, march,
  pass_days, report, set_ration, sheet, test_moisture, today, tomorrow, weights, yesterday,
}
import ../direct_sql { StoredEntry, StoredPortion, expect_broken, rewrite_sheet }
import ../scenes {
  appetite_and_total, change_corn, change_ration, feed_milkers, outcome, with_milkers, with_piles,
  with_settled_cows,
}
import ../units { Kg }

with scenarios, Keys, keys.KeyChecks = barn.test_keys()

test "cows that eat 17 kg of 20 aren't cut again when their ration is lowered" {
  with_settled_cows(eats_kg: 4250, settled: "85.00 4427.084", () => {
    for (dry_kg, expected) in [
      (Kg(17), "100.00 4427.084"),
      (18.5, "91.89 4426.993"),
      (15, "100.00 3906.250"),
      (22, "85.00 4869.792"),
    ] {
      expect appetite_and_total(change_corn(march(7), dry_kg)) == expected
    }

    _ = test_moisture("north", march(7), 70)
    expect fields(change_corn(march(7), 17), "wanted_kg kg", "groups.0.lines.0.")
      == "5902.778 4648.438"
  })
}

test "cows that eat 23 kg for 20 aren't raised again when their ration is" {
  with_settled_cows(eats_kg: 5750, settled: "115.00 5989.584", () => {
    expect appetite_and_total(change_corn(march(7), 23)) == "100.00 5989.584"
  })
}

test "a ration that's set after feeding has begun is restated on the next sheet" {
  with_settled_cows(eats_kg: 4250, settled: "85.00 4427.084", () => {
    feed_milkers(march(7), eats_kg: 4250)
    expect appetite_and_total(change_corn(march(7), 17)) == "85.00 4427.084"
    expect appetite_and_total(issue(march(8))) == "100.00 4427.084"
  })
}

test "under a daily limit of 0, a lowered ration restates the appetite and scales no weight" {
  with_milkers([("north", 20)], limits: Limits { daily: 0, leftover_target: 4 }, () => {
    for day in 1..=2 {
      feed_milkers(march(day), eats_kg: 4250)
      pass_days(1)
    }

    expect appetite_and_total(sheet(march(2))) == "85.00 5208.334"
    change_ration(march(3), [("north", 17)], Limits { daily: 0, leftover_target: 4 })
    expect appetite_and_total(issue(march(3))) == "100.00 4427.084"

    entry = StoredEntry { daily_limit: 0, restated: (85, 100) }
    scaled = StoredPortion {
      dry_kg: 1700,
      baseline_kg: 5208.334,
      wanted_kg: 4427.084,
      kg: 5208.334,
    }

    expect_broken("entry_after_limit_0_scales_nothing", rewrite_sheet(march(3), entry, [scaled]))

    // It's the last sheet's limit that counts, and not the new one.
    expect fields(change_corn(march(3), 17), "baseline_kg kg", "groups.0.lines.0.")
      == "4427.084 4427.084"
  })
}

test "cutting the corn of cows that leave feed doesn't raise their urea past the ration" {
  cases: List<(Limits, [Kg; 2], Kg, Str)> = [
    (
      Limits { daily: 2, appetite: 30 },
      [900, 839.7],
      8.4,
      "99.69: from north 2100, urea 15 to north 2093.49, urea 14.954",
    ),
    (Limits {}, [600, 449.25], 10, "95.88: from north 2500, urea 15 to north 2397, urea 14.382"),
  ]

  for (limits, leftovers, north_kg, expected) in cases {
    with_milkers([("north", 12), ("urea", 0.15)], limits: limits, () => {
      for i, left_kg in leftovers {
        feed_milkers(march(i + 1))
        _ = leave("milkers", march(i + 1), left_kg)
        pass_days(1)
      }

      change_ration(march(3), [("north", north_kg), ("urea", 0.15)], limits)
      expect outcome(march(3)) == expected
    })
  }
}

test "raising the corn of hungry cows doesn't cut their feed below the ration" {
  with_milkers([("north", 12), ("urea", 0.15)], limits: Limits { daily: 2 }, () => {
    _ = issue(today)
    report([
      load(today, "north", 3450),
      load(today, "urea", 17.25),
      drop(today, "milkers", 3467.25),
    ])
    _ = leave("milkers", today, 0)
    pass_days(1)
    expect weights(issue(march(2))) == "north 3060, urea 15.3"

    pass_days(1)
    change_ration(march(3), [("north", 14), ("urea", 0.15)], Limits { daily: 2 })
    expect outcome(march(3)) == "100.00: from north 3500, urea 15 to north 3500, urea 15"
  })
}

test "weights that have caught up with the appetite are restated in full" {
  with_milkers([("north", 12)], () => {
    feed_milkers(today)
    _ = leave("milkers", today, 450)
    for day in 2..=5 {
      pass_days(1)
      _ = issue(march(day))
    }

    expect weights(sheet(march(5))) == "north 2550"
    pass_days(1)
    change_ration(march(6), [("north", 10.2)])
    expect outcome(march(6)) == "100.00: from north 2550 to north 2550"
  })
}

// Each group's sheet has settled on the dry feed that it eats, and its ration is then moved that
// way, under a drawn limit. The ration's soy is forbidden, so it shouldn't count.
test "a ration that's moved toward what cows eat plans what they eat, until it passes that" (
  seed: u64,
) {
  set_time_limit(5m)
  var rng = random.new(seed)
  with_piles(() => {
    var expected = List<Int>()  // Grams of dry feed for each cow.
    for group in ["a", "b", "c", "d"] {
      old_ration = rng.between(5_000, 25_000)
      eats = old_ration * rng.between(60, 140) / 100
      moved = rng.between(1, old_ration / 2)
      new_ration = if eats < old_ration { old_ration - moved } else { old_ration + moved }
      expected.push(if eats < old_ration { min(eats, new_ration) } else { max(eats, new_ration) })

      add_group(group, 100, exact_ration([("north", Kg.units(old_ration)), ("soy", 5)], Limits {
        daily: 100,
        appetite: 50,
        leftover_target: 20,
      }))

      lines: List<(Str, Kg)> = [("north", Kg.units(new_ration)), ("soy", Kg(rng.between(1, 9)))]
      _ = set_ration(group, tomorrow, exact_ration(lines, Limits {
        daily: rng.between(0, 10),
        appetite: 50,
        leftover_target: 20,
      }))

      forbid(group, ["soy"])

      report([load(yesterday, "north", 10_000), drop(yesterday, group, 10_000)])
      _ = leave(group, yesterday, 10_000 - Kg.units(eats * 250))

      // After a short load, the appetite comes from the last sheet and not from the meal.
      if rng.chance(0.5) {
        report([load(today, "north", 100), drop(today, group, 100)])
        _ = leave(group, today, 1)
      }
    }

    _ = issue(today)
    next = issue(tomorrow)
    for i, grams in expected {
      // A percentage is rounded twice to a hundredth, which can come to 4 g a cow.
      planned = kg_at(next, "groups.{i}.total_kg").units * 80 / 100 / 250
      expect (planned - grams).abs() <= 4
    }
  })
}
