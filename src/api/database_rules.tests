// What the database refuses, whichever program writes it.
import keys
import sql { Statement }
import server/scenarios
import ../barn {
  Limits, admin, corn_range, discard, drop, fields, issue, kg_at, leave, load, march, mark_empty,
  moisture_range, pass_days, report, sheet, test_moisture, today, tomorrow,
}
import ../direct_sql {
  StoredEntry, StoredPortion, expect_broken, rewrite_portion, rewrite_sheet, write_directly,
}
import ../scenes {
  appetite_and_total, change_ration, feed_milkers, milkers_weights, outcome, with_barn,
  with_half_fed_milkers, with_milkers, with_north_and_soy, with_settled_cows,
}
import ../units { Kg, Percent }

with scenarios, Keys, keys.KeyChecks = barn.test_keys()

test "the database refuses a test outside its range, whichever program writes it" {
  with_barn(() => {
    _ = admin().put(corn_range, moisture_range(55, 72))
    for percent in [Percent(54.99), 72.01] {
      expect_broken("new_test_is_in_range", [
        "insert into moisture_test values ('north', '2027-03-01', {percent})",
      ])
      expect_broken("corrected_test_is_in_range", [
        "update moisture_test set moisture_percent = {percent} where pile = 'north'",
      ])
    }

    write_directly(["update moisture_test set moisture_percent = 72"])
  })
}

test "the database refuses a write that loses feed" {
  with_barn(() => {
    report([load(today, "north", 100)])
    expect_broken("wagon_adds_up", ["update wagon_lot set kg = 99"])
    expect_broken("report_adds_up", [
      "insert into report (number, kind, day, kg) values (2, 'discard', '2027-03-01', 1)",
    ])

    write_directly(["update wagon_lot set kg = 100"])
  })
}

// Leaves 90 kg from north and 45 kg from soy-bin aboard, after three reports.
fn with_fed_barn(scene: fn()) {
  with_barn(() => {
    report([load(today, "north", 100), load(today, "soy-bin", 50), drop(today, "milkers", 15)])
    scene()
  })
}

fn load_directly(number: Int) -> List<Statement> {
  [
    "insert into report values ({number}, 'load', '2027-02-28', 5, 'north', null)",
    "insert into wagon_lot values ('north', '2027-02-28', 5)",
    "update wagon set loaded_kg = loaded_kg + 5, last_report = {number}",
  ]
}

test "the database refuses totals that add up but aren't the reports'" {
  with_fed_barn(() => {
    expect_broken("wagon_moves_by_reports", ["update wagon set dropped_kg = 0, discarded_kg = 15"])
    expect_broken("wagon_moves_by_reports", ["update wagon set dropped_kg = 20, loaded_kg = 155"])
    expect_broken("wagon_moves_by_reports", [
      "update wagon set last_report = 2",
      "update wagon set last_report = 3",
    ])
    expect_broken("wagon_has_every_report", [
      "insert into report values (4, 'load', '2027-02-28', 5, 'north', null)",
    ])
    expect_broken("wagon_is_kept", ["delete from wagon"])

    expect_broken("report_is_next", load_directly(number: 5))
    write_directly(load_directly(number: 4))
    expect fields(admin().get("/wagon"), "next_report aboard_kg") == "5 140.000"
  })
}

test "the database refuses lots that add up but aren't the reports'" {
  with_fed_barn(() => {
    expect_broken("lot_aboard_adds_up", ["update wagon_lot set kg = 135 - kg"])
    expect_broken("lot_aboard_adds_up", ["update wagon_lot set loaded_on = '2027-02-28'"])

    // The soy leaves the wagon, but the discard names feed that was never loaded.
    expect_broken("unloaded_lots_add_up", [
      "insert into report values (4, 'discard', '2027-03-01', 45, null, null)",
      "insert into unloaded_lot values (4, 'soy-bin', '2027-02-28', 45, false)",
      "delete from wagon_lot where pile = 'soy-bin'",
      "update wagon set discarded_kg = 45, last_report = 4",
    ])
    expect_broken("unloaded_lots_add_up", [
      "insert into unloaded_lot values (3, 'north', '2027-02-28', 1, false)",
    ])
  })
}

test "the database keeps each report as it was accepted" {
  with_fed_barn(() => {
    expect_broken("report_is_final", ["update report set group_name = 'heifers' where number = 3"])
    expect_broken("unloaded_lot_is_final", ["update unloaded_lot set was_forbidden = true"])

    report([discard(today, 135), load(today, "north", 1)])
    expect_broken("unloaded_lot_is_kept", ["delete from unloaded_lot where pile = 'soy-bin'"])
    expect_broken("report_is_kept", ["delete from report where number = 2"])
  })
}

test "the database refuses a sheet that's past the limit of the one before" {
  with_barn(() => {
    for day in [today, tomorrow] { _ = issue(day) }
    pass_days(1)
    _ = test_moisture("north", tomorrow, 80)
    for day in [tomorrow, "2027-03-03"] { _ = issue(day) }
    expect milkers_weights(sheet("2027-03-03")) == "3630.000 500.000"

    rule = "new_portion_keeps_baseline"
    steady = StoredPortion { moisture: 80, baseline_kg: 3300, kg: 3300 }
    for kg in [Kg(2969.999), 3630.001] {
      expect_broken(rule, rewrite_portion(march(3), StoredPortion { ..steady, kg }))
    }

    for baseline_kg in [Kg(3299.999), 3300.001] {
      expect_broken(rule, rewrite_portion(march(3), StoredPortion { ..steady, baseline_kg }))
    }

    // The next day's rests on this one.
    unmoved = StoredPortion { ..steady, baseline_kg: 3000, kg: 3000 }
    expect_broken(rule, rewrite_portion(march(2), unmoved))
    expect_broken("removed_entry_keeps_baselines", [
      "delete from sheet_entry where day = '2027-03-02'",
    ])
    expect_broken("portion_is_only_replaced", ["update sheet_portion set kg = kg * 2"])
    expect_broken("entry_is_only_replaced", ["update sheet_entry set daily_limit_percent = 50"])
    expect_broken(
      "entry_has_rations_limit",
      rewrite_sheet(march(3), StoredEntry { daily_limit: 50 }, []),
    )

    write_directly(rewrite_portion(march(3), StoredPortion { ..steady, kg: 2970 }))
    expect milkers_weights(sheet("2027-03-03")) == "2970.000 500.000"
  })
}

test "the database holds a restated sheet to the limit, and only a new ration restates one" {
  with_settled_cows(eats_kg: 4250, settled: "85.00 4427.084", () => {
    restated = StoredEntry { restated: (85, 100) }
    for (baseline_kg, kg) in [
      (Kg(4427.084), Kg(4205.729)),
      (4427.084, 4648.439),
      (4427.083, 4427.083),
      (4427.085, 4427.085),
    ] {
      portion = StoredPortion { dry_kg: 1700, baseline_kg, kg }
      expect_broken("new_portion_keeps_baseline", rewrite_sheet(march(7), restated, [portion]))
    }

    // Each of these baselines follows from its appetites.
    for (before, dry_kg, kg) in [
      (Percent(85), Kg(2000), Kg(5208.335)),
      (85, 1850, 4817.71),
      (50, 1700, 7526.043),
    ] {
      entry = StoredEntry { restated: (before, 100) }
      portion = StoredPortion { dry_kg, baseline_kg: kg, kg }
      expect_broken("entry_restates_by_ration", rewrite_sheet(march(7), entry, [portion]))
    }

    partly = StoredPortion { dry_kg: 1850, baseline_kg: 4426.993, kg: 4426.993 }
    write_directly(rewrite_sheet(march(7), StoredEntry { restated: (85, 91.89) }, [partly]))
    at_limit = StoredPortion { dry_kg: 1700, baseline_kg: 4427.084, kg: 4648.438 }
    write_directly(rewrite_sheet(march(7), restated, [at_limit]))
    expect appetite_and_total(sheet(march(7))) == "100.00 4648.438"
  })
}

test "restating stops at the ration's own weight, with its new target, and the database checks that" {
  with_milkers([("north", 12)], () => {
    feed_milkers(today)
    _ = leave("milkers", today, 450)
    pass_days(1)
    expect outcome(march(2)) == "85.00: from north 3000 to north 2850"

    // The old pile's own weight is at the last sheet's moisture, and the new pile's is at its own.
    pass_days(1)
    _ = test_moisture("north", march(3), 70)
    for (pile, moisture, own_kg, in_full_kg, rule) in [
      ("north", 60, Kg(2656.25), Kg(2850), "new_portion_keeps_baseline"),
      ("south", 70, 3541.667, 3800, "new_pile_inherits_baseline"),
    ] {
      change_ration(march(3), [(pile, 10.2)], Limits { leftover_target: 4 })
      expect kg_at(issue(march(3)), "groups.0.lines.0.baseline_kg") == own_kg
      entry = StoredEntry { restated: (85, 100) }
      own = StoredPortion { pile, dry_kg: 1020, moisture, baseline_kg: own_kg, kg: own_kg }
      for kg in [own_kg - 0.001, own_kg + 0.001, in_full_kg] {
        wrong = StoredPortion { ..own, baseline_kg: kg, kg }
        expect_broken(rule, rewrite_sheet(march(3), entry, [wrong]))
      }

      write_directly(rewrite_sheet(march(3), entry, [own]))
    }
  })
}

test "the database holds a new pile to its ingredient's last weight" {
  // These weights want 6,000 kg, to which the tests give the sheet's own baseline, one that's
  // further, one that's nearer, and one of 8,000 kg, which ties with 4,000.
  cases: List<(Percent, List<Kg>, Kg)> = [
    (60, [3999.999, 4000.001], 4000),
    (70, [3000], 4000),
    (50, [4000], 5000),
    (20, [8000], 4000),
  ]

  with_north_and_soy(() => {
    _ = issue(tomorrow)
    for (tested, wrong_weights, right_kg) in cases {
      _ = test_moisture("north", today, tested)
      right = StoredPortion { pile: "south", moisture: 70, baseline_kg: right_kg, kg: right_kg }
      for kg in wrong_weights {
        wrong = StoredPortion { ..right, baseline_kg: kg, kg }
        expect_broken("new_pile_inherits_baseline", rewrite_sheet(tomorrow, StoredEntry {}, [
          wrong,
        ]))
      }

      write_directly(rewrite_sheet(tomorrow, StoredEntry {}, [right]))
    }
  })
}

fn insert_changeover(pile: Str, to: Str) -> Statement {
  "insert into changeover values ({pile}, '2027-03-01', 'infinity', {to}, '2027-03-01', 4)"
}

test "the database refuses a changeover to another ingredient, or round in a circle" {
  with_north_and_soy(() => {
    expect_broken("changeover_keeps_ingredient", [insert_changeover("north", "soy")])
    write_directly([insert_changeover("north", "south")])
    expect_broken("successor_has_no_changeover", [insert_changeover("south", "north")])
  })
}

test "the database keeps an empty pile off the sheets" {
  with_half_fed_milkers(() => {
    rule = "empty_pile_is_on_no_sheet"
    expect_broken(rule, ["update changeover set empty_from = '2027-03-01'"])
    _ = mark_empty("north")
    north = StoredPortion { baseline_kg: 3000, wanted_kg: 3000, kg: 3000 }
    expect_broken(rule, rewrite_portion(tomorrow, north))
  })
}
