// Starting on a database that an older build wrote.
import keys
import server/scenarios { anonymous, start }
import ../barn {
  admin, allow, changeover_of, count_cows, discard, drop, fields, forbid, is_drop_flagged, issue,
  leave, load, report, sheet, today, tomorrow, weights, yesterday,
}
import ../direct_sql { StoredEntry, StoredPortion, insert_ration, rewrite_sheet, write_directly }
import ../main { with_old_database }
import ../scenes { appetite_and_total, change_corn, change_ration, outcome }
import ../units { Kg }

with scenarios, Keys, keys.KeyChecks = barn.test_keys()

// Starts this build, which runs the rest of the migrations.
fn upgrade() {
  start([])
  expect scenarios.becomes_true(1m, () => anonymous().get("/healthz").end is :status(200))
}

// An old build has taken a load of 50 kg and a discard of 20, and counts some of that as dropped.
fn with_old_reports(dropped_kg: Kg, scene: fn()) {
  with_old_database(:before_add_wagon_last_report, () => {
    write_directly([
      "insert into report values (1, 'load', '2027-02-28', 50, 'north', null)",
      "insert into report values (2, 'discard', '2027-02-28', 20, null, null)",
      "insert into unloaded_lot values (2, 'north', '2027-02-28', 20, false)",
      "insert into wagon_lot values ('north', '2027-02-28', 30)",
      "update wagon set loaded_kg = 50, dropped_kg = {dropped_kg}, discarded_kg = {20 - dropped_kg}",
    ])
    scene()
  })
}

test "a database that already has reports goes on from the last one" {
  with_old_reports(dropped_kg: 0, () => {
    upgrade()
    report([discard(today, 10)])
    expect fields(admin().get("/wagon"), "next_report discarded_kg aboard_kg") == "4 30.000 20.000"
  })
}

test "the server won't start on totals that already differ from the reports" {
  with_old_reports(dropped_kg: 1, () => {
    started = scenarios.run_command("")
    expect started.exit_code == 2 and started.stderr.contains("add_wagon_last_report")
  })
}

test "a sheet from before appetites were restated is still the next one's baseline" {
  with_old_database(:before_add_entry_last_appetite, () => {
    kg: Kg = 4427.084
    write_directly(insert_ration("2027-02-01", "north", 20, leftover_target: 4))
    portion = StoredPortion { dry_kg: 2000, baseline_kg: kg, wanted_kg: kg, kg }
    write_directly(rewrite_sheet(yesterday, StoredEntry { appetite: 85 }, [portion]))
    upgrade()
    expect appetite_and_total(sheet(yesterday)) == "85.00 4427.084"
    expect appetite_and_total(change_corn(today, 17)) == "100.00 4427.084"
  })
}

test "a sheet whose new pile an older build started from 100% stands until it's revised" {
  with_old_database(:before_entry_after_limit_0_scales_nothing, () => {
    write_directly(insert_ration("2027-02-01", "north", 12) + insert_ration(today, "south", 12))
    north = StoredPortion { baseline_kg: 2550, wanted_kg: 2550, kg: 2550 }
    write_directly(rewrite_sheet(yesterday, StoredEntry { appetite: 85 }, [north]))
    south = StoredPortion {
      pile: "south",
      moisture: 70,
      baseline_kg: 4000,
      wanted_kg: 3400,
      kg: 3800,
    }

    write_directly(rewrite_sheet(today, StoredEntry { appetite: 85 }, [south]))
    upgrade()
    expect weights(sheet(today)) == "south 3800" and changeover_of("north") == "null"
    expect weights(issue(tomorrow), column: "baseline_kg") == "south 3800"
    expect weights(issue(today), column: "baseline_kg") == "south 3400"
  })
}

test "a sheet that an older build restated past its ration stands, and its meal is measured by it" {
  with_old_database(:before_add_portion_step, () => {
    write_directly(insert_ration("2027-02-01", "north", 12) + insert_ration(today, "north", 10.2))
    first = StoredPortion { baseline_kg: 3000, wanted_kg: 2550, kg: 2850 }
    write_directly(rewrite_sheet(yesterday, StoredEntry { appetite: 85 }, [first]))
    next = StoredPortion { dry_kg: 1020, baseline_kg: 2850, wanted_kg: 2550, kg: 2707.5 }
    write_directly(rewrite_sheet(today, StoredEntry { restated: (85, 100) }, [next]))
    upgrade()
    report([load(today, "north", 2707.5), drop(today, "milkers", 2707.5)])
    _ = leave("milkers", today, 157.5)
    change_ration(today, [("north", 5.1)])
    expect outcome(today) == "100.00: from north 2850 to north 2707.5"
    expect outcome(tomorrow) == "100.00: from north 1353.75 to north 1286.063"

    // A new count works it out again, by the new rules.
    count_cows("milkers", today, 200)
    expect outcome(today) == "100.00: from north 2550 to north 2550"
  })
}

test "a ban with no known start flags late drops just while it stands" {
  with_old_database(:before_add_portion_step, () => {
    write_directly([
      "insert into cow_group values ('first'), ('second')",
      "insert into ban values ('first', 'urea')",
      "insert into lifted_ban values ('second', 'urea', '2027-02-28')",
    ])
    upgrade()
    forbid("first", ["urea"])  // It's already forbidden, so this gives it no start.
    expect is_drop_flagged("first", "2027-02-10") and not is_drop_flagged("second", "2027-02-10")
    allow("first", "urea")
    expect not is_drop_flagged("first", "2027-02-11")
  })
}
