import keys { FakeKeys }
import server/db { Schema }
import server/scenarios
import server/test_db
import ./barn { open_pile, test_moisture }
import ./direct_sql { insert_barn, write_directly }
import ./drawn_days

with scenarios, Keys, KeyChecks = barn.test_keys()

pub fn with_server(scene: fn()) { test_db.run(main, database.Migrations.steps, scene) }

// Each of these builds had run the migrations up to the one that it's named for.
pub table OldBuild                          | migrations_run: Size {
  before_add_wagon_last_report              | 17
  before_add_entry_last_appetite            | 28
  before_entry_after_limit_0_scales_nothing | 38
  before_add_portion_step                   | 46
}

// The database is as that build left it, with `insert_barn`'s rows. The server hasn't started.
pub fn with_old_database(build: OldBuild, scene: fn()) {
  test_db.run(main, database.Migrations.steps[..build.migrations_run], autostart: false, () => {
    write_directly(insert_barn())
    scene()
  })
}

fn expect_refused_start(setting: Str, variables: Str = "") {
  test_db.run(main, database.Migrations.steps, autostart: false, () => {
    started = scenarios.run_command(variables)
    expect started.exit_code == 2 and started.stderr.contains(setting)
  })
}

test "the server won't start with no ADMIN_TOKEN"
    with Keys, KeyChecks = FakeKeys.with_keys([("DATABASE_URL", "".bytes)]) {
  expect_refused_start("ADMIN_TOKEN")
}

test "the server won't start with an ADMIN_TOKEN of 15 bytes"
    with Keys, KeyChecks =
      FakeKeys.with_keys([("DATABASE_URL", "".bytes), ("ADMIN_TOKEN", "123456789012345".bytes)]) {
  expect_refused_start("ADMIN_TOKEN")
}

test "the server won't start in an unknown BARN_ZONE" {
  expect_refused_start("BARN_ZONE", variables: "BARN_ZONE=Nowhere/Land")
}

test "today is the barn's, and not UTC's" {
  test_db.run(main, database.Migrations.steps, settings: ["BARN_ZONE=Pacific/Honolulu"], () => {
    _ = open_pile("north", "corn", 1000, 65)
    expect test_moisture("north", "2027-02-28", 60).status() == 204
    expect test_moisture("north", "2027-03-01", 60).text_at("code") == "future_day"
  })
}

test "the server agrees with plain books, through any run of days" (seed: u64) {
  set_time_limit(5m)
  with_server(() => drawn_days.run(seed, actions: 80))
}
