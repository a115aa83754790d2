// Issuing a sheet, and when it's revised.
import keys
import tasks
import server/scenarios
import ../barn {
  Limits, admin, count_cows, drop, fields, issue, leave, load, march, next_load, pass_days, ration,
  report, set_ration, sheet, test_moisture, today, tomorrow, yesterday,
}
import ../scenes { due_on, milkers_weights, with_barn, with_milkers }
import ../units { Kg }

with scenarios, Keys, keys.KeyChecks = barn.test_keys()

test "after rain the silage's weight rises by the limit each day, however often a sheet is issued" {
  with_barn(() => {
    expect sheet(today).text_at("code") == "no_sheet"
    expect milkers_weights(issue(today)) == "3000.000 500.000"
    _ = test_moisture("north", today, 66)
    for reply in tasks.map_index(3, _ => issue(tomorrow)) {
      expect fields(reply, "kg baseline_kg wanted_kg", "groups.1.lines.0.")
        == "3300.000 3000.000 3529.412"
    }

    expect issue("2027-03-03").text_at("code") == "future_day"
    pass_days(1)
    expect issue(today).text_at("code") == "past_day"
    expect milkers_weights(issue("2027-03-03")) == "3529.412 500.000"
    expect milkers_weights(sheet(today)) == "3000.000 500.000"
  })
}

test "moisture and leftovers share one limit" {
  with_barn(() => {
    _ = issue(today)
    report([load(today, "north", 3000), load(today, "soy-bin", 500), drop(today, "milkers", 3500)])
    _ = leave("milkers", today, 3000)
    _ = test_moisture("north", today, 6)
    expect milkers_weights(issue(tomorrow)) == "2700.000 450.000"
  })
}

test "a weight moves by one limit from the group's last sheet, however long ago that was" {
  with_milkers([("north", 12)], () => {
    _ = issue(today)
    pass_days(1)
    _ = test_moisture("north", march(2), 70)

    columns = "baseline_kg wanted_kg kg"
    pass_days(8)
    expect fields(issue(march(10)), columns, "groups.0.lines.0.") == "3000.000 4000.000 3150.000"

    pass_days(1)
    count_cows("milkers", march(11), 0)
    expect issue(march(11)).json_at("groups") == "[]"

    pass_days(1)
    count_cows("milkers", march(12), 50)
    expect fields(issue(march(12)), columns, "groups.0.lines.0.") == "1575.000 2000.000 1653.750"
  })
}

test "a new ration, limit or head count reaches a sheet that's been issued" {
  with_barn(() => {
    _ = issue(today)
    _ = test_moisture("north", today, 80)
    expect milkers_weights(issue(tomorrow)) == "3300.000 500.000"
    _ = set_ration("milkers", tomorrow, ration([("north", 12), ("soy-bin", 2)], daily_limit: 1))
    expect milkers_weights(sheet(tomorrow)) == "3030.000 250.000"
    count_cows("milkers", tomorrow, 50)
    expect milkers_weights(sheet(tomorrow)) == "1515.000 125.000"
    count_cows("milkers", tomorrow, 0)
    expect sheet(tomorrow).int_at("groups.size") == 1
  })
}

test "tomorrow's sheet follows today's, which stands once a group's feeding has begun" {
  with_barn(() => {
    for day in [today, tomorrow] { _ = issue(day) }
    report([load(today, "north", 100), drop(today, "heifers", 100)])
    _ = test_moisture("north", today, 80)

    weights = "groups.0.lines.0.kg groups.1.lines.0.kg"
    expect fields(issue(today), weights) == "250.000 6000.000"
    expect fields(sheet(tomorrow), weights) == "275.000 6000.000"
  })
}

test "today's sheet stands once tomorrow's, which rests on it, is being fed" {
  with_barn(() => {
    for day in [today, tomorrow] { _ = issue(day) }
    report([load(tomorrow, "north", 100), drop(tomorrow, "milkers", 100)])
    _ = test_moisture("north", today, 80)
    for day in [today, tomorrow] { expect milkers_weights(issue(day)) == "3000.000 500.000" }
  })
}

test "a sheet leaves out a group with no ration, and one that's being fed the next day's" {
  with_milkers([("north", 12)], () => {
    for _ in 0..2 { expect admin().put("/groups/calves", "").status() == 204 }
    count_cows("calves", today, 10)
    expect admin().get("/groups").json_at("items") == `["calves","milkers"]`
    issued = issue(tomorrow)
    expect issued.int_at("groups.size") == 1
    expect fields(issued, "group cows", "groups.0.") == `"milkers" 100`

    report([load(tomorrow, "north", 100), drop(tomorrow, "milkers", 100)])
    expect issue(today).json_at("groups") == "[]"
    refused = next_load("milkers")
    expect refused.status() == 404 and refused.text_at("code") == "no_sheet"
    expect due_on(tomorrow) == "2900.000"
  })
}

fn both_totals() -> Text {
  [today, tomorrow].map(day => sheet(day).json_at("groups.0.total_kg")).join(" ")
}

// The 100 milkers were entered as 1,000, and have been dropped `dropped_kg` of today's feed.
fn with_mistyped_count(dropped_kg: Kg, scene: fn()) {
  with_milkers([("north", 12)], cows: 1000, limits: Limits { leftover_target: 4 }, () => {
    for day in [today, tomorrow] { _ = issue(day) }
    expect both_totals() == "31250.000 31250.000"
    report([load(today, "north", dropped_kg), drop(today, "milkers", dropped_kg)])
    scene()
  })
}

test "a head count that's put right reaches a day whose feeding has begun" {
  with_mistyped_count(dropped_kg: 1000, () => {
    count_cows("milkers", today, 100)
    expect both_totals() == "3125.000 3125.000"
    expect next_load("milkers").json_at("due_kg") == "2125.000"

    // A count that changes nothing doesn't bring the new test in.
    _ = test_moisture("north", today, 62)
    count_cows("milkers", today, 100)
    expect sheet(today).json_at("groups.0.total_kg") == "3125.000"
  })
}

test "nothing more is due to cows that have had more than their true count needs" {
  with_mistyped_count(dropped_kg: 4000, () => {
    count_cows("milkers", today, 100)
    expect next_load("milkers").body == `{"due_kg":0.000,"drop_kg":0.000,"load":null}`
  })
}

test "a count reaches begun weights only from the first day whose cows it changes" {
  with_mistyped_count(dropped_kg: 1000, () => {
    report([load(tomorrow, "north", 10), drop(tomorrow, "milkers", 10)])
    _ = test_moisture("north", today, 80)
    count_cows("milkers", "2027-01-15", 7)  // The count of the first of February still holds.
    expect both_totals() == "31250.000 31250.000"

    count_cows("milkers", tomorrow, 100)
    expect both_totals() == "31250.000 3281.250"

    // Tomorrow's cows stay as they are, but its weights rest on today's, which take the new test.
    count_cows("milkers", yesterday, 100)
    expect both_totals() == "6250.000 6250.000"
  })
}
