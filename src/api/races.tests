// Callers who act at the same time.
import keys
import tasks
import server/scenarios
import ../barn {
  admin, body, change_over, corn_range, count_cows, discard, drop, forbid, issue, load, march,
  moisture_range, pass_days, report, sheet, test_moisture, today, tomorrow, weights,
}
import ../scenes { due_on, with_barn, with_half_fed_milkers, with_north_and_soy, with_urea_groups }

with scenarios, Keys, keys.KeyChecks = barn.test_keys()

test "a test that races a new range is saved before it or refused" {
  with_barn(() => {
    replies = simulate(only: [], () => {
      tasks.map_index(2, i => if i == 0 {
        admin().put(corn_range, moisture_range(55, 72))
      } else {
        test_moisture("north", today, 95)
      })
    })

    expect replies[0].status() == 204
    expect "{replies[1].status()} {admin().get("/piles/north").json_at("moisture_percent")}" is "204 95.00"
      | "409 60.00"
  })
}

test "a late drop that races the lifting of its ban is flagged either way" {
  set_time_limit(5m)
  with_urea_groups(() => {
    forbid("first", ["urea"])
    pass_days(1)
    report([load(march(1), "urea", 15)])
    replies = simulate(only: [], () => {
      tasks.map_index(2, i => if i == 0 {
        admin().put("/reports/2", drop(march(1), "first", 15))
      } else {
        admin().delete("/groups/first/forbidden/urea")
      })
    })

    expect replies[0].json_at("forbidden_ingredients") == `["urea"]` and replies[1].status() == 204
  })
}

test "when reports race for one number, one counts" {
  with_barn(() => {
    report([load(today, "north", 100)])
    sent = [drop(today, "milkers", 60), drop(today, "heifers", 60), discard(today, 60)]
    statuses = tasks.map_index(3, i => admin().put("/reports/2", sent[i]).status())
    expect statuses.sorted() == [200, 409, 409]

    twins = tasks.map_index(3, _ => admin().put("/reports/3", discard(today, 10)).status())
    expect twins == [200, 200, 200]
    expect admin().get("/wagon").json_at("aboard_kg") == "30.000"
  })
}

test "when both days' sheets, a drop and a head count race, tomorrow's still rests on today's" {
  set_time_limit(5m)
  with_barn(() => {
    _ = issue(today)
    report([load(today, "north", 100)])
    _ = test_moisture("north", today, 80)
    calls: List<(Text, Text)> = [
      ("/sheets/{today}", ""),
      ("/sheets/{tomorrow}", ""),
      ("/reports/2", drop(today, "milkers", 100)),
      ("/groups/milkers/cows/{tomorrow}", body("'cows':50")),
    ]

    statuses = simulate(only: [], () => {
      tasks.map_index(4, i => admin().put(calls[i].0, calls[i].1).status())
    })

    expect statuses == [200, 200, 200, 204]

    // Today's takes the new test only if it got in before the drop.
    weights = [today, tomorrow].map(day => sheet(day).json_at("groups.1.lines.0.kg"))
    expect weights.join(" ") is "3000.000 1650.000" | "6000.000 3000.000"
  })
}

test "corrected counts that race a drop and a sheet keep each weight within the limit" {
  set_time_limit(5m)
  with_barn(() => {
    _ = issue(today)
    pass_days(1)
    for day in [march(2), march(3)] { _ = issue(day) }
    report([load(march(2), "north", 200), drop(march(2), "milkers", 100)])
    _ = test_moisture("north", march(2), 80)
    calls: List<(Text, Text)> = [
      ("/groups/milkers/cows/{march(2)}", body("'cows':1000")),
      ("/groups/milkers/cows/{march(2)}", body("'cows':50")),
      ("/reports/3", drop(march(3), "milkers", 100)),
      ("/sheets/{march(3)}", ""),
    ]

    statuses = simulate(only: [], () => {
      tasks.map_index(4, i => admin().put(calls[i].0, calls[i].1).status())
    })

    expect statuses == [204, 204, 200, 200]

    // However often the count changes, the rain is made up for by one limit a day.
    count_cows("milkers", march(2), 100)
    expect [1, 2, 3].map(day => sheet(march(day)).json_at("groups.1.lines.0.kg"))
      == ["3000.000", "3300.000", "3630.000"]
  })
}

test "when two piles race to change over to each other, one is refused" {
  set_time_limit(5m)
  with_north_and_soy(() => {
    piles = ["north", "south"]
    statuses = simulate(only: [], () => {
      tasks.map_index(2, i => change_over(piles[i], piles[1 - i], today, 4).status())
    })

    expect statuses.sorted() == [204, 409]
  })
}

test "marks that race a drop and a sheet count each drop once, and take the pile off" {
  set_time_limit(5m)
  with_half_fed_milkers(() => {
    report([load(today, "north", 330)])
    calls: List<(Text, Text)> = [
      ("/piles/north/empty", ""),
      ("/piles/north/empty", ""),
      ("/reports/5", drop(today, "milkers", 330)),
      ("/sheets/{tomorrow}", ""),
    ]

    statuses = simulate(only: [], () => {
      tasks.map_index(4, i => admin().put(calls[i].0, calls[i].1).status())
    })

    expect statuses == [204, 204, 200, 200]
    for day in [today, tomorrow] { expect weights(sheet(day)) == "south 4000, soy 300" }

    // The drop counts as 430 kg only if it got in before the mark.
    expect due_on(today) is "1720.000" | "1820.000"
  })
}

test "a step that races both days' sheets leaves tomorrow's resting on today's" {
  set_time_limit(5m)
  with_north_and_soy(() => {
    count_cows("milkers", today, 101)
    calls: List<(Text, Text)> = [
      ("/piles/north/step", body("'kg':20")),
      ("/sheets/{today}", ""),
      ("/sheets/{tomorrow}", ""),
    ]

    statuses = simulate(only: [], () => {
      tasks.map_index(3, i => admin().put(calls[i].0, calls[i].1).status())
    })

    expect statuses == [204, 200, 200]
    expect weights(sheet(tomorrow), column: "baseline_kg") == weights(sheet(today))

    // Once today's is rounded, so is tomorrow's.
    expect "{due_on(today)} {due_on(tomorrow)}" is "3333.000 3333.000" | "3333.000 3343.000"
      | "3343.000 3343.000"
  })
}
