// A pile that runs out before its changeover is done.
import keys
import server/scenarios
import ../barn {
  admin, allow, change_over, changeover_of, count_cows, drop, end_changeover, fields, forbid, hire,
  issue, leave, load, load_as_ordered, march, mark_empty, next_load, pass_days, report, sheet,
  stock_of, test_moisture, today, tomorrow, weights,
}
import ../scenes { change_ration, due_on, intake_on, with_half_fed_milkers, with_north_and_soy }

with scenarios, Keys, keys.KeyChecks = barn.test_keys()

test "a worker marks a pile empty, which needs a changeover and lasts until that's deleted" {
  with_north_and_soy(() => {
    path = "/piles/north/empty"
    worker = hire("wes", "worker")
    refused = worker.put(path, "")
    expect refused.status() == 409 and refused.text_at("code") == "no_changeover"
    expect mark_empty("east").text_at("code") == "unknown_pile"

    _ = change_over("north", "south", march(8), 4)
    expect hire("robot", "robot").put(path, "").status() == 403
    pass_days(1)
    expect worker.put(path, "").status() == 204
    expect intake_on(today, "ration_dry_kg") == "north 1200, soy 300"
    expect weights(sheet(today)) == "north 3000, soy 300"
    expect weights(issue(tomorrow)) == "south 4000, soy 300"

    // Its stock is left alone, and a load from it has already happened.
    report([load(tomorrow, "north", 1000)])
    expect stock_of("north") == "35600.000 0.000 null"

    _ = change_over("north", "west", march(9), 4)
    expect changeover_of("north") == `{"to":"west","first_day":"2027-03-09","days":4,"empty":true}`
    expect weights(sheet(tomorrow)) == "soy 300, west 2400"

    _ = end_changeover("north")
    _ = change_over("north", "west", march(9), 4)
    expect admin().get("/piles/north").json_at("changeover.empty") == "false"
    expect weights(sheet(tomorrow)) == "north 3000, soy 300"
  })
}

test "when a pile runs out, the same share of each day's feed stays due" {
  with_half_fed_milkers(() => {
    report([load(tomorrow, "north", 3300), drop(tomorrow, "milkers", 3300)])
    for _ in 0..2 {
      expect mark_empty("north").status() == 204
      for day in [today, tomorrow] { expect weights(sheet(day)) == "south 4000, soy 300" }
      expect due_on(today) == "2150.000" and due_on(tomorrow) == "0.000"
      _ = test_moisture("south", today, 76)  // Marking it again doesn't bring this in.
    }

    // Three quarters have been fed when the next pile runs out too.
    report([load(today, "south", 1075), drop(today, "milkers", 1075)])
    _ = change_over("south", "west", march(8), 4)
    _ = mark_empty("south")
    expect weights(sheet(today)) == "soy 300, west 2400" and due_on(today) == "675.000"

    count_cows("milkers", today, 200)
    expect due_on(today) == "3375.000"
    expect leave("milkers", today, 2725.001).text_at("code") == "more_than_dropped"
  })
}

test "an empty pile's feed that's aboard counts toward the next pile, and is still its own" {
  with_half_fed_milkers(() => {
    report([load(today, "north", 500)])
    _ = mark_empty("north")
    order = next_load("milkers")
    expect fields(order, "due_kg load.discard_first_kg load.carried_kg") == "2150.000 0.000 500.000"
    expect weights(order, "load.add") == "south 1500, soy 150"

    load_as_ordered(order)
    report([drop(today, "milkers", 2150)])
    expect due_on(today) == "0.000"
    expect intake_on(today, "dropped_dry_kg") == "north 800, south 450, soy 300"
    traced = admin().get("/piles/north/trace?from={today}&to={today}")
    expect traced.json_at("dropped.0.kg") == "2000.000"
  })
}

test "the share that stays due is of the feed that's allowed" {
  with_half_fed_milkers(() => {
    forbid("milkers", ["soy"])
    expect due_on(today) == "1350.000"
    _ = mark_empty("north")
    expect due_on(today) == "1800.000"
  })
}

test "an empty pile comes off a begun sheet, even if it's forbidden or has left the ration" {
  with_half_fed_milkers(() => {
    change_ration(today, [("west", 12), ("soy", 3)])
    forbid("milkers", ["corn"])
    _ = mark_empty("north")
    allow("milkers", "corn")
    expect weights(sheet(today)) == "soy 300, west 2400"
  })
}

test "an empty pile that's only on tomorrow's sheet leaves today's begun weights standing" {
  with_half_fed_milkers(() => {
    change_ration(tomorrow, [("west", 12), ("soy", 3)])
    _ = test_moisture("north", today, 70)
    _ = change_over("west", "south", march(8), 4)
    _ = mark_empty("west")
    expect weights(sheet(today)) == "north 3000, soy 300"
    expect weights(sheet(tomorrow)) == "south 4000, soy 300"
  })
}
