// What a ban, and lifting it, does to a sheet and to an appetite.
import keys
import server/scenarios
import ../barn {
  Limits, admin, allow, change_over, count_cows, drop, end_changeover, feed_by_sheet, fields,
  forbid, is_drop_flagged, issue, leave, load, march, open_pile, pass_days, ration, report,
  set_ration, sheet, today, tomorrow, yesterday,
}
import ../direct_sql { write_directly }
import ../main { with_server }
import ../scenes {
  appetite_and_total, change_ration, feed_milkers, with_barn, with_milkers, with_north_and_soy,
}

with scenarios, Keys, keys.KeyChecks = barn.test_keys()

test "a ban takes an ingredient off a sheet that's been issued" {
  with_barn(() => {
    expect fields(issue(today), "groups.0.empty_wagon_first groups.1.empty_wagon_first")
      == "true false"
    forbid("milkers", ["soy"])
    expect fields(sheet(today), "total_kg left_out empty_wagon_first", "groups.1.")
      == `3000.000 ["soy-bin"] false`

    report([load(today, "soy-bin", 1)])
    expect sheet(today).json_at("groups.1.empty_wagon_first") == "true"
  })
}

test "an old sheet is shown with today's bans, and its intake as it was" {
  with_milkers([("north", 12), ("soy", 3)], () => {
    feed_milkers(today)
    pass_days(1)
    forbid("milkers", ["soy"])
    expect fields(sheet(march(1)), "total_kg left_out", "groups.0.") == `3000.000 ["soy"]`
    ate = admin().get("/groups/milkers/intake/{march(1)}")
    expect fields(ate, "pile dropped_kg was_forbidden", "lines.1.") == `"soy" 300.000 false`

    allow("milkers", "soy")
    expect fields(sheet(march(1)), "total_kg left_out", "groups.0.") == "3300.000 []"
  })
}

test "cows that lose their soy to a ban, and eat 99% of the rest, are given 99% of it again" {
  with_barn(() => {
    forbid("milkers", ["soy"])
    _ = issue(today)
    report([load(today, "north", 3000), drop(today, "milkers", 3000)])
    _ = leave("milkers", today, 30)
    expect fields(issue(tomorrow), "appetite_percent total_kg", "groups.1.") == "99.00 2970.000"
    expect admin().get("/groups/milkers/intake/{today}").json_at("percent_of_ration") == "74.25"
  })
}

test "cows that ate 99% of their corn without soy keep it when the soy comes back" {
  with_milkers([("north", 15), ("soy", 5)], limits: Limits { leftover_target: 4 }, () => {
    forbid("milkers", ["soy"])
    expect issue(today).json_at("groups.0.total_kg") == "3906.250"
    feed_milkers(today, eats_kg: 3712.5)

    pass_days(1)
    allow("milkers", "soy")
    expect fields(issue(tomorrow), "appetite_percent lines.0.kg lines.1.kg", "groups.0.")
      == "99.00 3867.188 515.625"
    expect admin().get("/groups/milkers/intake/{today}").json_at("percent_of_ration") == "74.25"
  })
}

test "a meal after the day that a ban was last lifted counts the whole ration again" {
  with_barn(() => {
    soy_ban = "/groups/milkers/forbidden/soy"
    forbid("milkers", ["soy"])
    expect admin().delete(soy_ban).status() == 204
    pass_days(1)

    // They eat 99% of their corn, and are given no soy. Lifting no ban changes nothing.
    report([load(march(2), "north", 3000), drop(march(2), "milkers", 3000)])
    _ = leave("milkers", march(2), 30)
    expect admin().delete(soy_ban).status() == 404
    expect issue(march(3)).json_at("groups.1.appetite_percent") == "80.00"

    forbid("milkers", ["soy"])
    expect admin().delete(soy_ban).status() == 204
    expect issue(march(3)).json_at("groups.1.appetite_percent") == "99.00"
    expect admin().delete("/groups/goats/forbidden/oats").status() == 404
  })
}

test "a lifted ban counts for earlier meals, and flags its own days' drops if its start is known" {
  for has_known_start in [true, false] {
    with_milkers([("north", 12), ("soy", 3)], () => {
      _ = issue(today)
      report([load(today, "north", 3000), drop(today, "milkers", 3000)])
      expect leave("milkers", today, 30).status() == 204
      pass_days(1)
      expect issue(march(2)).json_at("groups.0.appetite_percent") == "85.00"

      if has_known_start {
        forbid("milkers", ["soy"])
      } else {
        write_directly(["insert into ban (group_name, ingredient) values ('milkers', 'soy')"])
      }

      allow("milkers", "soy")
      expect issue(march(2)).json_at("groups.0.appetite_percent") == "99.00"

      pass_days(1)
      expect [1, 2, 3].map(day => is_drop_flagged("milkers", march(day), "soy"))
        == [false, has_known_start, false]
    })
  }
}

test "lifting a ban isn't a new ration, so it restates nothing" {
  with_barn(() => {
    forbid("milkers", ["soy"])
    report([load(yesterday, "north", 3300), drop(yesterday, "milkers", 3300)])
    _ = leave("milkers", yesterday, 0)
    expect issue(today).json_at("groups.1.appetite_percent") == "110.00"

    allow("milkers", "soy")
    expect fields(issue(tomorrow), "appetite_percent lines.0.baseline_kg total_kg", "groups.1.")
      == "110.00 3300.000 3850.000"
  })
}

test "forbidden feed that was given in the ration's place still shows the appetite" {
  with_barn(() => {
    report([load(today, "soy-bin", 125), drop(today, "heifers", 125)])
    _ = leave("heifers", today, 5)
    expect issue(tomorrow).json_at("groups.0.appetite_percent") == "96.00"

    // With all of its ration forbidden, a group has shown nothing.
    forbid("heifers", ["corn"])
    expect issue(tomorrow).json_at("groups.0.appetite_percent") == "100.00"
  })
}

test "a ban leaves the old pile out of a meal, even if the split asked for none of it" {
  with_north_and_soy(() => {
    report([load(today, "north", 3000), load(today, "soy", 300), drop(today, "milkers", 3300)])
    _ = leave("milkers", today, 33)
    _ = change_over("north", "south", today, 1)
    forbid("milkers", ["corn"])
    expect fields(issue(tomorrow), "appetite_percent total_kg left_out", "groups.0.")
      == `99.00 297.000 ["south"]`
  })
}

test "a ban leaves out of a meal the piles that its sheet's ration named or was split to" {
  with_north_and_soy(() => {
    _ = change_over("north", "south", today, 1)
    report([load(today, "north", 1500), load(today, "south", 2000), load(today, "soy", 300)])
    report([drop(today, "milkers", 3800)])
    _ = leave("milkers", today, 38)
    _ = end_changeover("north")
    change_ration(today, [("west", 12), ("soy", 3)])
    forbid("milkers", ["corn"])
    expect appetite_and_total(issue(tomorrow)) == "99.00 297.000"
  })
}

type PerCow = Int where 1 <= it <= 15

type LeftPercent = Int where 0 <= it <= 40

type Banned = corn | soy | hay | corn_and_soy

// The two groups have the same ration and leave the same share, and only the first has bans.
test "a ban changes no weight of the feed that's still allowed, and nor does lifting it" (
  per_cow: [PerCow; 3],
  banned: Banned,
  is_banned_before_meal: Bool,
  is_lifted_next_day: Bool,
  left_percent: LeftPercent,
  has_target: Bool,
) {
  set_time_limit(5m)
  with_server(() => {
    // These moistures and targets give weights that need no rounding.
    piles: List<(Str, Int)> = [("corn", 60), ("hay", 50), ("soy", 20)]
    for (pile, moisture) in piles { _ = open_pile(pile, pile, 100_000, moisture) }
    lines = List.filled_by(3, i => (piles[i].0, Int(per_cow[i])))
    for group in ["banned", "free"] {
      _ = admin().put("/groups/{group}", "")
      count_cows(group, today, 100)
      _ = set_ration(group, today, ration(lines, leftover_target: if has_target { 20 } else { 0 }))
    }

    _ = issue(today)
    forbidden = banned.name.split_text("_and_").list()
    if is_banned_before_meal { forbid("banned", forbidden) }
    for group in ["banned", "free"] { feed_by_sheet(group, left_percent) }
    forbid("banned", forbidden)

    next = issue(tomorrow)
    allowed = [0, 1, 2].filter(i => not forbidden.has(piles[i].0))
    for at, i in allowed {
      expect next.json_at("groups.0.lines.{at}") == next.json_at("groups.1.lines.{i}")
    }

    if is_lifted_next_day { pass_days(1) }
    for ingredient in forbidden {
      expect admin().delete("/groups/banned/forbidden/{ingredient}").status() == 204
    }

    lifted = issue(tomorrow)
    expect lifted.json_at("groups.0.lines") == lifted.json_at("groups.1.lines")
  })
}
