// Which drops are flagged as forbidden.
import keys
import random
import server/scenarios
import ../barn {
  admin, allow, drop, forbid, hire, is_drop_flagged, load, march, pass_days, report, today,
}
import ../scenes { urea_groups, with_barn, with_urea_groups }

with scenarios, Keys, keys.KeyChecks = barn.test_keys()

test "a drop of forbidden feed is recorded, and the robot is told each time that it asks" {
  with_barn(() => {
    report([load(today, "soy-bin", 100), drop(today, "milkers", 99), load(today, "north", 250)])
    robot = hire("robot", "robot")
    for _ in 0..2 {
      expect robot.put("/reports/4", drop(today, "heifers", 250)).body
        == `{"number":4,"forbidden_ingredients":["soy"]}`
    }

    expect admin().get("/wagon").json_at("aboard_kg") == "1.000"
  })
}

test "a late drop is judged by its own day's bans, and keeps its flag" {
  with_urea_groups(() => {
    forbid("first", ["urea"])
    pass_days(1)
    allow("first", "urea")
    forbid("second", ["urea"])
    pass_days(1)

    flags = [[true, false, false], [true, true, false], [false, true, false]]
    for i, expected in flags {
      expect [0, 1, 2].map(at => is_drop_flagged(urea_groups[at], march(i + 1))) == expected
    }

    allow("second", "urea")
    for group in ["first", "third"] { forbid(group, ["urea"]) }
    for i, expected in flags {
      for at, group in urea_groups {
        again = admin().put("/reports/{6 * i + 2 * at + 2}", drop(march(i + 1), group, 15))
        expect again.json_at("forbidden_ingredients")
          == if expected[at] { `["urea"]` } else { "[]" }
      }
    }
  })
}

// A ban may be set, set again and lifted, several times in a day. There are none on the first of
// March.
test "a drop is flagged just if it was forbidden on its past day, or else is now" (seed: u64) {
  set_time_limit(5m)
  var rng = random.new(seed)
  with_urea_groups(() => {
    var standing = Set<Text>(), ever = Set<(Text, Int)>()
    for day in 2..=6 {
      pass_days(1)
      for group in standing { ever.add((group, day)) }
      for _ in 0..rng.below(6) {
        group = urea_groups[rng.below(3)]
        if standing.has(group) and rng.chance(0.8) {
          allow(group, "urea")
          _ = standing.swap_remove(group)
        } else {
          forbid(group, ["urea"])
          standing.add(group)
          ever.add((group, day))
        }
      }
    }

    for group in urea_groups {
      for day in 1..=7 {
        expected = if day < 6 { ever.has((group, day)) } else { standing.has(group) }
        expect is_drop_flagged(group, march(day)) == expected
      }
    }
  })
}
