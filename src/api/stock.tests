// What's left in the piles, and how long it will last.
import keys
import random
import server/scenarios
import ../barn {
  Limits, admin, body, change_over, count_cows, end_changeover, fields, forbid, issue, kg_at, load,
  march, open_pile, pass_days, ration, report, set_ration, sheet, stock_of, test_moisture, today,
  tomorrow, use_of, yesterday,
}
import ../main { with_server }
import ../scenes { with_barn, with_milkers, with_north_and_soy }
import ../units { Kg, Percent }

with scenarios, Keys, keys.KeyChecks = barn.test_keys()

test "a pile's days come from the latest sheet, and rain doesn't add to them" {
  with_barn(() => {
    expect stock_of("north") == "40000.000 0.000 null"
    _ = issue(today)
    report([load(yesterday, "north", 5000)])
    expect stock_of("north") == "38000.000 3250.000 29"

    _ = test_moisture("north", today, 62)
    _ = issue(tomorrow)
    expect stock_of("north") == "38000.000 3421.053 29"
    expect fields(admin().get("/piles"), "0.remaining_days 1.remaining_days", "items.") == "29 20"

    forbid("milkers", ["soy"])
    expect stock_of("soy-bin") == "8000.000 0.000 null"
  })
}

test "heavy rain adds no days to a pile while the sheets are catching up with it" {
  with_barn(() => {
    _ = issue(today)
    expect stock_of("north") == "40000.000 3250.000 30"
    _ = test_moisture("north", today, 70)
    expect stock_of("north") == "40000.000 3250.000 30"
    _ = issue(tomorrow)
    expect stock_of("north") == "40000.000 3575.000 30"
  })
}

test "a pile's days count the wanted dry feed, even under a daily limit of 0" {
  with_milkers([("north", 12)], limits: Limits { daily: 0 }, () => {
    _ = issue(today)
    pass_days(1)
    _ = test_moisture("north", march(2), 70)
    expect fields(issue(march(2)), "kg wanted_kg", "groups.0.lines.0.") == "3000.000 4000.000"
    expect use_of("north") == "3000.000 1200.000 300"
  })
}

// Each pile has about a week's feed when its moisture changes, either way. Each group's weights
// follow at the pace of its own limit.
test "a pile lasts for the days that were promised, if the sheets are followed" (seed: u64) {
  set_time_limit(5m)
  var rng = random.new(seed)
  piles = ["a", "b", "c", "d", "e", "f"]
  with_server(() => {
    for pile in piles {
      moisture = rng.between(20, 75)
      _ = open_pile(pile, "corn", rng.between(1_000_000, 1_500_000) / (100 - moisture), moisture)
    }

    for group in ["heifers", "milkers"] {
      _ = admin().put("/groups/{group}", "")
      count_cows(group, today, 100)
      lines = piles.map(pile => (pile, 10))
      _ = set_ration(group, today, ration(lines, rng.between(0, 30), leftover_target: 4))
    }

    _ = issue(today)
    pass_days(1)
    for pile in piles {
      _ = issue(tomorrow)  // So the sheet has every new test but the last.
      _ = test_moisture(pile, tomorrow, Percent(rng.between(20, 75)))
    }

    promised = piles.map(pile => admin().get("/piles/{pile}").int_at("remaining_days"))
    for days_fed in 1..=(promised.max() else 0) {
      day = march(days_fed + 1)
      issued = issue(day)
      for i, pile in piles {
        if days_fed > promised[i] { continue }
        kg = [0, 1].sum(group => kg_at(issued, "groups.{group}.lines.{i}.kg"))
        report([load(day, pile, kg)])

        // Rounding a weight, and then its dry feed, can take 2 grams a day for each group.
        expect kg_at(admin().get("/piles/{pile}"), "remaining_dry_kg").units >= -4 * days_fed
      }

      pass_days(1)
    }
  })
}

test "a load past the books is recorded, and a new count puts them right" {
  with_barn(() => {
    _ = issue(today)
    report([load(yesterday, "soy-bin", 10_000), load(today, "soy-bin", 500)])
    expect stock_of("soy-bin") == "-400.000 500.000 0"
    expect admin().put("/piles/soy-bin/stock/{today}", body("'kg':2000")).status() == 204
    expect stock_of("soy-bin") == "1200.000 500.000 3"
  })
}

fn count_stock(pile: Str, kg: Kg) {
  expect admin().put("/piles/{pile}/stock/{today}", body("'kg':{kg}")).status() == 204
}

test "a pile's days count the use of each pile that changes over to it" {
  with_north_and_soy(() => {
    count_stock("north", 15_000)
    expect use_of("north") == "3000.000 1200.000 5" and use_of("south") == "0.000 0.000 null"
    _ = change_over("north", "south", tomorrow, 4)
    expect use_of("south") == "0.000 1200.000 22"

    _ = issue(tomorrow)
    expect use_of("north") == "2250.000 900.000 6" and use_of("south") == "1000.000 1200.000 22"

    _ = change_over("south", "west", march(20), 4)
    expect use_of("west") == "0.000 1200.000 37"
    _ = end_changeover("north")
    expect use_of("west") == "0.000 0.000 null"
  })
}

test "a sheet names its piles that now have fewer than 7 days left" {
  with_north_and_soy(() => {
    count_stock("west", 0)  // It isn't on the sheet.
    count_stock("soy", 2100)
    expect sheet(today).json_at("running_low") == "[]"
    count_stock("north", 15_000)
    expect sheet(today).json_at("running_low") == `["north"]`
    count_stock("soy", 2099.999)
    expect issue(today).json_at("running_low") == `["north","soy"]`

    forbid("milkers", ["soy"])
    _ = change_over("north", "west", tomorrow, 4)
    expect issue(tomorrow).json_at("running_low") == `["north","west"]`
    expect sheet(today).json_at("running_low") == `["north"]`
  })
}
