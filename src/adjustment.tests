const limits = Limits {
  daily_limit_percent: 10,
  appetite_limit_percent: 20,
  leftover_target_percent: 5,
}

fn meal(leftover_kg: Weight, percent_of_ration: Percent) -> Meal {
  Meal { dropped_kg: 1000, leftover_kg, percent_of_ration }
}

test "plenty left over lowers the appetite, and a short load doesn't" {
  expect next_appetite(105, meal(50.001, 92), limits) == 92
  expect next_appetite(105, meal(900, 10), limits) == 80
  expect next_appetite(105, meal(50, 50), limits) == 105
  expect next_appetite(85, meal(10, 88), limits) == 88
  expect next_appetite(85, meal(0, 88), limits) == 100
  expect next_appetite(105, meal(0, 300), limits) == 120
  expect next_appetite(105, none, limits) == 100
}

test "a percentage is restated toward 100, and never past it" {
  expect restate(85, 20, 17) == 100 and restate(85, 20, 18.5) == 91.89
  expect restate(85, 20, 15) == 100 and restate(85, 20, 22) == 85
  expect restate(115, 20, 23) == 100 and restate(115, 20, 22) == 104.55
  expect restate(115, 20, 30) == 100 and restate(115, 20, 19) == 115
  expect restate(85, 0, 17) == 85 and restate(85, 20, 0) == 85
  expect restate(50.01, 3, 2) == 75.02
}

const unchanged = LastAppetite {}

fn corn(ration_dry_kg: Positive, moisture_percent: Moisture) -> Need {
  Need { pile: "north", ration_dry_kg, moisture_percent }
}

test "rain is made up for a step at a time" {
  var portion = next_portion(corn(380, 60), [], 100, limits, unchanged)
  expect portion.kg == 1000
  for kg in [Kg(1100), 1210, 1250, 1250] {
    portion = next_portion(corn(380, 68), [portion], 100, limits, unchanged)
    expect portion.kg == kg
  }
}

test "twice the cows get twice the feed at once" {
  before = next_portion(corn(380, 60), [], 100, limits, unchanged)
  expect next_portion(corn(760, 60), [before], 100, limits, unchanged).kg == 2000
}

fn fed(pile: Name, ration_dry_kg: Positive, moisture_percent: Moisture, kg: Positive) -> Portion {
  need = Need { pile, ration_dry_kg, moisture_percent }
  Portion { need, baseline_kg: kg, wanted_kg: kg, kg }
}

test "a new pile starts from all of its ingredient's dry feed, and is rounded once" {
  last = [fed("south", 800, 70, 2000), fed("west", 400, 50, 840)]  // 1,020 kg dry, for 1,200.
  expect next_portion(corn(600, 60), last, 85, limits, unchanged).baseline_kg == 1275

  restated = LastAppetite { old_appetite_percent: 85, restated_appetite_percent: 100 }
  expect next_portion(corn(600, 60), last, 100, limits, restated).baseline_kg == 1500

  gram = [fed("south", 0.001, 70, 0.004)]  // 1.2 g dry
  expect next_portion(corn(1, 30), gram, 100, limits, unchanged).baseline_kg == 1.715
}

type RationDry = Kg where 0 < it <= 1_000_000

test "no run of days takes a weight past 300 times its ration" (
  days: List<(RationDry, Moisture, Appetite, Limits)>,
) {
  var last = List<Portion>()
  for (dry_kg, moisture, appetite, day_limits) in days {
    portion = next_portion(corn(dry_kg, moisture), last, appetite, day_limits, unchanged)
    expect portion.kg <= dry_kg * 300
    last = [portion]
  }
}

// These cows eat up to 110% of their ration, and their leftovers are weighed each day.
test "the feed settles where the cows eat their fill and leave the target" {
  var appetite: Appetite = 100, portion = next_portion(corn(400, 60), [], 100, limits, unchanged)
  for _ in 0..10 {
    eaten = min(portion.kg, 1100)
    percent_of_ration = Percent.from_ratio(eaten.units, 10_000, :half_up) else panic("it's small")
    today = Meal { dropped_kg: portion.kg, leftover_kg: portion.kg - eaten, percent_of_ration }
    appetite = next_appetite(appetite, today, limits)
    portion = next_portion(corn(400, 60), [portion], appetite, limits, unchanged)
  }

  expect appetite == 110 and portion.kg == 1157.895
}
