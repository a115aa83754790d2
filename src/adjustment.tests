import ./baselines { unscaled }

const limits = Limits {
  daily_limit_percent: 10,
  appetite_limit_percent: 20,
  leftover_target_percent: 5,
}

fn meal(leftover_kg: Weight, percent_of_ration: Percent) -> Meal {
  Meal { dropped_kg: 1000, leftover_kg, percent_of_ration }
}

test "plenty left over lowers the appetite, and a short load doesn't" {
  expect next_appetite(105, meal(50.001, 92), limits) == 92
  expect next_appetite(105, meal(900, 10), limits) == 80
  expect next_appetite(105, meal(50, 50), limits) == 105
  expect next_appetite(85, meal(10, 88), limits) == 88
  expect next_appetite(85, meal(0, 88), limits) == 100
  expect next_appetite(105, meal(0, 300), limits) == 120
  expect next_appetite(105, none, limits) == 100
}

test "a percentage is restated toward 100, and never past it" {
  expect restate(85, 20, 17) == 100 and restate(85, 20, 18.5) == 91.89
  expect restate(85, 20, 15) == 100 and restate(85, 20, 22) == 85
  expect restate(115, 20, 23) == 100 and restate(115, 20, 22) == 104.55
  expect restate(115, 20, 30) == 100 and restate(115, 20, 19) == 115
  expect restate(85, 0, 17) == 85 and restate(85, 20, 0) == 85
  expect restate(50.01, 3, 2) == 75.02
}

// The test for the portion's day is still the one that it used.
fn as_last(portion: Portion) -> LastPortion {
  LastPortion { portion, tested_percent: portion.need.moisture_percent }
}

fn corn(ration_dry_kg: Positive, moisture_percent: Moisture) -> Need {
  Need { pile: "north", ration_dry_kg, moisture_percent }
}

test "rain is made up for by one daily limit on each sheet" {
  var portion = next_portion(corn(380, 60), [], 100, limits, unscaled)
  expect portion.kg == 1000
  for kg in [Kg(1100), 1210, 1250, 1250] {
    portion = next_portion(corn(380, 68), [as_last(portion)], 100, limits, unscaled)
    expect portion.kg == kg
  }
}

test "twice the cows get twice the feed at once" {
  before = next_portion(corn(380, 60), [], 100, limits, unscaled)
  expect next_portion(corn(760, 60), [as_last(before)], 100, limits, unscaled).kg == 2000
}

fn fed(pile: Name, ration_dry_kg: Positive, moisture_percent: Moisture, kg: Positive) -> Portion {
  need = Need { pile, ration_dry_kg, moisture_percent }
  Portion { need, baseline_kg: kg, wanted_kg: kg, kg }
}

test "a new pile starts from all of its ingredient's dry feed, and is rounded once" {
  // This is 1,020 kg of dry feed, for a ration of 1,200.
  last = [as_last(fed("south", 800, 70, 2000)), as_last(fed("west", 400, 50, 840))]
  expect next_portion(corn(600, 60), last, 85, limits, unscaled).baseline_kg == 1275

  restated = AppetiteScale { from: 85, to: 100 }
  expect next_portion(corn(600, 60), last, 100, limits, restated).baseline_kg == 1500

  gram = [as_last(fed("south", 0.001, 70, 0.004))]  // 1.2 g dry
  expect next_portion(corn(1, 30), gram, 100, limits, unscaled).baseline_kg == 1.715
}

test "a new pile goes by the tests only if that's nearer, once restated, and an old pile never does" {
  no_target = Limits { ..limits, leftover_target_percent: 0 }
  south = fed("south", 1200, 50, 2200)  // 1,100 kg dry
  for (tested, baseline_kg) in [(Moisture(45), Kg(1210)), (40.91, 1299.98), (55, 1100)] {
    last = [LastPortion { portion: south, tested_percent: tested }]
    expect next_portion(corn(1200, 0), last, 100, no_target, unscaled).baseline_kg == baseline_kg
    expect next_portion(south.need, last, 100, no_target, unscaled).baseline_kg == 2200
  }

  // 1,100 and 1,210 tie for 1,155. Restating takes the first to the ration's own 1,200.
  last = [LastPortion { portion: south, tested_percent: 45 }]
  expect next_portion(corn(1200, 0), last, 96.25, no_target, unscaled).baseline_kg == 1100
  restated = AppetiteScale { from: 85, to: 100 }
  expect next_portion(corn(1200, 0), last, 100, no_target, restated).baseline_kg == 1200
}

test "a weight goes to the nearest step, with a half going up, but never to 0" {
  expect round_to_step(3074.999, 10) == 3070 and round_to_step(3075, 10) == 3080
  expect round_to_step(0.499, 1) == 0.499 and round_to_step(0.5, 1) == 1
  expect round_to_step(0.004, 0.003) == 0.003 and round_to_step(0.005, 0.003) == 0.006
  expect round_to_step(3076.924, 0.001) == 3076.924 and round_to_step(3076.924, none) == 3076.924
}

test "a multiple that's past the limit gives way to one that's still a move, or to none" {
  expect round_within_limit(3150, 20, 3000, 5) == 3140
  expect round_within_limit(2850, 40, 3000, 5) == 2880
  expect round_within_limit(3145, 10, 3000, 5) == 3150  // It's just at the limit.
  expect round_within_limit(157.5, 10, 150, 5) == 157.5
  expect round_within_limit(159.6, 10, 152, 5) == 159.6
  expect round_within_limit(142.5, 10, 150, 5) == 142.5
  expect round_within_limit(3030, 20, 3030, 0) == 3030
}

test "a rounded weight that's no nearer than its baseline is kept only once it has arrived" {
  expect next_weight(120, 90, 10, 5) == 94.5 and next_weight(85, 100, 10, 5) == 95
  expect next_weight(4.5, 4.9, 1, 5) == 5 and next_weight(4.499, 4.9, 1, 5) == 4.655
  expect next_weight(4.5, 4, 1, 5) == 4.2  // A half goes up, so 4 isn't its nearest multiple.
  expect next_weight(0.4, 1, 1, 5) == 0.95
}

type SmallWeight = Kg where 100 <= it <= 1000

// A limit of 10 allows these weights at least half a step.
test "a step doesn't keep a weight from what's wanted, if the limit allows half of it" (
  first_kg: SmallWeight,
  wanted_kg: SmallWeight,
) {
  need = Need { ..corn(wanted_kg, 0), step_kg: 20 }
  var portion = fed("north", wanted_kg, 0, first_kg)
  for _ in 0..60 {
    no_target = Limits { ..limits, leftover_target_percent: 0 }
    portion = next_portion(need, [as_last(portion)], 100, no_target, unscaled)
  }

  expect (portion.kg - wanted_kg).abs() <= 10 and portion.kg.units % 20_000 == 0
}

type TightLimit = Percent where 1 <= it <= 10

// The ration drifts for 30 days, as with a slow change of count or split, and then holds. A limit
// of 1 makes up for any moisture in the days that are left.
test "no step keeps a weight from the wanted one or its nearest multiple" (
  first_kg: SmallWeight,
  last_kg: SmallWeight,
  moisture: Moisture,
  step_kg: Step,
  daily_limit_percent: TightLimit,
) {
  tight = Limits { ..limits, daily_limit_percent }
  var portion = next_portion(corn(first_kg, 60), [], 100, tight, unscaled)
  for day in 1..=600 {
    dry_kg = first_kg + (last_kg - first_kg).div(30, :down) * min(day, 30)
    need = Need { ..corn(dry_kg, moisture), step_kg }
    portion = next_portion(need, [as_last(portion)], 100, tight, unscaled)
  }

  expect portion.kg == portion.wanted_kg
    or (portion.kg.units % step_kg.units == 0
      and (portion.kg - portion.wanted_kg).abs() * 2 <= step_kg)
}

type RationDry = Kg where 0 < it <= 1_000_000

test "no run of days takes a weight past 300 times its ration" (
  days: List<(RationDry, Moisture, Appetite, Limits)>,
) {
  var last = List<LastPortion>()
  for (dry_kg, moisture, appetite, day_limits) in days {
    portion = next_portion(corn(dry_kg, moisture), last, appetite, day_limits, unscaled)
    expect portion.kg <= dry_kg * 300
    last = [as_last(portion)]
  }
}

// These cows eat up to 110% of their ration, and their leftovers are weighed each day.
test "the feed settles where the cows eat their fill and leave the target" {
  var appetite: Appetite = 100, portion = next_portion(corn(400, 60), [], 100, limits, unscaled)
  for _ in 0..10 {
    eaten = min(portion.kg, 1100)
    percent_of_ration = Percent.from_ratio(eaten.units, 10_000, :half_up) else panic("it's small")
    today = Meal { dropped_kg: portion.kg, leftover_kg: portion.kg - eaten, percent_of_ration }
    appetite = next_appetite(appetite, today, limits)
    portion = next_portion(corn(400, 60), [as_last(portion)], appetite, limits, unscaled)
  }

  expect appetite == 110 and portion.kg == 1157.895
}
