// How a group's loading weights are corrected for leftovers and moisture, within the nutritionist's
// limits.
import json { Json }
import sql { Row }
import ./dry_matter { whole }
import ./units { Kg, Limit, Moisture, Name, Percent, Step, Weight }

type LeftoverTarget = Percent where 0 <= it <= 50
type AppetiteLimit = Percent where 0 <= it <= 50

pub data Limits is Json, Row {
  daily_limit_percent: Limit,               // How far a weight may move from one sheet to the next.
  appetite_limit_percent: AppetiteLimit,    // How far leftovers may move the feed from the ration.
  leftover_target_percent: LeftoverTarget,  // How much of the feed should be left uneaten.
}

// ## Leftovers

// The dry feed that a group is expected to eat, as a percentage of its ration.
pub type Appetite = Percent where 50 <= it <= 150

// A day whose leftovers were weighed. The percentage leaves out the ration's piles that are or
// were forbidden, and has been restated if that was another ration.
pub data Meal { dropped_kg: Weight, leftover_kg: Weight, percent_of_ration: Percent }

fn Meal.left_more_than(self, target: Percent) -> Bool {
  claim result == (@leftover_kg.units * 10_000 > @dropped_kg.units * target.units)

  i128(@leftover_kg.units) * whole > i128(@dropped_kg.units) * target.units
}

// Cows that left plenty have shown their appetite. Cows that left little have only shown what they
// were given, which may have been a short load.
pub fn next_appetite(previous: Appetite, latest: Meal?, limits: Limits) -> Appetite {
  spec most = 100 + limits.appetite_limit_percent
  spec least = 100 - limits.appetite_limit_percent
  claim least <= result <= most
  claim if latest is none { result == 100 }
  claim if latest is some(meal) and meal.left_more_than(limits.leftover_target_percent) {
    result == min(max(meal.percent_of_ration, least), most)
  }

  // Cows that left no more than the target aren't cut back, unless a tighter limit asks for that.
  claim if latest is some(meal) and not meal.left_more_than(limits.leftover_target_percent) {
    result >= min(previous, most) and result >= min(meal.percent_of_ration, most)
  }

  // Nor does it rise further than they ate, except to the ration itself if they left nothing.
  claim if latest is some(meal) {
    result
      <= max(max(previous, meal.percent_of_ration), if meal.leftover_kg == 0 { 100 } else { least })
  }

  // Cows that cleared the trough aren't cut back, or kept under their ration.
  claim if latest is some(meal) and meal.leftover_kg == 0 {
    result >= min(previous, most) and result >= 100
  }

  meal = latest else return 100
  var appetite = meal.percent_of_ration
  if not meal.left_more_than(limits.leftover_target_percent) { appetite = max(appetite, previous) }
  if meal.leftover_kg == 0 { appetite = max(appetite, 100) }
  appetite.clamp(100 - limits.appetite_limit_percent, 100 + limits.appetite_limit_percent)
}

// ## A new ration

// Turns a percentage of the old ration into one of the new, given each one's dry feed per cow. A
// ration that moves toward what the cows eat has made their correction for them, and one that moves
// further, or the other way, is the nutritionist's decision.
pub fn restate(percent: Percent, old_kg: Weight, new_kg: Weight) -> Percent {
  require percent >= 0
  claim min(percent, 100) <= result <= max(percent, 100)
  claim if old_kg == 0 or new_kg == 0 or old_kg == new_kg { result == percent }

  // It's as near as it may be to the same dry feed, so nothing is cut or raised twice.
  claim every other: Percent {
    if old_kg > 0 and min(percent, 100) <= other <= max(percent, 100) {
      (result.units * new_kg.units - percent.units * old_kg.units).abs()
        <= (other.units * new_kg.units - percent.units * old_kg.units).abs()
    }
  }

  is_toward = if percent < 100 { new_kg < old_kg } else { new_kg > old_kg }
  if old_kg == 0 or new_kg == 0 or not is_toward { return percent }
  same_feed = percent.mul_div_decimal(old_kg, new_kg, :half_up)
    else panic("only a percentage under 100 grows")
  if percent < 100 { min(same_feed, 100) } else { max(same_feed, 100) }
}

// The last sheet's appetite, as a percentage of its own ration and of the next sheet's. The default
// scales no weight.
pub data LastAppetite is Row {
  old_appetite_percent: Appetite = 100,
  restated_appetite_percent: Appetite = 100,
}

fn LastAppetite.unrestated(self) -> LastAppetite {
  claim result.restated_appetite_percent == result.old_appetite_percent

  LastAppetite { ..self, restated_appetite_percent: @old_appetite_percent }
}

// ## Weights

pub type Positive = Kg where it > 0

// What the ration asks of one pile, for the whole group, with that pile's moisture and step.
pub data Need is Row {
  pile: Name,
  ration_dry_kg: Positive,
  moisture_percent: Moisture,
  step_kg: Step? = none,
}

// One weight on a sheet. `kg` is as near to `wanted_kg` as the limit lets it go from `baseline_kg`,
// and may then be rounded to the step.
pub data Portion is Row { need: Need, baseline_kg: Positive, wanted_kg: Positive, kg: Positive }

// The wet weight that holds the dry feed for `appetite`, with the target left over.
fn wet_weight(need: Need, appetite: Appetite, target: LeftoverTarget) -> Positive {
  spec eaten_share = (10_000 - need.moisture_percent.units) * (10_000 - target.units)
  claim is_rounded_up(result.units, need.ration_dry_kg.units * appetite.units * 10_000, eaten_share)

  divisor = (whole - need.moisture_percent.units) * (whole - target.units)
  need.ration_dry_kg.mul_div(appetite.units * whole, divisor, :ceiling)
    else panic("a weight is at most 300 times its ration")
}

spec fn is_rounded_up(value: Int, numerator: Int, denominator: Int) -> Bool {
  (value - 1) * denominator < numerator <= value * denominator
}

spec fn is_within(limit: Limit, from: Kg, to: Kg) -> Bool {
  (to.units - from.units) * 10_000 <= from.units * limit.units
    and (from.units - to.units) * 10_000 <= from.units * limit.units
}

spec fn is_nearer(kg: Kg, other: Kg, goal: Kg) -> Bool {
  (kg.units - goal.units).abs() < (other.units - goal.units).abs()
}

fn allowance(limit: Limit, baseline_kg: Positive) -> Kg {
  baseline_kg.mul_div(limit.units, whole, :floor) else panic("a share of a weight fits")
}

// The nearest weight to the wanted one that the limit allows.
fn limited_weight(wanted_kg: Positive, baseline_kg: Positive, limit: Limit) -> Positive {
  claim is_within(limit, baseline_kg, result)
  claim every other: Positive {
    if is_within(limit, baseline_kg, other) {
      (result.units - wanted_kg.units).abs() <= (other.units - wanted_kg.units).abs()
    }
  }

  most = allowance(limit, baseline_kg)
  wanted_kg.clamp(baseline_kg - most, baseline_kg + most)
}

// The nearest multiple of the step, with a half going up. A weight is never rounded to 0.
pub fn round_to_step(kg: Positive, step_kg: Step?) -> Positive {
  claim match step_kg {
    some(step) if 2 * kg.units >= step.units =>
      result.units % step.units == 0 and -step.units < 2 * (result.units - kg.units) <= step.units
    else => result == kg
  }

  step = step_kg else return kg
  multiples = (2 * kg.units + step.units) / (2 * step.units)
  if multiples == 0 { kg } else { step * multiples }
}

// The daily limit outranks the step. Where the nearest multiple is past it, the one on the other
// side will do, unless that would undo the move from the baseline.
fn round_within_limit(
  kg: Positive,
  step_kg: Step?,
  baseline_kg: Positive,
  limit: Limit,
) -> Positive {
  proved require is_within(limit, baseline_kg, kg)
  claim is_within(limit, baseline_kg, result)
  claim match step_kg {
    some(step) => (result.units - kg.units).abs() < step.units
      and (result.units % step.units == 0 or result == kg)
    none => result == kg
  }

  // The limit changes nothing else, and never stops or reverses a correction by rounding it.
  claim if is_within(limit, baseline_kg, round_to_step(kg, step_kg)) {
    result == round_to_step(kg, step_kg)
  } else {
    result == kg or min(baseline_kg, kg) < result < max(baseline_kg, kg)
  }

  // A weight is left between two multiples only if none lies on its way from the baseline.
  claim every multiples: Int {
    if step_kg is some(step)
        and 2 * kg.units >= step.units
        and min(baseline_kg, kg).units < multiples * step.units < max(baseline_kg, kg).units {
      result.units % step.units == 0
    }
  }

  step = step_kg else return kg
  nearest = round_to_step(kg, step)
  if (nearest - baseline_kg).abs() <= allowance(limit, baseline_kg) { return nearest }
  if baseline_kg < nearest - step < kg < nearest { return nearest - step }
  if nearest < kg < nearest + step < baseline_kg { return nearest + step }
  kg
}

// The next sheet starts from this weight, so rounding that undid the day's move would undo it on
// every day. The weight is then left to the gram.
fn next_weight(
  wanted_kg: Positive,
  baseline_kg: Positive,
  step_kg: Step?,
  limit: Limit,
) -> Positive {
  spec limited = limited_weight(wanted_kg, baseline_kg, limit)
  spec rounded = round_within_limit(limited, step_kg, baseline_kg, limit)
  claim if rounded == round_to_step(wanted_kg, step_kg)
      or is_nearer(rounded, baseline_kg, wanted_kg) {
    result == rounded
  } else {
    result == limited
  }

  limited_kg = limited_weight(wanted_kg, baseline_kg, limit)
  rounded_kg = round_within_limit(limited_kg, step_kg, baseline_kg, limit)
  has_arrived = rounded_kg == round_to_step(wanted_kg, step_kg)
  is_headway = (rounded_kg - wanted_kg).abs() < (baseline_kg - wanted_kg).abs()
  if has_arrived or is_headway { rounded_kg } else { limited_kg }
}

// The dry feed that these weights hold at their own moistures, in ten-thousandths of a gram.
spec fn exact_dry(portions: [Portion]) -> Int {
  portions.sum(portion => portion.kg.units * (10_000 - portion.need.moisture_percent.units))
}

spec fn ration_grams(portions: [Portion]) -> Int {
  portions.sum(portion => portion.need.ration_dry_kg.units)
}

// Whether `kg` holds as much dry feed for each gram of its ration as `last` did, after restating.
spec fn is_inherited(kg: Kg, need: Need, last: [Portion], last_appetite: LastAppetite) -> Bool {
  is_rounded_up(
    kg.units,
    exact_dry(last) * need.ration_dry_kg.units * last_appetite.restated_appetite_percent.units,
    ration_grams(last) * last_appetite.old_appetite_percent.units
      * (10_000 - need.moisture_percent.units),
  )
}

// A pile that's new to a group goes on from where its ingredient had got to.
fn inherited_baseline(need: Need, last: [Portion], last_appetite: LastAppetite) -> Positive {
  require not last.is_empty()
  claim is_inherited(result, need, last, last_appetite)

  dry = last.sum(portion => i128(portion.kg.units) * (whole - portion.need.moisture_percent.units))
  old_ration = last.sum(portion => i128(portion.need.ration_dry_kg.units))
  numerator = dry * need.ration_dry_kg.units * last_appetite.restated_appetite_percent.units
  divisor =
    old_ration * last_appetite.old_appetite_percent.units * (whole - need.moisture_percent.units)
  Kg.units(Int((numerator + divisor - 1) / divisor))
}

// A change in the ration or in the number of cows is somebody's decision and not an adjustment, so
// it moves the last weight in full. This also scales it by all of the restating.
fn scaled_baseline(
  need: Need,
  last: [Portion],
  target: LeftoverTarget,
  last_appetite: LastAppetite,
) -> Positive {
  claim match last.first_where(portion => portion.need.pile == need.pile) {
    some(before) => is_rounded_up(
      result.units,
      before.kg.units * need.ration_dry_kg.units * last_appetite.restated_appetite_percent.units,
      before.need.ration_dry_kg.units * last_appetite.old_appetite_percent.units,
    )
    none => if last.is_empty() {
      result == wet_weight(need, 100, target)
    } else {
      is_inherited(result, need, last, last_appetite)
    }
  }

  match last.first_where(portion => portion.need.pile == need.pile) {
    some(before) => before.kg.mul_div(
      need.ration_dry_kg.units * last_appetite.restated_appetite_percent.units,
      before.need.ration_dry_kg.units * last_appetite.old_appetite_percent.units,
      :ceiling,
    ) else panic("a weight stays far below what a Kg holds")
    none if last.is_empty() => wet_weight(need, 100, target)
    none => inherited_baseline(need, last, last_appetite)
  }
}

spec fn is_between(one_end: Kg, kg: Kg, other_end: Kg) -> Bool {
  min(one_end, other_end) <= kg <= max(one_end, other_end)
}

// The daily limit may have kept the last weight from following its appetite, so restating only
// scales back as much as there is to undo.
fn restated_baseline(
  need: Need,
  last: [Portion],
  target: LeftoverTarget,
  last_appetite: LastAppetite,
) -> Positive {
  spec unrestated = scaled_baseline(need, last, target, last_appetite.unrestated())
  spec in_full = scaled_baseline(need, last, target, last_appetite)
  spec same_pile = last.first_where(portion => portion.need.pile == need.pile)
  spec last_moisture = same_pile?.need.moisture_percent else need.moisture_percent
  spec own = wet_weight(Need { ..need, moisture_percent: last_moisture }, 100, target)

  // Restating never takes a baseline past the new ration's own weight, or away from it.
  claim is_between(unrestated, result, own)

  // Short of that, it counts as fully as it can.
  claim if last_appetite.restated_appetite_percent == last_appetite.old_appetite_percent {
    result == in_full
  }

  claim every other: Positive {
    if is_between(unrestated, other, own) { not is_nearer(other, result, in_full) }
  }

  before = last.first_where(portion => portion.need.pile == need.pile)
  moisture_percent = before?.need.moisture_percent else need.moisture_percent
  own_kg = wet_weight(Need { ..need, moisture_percent }, 100, target)
  unrestated_kg = scaled_baseline(need, last, target, last_appetite.unrestated())
  scaled_baseline(need, last, target, last_appetite)
    .clamp(min(unrestated_kg, own_kg), max(unrestated_kg, own_kg))
}

fn retested(portions: [Portion], tests: Map<Name, Moisture>) -> List<Portion> {
  claim result.size == portions.size and every i in 0..portions.size {
    result[i].kg == portions[i].kg
      and result[i].need.ration_dry_kg == portions[i].need.ration_dry_kg
      and if tests.get(portions[i].need.pile) is some(tested) {
        result[i].need.moisture_percent == tested
      }
  }

  claim ration_grams(result) == ration_grams(portions)

  portions.map(portion => {
    moisture_percent = tests.get(portion.need.pile) else portion.need.moisture_percent
    Portion { ..portion, need: Need { ..portion.need, moisture_percent } }
  })
}

// Whether the portion's dry feed is within the limit of `last`'s, apart from two grams of rounding.
spec fn Portion.keeps_dry_feed(self, last: [Portion], limit: Limit) -> Bool {
  dry = @kg.units * (10_000 - @need.moisture_percent.units)
  (dry - exact_dry(last)).abs() * 10_000 <= exact_dry(last) * limit.units + 2 * 10_000 * 10_000
}

// `last` has the same ingredient's portions on the group's last sheet, and `last_tests` has their
// moistures for that day as the tests now stand, which may not be what the sheet used.
pub fn next_portion(
  need: Need,
  last: [Portion],
  appetite: Appetite,
  limits: Limits,
  last_appetite: LastAppetite,
  last_tests: Map<Name, Moisture> = Map(),
) -> Portion {
  claim result.need == need
  claim result.wanted_kg == wet_weight(need, appetite, limits.leftover_target_percent)

  // A new pile goes by the tests just when that starts it nearer to what's wanted.
  spec same_pile = last.first_where(portion => portion.need.pile == need.pile)
  spec as_tested = retested(last, last_tests)
  spec by_sheet = restated_baseline(need, last, limits.leftover_target_percent, last_appetite)
  spec by_tests = restated_baseline(need, as_tested, limits.leftover_target_percent, last_appetite)
  claim if same_pile is none and is_nearer(by_tests, by_sheet, result.wanted_kg) {
    result.baseline_kg == by_tests
  } else {
    result.baseline_kg == by_sheet
  }

  // The weight is the nearest to the wanted one that the limit allows, apart from any step.
  claim is_within(limits.daily_limit_percent, result.baseline_kg, result.kg)
  claim result.kg
    == next_weight(result.wanted_kg, result.baseline_kg, need.step_kg, limits.daily_limit_percent)

  claim every other: Positive {
    if need.step_kg is none and is_within(limits.daily_limit_percent, result.baseline_kg, other) {
      (result.kg.units - result.wanted_kg.units).abs()
        <= (other.units - result.wanted_kg.units).abs()
    }
  }

  // While the limit allows a gram's move, a weight that hasn't arrived gets nearer on every sheet.
  claim result.kg == result.wanted_kg
    or result.kg == round_to_step(result.wanted_kg, need.step_kg)
    or is_nearer(result.kg, result.baseline_kg, result.wanted_kg)
    or (result.kg == result.baseline_kg
      and result.baseline_kg.units * limits.daily_limit_percent.units < 10_000)

  // Whatever the tests and the leftovers say, the same cows on the same ration get no sudden
  // change.
  claim if same_pile is some(before)
      and before.need.ration_dry_kg == need.ration_dry_kg
      and last_appetite.restated_appetite_percent == last_appetite.old_appetite_percent {
    is_within(limits.daily_limit_percent, before.kg, result.kg)
  }

  // Nor does a new pile bring one. With the same ration for its ingredient, the dry feed is within
  // the limit of the last sheet's, by that sheet's moistures or by the tests.
  claim if same_pile is none
      and ration_grams(last) == need.ration_dry_kg.units
      and last_appetite.restated_appetite_percent == last_appetite.old_appetite_percent {
    result.keeps_dry_feed(last, limits.daily_limit_percent)
      or result.keeps_dry_feed(as_tested, limits.daily_limit_percent)
  }

  target = limits.leftover_target_percent
  wanted_kg = wet_weight(need, appetite, target)
  var baseline_kg = restated_baseline(need, last, target, last_appetite)
  if not last.any(portion => portion.need.pile == need.pile) {
    tested_kg = restated_baseline(need, retested(last, last_tests), target, last_appetite)
    if (tested_kg - wanted_kg).abs() < (baseline_kg - wanted_kg).abs() { baseline_kg = tested_kg }
  }

  kg = next_weight(wanted_kg, baseline_kg, need.step_kg, limits.daily_limit_percent)
  spec source = if baseline_kg == by_sheet { last } else { as_tested }
  prove if same_pile is none
      and ration_grams(last) == need.ration_dry_kg.units
      and last_appetite.restated_appetite_percent == last_appetite.old_appetite_percent {
    ration_grams(source) == need.ration_dry_kg.units
      and is_inherited(baseline_kg, need, source, last_appetite)
  }

  proof dry_feed_keeps_limit(
    kg.units,
    baseline_kg.units,
    10_000 - need.moisture_percent.units,
    exact_dry(source),
    need.ration_dry_kg.units,
    last_appetite.old_appetite_percent.units,
    limits.daily_limit_percent.units,
  )
  Portion { need, baseline_kg, wanted_kg, kg }
}

// A weight that's within the limit of a baseline which holds `dry` has nearly that limit's dry
// feed.
proof fn dry_feed_keeps_limit(
  grams: Int,
  baseline: Int,
  dry_share: Int,
  dry: Int,
  ration: Int,
  appetite: Int,
  limit: Int,
) {
  require ration > 0 and appetite > 0 and 0 < dry_share <= 10_000 and 0 <= limit <= 10_000
  require (grams - baseline).abs() * 10_000 <= baseline * limit
  claim if is_rounded_up(baseline, dry * ration * appetite, ration * appetite * dry_share) {
    (grams * dry_share - dry).abs() * 10_000 <= dry * limit + 2 * 10_000 * 10_000
  }

  if is_rounded_up(baseline, dry * ration * appetite, ration * appetite * dry_share) {
    prove is_rounded_up(baseline, dry, dry_share)
    prove (grams * dry_share - baseline * dry_share).abs() * 10_000 <= baseline * dry_share * limit
  }
}
