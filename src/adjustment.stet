// How a group's loading weights are corrected for leftovers and moisture, within the nutritionist's
// limits. baselines.stet says where each weight starts from.
import json { Json }
import sql { Row }
import ./baselines { AppetiteScale, LastPortion, exact_dry, ration_grams }
import ./dry_matter { whole }
import ./units { Kg, Limit, Moisture, Name, Percent, Step, Weight }

pub type LeftoverTarget = Percent where 0 <= it <= 50
type AppetiteLimit = Percent where 0 <= it <= 50

pub data Limits is Json, Row {
  daily_limit_percent: Limit,               // How far a weight may move from one sheet to the next.
  appetite_limit_percent: AppetiteLimit,    // How far leftovers may move the feed from the ration.
  leftover_target_percent: LeftoverTarget,  // How much of the feed should be left uneaten.
}

// ## Leftovers

// The dry feed that a group is expected to eat, as a percentage of its ration.
pub type Appetite = Percent where 50 <= it <= 150

// A day whose leftovers were weighed. The percentage leaves out the ration's piles that are or
// were forbidden, and has been restated if that was another ration.
pub data Meal { dropped_kg: Weight, leftover_kg: Weight, percent_of_ration: Percent }

fn Meal.left_more_than(self, target: Percent) -> Bool {
  claim result == (@leftover_kg.units * 10_000 > @dropped_kg.units * target.units)

  i128(@leftover_kg.units) * whole > i128(@dropped_kg.units) * target.units
}

// Cows that left plenty have shown their appetite. Cows that left little have only shown what they
// were given, which may have been a short load.
pub fn next_appetite(previous: Appetite, latest: Meal?, limits: Limits) -> Appetite {
  spec most = 100 + limits.appetite_limit_percent
  spec least = 100 - limits.appetite_limit_percent
  claim least <= result <= most
  claim if latest is none { result == 100 }
  claim if latest is some(meal) and meal.left_more_than(limits.leftover_target_percent) {
    result == min(max(meal.percent_of_ration, least), most)
  }

  // Cows that left no more than the target aren't cut back, unless a tighter limit asks for that.
  claim if latest is some(meal) and not meal.left_more_than(limits.leftover_target_percent) {
    result >= min(previous, most) and result >= min(meal.percent_of_ration, most)
  }

  // Nor does it rise further than they ate, except to the ration itself if they left nothing.
  claim if latest is some(meal) {
    result
      <= max(max(previous, meal.percent_of_ration), if meal.leftover_kg == 0 { 100 } else { least })
  }

  // Cows that cleared the trough aren't cut back, or kept under their ration.
  claim if latest is some(meal) and meal.leftover_kg == 0 {
    result >= min(previous, most) and result >= 100
  }

  meal = latest else return 100
  var appetite = meal.percent_of_ration
  if not meal.left_more_than(limits.leftover_target_percent) { appetite = max(appetite, previous) }
  if meal.leftover_kg == 0 { appetite = max(appetite, 100) }
  appetite.clamp(100 - limits.appetite_limit_percent, 100 + limits.appetite_limit_percent)
}

// ## A new ration

// Turns a percentage of the old ration into one of the new, given each one's dry feed per cow. A
// ration that moves toward what the cows eat has made their correction for them, and one that moves
// further, or the other way, is the nutritionist's decision.
pub fn restate(percent: Percent, old_kg: Weight, new_kg: Weight) -> Percent {
  require percent >= 0
  claim min(percent, 100) <= result <= max(percent, 100)
  claim if old_kg == 0 or new_kg == 0 or old_kg == new_kg { result == percent }

  // It's as near as it may be to the same dry feed, so nothing is cut or raised twice.
  claim every other: Percent {
    if old_kg > 0 and min(percent, 100) <= other <= max(percent, 100) {
      (result.units * new_kg.units - percent.units * old_kg.units).abs()
        <= (other.units * new_kg.units - percent.units * old_kg.units).abs()
    }
  }

  is_toward = if percent < 100 { new_kg < old_kg } else { new_kg > old_kg }
  if old_kg == 0 or new_kg == 0 or not is_toward { return percent }
  same_feed = percent.mul_div_decimal(old_kg, new_kg, :half_up)
    else panic("only a percentage under 100 grows")
  if percent < 100 { min(same_feed, 100) } else { max(same_feed, 100) }
}

// ## Weights

pub type Positive = Kg where it > 0

// What the ration asks of one pile, for the whole group, with that pile's moisture and step.
pub data Need is Row {
  pile: Name,
  ration_dry_kg: Positive,
  moisture_percent: Moisture,
  step_kg: Step? = none,
}

// One weight on a sheet. `kg` is as near to `wanted_kg` as the limit lets it go from `baseline_kg`,
// and may then be rounded to the step.
pub data Portion is Row { need: Need, baseline_kg: Positive, wanted_kg: Positive, kg: Positive }

// The wet weight that holds the dry feed for `appetite`, with the target left over.
pub fn wet_weight(need: Need, appetite: Appetite, target: LeftoverTarget) -> Positive {
  spec eaten_share = (10_000 - need.moisture_percent.units) * (10_000 - target.units)
  claim is_rounded_up(result.units, need.ration_dry_kg.units * appetite.units * 10_000, eaten_share)

  divisor = (whole - need.moisture_percent.units) * (whole - target.units)
  need.ration_dry_kg.mul_div(appetite.units * whole, divisor, :ceiling)
    else panic("a weight is at most 300 times its ration")
}

pub spec fn is_rounded_up(value: Int, numerator: Int, denominator: Int) -> Bool {
  (value - 1) * denominator < numerator <= value * denominator
}

spec fn is_within(limit: Limit, from: Kg, to: Kg) -> Bool {
  (to.units - from.units) * 10_000 <= from.units * limit.units
    and (from.units - to.units) * 10_000 <= from.units * limit.units
}

pub spec fn is_nearer(kg: Kg, other: Kg, goal: Kg) -> Bool {
  (kg.units - goal.units).abs() < (other.units - goal.units).abs()
}

fn allowance(limit: Limit, baseline_kg: Positive) -> Kg {
  baseline_kg.mul_div(limit.units, whole, :floor) else panic("a share of a weight fits")
}

// The nearest weight to the wanted one that the limit allows.
fn limited_weight(wanted_kg: Positive, baseline_kg: Positive, limit: Limit) -> Positive {
  claim is_within(limit, baseline_kg, result)
  claim every other: Positive {
    if is_within(limit, baseline_kg, other) {
      (result.units - wanted_kg.units).abs() <= (other.units - wanted_kg.units).abs()
    }
  }

  most = allowance(limit, baseline_kg)
  wanted_kg.clamp(baseline_kg - most, baseline_kg + most)
}

// The nearest multiple of the step, with a half going up. A weight is never rounded to 0.
pub fn round_to_step(kg: Positive, step_kg: Step?) -> Positive {
  claim match step_kg {
    some(step) if 2 * kg.units >= step.units =>
      result.units % step.units == 0 and -step.units < 2 * (result.units - kg.units) <= step.units
    else => result == kg
  }

  step = step_kg else return kg
  multiples = (2 * kg.units + step.units) / (2 * step.units)
  if multiples == 0 { kg } else { step * multiples }
}

// The daily limit outranks the step. Where the nearest multiple is past it, the one on the other
// side will do, unless that would undo the move from the baseline.
fn round_within_limit(
  kg: Positive,
  step_kg: Step?,
  baseline_kg: Positive,
  limit: Limit,
) -> Positive {
  proved require is_within(limit, baseline_kg, kg)
  claim is_within(limit, baseline_kg, result)
  claim match step_kg {
    some(step) => (result.units - kg.units).abs() < step.units
      and (result.units % step.units == 0 or result == kg)
    none => result == kg
  }

  // The limit changes nothing else, and never stops or reverses a correction by rounding it.
  claim if is_within(limit, baseline_kg, round_to_step(kg, step_kg)) {
    result == round_to_step(kg, step_kg)
  } else {
    result == kg or min(baseline_kg, kg) < result < max(baseline_kg, kg)
  }

  // A weight is left between two multiples only if none lies on its way from the baseline.
  claim every multiples: Int {
    if step_kg is some(step)
        and 2 * kg.units >= step.units
        and min(baseline_kg, kg).units < multiples * step.units < max(baseline_kg, kg).units {
      result.units % step.units == 0
    }
  }

  step = step_kg else return kg
  nearest = round_to_step(kg, step)
  if (nearest - baseline_kg).abs() <= allowance(limit, baseline_kg) { return nearest }
  if baseline_kg < nearest - step < kg < nearest { return nearest - step }
  if nearest < kg < nearest + step < baseline_kg { return nearest + step }
  kg
}

// The next sheet starts from this weight, so rounding that undid the day's move would undo it on
// every day. The weight is then left to the gram.
fn next_weight(
  wanted_kg: Positive,
  baseline_kg: Positive,
  step_kg: Step?,
  limit: Limit,
) -> Positive {
  spec limited = limited_weight(wanted_kg, baseline_kg, limit)
  spec rounded = round_within_limit(limited, step_kg, baseline_kg, limit)
  claim if rounded == round_to_step(wanted_kg, step_kg)
      or is_nearer(rounded, baseline_kg, wanted_kg) {
    result == rounded
  } else {
    result == limited
  }

  limited_kg = limited_weight(wanted_kg, baseline_kg, limit)
  rounded_kg = round_within_limit(limited_kg, step_kg, baseline_kg, limit)
  has_arrived = rounded_kg == round_to_step(wanted_kg, step_kg)
  is_headway = (rounded_kg - wanted_kg).abs() < (baseline_kg - wanted_kg).abs()
  if has_arrived or is_headway { rounded_kg } else { limited_kg }
}

// Whether the portion's dry feed is within the limit of `last_dry`, which is in ten-thousandths of
// a gram, apart from two grams of rounding.
spec fn Portion.keeps_dry_feed(self, last_dry: Int, limit: Limit) -> Bool {
  dry = @kg.units * (10_000 - @need.moisture_percent.units)
  (dry - last_dry).abs() * 10_000 <= last_dry * limit.units + 2 * 10_000 * 10_000
}

// `last` has the same ingredient's portions on the group's last sheet.
pub fn next_portion(
  need: Need,
  last: [LastPortion],
  appetite: Appetite,
  limits: Limits,
  scale: AppetiteScale,
) -> Portion {
  claim result.need == need
  claim result.wanted_kg == wet_weight(need, appetite, limits.leftover_target_percent)
  claim result.baseline_kg
    == baselines.baseline(need, last, scale, limits.leftover_target_percent, result.wanted_kg)

  // The weight is the nearest to the wanted one that the limit allows, apart from any step.
  claim is_within(limits.daily_limit_percent, result.baseline_kg, result.kg)
  claim result.kg
    == next_weight(result.wanted_kg, result.baseline_kg, need.step_kg, limits.daily_limit_percent)

  claim every other: Positive {
    if need.step_kg is none and is_within(limits.daily_limit_percent, result.baseline_kg, other) {
      (result.kg.units - result.wanted_kg.units).abs()
        <= (other.units - result.wanted_kg.units).abs()
    }
  }

  // While the limit allows a gram's move, a weight that hasn't arrived gets nearer on every sheet.
  claim result.kg == result.wanted_kg
    or result.kg == round_to_step(result.wanted_kg, need.step_kg)
    or is_nearer(result.kg, result.baseline_kg, result.wanted_kg)
    or (result.kg == result.baseline_kg
      and result.baseline_kg.units * limits.daily_limit_percent.units < 10_000)

  // Whatever the tests and the leftovers say, the same cows on the same ration get no sudden
  // change.
  spec same_pile = last.first_where(before => before.portion.need.pile == need.pile)
  claim if same_pile is some(before)
      and before.portion.need.ration_dry_kg == need.ration_dry_kg
      and scale.to == scale.from {
    is_within(limits.daily_limit_percent, before.portion.kg, result.kg)
  }

  // Nor does a new pile bring one. With the same ration for its ingredient, the dry feed is within
  // the limit of the last sheet's, by that sheet's moistures or by the tests.
  claim if same_pile is none
      and ration_grams(last) == need.ration_dry_kg.units
      and scale.to == scale.from {
    result.keeps_dry_feed(exact_dry(last, :sheet), limits.daily_limit_percent)
      or result.keeps_dry_feed(exact_dry(last, :tests), limits.daily_limit_percent)
  }

  wanted_kg = wet_weight(need, appetite, limits.leftover_target_percent)
  baseline_kg = baselines.baseline(need, last, scale, limits.leftover_target_percent, wanted_kg)
  kg = next_weight(wanted_kg, baseline_kg, need.step_kg, limits.daily_limit_percent)
  portion = Portion { need, baseline_kg, wanted_kg, kg }

  // A new pile's baseline holds the last dry feed by the sheet's moistures,
  proof dry_feed_keeps_limit(portion, exact_dry(last, :sheet), limits.daily_limit_percent)

  // or else by the tests.
  proof dry_feed_keeps_limit(portion, exact_dry(last, :tests), limits.daily_limit_percent)
  portion
}

// A weight that's within the limit of a baseline which holds `dry` has nearly that limit's dry
// feed.
proof fn dry_feed_keeps_limit(portion: Portion, dry: Int, limit: Limit) {
  require is_within(limit, portion.baseline_kg, portion.kg)

  spec dry_share = 10_000 - portion.need.moisture_percent.units
  claim if is_rounded_up(portion.baseline_kg.units, dry, dry_share) {
    portion.keeps_dry_feed(dry, limit)
  }

  prove (portion.kg.units * dry_share - portion.baseline_kg.units * dry_share).abs() * 10_000
    <= portion.baseline_kg.units * dry_share * limit.units
}
