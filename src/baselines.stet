// A baseline is the weight from which the daily limit is measured. `baseline` has the whole rule.
import sql { Row }
import ./adjustment {
  Appetite, LeftoverTarget, Need, Portion, Positive, is_nearer, is_rounded_up, wet_weight,
}
import ./dry_matter { whole }
import ./units { Kg, Moisture }

// A portion on the group's last sheet. The test for that day may since have been corrected, or
// entered late, so `tested_percent` may not be the moisture that the sheet used.
pub data LastPortion { portion: Portion, tested_percent: Moisture }

// The ratio `to / from`, by which restating the last sheet's appetite scales its weights.
pub data AppetiteScale { from: Appetite, to: Appetite }

pub AppetiteScale is Row {
  from as "old_appetite_percent"
  to as "restated_appetite_percent"
}

// Any scale whose two appetites are equal does the same as this one.
pub const unscaled = AppetiteScale { from: 100, to: 100 }

// Which moistures the last sheet's weights are dried by.
pub type Source = sheet | tests

// `last` has the portions of the need's ingredient, whichever piles they came from.
pub fn baseline(
  need: Need,
  last: [LastPortion],
  scale: AppetiteScale,
  target: LeftoverTarget,
  wanted_kg: Positive,
) -> Positive {
  claim match last.first_where(before => before.portion.need.pile == need.pile) {
    some(before) => result == from_same_pile(need, before.portion, scale, target)
    none => if last.is_empty() {
      result == wet_weight(need, 100, target)
    } else {
      // A new pile goes by the tests just when that starts it nearer to what's wanted.
      by_sheet = from_same_ingredient(need, last, :sheet, scale, target)
      by_tests = from_same_ingredient(need, last, :tests, scale, target)
      result == if is_nearer(by_tests, by_sheet, wanted_kg) { by_tests } else { by_sheet }
    }
  }

  // With the same ration and no restating, it's the last weight, or holds the last dry feed.
  claim if scale.to == scale.from {
    match last.first_where(before => before.portion.need.pile == need.pile) {
      some(before) => if before.portion.need.ration_dry_kg == need.ration_dry_kg {
        result == before.portion.kg
      }
      none => if ration_grams(last) == need.ration_dry_kg.units {
        holds(result, need, exact_dry(last, :sheet)) or holds(result, need, exact_dry(last, :tests))
      }
    }
  }

  if last.first_where(before => before.portion.need.pile == need.pile) is some(before) {
    return from_same_pile(need, before.portion, scale, target)
  }

  if last.is_empty() { return wet_weight(need, 100, target) }

  sheet_kg = from_same_ingredient(need, last, :sheet, scale, target)
  tests_kg = from_same_ingredient(need, last, :tests, scale, target)
  if (tests_kg - wanted_kg).abs() < (sheet_kg - wanted_kg).abs() { tests_kg } else { sheet_kg }
}

// ## A pile that was on the last sheet

// The ration's own weight is taken at the last sheet's moisture, since rain is an adjustment.
fn from_same_pile(
  need: Need,
  before: Portion,
  scale: AppetiteScale,
  target: LeftoverTarget,
) -> Positive {
  claim is_restated(
    result,
    scale_weight(need, before, unscaled),
    scale_weight(need, before, scale),
    wet_weight(Need { ..need, moisture_percent: before.need.moisture_percent }, 100, target),
  )
  claim if scale.to == scale.from { result == scale_weight(need, before, scale) }

  own_kg = wet_weight(Need { ..need, moisture_percent: before.need.moisture_percent }, 100, target)
  stop_at_own(scale_weight(need, before, unscaled), scale_weight(need, before, scale), own_kg)
}

// A change in the ration or in the number of cows is somebody's decision and not an adjustment, so
// it moves the last weight in full.
fn scale_weight(need: Need, before: Portion, scale: AppetiteScale) -> Positive {
  claim is_rounded_up(
    result.units,
    before.kg.units * need.ration_dry_kg.units * scale.to.units,
    before.need.ration_dry_kg.units * scale.from.units,
  )

  before.kg.mul_div(
    need.ration_dry_kg.units * scale.to.units,
    before.need.ration_dry_kg.units * scale.from.units,
    :ceiling,
  ) else panic("a weight stays far below what a Kg holds")
}

// ## A pile that's new to the group

// It goes on from where its ingredient had got to.
fn from_same_ingredient(
  need: Need,
  last: [LastPortion],
  source: Source,
  scale: AppetiteScale,
  target: LeftoverTarget,
) -> Positive {
  require not last.is_empty()
  claim is_restated(
    result,
    scale_dry_feed(need, last, source, unscaled),
    scale_dry_feed(need, last, source, scale),
    wet_weight(need, 100, target),
  )
  claim if scale.to == scale.from { result == scale_dry_feed(need, last, source, scale) }

  stop_at_own(
    scale_dry_feed(need, last, source, unscaled),
    scale_dry_feed(need, last, source, scale),
    wet_weight(need, 100, target),
  )
}

// The wet weight that holds as much dry feed for each gram of its ration as `last` did, times the
// scale.
fn scale_dry_feed(
  need: Need,
  last: [LastPortion],
  source: Source,
  scale: AppetiteScale,
) -> Positive {
  require not last.is_empty()
  claim is_rounded_up(
    result.units,
    exact_dry(last, source) * need.ration_dry_kg.units * scale.to.units,
    ration_grams(last) * scale.from.units * (10_000 - need.moisture_percent.units),
  )

  // A scale of 1 cancels out, and so does the same ration.
  spec dry_share = 10_000 - need.moisture_percent.units
  claim if scale.to == scale.from {
    is_rounded_up(
      result.units,
      exact_dry(last, source) * need.ration_dry_kg.units,
      ration_grams(last) * dry_share,
    )
  }

  claim if scale.to == scale.from and ration_grams(last) == need.ration_dry_kg.units {
    holds(result, need, exact_dry(last, source))
  }

  dry = last.sum(before => i128(before.portion.kg.units) * (whole - before.moisture(source).units))
  old_ration = last.sum(before => i128(before.portion.need.ration_dry_kg.units))
  numerator = dry * need.ration_dry_kg.units * scale.to.units
  divisor = old_ration * scale.from.units * (whole - need.moisture_percent.units)
  Kg.units(Int((numerator + divisor - 1) / divisor))
}

fn LastPortion.moisture(self, source: Source) -> Moisture {
  match source {
    :sheet => @portion.need.moisture_percent
    :tests => @tested_percent
  }
}

// ## Restating

// The daily limit may have kept the last weight from following its appetite, so restating only
// scales back as much as there is to undo.
fn stop_at_own(unrestated_kg: Positive, in_full_kg: Positive, own_kg: Positive) -> Positive {
  claim is_restated(result, unrestated_kg, in_full_kg, own_kg)

  in_full_kg.clamp(min(unrestated_kg, own_kg), max(unrestated_kg, own_kg))
}

// ## Terms for the claims

// Restating never takes a baseline past the new ration's own weight, or away from it. Short of
// that, it counts as fully as it can.
spec fn is_restated(kg: Kg, unrestated: Kg, in_full: Kg, own: Kg) -> Bool {
  is_between(unrestated, kg, own) and every other: Positive {
    if is_between(unrestated, other, own) { not is_nearer(other, kg, in_full) }
  }
}

spec fn is_between(one_end: Kg, kg: Kg, other_end: Kg) -> Bool {
  min(one_end, other_end) <= kg <= max(one_end, other_end)
}

// Whether `kg` is that dry feed, made wet at the need's moisture.
pub spec fn holds(kg: Kg, need: Need, dry: Int) -> Bool {
  is_rounded_up(kg.units, dry, 10_000 - need.moisture_percent.units)
}

// The dry feed that these weights hold, in ten-thousandths of a gram.
pub spec fn exact_dry(last: [LastPortion], source: Source) -> Int {
  last.sum(before => {
    moisture = if source == :tests {
      before.tested_percent
    } else {
      before.portion.need.moisture_percent
    }

    before.portion.kg.units * (10_000 - moisture.units)
  })
}

pub spec fn ration_grams(last: [LastPortion]) -> Int {
  last.sum(before => before.portion.need.ration_dry_kg.units)
}
