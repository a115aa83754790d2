// Feed is weighed wet, but cows are fed by what's left without the water.
import ./units { Kg, Moisture, Weight }

// 100%, in a Percent's units.
pub const whole = 10_000

// Whether `value` is a nearest whole number to `numerator / denominator`.
pub spec fn is_nearest(value: Int, numerator: Int, denominator: Int) -> Bool {
  -denominator <= 2 * (value * denominator - numerator) <= denominator
}

pub fn dry(wet_kg: Weight, moisture: Moisture) -> Weight {
  claim is_nearest(result.units, wet_kg.units * (10_000 - moisture.units), 10_000)
  claim result <= wet_kg

  wet_kg.mul_div(whole - moisture.units, whole, :half_up) else panic("a share of a weight fits")
}

// The share of `dry_kg` that was eaten, if `leftover_kg` of the `dropped_kg` that it came in
// wasn't.
pub fn eaten(dry_kg: Weight, dropped_kg: Weight, leftover_kg: Weight) -> Weight {
  require dry_kg <= dropped_kg and leftover_kg <= dropped_kg
  claim if dropped_kg > 0 {
    is_nearest(result.units, dry_kg.units * (dropped_kg - leftover_kg).units, dropped_kg.units)
  }

  // Cows never eat more dry feed than they were given, or more than went from the trough.
  claim result <= dry_kg and result <= dropped_kg - leftover_kg

  if dropped_kg == 0 { return 0 }
  dry_kg.mul_div_decimal(dropped_kg - leftover_kg, dropped_kg, :half_up)
    else panic("a share of a weight fits")
}

expect dry(1000, 65) == 350 and dry(1000, 0) == 1000 and dry(0.001, 99) == 0
expect eaten(400, 1000, 50) == 380 and eaten(400, 1000, 1000) == 0 and eaten(0, 0, 0) == 0
