import ./units { Kg, Weight }

// Whether `share` is less than a gram from `amount * part / whole`.
pub spec fn is_in_proportion(share: Int, amount: Int, part: Int, whole: Int) -> Bool {
  (share - 1) * whole < amount * part < (share + 1) * whole
}

// Divides `amount` in the proportions of `parts`, to the gram, with nothing lost to rounding.
pub fn split(amount: Weight, parts: [Weight]) -> List<Weight> {
  require parts.sum() > 0
  claim result.size == parts.size and result.sum() == amount
  claim every i in 0..parts.size {
    is_in_proportion(result[i].units, amount.units, parts[i].units, parts.sum().units)
  }

  claim if amount <= parts.sum() {
    every i in 0..parts.size { result[i] <= parts[i] }
  }

  shares = amount.split_by_weights(parts.map(part => part.units)) else panic("a part is positive")
  shares.map(share => Weight.of(share) else panic("no share is negative"))
}

expect split(1, [1, 1, 1]) == [0.334, 0.333, 0.333]
expect split(0.001, [0, 5, 900]) == [0, 0, 0.001]
