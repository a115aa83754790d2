// What a group was given and left on one day, and how much of its ration that was.
import ./adjustment { Meal }
import ./dry_matter
import ./succession { SplitRation, Successions }
import ./units { Cows, Kg, Name, Percent, Weight }

// What was dropped from one pile.
pub data Given { pile: Name, kg: Weight = 0, dry_kg: Weight = 0, was_forbidden: Bool = false }

pub data Feeding {
  cows: Cows,
  given: List<Given>,
  dropped_kg: Weight,    // All that was given.
  leftover_kg: Weight?,  // It's none until the leftovers have been entered.
}

// The leftovers are taken to be the same mix as was dropped.
pub fn Feeding.eaten_of(self, given: Given) -> Weight? {
  dry_matter.eaten(given.dry_kg, @dropped_kg, try @leftover_kg)
}

pub fn Feeding.eaten_dry_kg(self, without: Set<Name> = Set()) -> Weight? {
  if @leftover_kg is none { return none }

  var total: Weight = 0
  for given in @given {
    if not without.has(given.pile) { total += try @eaten_of(given) }
  }

  total
}

// Returns none if the feeding shows nothing of the cows' appetite. The ration's piles that were
// withheld are left out, both of what was asked for and of what was eaten. Feed that was no part of
// the ration was eaten in its place, so that counts even if it's forbidden.
pub fn Feeding.as_meal(
  self,
  ration: SplitRation,
  successions: Successions,
  withheld_piles: [Name],
) -> Meal? {
  if @dropped_kg == 0 { return none }

  left_out = ration.piles_and_successors(successions).intersection(Set.of(withheld_piles))
  asked_kg = ration.dry_per_cow(without: withheld_piles) * @cows
  Meal {
    dropped_kg: @dropped_kg,
    leftover_kg: try @leftover_kg,
    percent_of_ration: try percent_of(@eaten_dry_kg(without: left_out), asked_kg),
  }
}

// Returns none if there's nothing to divide by.
pub fn percent_of(kg: Kg?, base: Kg) -> Percent? {
  Percent.from_ratio((try kg).units * 100, base.units, :half_up)
}
