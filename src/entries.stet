// Works out one group's sheet for a day, from the facts that sheets.stet has read.
import sql { Row }
import ./adjustment { Appetite, Limits, Meal, Need, Portion }
import ./baselines { AppetiteScale, LastPortion, unscaled }
import ./succession { Part, SplitRation }
import ./units { Cows, Day, Limit, Moisture, Name, Percent, Step }

// One group's sheet for a day, apart from its portions.
pub data Entry is Row {
  group_name: Name,
  day: Day,
  cows: Cows,
  appetite_percent: Appetite,
  daily_limit_percent: Limit,
  scale: AppetiteScale,      // It's kept so that the database can check the baselines.
  ration_piles: List<Name>,  // As written, before any split. An older build's sheet has none.
}

// The ration that the entry was worked out with. The dated one may have been replaced since.
pub fn Entry.ration(self, portions: [Portion]) -> SplitRation {
  parts = portions.map(portion => Part {
    pile: portion.need.pile,
    dry_kg_per_cow: portion.need.ration_dry_kg.div(@cows, :floor),
  })

  SplitRation { written_piles: @ration_piles, parts }
}

// The group's last sheet, with its piles' tests for that day as they now stand.
pub data LastSheet { entry: Entry, portions: List<Portion>, tests: Map<Name, Moisture> }

// The group's latest meal, and the ration that it was measured against.
pub data LastMeal { meal: Meal, ration: SplitRation }

pub data Facts {
  group: Name,
  day: Day,
  cows: Cows,
  ration: SplitRation,
  limits: Limits,
  forbidden_piles: List<Name>,
  last_sheet: LastSheet?,
  last_meal: LastMeal?,
  moistures: Map<Name, Moisture>,  // Of the ration's piles, on the day.
  steps: Map<Name, Step>,          // Of those that have one.
  ingredients: Map<Name, Name>,    // Of those piles and the last sheet's.
}

pub fn work_out(facts: Facts) -> (Entry, List<Portion>) {
  (appetite, scale) = facts.appetite_and_scale()
  entry = Entry {
    group_name: facts.group,
    day: facts.day,
    cows: facts.cows,
    appetite_percent: appetite,
    daily_limit_percent: facts.limits.daily_limit_percent,
    scale,
    ration_piles: facts.ration.written_piles,
  }

  (entry, facts.portions(appetite, scale))
}

// ## Appetite

fn Facts.appetite_and_scale(self) -> (Appetite, AppetiteScale) {
  meal = @last_meal.map(last => Meal {
    ..last.meal,
    percent_of_ration: @restate(last.meal.percent_of_ration, last.ration),
  })

  last = @last_sheet else return (adjustment.next_appetite(100, meal, @limits), unscaled)
  from = last.entry.appetite_percent
  to: Appetite = @restate(from, last.entry.ration(last.portions))

  // Under a limit of 0 the weights didn't follow the appetite, so there's nothing to scale back.
  scale = if last.entry.daily_limit_percent > 0 { AppetiteScale { from, to } } else { unscaled }
  (adjustment.next_appetite(to, meal, @limits), scale)
}

// Turns a percentage of an earlier ration into one of this day's. An appetite only scales the feed
// that's allowed. Both totals leave out the same piles, so lifting a ban isn't a change of ration.
fn Facts.restate(self, percent: Percent, earlier: SplitRation) -> Percent {
  adjustment.restate(
    percent,
    earlier.dry_per_cow(without: @forbidden_piles),
    @ration.dry_per_cow(without: @forbidden_piles),
  )
}

// ## Weights

fn Facts.portions(self, appetite: Appetite, scale: AppetiteScale) -> List<Portion> {
  last_by_ingredient = @last_portions().group_by(before => @ingredients[before.portion.need.pile])
  @ration.parts.map(part => {
    need = Need {
      pile: part.pile,
      ration_dry_kg: part.dry_kg_per_cow * @cows,
      moisture_percent: @moistures[part.pile],
      step_kg: @steps.get(part.pile),
    }

    last = last_by_ingredient.get(@ingredients[part.pile]) else []
    adjustment.next_portion(need, last, appetite, @limits, scale)
  })
}

fn Facts.last_portions(self) -> List<LastPortion> {
  last = @last_sheet else return []
  last.portions.map(portion => LastPortion {
    portion,
    tested_percent: last.tests[portion.need.pile],
  })
}
