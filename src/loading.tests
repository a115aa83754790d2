import time { Date }
import ./units { Kg }
import ./wagon { Totals, Wagon }

fn feed(pile: Name, kg: Weight) -> Feed { Feed { pile, ingredient: pile, kg } }

// A sheet on which some group gets nothing but each source, so that none can pass its ceiling.
fn loose_sheet() -> List<List<Feed>> {
  Source.all.map(source => List.filled(1, feed(source.name, 1)))
}

// Returns what's discarded, and then the corn and the soy that are added, for 1,000 kg of 4 to 1.
fn order_with(aboard: [Feed], tolerance: Limit = 10) -> List<Kg> {
  load = next_load(
    [feed("corn", 4000), feed("soy", 1000)],
    ["urea"],
    1000,
    aboard,
    tolerance,
    loose_sheet(),
  )
  var kgs: List<Kg> = [load.discard_first_kg]
  for added in load.add { kgs.push(added.kg) }
  kgs
}

test "each pile that's aboard counts toward its own weight" {
  expect order_with([]) == [0, 800, 200]
  expect order_with([feed("corn", 30), feed("soy", 70)]) == [0, 770, 130]
  expect order_with([feed("corn", 1600), feed("soy", 400)]) == [0, 0, 0]
}

test "feed that has no place is carried up to the tolerance, and discarded past it" {
  expect order_with([feed("hay", 100)]) == [0, 720, 180]
  expect order_with([feed("hay", 100.001)]) == [100.001, 800, 200]
  expect order_with([feed("soy", 300)]) == [0, 700, 0]
  expect order_with([feed("soy", 301)]) == [301, 800, 200]
  expect order_with([feed("corn", 1000)]) == [1000, 800, 200]
}

test "under a tolerance of 0, a kilogram is carried and no more, and never what's forbidden" {
  expect order_with([feed("hay", 1)], 0) == [0, 799.2, 199.8]
  expect order_with([feed("hay", 1.001)], 0) == [1.001, 800, 200]
  expect order_with([feed("urea", 0.001)], 0) == [0.001, 800, 200]
}

test "a gram of what's forbidden empties the wagon" {
  expect order_with([feed("corn", 50), feed("urea", 0.001)]) == [50.001, 800, 200]
}

test "a ceiling counts all of an ingredient's piles, in a mix of all that's aboard" {
  recipe: List<Feed> = [feed("corn", 990), feed("urea", 10)]
  for (kg, over) in [(Weight(20.1), ""), (20.101, "urea")] {
    other_pile = Feed { pile: "bag", ingredient: "urea", kg }
    aboard = [other_pile, feed("corn", 1980 - kg), feed("urea", 20)]
    expect next_load(recipe, [], 1000, aboard, 100, [recipe]).over_ceiling.join(" ") == over
  }
}

test "each ingredient that's past its ceiling is named once, in order, even if it's forbidden" {
  recipe: List<Feed> = [feed("corn", 1000)]
  aboard = [feed("urea", 0.2), feed("hay", 0.101), feed("soy", 0.1), feed("urea", 0.2)]
  load = next_load(recipe, ["urea"], 1000, aboard, 100, [recipe, []])
  expect load.discard_first_kg == 0.601 and load.over_ceiling.join(" ") == "hay urea"
}

type Amount = Kg where 0 <= it <= 2_000

test "the mix that results is within the tolerance of the recipe" (
  corn: Amount,
  soy: Amount,
  hay: Amount,
) {
  [discarded, more_corn, more_soy] = order_with([
    feed("corn", corn),
    feed("soy", soy),
    feed("hay", hay),
  ]) else panic("the recipe has two piles")
  var mix = [more_corn.units, more_soy.units, 0]
  if discarded == 0 { mix = [mix[0] + corn.units, mix[1] + soy.units, hay.units] }

  // In fifths of a gram, since the recipe is in fifths. The targets are rounded to the gram.
  total = mix.sum()
  lacking = max(4 * total - 5 * mix[0], 0) + max(total - 5 * mix[1], 0)
  expect total >= 1_000_000 and (lacking - 5) * 10 <= 5 * total
}

type Source = corn | grass | soy | urea | hay
type Stock = Kg where 0 < it <= 5_000
type Mix = List<(Source, Stock)> where it.size <= 6

fn grams_of(mix: [Feed], source: Source) -> i128 {
  mix.sum(feed => if feed.pile == source.name { feed.kg.units } else { 0 })
}

// How far `mix` is from the recipe, in grams times the recipe's weight. It has `total` grams once
// it's full, and feed from any pile counts only as far as it's over that pile's exact share.
fn surplus(mix: [Feed], total: Int, recipe: [Feed]) -> i128 {
  recipe_grams = recipe.sum(feed => feed.kg.units)
  Source.all.sum(
    source => max(grams_of(mix, source) * recipe_grams - grams_of(recipe, source) * total, 0)
  )
}

// How much of a mix may have no place, in ten-thousandths of a gram. A kilogram always may.
fn allowed(grams: Int, tolerance: Limit) -> Int { max(grams * tolerance.units, 1_000 * 10_000) }

test "any recipe, batch and tolerance gets a true mix, and wastes no feed that would fit" (
  first: (Source, Stock),
  others: Mix,
  batch_kg: Stock,
  left: Mix,
  tolerance: Limit,
) {
  var by_source = Map.of_pairs(others)
  by_source[first.0] = first.1
  recipe = by_source.map((source, kg) => feed(source.name, kg))
  aboard = left.map(((source, kg)) => feed(source.name, kg))
  load = next_load(recipe, [], batch_kg, aboard, tolerance, loose_sheet())

  // Each of the recipe's targets is rounded to the gram.
  recipe_grams = i128(recipe.sum(feed => feed.kg.units))
  rounding = recipe_grams * recipe.size * 10_000
  mix = if load.discard_first_kg == 0 { aboard + load.add } else { copy load.add }
  total = mix.sum(feed => feed.kg.units)
  expect total >= batch_kg.units
  expect surplus(mix, total, recipe) * 10_000 < recipe_grams * allowed(total, tolerance) + rounding

  if load.discard_first_kg > 0 {
    kept = max(batch_kg, load.discard_first_kg).units
    expect surplus(aboard, kept, recipe) * 10_000
      > recipe_grams * allowed(kept, tolerance) - rounding
    expect surplus(mix, total, recipe) * 10_000 < rounding
  }
}

type DropPercent = Int where 1 <= it <= 100

// Each turn asks for a batch, loads what it's told, and drops some of what's aboard.
test "a robot that only follows one recipe's orders is never told to discard" (
  first: (Source, Stock),
  others: Mix,
  turns: List<(Stock, DropPercent)>,
  tolerance: Limit,
) {
  var by_source = Map.of_pairs(others)
  by_source[first.0] = first.1
  recipe = by_source.map((source, kg) => feed(source.name, kg))

  var mixer = Wagon.restore([], Totals {}) else panic("an empty wagon adds up")
  for (batch_kg, percent) in turns {
    aboard = mixer.lots.map(lot => feed(lot.pile, lot.kg))
    load = next_load(recipe, [], batch_kg, aboard, tolerance, [recipe])
    expect load.discard_first_kg == 0

    for added in load.add.filter(added => added.kg > 0) {
      mixer.load(added.pile, Date { year: 2027, month: 3, day: 1 }, added.kg)
    }

    _ = mixer.unload(:drop, Kg.units((mixer.aboard().units * percent).ceil_div(100)))
  }
}
