// What may go into the wagon for a group.
import json { Json }
import sql { Row }
import ./dry_matter { whole }
import ./shares
import ./succession { Successions }
import ./units { Limit, Name, Weight }

// Each drop rounds every lot to the gram, so a true mix drifts, by some 700 grams after 500 drops
// of 40 piles. That's no reason to throw it out, however tight the tolerance.
const rounding_kg: Weight = 1

// How far an ingredient may be past its ceiling, so that a trace of one doesn't empty the wagon.
const trace_kg: Weight = 0.1

pub data Feed is Json, Row { pile: Name, ingredient: Name, kg: Weight }

pub fn has_forbidden(mix: [Feed], forbidden: [Name]) -> Bool {
  claim result == any feed in mix { feed.kg > 0 and forbidden.has(feed.ingredient) }

  mix.any(feed => feed.kg > 0 and forbidden.has(feed.ingredient))
}

// Returns the ingredients aboard that are past their ceiling in a mix of `mix_kg`. That's twice the
// largest share that one has in any of the sheet's recipes.
fn past_ceiling(aboard: [Feed], mix_kg: Weight, sheet: [List<Feed>]) -> List<Name> {
  claim result.is_sorted()
  claim every name in result { is_past_ceiling(name, aboard, mix_kg.units, sheet) }
  claim every feed in aboard {
    result.has(feed.ingredient) == is_past_ceiling(feed.ingredient, aboard, mix_kg.units, sheet)
  }

  ingredients = Set.of(aboard.map(feed => feed.ingredient)).keys()
  ingredients.filter(name => is_too_much(name, aboard, mix_kg, sheet)).sorted()
}

fn is_too_much(ingredient: Name, aboard: [Feed], mix_kg: Weight, sheet: [List<Feed>]) -> Bool {
  claim result == is_past_ceiling(ingredient, aboard, mix_kg.units, sheet)

  excess_kg = kg_of(aboard, ingredient) - trace_kg
  excess_kg > 0 and sheet.all(recipe => {
    kg = kg_of(recipe, ingredient)
    kg == 0
      or i128(excess_kg.units) * recipe.sum(feed => feed.kg).units
        > 2 * i128(kg.units) * mix_kg.units
  })
}

fn kg_of(mix: [Feed], ingredient: Name) -> Weight {
  claim result.units == grams_in(mix, ingredient)

  mix.sum(feed => if feed.ingredient == ingredient { feed.kg } else { 0 })
}

// Returns what's aboard, with each feed under the pile that it counts toward. That's its own, or
// else the first of its successors that's in the recipe.
pub fn count_toward(recipe: [Feed], aboard: [Feed], successions: Successions) -> List<Feed> {
  claim result.size == aboard.size
    and every i in 0..aboard.size { result[i] == Feed { ..aboard[i], pile: result[i].pile } }

  piles = recipe.map(feed => feed.pile)
  aboard.map(feed => Feed { ..feed, pile: succession.stands_in_for(feed.pile, piles, successions) })
}

pub data NextLoad is Json {
  discard_first_kg: Weight,  // Nothing, or all that's aboard.
  carried_kg: Weight,
  add: List<Feed>,
  over_ceiling: List<Name>,  // Ingredients that there's too much of aboard.
}

// Plans a mix of at least `batch_kg` in the proportions of `recipe`, counting what's aboard toward
// it. That's thrown out if it's forbidden, if an ingredient is past its ceiling, or if it would put
// the mix off by more than `tolerance` and by more than a kilogram. `sheet` has every group's
// recipe for the day.
pub fn next_load(
  recipe: [Feed],
  forbidden: [Name],
  batch_kg: Weight,
  aboard: [Feed],
  tolerance: Limit,
  sheet: [List<Feed>],
) -> NextLoad {
  proved require every feed in recipe { not forbidden.has(feed.ingredient) }
  require recipe.sum(feed => feed.kg) > 0 and has_distinct_piles(recipe)

  // Nothing that's forbidden is added, or is still in the wagon when the group is fed.
  claim not has_forbidden(result.add, forbidden)
  claim if has_forbidden(aboard, forbidden) { result.carried_kg == 0 }

  spec all_aboard = aboard.sum(feed => feed.kg)
  claim result.discard_first_kg + result.carried_kg == all_aboard
  claim result.carried_kg == 0 or result.discard_first_kg == 0

  // The wagon is filled to the batch's weight, and no further.
  claim result.carried_kg + result.add.sum(feed => feed.kg) == max(batch_kg, result.carried_kg)

  // Only the recipe's piles are added. An empty wagon gets each one's share, to the gram.
  claim result.add.size == recipe.size
    and every i in 0..recipe.size { result.add[i] == Feed { ..recipe[i], kg: result.add[i].kg } }

  claim if result.carried_kg == 0 {
    every i in 0..recipe.size { is_share(result.add[i].kg, batch_kg, recipe, i) }
  }

  // No load carries an ingredient that's past its ceiling, and just those are named.
  spec mix_kg = max(batch_kg, all_aboard)
  claim every feed in aboard {
    if is_past_ceiling(feed.ingredient, aboard, mix_kg.units, sheet) {
      result.carried_kg == 0 and result.over_ceiling.has(feed.ingredient)
    }
  }

  claim every name in result.over_ceiling { is_past_ceiling(name, aboard, mix_kg.units, sheet) }

  // Other feed is thrown out just when more than the tolerance, and a kilogram, has no place.
  spec targets = targets_for(recipe, mix_kg)
  claim if not has_forbidden(aboard, forbidden) and result.over_ceiling.is_empty() {
    result.carried_kg == if fits(recipe, targets, aboard, tolerance) { all_aboard } else { 0 }
  }

  claim if result.carried_kg > 0 {
    is_topped_up(recipe, targets, aboard, result.add.map(feed => feed.kg))
  }

  // Whatever was carried, the piles together lack no more than the tolerance, or a kilogram.
  claim if result.carried_kg > 0 {
    still_lacking(recipe, targets, aboard, result.add.map(feed => feed.kg)) * 10_000
      <= max(mix_kg.units * tolerance.units, 1_000 * 10_000)
  }

  aboard_kg = aboard.sum(feed => feed.kg)
  over_ceiling = past_ceiling(aboard, max(batch_kg, aboard_kg), sheet)
  if aboard_kg > 0
      and not has_forbidden(aboard, forbidden)
      and over_ceiling.is_empty()
      and top_up(recipe, batch_kg, aboard, tolerance) is some(kgs) {
    return NextLoad {
      discard_first_kg: 0,
      carried_kg: aboard_kg,
      add: with_weights(recipe, kgs),
      over_ceiling,
    }
  }

  kgs = targets_for(recipe, batch_kg)
  NextLoad {
    discard_first_kg: aboard_kg,
    carried_kg: 0,
    add: with_weights(recipe, kgs),
    over_ceiling,
  }
}

fn has_distinct_piles(recipe: [Feed]) -> Bool {
  every i in 0..recipe.size {
    every j in 0..i { recipe[i].pile != recipe[j].pile }
  }
}

// Returns each pile's weight in a true mix of `mix_kg`.
fn targets_for(recipe: [Feed], mix_kg: Weight) -> List<Weight> {
  require recipe.sum(feed => feed.kg) > 0
  claim result.size == recipe.size and result.sum() == mix_kg
  claim every i in 0..recipe.size { is_share(result[i], mix_kg, recipe, i) }

  shares.split(mix_kg, recipe.map(feed => feed.kg))
}

// Returns what to add of each of the recipe's piles, or none if too much of what's aboard has no
// place in the recipe. What has no place takes the room of the rest, in proportion.
fn top_up(recipe: [Feed], batch_kg: Weight, aboard: [Feed], tolerance: Limit) -> List<Weight>? {
  require recipe.sum(feed => feed.kg) > 0
  proved require has_distinct_piles(recipe)
  spec wanted = targets_for(recipe, max(batch_kg, aboard.sum(feed => feed.kg)))
  claim (result is not none) == fits(recipe, wanted, aboard, tolerance)
  claim if result is some(kgs) { is_topped_up(recipe, wanted, aboard, kgs) }
  claim if result is some(kgs) {
    still_lacking(recipe, wanted, aboard, kgs) == misplaced(recipe, wanted, aboard)
  }

  claim if result is some(kgs) {
    kgs.size == recipe.size and kgs.sum() == max(batch_kg - aboard.sum(feed => feed.kg), 0)
  }

  aboard_kg = aboard.sum(feed => feed.kg)
  mix_kg = max(batch_kg, aboard_kg)
  targets = targets_for(recipe, mix_kg)
  missing = List.filled_by(recipe.size, i => shortfall(targets[i], recipe[i].pile, aboard))

  room_kg = mix_kg - aboard_kg
  misplaced_kg = missing.sum() - room_kg
  proof lack_covers_room(recipe, targets, aboard)
  prove every i in 0..recipe.size { missing[i].units == lack(recipe, targets, aboard, i) }
  prove missing.sum().units == all_lacking(recipe, targets, aboard)
  if misplaced_kg > rounding_kg and misplaced_kg.units * whole > mix_kg.units * tolerance.units {
    return none
  }

  if room_kg == 0 { return List.filled(recipe.size, Weight(0)) }
  shares.split(room_kg, missing)
}

fn shortfall(target: Weight, pile: Name, aboard: [Feed]) -> Weight {
  claim result.units == max(target.units - held(aboard, pile), 0)

  max(target - aboard.sum(feed => if feed.pile == pile { feed.kg } else { 0 }), 0)
}

fn with_weights(recipe: [Feed], kgs: [Weight]) -> List<Feed> {
  require kgs.size == recipe.size
  claim result.size == recipe.size and result.sum(feed => feed.kg) == kgs.sum()
  claim every i in 0..recipe.size { result[i] == Feed { ..recipe[i], kg: kgs[i] } }

  var feeds = List<Feed>()
  for i, feed in recipe { feeds.push(Feed { ..feed, kg: kgs[i] }) }
  feeds
}

// ## Terms for the claims
// An amount that's an Int is in grams.

spec fn is_share(kg: Weight, mix_kg: Weight, recipe: [Feed], i: Int) -> Bool {
  shares.is_in_proportion(
    kg.units,
    mix_kg.units,
    recipe[i].kg.units,
    recipe.sum(feed => feed.kg).units,
  )
}

spec fn grams_in(mix: [Feed], ingredient: Name) -> Int {
  mix.sum(feed => if feed.ingredient == ingredient { feed.kg.units } else { 0 })
}

// Whether it's more than 100 g past twice its share of the mix, in every recipe that has any.
pub spec fn is_past_ceiling(
  ingredient: Name,
  aboard: [Feed],
  mix: Int,
  sheet: [List<Feed>],
) -> Bool {
  excess = grams_in(aboard, ingredient) - 100
  excess > 0 and every recipe in sheet {
    grams_in(recipe, ingredient) == 0
      or excess * recipe.sum(feed => feed.kg).units > 2 * grams_in(recipe, ingredient) * mix
  }
}

spec fn held(aboard: [Feed], pile: Name) -> Int {
  aboard.sum(feed => if feed.pile == pile { feed.kg.units } else { 0 })
}

spec fn lack(recipe: [Feed], targets: [Weight], aboard: [Feed], i: Int) -> Int {
  max(targets[i].units - held(aboard, recipe[i].pile), 0)
}

spec fn all_lacking(recipe: [Feed], targets: [Weight], aboard: [Feed]) -> Int {
  range_list(0, recipe.size).sum(i => lack(recipe, targets, aboard, i))
}

// Feed has a place if it's from one of the recipe's piles, up to that pile's target.
spec fn misplaced(recipe: [Feed], targets: [Weight], aboard: [Feed]) -> Int {
  aboard.sum(feed => feed.kg).units
    - range_list(0, recipe.size).sum(i => min(held(aboard, recipe[i].pile), targets[i].units))
}

spec fn fits(recipe: [Feed], targets: [Weight], aboard: [Feed], tolerance: Limit) -> Bool {
  misplaced(recipe, targets, aboard) * 10_000 <= targets.sum().units * tolerance.units
    or misplaced(recipe, targets, aboard) <= 1_000
}

// No pile is taken past its target, and the room is shared in proportion to what each one lacks.
spec fn is_topped_up(recipe: [Feed], targets: [Weight], aboard: [Feed], kgs: [Weight]) -> Bool {
  all_lack = all_lacking(recipe, targets, aboard)
  every i in 0..recipe.size {
    kgs[i].units <= lack(recipe, targets, aboard, i)
      and (all_lack == 0
        or shares.is_in_proportion(
          kgs[i].units,
          kgs.sum().units,
          lack(recipe, targets, aboard, i),
          all_lack,
        ))
  }
}

spec fn still_lacking(recipe: [Feed], targets: [Weight], aboard: [Feed], kgs: [Weight]) -> Int {
  range_list(0, recipe.size).sum(i => max(lack(recipe, targets, aboard, i) - kgs[i].units, 0))
}

// No feed is counted toward two piles.
proof fn held_once(recipe: [Feed], aboard: [Feed]) {
  require every i in 0..recipe.size {
    every j in 0..i { recipe[i].pile != recipe[j].pile }
  }

  claim range_list(0, recipe.size).sum(i => held(aboard, recipe[i].pile))
    == aboard.sum(feed => if recipe.any(wanted => wanted.pile == feed.pile) {
      feed.kg.units
    } else {
      0
    })

  if recipe.size > 0 { held_once(recipe[..recipe.size - 1], aboard) }
}

// The piles lack all the room that's left, and as much again as is misplaced.
proof fn lack_covers_room(recipe: [Feed], targets: [Weight], aboard: [Feed]) {
  require targets.size == recipe.size
  require every i in 0..recipe.size {
    every j in 0..i { recipe[i].pile != recipe[j].pile }
  }

  claim misplaced(recipe, targets, aboard) >= 0
  claim all_lacking(recipe, targets, aboard)
    == targets.sum().units - aboard.sum(feed => feed.kg).units + misplaced(recipe, targets, aboard)

  held_once(recipe, aboard)
  prove range_list(0, recipe.size).sum(i => held(aboard, recipe[i].pile))
    <= aboard.sum(feed => feed.kg).units
  prove range_list(0, recipe.size).sum(i => min(held(aboard, recipe[i].pile), targets[i].units))
    <= range_list(0, recipe.size).sum(i => held(aboard, recipe[i].pile))
  prove targets.sum().units == range_list(0, recipe.size).sum(i => targets[i].units)
}
