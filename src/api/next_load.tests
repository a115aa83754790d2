// What the robot is told to discard, add and drop.
import json { Json }
import keys
import random { Rng }
import server/scenarios
import ../barn {
  Limits, add_group, admin, change_over, discard, drop, exact_ration, fields, forbid, issue, kg_at,
  load, load_as_ordered, march, mark_empty, next_load, open_pile, ration, report, set_ration, today,
  tomorrow,
}
import ../main { with_server }
import ../scenes { change_ration, with_barn, with_milkers }
import ../units { Kg }

with scenarios, Keys, keys.KeyChecks = barn.test_keys()

test "the next load is the rest of the day's feed, less what's aboard" {
  with_barn(() => {
    expect next_load("milkers").text_at("code") == "no_sheet"
    _ = issue(today)
    columns = "due_kg drop_kg load.carried_kg load.add.0.kg load.add.1.kg"
    expect fields(next_load("milkers", "?max_kg=2100"), columns)
      == "3500.000 2100.000 0.000 1800.000 300.000"

    report([load(today, "north", 1800), load(today, "soy-bin", 300), drop(today, "milkers", 2030)])
    expect fields(next_load("milkers"), columns) == "1470.000 1470.000 70.000 1200.000 200.000"

    report([load(today, "north", 1250), load(today, "soy-bin", 200), drop(today, "milkers", 1500)])
    expect next_load("milkers").body == `{"due_kg":0.000,"drop_kg":0.000,"load":null}`
  })
}

test "a mix that was loaded as ordered isn't thrown out between drops, even under a limit of 0" {
  with_barn(() => {
    _ = open_pile("barn", "hay", 10_000, 13)
    lines: List<(Str, Int)> = [("barn", 3), ("north", 12), ("soy-bin", 4)]
    _ = set_ration("milkers", today, ration(lines, daily_limit: 0))
    _ = issue(today)
    load_as_ordered(next_load("milkers"))
    for _ in 0..10 {
      report([drop(today, "milkers", 200)])
      expect next_load("milkers").json_at("load.discard_first_kg") == "0.000"
    }
  })
}

test "the wagon is emptied before a group to which some of its mix is forbidden" {
  with_barn(() => {
    _ = issue(today)
    report([load(today, "north", 60), load(today, "soy-bin", 10), drop(today, "milkers", 63)])
    expect fields(next_load("heifers"), "discard_first_kg carried_kg add", "load.")
      == `7.000 0.000 [{"pile":"north","ingredient":"corn","kg":250.000}]`

    forbid("heifers", ["corn"])
    expect next_load("heifers").json_at("load") == "null"
  })
}

// Today's sheet has 3,000 kg of corn and 3 kg of urea for the milkers.
fn with_urea_barn(scene: fn()) {
  with_milkers([("north", 12), ("urea", 0.03)], limits: Limits { daily: 10 }, () => {
    expect fields(issue(today), "0.kg 1.kg", "groups.0.lines.") == "3000.000 3.000"
    scene()
  })
}

// Empties the wagon, and loads just this.
fn leave_aboard(aboard: [(Str, Kg)]) {
  left_kg = kg_at(admin().get("/wagon"), "aboard_kg")
  if left_kg > 0 { report([discard(today, left_kg)]) }
  report(aboard.map(((pile, kg)) => load(today, pile, kg)))
}

// Returns what the group's next load discards, carries and adds, and the ingredients that it names.
fn load_with(aboard: [(Str, Kg)], group: Str) -> Text {
  leave_aboard(aboard)
  order = next_load(group)
  added = List.filled_by(order.int_at("load.add.size"), i => "add.{i}.kg")
  fields(order, "discard_first_kg carried_kg {added.join(" ")} over_ceiling", "load.")
}

test "urea that's aboard is discarded once it's past twice its share" {
  with_urea_barn(() => {
    expect load_with([("urea", 300)], "milkers") == `300.000 0.000 3000.000 3.000 ["urea"]`
    expect load_with([("urea", 6.101)], "milkers") == `6.101 0.000 3000.000 3.000 ["urea"]`
    expect load_with([("urea", 6.1)], "milkers") == "0.000 6.100 2996.900 0.000 []"
  })
}

test "an ingredient's ceiling comes from whichever group gets it, and is 0 if none does" {
  with_urea_barn(() => {
    add_group("heifers", 20, exact_ration([("north", 12)], Limits { daily: 10 }))
    expect load_with([("north", 100), ("urea", 0.1)], "heifers") == "0.000 100.100 499.900 []"
    expect load_with([("north", 100), ("urea", 2)], "heifers") == `102.000 0.000 600.000 ["urea"]`
    expect load_with([("north", 100), ("soy", 0.5)], "heifers") == `100.500 0.000 600.000 ["soy"]`
  })
}

data RecipeLine { ingredient: Text, kg: Kg }

data Recipe { group: Text, total_kg: Kg, lines: List<RecipeLine> }

data Recipes is Json { groups: List<Recipe> }

// The most of the ingredient that a mix may carry, going only by the sheet that the workers see.
fn most_carried(shown: Recipes, ingredient: Str, mix_kg: Kg) -> Kg {
  ceilings = shown.groups.filter(recipe => recipe.total_kg > 0).map(recipe => {
    kg = recipe.lines.filter(line => line.ingredient == ingredient).sum(line => line.kg)
    2 * kg.units * mix_kg.units / recipe.total_kg.units
  })

  Kg.units((ceilings.max() else 0) + 100)
}

const mixed_ingredients: List<Text> = ["corn", "soy", "urea"]

// Each ingredient has two piles. Each group has a ban, and another ration tomorrow.
fn draw_mixed_barn(edit rng: Rng) {
  piles = mixed_ingredients.flat_map(ingredient => ["{ingredient}-1", "{ingredient}-2"])
  for pile in piles {
    _ = open_pile(pile, pile.cut('-').0, 100_000, rng.between(0, 70))
  }

  for group in ["dry", "heifers", "milkers"] {
    rations = List.filled_by(2, _ => {
      lines = rng.sample(piles, rng.between(1, 5)).map(
        pile => (
          pile[..],
          Kg.units(rng.between(1, if pile.starts_with("corn") { 12_000 } else { 300 })),
        )
      )
      exact_ration(lines, Limits { daily: [0, 10, 100][rng.below(3)], leftover_target: 4 })
    })

    add_group(group, rng.between(1, 100), rations[0])
    _ = set_ration(group, tomorrow, rations[1])
    forbid(group, [mixed_ingredients[rng.below(3)]])
  }
}

// The wagon holds one ingredient at or just past its ceiling, and often some of another.
test "no load carries an ingredient that's past its ceiling" (seed: u64) {
  set_time_limit(5m)
  var rng = random.new(seed)
  with_server(() => {
    draw_mixed_barn(edit rng)
    _ = issue(tomorrow)
    shown = json.decode<Recipes>(issue(today).body)
    for recipe in shown.groups.filter(recipe => recipe.total_kg > 0) {
      for ingredient in mixed_ingredients {
        drop_kg = min(recipe.total_kg, Kg.units(rng.between(1, 2_000_000)))
        kg = most_carried(shown, ingredient, drop_kg) + Kg.units(rng.below(2))
        var lots: List<(Text, Kg)> = [("{ingredient}-1", kg - 0.05), ("{ingredient}-2", 0.05)]
        if rng.chance(0.5) {
          lots.push(("{mixed_ingredients[rng.below(3)]}-1", Kg.units(rng.between(1, 900_000))))
        }

        leave_aboard(lots.map(((pile, lot_kg)) => (pile[..], lot_kg)))
        mix_kg = max(drop_kg, lots.sum(lot => lot.1))
        over = mixed_ingredients.filter(name => {
          lots.filter(lot => lot.0.starts_with(name)).sum(lot => lot.1)
            > most_carried(shown, name, mix_kg)
        })

        order = next_load(recipe.group, "?max_kg={drop_kg}")
        if not over.is_empty() { expect kg_at(order, "load.carried_kg") == 0 }
        expect order.json_at("load.over_ceiling") == json.encode(over)
      }
    }
  })
}

test "feed aboard counts toward its own pile, or else its first successor in the recipe" {
  with_milkers([("south", 6), ("west", 6)], () => {
    expect issue(today).status() == 200
    expect load_with([("north", 500)], "milkers") == "500.000 0.000 2000.000 1200.000 []"
    _ = change_over("north", "south", march(8), 4)
    _ = change_over("south", "west", march(8), 4)
    for pile in ["north", "south"] {
      expect load_with([(pile, 500)], "milkers") == "0.000 500.000 1500.000 1200.000 []"
    }

    _ = mark_empty("south")
    expect load_with([("north", 500), ("south", 100)], "milkers") == "0.000 600.000 1800.000 []"

    // It has a place only up to the successor's share.
    change_ration(today, [("west", 6), ("soy", 12)])
    expect load_with([("north", 1321)], "milkers") == "1321.000 0.000 1200.000 1200.000 []"
  })
}
