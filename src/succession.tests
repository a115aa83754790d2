import time { Date }

fn march(day: Int) -> Day { Date.of(2027, 3, day) else panic("it's in March") }

fn from_the_fifth(to: Name, days: Days) -> Changeover {
  Changeover { to, first_day: march(5), days, empty: false }
}

// Each amount is in grams.
fn split_on(day: Int, lines: [(Name, Int)], successions: Successions) -> Text {
  parts = lines.map(((pile, grams)) => Part { pile, dry_kg_per_cow: Weight.units(grams) })
  split(parts, successions, march(day))
    .map(part => "{part.pile} {part.dry_kg_per_cow.units}")
    .join(", ")
}

test "the next pile's part is rounded down, and a part of 0 gets no line" {
  successions: Successions = Map.of_pairs([("a", from_the_fifth("b", 3))])
  expect [4, 5, 6, 7, 31].map(day => split_on(day, [("a", 2)], successions))
    == ["a 2", "a 2", "a 1, b 1", "b 2", "b 2"]
}

test "each part is split again by itself, before the parts are added up" {
  successions: Successions =
    Map.of_pairs([("a", from_the_fifth("b", 1)), ("b", from_the_fifth("c", 2))])
  expect split_on(5, [("a", 3), ("b", 3)], successions) == "b 4, c 2"
  expect successors("a", successions).join(" ") == "b c" and successors("c", successions).is_empty()
}

test "drops are rescaled to the nearest gram, and not at all by a total of 0" {
  expect rescale_drops(1, 3, 1) == 0.333 and rescale_drops(2, 3, 1) == 0.667
  expect rescale_drops(5, 0, 10) == 5 and rescale_drops(5, 10, 0) == 5
}
