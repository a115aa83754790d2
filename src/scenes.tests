// The barns that tests start from, and helpers for their milkers.
import server/scenarios { Reply }
import ./barn {
  Limits, add_group, admin, change_over, count_cows, drop, exact_ration, fields, forbid, issue,
  kg_at, leave, load, march, open_pile, pass_days, ration, report, set_ration, today, tomorrow,
  weights,
}
import ./main { with_server }
import ./units { Kg }

// ## A barn with heifers and milkers

// A sheet starts with 3,000 kg from north and 500 kg from soy-bin for the 100 milkers, and 250 kg
// from north for the 10 heifers, to whom soy is forbidden.
pub fn with_barn(scene: fn()) {
  with_server(() => {
    expect open_pile("north", "corn", 100_000, 60).status() == 201
    expect open_pile("soy-bin", "soy", 10_000, 20).status() == 201
    for group in ["milkers", "heifers"] {
      expect admin().put("/groups/{group}", "").status() == 204
    }

    count_cows("milkers", "2027-02-01", 100)
    count_cows("heifers", "2027-02-01", 10)
    expect set_ration("milkers", "2027-02-01", ration([("north", 12), ("soy-bin", 4)])).status()
      == 204
    expect set_ration("heifers", "2027-02-01", ration([("north", 10)])).status() == 204
    forbid("heifers", ["soy"])
    scene()
  })
}

// Groups are listed by name, so the heifers are the first and the milkers the second.
pub fn milkers_weights(reply: Reply) -> Text { fields(reply, "0.kg 1.kg", "groups.1.lines.") }

// ## The owner's barn

// The owner's barn has three piles of corn, two bins of soy and one of urea.
pub fn with_piles(pile_kg: Int = 900_000, scene: fn()) {
  with_server(() => {
    for (pile, ingredient, moisture) in [
      ("north", "corn", 60),
      ("south", "corn", 70),
      ("west", "corn", 50),
      ("soy", "soy", 0),
      ("soy-2", "soy", 0),
      ("urea", "urea", 0),
    ] {
      expect open_pile(pile, ingredient, pile_kg, moisture).status() == 201
    }

    scene()
  })
}

// The owner's barn with one group, and no sheet yet.
pub fn with_milkers(
  lines: [(Str, Kg)],
  cows: Int = 100,
  limits: Limits = Limits {},
  pile_kg: Int = 900_000,
  scene: fn(),
) {
  with_piles(pile_kg, () => {
    add_group("milkers", cows, exact_ration(lines, limits))
    scene()
  })
}

pub fn change_ration(day: Str, lines: [(Str, Kg)], limits: Limits = Limits {}) {
  expect set_ration("milkers", day, exact_ration(lines, limits)).status() == 204
}

// Issues that day's sheet, and gives the milkers all of it. With `eats_kg`, the rest is entered as
// their leftovers.
pub fn feed_milkers(day: Str, eats_kg: Kg? = none) {
  issued = issue(day)
  loads = List.filled_by(issued.int_at("groups.0.lines.size"), i => {
    load(day, issued.text_at("groups.0.lines.{i}.pile"), kg_at(issued, "groups.0.lines.{i}.kg"))
  })

  total_kg = kg_at(issued, "groups.0.total_kg")
  report(loads + [drop(day, "milkers", total_kg)])
  if eats_kg is some(kg) {
    expect leave("milkers", day, max(total_kg - kg, 0)).status() == 204
  }
}

pub fn appetite_and_total(reply: Reply) -> Text {
  fields(reply, "appetite_percent total_kg", "groups.0.")
}

// Issues that day's sheet, and returns the milkers' appetite, baselines and weights.
pub fn outcome(day: Str) -> Text {
  issued = issue(day)
  appetite = issued.json_at("groups.0.appetite_percent")
  "{appetite}: from {weights(issued, column: "baseline_kg")} to {weights(issued)}"
}

pub fn due_on(day: Str) -> Text {
  admin().get("/sheets/{day}/next-load/milkers").json_at("due_kg")
}

pub fn intake_on(day: Str, column: Str) -> Text {
  weights(admin().get("/groups/milkers/intake/{day}"), "lines", column)
}

// ## The owner's barn, further on

// The milkers have 3,000 kg from north and 300 kg of soy on today's sheet. Each pile has 90,000 kg.
pub fn with_north_and_soy(scene: fn()) {
  with_milkers([("north", 12), ("soy", 3)], pile_kg: 90_000, () => {
    expect issue(today).status() == 200
    scene()
  })
}

// It's the second of the four days in which north changes over to south.
pub fn with_second_day(scene: fn()) {
  with_north_and_soy(() => {
    _ = change_over("north", "south", tomorrow, 4)
    _ = issue(tomorrow)
    pass_days(2)
    scene()
  })
}

// North is to change over next week, and the milkers have had half of today's feed.
pub fn with_half_fed_milkers(scene: fn()) {
  with_north_and_soy(() => {
    _ = change_over("north", "south", march(8), 4)
    _ = issue(tomorrow)
    report([load(today, "north", 1500), load(today, "soy", 150), drop(today, "milkers", 1650)])
    scene()
  })
}

// The 100 milkers have had 20 kg of corn each for six days, and it's now the seventh of March.
pub fn with_settled_cows(eats_kg: Kg, settled: Str, scene: fn()) {
  with_milkers([("north", 20)], limits: Limits { leftover_target: 4 }, () => {
    for day in 1..=6 {
      feed_milkers(march(day), eats_kg)
      pass_days(1)
    }

    expect appetite_and_total(issue(march(7))) == settled
    scene()
  })
}

// Gives those cows a new ration from that day, and issues its sheet.
pub fn change_corn(day: Str, dry_kg: Kg) -> Reply {
  change_ration(day, [("north", dry_kg)], Limits { leftover_target: 4 })
  issue(day)
}

pub const urea_groups: List<Text> = ["first", "second", "third"]

// The three groups have no cows and no ration.
pub fn with_urea_groups(scene: fn()) {
  with_milkers([("north", 12)], () => {
    for group in urea_groups { expect admin().put("/groups/{group}", "").status() == 204 }
    scene()
  })
}
