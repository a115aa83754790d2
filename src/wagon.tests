import time { Date }

const monday: Day = Date { year: 2027, month: 3, day: 1 }
const tuesday: Day = Date { year: 2027, month: 3, day: 2 }

fn weights(lots: [Lot]) -> List<Kg> { lots.map(lot => lot.kg) }

test "what stays aboard goes into the next load as the mix that it was" {
  var wagon = Wagon {}
  wagon.load("corn", monday, 750)
  wagon.load("soy", monday, 250)
  expect weights(wagon.unload(:drop, 900)) == [675, 225]

  wagon.load("corn", tuesday, 400)
  expect weights(wagon.unload(:drop, 250)) == [37.5, 12.5, 200]
  expect weights(wagon.unload(:discard, 250)) == [37.5, 12.5, 200]
  expect wagon.totals == Totals { loaded_kg: 1400, dropped_kg: 1150, discarded_kg: 250 }
  expect wagon.unload(:drop, 0.001) fails NotEnoughAboard { aboard_kg: 0 }
}

test "the last grams of an old load don't stay aboard forever" {
  var wagon = Wagon {}
  wagon.load("urea", monday, 10)
  for _ in 0..5 {
    wagon.load("corn", tuesday, 1000)
    _ = wagon.unload(:drop, 950)
  }

  expect wagon.lots[0].kg == 0
}

test "stored rows that don't add up aren't a wagon" {
  lots: List<Lot> = [Lot { pile: "corn", loaded_on: monday, kg: 5 }]
  expect Wagon.restore(lots, Totals { loaded_kg: 8, dropped_kg: 3 }) is not none
  expect Wagon.restore(lots, Totals { loaded_kg: 8, dropped_kg: 2 }) is none
}
