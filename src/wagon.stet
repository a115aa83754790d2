// The mixing wagon. What's aboard is taken to be evenly mixed.
import json { Json }
import sql { Row }
import ./shares
import ./units { Day, Kg, Name, Weighing, Weight }

// Feed that came from one pile on one day. The wagon keeps the day and not the moisture, so that a
// test that's entered late still reaches feed that was carried over.
pub data Lot is Json, Row { pile: Name, loaded_on: Day, kg: Weight }

// All that has ever gone into the wagon or come out of it.
pub data Totals is Row { loaded_kg: Kg = 0, dropped_kg: Kg = 0, discarded_kg: Kg = 0 }

pub type Wagon { pub readonly lots: List<Lot> = [], pub readonly totals: Totals = Totals {} }
  // Kilograms loaded equal those dropped, discarded and still aboard.
  claim @totals.loaded_kg == @totals.dropped_kg + @totals.discarded_kg + @lots.sum(lot => lot.kg)

pub type Outlet = drop | discard
pub data NotEnoughAboard { aboard_kg: Kg }

// Returns none if the kilograms don't add up.
pub fn Wagon.restore(take lots: List<Lot>, totals: Totals) -> Wagon? {
  aboard = lots.sum(lot => lot.kg)
  if totals.loaded_kg != totals.dropped_kg + totals.discarded_kg + aboard { return none }
  Wagon { lots, totals }
}

pub fn Wagon.aboard(self) -> Kg {
  claim result == @totals.loaded_kg - @totals.dropped_kg - @totals.discarded_kg

  @lots.sum(lot => lot.kg)
}

spec fn kg_of(lots: [Lot], pile: Name, day: Day) -> Kg {
  lots.sum(lot => if lot.pile == pile and lot.loaded_on == day { lot.kg } else { 0 })
}

pub fn Wagon.load(edit self, pile: Name, day: Day, kg: Weighing) {
  claim @totals == Totals { ..old @totals, loaded_kg: old @totals.loaded_kg + kg }

  // What was left aboard is carried into the load, and is still known for what it is.
  claim every source: Name, loaded_on: Day {
    kg_of(@lots, source, loaded_on)
      == kg_of(old @lots, source, loaded_on)
        + if source == pile and loaded_on == day { kg } else { 0 }
  }

  if @lots.find_where(lot => lot.pile == pile and lot.loaded_on == day) is some(at) {
    @lots[at].kg += kg
  } else {
    @lots.push(Lot { pile, loaded_on: day, kg })
  }

  @totals.loaded_kg += kg
}

// Takes `kg` of the mix out, and returns how much of each lot that was. A lot may be left at 0 kg.
pub fn Wagon.unload(edit self, outlet: Outlet, kg: Weighing) -> List<Lot> {
  claim fails == (kg > old @aboard())
  claim if fails { identical(self, old self) }
  claim if succeeds {
    result.sum(lot => lot.kg) == kg
      and @totals == match outlet {
        :drop => Totals { ..old @totals, dropped_kg: old @totals.dropped_kg + kg }
        :discard => Totals { ..old @totals, discarded_kg: old @totals.discarded_kg + kg }
      }
  }

  // No lot gains or loses a gram, and what leaves and what stays are both the mix that was aboard.
  claim if succeeds {
    result.size == @lots.size and @lots.size == (old @lots).size and every i in 0..@lots.size {
      is_divided((old @lots)[i], result[i], @lots[i])
        and shares.is_in_proportion(
          result[i].kg.units,
          kg.units,
          (old @lots)[i].kg.units,
          (old @aboard()).units,
        )
    }
  }

  aboard_kg = @aboard()
  if kg > aboard_kg { fail NotEnoughAboard { aboard_kg } }

  leaving = shares.split(kg, @lots.map(lot => lot.kg))
  var unloaded = List<Lot>()
  for i in 0..@lots.size {
    unloaded.push(Lot { ..@lots[i], kg: leaving[i] })
    @lots[i].kg -= leaving[i]
  }

  match outlet {
    :drop => @totals.dropped_kg += kg
    :discard => @totals.discarded_kg += kg
  }

  unloaded
}

spec fn is_divided(whole: Lot, a: Lot, b: Lot) -> Bool {
  a.pile == whole.pile
    and a.loaded_on == whole.loaded_on
    and b.pile == whole.pile
    and b.loaded_on == whole.loaded_on
    and a.kg + b.kg == whole.kg
}
