// How a ration moves from one pile to the next.
import json { Json }
import sql { Row }
import ./dry_matter
import ./units { Day, Name, Weight }

pub type Days = Int where 1 <= it <= 30

pub data Changeover is Json, Row { to: Name, first_day: Day, days: Days, empty: Bool }

// The changeovers that hold on one day, by their old pile. They never go round in a circle.
pub type Successions = Map<Name, Changeover>

// Returns the piles that take over from this one, nearest first.
pub fn successors(pile: Name, successions: Successions) -> List<Name> {
  var found = List<Name>(), last = pile
  while successions.get(last) is some(changeover) {
    found.push(changeover.to)
    last = changeover.to
  }

  found
}

// Returns the piles that change over to any of these, directly or through others.
pub fn predecessors(piles: Set<Name>, successions: Successions) -> List<Name> {
  successions.keys().filter(pile => successors(pile, successions).any(next => piles.has(next)))
}

// Returns the first that's wanted of the pile and its successors, or the pile itself if none is.
pub fn stands_in_for(pile: Name, wanted: [Name], successions: Successions) -> Name {
  claim result == pile or (wanted.has(result) and not wanted.has(pile))

  if wanted.has(pile) { return pile }
  successors(pile, successions).first_where(next => wanted.has(next)) else pile
}

// ## The split

// How much of `kg` comes from the next pile on that day.
fn Changeover.passed_on(self, kg: Weight, day: Day) -> Weight {
  spec k = day.day_number() - @first_day.day_number() + 1
  claim result <= kg
  claim if @empty or k >= @days {
    result == kg
  } else if k < 1 {
    result == 0
  } else {
    result.units * @days <= kg.units * k < (result.units + 1) * @days
  }

  if @empty { return kg }
  days_in = (day.day_number() - @first_day.day_number() + 1).clamp(0, @days)
  kg.mul_div(days_in, @days, :floor) else panic("a share of a weight fits")
}

// What a ration asks of one pile, before or after it's split.
pub data Part { pile: Name, dry_kg_per_cow: Weight }

// A ration on one day: the piles that it names, and what its split asks of each pile.
pub data SplitRation { written_piles: List<Name> = [], parts: List<Part> = [] }

pub fn SplitRation.dry_per_cow(self, without: [Name]) -> Weight {
  @parts.filter(part => not without.has(part.pile)).sum(part => part.dry_kg_per_cow)
}

// The piles whose feed belongs to the ration, even if the split asks for none of it.
pub fn SplitRation.piles_and_successors(self, successions: Successions) -> Set<Name> {
  var found = Set<Name>()
  for pile in @written_piles + @parts.map(part => part.pile) {
    found.add(pile)
    found.extend(successors(pile, successions))
  }

  found
}

// Divides a ration's lines among the piles that give them on that day.
pub fn split(lines: [Part], successions: Successions, day: Day) -> List<Part> {
  // No ingredient gains or loses a gram.
  claim every ingredient: Set<Name> {
    if is_kept_apart(ingredient, successions) {
      grams_of(result, ingredient) == grams_of(lines, ingredient)
    }
  }

  claim is_tidy(result, successions)

  var parts = List<Part>()
  for line in lines { hand_down(edit parts, line, successions, day) }
  parts
}

fn hand_down(edit parts: List<Part>, line: Part, successions: Successions, day: Day) {
  proved require is_tidy(parts, successions)
  claim is_tidy(parts, successions)
  claim every ingredient: Set<Name> {
    if is_kept_apart(ingredient, successions) {
      grams_of(parts, ingredient)
        == grams_of(old parts, ingredient) + grams_from(line.pile, line.dry_kg_per_cow, ingredient)
    }
  }

  var pile = line.pile, kg = line.dry_kg_per_cow
  while kg > 0 and successions.get(pile) is some(changeover) {
    invariant is_tidy(parts, successions)
    invariant every ingredient: Set<Name> {
      if is_kept_apart(ingredient, successions) {
        grams_of(parts, ingredient) + grams_from(pile, kg, ingredient)
          == grams_of(old parts, ingredient)
            + grams_from(line.pile, line.dry_kg_per_cow, ingredient)
      }
    }

    passed_kg = changeover.passed_on(kg, day)
    add(edit parts, pile, kg - passed_kg)
    pile = changeover.to
    kg = passed_kg
  }

  add(edit parts, pile, kg)
}

fn add(edit parts: List<Part>, pile: Name, kg: Weight) {
  claim every ingredient: Set<Name> {
    grams_of(parts, ingredient)
      == grams_of(old parts, ingredient) + grams_from(pile, kg, ingredient)
  }

  if kg == 0 { return }
  if parts.find_where(part => part.pile == pile) is some(at) {
    parts[at].dry_kg_per_cow += kg
  } else {
    parts.push(Part { pile, dry_kg_per_cow: kg })
  }
}

// Whether no changeover leads into these piles or out of them, as with those of one ingredient.
spec fn is_kept_apart(piles: Set<Name>, successions: Successions) -> Bool {
  every pile, changeover in successions { piles.has(pile) == piles.has(changeover.to) }
}

spec fn grams_from(pile: Name, kg: Weight, piles: Set<Name>) -> Int {
  if piles.has(pile) { kg.units } else { 0 }
}

spec fn grams_of(parts: [Part], piles: Set<Name>) -> Int {
  parts.sum(part => grams_from(part.pile, part.dry_kg_per_cow, piles))
}

// Whether each part is for a different pile, is more than 0, and isn't for a pile that's empty.
spec fn is_tidy(parts: [Part], successions: Successions) -> Bool {
  every i in 0..parts.size {
    parts[i].dry_kg_per_cow > 0
      and not (successions.get(parts[i].pile) is some(changeover) and changeover.empty)
      and every j in 0..i { parts[j].pile != parts[i].pile }
  }
}

// ## Running out early

// What the drops so far count for, once the day's total has been worked out again.
pub fn rescale_drops(counted_kg: Weight, old_total: Weight, new_total: Weight) -> Weight {
  claim if old_total == 0 or new_total == 0 {
    result == counted_kg
  } else {
    dry_matter.is_nearest(result.units, counted_kg.units * new_total.units, old_total.units)
  }

  // Cows that have had their day's feed aren't fed again, and others aren't counted as overfed.
  claim if counted_kg >= old_total and old_total > 0 { result >= new_total }
  claim if counted_kg <= old_total and new_total > 0 { result <= new_total }

  if old_total == 0 or new_total == 0 { return counted_kg }
  counted_kg.mul_div_decimal(new_total, old_total, :half_up)
    else panic("a day's drops stay far below what a Kg holds")
}
