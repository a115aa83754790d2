// The barn's books, kept the slow way from NOTES.md, for drawn_days.tests to compare the server
// with. It calls none of the server's code. Weights are in grams, percentages are in hundredths,
// and days count from the first of March.

pub const piles: List<Text> = ["north", "south", "soy-bin", "west"]
pub const groups: List<Text> = ["heifers", "milkers"]

pub fn ingredient_of(pile: Str) -> Text {
  if pile == "soy-bin" { "soy" } else { "corn" }
}

pub data Ration { per_cow: Map<Text, Int>, daily_limit: Int, appetite_limit: Int, target: Int }
pub data Lot { loaded_on: Int, pile: Text, grams: Int }
pub data Line { pile: Text, dry: Int, moisture: Int, grams: Int, goal_dry: Int }

pub data Entry {
  day: Int,
  cows: Int,
  ration: Ration,
  appetite: Int,
  restated: Int,  // The last sheet's weights were scaled by up to this over that sheet's appetite.

  // The new piles that went by the tests, with the last sheet's dry feed by those, in
  // ten-thousandths of a gram.
  retested: Map<Text, Int>,
  lines: List<Line>,
}

pub data Changeover { to: Text, first_day: Int, days: Int, is_empty: Bool }

// Each key is a pile or a group, and a day.
pub type ByDay<T> = Map<(Text, Int), T>

pub data Books {
  today: Int = 0,
  moistures: ByDay<Int> = Map(),
  ranges: Map<Text, (Int, Int)> = Map(),
  steps: Map<Text, Int> = Map(),
  stock_counts: ByDay<Int> = Map(),
  cows: ByDay<Int> = Map(),
  rations: ByDay<Ration> = Map(),
  bans: Set<(Text, Text)> = Set(),
  lifted: List<(Text, Text, Int)> = [],  // A group, an ingredient and a day.
  loads: List<Lot> = [],
  aboard: List<Lot> = [],
  given: ByDay<List<Lot>> = Map(),
  leftovers: ByDay<Int> = Map(),
  issued: Set<Int> = Set(),
  entries: ByDay<Entry> = Map(),
  changeovers: ByDay<List<Changeover>> = Map(),  // Each list has one changeover, or none.
  counted: ByDay<Int> = Map(),                   // What the drops count for toward the sheet.
}

// Nothing is dated earlier.
pub const first_day = -10

pub fn latest<T: Copy>(entries: ByDay<T>, name: Text, day: Int) -> T? {
  for earlier in reverse first_day..=day {
    if entries.get((name, earlier)) is some(found) { return copy found }
  }

  none
}

fn nearest(numerator: Int, denominator: Int) -> Int {
  (2 * numerator + denominator) / (2 * denominator)
}

// Rounds up.
fn scaled(grams: Int, numerator: Int, denominator: Int) -> Int {
  Int((i128(grams) * numerator + denominator - 1) / denominator)
}

pub fn Books.forbids(self, group: Text, pile: Str) -> Bool {
  @bans.has((group, ingredient_of(pile)))
}

fn Books.withheld(self, group: Text, pile: Str, day: Int) -> Bool {
  @forbids(group, pile)
    or @lifted.any(lift => lift.0 == group and lift.1 == ingredient_of(pile) and day <= lift.2)
}

fn Books.moisture(self, pile: Text, day: Int) -> Int {
  latest(@moistures, pile, day) else panic("a pile opens with a test")
}

fn Books.dry(self, lot: Lot) -> Int {
  nearest(lot.grams * (10_000 - @moisture(lot.pile, lot.loaded_on)), 10_000)
}

// Makes one lot of those from the same pile and day, and puts the oldest first.
fn merged(lots: [Lot]) -> List<Lot> {
  var grams = Map<(Int, Text), Int>()
  for lot in lots {
    grams.get_or_insert((lot.loaded_on, lot.pile), 0) += lot.grams
  }

  grams.keys()
    .sorted()
    .map(key => Lot { loaded_on: key.0, pile: key.1, grams: grams.get(key) else 0 })
}

// ## The wagon

pub fn Books.grams_aboard(self) -> Int { @aboard.sum(lot => lot.grams) }

pub fn Books.load(edit self, lot: Lot) {
  @loads.push(lot)
  @aboard = merged(@aboard + [lot])
}

// Each lot gives its share rounded down, and the odd grams come from those that lost the most.
pub fn Books.take_out(edit self, grams: Int) -> List<Lot> {
  total = @grams_aboard()
  var taken = @aboard.map(lot => Lot { ..lot, grams: lot.grams * grams / total })
  order = List.filled_by(taken.size, i => i).sorted_by(i => -(@aboard[i].grams * grams % total))
  odd_grams = grams - taken.sum(lot => lot.grams)
  for i in order[..odd_grams] { taken[i].grams += 1 }
  for i, lot in taken { @aboard[i].grams -= lot.grams }
  taken
}

pub fn Books.drop(edit self, group: Text, day: Int, grams: Int) {
  taken = @take_out(grams)
  @given[(group, day)] = merged(@lots_given(group, day) + taken)
  @counted.get_or_insert((group, day), 0) += grams
}

// ## Changeovers

pub fn Books.changeover(self, pile: Text, day: Int) -> Changeover? {
  copy (try latest(@changeovers, pile, day)).first()
}

// Whether it's the pile itself, or one of its successors.
fn Books.leads_to(self, pile: Text, other: Text, day: Int) -> Bool {
  pile == other
    or (@changeover(pile, day) is some(changeover) and @leads_to(changeover.to, other, day))
}

fn Books.passed_on(self, pile: Text, grams: Int, day: Int) -> Int {
  changeover = @changeover(pile, day) else return 0
  k = day - changeover.first_day + 1
  if changeover.is_empty or k > changeover.days {
    grams
  } else if k < 1 {
    0
  } else {
    grams * k / changeover.days
  }
}

// How much of a ration's line for `from` gets as far as `pile`.
fn Books.reaching(self, from: Text, grams: Int, pile: Text, day: Int) -> Int {
  if from == pile { return grams }
  changeover = @changeover(from, day) else return 0
  @reaching(changeover.to, @passed_on(from, grams, day), pile, day)
}

fn Books.asked_of(self, pile: Text, ration: Ration, day: Int) -> Int {
  ration.per_cow
    .map((from, grams) => {
      reached = @reaching(from, grams, pile, day)
      reached - @passed_on(pile, reached, day)
    })
    .sum()
}

pub fn Books.set_changeover(edit self, pile: Text, take new: List<Changeover>) {
  @changeovers[(pile, @today)] = new
  for group in groups {
    for day in @today..=@today + 1 {
      ration = latest(@rations, group, day) else continue
      if ration.per_cow.any((from, grams) => @reaching(from, grams, pile, day) > 0) {
        @revise(group, from: day)
      }
    }
  }
}

pub fn Books.mark_empty(edit self, pile: Text) {
  changeover = @changeover(pile, @today) else return
  if changeover.is_empty { return }
  @changeovers[(pile, @today)] = [Changeover { ..changeover, is_empty: true }]

  days = [@today, @today + 1]
  for group in groups {
    first = days.first_where(day => {
      @entries.get((group, day)) is some(entry) and entry.lines.any(line => line.pile == pile)
    }) else continue

    old_totals = days.map(day => @total(group, day))
    @revise(group, from: first, even_if_begun: true)
    for i, day in days {
      counted = @counted.get((group, day)) else continue
      total = @total(group, day)
      if old_totals[i] > 0 and total > 0 {
        @counted[(group, day)] = nearest(counted * total, old_totals[i])
      }
    }
  }
}

fn Books.total(self, group: Text, day: Int) -> Int {
  entry = @entries.get((group, day)) else return 0
  entry.lines.filter(line => not @forbids(group, line.pile)).sum(line => line.grams)
}

// ## What was eaten

fn Books.lots_given(self, group: Text, day: Int) -> List<Lot> {
  copy @given.get((group, day)) else []
}

pub fn Books.dropped(self, group: Text, day: Int) -> Int {
  @lots_given(group, day).sum(lot => lot.grams)
}

pub fn Books.eaten(self, group: Text, day: Int, left_out: [Text] = []) -> Int? {
  left = try @leftovers.get((group, day))
  dropped = @dropped(group, day)
  if dropped == 0 { return 0 }
  piles.filter(pile => not left_out.has(pile)).sum(pile => {
    dry = @lots_given(group, day).filter(lot => lot.pile == pile).sum(lot => @dry(lot))
    nearest(dry * (dropped - left), dropped)
  })
}

pub fn Books.percent_eaten(self, group: Text, day: Int) -> Int? {
  @percent_of(try latest(@rations, group, day), group, day, left_out: [])
}

// Returns the ration that a meal is measured against for appetite, and the percentage eaten.
fn Books.meal(self, group: Text, day: Int) -> (Ration, Int)? {
  entry = @entries.get((group, day))
  ration = try (entry?.ration else latest(@rations, group, day))
  var named = ration.per_cow.keys()
  if entry is some(fed) { named.extend(fed.lines.map(line => line.pile)) }
  left_out = piles.filter(
    pile => @withheld(group, pile, day) and named.any(from => @leads_to(from, pile, day))
  )
  (ration, try @percent_of(ration, group, day, left_out))
}

fn Books.percent_of(self, ration: Ration, group: Text, day: Int, left_out: [Text]) -> Int? {
  per_cow = ration.per_cow.map((pile, grams) => if left_out.has(pile) { 0 } else { grams })
  dry = per_cow.sum() * (try latest(@cows, group, day))
  if dry == 0 { return none }
  nearest((try @eaten(group, day, left_out)) * 10_000, dry)
}

// ## Sheets

pub fn Books.count_cows(edit self, group: Text, day: Int, cows: Int) {
  before = copy @cows
  @cows[(group, day)] = cows
  for in_use in @today..=@today + 1 {
    if (latest(before, group, in_use) else 0) != (latest(@cows, group, in_use) else 0) {
      return @revise(group, from: in_use, even_if_begun: true)
    }
  }

  @revise(group, from: day)
}

pub fn Books.revise(edit self, group: Text, from: Int, even_if_begun: Bool = false) {
  for day in max(from, @today)..=@today + 1 {
    stands = not even_if_begun and (@is_being_fed(group, day) or @is_being_fed(group, day + 1))
    if stands or not @issued.has(day) { continue }

    _ = @entries.swap_remove((group, day))
    if @work_out(group, day) is some(entry) { @entries[(group, day)] = entry }
  }
}

fn Books.is_being_fed(self, group: Text, day: Int) -> Bool {
  @entries.has((group, day)) and @dropped(group, day) > 0
}

fn Books.work_out(self, group: Text, day: Int) -> Entry? {
  ration = try latest(@rations, group, day)
  cows = try latest(@cows, group, day)
  if cows == 0 { return none }

  last = latest(@entries, group, day - 1)
  previous = last?.appetite else 10_000
  restated = if last is some(entry) {
    @restate(group, previous, entry.ration, ration)
  } else {
    previous
  }

  appetite = @appetite(group, day, restated, ration)
    .clamp(10_000 - ration.appetite_limit, 10_000 + ration.appetite_limit)

  scaled_to = if last?.ration.daily_limit == 0 { previous } else { restated }
  var lines = List<Line>(), retested = Map<Text, Int>()
  for pile in piles {
    dry = @asked_of(pile, ration, day) * cows
    if dry == 0 { continue }
    eaten_share = (10_000 - ration.target) * (10_000 - @moisture(pile, day))
    wanted = (dry * appetite * 10_000).ceil_div(eaten_share)

    var baseline = own_weight(dry, @moisture(pile, day), ration)
    if last is some(entry) and entry.lines.first_where(line => line.pile == pile) is some(before) {
      own = own_weight(dry, before.moisture, ration)
      baseline = restated_toward(own, before.grams, dry, before.dry, (previous, scaled_to))
    } else if last is some(entry) {
      kin = entry.lines.filter(line => ingredient_of(line.pile) == ingredient_of(pile))
      if not kin.is_empty() {
        own = baseline
        by_sheet = kin.sum(line => line.grams * (10_000 - line.moisture))
        by_tests = kin.sum(line => line.grams * (10_000 - @moisture(line.pile, entry.day)))
        divisor = kin.sum(line => line.dry) * (10_000 - @moisture(pile, day))
        starts = [by_sheet, by_tests].map(
          fed => restated_toward(own, fed, dry, divisor, (previous, scaled_to))
        )
        is_retested = (starts[1] - wanted).abs() < (starts[0] - wanted).abs()
        baseline = starts[if is_retested { 1 } else { 0 }]
        if is_retested { retested[pile] = by_tests }
      }
    }

    most = baseline * ration.daily_limit / 10_000
    limited = wanted.clamp(baseline - most, baseline + most)
    (near, far) = @multiples(pile, limited)
    far_will_do =
      (far - baseline).abs() <= most and min(baseline, wanted) < far < max(baseline, wanted)
    rounded = if (near - baseline).abs() <= most {
      near
    } else if far_will_do {
      far
    } else {
      limited
    }

    is_kept =
      rounded == @multiples(pile, wanted).0 or (rounded - wanted).abs() < (baseline - wanted).abs()
    grams = if is_kept { rounded } else { limited }

    is_held = grams != @multiples(pile, wanted).0
    goal_dry = @dry(Lot { loaded_on: day, pile, grams: if is_held { wanted } else { grams } })
    lines.push(Line { pile, dry, moisture: @moisture(pile, day), grams, goal_dry })
  }

  Entry { day, cows, ration, appetite, restated: scaled_to, retested, lines }
}

// What's wanted at an appetite of 100.
pub fn own_weight(dry: Int, moisture: Int, ration: Ration) -> Int {
  scaled(dry, 10_000 * 10_000, (10_000 - ration.target) * (10_000 - moisture))
}

// Scales a weight by the fraction, and then by the second appetite over the first, but only toward
// `own` and no further.
pub fn restated_toward(
  own: Int,
  grams: Int,
  numerator: Int,
  denominator: Int,
  appetites: (Int, Int),
) -> Int {
  plain = scaled(grams, numerator, denominator)
  [plain, scaled(grams, numerator * appetites.1, denominator * appetites.0), own].sorted()[1]
}

// Returns the weight as it's rounded to the pile's step, and as it would be the other way.
fn Books.multiples(self, pile: Text, grams: Int) -> (Int, Int) {
  step = @steps.get(pile) else 1
  below = grams - grams % step
  if 2 * (grams - below) >= step { return (below + step, below) }
  if below == 0 or below == grams { (grams, grams) } else { (below, below + step) }
}

fn Books.restate(self, group: Text, percent: Int, from: Ration, to: Ration) -> Int {
  old_total = @allowed_per_cow(group, from)
  new_total = @allowed_per_cow(group, to)
  if old_total == 0 or new_total == 0 { return percent }
  [percent, nearest(percent * old_total, new_total), 10_000].sorted()[1]
}

fn Books.allowed_per_cow(self, group: Text, ration: Ration) -> Int {
  ration.per_cow.map((pile, grams) => if @forbids(group, pile) { 0 } else { grams }).sum()
}

fn Books.appetite(self, group: Text, day: Int, previous: Int, ration: Ration) -> Int {
  for fed in reverse day - 7..day {
    dropped = @dropped(group, fed)
    left = @leftovers.get((group, fed)) else continue
    (fed_ration, eaten) = @meal(group, fed) else continue
    if dropped == 0 { continue }
    percent = @restate(group, eaten, fed_ration, ration)
    if left * 10_000 > dropped * ration.target { return percent }
    return max(max(percent, previous), if left == 0 { 10_000 } else { 0 })
  }

  10_000
}

// ## Piles

pub fn Books.remaining_dry(self, pile: Text) -> Int {
  var dry = 0
  for day in first_day..=@today + 1 {
    if @stock_counts.get((pile, day)) is some(grams) {
      dry = @dry(Lot { loaded_on: day, pile, grams })
    }

    loaded = @loads.filter(lot => lot.pile == pile and lot.loaded_on == day).sum(lot => lot.grams)
    dry -= @dry(Lot { loaded_on: day, pile, grams: loaded })
  }

  dry
}

fn Books.latest_lines(self, pile: Text) -> List<Line> {
  day = @issued.keys().max() else return []
  groups.filter(group => not @forbids(group, pile)).filter_map(group => {
    copy (try @entries.get((group, day))).lines.first_where(line => line.pile == pile)
  })
}

pub fn Books.daily_use(self, pile: Text) -> Int { @latest_lines(pile).sum(line => line.grams) }

pub fn Books.remaining_days(self, pile: Text) -> Int? {
  lines = piles.filter(from => @leads_to(from, pile, @today)).flat_map(from => @latest_lines(from))
  daily = lines.sum(line => {
    max(@dry(Lot { loaded_on: @today, pile: line.pile, grams: line.grams }), line.goal_dry)
  })

  if daily == 0 { return none }
  max(@remaining_dry(pile), 0) / daily
}
