// Draws a run of days in the barn, takes each action on both the server and the books, and compares
// them after each. To see a failed run's requests, add -v.
import json { Json }
import random { Rng }
import time { Date }
import server/scenarios { Reply }
import ./barn { admin, body }
import ./books { Books, Changeover, Lot, Ration, first_day, groups, ingredient_of, piles }
import ./units { Kg, Percent }

type Run { rng: Rng, books: Books = Books {}, reports: Int = 0 }

const corn_piles: List<Text> = ["north", "south", "west"]

table Action     | weight: F64 {
  pass_days      | 3
  issue          | 6
  test           | 4
  range          | 1
  survey         | 2
  count_cows     | 2
  set_ration     | 2
  ban            | 1
  feed           | 4
  stray          | 2
  leftovers      | 5
  changeover     | 4
  end_changeover | 1
  run_out        | 3
  round          | 3
}

pub fn run(seed: u64, actions: Int) {
  var drawn = Run { rng: random.new(seed) }
  drawn.open_barn()
  for _ in 0..actions {
    drawn.act()
    for day in drawn.books.today..=drawn.books.today + 1 {
      group_sheets = drawn.check_sheet(day)
      drawn.check_cows(day, group_sheets)
      drawn.check_no_empty_pile(group_sheets)
      for group_sheet in group_sheets { drawn.check_due(group_sheet, day) }
    }

    drawn.check_piles()
  }

  drawn.check_all_sheets()
  drawn.check_intakes()
  drawn.check_traces()
}

fn date(day: Int) -> Text {
  "{Date { year: 2027, month: 3, day: 1 }.plus_days(day) else panic("it's near")}"
}

fn put(path: Str, fields: Str) { expect admin().put(path, body(fields)).status() == 204 }

fn Run.one_of<T: Copy>(edit self, choices: [T]) -> T {
  @rng.choice(choices) else panic("there's a choice")
}

// Returns a day from `back` days ago to `ahead` days on, which is most often today.
fn Run.recent_day(edit self, back: Int, ahead: Int) -> Int {
  @books.today + if @rng.chance(0.3) { 0 } else { @rng.between(-back, ahead) }
}

fn Run.open_barn(edit self) {
  for pile in piles {
    expect barn.open_pile(pile, ingredient_of(pile), 100_000, 50).status() == 201
    @books.moistures[(pile, first_day)] = 5_000
    @books.stock_counts[(pile, first_day)] = 100_000_000
    if @rng.chance(0.3) { @change_step(pile) }
  }

  for group in groups {
    expect admin().put("/groups/{group}", "").status() == 204
    @count_cows(group, first_day)
    @set_ration(group, first_day)
  }
}

// ## Actions

fn Run.act(edit self) {
  action = Action.all[
    @rng.weighted(Action.all.map(each_action => each_action.weight)) else panic("they weigh")
  ]
  group = @one_of(groups)
  pile = @one_of(piles)
  match action {
    :pass_days => {
      days = @one_of([1, 1, 1, 1, 2, 6])
      barn.pass_days(days)
      @books.today += days
    }
    :issue => @issue(@books.today + @rng.below(2))
    :test => @test_moisture(pile, @recent_day(back: 4, ahead: 0))
    :range => @change_range(ingredient_of(pile))
    :survey => @count_stock(pile, @recent_day(back: 4, ahead: 0))
    :count_cows => @count_cows(group, @recent_day(back: 2, ahead: 1))
    :set_ration => @set_ration(group, @recent_day(back: 2, ahead: 1))
    :ban => @change_ban(group, ingredient_of(pile))
    :feed => @follow_order(group, @recent_day(back: 0, ahead: 1))
    :stray => @feed_by_hand(group, pile, @recent_day(back: 3, ahead: 1))
    :leftovers => @weigh_leftovers(group)
    :changeover => @set_changeover(@one_of(corn_piles), @one_of(corn_piles))
    :end_changeover => @end_changeover(@one_of(corn_piles))
    :run_out => @mark_empty(@one_of(corn_piles))
    :round => @change_step(pile)
  }
}

fn Run.issue(edit self, day: Int) {
  issued = admin().put("/sheets/{date(day)}", "")
  expect issued.status() == 200
  expect admin().put("/sheets/{date(day)}", "").body == issued.body
  @books.issued.add(day)
  for group in groups { @books.revise(group, from: day) }
}

fn Run.test_moisture(edit self, pile: Text, day: Int) {
  percent = @rng.between(0, 9_000)
  reply = barn.test_moisture(pile, date(day), Percent.units(percent))
  if @books.ranges.get(ingredient_of(pile)) is some((least, most))
      and not (least <= percent <= most) {
    expect reply.status() == 409 and reply.text_at("code") == "outside_moisture_range"
    return
  }

  expect reply.status() == 204
  @books.moistures[(pile, day)] = percent
}

fn Run.change_range(edit self, ingredient: Text) {
  path = "/ingredients/{ingredient}/moisture-range"
  if @books.ranges.swap_remove(ingredient) is not none {
    expect admin().delete(path).status() == 204
    return
  }

  least = @rng.between(0, 6_000)
  most = least + @rng.between(0, 3_900)
  range = barn.moisture_range(Percent.units(least), Percent.units(most))
  expect admin().put(path, range).status() == 204
  @books.ranges[ingredient] = (least, most)
}

fn Run.change_step(edit self, pile: Text) {
  if @rng.chance(0.25) {
    had_step = @books.steps.swap_remove(pile) is not none
    expect barn.end_step(pile).status() == if had_step { 204 } else { 404 }
    return
  }

  grams = @one_of([1, 333, 1_000, 10_000, 25_000, 100_000])
  barn.set_step(pile, Kg.units(grams))
  @books.steps[pile] = grams
}

// A small count soon has more loaded from it than it found.
fn Run.count_stock(edit self, pile: Text, day: Int) {
  grams = @rng.between(0, @one_of([0, 1_000_000, 90_000_000]))
  put("/piles/{pile}/stock/{date(day)}", "'kg':{Kg.units(grams)}")
  @books.stock_counts[(pile, day)] = grams
}

fn Run.count_cows(edit self, group: Text, day: Int) {
  cows = @one_of([0, 1, 37, 60, 60, 61, 100, 100])
  barn.count_cows(group, date(day), cows)
  @books.count_cows(group, day, cows)
}

fn Run.set_ration(edit self, group: Text, day: Int) {
  var per_cow = Map<Text, Int>()
  for pile in @rng.sample(piles, @one_of([1, 2, 3, 4])) {
    per_cow[pile] = @one_of([1, 4_000, 4_000, 7_777, 12_000])
  }

  ration = Ration {
    per_cow,
    daily_limit: @one_of([0, 333, 500, 1_000, 2_500, 10_000]),
    appetite_limit: @one_of([0, 1_500, 5_000, 5_000]),
    target: @one_of([0, 400, 400, 2_000]),
  }

  lines = per_cow.map((pile, grams) => body("'pile':'{pile}', 'dry_kg_per_cow':{Kg.units(grams)}"))
  limits = body("""
    'daily_limit_percent':{Percent.units(ration.daily_limit)},
    'appetite_limit_percent':{Percent.units(ration.appetite_limit)},
    'leftover_target_percent':{Percent.units(ration.target)}
    """)
  reply = barn.set_ration(group, date(day), body("'lines':[{lines.join(",")}], 'limits':{limits}"))
  if per_cow.any((pile, _) => @books.forbids(group, pile)) {
    expect reply.text_at("code") == "forbidden_ingredient"
    return
  }

  expect reply.status() == 204
  @books.rations[(group, day)] = ration
  @books.revise(group, from: day)
}

fn Run.change_ban(edit self, group: Text, ingredient: Text) {
  path = "/groups/{group}/forbidden/{ingredient}"
  if @books.bans.has((group, ingredient)) {
    expect admin().delete(path).status() == 204
    _ = @books.bans.swap_remove((group, ingredient))
    @books.lifted.push((group, ingredient, @books.today))
  } else {
    expect admin().put(path, "").status() == 204
    @books.bans.add((group, ingredient))
  }
}

fn Run.set_changeover(edit self, pile: Text, to: Text) {
  before = @books.changeover(pile, @books.today)
  changeover = Changeover {
    to,
    first_day: @recent_day(back: 2, ahead: 3),
    days: @one_of([1, 3, 7, 30]),
    is_empty: before?.is_empty else false,
  }

  reply = barn.change_over(pile, to, date(changeover.first_day), changeover.days)
  if before != changeover and (to == pile or @books.changeover(to, @books.today) is not none) {
    expect reply.text_at("code") == "bad_successor"
    return
  }

  expect reply.status() == 204
  if before != changeover { @books.set_changeover(pile, [changeover]) }
}

fn Run.end_changeover(edit self, pile: Text) {
  has_changeover = @books.changeover(pile, @books.today) is not none
  expect barn.end_changeover(pile).status() == if has_changeover { 204 } else { 404 }
  if has_changeover { @books.set_changeover(pile, []) }
}

fn Run.mark_empty(edit self, pile: Text) {
  has_changeover = @books.changeover(pile, @books.today) is not none
  expect barn.mark_empty(pile).status() == if has_changeover { 204 } else { 409 }
  @books.mark_empty(pile)
}

// Enters or corrects the leftovers of one of the last three days on which the group was fed.
fn Run.weigh_leftovers(edit self, group: Text) {
  fed = @books.given.keys().filter(((name, day)) => name == group and day <= @books.today)
  (_, day) = @rng.choice(fed.sorted().last_items(3)) else (group, @books.today)
  grams = @books.dropped(group, day) * @one_of([0, 0, 1, 4, 5, 15, 30, 100]) / 100
  put("/groups/{group}/leftovers/{date(day)}", "'kg':{Kg.units(grams)}")
  @books.leftovers[(group, day)] = grams
}

// ## The robot

fn Run.report(edit self, day: Int, grams: Int, fields: Str) -> Reply {
  @reports += 1
  sent = body("{fields}, 'day':'{date(day)}', 'kg':{Kg.units(grams)}")
  reply = admin().put("/reports/{@reports}", sent)
  expect reply.status() == 200
  reply
}

fn Run.load(edit self, pile: Text, day: Int, grams: Int) {
  _ = @report(day, grams, "'type':'load', 'pile':'{pile}'")
  @books.load(Lot { loaded_on: day, pile, grams })
}

fn Run.drop(edit self, group: Text, day: Int, grams: Int) -> Reply {
  @books.drop(group, day, grams)
  @report(day, grams, "'type':'drop', 'group':'{group}'")
}

// Feeds with no regard for the sheet, and leaves some aboard.
fn Run.feed_by_hand(edit self, group: Text, pile: Text, day: Int) {
  grams = @rng.between(1_000, 2_000_000)
  @load(pile, day, grams)
  _ = @drop(group, day, grams * @one_of([50, 97]) / 100)
}

data Order is Json { due_kg: Kg, drop_kg: Kg, load: Load? }
data Load { discard_first_kg: Kg, carried_kg: Kg, add: List<Added> }
data Added { pile: Text, kg: Kg }

// A robot that does as it's told never drops a gram that's forbidden, whatever was left aboard.
fn Run.follow_order(edit self, group: Text, day: Int) {
  if not @books.issued.has(day) { @issue(day) }

  reply = admin().get("/sheets/{date(day)}/next-load/{group}?max_kg={@one_of([1_500, 20_000])}")
  if not @books.entries.has((group, day)) {
    expect reply.text_at("code") == "no_sheet"
    return
  }

  order = json.decode<Order>(reply.body)
  planned = @allowed_lines(group, day).sum(line => line.kg.units)
  expect order.due_kg.units == max(planned - (@books.counted.get((group, day)) else 0), 0)

  load = order.load else return
  expect (load.discard_first_kg + load.carried_kg).units == @books.grams_aboard()
  if load.discard_first_kg > 0 {
    _ = @report(day, load.discard_first_kg.units, "'type':'discard'")
    _ = @books.take_out(load.discard_first_kg.units)
  }

  for added in load.add.filter(added => added.kg > 0) { @load(added.pile, day, added.kg.units) }
  expect @books.aboard.all(lot => lot.grams == 0 or not @books.forbids(group, lot.pile))

  grams = (order.drop_kg.units * @one_of([90, 99, 100])).ceil_div(100)
  expect @drop(group, day, grams).json_at("forbidden_ingredients") == "[]"
}

// ## Checks

data Sheet is Json { groups: List<GroupSheet>, running_low: List<Text> }

data GroupSheet {
  group: Text,
  cows: Int,
  appetite_percent: Percent,
  daily_limit_percent: Percent,
  lines: List<Line>,
}

data Line { pile: Text, ration_dry_kg: Kg, moisture_percent: Percent, kg: Kg }

fn Run.allowed_lines(self, group: Text, day: Int) -> List<Line> {
  entry = @books.entries.get((group, day)) else return []
  entry.lines.filter(line => not @books.forbids(group, line.pile)).map(line => Line {
    pile: line.pile,
    ration_dry_kg: Kg.units(line.dry),
    moisture_percent: Percent.units(line.moisture),
    kg: Kg.units(line.grams),
  })
}

// Returns the groups' sheets on the server, which are exactly those in the books.
fn Run.check_sheet(self, day: Int) -> List<GroupSheet> {
  reply = admin().get("/sheets/{date(day)}")
  if not @books.issued.has(day) {
    expect reply.status() == 404
    return []
  }

  shown = json.decode<Sheet>(reply.body)
  group_sheets = shown.groups
  expect group_sheets == groups.filter_map(group => {
    entry = try @books.entries.get((group, day))
    GroupSheet {
      group,
      cows: entry.cows,
      appetite_percent: Percent.units(entry.appetite),
      daily_limit_percent: Percent.units(entry.ration.daily_limit),
      lines: @allowed_lines(group, day),
    }
  })

  expect shown.running_low == piles.filter(pile => {
    group_sheets.any(group_sheet => group_sheet.lines.any(line => line.pile == pile))
      and @books.remaining_days(pile) is some(days)
      and days < 7
  })

  group_sheets
}

fn Run.is_empty(self, pile: Text) -> Bool {
  @books.changeover(pile, @books.today)?.is_empty else false
}

fn Run.check_no_empty_pile(self, group_sheets: [GroupSheet]) {
  for group_sheet in group_sheets {
    expect not group_sheet.lines.any(line => @is_empty(line.pile))
  }
}

fn Run.check_due(self, group_sheet: GroupSheet, day: Int) {
  counted = @books.counted.get((group_sheet.group, day)) else return
  order = json.decode<Order>(admin().get("/sheets/{date(day)}/next-load/{group_sheet.group}").body)
  expect order.due_kg.units == max(group_sheet.lines.sum(line => line.kg.units) - counted, 0)
  if order.load is some(load) { expect not load.add.any(added => @is_empty(added.pile)) }
}

// Whatever has been fed, a sheet that's still in use is for the cows that are there.
fn Run.check_cows(self, day: Int, group_sheets: [GroupSheet]) {
  for group_sheet in group_sheets {
    expect books.latest(@books.cows, group_sheet.group, day) == group_sheet.cows
  }
}

// No old sheet has changed, no split changed an ingredient's dry feed, and no group ever had a
// sudden change.
fn Run.check_all_sheets(edit self) {
  for (group, ingredient) in @books.bans.keys() { @change_ban(group, ingredient) }

  var last = Map<Text, GroupSheet>()
  for day in @books.issued.keys().sorted() {
    for group_sheet in @check_sheet(day) {
      entry =
        @books.entries.get((group_sheet.group, day)) else panic("the sheet is as in the books")
      for ingredient in ["corn", "soy"] {
        written = entry.ration.per_cow.filter((pile, _) => ingredient_of(pile) == ingredient)
        expect group_sheet.lines_of(ingredient).sum(line => line.ration_dry_kg.units)
          == written.values().sum() * group_sheet.cows
      }

      if last.get(group_sheet.group) is some(before) {
        expect_no_sudden_change(before, group_sheet, entry)
      }

      last[group_sheet.group] = group_sheet
    }
  }
}

fn GroupSheet.lines_of(self, ingredient: Str) -> List<Line> {
  @lines.filter(line => ingredient_of(line.pile) == ingredient)
}

// No split changes this.
fn GroupSheet.per_cow(self) -> List<Int> {
  ["corn", "soy"].map(name => @lines_of(name).sum(line => line.ration_dry_kg.units) / @cows)
}

fn Line.dry_grams(self) -> F64 {
  F64(@kg.units) * F64(10_000 - @moisture_percent.units) / 10_000.0
}

// With the same ration, this goes only by the sheets. A new one brings the books' restated
// appetite, and a new pile may bring their later tests.
fn expect_no_sudden_change(before: GroupSheet, after: GroupSheet, entry: books.Entry) {
  old_appetite = before.appetite_percent.units
  new_appetite = if before.per_cow() == after.per_cow() { old_appetite } else { entry.restated }
  for line in after.lines {
    was = before.lines.first_where(other => other.pile == line.pile) else {
      // A new pile gives as much dry feed for its ration as its ingredient did, within the limit.
      kin = before.lines_of(ingredient_of(line.pile))
      if kin.is_empty() { continue }
      fed = entry.retested.get(line.pile).map(dry => F64(dry) / 10_000.0)
        else kin.sum(other => other.dry_grams())
      plain = fed * F64(line.ration_dry_kg.units) / F64(kin.sum(other => other.ration_dry_kg.units))
      own = F64(line.ration_dry_kg.units * 10_000) / F64(10_000 - entry.ration.target)
      steady =
        (plain * F64(new_appetite) / F64(old_appetite)).clamp(min(plain, own), max(plain, own))

      // The baseline is rounded up by under a gram, which the limit may double.
      allowed = steady * F64(after.daily_limit_percent.units) / 10_000.0 + 2.0
      expect (line.dry_grams() - steady).abs() <= allowed
      continue
    }

    scaled = books.restated_toward(
      books.own_weight(line.ration_dry_kg.units, was.moisture_percent.units, entry.ration),
      was.kg.units,
      line.ration_dry_kg.units,
      was.ration_dry_kg.units,
      (old_appetite, new_appetite),
    )
    expect (line.kg.units - scaled).abs() * 10_000 <= scaled * after.daily_limit_percent.units
  }
}

data PileList is Json { items: List<Stock> }
data Stock { name: Text, remaining_dry_kg: Kg, daily_kg: Kg, remaining_days: Int?, step_kg: Kg? }

fn Run.check_piles(self) {
  expect json.decode<PileList>(admin().get("/piles").body).items == piles.map(pile => Stock {
    name: pile,
    remaining_dry_kg: Kg.units(@books.remaining_dry(pile)),
    daily_kg: Kg.units(@books.daily_use(pile)),
    remaining_days: @books.remaining_days(pile),
    step_kg: @books.steps.get(pile).map(grams => Kg.units(grams)),
  })
}

data Intake is Json { dropped_kg: Kg, eaten_dry_kg: Kg?, percent_of_ration: Percent? }

fn Run.check_intakes(self) {
  for (group, day) in @books.given.keys() {
    expect json.decode<Intake>(admin().get("/groups/{group}/intake/{date(day)}").body) == Intake {
      dropped_kg: Kg.units(@books.dropped(group, day)),
      eaten_dry_kg: @books.eaten(group, day).map(grams => Kg.units(grams)),
      percent_of_ration: @books.percent_eaten(group, day).map(share => Percent.units(share)),
    }
  }
}

data Trace is Json { loaded_kg: Kg, dropped: List<Received>, discarded_kg: Kg, aboard_kg: Kg }
data Received { group: Text, kg: Kg }

fn Run.check_traces(edit self) {
  for pile in piles {
    from = @rng.between(-3, @books.today)
    to = @rng.between(from, @books.today + 1)
    reply = admin().get("/piles/{pile}/trace?from={date(from)}&to={date(to)}")
    traced = json.decode<Trace>(reply.body)

    loaded_kg = kg_from(@books.loads, pile, from, to)
    aboard_kg = kg_from(@books.aboard, pile, from, to)
    dropped = groups.map(group => {
      lots = @books.given.filter_map(((name, _), given) => if name == group {
        some(given)
      } else {
        none
      })

      Received { group, kg: lots.sum(given => kg_from(given, pile, from, to)) }
    })

    expect traced == Trace {
      loaded_kg,
      dropped: dropped.filter(received => received.kg > 0),
      discarded_kg: loaded_kg - aboard_kg - dropped.sum(received => received.kg),
      aboard_kg,
    }
  }
}

fn kg_from(lots: [Lot], pile: Text, from: Int, to: Int) -> Kg {
  Kg.units(
    lots.filter(lot => lot.pile == pile and from <= lot.loaded_on <= to).sum(lot => lot.grams)
  )
}
