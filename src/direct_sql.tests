// Helpers that write to the tables as another program, or an older build, might.
import sql { Statement }
import server/db
import server/test_db
import ./units { Kg, Percent }

// Sends these in one transaction.
pub fn write_directly(statements: [Statement]) {
  with db.Pool = db.new_pool(), db.Db = test_db.of_scene() {
    db.transaction(tx => {
      for statement in statements { tx.execute(statement) }
    })
  }
}

// Sends these in one transaction, and expects `rule` to refuse them.
pub fn expect_broken(rule: Str, statements: [Statement]) {
  write_directly(statements) catch e {
    expect "{e.detail()}".contains(rule)
    return
  }

  panic("{rule} let the write through")
}

// ## The milkers' sheets

// With no `restated`, which is the last appetite before and after restating, this fits the tables
// of any build.
pub data StoredEntry {
  appetite: Int = 100,
  daily_limit: Int = 5,
  restated: (Percent, Percent)? = none,
}

pub data StoredPortion {
  pile: Text = "north",
  dry_kg: Kg = 1200,
  moisture: Int = 60,
  baseline_kg: Kg,
  wanted_kg: Kg = 6000,
  kg: Kg,
}

// Replaces the portion's pile on that day's sheet, and leaves the rest.
pub fn rewrite_portion(day: Str, portion: StoredPortion) -> List<Statement> {
  [
    """
      delete from sheet_portion
      where group_name = 'milkers' and day = {day}::text::date and pile = {portion.pile}
      """,
    """
      insert into sheet_portion values (
        'milkers', {day}::text::date, {portion.pile}, {portion.dry_kg}, {portion.moisture}::int,
        {portion.baseline_kg}, {portion.wanted_kg}, {portion.kg})
      """,
  ]
}

// Gives the 100 milkers just these portions on that day's sheet.
pub fn rewrite_sheet(day: Str, entry: StoredEntry, portions: [StoredPortion]) -> List<Statement> {
  var statements: List<Statement> = [
    "insert into sheet values ({day}::text::date) on conflict (day) do nothing",
    "delete from sheet_entry where group_name = 'milkers' and day = {day}::text::date",
  ]

  if entry.restated is some((before, after)) {
    statements.push("""
      insert into sheet_entry values (
        'milkers', {day}::text::date, 100, {entry.appetite}::int, {entry.daily_limit}::int,
        {before}, {after})
      """)
  } else {
    statements.push("""
      insert into sheet_entry values (
        'milkers', {day}::text::date, 100, {entry.appetite}::int, {entry.daily_limit}::int)
      """)
  }

  statements + portions.flat_map(portion => rewrite_portion(day, portion))
}

// ## An older build's barn

// North and south are corn at 60% and 70%, urea has no moisture, and there are 100 milkers.
pub fn insert_barn() -> List<Statement> {
  [
    "insert into ingredient values ('corn'), ('urea')",
    """
      insert into pile values
        ('north', 'corn', '2027-02-01'), ('south', 'corn', '2027-02-01'), ('urea', 'urea', '2027-02-01')
      """,
    """
      insert into moisture_test values
        ('north', '2027-02-01', 60), ('south', '2027-02-01', 70), ('urea', '2027-02-01', 0)
      """,
    "insert into stock_count select name, opened_on, 90000 from pile",
    "insert into cow_group values ('milkers')",
    "insert into head_count values ('milkers', '2027-02-01', 100)",
  ]
}

// The milkers' ration has one line, a daily limit of 5 and an appetite limit of 15.
pub fn insert_ration(day: Str, pile: Str, dry_kg: Kg, leftover_target: Int = 0) -> List<Statement> {
  [
    "insert into ration values ('milkers', {day}::text::date, 5, 15, {leftover_target}::int)",
    "insert into ration_line values ('milkers', {day}::text::date, {pile}, {dry_kg})",
  ]
}
