// Groups of cows: how many there are, and what they should eat.
import error
import json { Json }
import sql { Row }
import server/db { Tx }
import server/http
import server/row
import server/verbs { Verbs }
import ./access { Anybody, Nutritionist, Worker }
import ./adjustment { Limits }
import ./bans
import ./calendar
import ./piles
import ./sheets
import ./succession { Part, SplitRation, Successions }
import ./units { Cows, Day, Kg, Name }

pub fn add_routes(edit router: http.Router<Text>) {
  router.query("GET /groups", list_groups)
  router.change("PUT /groups/:group", add_group)
  router.query("GET /groups/:group/plan/:day", show_plan)
  router.change("PUT /groups/:group/cows/:day", count_cows)
  router.change("PUT /groups/:group/rations/:day", set_ration)
}

// These keep a sheet small enough to work out in one request.
const max_groups = 100
const max_ration_lines = 40

pub fn names(edit tx: Tx) -> List<Name> {
  tx.all<Name>("select name from {access.groups()} order by name")
}

pub fn check_known(edit tx: Tx, group: Name) {
  if tx.one<Name>("select name from {access.groups()} where name = {group}") is none {
    fail error.new(404, "There's no such group.", code: "unknown_group")
  }
}

data GroupList is Json { items: List<Name> }

fn list_groups(_: Anybody, edit tx: Tx) -> GroupList { GroupList { items: names(edit tx) } }

fn add_group(worker: Worker, edit tx: Tx, group: Name) {
  tx.execute("""
    insert into {access.edit_groups(worker)} (name) values ({group}) on conflict (name) do nothing
    """)
  if row.required(tx.one<Int>("select count(*) from {access.groups()}")) > max_groups {
    fail error.conflict("A barn can have {max_groups} groups.", code: "too_many_groups")
  }
}

data HeadCount is Json { cows: Cows }

// A count holds from its day until the next count's.
fn count_cows(worker: Worker, edit tx: Tx, group: Name, day: Day, count: HeadCount) {
  calendar.refuse_after(calendar.tomorrow(), day)
  check_known(edit tx, group)

  // A count can't change a later day's cows without changing this one's.
  first = max(day, calendar.today())
  old_cows = cows_on(edit tx, group, first)
  tx.execute("""
    insert into {access.edit_head_counts(worker)} (group_name, day, cows)
    values ({group}, {day}, {count.cows})
    on conflict (group_name, day) do update set cows = excluded.cows
    """)
  if cows_on(edit tx, group, first) == old_cows {
    sheets.revise(edit tx, group, from: first)
  } else {
    sheets.revise_even_if_begun(edit tx, group, from: first)
  }
}

// A group has no cows until they've been counted.
pub fn cows_on(edit tx: Tx, group: Name, day: Day) -> Cows {
  tx.one<Cows>("""
    select cows from {access.head_counts()} where group_name = {group} and day <= {day}
    order by day desc limit 1
    """)
    else 0
}

// ## Rations

pub type DryPerCow = Kg where 0 < it <= 100
pub data RationLine is Json, Row { pile: Name, dry_kg_per_cow: DryPerCow }

type RationLines = List<RationLine>
  where 1 <= it.size <= max_ration_lines and Set.of(it.map(line => line.pile)).size == it.size,
    "must have 1 to 40 lines, each for a different pile"

pub data Ration is Json { lines: RationLines, limits: Limits }

pub fn Ration.split(self, successions: Successions, day: Day) -> SplitRation {
  lines = @lines.map(line => Part { pile: line.pile, dry_kg_per_cow: line.dry_kg_per_cow })
  SplitRation {
    written_piles: lines.map(line => line.pile),
    parts: succession.split(lines, successions, day),
  }
}

// A ration holds from its day until the next ration's. Setting a day again replaces it.
fn set_ration(nutritionist: Nutritionist, edit tx: Tx, group: Name, day: Day, ration: Ration) {
  calendar.refuse_after(calendar.tomorrow(), day)
  check_known(edit tx, group)
  forbidden = bans.forbidden_ingredients(edit tx, group)
  for line in ration.lines {
    if forbidden.has(piles.find_open(edit tx, line.pile, day).ingredient) {
      fail error.conflict("An ingredient is forbidden to this group.", code: "forbidden_ingredient")
    }
  }

  rations = access.edit_rations(nutritionist)
  tx.execute("delete from {rations} where group_name = {group} and day = {day}")
  tx.insert(rations, RationRow { group_name: group, day, limits: ration.limits })
  _ = tx.insert_all(
    access.edit_ration_lines(nutritionist),
    ration.lines.map(line => RationLineRow { group_name: group, day, line }),
  )
  sheets.revise(edit tx, group, from: day)
}

data RationRow is Row { group_name: Name, day: Day, limits: Limits }
data RationLineRow is Row { group_name: Name, day: Day, line: RationLine }

pub fn ration_on(edit tx: Tx, group: Name, day: Day) -> Ration? {
  latest = try tx.one<RationRow>("""
    select * from {access.rations()} where group_name = {group} and day <= {day}
    order by day desc limit 1
    """)
  lines = tx.all<RationLine>("""
    select * from {access.ration_lines()} where group_name = {group} and day = {latest.day}
    order by pile
    """)
  Ration { lines, limits: latest.limits }  // allow(slow-guard): a ration has only a few lines.
}

// A group with no ration is asked to eat nothing.
pub fn split_ration_on(
  edit tx: Tx,
  group: Name,
  day: Day,
  successions: Successions,
) -> SplitRation {
  ration = ration_on(edit tx, group, day) else return SplitRation {}
  ration.split(successions, day)
}

// ## What holds on a day

data Plan { cows: Cows, ration: Ration?, forbidden: List<Name> }
Plan is Json { writes_null = true }

fn show_plan(_: Anybody, edit tx: Tx, group: Name, day: Day) -> Plan {
  check_known(edit tx, group)
  Plan {
    cows: cows_on(edit tx, group, day),
    ration: ration_on(edit tx, group, day),
    forbidden: bans.forbidden_ingredients(edit tx, group),
  }
}
