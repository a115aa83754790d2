// Who is calling, and which tables they may change. Everyone who is signed in works in the same
// barn, and may read all of its records. To write a table, a handler needs the right caller.

import error
import json { Json }
import keys
import sql { Everyone, Row, Rows, Writable }
import server/auth
import server/http { SignedIn, Staff }
import server/tables
import server/verbs

// ## Callers

// In order of rank, since the library knows a role by its number.
pub type Role = robot | worker | nutritionist | manager
pub Role is Json
pub Role is Row

pub type Anybody = SignedIn<Text>
pub type Manager = Staff<Text>

// Each of these also admits the roles above it.
pub type Worker = verbs.HasRole<Text, 1>
pub type Nutritionist = verbs.HasRole<Text, 2>

expect Int(Role.worker) == 1 and Int(Role.nutritionist) == 2

// The manager can stand in for the robot, as when a load is mixed by hand.
pub check Robot {}

pub Robot is verbs.Caller<Text> {
  checks = ["robot or manager"]
  fn admit(take by: SignedIn<Text>, _given: (), edit _tx: verbs.NoDatabase) -> Robot {
    if by.role != Int(Role.robot) and by.role != Int(Role.manager) { fail error.forbidden() }
    Robot {}
  }
}

data TokenOwner is Row { name: Text, role: Role }

// The admin's token is a setting, and signs in a manager. Every other is stored, as its hash.
pub fn sign_in(request: http.SignInRequest, admin_token: keys.Key) -> auth.SignIn<Text> {
  proof = auth.verify_key("ADMIN_TOKEN", request.bearer(), admin_token) catch e {
    return auth.key_unavailable(e)
  }

  if proof is not none {
    return auth.by_proof_lookup(proof, _ => :found("admin", Int(Role.manager)))
  }

  auth.by_hash(request.bearer(), hash => {
    owner = Accounts.whole().find_by_token<TokenOwner>("token_hash", hash) else return :unknown
    :found("account:{owner.name}", Int(owner.role))
  })
}

// ## Tables

pub type Accounts {}
Accounts is tables.Shared { name = "account" }
pub fn edit_accounts(_: Manager) -> Writable<Accounts, Everyone> { Accounts.rows() }

pub type Ingredients {}
Ingredients is tables.Shared { name = "ingredient" }
pub fn ingredients() -> Rows<Ingredients> { Ingredients.rows().read_only() }
pub fn edit_ingredients(_: Worker) -> Writable<Ingredients, Everyone> { Ingredients.rows() }

pub type MoistureRanges {}
MoistureRanges is tables.Shared { name = "moisture_range" }
pub fn moisture_ranges() -> Rows<MoistureRanges> { MoistureRanges.rows().read_only() }

pub fn edit_moisture_ranges(_: Nutritionist) -> Writable<MoistureRanges, Everyone> {
  MoistureRanges.rows()
}

pub type Piles {}
Piles is tables.Shared { name = "pile" }
pub fn piles() -> Rows<Piles> { Piles.rows().read_only() }
pub fn edit_piles(_: Worker) -> Writable<Piles, Everyone> { Piles.rows() }

pub type MoistureTests {}
MoistureTests is tables.Shared { name = "moisture_test" }
pub fn moisture_tests() -> Rows<MoistureTests> { MoistureTests.rows().read_only() }
pub fn edit_moisture_tests(_: Worker) -> Writable<MoistureTests, Everyone> { MoistureTests.rows() }

pub type StockCounts {}
StockCounts is tables.Shared { name = "stock_count" }
pub fn stock_counts() -> Rows<StockCounts> { StockCounts.rows().read_only() }
pub fn edit_stock_counts(_: Worker) -> Writable<StockCounts, Everyone> { StockCounts.rows() }

pub type PileSteps {}
PileSteps is tables.Shared { name = "pile_step" }
pub fn pile_steps() -> Rows<PileSteps> { PileSteps.rows().read_only() }
pub fn edit_pile_steps(_: Nutritionist) -> Writable<PileSteps, Everyone> { PileSteps.rows() }

pub type Changeovers {}

Changeovers is tables.Shared {
  name = "changeover"
  fixed = ["pile", "set_on", "successor", "first_day", "days"]
}

pub fn changeovers() -> Rows<Changeovers> { Changeovers.rows().read_only() }
pub fn edit_changeovers(_: Nutritionist) -> Writable<Changeovers, Everyone> { Changeovers.rows() }

// A worker may only mark a pile empty.
pub fn edit_empty_marks(_: Worker) -> Writable<Changeovers, Everyone> {
  Changeovers.rows().restrict_to("true", after_write: "empty_from is not null")
}

pub type Groups {}
Groups is tables.Shared { name = "cow_group" }
pub fn groups() -> Rows<Groups> { Groups.rows().read_only() }
pub fn edit_groups(_: Worker) -> Writable<Groups, Everyone> { Groups.rows() }

pub type HeadCounts {}
HeadCounts is tables.Shared { name = "head_count" }
pub fn head_counts() -> Rows<HeadCounts> { HeadCounts.rows().read_only() }
pub fn edit_head_counts(_: Worker) -> Writable<HeadCounts, Everyone> { HeadCounts.rows() }

pub type Rations {}
Rations is tables.Shared { name = "ration" }
pub fn rations() -> Rows<Rations> { Rations.rows().read_only() }
pub fn edit_rations(_: Nutritionist) -> Writable<Rations, Everyone> { Rations.rows() }

pub type RationLines {}
RationLines is tables.Shared { name = "ration_line" }
pub fn ration_lines() -> Rows<RationLines> { RationLines.rows().read_only() }
pub fn edit_ration_lines(_: Nutritionist) -> Writable<RationLines, Everyone> { RationLines.rows() }

pub type Bans {}
Bans is tables.Shared { name = "ban" }
pub fn bans() -> Rows<Bans> { Bans.rows().read_only() }
pub fn edit_bans(_: Nutritionist) -> Writable<Bans, Everyone> { Bans.rows() }

pub type LiftedBans {}
LiftedBans is tables.Shared { name = "lifted_ban" }
pub fn lifted_bans() -> Rows<LiftedBans> { LiftedBans.rows().read_only() }
pub fn edit_lifted_bans(_: Nutritionist) -> Writable<LiftedBans, Everyone> { LiftedBans.rows() }

pub type PastBans {}
PastBans is tables.Shared { name = "past_ban" }
pub fn past_bans() -> Rows<PastBans> { PastBans.rows().read_only() }
pub fn edit_past_bans(_: Nutritionist) -> Writable<PastBans, Everyone> { PastBans.rows() }

pub type Reports {}
Reports is tables.Shared { name = "report" }
pub fn reports() -> Rows<Reports> { Reports.rows().read_only() }
pub fn edit_reports(_: Robot) -> Writable<Reports, Everyone> { Reports.rows() }

pub type UnloadedLots {}
UnloadedLots is tables.Shared { name = "unloaded_lot" }
pub fn unloaded_lots() -> Rows<UnloadedLots> { UnloadedLots.rows().read_only() }
pub fn edit_unloaded_lots(_: Robot) -> Writable<UnloadedLots, Everyone> { UnloadedLots.rows() }

pub type WagonTotals {}
WagonTotals is tables.Shared { name = "wagon" }
pub fn wagon_totals() -> Rows<WagonTotals> { WagonTotals.rows().read_only() }
pub fn edit_wagon_totals(_: Robot) -> Writable<WagonTotals, Everyone> { WagonTotals.rows() }

pub type WagonLots {}
WagonLots is tables.Shared { name = "wagon_lot" }
pub fn wagon_lots() -> Rows<WagonLots> { WagonLots.rows().read_only() }
pub fn edit_wagon_lots(_: Robot) -> Writable<WagonLots, Everyone> { WagonLots.rows() }

pub type Leftovers {}
Leftovers is tables.Shared { name = "leftover" }
pub fn leftovers() -> Rows<Leftovers> { Leftovers.rows().read_only() }
pub fn edit_leftovers(_: Worker) -> Writable<Leftovers, Everyone> { Leftovers.rows() }

// A sheet follows from the other tables, so anybody may have one worked out.

pub type Sheets {}
Sheets is tables.Shared { name = "sheet" }
pub fn sheets() -> Writable<Sheets, Everyone> { Sheets.rows() }

pub type SheetEntries {}
SheetEntries is tables.Shared { name = "sheet_entry" }
pub fn sheet_entries() -> Writable<SheetEntries, Everyone> { SheetEntries.rows() }

pub type SheetPortions {}
SheetPortions is tables.Shared { name = "sheet_portion" }
pub fn sheet_portions() -> Writable<SheetPortions, Everyone> { SheetPortions.rows() }

pub type RescaledDrops {}
RescaledDrops is tables.Shared { name = "rescaled_drops" }
pub fn rescaled_drops() -> Rows<RescaledDrops> { RescaledDrops.rows().read_only() }
pub fn edit_rescaled_drops(_: Worker) -> Writable<RescaledDrops, Everyone> { RescaledDrops.rows() }
