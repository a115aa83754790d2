// What a group must not be fed. A ban isn't part of a ration, so it takes hold at once, and no
// ration can lift it. Throughout the program, a list called `forbidden` holds ingredients, and a
// list of piles says so in its name.
//
// Three tables keep the bans:
// - `ban` has those that stand. One that an older build set has no known start.
// - `past_ban` has the first and last days of each lifted ban whose start is known. A late drop is
//   flagged by these.
// - `lifted_ban` has the day on which an ingredient was last allowed again, which is all that
//   appetite needs. `past_ban` can't stand in for it, since that lacks the bans with no known
//   start, and those that an older build lifted.
import sql { Row, Rows }
import server/db { Tx }
import server/http
import server/verbs { Verbs }
import ./access { Nutritionist }
import ./adjustment { Portion }
import ./calendar
import ./groups
import ./ingredients
import ./units { Day, Name }

pub fn add_routes(edit router: http.Router<Text>) {
  router.change("PUT /groups/:group/forbidden/:ingredient", forbid)
  router.change("DELETE /groups/:group/forbidden/:ingredient", allow)
}

fn forbid(nutritionist: Nutritionist, edit tx: Tx, group: Name, ingredient: Name) {
  groups.check_known(edit tx, group)
  ingredients.check_known(edit tx, ingredient)
  tx.execute("""
    insert into {access.edit_bans(nutritionist)} (group_name, ingredient, set_on)
    values ({group}, {ingredient}, {calendar.today()}) on conflict (group_name, ingredient) do nothing
    """)
}

fn allow(nutritionist: Nutritionist, edit tx: Tx, group: Name, ingredient: Name) {
  today = calendar.today()

  // For late drops.
  tx.execute("""
    insert into {access.edit_past_bans(nutritionist)} (group_name, ingredient, set_on, lifted_on)
    select group_name, ingredient, set_on, {today}::date from {access.bans()}
    where group_name = {group} and ingredient = {ingredient} and set_on is not null
    on conflict (group_name, lifted_on, set_on, ingredient) do nothing
    """)
  tx.must_change("""
    delete from {access.edit_bans(nutritionist)}
    where group_name = {group} and ingredient = {ingredient}
    """)

  // For appetite, even if the ban had no known start.
  tx.execute("""
    insert into {access.edit_lifted_bans(nutritionist)} (group_name, ingredient, last_lifted_on)
    values ({group}, {ingredient}, {today})
    on conflict (group_name, ingredient) do update set last_lifted_on = excluded.last_lifted_on
    """)
}

// ## The bans that stand

pub fn forbidden_ingredients(edit tx: Tx, group: Name) -> List<Name> {
  tx.all<Name>(
    "select ingredient from {access.bans()} where group_name = {group} order by ingredient"
  )
}

pub fn forbidden_piles(edit tx: Tx, group: Name) -> List<Name> {
  tx.all<Name>("""
    select pile.name from {access.bans()} ban join {access.piles()} pile using (ingredient)
    where ban.group_name = {group}
    """)
}

pub data AllowedPortion is Row { group_name: Name, day: Day, ingredient: Name, portion: Portion }

// Every sheet's portions, less those that are now forbidden to their group, to select from.
pub fn allowed_portions() -> Rows<AllowedPortion> {
  """
    select portion.*, pile.ingredient
    from {access.sheet_portions()} portion join {access.piles()} pile on pile.name = portion.pile
    where not exists (
      select 1 from {access.bans()} ban
      where ban.group_name = portion.group_name and ban.ingredient = pile.ingredient)
    """
}

// ## The bans of an earlier day

// For a day that's over, these are the piles that were forbidden at any time on it. A ban with no
// known start counts for every day, for as long as it stands.
pub fn piles_flagged_in_drop(edit tx: Tx, group: Name, day: Day) -> List<Name> {
  if day >= calendar.today() { return forbidden_piles(edit tx, group) }

  tx.all<Name>("""
    select name from {access.piles()} where ingredient in (
      select ingredient from {access.bans()}
      where group_name = {group} and (set_on is null or set_on <= {day})
      union
      select ingredient from {access.past_bans()}
      where group_name = {group} and set_on <= {day} and lifted_on >= {day})
    """)
}

// The piles that are forbidden now, or whose ban was lifted on the meal's day or a later one. Feed
// that was kept from the cows isn't feed that they refused, even once it's allowed again.
pub fn piles_withheld_from_meal(edit tx: Tx, group: Name, day: Day) -> List<Name> {
  tx.all<Name>("""
    select name from {access.piles()} where ingredient in (
      select ingredient from {access.bans()} where group_name = {group}
      union
      select ingredient from {access.lifted_bans()}
      where group_name = {group} and last_lifted_on >= {day})
    """)
}
