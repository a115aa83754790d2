// The migrations, in the order in which they run. Weights are in kilograms, to the gram.
// database/rules.stet has the rules that the database checks today, and
// database/dropped_rules.stet has those that a later migration ended.
import server/db
import server/db_rules
import ./database/dropped_rules
import ./database/rules

pub type Migrations {}

// At startup the server runs any of these that it hasn't run before. To change a table, add one at
// the end, and never edit one that has run.
pub Migrations is db.Schema {
  steps = [
    // Another app has another id, so neither starts on the other's database.
    db.app_id("a1c412ec863ae20e"),
    db.step(
      "create_account",
      """
        create table account (
          name text primary key,
          role text not null,
          token_hash bytea not null unique)
        """,
    ),
    db.step("create_ingredient", "create table ingredient (name text primary key)"),
    db.step(
      "create_pile",
      """
        create table pile (
          name text primary key,
          ingredient text not null references ingredient,
          opened_on date not null);
        create table moisture_test (
          pile text not null references pile,
          day date not null,
          moisture_percent numeric(4, 2) not null check (moisture_percent between 0 and 99),
          primary key (pile, day));
        create table stock_count (
          pile text not null references pile,
          day date not null,
          kg numeric(18, 3) not null check (kg >= 0),
          primary key (pile, day))
        """,
    ),
    db.step(
      "create_group",
      """
        create table cow_group (name text primary key);
        create table head_count (
          group_name text not null references cow_group,
          day date not null,
          cows integer not null check (cows >= 0),
          primary key (group_name, day));
        create table ration (
          group_name text not null references cow_group,
          day date not null,
          daily_limit_percent numeric(5, 2) not null,
          appetite_limit_percent numeric(5, 2) not null,
          leftover_target_percent numeric(5, 2) not null,
          primary key (group_name, day));
        create table ration_line (
          group_name text not null,
          day date not null,
          pile text not null references pile,
          dry_kg_per_cow numeric(18, 3) not null check (dry_kg_per_cow > 0),
          primary key (group_name, day, pile),
          foreign key (group_name, day) references ration on delete cascade);
        create table ban (
          group_name text not null references cow_group,
          ingredient text not null references ingredient,
          primary key (group_name, ingredient))
        """,
    ),
    db.step(
      "create_report",
      """
        create table report (
          number bigint primary key,
          kind text not null check (kind in ('load', 'drop', 'discard')),
          day date not null,
          kg numeric(18, 3) not null check (kg > 0),
          pile text references pile,
          group_name text references cow_group,
          check ((pile is not null) = (kind = 'load') and (group_name is not null) = (kind = 'drop')));
        create index report_by_pile on report (pile, day);
        create index report_by_group on report (group_name, day);
        create table unloaded_lot (
          report bigint not null references report,
          pile text not null references pile,
          loaded_on date not null,
          kg numeric(18, 3) not null check (kg > 0),
          was_forbidden boolean not null,
          primary key (report, pile, loaded_on));
        create table wagon (
          is_only_row boolean primary key default true check (is_only_row),
          loaded_kg numeric(18, 3) not null,
          dropped_kg numeric(18, 3) not null,
          discarded_kg numeric(18, 3) not null);
        insert into wagon (loaded_kg, dropped_kg, discarded_kg) values (0, 0, 0);
        create table wagon_lot (
          pile text not null references pile,
          loaded_on date not null,
          kg numeric(18, 3) not null check (kg > 0),
          primary key (pile, loaded_on))
        """,
    ),
    rules.wagon_adds_up,
    rules.report_adds_up,
    db.step(
      "create_leftover",
      """
        create table leftover (
          group_name text not null references cow_group,
          day date not null,
          kg numeric(18, 3) not null check (kg >= 0),
          primary key (group_name, day))
        """,
    ),
    db.step(
      "create_sheet",
      """
        create table sheet (day date primary key);
        create table sheet_entry (
          group_name text not null references cow_group,
          day date not null references sheet,
          cows integer not null,
          appetite_percent numeric(5, 2) not null,
          daily_limit_percent numeric(5, 2) not null,
          primary key (group_name, day));
        create index sheet_entry_by_day on sheet_entry (day);
        create table sheet_portion (
          group_name text not null,
          day date not null,
          pile text not null references pile,
          ration_dry_kg numeric(18, 3) not null,
          moisture_percent numeric(4, 2) not null,
          baseline_kg numeric(18, 3) not null,
          wanted_kg numeric(18, 3) not null,
          kg numeric(18, 3) not null check (kg > 0),
          primary key (group_name, day, pile),
          foreign key (group_name, day) references sheet_entry on delete cascade)
        """,
    ),
    db.step(
      "index_portion_by_pile",
      "create index sheet_portion_by_pile on sheet_portion (pile, day)",
    ),
    db.step(
      "index_lot_by_pile",
      "create index unloaded_lot_by_pile on unloaded_lot (pile, loaded_on)",
    ),
    dropped_rules.new_portion_keeps_limit,
    dropped_rules.removed_entry_keeps_limit,
    rules.entry_has_rations_limit,
    rules.entry_is_only_replaced,
    rules.portion_is_only_replaced,

    // The wagon's totals have to be the sums of the reports so far, and this fails on a null if
    // they differ. An older build doesn't set last_report, so all its reports would be refused.
    db.step(
      "add_wagon_last_report",
      """
        alter table wagon add column last_report bigint not null default 0;
        update wagon set last_report = (
          select count(*) from report
          having count(*) = coalesce(max(number), 0)
            and coalesce(sum(kg) filter (where kind = 'load'), 0) = wagon.loaded_kg
            and coalesce(sum(kg) filter (where kind = 'drop'), 0) = wagon.dropped_kg
            and coalesce(sum(kg) filter (where kind = 'discard'), 0) = wagon.discarded_kg)
        """,
    ).block_rollback(),
    rules.wagon_has_every_report,
    rules.wagon_moves_by_reports,
    rules.wagon_is_kept,
    rules.report_is_next,
    rules.report_is_final,
    rules.report_is_kept,
    rules.lot_aboard_adds_up,
    rules.unloaded_lots_add_up,
    rules.unloaded_lot_is_final,
    rules.unloaded_lot_is_kept,

    // These two columns are a baselines.AppetiteScale. An entry in which they're equal scales
    // nothing.
    db.step(
      "add_entry_last_appetite",
      """
        alter table sheet_entry
          add column old_appetite_percent numeric(5, 2) not null default 100,
          add column restated_appetite_percent numeric(5, 2) not null default 100
        """,
    ),
    dropped_rules.new_portion_keeps_restated_limit,
    dropped_rules.removed_entry_keeps_restated_limit,
    rules.entry_restates_by_ration,
    db_rules.drop("new_portion_keeps_limit"),
    db_rules.drop("removed_entry_keeps_limit"),
    db.step(
      "create_moisture_range",
      """
        create table moisture_range (
          ingredient text primary key references ingredient,
          least_percent numeric(4, 2) not null,
          most_percent numeric(4, 2) not null,
          check (0 <= least_percent and least_percent <= most_percent and most_percent <= 99))
        """,
    ),
    rules.new_test_is_in_range,
    rules.corrected_test_is_in_range,

    // bans.stet says how this differs from past_ban.
    db.step(
      "create_lifted_ban",
      """
        create table lifted_ban (
          group_name text not null references cow_group,
          ingredient text not null references ingredient,
          last_lifted_on date not null,
          primary key (group_name, ingredient))
        """,
    ),
    rules.entry_after_limit_0_scales_nothing,
    dropped_rules.new_pile_follows_its_ingredient,

    // A changeover holds from set_on until the day before ended_on.
    db.step(
      "create_changeover",
      """
        create table changeover (
          pile text not null references pile,
          set_on date not null,
          ended_on date not null default 'infinity' check (ended_on > set_on),
          successor text not null references pile check (successor <> pile),
          first_day date not null,
          days integer not null check (days between 1 and 30),
          empty_from date,
          primary key (pile, set_on));
        create index changeover_by_successor on changeover (successor)
        """,
    ),
    rules.changeover_keeps_ingredient,
    rules.successor_has_no_changeover,
    rules.empty_pile_is_on_no_sheet,

    // The first dropped_kg of a group's day count as counted_kg toward its sheet.
    db.step(
      "create_rescaled_drops",
      """
        create table rescaled_drops (
          group_name text not null references cow_group,
          day date not null,
          dropped_kg numeric(18, 3) not null check (dropped_kg > 0),
          counted_kg numeric(18, 3) not null check (counted_kg >= 0),
          primary key (group_name, day))
        """,
    ),
    db.step(
      "create_pile_step",
      """
        create table pile_step (
          pile text primary key references pile,
          kg numeric(18, 3) not null check (kg > 0 and kg <= 100))
        """,
    ),
    db.step("add_portion_step", "alter table sheet_portion add column step_kg numeric(18, 3)"),
    rules.new_portion_keeps_baseline,
    rules.removed_entry_keeps_baselines,
    rules.new_pile_inherits_baseline,
    db_rules.drop("new_portion_keeps_restated_limit"),
    db_rules.drop("removed_entry_keeps_restated_limit"),
    db_rules.drop("new_pile_follows_its_ingredient"),
    db.step(
      "add_entry_ration_piles",
      "alter table sheet_entry add column ration_piles text[] not null default array[]::text[]",
    ),

    // A ban from before this migration has no set_on, and leaves no past_ban when it's lifted.
    db.step("add_ban_set_on", "alter table ban add column set_on date"),
    db.step(
      "create_past_ban",
      """
        create table past_ban (
          group_name text not null references cow_group,
          ingredient text not null references ingredient,
          set_on date not null,
          lifted_on date not null,
          primary key (group_name, lifted_on, set_on, ingredient))
        """,
    ),
  ]
}
