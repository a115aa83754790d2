// The tables. Weights are in kilograms, to the gram.
import server/db
import server/db_rules

pub type Migrations {}

// At startup the server runs any of these that it hasn't run before. To change a table, add a step
// at the end, and never edit one that has run.
pub Migrations is db.Schema {
  steps = [
    // Another app has another id, so neither starts on the other's database.
    db.app_id("a1c412ec863ae20e"),
    db.step(
      "create_account",
      """
        create table account (
          name text primary key,
          role text not null,
          token_hash bytea not null unique)
        """,
    ),
    db.step("create_ingredient", "create table ingredient (name text primary key)"),
    db.step(
      "create_pile",
      """
        create table pile (
          name text primary key,
          ingredient text not null references ingredient,
          opened_on date not null);
        create table moisture_test (
          pile text not null references pile,
          day date not null,
          moisture_percent numeric(4, 2) not null check (moisture_percent between 0 and 99),
          primary key (pile, day));
        create table stock_count (
          pile text not null references pile,
          day date not null,
          kg numeric(18, 3) not null check (kg >= 0),
          primary key (pile, day))
        """,
    ),
    db.step(
      "create_group",
      """
        create table cow_group (name text primary key);
        create table head_count (
          group_name text not null references cow_group,
          day date not null,
          cows integer not null check (cows >= 0),
          primary key (group_name, day));
        create table ration (
          group_name text not null references cow_group,
          day date not null,
          daily_limit_percent numeric(5, 2) not null,
          appetite_limit_percent numeric(5, 2) not null,
          leftover_target_percent numeric(5, 2) not null,
          primary key (group_name, day));
        create table ration_line (
          group_name text not null,
          day date not null,
          pile text not null references pile,
          dry_kg_per_cow numeric(18, 3) not null check (dry_kg_per_cow > 0),
          primary key (group_name, day, pile),
          foreign key (group_name, day) references ration on delete cascade);
        create table ban (
          group_name text not null references cow_group,
          ingredient text not null references ingredient,
          primary key (group_name, ingredient))
        """,
    ),
    db.step(
      "create_report",
      """
        create table report (
          number bigint primary key,
          kind text not null check (kind in ('load', 'drop', 'discard')),
          day date not null,
          kg numeric(18, 3) not null check (kg > 0),
          pile text references pile,
          group_name text references cow_group,
          check ((pile is not null) = (kind = 'load') and (group_name is not null) = (kind = 'drop')));
        create index report_by_pile on report (pile, day);
        create index report_by_group on report (group_name, day);
        create table unloaded_lot (
          report bigint not null references report,
          pile text not null references pile,
          loaded_on date not null,
          kg numeric(18, 3) not null check (kg > 0),
          was_forbidden boolean not null,
          primary key (report, pile, loaded_on));
        create table wagon (
          is_only_row boolean primary key default true check (is_only_row),
          loaded_kg numeric(18, 3) not null,
          dropped_kg numeric(18, 3) not null,
          discarded_kg numeric(18, 3) not null);
        insert into wagon (loaded_kg, dropped_kg, discarded_kg) values (0, 0, 0);
        create table wagon_lot (
          pile text not null references pile,
          loaded_on date not null,
          kg numeric(18, 3) not null check (kg > 0),
          primary key (pile, loaded_on))
        """,
    ),
    db_rules.always(
      "wagon_adds_up",
      "wagon",
      "loaded_kg = dropped_kg + discarded_kg + (select coalesce(sum(kg), 0) from wagon_lot)",
    ),
    db_rules.on_insert(
      "report_adds_up",
      "report",
      "new.kind = 'load' or new.kg = (select sum(kg) from unloaded_lot where report = new.number)",
    ),
    db.step(
      "create_leftover",
      """
        create table leftover (
          group_name text not null references cow_group,
          day date not null,
          kg numeric(18, 3) not null check (kg >= 0),
          primary key (group_name, day))
        """,
    ),
    db.step(
      "create_sheet",
      """
        create table sheet (day date primary key);
        create table sheet_entry (
          group_name text not null references cow_group,
          day date not null references sheet,
          cows integer not null,
          appetite_percent numeric(5, 2) not null,
          daily_limit_percent numeric(5, 2) not null,
          primary key (group_name, day));
        create index sheet_entry_by_day on sheet_entry (day);
        create table sheet_portion (
          group_name text not null,
          day date not null,
          pile text not null references pile,
          ration_dry_kg numeric(18, 3) not null,
          moisture_percent numeric(4, 2) not null,
          baseline_kg numeric(18, 3) not null,
          wanted_kg numeric(18, 3) not null,
          kg numeric(18, 3) not null check (kg > 0),
          primary key (group_name, day, pile),
          foreign key (group_name, day) references sheet_entry on delete cascade)
        """,
    ),
    db.step(
      "index_portion_by_pile",
      "create index sheet_portion_by_pile on sheet_portion (pile, day)",
    ),
    db.step(
      "index_lot_by_pile",
      "create index unloaded_lot_by_pile on unloaded_lot (pile, loaded_on)",
    ),

    // Each weight is within the limit of its baseline, which is the same pile's weight on the
    // group's sheet before, scaled by the ration and rounded up. A write can only break that on its
    // own day or a later one, so these rules don't go through the past, as `always` would. Nor
    // do they use joins, which Postgres plans as scans of a group's whole history.
    db_rules.on_insert(
      "new_portion_keeps_limit",
      "sheet_portion",
      """
        not exists (
          select 1 from sheet_portion later
          where later.group_name = new.group_name and later.pile = new.pile and later.day >= new.day
            and (abs(later.kg - later.baseline_kg) * 100 > later.baseline_kg * (
                select entry.daily_limit_percent from sheet_entry entry
                where entry.group_name = later.group_name and entry.day = later.day)
              or (
                select (later.baseline_kg * prior.ration_dry_kg < prior.kg * later.ration_dry_kg
                  or (later.baseline_kg - 0.001) * prior.ration_dry_kg >= prior.kg * later.ration_dry_kg)
                from sheet_portion prior
                where prior.group_name = later.group_name and prior.pile = later.pile and prior.day = (
                  select max(earlier.day) from sheet_entry earlier
                  where earlier.group_name = later.group_name and earlier.day < later.day))))
        """,
    ).ignorable(),
    db_rules.on_delete(
      "removed_entry_keeps_limit",
      "sheet_entry",
      """
        not exists (
          select 1 from sheet_portion later
          where later.group_name = old.group_name and later.day > old.day
            and (abs(later.kg - later.baseline_kg) * 100 > later.baseline_kg * (
                select entry.daily_limit_percent from sheet_entry entry
                where entry.group_name = later.group_name and entry.day = later.day)
              or (
                select (later.baseline_kg * prior.ration_dry_kg < prior.kg * later.ration_dry_kg
                  or (later.baseline_kg - 0.001) * prior.ration_dry_kg >= prior.kg * later.ration_dry_kg)
                from sheet_portion prior
                where prior.group_name = later.group_name and prior.pile = later.pile and prior.day = (
                  select max(earlier.day) from sheet_entry earlier
                  where earlier.group_name = later.group_name and earlier.day < later.day))))
        """,
    ).ignorable(),
    db_rules.on_insert(
      "entry_has_rations_limit",
      "sheet_entry",
      """
        new.daily_limit_percent = (
          select daily_limit_percent from ration
          where group_name = new.group_name and day <= new.day order by day desc limit 1)
        """,
    ).ignorable(),
    db_rules.on_update("entry_is_only_replaced", "sheet_entry", "false").ignorable(),
    db_rules.on_update("portion_is_only_replaced", "sheet_portion", "false").ignorable(),

    // The wagon's totals are the sums of the reports. Adding them all up at each write would slow
    // with the years, so this step does it once, and fails on a null if they differ. From then on
    // reports are only added at the end, and the totals move by just the new ones. An older build
    // doesn't set last_report, so all its reports would be refused.
    db.step(
      "add_wagon_last_report",
      """
        alter table wagon add column last_report bigint not null default 0;
        update wagon set last_report = (
          select count(*) from report
          having count(*) = coalesce(max(number), 0)
            and coalesce(sum(kg) filter (where kind = 'load'), 0) = wagon.loaded_kg
            and coalesce(sum(kg) filter (where kind = 'drop'), 0) = wagon.dropped_kg
            and coalesce(sum(kg) filter (where kind = 'discard'), 0) = wagon.discarded_kg)
        """,
    ).block_rollback(),
    db_rules.always(
      "wagon_has_every_report",
      "wagon",
      "last_report = (select coalesce(max(number), 0) from report)",
    ),
    db_rules.on_update(
      "wagon_moves_by_reports",
      "wagon",
      """
        new.last_report >= old.last_report and (
          select coalesce(sum(kg) filter (where kind = 'load'), 0) = new.loaded_kg - old.loaded_kg
            and coalesce(sum(kg) filter (where kind = 'drop'), 0) = new.dropped_kg - old.dropped_kg
            and coalesce(sum(kg) filter (where kind = 'discard'), 0)
              = new.discarded_kg - old.discarded_kg
          from report where number > old.last_report and number <= new.last_report)
        """,
    ),
    db_rules.on_delete("wagon_is_kept", "wagon", "false"),
    db_rules.on_insert(
      "report_is_next",
      "report",
      "(new.number = 1 or exists (select 1 from report where number = new.number - 1))",
    ),
    db_rules.on_update("report_is_final", "report", "false"),
    db_rules.on_delete("report_is_kept", "report", "false"),

    // What was loaded from a pile on a day is in a drop, in a discard or still aboard. The first
    // rule says so of each lot that's aboard, and the second of each lot as its last gram leaves.
    db_rules.always(
      "lot_aboard_adds_up",
      "wagon_lot",
      """
        wagon_lot.kg = (
          select sum(kg) from report where pile = wagon_lot.pile and day = wagon_lot.loaded_on
        ) - (
          select coalesce(sum(kg), 0) from unloaded_lot
          where pile = wagon_lot.pile and loaded_on = wagon_lot.loaded_on)
        """,
    ),
    db_rules.on_insert(
      "unloaded_lots_add_up",
      "unloaded_lot",
      """
        (select sum(kg) from unloaded_lot where report = new.report)
          = (select kg from report where number = new.report and kind <> 'load')
        and not exists (
          select 1 from unloaded_lot lot
          where lot.report = new.report and case
            when exists (select 1 from wagon_lot where pile = lot.pile and loaded_on = lot.loaded_on)
            then false
            else (select sum(kg) from unloaded_lot where pile = lot.pile and loaded_on = lot.loaded_on)
              <> (select coalesce(sum(kg), 0) from report where pile = lot.pile and day = lot.loaded_on)
            end)
        """,
    ),
    db_rules.on_update("unloaded_lot_is_final", "unloaded_lot", "false"),
    db_rules.on_delete("unloaded_lot_is_kept", "unloaded_lot", "false"),

    // A new ration may restate the last sheet's appetite, which scales the baselines too, so the
    // two rules about the limit are replaced. An entry whose two columns are equal scales nothing.
    db.step(
      "add_entry_last_appetite",
      """
        alter table sheet_entry
          add column old_appetite_percent numeric(5, 2) not null default 100,
          add column restated_appetite_percent numeric(5, 2) not null default 100
        """,
    ),
    db_rules.on_insert(
      "new_portion_keeps_restated_limit",
      "sheet_portion",
      """
        not exists (
          select 1 from sheet_portion later
          where later.group_name = new.group_name and later.pile = new.pile and later.day >= new.day
            and (
              select abs(later.kg - later.baseline_kg) * 100 > later.baseline_kg * entry.daily_limit_percent
                or (
                  select later.baseline_kg * prior.ration_dry_kg * entry.old_appetite_percent
                      < prior.kg * later.ration_dry_kg * entry.restated_appetite_percent
                    or (later.baseline_kg - 0.001) * prior.ration_dry_kg * entry.old_appetite_percent
                      >= prior.kg * later.ration_dry_kg * entry.restated_appetite_percent
                  from sheet_portion prior
                  where prior.group_name = later.group_name and prior.pile = later.pile and prior.day = (
                    select max(earlier.day) from sheet_entry earlier
                    where earlier.group_name = later.group_name and earlier.day < later.day))
              from sheet_entry entry where entry.group_name = later.group_name and entry.day = later.day))
        """,
    ),
    db_rules.on_delete(
      "removed_entry_keeps_restated_limit",
      "sheet_entry",
      """
        not exists (
          select 1 from sheet_portion later
          where later.group_name = old.group_name and later.day > old.day
            and (
              select abs(later.kg - later.baseline_kg) * 100 > later.baseline_kg * entry.daily_limit_percent
                or (
                  select later.baseline_kg * prior.ration_dry_kg * entry.old_appetite_percent
                      < prior.kg * later.ration_dry_kg * entry.restated_appetite_percent
                    or (later.baseline_kg - 0.001) * prior.ration_dry_kg * entry.old_appetite_percent
                      >= prior.kg * later.ration_dry_kg * entry.restated_appetite_percent
                  from sheet_portion prior
                  where prior.group_name = later.group_name and prior.pile = later.pile and prior.day = (
                    select max(earlier.day) from sheet_entry earlier
                    where earlier.group_name = later.group_name and earlier.day < later.day))
              from sheet_entry entry where entry.group_name = later.group_name and entry.day = later.day))
        """,
    ),

    // So that restating is no way round the limit, it has to be just what the change in the allowed
    // dry feed per cow calls for.
    db_rules.on_insert(
      "entry_restates_by_ration",
      "sheet_entry",
      """
        new.restated_appetite_percent = new.old_appetite_percent or (
          select new.old_appetite_percent = prior.appetite_percent and new.restated_appetite_percent = (
            select greatest(least(prior.appetite_percent, 100), least(greatest(prior.appetite_percent, 100), round(
              prior.appetite_percent * new.cows * sum(portion.ration_dry_kg) filter (where portion.day = prior.day)
                / (prior.cows * sum(portion.ration_dry_kg) filter (where portion.day = new.day)), 2)))
            from sheet_portion portion
            where portion.group_name = new.group_name and portion.day in (prior.day, new.day)
              and not exists (
                select 1 from ban where ban.group_name = new.group_name
                  and ban.ingredient = (select pile.ingredient from pile where pile.name = portion.pile))
            having count(distinct portion.day) = 2)
          from sheet_entry prior
          where prior.group_name = new.group_name and prior.day < new.day order by prior.day desc limit 1)
        """,
    ),
    db_rules.drop("new_portion_keeps_limit"),
    db_rules.drop("removed_entry_keeps_limit"),
    db.step(
      "create_moisture_range",
      """
        create table moisture_range (
          ingredient text primary key references ingredient,
          least_percent numeric(4, 2) not null,
          most_percent numeric(4, 2) not null,
          check (0 <= least_percent and least_percent <= most_percent and most_percent <= 99))
        """,
    ),

    // Earlier tests stand when a range is set, so this can't be an `always`.
    db_rules.on_insert(
      "new_test_is_in_range",
      "moisture_test",
      """
        not exists (
          select 1 from moisture_range allowed
          where allowed.ingredient = (select pile.ingredient from pile where pile.name = new.pile)
            and new.moisture_percent not between allowed.least_percent and allowed.most_percent)
        """,
    ),
    db_rules.on_update(
      "corrected_test_is_in_range",
      "moisture_test",
      """
        not exists (
          select 1 from moisture_range allowed
          where allowed.ingredient = (select pile.ingredient from pile where pile.name = new.pile)
            and new.moisture_percent not between allowed.least_percent and allowed.most_percent)
        """,
    ),
    db.step(
      "create_lifted_ban",
      """
        create table lifted_ban (
          group_name text not null references cow_group,
          ingredient text not null references ingredient,
          last_lifted_on date not null,
          primary key (group_name, ingredient))
        """,
    ),
    db_rules.on_insert(
      "entry_after_limit_0_scales_nothing",
      "sheet_entry",
      """
        new.restated_appetite_percent = new.old_appetite_percent or (
          select prior.daily_limit_percent > 0 from sheet_entry prior
          where prior.group_name = new.group_name and prior.day < new.day order by prior.day desc limit 1)
        """,
    ),

    // A pile that wasn't on the group's sheet before starts from its ingredient's dry feed there.
    db_rules.on_insert(
      "new_pile_follows_its_ingredient",
      "sheet_entry",
      """
        not exists (
          select 1 from sheet_portion later
          where later.group_name = new.group_name and later.day = new.day
            and (
              select case
                when exists (
                  select 1 from sheet_portion same
                  where same.group_name = new.group_name and same.day = entry.day and same.pile = later.pile)
                then false
                else (
                  select sum(prior.kg * (100 - prior.moisture_percent)) * later.ration_dry_kg * new.restated_appetite_percent
                      > later.baseline_kg * sum(prior.ration_dry_kg) * new.old_appetite_percent * (100 - later.moisture_percent)
                    or sum(prior.kg * (100 - prior.moisture_percent)) * later.ration_dry_kg * new.restated_appetite_percent
                      <= (later.baseline_kg - 0.001) * sum(prior.ration_dry_kg) * new.old_appetite_percent * (100 - later.moisture_percent)
                  from sheet_portion prior
                  where prior.group_name = new.group_name and prior.day = entry.day
                    and (select pile.ingredient from pile where pile.name = prior.pile)
                      = (select pile.ingredient from pile where pile.name = later.pile))
                end
              from sheet_entry entry
              where entry.group_name = new.group_name and entry.day < new.day order by entry.day desc limit 1))
        """,
    ),

    // A changeover holds from set_on until the day before ended_on.
    db.step(
      "create_changeover",
      """
        create table changeover (
          pile text not null references pile,
          set_on date not null,
          ended_on date not null default 'infinity' check (ended_on > set_on),
          successor text not null references pile check (successor <> pile),
          first_day date not null,
          days integer not null check (days between 1 and 30),
          empty_from date,
          primary key (pile, set_on));
        create index changeover_by_successor on changeover (successor)
        """,
    ),
    db_rules.always(
      "changeover_keeps_ingredient",
      "changeover",
      """
        (select ingredient from pile where name = changeover.pile)
          = (select ingredient from pile where name = changeover.successor)
        """,
    ),

    // The changeover that closed a circle would have to break this.
    db_rules.on_insert(
      "successor_has_no_changeover",
      "changeover",
      "not exists (select 1 from changeover other where other.pile = new.successor and other.ended_on > new.set_on)",
    ),
    db_rules.always(
      "empty_pile_is_on_no_sheet",
      "changeover",
      """
        not exists (
          select 1 from sheet_portion portion
          where portion.pile = changeover.pile
            and portion.day >= changeover.empty_from and portion.day < changeover.ended_on)
        """,
    ),

    // The first dropped_kg of a group's day count as counted_kg toward its sheet.
    db.step(
      "create_rescaled_drops",
      """
        create table rescaled_drops (
          group_name text not null references cow_group,
          day date not null,
          dropped_kg numeric(18, 3) not null check (dropped_kg > 0),
          counted_kg numeric(18, 3) not null check (counted_kg >= 0),
          primary key (group_name, day))
        """,
    ),
    db.step(
      "create_pile_step",
      """
        create table pile_step (
          pile text primary key references pile,
          kg numeric(18, 3) not null check (kg > 0 and kg <= 100))
        """,
    ),
    db.step("add_portion_step", "alter table sheet_portion add column step_kg numeric(18, 3)"),

    // Restating stops at the new ration's own weight, so the three rules about baselines are
    // replaced. A baseline is the middle one of three weights, each rounded up to the gram: the
    // last one scaled without restating, the same with it, and the ration's own.
    db_rules.on_insert(
      "new_portion_keeps_baseline",
      "sheet_portion",
      """
        not exists (
          select 1 from sheet_portion later
          where later.group_name = new.group_name and later.pile = new.pile and later.day >= new.day
            and (
              select abs(later.kg - later.baseline_kg) * 100 > later.baseline_kg * entry.daily_limit_percent
                or (
                  select later.baseline_kg * 1000 <> (
                    select div(1000 * weight.dividend, weight.divisor) + sign(mod(1000 * weight.dividend, weight.divisor))
                    from (values
                      (prior.kg * later.ration_dry_kg, prior.ration_dry_kg),
                      (prior.kg * later.ration_dry_kg * entry.restated_appetite_percent,
                        prior.ration_dry_kg * entry.old_appetite_percent),
                      (later.ration_dry_kg * 10000, (100 - prior.moisture_percent) * (
                        select 100 - ration.leftover_target_percent from ration
                        where ration.group_name = later.group_name and ration.day <= later.day
                        order by ration.day desc limit 1))
                    ) as weight (dividend, divisor)
                    order by 1 offset 1 limit 1)
                  from sheet_portion prior
                  where prior.group_name = later.group_name and prior.pile = later.pile and prior.day = (
                    select max(earlier.day) from sheet_entry earlier
                    where earlier.group_name = later.group_name and earlier.day < later.day))
              from sheet_entry entry where entry.group_name = later.group_name and entry.day = later.day))
        """,
    ),
    db_rules.on_delete(
      "removed_entry_keeps_baselines",
      "sheet_entry",
      """
        not exists (
          select 1 from sheet_portion later
          where later.group_name = old.group_name and later.day > old.day
            and (
              select abs(later.kg - later.baseline_kg) * 100 > later.baseline_kg * entry.daily_limit_percent
                or (
                  select later.baseline_kg * 1000 <> (
                    select div(1000 * weight.dividend, weight.divisor) + sign(mod(1000 * weight.dividend, weight.divisor))
                    from (values
                      (prior.kg * later.ration_dry_kg, prior.ration_dry_kg),
                      (prior.kg * later.ration_dry_kg * entry.restated_appetite_percent,
                        prior.ration_dry_kg * entry.old_appetite_percent),
                      (later.ration_dry_kg * 10000, (100 - prior.moisture_percent) * (
                        select 100 - ration.leftover_target_percent from ration
                        where ration.group_name = later.group_name and ration.day <= later.day
                        order by ration.day desc limit 1))
                    ) as weight (dividend, divisor)
                    order by 1 offset 1 limit 1)
                  from sheet_portion prior
                  where prior.group_name = later.group_name and prior.pile = later.pile and prior.day = (
                    select max(earlier.day) from sheet_entry earlier
                    where earlier.group_name = later.group_name and earlier.day < later.day))
              from sheet_entry entry where entry.group_name = later.group_name and entry.day = later.day))
        """,
    ),

    // A new pile has one such baseline by the last sheet's moistures, and one by the tests for its
    // day. It takes the nearer to its wanted weight, or the first if they tie.
    db_rules.on_insert(
      "new_pile_inherits_baseline",
      "sheet_entry",
      """
        not exists (
          select 1 from sheet_portion later
          where later.group_name = new.group_name and later.day = new.day
            and (
              select case
                when exists (
                  select 1 from sheet_portion same
                  where same.group_name = new.group_name and same.day = entry.day and same.pile = later.pile)
                then false
                else later.baseline_kg * 1000 <> (
                  select baseline.grams
                  from (
                    select source.is_retested, sum(prior.ration_dry_kg) as ration_dry_kg,
                      sum(prior.kg * (100 - case when source.is_retested then (
                        select test.moisture_percent from moisture_test test
                        where test.pile = prior.pile and test.day <= prior.day order by test.day desc limit 1
                      ) else prior.moisture_percent end)) as dry
                    from sheet_portion prior, (values (false), (true)) as source (is_retested)
                    where prior.group_name = new.group_name and prior.day = entry.day
                      and (select pile.ingredient from pile where pile.name = prior.pile)
                        = (select pile.ingredient from pile where pile.name = later.pile)
                    group by source.is_retested
                  ) kin, lateral (
                    select div(1000 * weight.dividend, weight.divisor) + sign(mod(1000 * weight.dividend, weight.divisor)) as grams
                    from (values
                      (kin.dry * later.ration_dry_kg, kin.ration_dry_kg * (100 - later.moisture_percent)),
                      (kin.dry * later.ration_dry_kg * new.restated_appetite_percent,
                        kin.ration_dry_kg * (100 - later.moisture_percent) * new.old_appetite_percent),
                      (later.ration_dry_kg * 10000, (100 - later.moisture_percent) * (
                        select 100 - ration.leftover_target_percent from ration
                        where ration.group_name = new.group_name and ration.day <= new.day
                        order by ration.day desc limit 1))
                    ) as weight (dividend, divisor)
                    order by 1 offset 1 limit 1
                  ) baseline
                  order by abs(baseline.grams - later.wanted_kg * 1000), kin.is_retested limit 1)
                end
              from sheet_entry entry
              where entry.group_name = new.group_name and entry.day < new.day order by entry.day desc limit 1))
        """,
    ),
    db_rules.drop("new_portion_keeps_restated_limit"),
    db_rules.drop("removed_entry_keeps_restated_limit"),
    db_rules.drop("new_pile_follows_its_ingredient"),
    db.step(
      "add_entry_ration_piles",
      "alter table sheet_entry add column ration_piles text[] not null default array[]::text[]",
    ),

    // A ban from before this step has no set_on, and leaves no past_ban when it's lifted.
    db.step("add_ban_set_on", "alter table ban add column set_on date"),
    db.step(
      "create_past_ban",
      """
        create table past_ban (
          group_name text not null references cow_group,
          ingredient text not null references ingredient,
          set_on date not null,
          lifted_on date not null,
          primary key (group_name, lifted_on, set_on, ingredient))
        """,
    ),
  ]
}
