// The rules that the database checks today, before each commit, whichever program writes. Each is
// a migration in ../database.stet, so its text has to stay as it ran. To change one, move it to
// dropped_rules.stet, and add migrations that bring in its successor and drop it.
import server/db_rules

// ## The wagon and the reports

pub const wagon_adds_up = db_rules.always(
  "wagon_adds_up",
  "wagon",
  "loaded_kg = dropped_kg + discarded_kg + (select coalesce(sum(kg), 0) from wagon_lot)",
)

pub const wagon_has_every_report = db_rules.always(
  "wagon_has_every_report",
  "wagon",
  "last_report = (select coalesce(max(number), 0) from report)",
)

// The wagon's totals are the sums of the reports. Adding them all up at each write would slow with
// the years, so add_wagon_last_report did it once. Since then reports are only added at the end,
// and the totals move by just the new ones.
pub const wagon_moves_by_reports = db_rules.on_update(
  "wagon_moves_by_reports",
  "wagon",
  """
    new.last_report >= old.last_report and (
      select coalesce(sum(kg) filter (where kind = 'load'), 0) = new.loaded_kg - old.loaded_kg
        and coalesce(sum(kg) filter (where kind = 'drop'), 0) = new.dropped_kg - old.dropped_kg
        and coalesce(sum(kg) filter (where kind = 'discard'), 0)
          = new.discarded_kg - old.discarded_kg
      from report where number > old.last_report and number <= new.last_report)
    """,
)

pub const wagon_is_kept = db_rules.on_delete("wagon_is_kept", "wagon", "false")

pub const report_adds_up = db_rules.on_insert(
  "report_adds_up",
  "report",
  "new.kind = 'load' or new.kg = (select sum(kg) from unloaded_lot where report = new.number)",
)

pub const report_is_next = db_rules.on_insert(
  "report_is_next",
  "report",
  "(new.number = 1 or exists (select 1 from report where number = new.number - 1))",
)

pub const report_is_final = db_rules.on_update("report_is_final", "report", "false")

pub const report_is_kept = db_rules.on_delete("report_is_kept", "report", "false")

// What was loaded from a pile on a day is in a drop, in a discard or still aboard. This says so of
// each lot that's aboard, and the next rule of each lot as its last gram leaves.
pub const lot_aboard_adds_up = db_rules.always(
  "lot_aboard_adds_up",
  "wagon_lot",
  """
    wagon_lot.kg = (
      select sum(kg) from report where pile = wagon_lot.pile and day = wagon_lot.loaded_on
    ) - (
      select coalesce(sum(kg), 0) from unloaded_lot
      where pile = wagon_lot.pile and loaded_on = wagon_lot.loaded_on)
    """,
)

pub const unloaded_lots_add_up = db_rules.on_insert(
  "unloaded_lots_add_up",
  "unloaded_lot",
  """
    (select sum(kg) from unloaded_lot where report = new.report)
      = (select kg from report where number = new.report and kind <> 'load')
    and not exists (
      select 1 from unloaded_lot lot
      where lot.report = new.report and case
        when exists (select 1 from wagon_lot where pile = lot.pile and loaded_on = lot.loaded_on)
        then false
        else (select sum(kg) from unloaded_lot where pile = lot.pile and loaded_on = lot.loaded_on)
          <> (select coalesce(sum(kg), 0) from report where pile = lot.pile and day = lot.loaded_on)
        end)
    """,
)

pub const unloaded_lot_is_final =
  db_rules.on_update("unloaded_lot_is_final", "unloaded_lot", "false")

pub const unloaded_lot_is_kept = db_rules.on_delete("unloaded_lot_is_kept", "unloaded_lot", "false")

// ## Moisture tests
// Earlier tests stand when a range is set, so these two can't be one `always`.

pub const new_test_is_in_range = db_rules.on_insert(
  "new_test_is_in_range",
  "moisture_test",
  """
    not exists (
      select 1 from moisture_range allowed
      where allowed.ingredient = (select pile.ingredient from pile where pile.name = new.pile)
        and new.moisture_percent not between allowed.least_percent and allowed.most_percent)
    """,
)

pub const corrected_test_is_in_range = db_rules.on_update(
  "corrected_test_is_in_range",
  "moisture_test",
  """
    not exists (
      select 1 from moisture_range allowed
      where allowed.ingredient = (select pile.ingredient from pile where pile.name = new.pile)
        and new.moisture_percent not between allowed.least_percent and allowed.most_percent)
    """,
)

// ## Sheets
// A write can only break these rules on its own day or a later one, so they don't go through the
// past, as `always` would. Nor do they use joins, which Postgres plans as scans of a group's whole
// history.

// The builds from before this rule and the next two already kept them, so they're `ignorable()`,
// which lets a deploy go back to such a build.
pub const entry_has_rations_limit = db_rules.on_insert(
  "entry_has_rations_limit",
  "sheet_entry",
  """
    new.daily_limit_percent = (
      select daily_limit_percent from ration
      where group_name = new.group_name and day <= new.day order by day desc limit 1)
    """,
).ignorable()

pub const entry_is_only_replaced =
  db_rules.on_update("entry_is_only_replaced", "sheet_entry", "false").ignorable()

pub const portion_is_only_replaced =
  db_rules.on_update("portion_is_only_replaced", "sheet_portion", "false").ignorable()

// So that restating is no way round the limit, it has to be just what the change in the allowed dry
// feed per cow calls for.
pub const entry_restates_by_ration = db_rules.on_insert(
  "entry_restates_by_ration",
  "sheet_entry",
  """
    new.restated_appetite_percent = new.old_appetite_percent or (
      select new.old_appetite_percent = prior.appetite_percent and new.restated_appetite_percent = (
        select greatest(least(prior.appetite_percent, 100), least(greatest(prior.appetite_percent, 100), round(
          prior.appetite_percent * new.cows * sum(portion.ration_dry_kg) filter (where portion.day = prior.day)
            / (prior.cows * sum(portion.ration_dry_kg) filter (where portion.day = new.day)), 2)))
        from sheet_portion portion
        where portion.group_name = new.group_name and portion.day in (prior.day, new.day)
          and not exists (
            select 1 from ban where ban.group_name = new.group_name
              and ban.ingredient = (select pile.ingredient from pile where pile.name = portion.pile))
        having count(distinct portion.day) = 2)
      from sheet_entry prior
      where prior.group_name = new.group_name and prior.day < new.day order by prior.day desc limit 1)
    """,
)

pub const entry_after_limit_0_scales_nothing = db_rules.on_insert(
  "entry_after_limit_0_scales_nothing",
  "sheet_entry",
  """
    new.restated_appetite_percent = new.old_appetite_percent or (
      select prior.daily_limit_percent > 0 from sheet_entry prior
      where prior.group_name = new.group_name and prior.day < new.day order by prior.day desc limit 1)
    """,
)

// Each weight is within the limit of its baseline. If the pile was on the group's sheet before,
// that baseline is the middle one of three weights, each rounded up to the gram: the last one
// scaled without restating, the same with it, and the ration's own.
pub const new_portion_keeps_baseline = db_rules.on_insert(
  "new_portion_keeps_baseline",
  "sheet_portion",
  """
    not exists (
      select 1 from sheet_portion later
      where later.group_name = new.group_name and later.pile = new.pile and later.day >= new.day
        and (
          select abs(later.kg - later.baseline_kg) * 100 > later.baseline_kg * entry.daily_limit_percent
            or (
              select later.baseline_kg * 1000 <> (
                select div(1000 * weight.dividend, weight.divisor) + sign(mod(1000 * weight.dividend, weight.divisor))
                from (values
                  (prior.kg * later.ration_dry_kg, prior.ration_dry_kg),
                  (prior.kg * later.ration_dry_kg * entry.restated_appetite_percent,
                    prior.ration_dry_kg * entry.old_appetite_percent),
                  (later.ration_dry_kg * 10000, (100 - prior.moisture_percent) * (
                    select 100 - ration.leftover_target_percent from ration
                    where ration.group_name = later.group_name and ration.day <= later.day
                    order by ration.day desc limit 1))
                ) as weight (dividend, divisor)
                order by 1 offset 1 limit 1)
              from sheet_portion prior
              where prior.group_name = later.group_name and prior.pile = later.pile and prior.day = (
                select max(earlier.day) from sheet_entry earlier
                where earlier.group_name = later.group_name and earlier.day < later.day))
          from sheet_entry entry where entry.group_name = later.group_name and entry.day = later.day))
    """,
)

// This is the rule above again, for the later sheets that lose the one they rested on. Only its
// third line, which picks out the portions, differs. The two can't share their text, since a rule's
// condition has to be one literal and can only call Postgres's own functions. So replace them
// together.
pub const removed_entry_keeps_baselines = db_rules.on_delete(
  "removed_entry_keeps_baselines",
  "sheet_entry",
  """
    not exists (
      select 1 from sheet_portion later
      where later.group_name = old.group_name and later.day > old.day
        and (
          select abs(later.kg - later.baseline_kg) * 100 > later.baseline_kg * entry.daily_limit_percent
            or (
              select later.baseline_kg * 1000 <> (
                select div(1000 * weight.dividend, weight.divisor) + sign(mod(1000 * weight.dividend, weight.divisor))
                from (values
                  (prior.kg * later.ration_dry_kg, prior.ration_dry_kg),
                  (prior.kg * later.ration_dry_kg * entry.restated_appetite_percent,
                    prior.ration_dry_kg * entry.old_appetite_percent),
                  (later.ration_dry_kg * 10000, (100 - prior.moisture_percent) * (
                    select 100 - ration.leftover_target_percent from ration
                    where ration.group_name = later.group_name and ration.day <= later.day
                    order by ration.day desc limit 1))
                ) as weight (dividend, divisor)
                order by 1 offset 1 limit 1)
              from sheet_portion prior
              where prior.group_name = later.group_name and prior.pile = later.pile and prior.day = (
                select max(earlier.day) from sheet_entry earlier
                where earlier.group_name = later.group_name and earlier.day < later.day))
          from sheet_entry entry where entry.group_name = later.group_name and entry.day = later.day))
    """,
)

// A pile that's new to the group has one such baseline by the last sheet's moistures, and one by
// the tests for its day. It takes the nearer to its wanted weight, or the first if they tie.
pub const new_pile_inherits_baseline = db_rules.on_insert(
  "new_pile_inherits_baseline",
  "sheet_entry",
  """
    not exists (
      select 1 from sheet_portion later
      where later.group_name = new.group_name and later.day = new.day
        and (
          select case
            when exists (
              select 1 from sheet_portion same
              where same.group_name = new.group_name and same.day = entry.day and same.pile = later.pile)
            then false
            else later.baseline_kg * 1000 <> (
              select baseline.grams
              from (
                select source.is_retested, sum(prior.ration_dry_kg) as ration_dry_kg,
                  sum(prior.kg * (100 - case when source.is_retested then (
                    select test.moisture_percent from moisture_test test
                    where test.pile = prior.pile and test.day <= prior.day order by test.day desc limit 1
                  ) else prior.moisture_percent end)) as dry
                from sheet_portion prior, (values (false), (true)) as source (is_retested)
                where prior.group_name = new.group_name and prior.day = entry.day
                  and (select pile.ingredient from pile where pile.name = prior.pile)
                    = (select pile.ingredient from pile where pile.name = later.pile)
                group by source.is_retested
              ) kin, lateral (
                select div(1000 * weight.dividend, weight.divisor) + sign(mod(1000 * weight.dividend, weight.divisor)) as grams
                from (values
                  (kin.dry * later.ration_dry_kg, kin.ration_dry_kg * (100 - later.moisture_percent)),
                  (kin.dry * later.ration_dry_kg * new.restated_appetite_percent,
                    kin.ration_dry_kg * (100 - later.moisture_percent) * new.old_appetite_percent),
                  (later.ration_dry_kg * 10000, (100 - later.moisture_percent) * (
                    select 100 - ration.leftover_target_percent from ration
                    where ration.group_name = new.group_name and ration.day <= new.day
                    order by ration.day desc limit 1))
                ) as weight (dividend, divisor)
                order by 1 offset 1 limit 1
              ) baseline
              order by abs(baseline.grams - later.wanted_kg * 1000), kin.is_retested limit 1)
            end
          from sheet_entry entry
          where entry.group_name = new.group_name and entry.day < new.day order by entry.day desc limit 1))
    """,
)

// ## Changeovers

pub const changeover_keeps_ingredient = db_rules.always(
  "changeover_keeps_ingredient",
  "changeover",
  """
    (select ingredient from pile where name = changeover.pile)
      = (select ingredient from pile where name = changeover.successor)
    """,
)

// The changeover that closed a circle would have to break this.
pub const successor_has_no_changeover = db_rules.on_insert(
  "successor_has_no_changeover",
  "changeover",
  "not exists (select 1 from changeover other where other.pile = new.successor and other.ended_on > new.set_on)",
)

pub const empty_pile_is_on_no_sheet = db_rules.always(
  "empty_pile_is_on_no_sheet",
  "changeover",
  """
    not exists (
      select 1 from sheet_portion portion
      where portion.pile = changeover.pile
        and portion.day >= changeover.empty_from and portion.day < changeover.ended_on)
    """,
)
