// None of these rules holds any more. They're kept because a migration has to stay as it ran, and a
// new database still adds each one and then drops it.
import server/db_rules

// ## From before appetites were restated
// These two were replaced by the next two. They're `ignorable()` because the builds from before
// them already kept them.

pub const new_portion_keeps_limit = db_rules.on_insert(
  "new_portion_keeps_limit",
  "sheet_portion",
  """
    not exists (
      select 1 from sheet_portion later
      where later.group_name = new.group_name and later.pile = new.pile and later.day >= new.day
        and (abs(later.kg - later.baseline_kg) * 100 > later.baseline_kg * (
            select entry.daily_limit_percent from sheet_entry entry
            where entry.group_name = later.group_name and entry.day = later.day)
          or (
            select (later.baseline_kg * prior.ration_dry_kg < prior.kg * later.ration_dry_kg
              or (later.baseline_kg - 0.001) * prior.ration_dry_kg >= prior.kg * later.ration_dry_kg)
            from sheet_portion prior
            where prior.group_name = later.group_name and prior.pile = later.pile and prior.day = (
              select max(earlier.day) from sheet_entry earlier
              where earlier.group_name = later.group_name and earlier.day < later.day))))
    """,
).ignorable()

pub const removed_entry_keeps_limit = db_rules.on_delete(
  "removed_entry_keeps_limit",
  "sheet_entry",
  """
    not exists (
      select 1 from sheet_portion later
      where later.group_name = old.group_name and later.day > old.day
        and (abs(later.kg - later.baseline_kg) * 100 > later.baseline_kg * (
            select entry.daily_limit_percent from sheet_entry entry
            where entry.group_name = later.group_name and entry.day = later.day)
          or (
            select (later.baseline_kg * prior.ration_dry_kg < prior.kg * later.ration_dry_kg
              or (later.baseline_kg - 0.001) * prior.ration_dry_kg >= prior.kg * later.ration_dry_kg)
            from sheet_portion prior
            where prior.group_name = later.group_name and prior.pile = later.pile and prior.day = (
              select max(earlier.day) from sheet_entry earlier
              where earlier.group_name = later.group_name and earlier.day < later.day))))
    """,
).ignorable()

// ## From when restating always counted in full
// These three were replaced by new_portion_keeps_baseline, removed_entry_keeps_baselines and
// new_pile_inherits_baseline in rules.stet.

pub const new_portion_keeps_restated_limit = db_rules.on_insert(
  "new_portion_keeps_restated_limit",
  "sheet_portion",
  """
    not exists (
      select 1 from sheet_portion later
      where later.group_name = new.group_name and later.pile = new.pile and later.day >= new.day
        and (
          select abs(later.kg - later.baseline_kg) * 100 > later.baseline_kg * entry.daily_limit_percent
            or (
              select later.baseline_kg * prior.ration_dry_kg * entry.old_appetite_percent
                  < prior.kg * later.ration_dry_kg * entry.restated_appetite_percent
                or (later.baseline_kg - 0.001) * prior.ration_dry_kg * entry.old_appetite_percent
                  >= prior.kg * later.ration_dry_kg * entry.restated_appetite_percent
              from sheet_portion prior
              where prior.group_name = later.group_name and prior.pile = later.pile and prior.day = (
                select max(earlier.day) from sheet_entry earlier
                where earlier.group_name = later.group_name and earlier.day < later.day))
          from sheet_entry entry where entry.group_name = later.group_name and entry.day = later.day))
    """,
)

pub const removed_entry_keeps_restated_limit = db_rules.on_delete(
  "removed_entry_keeps_restated_limit",
  "sheet_entry",
  """
    not exists (
      select 1 from sheet_portion later
      where later.group_name = old.group_name and later.day > old.day
        and (
          select abs(later.kg - later.baseline_kg) * 100 > later.baseline_kg * entry.daily_limit_percent
            or (
              select later.baseline_kg * prior.ration_dry_kg * entry.old_appetite_percent
                  < prior.kg * later.ration_dry_kg * entry.restated_appetite_percent
                or (later.baseline_kg - 0.001) * prior.ration_dry_kg * entry.old_appetite_percent
                  >= prior.kg * later.ration_dry_kg * entry.restated_appetite_percent
              from sheet_portion prior
              where prior.group_name = later.group_name and prior.pile = later.pile and prior.day = (
                select max(earlier.day) from sheet_entry earlier
                where earlier.group_name = later.group_name and earlier.day < later.day))
          from sheet_entry entry where entry.group_name = later.group_name and entry.day = later.day))
    """,
)

pub const new_pile_follows_its_ingredient = db_rules.on_insert(
  "new_pile_follows_its_ingredient",
  "sheet_entry",
  """
    not exists (
      select 1 from sheet_portion later
      where later.group_name = new.group_name and later.day = new.day
        and (
          select case
            when exists (
              select 1 from sheet_portion same
              where same.group_name = new.group_name and same.day = entry.day and same.pile = later.pile)
            then false
            else (
              select sum(prior.kg * (100 - prior.moisture_percent)) * later.ration_dry_kg * new.restated_appetite_percent
                  > later.baseline_kg * sum(prior.ration_dry_kg) * new.old_appetite_percent * (100 - later.moisture_percent)
                or sum(prior.kg * (100 - prior.moisture_percent)) * later.ration_dry_kg * new.restated_appetite_percent
                  <= (later.baseline_kg - 0.001) * sum(prior.ration_dry_kg) * new.old_appetite_percent * (100 - later.moisture_percent)
              from sheet_portion prior
              where prior.group_name = new.group_name and prior.day = entry.day
                and (select pile.ingredient from pile where pile.name = prior.pile)
                  = (select pile.ingredient from pile where pile.name = later.pile))
            end
          from sheet_entry entry
          where entry.group_name = new.group_name and entry.day < new.day order by entry.day desc limit 1))
    """,
)
