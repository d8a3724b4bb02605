// Rules that the database no longer keeps. They're only here because a migration that has landed
// can't be removed, so a new database adds them and then drops them.
//
// Each found a set's signed-off studies by a join, which Postgres could plan as a walk through
// every study. `database_rules.for_listed_sets` took over from them.
import server/db
import server/db_rules

pub const added: List<db.Step> = [
  db_rules.on_insert(
    "signed_set_gains_no_table",
    "set_table",
    """
      not exists (
        select 1 from study_set join study on study.id = study_set.study_id
        where study_set.set_id = new.set_id and study.signed_at is not null)
      """,
  ),
  db_rules.on_delete(
    "signed_set_loses_no_table",
    "set_table",
    """
      not exists (
        select 1 from study_set join study on study.id = study_set.study_id
        where study_set.set_id = old.set_id and study.signed_at is not null)
      """,
  ),
  db_rules.on_update(
    "signed_set_swaps_no_table",
    "set_table",
    """
      not exists (
        select 1 from study_set join study on study.id = study_set.study_id
        where study_set.set_id = old.set_id and study.signed_at is not null)
      and not exists (
        select 1 from study_set join study on study.id = study_set.study_id
        where study_set.set_id = new.set_id and study.signed_at is not null)
      """,
  ),
  db_rules.on_update(
    "signed_table_is_final",
    "rate_table",
    """
      not exists (
        select 1 from set_table
          join study_set on study_set.set_id = set_table.set_id
          join study on study.id = study_set.study_id
        where set_table.table_id = old.id and study.signed_at is not null)
      """,
  ),
  db_rules.on_update(
    "signed_set_is_final",
    "assumption_set",
    """
      not exists (
        select 1 from study_set join study on study.id = study_set.study_id
        where study_set.set_id = old.id and study.signed_at is not null)
      """,
  ),
]

pub const dropped: List<db.Step> = [
  db_rules.drop("signed_set_gains_no_table"),
  db_rules.drop("signed_set_loses_no_table"),
  db_rules.drop("signed_set_swaps_no_table"),
  db_rules.drop("signed_set_is_final"),
  db_rules.drop("signed_table_is_final"),
]
