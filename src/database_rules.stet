// Every rule that the database keeps today. A signed-off study is frozen, along with each link, set
// and table that it reaches. The planners never ask for such a write, so these are for a mistake in
// the SQL, or in another program.
//
// Each list is a run of migrations that has landed (database.stet), so put a new rule in a new
// list.
import server/db
import server/db_rules

// ## A signed-off study, and its links to sets

pub const for_signed_studies: List<db.Step> = [
  db_rules.on_update("signed_study_is_final", "study", "old.signed_at is null"),
  db_rules.on_delete("signed_study_is_kept", "study", "old.signed_at is null"),
  db_rules.on_insert(
    "signed_study_gains_no_set",
    "study_set",
    "not exists (select 1 from study where id = new.study_id and signed_at is not null)",
  ),
  db_rules.on_delete(
    "signed_study_loses_no_set",
    "study_set",
    "not exists (select 1 from study where id = old.study_id and signed_at is not null)",
  ),
  db_rules.on_update(
    "signed_study_swaps_no_set",
    "study_set",
    """
      not exists (select 1 from study where id = old.study_id and signed_at is not null)
      and not exists (select 1 from study where id = new.study_id and signed_at is not null)
      """,
  ),
]

// ## Its sets and their tables

// These ask signed_set whether a signed-off study uses a set. Unlike a join or an `exists`, a
// `(select true …)` is always looked up from the row outside it.
pub const for_listed_sets: List<db.Step> = [
  db_rules.on_insert(
    "listed_set_gains_no_table",
    "set_table",
    "not exists (select 1 from signed_set where set_id = new.set_id)",
  ),
  db_rules.on_delete(
    "listed_set_loses_no_table",
    "set_table",
    "not exists (select 1 from signed_set where set_id = old.set_id)",
  ),
  db_rules.on_update(
    "listed_set_swaps_no_table",
    "set_table",
    """
      not exists (select 1 from signed_set where set_id = old.set_id)
      and not exists (select 1 from signed_set where set_id = new.set_id)
      """,
  ),
  db_rules.on_update(
    "listed_set_is_final",
    "assumption_set",
    "not exists (select 1 from signed_set where set_id = old.id)",
  ),
  db_rules.on_update(
    "table_of_listed_set_is_final",
    "rate_table",
    """
      not exists (
        select 1 from set_table
        where set_table.table_id = old.id
          and (select true from signed_set where signed_set.set_id = set_table.set_id))
      """,
  ),
]

// A foreign key keeps a linked set or table from being deleted, unless the same statement adds
// another with its id. These needn't ask who has signed, and each rule that reads study_set slows
// an edit that moves many links.
pub const against_replacing: List<db.Step> = [
  db_rules.on_delete(
    "set_is_not_replaced",
    "assumption_set",
    "not exists (select 1 from assumption_set where id = old.id)",
  ),
  db_rules.on_delete(
    "table_is_not_replaced",
    "rate_table",
    "not exists (select 1 from rate_table where id = old.id)",
  ),
]

// ## signed_set, which lists each of those sets for good

// The trigger that lists a study's sets can't see a link that's being written at the same time.
const has_sets_listed: Literal = """
  new.signed_at is null or not exists (
    select 1 from study_set
    where study_set.study_id = new.id
      and (select true from signed_set where signed_set.set_id = study_set.set_id) is null)
  """

pub const for_the_listing: List<db.Step> = [
  db_rules.on_insert("added_study_has_sets_listed", "study", has_sets_listed),
  db_rules.on_update("updated_study_has_sets_listed", "study", has_sets_listed),
  db_rules.on_update("listing_is_final", "signed_set", "false"),
  db_rules.on_delete("listing_is_kept", "signed_set", "false"),
]
