// The SQL tables, and the rules that the database itself keeps.
import server/db
import server/db_rules
import server/idempotency_sql

pub type Migrations {}

// The trigger that lists a study's sets can't see a link that's being written at the same time.
const has_sets_listed: Literal = """
  new.signed_at is null or not exists (
    select 1 from study_set
    where study_set.study_id = new.id
      and (select true from signed_set where signed_set.set_id = study_set.set_id) is null)
  """

// At startup the server runs any of these that it hasn't run before. To change a table, add a step
// at the end, and never edit one that has run.
pub Migrations is db.Schema {
  steps = [
    // Another app has another id, so neither starts on the other's database.
    db.app_id("702b337b3ef2f316"),
    idempotency_sql.create_table,
    db.step(
      "create_account",
      """
        create table account (
          id bigserial primary key,
          name text not null,
          role text not null,
          token_hash bytea unique);
        insert into account (name, role) values ('admin', 'admin')
        """,
    ),
    db.step(
      "create_rate_table",
      """
        create table rate_table (
          id bigserial primary key,
          name text not null,
          copied_from bigint references rate_table,
          rates jsonb not null)
        """,
    ),
    db.step(
      "create_assumption_set",
      """
        create table assumption_set (
          id bigserial primary key,
          name text not null,
          copied_from bigint references assumption_set);
        create table set_table (
          set_id bigint not null references assumption_set,
          table_id bigint not null references rate_table,
          primary key (set_id, table_id));
        create index set_table_by_table on set_table (table_id, set_id)
        """,
    ),
    db.step(
      "create_study",
      """
        create table study (id bigserial primary key, name text not null);
        create table study_set (
          study_id bigint not null references study,
          set_id bigint not null references assumption_set,
          primary key (study_id, set_id));
        create index study_set_by_set on study_set (set_id, study_id)
        """,
    ),
    db.step(
      "add_sign_off",
      """
        alter table study
          add column revision bigint not null default 1,
          add column signed_by bigint references account,
          add column signed_at timestamptz,
          add constraint signature_is_whole check ((signed_by is null) = (signed_at is null))
        """,
    ),

    // A signed-off study is frozen, along with each link, set and table that it reaches. The
    // planner never asks for such a write, so these are for a mistake in the SQL, or in another
    // program.
    db_rules.on_update("signed_study_is_final", "study", "old.signed_at is null"),
    db_rules.on_delete("signed_study_is_kept", "study", "old.signed_at is null"),
    db_rules.on_insert(
      "signed_study_gains_no_set",
      "study_set",
      "not exists (select 1 from study where id = new.study_id and signed_at is not null)",
    ),
    db_rules.on_delete(
      "signed_study_loses_no_set",
      "study_set",
      "not exists (select 1 from study where id = old.study_id and signed_at is not null)",
    ),
    db_rules.on_update(
      "signed_study_swaps_no_set",
      "study_set",
      """
        not exists (select 1 from study where id = old.study_id and signed_at is not null)
        and not exists (select 1 from study where id = new.study_id and signed_at is not null)
        """,
    ),
    db_rules.on_insert(
      "signed_set_gains_no_table",
      "set_table",
      """
        not exists (
          select 1 from study_set join study on study.id = study_set.study_id
          where study_set.set_id = new.set_id and study.signed_at is not null)
        """,
    ),
    db_rules.on_delete(
      "signed_set_loses_no_table",
      "set_table",
      """
        not exists (
          select 1 from study_set join study on study.id = study_set.study_id
          where study_set.set_id = old.set_id and study.signed_at is not null)
        """,
    ),
    db_rules.on_update(
      "signed_set_swaps_no_table",
      "set_table",
      """
        not exists (
          select 1 from study_set join study on study.id = study_set.study_id
          where study_set.set_id = old.set_id and study.signed_at is not null)
        and not exists (
          select 1 from study_set join study on study.id = study_set.study_id
          where study_set.set_id = new.set_id and study.signed_at is not null)
        """,
    ),
    db_rules.on_update(
      "signed_table_is_final",
      "rate_table",
      """
        not exists (
          select 1 from set_table
            join study_set on study_set.set_id = set_table.set_id
            join study on study.id = study_set.study_id
          where set_table.table_id = old.id and study.signed_at is not null)
        """,
    ),
    db_rules.on_update(
      "signed_set_is_final",
      "assumption_set",
      """
        not exists (
          select 1 from study_set join study on study.id = study_set.study_id
          where study_set.set_id = old.id and study.signed_at is not null)
        """,
    ),

    // A foreign key keeps a linked set or table from being deleted, unless the same statement adds
    // another with its id. These needn't ask who has signed, and each rule that reads study_set
    // slows an edit that moves many links.
    db_rules.on_delete(
      "set_is_not_replaced",
      "assumption_set",
      "not exists (select 1 from assumption_set where id = old.id)",
    ),
    db_rules.on_delete(
      "table_is_not_replaced",
      "rate_table",
      "not exists (select 1 from rate_table where id = old.id)",
    ),
    db.step(
      "create_kept_reply",
      """
        create table kept_reply (
          id bigserial primary key,
          body text not null,
          kept_at timestamptz not null default now())
        """,
    ),
    db.step(
      "index_rate_table_by_original",
      "create index concurrently if not exists rate_table_by_original on rate_table (copied_from)",
    ),

    // The sets that signed-off studies use, whichever program signed them. A rule that found that
    // out by a join could be planned as a walk through every study, for each link that's written.
    db.step(
      "create_signed_set",
      """
        create table signed_set (set_id bigint primary key references assumption_set);
        create function list_signed_sets() returns trigger
          language plpgsql set search_path from current as $$
          begin
            insert into signed_set select set_id from study_set where study_id = new.id
              on conflict do nothing;
            return null;
          end $$;
        create trigger list_signed_sets after insert or update on study
          for each row when (new.signed_at is not null) execute function list_signed_sets()
        """,
    ),
    db_rules.on_insert("added_study_has_sets_listed", "study", has_sets_listed),
    db_rules.on_update("updated_study_has_sets_listed", "study", has_sets_listed),
    db_rules.on_update("listing_is_final", "signed_set", "false"),
    db_rules.on_delete("listing_is_kept", "signed_set", "false"),
    db.step(
      "fill_signed_set",
      """
        insert into signed_set
        select distinct set_id from study_set join study on study.id = study_set.study_id
        where study.signed_at is not null
        on conflict do nothing
        """,
    ),

    // These take over from the five rules that had such a join. Unlike a join or an `exists`, a
    // `(select true …)` is always looked up from the row outside it.
    db_rules.on_insert(
      "listed_set_gains_no_table",
      "set_table",
      "not exists (select 1 from signed_set where set_id = new.set_id)",
    ),
    db_rules.on_delete(
      "listed_set_loses_no_table",
      "set_table",
      "not exists (select 1 from signed_set where set_id = old.set_id)",
    ),
    db_rules.on_update(
      "listed_set_swaps_no_table",
      "set_table",
      """
        not exists (select 1 from signed_set where set_id = old.set_id)
        and not exists (select 1 from signed_set where set_id = new.set_id)
        """,
    ),
    db_rules.on_update(
      "listed_set_is_final",
      "assumption_set",
      "not exists (select 1 from signed_set where set_id = old.id)",
    ),
    db_rules.on_update(
      "table_of_listed_set_is_final",
      "rate_table",
      """
        not exists (
          select 1 from set_table
          where set_table.table_id = old.id
            and (select true from signed_set where signed_set.set_id = set_table.set_id))
        """,
    ),
    db_rules.drop("signed_set_gains_no_table"),
    db_rules.drop("signed_set_loses_no_table"),
    db_rules.drop("signed_set_swaps_no_table"),
    db_rules.drop("signed_set_is_final"),
    db_rules.drop("signed_table_is_final"),
  ]
}
