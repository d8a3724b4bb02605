// The SQL tables, and the order of the migrations. database_rules.stet has the rules that the
// database itself keeps.
import server/db
import server/idempotency_sql
import ./database_rules
import ./retired_rules

pub type Migrations {}

// At startup the server runs any of these that it hasn't run before. To change a table, add a step
// at the end, and never edit or move one that has run.
pub Migrations is db.Schema {
  steps = before_signed_set
    + [create_signed_set]
    + database_rules.for_the_listing
    + [fill_signed_set]
    + database_rules.for_listed_sets
    + retired_rules.dropped
}

const before_signed_set: List<db.Step> = first_tables
  + database_rules.for_signed_studies
  + retired_rules.added
  + database_rules.against_replacing
  + [create_kept_reply, index_rate_table_by_original]

const first_tables: List<db.Step> = [
  // Another app has another id, so neither starts on the other's database.
  db.app_id("702b337b3ef2f316"),
  idempotency_sql.create_table,
  db.step(
    "create_account",
    """
      create table account (
        id bigserial primary key,
        name text not null,
        role text not null,
        token_hash bytea unique);
      insert into account (name, role) values ('admin', 'admin')
      """,
  ),
  db.step(
    "create_rate_table",
    """
      create table rate_table (
        id bigserial primary key,
        name text not null,
        copied_from bigint references rate_table,
        rates jsonb not null)
      """,
  ),
  db.step(
    "create_assumption_set",
    """
      create table assumption_set (
        id bigserial primary key,
        name text not null,
        copied_from bigint references assumption_set);
      create table set_table (
        set_id bigint not null references assumption_set,
        table_id bigint not null references rate_table,
        primary key (set_id, table_id));
      create index set_table_by_table on set_table (table_id, set_id)
      """,
  ),
  db.step(
    "create_study",
    """
      create table study (id bigserial primary key, name text not null);
      create table study_set (
        study_id bigint not null references study,
        set_id bigint not null references assumption_set,
        primary key (study_id, set_id));
      create index study_set_by_set on study_set (set_id, study_id)
      """,
  ),
  db.step(
    "add_sign_off",
    """
      alter table study
        add column revision bigint not null default 1,
        add column signed_by bigint references account,
        add column signed_at timestamptz,
        add constraint signature_is_whole check ((signed_by is null) = (signed_at is null))
      """,
  ),
]

const create_kept_reply: db.Step = db.step(
  "create_kept_reply",
  """
    create table kept_reply (
      id bigserial primary key,
      body text not null,
      kept_at timestamptz not null default now())
    """,
)

const index_rate_table_by_original: db.Step = db.step(
  "index_rate_table_by_original",
  "create index concurrently if not exists rate_table_by_original on rate_table (copied_from)",
)

// The sets that signed-off studies use, whichever program signed them. A rule that found that out
// by a join could be planned as a walk through every study, for each link that's written.
const create_signed_set: db.Step = db.step(
  "create_signed_set",
  """
    create table signed_set (set_id bigint primary key references assumption_set);
    create function list_signed_sets() returns trigger
      language plpgsql set search_path from current as $$
      begin
        insert into signed_set select set_id from study_set where study_id = new.id
          on conflict do nothing;
        return null;
      end $$;
    create trigger list_signed_sets after insert or update on study
      for each row when (new.signed_at is not null) execute function list_signed_sets()
    """,
)

const fill_signed_set: db.Step = db.step(
  "fill_signed_set",
  """
    insert into signed_set
    select distinct set_id from study_set join study on study.id = study_set.study_id
    where study.signed_at is not null
    on conflict do nothing
    """,
)
