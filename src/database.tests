import sql
import server/row
import server/scenarios { TestClient }
import server/test_db
import ./helpers {
  add_account, add_set, add_study, add_table, rates_of, sign, whole_library, with_server,
}
import ./main

with scenarios

// Sends a statement as another program would, and returns the rule that refused it, if one did.
fn broken_rule(statement: Sql) -> Text? {
  with db.Pool = db.new_pool(), db.Db = test_db.of_scene() {
    _ = db.execute(db.unchecked(statement)) catch e { return e.log_tag() }
  }

  none
}

// Study 1, which has set 1 and table 1, is signed off. Study 2 has set 2 and table 2.
fn add_signed_and_draft(ann: TestClient) {
  for _ in 0..2 { _ = add_study(ann, [add_set(ann, [add_table(ann)])]) }
  expect sign(add_account("rex", :reviewer), 1).status() == 200
}

test "the database itself refuses any write that would change a signed-off study" {
  with_server(() => {
    ann = add_account("ann", :analyst)
    add_signed_and_draft(ann)
    before = whole_library(ann)

    attempts: List<(Sql, Text)> = [
      ("update study set signed_at = null, signed_by = null", "signed_study_is_final"),
      ("insert into study_set values (1, 2)", "signed_study_gains_no_set"),
      ("delete from study_set where study_id = 1", "signed_study_loses_no_set"),
      ("update study_set set study_id = 2 where study_id = 1", "signed_study_swaps_no_set"),
      ("update study_set set study_id = 1 where study_id = 2", "signed_study_swaps_no_set"),
      ("insert into set_table values (1, 2)", "listed_set_gains_no_table"),
      ("delete from set_table where set_id = 1", "listed_set_loses_no_table"),
      ("update set_table set set_id = 2 where set_id = 1", "listed_set_swaps_no_table"),
      ("update set_table set set_id = 1 where set_id = 2", "listed_set_swaps_no_table"),
      ("update rate_table set rates = '[]' where id = 1", "table_of_listed_set_is_final"),
      ("with links as (delete from study_set) delete from study", "signed_study_is_kept"),
      ("update study set name = 'other' where id = 1", "signed_study_is_final"),
      ("update assumption_set set name = 'other' where id = 1", "listed_set_is_final"),
      ("update assumption_set set copied_from = 2 where id = 1", "listed_set_is_final"),
      ("update rate_table set name = 'other' where id = 1", "table_of_listed_set_is_final"),
      ("update rate_table set copied_from = 2 where id = 1", "table_of_listed_set_is_final"),
      ("update signed_set set set_id = 2", "listing_is_final"),
      ("delete from signed_set", "listing_is_kept"),
      ("delete from assumption_set where id = 1", "foreign_key"),
      ("delete from rate_table where id = 1", "foreign_key"),
      (
        """
          with gone as (delete from assumption_set where id = 1 returning id)
          insert into assumption_set (id, name) select id, 'other' from gone
          """,
        "set_is_not_replaced",
      ),
      (
        """
          with gone as (delete from rate_table where id = 1 returning id, name)
          insert into rate_table (id, name, rates) select id, name, '[]' from gone
          """,
        "table_is_not_replaced",
      ),
    ]
    for (statement, rule) in attempts { expect broken_rule(statement) == rule }

    // A table that has rules can't be truncated at all, so no one rule is named.
    expect broken_rule("truncate study_set") == "other"
    expect broken_rule("truncate set_table") == "other"
    expect broken_rule("truncate signed_set") == "other"
    expect whole_library(ann) == before

    expect broken_rule("update rate_table set name = 'draft' where id = 2") is none
    expect rates_of(ann, 1) == "lapse 0.1 0.2"
  })
}

// Study 1 is a draft, which has set 1 and table 1. No study has set 2 or table 2.
const one_draft: Sql = """
  insert into rate_table (name, rates) values ('lapse', '[]'), ('spare', '[]');
  insert into assumption_set (name) values ('base'), ('spare');
  insert into set_table values (1, 1), (2, 2);
  insert into study (name) values ('pricing');
  insert into study_set values (1, 1)
  """

const signing: Sql = "update study set signed_by = 1, signed_at = now() where id = 1"

const signing_by_replacement: Sql = """
  with gone as (delete from study where id = 1 returning id, name)
  insert into study (id, name, signed_by, signed_at) select id, name, 1, now() from gone
  """

fn expect_set_1_frozen() {
  expect broken_rule("insert into set_table values (1, 2)") == "listed_set_gains_no_table"
  expect broken_rule("delete from set_table where set_id = 1") == "listed_set_loses_no_table"
  expect broken_rule("update rate_table set name = '' where id = 1")
    == "table_of_listed_set_is_final"
  expect broken_rule("update rate_table set name = '' where id = 2") is none
}

test "a study's sets are frozen when another program signs it" {
  with_server(inserts: [one_draft], () => {
    expect broken_rule(each(signing, signing_by_replacement)) is none
    expect_set_1_frozen()
  })
}

test "the sets of a study that was signed before they were listed are frozen" {
  settings = ["ADMIN_TOKEN={helpers.admin_token}"]
  test_db.run(
    main.main,
    before_signed_set,
    settings: settings,
    inserts: [one_draft, signing],
    () => { expect_set_1_frozen() },
  )
}

test "a study can't be signed while one of its sets is left out of the list" {
  with_server(inserts: [one_draft, "alter table study disable trigger list_signed_sets"], () => {
    expect broken_rule(signing) == "updated_study_has_sets_listed"
    expect broken_rule(signing_by_replacement) == "added_study_has_sets_listed"
  })
}

test "the database accepts writes to what only a draft study reaches" {
  with_server(() => {
    add_signed_and_draft(add_account("ann", :analyst))
    writes: List<Sql> = [
      "update study set name = 'other' where id = 2",
      "update assumption_set set name = 'other', copied_from = 1 where id = 2",
      "insert into study_set values (2, 1)",
      "insert into set_table values (2, 1)",
      "delete from set_table where set_id = 2",
      "delete from study_set where study_id = 2",
      "delete from rate_table where id = 2",
      "delete from assumption_set where id = 2",
      "delete from study where id = 2",
    ]
    for statement in writes { expect broken_rule(statement) is none }
  })
}

test "a study that an earlier build signed shows its signer's name, even once that's corrected" {
  earlier: List<Sql> = [
    """
      insert into account (name, role) values ('Pricing reveiw', 'reviewer');
      insert into rate_table (name, rates) values ('Lapse', '[\{"year":1,"rate":0.05}]');
      insert into assumption_set (name) values ('Base');
      insert into set_table values (1, 1);
      insert into study (name, revision) values ('A', 3);
      insert into study_set values (1, 1)
      """,
    "update study set signed_by = 2, signed_at = '2026-12-31T17:00:00Z'",
  ]
  with_server(inserts: earlier, () => {
    ann = add_account("ann", :analyst)
    study = ann.get("/studies/1")
    expect study.int_at("revision") == 3 and study.int_at("signed_by") == 2
    expect study.text_at("signed_at") == "2026-12-31T17:00:00.000Z"
    expect study.text_at("signed_by_name") == "Pricing reveiw"
    expect rates_of(ann, 1) == "Lapse 0.05" and ann.get("/studies/1/rates").int_at("revision") == 3

    expect broken_rule("update account set name = 'Pricing review' where id = 2") is none
    expect broken_rule("update account set role = 'analyst' where id = 2") is none
    expect ann.get("/studies/1").body == study.body.replace("reveiw", "review")
  })
}

// ## What the rules cost

data Library { common_sets: Int, drafts: Int, signed: Int, is_analyzed: Bool }

// Study 1 is a draft. It alone uses set 1, which alone holds table 1. Every study has a set and a
// table of its own like that, and all but study 1 also use the common sets.
fn Library.add(self) {
  studies = 1 + @drafts + @signed
  sets = studies + @common_sets
  statements: List<Sql> = [
    "insert into rate_table (name, rates) select 'lapse', '[]' from generate_series(0, {sets})",
    "insert into assumption_set (name) select 'base' from generate_series(0, {sets})",
    "insert into set_table select id, id from assumption_set",
    "insert into study (name) select 'pricing' from generate_series(1, {studies})",
    """
      insert into study_set select study.id, base.id from study, assumption_set base
      where (base.id = study.id or (study.id > 1 and base.id between {studies} + 1 and {sets}))
      """,
    "update study set signed_by = 1, signed_at = now() where id > 1 + {@drafts}",
  ]
  for statement in statements { expect broken_rule(statement) is none }
  if @is_analyzed { expect broken_rule("analyze") is none }
}

// Makes the write, and counts the rows and index entries that the database reads to accept it.
// That leaves out the locks that it takes, which are rows too.
fn rows_read_to_check(statement: Sql) -> Int {
  so_far: Sql = """
    select sum(pg_stat_get_xact_tuples_returned(oid))::bigint from pg_class
    where relnamespace = 'public'::regnamespace and relname not like 'st_rule_turns%'
    """
  with db.Pool = db.new_pool(), db.Db = test_db.of_scene() {
    db.transaction(tx => {
      expect tx.execute_and_count(db.unchecked(statement)) > 0
      before = row.required(tx.one<Int>(db.unchecked(so_far)))
      tx.execute(db.unchecked("set constraints all immediate"))
      row.required(tx.one<Int>(db.unchecked(so_far))) - before
    })
  }
}

test "the rules check a write without reading the studies and sets that it doesn't touch" {
  with_server(() => {
    (drafts, signed) = each((60, 0), (30, 30), (0, 60))
    Library { common_sets: each(0, 20), drafts, signed, is_analyzed: each(false, true) }.add()
    writes: List<Sql> = [
      "update rate_table set name = 'other' where id = 1",
      "update assumption_set set name = 'other' where id = 1",
      "update study set revision = 2 where id = 1",
      "update set_table set table_id = (select max(id) from rate_table) where set_id = 1",
      "insert into set_table values (1, 1)",
      "delete from set_table where set_id = 1 and table_id = 1",
      "update study_set set set_id = (select max(id) from assumption_set) where study_id = 1",
      "insert into study_set values (1, 1)",
      "delete from study_set where study_id = 1 and set_id > 1",
      "update study set signed_by = 1, signed_at = now() where id = 1",
    ]
    for statement in writes { expect rows_read_to_check(statement) <= 20 }
  })
}
