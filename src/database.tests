import sql
import server/scenarios
import server/test_db
import ./helpers { add_account, add_set, add_study, add_table, rates_of, sign, with_server }

with scenarios

// Sends a statement as another program would, and returns the rule that refused it, if one did.
fn refusal_of(statement: Sql) -> Text? {
  with db.Pool = db.new_pool(), db.Db = test_db.of_scene() {
    _ = db.execute(db.unchecked(statement)) catch e { return e.log_tag() }
  }

  none
}

test "the database itself refuses any write that would change a signed-off study" {
  with_server(() => {
    // Study 1, which has set 1 and table 1, is signed off. Study 2 has set 2 and table 2.
    ann = add_account("ann", :analyst)
    for _ in 0..2 { _ = add_study(ann, [add_set(ann, [add_table(ann)])]) }
    expect sign(add_account("rex", :reviewer), 1).status() == 200

    attempts: List<(Sql, Text)> = [
      ("update study set signed_at = null, signed_by = null", "signed_study_is_final"),
      ("insert into study_set values (1, 2)", "signed_study_gains_no_set"),
      ("delete from study_set where study_id = 1", "signed_study_loses_no_set"),
      ("update study_set set study_id = 2 where study_id = 1", "signed_study_swaps_no_set"),
      ("update study_set set study_id = 1 where study_id = 2", "signed_study_swaps_no_set"),
      ("insert into set_table values (1, 2)", "signed_set_gains_no_table"),
      ("delete from set_table where set_id = 1", "signed_set_loses_no_table"),
      ("update set_table set set_id = 2 where set_id = 1", "signed_set_swaps_no_table"),
      ("update set_table set set_id = 1 where set_id = 2", "signed_set_swaps_no_table"),
      ("update rate_table set rates = '[]' where id = 1", "signed_table_is_final"),
      ("with links as (delete from study_set) delete from study", "signed_study_is_kept"),
    ]
    for (statement, rule) in attempts { expect refusal_of(statement) == rule }

    expect refusal_of("update rate_table set name = 'draft' where id = 2") is none
    expect rates_of(ann, 1) == "lapse 0.1 0.2"
  })
}
