// The routes that add and show assumption sets, each of which groups some rate tables.
import error
import json { Json }
import sql { Row }
import server/db { Page, Tx }
import server/http { Created, SignedIn }
import server/row
import server/verbs { Verbs }
import ./access { Analyst, SetId, TableId, User }
import ./inputs { Name, Paging }
import ./limits

pub fn add_routes(edit router: http.Router<User>) {
  router.with(limits.for_writes, group => group.change("POST /sets", add_set))
  router.read("GET /sets", list_sets)
  router.read("GET /sets/:id", show_set)
}

data AssumptionSet is Row { id: SetId, name: Text, copied_from: SetId?, tables: List<TableId> }
AssumptionSet is Json { writes_null = true }

fn sets_with_tables() -> sql.Rows<AssumptionSet> {
  """
    select id, name, copied_from,
      array(select table_id from {access.set_tables()}
            where set_id = assumption_set.id order by table_id) as tables
    from {access.sets()}
    """
}

type TableIds = Set<TableId> where 1 <= it.size <= 100
data NewSet is Json { name: Name, tables: TableIds }

fn add_set(analyst: Analyst, edit tx: Tx, new: NewSet) -> Created<AssumptionSet> {
  id = row.required(
    tx.execute_one<SetId>("insert into {analyst.sets()} (name) values ({new.name}) returning id")
  )
  linked = tx.execute_all<TableId>("""
    insert into {analyst.set_tables()} (set_id, table_id)
    select {id}, id from {access.rate_tables()} where id = any({new.tables})
    returning table_id
    """)
  for wanted in new.tables {
    if not linked.has(wanted) {
      fail error.new(422, "there's no table {wanted.value}", code: "unknown_table")
    }
  }

  Created(row.required(tx.find<AssumptionSet>(sets_with_tables(), id)))
}

fn list_sets(_: SignedIn<User>, paging: Paging) -> Page<AssumptionSet> {
  db.page<AssumptionSet>(sets_with_tables(), "id", paging.page())
}

fn show_set(_: SignedIn<User>, id: SetId) -> AssumptionSet {
  error.found(db.find<AssumptionSet>(sets_with_tables(), id))
}
