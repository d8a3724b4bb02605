// The route that adds years to a table. It's an edit for every draft that uses the table, so that's
// only copied if a signed-off study has to keep it as it was.
import json { Json }
import server/db { Db, Tx }
import server/http
import server/row
import server/verbs { Verbs }
import ./access { Analyst, TableId, User }
import ./edits
import ./limits
import ./rate_tables { RateTable }
import ./rates { Rates }

pub fn add_routes(edit router: http.Router<User>) {
  router.with(limits.for_edits, group => group.change("POST /tables/:id/years", add_years))
}

data NewYears is Json { rates: Rates }

fn add_years(analyst: Analyst, edit tx: Tx, id: TableId, new: NewYears) -> RateTable {
  claim never uses Db.write except [edits.make_edit]
  claim edits.make_edit.calls.size == 1
  claim if succeeds {
    any edits.make_edit(_, _, target, audience, change) returned _ {
      target == id and audience is :drafts and change == :add_years(new.rates)
    }
  }

  edited = edits.make_edit(analyst, edit tx, id, :drafts, :add_years(new.rates))
  row.required(tx.find<RateTable>(access.rate_tables(), edited.table))
}
