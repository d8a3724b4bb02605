// The routes that add and show rate tables.
import error
import json { Json }
import sql { Row }
import server/db { Page, Tx }
import server/http { Created, SignedIn }
import server/row
import server/verbs { Verbs }
import ./access { Analyst, TableId, User }
import ./inputs { Name, Paging }
import ./rates { Rates }

// For a page of tables, which may have 100,000 rates. Those take some 15 ms on a fast machine, but
// a slow one can reach the usual 250 ms. The limits on a page already bound the work.
pub const for_pages = http.Options { cpu: 10s }

pub fn add_routes(edit router: http.Router<User>) {
  router.with(access.patient, group => group.change("POST /tables", add_table))
  router.with(for_pages, group => group.read("GET /tables", list_tables))
  router.read("GET /tables/:id", show_table)
}

pub data RateTable { id: TableId, name: Text, copied_from: TableId?, rates: json.AsText<Rates> }
pub RateTable is Json { writes_null = true }
pub RateTable is Row

data NewTable is Json { name: Name, rates: Rates }

fn add_table(analyst: Analyst, edit tx: Tx, new: NewTable) -> Created<RateTable> {
  // allow(slow-guard): the years are checked again just once, and there are at most 1,000.
  by_year = json.AsText<Rates>(new.rates.sorted_by(entry => entry.year))
  Created(
    row.required(
      tx.execute_one<RateTable>(
        "insert into {analyst.rate_tables()} (name, rates) values ({new.name}, {by_year}) returning *"
      )
    )
  )
}

fn list_tables(_: SignedIn<User>, paging: Paging) -> Page<RateTable> {
  db.page<RateTable>(access.rate_tables(), "id", paging.page())
}

fn show_table(_: SignedIn<User>, id: TableId) -> RateTable {
  error.found(db.find<RateTable>(access.rate_tables(), id))
}
