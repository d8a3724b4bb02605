// The routes that add and show rate tables.
import error
import json { Json }
import sql { Row }
import server/db { Page, Tx }
import server/http { Created, SignedIn }
import server/row
import server/verbs { Verbs }
import ./access { Analyst, TableId, User }
import ./inputs { Name, Paging }
import ./limits
import ./rates { Rates }

pub fn add_routes(edit router: http.Router<User>) {
  router.with(limits.for_writes, group => group.change("POST /tables", add_table))
  router.with(limits.for_pages_of_tables, group => group.read("GET /tables", list_tables))
  router.read("GET /tables/:id", show_table)
}

pub data RateTable { id: TableId, name: Text, copied_from: TableId?, rates: json.AsText<Rates> }
pub RateTable is Json { writes_null = true }
pub RateTable is Row

data NewTable is Json { name: Name, rates: Rates }

fn add_table(analyst: Analyst, edit tx: Tx, new: NewTable) -> Created<RateTable> {
  // allow(slow-guard): the years are checked again just once, and there are at most 1,000.
  by_year = json.AsText<Rates>(new.rates.sorted_by(entry => entry.year))
  Created(
    row.required(
      tx.execute_one<RateTable>(
        "insert into {analyst.rate_tables()} (name, rates) values ({new.name}, {by_year}) returning *"
      )
    )
  )
}

fn list_tables(_: SignedIn<User>, paging: Paging) -> Page<RateTable> {
  db.page<RateTable>(access.rate_tables(), "id", paging.page())
}

fn show_table(_: SignedIn<User>, id: TableId) -> RateTable {
  error.found(db.find<RateTable>(access.rate_tables(), id))
}
