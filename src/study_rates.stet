// The route that gives a study's rates a page at a time, each with the revision that it belongs to.
import error
import json { Json }
import sql { Row }
import server/db { Page }
import server/http { SignedIn }
import server/verbs { Verbs }
import ./access { StudyId, User }
import ./inputs { Paging }
import ./limits
import ./rate_tables { RateTable }
import ./studies { stale_revision }

pub fn add_routes(edit router: http.Router<User>) {
  router.with(limits.for_pages_of_tables, group => group.read("GET /studies/:id/rates", list_rates))
}

data TableAtRevision is Row { rate_table: RateTable, revision: Int }
data RatesPage is Json { revision: Int, items: List<RateTable>, next: Text? }

// A table that's in several of the study's sets is listed once. The revision is read by the same
// statement, so no edit can come between them. A snapshot would wait for a connection behind
// writes. The ids go through arrays, since Postgres may plan a join as a walk through every set.
fn load_tables(id: StudyId, wanted: db.PageRequest) -> Page<TableAtRevision> {
  used: sql.Rows<TableAtRevision> = """
    select id, name, copied_from, rates,
      (select study.revision from {access.studies()} where study.id = {id}) as revision
    from {access.rate_tables()}
    where id = any(array(
      select table_id from {access.set_tables()}
      where set_id = any(array(select set_id from {access.study_sets()} where study_id = {id}))))
    """
  db.page<TableAtRevision>(used, "id", wanted)
}

// How far a reading of a study's rates has got. `position` is the database library's own cursor.
data Cursor { study: Int, revision: Int, position: Text }

fn Cursor.encode(self) -> Text {
  claim parse_cursor(result) == self

  "{@study}.{@revision}.{@position}"
}

fn parse_cursor(text: Str) -> Cursor? {
  (study, rest) = text.cut('.')
  (revision, position) = (try rest).cut('.')
  Cursor { study: try study.to_int(), revision: try revision.to_int(), position: try position }
}

// Fails unless the cursor is for this study, at a revision that it has had.
fn read_cursor(text: Str, id: StudyId, latest: Int) -> Cursor {
  match parse_cursor(text) {
    some(cursor) if cursor.study == id.value and 1 <= cursor.revision <= latest => cursor
    else => fail error.bad_request("after has to be a next from this study's rates")
  }
}

fn list_rates(_: SignedIn<User>, id: StudyId, paging: Paging) -> RatesPage {
  // A page's tables and its revision come from one read of this study.
  claim if succeeds {
    last load_tables(id, _) returned found
      and result.items == found.items.map(item => item.rate_table)
      and if not found.items.is_empty() { result.revision == found.items[0].revision }
  }

  // A reading never passes from one study or revision to another.
  claim if succeeds and result.next is some(next) { is_cursor_for(next, id, result.revision) }
  claim if succeeds and paging.page().after is some(sent) {
    is_cursor_for(sent, id, result.revision)
  }

  at_start = error.found(db.one<Int>("select revision from {access.studies()} where id = {id}"))
  wanted = paging.page()
  cursor = wanted.after.map(text => read_cursor(text, id, at_start))
  page = load_tables(id, db.PageRequest { after: cursor?.position, limit: wanted.limit })

  // An edit only swaps a table for a later one, so a page that's empty was empty at the start too.
  revision = page.items.first()?.revision else at_start
  if cursor is some(earlier) and earlier.revision != revision { fail stale_revision() }

  RatesPage {
    revision,
    items: page.items.map(item => item.rate_table),
    next: page.next.map(position => Cursor { study: id.value, revision, position }.encode()),
  }
}

spec fn is_cursor_for(text: Str, id: StudyId, revision: Int) -> Bool {
  parse_cursor(text) is some(cursor) and cursor.study == id.value and cursor.revision == revision
}
