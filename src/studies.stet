// The routes that build studies from sets, show their rates and sign them off.
import error
import json { Json }
import sql { Row }
import server/db { Db, Page, Tx }
import server/http { Created, SignedIn }
import server/row
import server/verbs { Verbs }
import ./access { Analyst, Reviewer, SetId, StudyId, User }
import ./inputs { Name, Paging }
import ./rate_tables { RateTable }

pub fn add_routes(edit router: http.Router<User>) {
  router.with(access.patient, group => group.change("POST /studies", add_study))
  router.read("GET /studies", list_studies)
  router.read("GET /studies/:id", show_study)
  router.with(rate_tables.for_pages, group => group.read("GET /studies/:id/rates", list_rates))
  router.with(access.patient, group => group.change("POST /studies/:id/sign-off", sign_off))
}

pub data Study {
  id: StudyId,
  name: Text,
  sets: List<SetId>,
  revision: Int,  // This goes up with each edit that changes the study's rates.
  signed_by: Int?,
  signed_by_name: Text?,  // This is looked up each time, so that a corrected name shows.
  signed_at: Moment?,
}

pub Study is Json { writes_null = true }
pub Study is Row

pub fn studies_with_sets() -> sql.Rows<Study> {
  """
    select id, name, revision, signed_by, signed_at,
      (select signer.name from {access.account_names()} signer
       where signer.id = study.signed_by) as signed_by_name,
      array(select set_id from {access.study_sets()}
            where study_id = study.id order by set_id) as sets
    from {access.studies()}
    """
}

fn find_study(edit tx: Tx, id: StudyId) -> Study {
  error.found(tx.find<Study>(studies_with_sets(), id))
}

type SetIds = Set<SetId> where 1 <= it.size <= 100
data NewStudy is Json { name: Name, sets: SetIds }

fn add_study(analyst: Analyst, edit tx: Tx, new: NewStudy) -> Created<Study> {
  id = row.required(
    tx.execute_one<StudyId>(
      "insert into {analyst.studies()} (name) values ({new.name}) returning id"
    )
  )
  linked = tx.execute_all<SetId>("""
    insert into {analyst.study_sets()} (study_id, set_id)
    select {id}, id from {access.sets()} where id = any({new.sets})
    returning set_id
    """)
  for wanted in new.sets {
    if not linked.has(wanted) {
      fail error.new(422, "there's no set {wanted.value}", code: "unknown_set")
    }
  }

  Created(row.required(tx.find<Study>(studies_with_sets(), id)))
}

fn list_studies(_: SignedIn<User>, paging: Paging) -> Page<Study> {
  db.page<Study>(studies_with_sets(), "id", paging.page())
}

fn show_study(_: SignedIn<User>, id: StudyId) -> Study {
  error.found(db.find<Study>(studies_with_sets(), id))
}

data TableAtRevision is Row { rate_table: RateTable, revision: Int }
data RatesPage is Json { revision: Int, items: List<RateTable>, next: Text? }

// A table that's in several of the study's sets is listed once. The revision is read by the same
// statement, so no edit can come between them. A snapshot would wait for a connection behind
// writes. The ids go through arrays, since Postgres may plan a join as a walk through every set.
fn load_tables(id: StudyId, wanted: db.PageRequest) -> Page<TableAtRevision> {
  used: sql.Rows<TableAtRevision> = """
    select id, name, copied_from, rates,
      (select study.revision from {access.studies()} where study.id = {id}) as revision
    from {access.rate_tables()}
    where id = any(array(
      select table_id from {access.set_tables()}
      where set_id = any(array(select set_id from {access.study_sets()} where study_id = {id}))))
    """
  db.page<TableAtRevision>(used, "id", wanted)
}

// How far a reading of a study's rates has got. `position` is the database library's own cursor.
data Cursor { study: Int, revision: Int, position: Text }

fn Cursor.encode(self) -> Text {
  claim parse_cursor(result) == self

  "{@study}.{@revision}.{@position}"
}

fn parse_cursor(text: Str) -> Cursor? {
  (study, rest) = text.cut('.')
  (revision, position) = (try rest).cut('.')
  Cursor { study: try study.to_int(), revision: try revision.to_int(), position: try position }
}

// Fails unless the cursor is for this study, at a revision that it has had.
fn read_cursor(text: Str, id: StudyId, latest: Int) -> Cursor {
  match parse_cursor(text) {
    some(cursor) if cursor.study == id.value and 1 <= cursor.revision <= latest => cursor
    else => fail error.bad_request("after has to be a next from this study's rates")
  }
}

// This leaves out the current revision, so that nobody signs with it unread.
fn stale_revision() -> error.Error {
  error.conflict(
    "the study is at another revision, so read the rates again from the start",
    code: "stale_revision",
  )
}

fn list_rates(_: SignedIn<User>, id: StudyId, paging: Paging) -> RatesPage {
  // A page's tables and its revision come from one read of this study.
  claim if succeeds {
    last load_tables(id, _) returned found
      and result.items == found.items.map(item => item.rate_table)
      and if not found.items.is_empty() { result.revision == found.items[0].revision }
  }

  // A reading never passes from one study or revision to another.
  claim if succeeds and result.next is some(next) { is_cursor_for(next, id, result.revision) }
  claim if succeeds and paging.page().after is some(sent) {
    is_cursor_for(sent, id, result.revision)
  }

  at_start = error.found(db.one<Int>("select revision from {access.studies()} where id = {id}"))
  wanted = paging.page()
  cursor = wanted.after.map(text => read_cursor(text, id, at_start))
  page = load_tables(id, db.PageRequest { after: cursor?.position, limit: wanted.limit })

  // An edit only swaps a table for a later one, so a page that's empty was empty at the start too.
  revision = page.items.first()?.revision else at_start
  if cursor is some(earlier) and earlier.revision != revision { fail stale_revision() }

  RatesPage {
    revision,
    items: page.items.map(item => item.rate_table),
    next: page.next.map(position => Cursor { study: id.value, revision, position }.encode()),
  }
}

spec fn is_cursor_for(text: Str, id: StudyId, revision: Int) -> Bool {
  parse_cursor(text) is some(cursor) and cursor.study == id.value and cursor.revision == revision
}

// The revision that the reviewer read, so that they can't sign for rates that they haven't seen.
data SignOff is Json { revision: Int }

fn sign_off(reviewer: Reviewer, edit tx: Tx, id: StudyId, seen: SignOff) -> Study {
  // It only writes once it has found the study unsigned, and at the reviewer's revision.
  claim before Db.write {
    last find_study(_, id) returned found
      and found.signed_at is none
      and found.revision == seen.revision
  }

  study = find_study(edit tx, id)
  if study.signed_at is not none {
    fail error.conflict("the study is already signed off", code: "signed_off")
  }

  if study.revision != seen.revision { fail stale_revision() }

  tx.must_change("""
    update {reviewer.studies()} set signed_by = {reviewer.account}, signed_at = now()
    where id = {id}
    """)
  row.required(tx.find<Study>(studies_with_sets(), id))
}
