// The routes that build studies from sets, and show them.
import error
import json { Json }
import sql { Row }
import server/db { Page, Tx }
import server/http { Created, SignedIn }
import server/row
import server/verbs { Verbs }
import ./access { Analyst, SetId, StudyId, User }
import ./inputs { Name, Paging }
import ./limits

pub fn add_routes(edit router: http.Router<User>) {
  router.with(limits.for_writes, group => group.change("POST /studies", add_study))
  router.read("GET /studies", list_studies)
  router.read("GET /studies/:id", show_study)
}

pub data Study {
  id: StudyId,
  name: Text,
  sets: List<SetId>,
  revision: Int,  // Each edit, basis change or adding of years that alters its rates adds one.
  signed_by: Int?,
  signed_by_name: Text?,  // This is looked up each time, so that a corrected name shows.
  signed_at: Moment?,
}

pub Study is Json { writes_null = true }
pub Study is Row

pub fn studies_with_sets() -> sql.Rows<Study> {
  """
    select id, name, revision, signed_by, signed_at,
      (select signer.name from {access.account_names()} signer
       where signer.id = study.signed_by) as signed_by_name,
      array(select set_id from {access.study_sets()}
            where study_id = study.id order by set_id) as sets
    from {access.studies()}
    """
}

pub fn find_study(edit tx: Tx, id: StudyId) -> Study {
  error.found(tx.find<Study>(studies_with_sets(), id))
}

// For a page of rates or a sign-off. It leaves out the current revision, so that nobody signs with
// that unread.
pub fn stale_revision() -> error.Error {
  error.conflict(
    "the study is at another revision, so read the rates again from the start",
    code: "stale_revision",
  )
}

type SetIds = Set<SetId> where 1 <= it.size <= 100
data NewStudy is Json { name: Name, sets: SetIds }

fn add_study(analyst: Analyst, edit tx: Tx, new: NewStudy) -> Created<Study> {
  id = row.required(
    tx.execute_one<StudyId>(
      "insert into {analyst.studies()} (name) values ({new.name}) returning id"
    )
  )
  linked = tx.execute_all<SetId>("""
    insert into {analyst.study_sets()} (study_id, set_id)
    select {id}, id from {access.sets()} where id = any({new.sets})
    returning set_id
    """)
  for wanted in new.sets {
    if not linked.has(wanted) {
      fail error.new(422, "there's no set {wanted.value}", code: "unknown_set")
    }
  }

  Created(row.required(tx.find<Study>(studies_with_sets(), id)))
}

fn list_studies(_: SignedIn<User>, paging: Paging) -> Page<Study> {
  db.page<Study>(studies_with_sets(), "id", paging.page())
}

fn show_study(_: SignedIn<User>, id: StudyId) -> Study {
  error.found(db.find<Study>(studies_with_sets(), id))
}
