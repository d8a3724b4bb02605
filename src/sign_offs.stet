// The route by which a reviewer signs a study off.
import error
import json { Json }
import server/db { Db, Tx }
import server/http
import server/row
import server/verbs { Verbs }
import ./access { Reviewer, StudyId, User }
import ./limits
import ./studies { Study, find_study, stale_revision, studies_with_sets }

pub fn add_routes(edit router: http.Router<User>) {
  router.with(limits.for_writes, group => group.change("POST /studies/:id/sign-off", sign_off))
}

// The revision that the reviewer read, so that they can't sign for rates that they haven't seen.
data SignOff is Json { revision: Int }

fn sign_off(reviewer: Reviewer, edit tx: Tx, id: StudyId, seen: SignOff) -> Study {
  // It only writes once it has found the study unsigned, and at the reviewer's revision.
  claim before Db.write {
    last find_study(_, id) returned found
      and found.signed_at is none
      and found.revision == seen.revision
  }

  study = find_study(edit tx, id)
  if study.signed_at is not none {
    fail error.conflict("the study is already signed off", code: "signed_off")
  }

  if study.revision != seen.revision { fail stale_revision() }

  tx.must_change("""
    update {reviewer.studies()} set signed_by = {reviewer.account}, signed_at = now()
    where id = {id}
    """)
  row.required(tx.find<Study>(studies_with_sets(), id))
}
