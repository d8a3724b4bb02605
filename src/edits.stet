// The route that changes a table's rates for chosen studies. It finds who uses the table, has
// planner.stet decide what to copy, and carries that out, all in one transaction.
import error
import json { Json }
import sql { Row }
import server/db { Tx }
import server/http
import server/row
import server/verbs { Verbs }
import ./access { Analyst, SetId, StudyId, TableId }
import ./planner { Edit, Refusal, SharedTable, Split, Use }
import ./rate_tables { RateTable }
import ./rates { Rates }

pub fn add_routes(edit router: http.Router<Text>) {
  // A large edit can't be sent in parts, since each part would get a copy of its own.
  patient = http.Options { time_limit: 5m, cpu: 2s }
  router.with(patient, group => group.change("POST /tables/:id/edits", edit_table))
}

type Chosen = Set<StudyId> where not it.is_empty(), "must name a study"
data NewEdit is Json { studies: Chosen, rates: Rates }

type Outcome = unchanged | edited_in_place | copied
data SetCopy is Row { id: SetId, copied_from: SetId }

data Edited is Json {
  outcome: Outcome,
  table: TableId,  // The one that the chosen studies now share.
  copied_sets: List<SetCopy> = [],
  relinked_sets: List<SetId> = [],
}

fn edit_table(analyst: Analyst, edit tx: Tx, id: TableId, new: NewEdit) -> Edited {
  target = load(edit tx, id)
  wanted = Edit { chosen: new.studies, changes: new.rates }
  plan = planner.plan_edit(target, wanted) catch refusal { fail explain(refusal) }
  edited = match plan {
    :unchanged => return Edited { outcome: :unchanged, table: id }
    :in_place(new_rates) => save_in_place(analyst, edit tx, id, new_rates)
    :split(split) => save_split(analyst, edit tx, id, split)
  }

  tx.execute("update {analyst.studies()} set revision = revision + 1 where id = any({new.studies})")
  edited
}

fn load(edit tx: Tx, id: TableId) -> SharedTable {
  found = error.found(tx.find<RateTable>(access.rate_tables(), id))
  usage = tx.all<Use>("""
    select study.id as study, set_id as set, revision, study.signed_at is not null as is_signed
    from {access.set_tables()}
      join {access.study_sets()} using (set_id)
      join {access.studies()} on study.id = study_set.study_id
    where set_table.table_id = {id}
    order by set_id, study.id
    """)
  SharedTable { rates: found.rates.value, usage }
}

fn explain(refusal: Refusal) -> error.Error {
  match refusal {
    :unknown_year(year) => error.new(422, "the table has no year {year}", code: "unknown_year")
    :signed_off(study) => error.conflict("study {study.value} is signed off", code: "signed_off")
    :table_not_used(study) =>
      error.conflict("study {study.value} doesn't use this table", code: "table_not_used")
  }
}

fn save_in_place(analyst: Analyst, edit tx: Tx, id: TableId, new_rates: Rates) -> Edited {
  tx.must_change(
    "update {analyst.rate_tables()} set rates = {json.AsText<Rates>(new_rates)} where id = {id}"
  )
  Edited { outcome: :edited_in_place, table: id }
}

fn save_split(analyst: Analyst, edit tx: Tx, original: TableId, split: Split) -> Edited {
  table_copy = row.required(tx.execute_one<TableId>("""
    insert into {analyst.rate_tables()} (name, copied_from, rates)
    select name, id, {json.AsText<Rates>(split.rates)}::jsonb from {access.rate_tables()}
    where id = {original}
    returning id
    """))
  copied_sets = copy_sets(analyst, edit tx, split.copied_sets, split.moved_studies)

  relinked_sets = split.relinked_sets.keys()
  changing = relinked_sets + copied_sets.map(set => set.id)
  tx.execute("""
    update {analyst.set_tables()} set table_id = {table_copy}
    where table_id = {original} and set_id = any({changing})
    """)
  Edited { outcome: :copied, table: table_copy, copied_sets, relinked_sets }
}

// Makes one copy of each set, which shares all of its tables, and moves `studies` to the copies.
fn copy_sets(
  analyst: Analyst,
  edit tx: Tx,
  originals: Set<SetId>,
  studies: Set<StudyId>,
) -> List<SetCopy> {
  copies = tx.execute_all<SetCopy>("""
    insert into {analyst.sets()} (name, copied_from)
    select name, id from {access.sets()} where id = any({originals}) order by id
    returning id, copied_from
    """)
  (ids, sources) = (copies.map(set => set.id), copies.map(set => set.copied_from))
  tx.execute("""
    insert into {analyst.set_tables()} (set_id, table_id)
    select assumption_set.id, set_table.table_id
    from {access.sets()} join {access.set_tables()} on set_table.set_id = assumption_set.copied_from
    where assumption_set.id = any({ids})
    """)
  tx.execute("""
    update {analyst.study_sets()}
    set set_id = ({ids}::bigint[])[array_position({sources}::bigint[], set_id)]
    where set_id = any({originals}) and study_id = any({studies})
    """)
  copies
}
