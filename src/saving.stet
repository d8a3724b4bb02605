// The writes that carry out a plan, for an edit or a basis change.
import json
import sql { Row }
import server/db { Tx }
import server/row
import ./access { Analyst, SetId, StudyId, TableId }
import ./rates { Rates }

pub data SetCopy { id: SetId, copied_from: SetId }
pub SetCopy is Row

pub fn overwrite_table(analyst: Analyst, edit tx: Tx, id: TableId, new_rates: Rates) {
  tx.must_change(
    "update {analyst.rate_tables()} set rates = {json.AsText<Rates>(new_rates)} where id = {id}"
  )
}

pub fn copy_table(analyst: Analyst, edit tx: Tx, original: TableId, new_rates: Rates) -> TableId {
  row.required(tx.execute_one<TableId>("""
    insert into {analyst.rate_tables()} (name, copied_from, rates)
    select name, id, {json.AsText<Rates>(new_rates)}::jsonb from {access.rate_tables()}
    where id = {original}
    returning id
    """))
}

// Makes one copy of each set, and moves `studies` to the copies. The caller gives them their
// tables.
pub fn move_to_empty_copies(
  analyst: Analyst,
  edit tx: Tx,
  originals: Set<SetId>,
  studies: Set<StudyId>,
) -> List<SetCopy> {
  copies = tx.execute_all<SetCopy>("""
    insert into {analyst.sets()} (name, copied_from)
    select name, id from {access.sets()} where id = any({originals}) order by id
    returning id, copied_from
    """)
  (ids, sources) = (copies.map(set => set.id), copies.map(set => set.copied_from))
  tx.execute("""
    update {analyst.study_sets()}
    set set_id = ({ids}::bigint[])[array_position({sources}::bigint[], set_id)]
    where set_id = any({originals}) and study_id = any({studies})
    """)
  copies
}

pub fn raise_revisions(analyst: Analyst, edit tx: Tx, studies: Set<StudyId>) {
  tx.execute("update {analyst.studies()} set revision = revision + 1 where id = any({studies})")
}
