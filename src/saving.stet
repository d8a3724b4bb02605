// The writes that carry out a plan, for an edit or a basis change.
import json
import sql { Row }
import server/db { Tx }
import server/row
import ./access { Analyst, SetId, StudyId, TableId }
import ./rates { Rates }

pub data SetCopy { id: SetId, copied_from: SetId }
pub SetCopy is Row

pub fn overwrite_table(analyst: Analyst, edit tx: Tx, id: TableId, new_rates: Rates) {
  tx.must_change(
    "update {analyst.rate_tables()} set rates = {json.AsText<Rates>(new_rates)} where id = {id}"
  )
}

pub fn copy_table(analyst: Analyst, edit tx: Tx, original: TableId, new_rates: Rates) -> TableId {
  row.required(tx.execute_one<TableId>("""
    insert into {analyst.rate_tables()} (name, copied_from, rates)
    select name, id, {json.AsText<Rates>(new_rates)}::jsonb from {access.rate_tables()}
    where id = {original}
    returning id
    """))
}

// Has the `chosen` studies use each table's copy, in place of its original. A relinked set makes
// that swap itself. A copied set stays as it is, and its chosen studies move to one copy that has
// the swap. Returns those copies, in order of id.
pub fn link_to_copies(
  analyst: Analyst,
  edit tx: Tx,
  chosen: Set<StudyId>,
  table_copies: Map<TableId, TableId>,
  copied_sets: Set<SetId>,
  relinked_sets: [SetId],
) -> List<SetCopy> {
  set_copies = move_to_empty_copies(analyst, edit tx, copied_sets, chosen)
  (originals, copies) = (table_copies.keys(), table_copies.values())
  tx.execute("""
    insert into {analyst.set_tables()} (set_id, table_id)
    select assumption_set.id,
      coalesce(({copies}::bigint[])[array_position({originals}::bigint[], table_id)], table_id)
    from {access.sets()} join {access.set_tables()} on set_table.set_id = assumption_set.copied_from
    where assumption_set.id = any({set_copies.map(set => set.id)})
    """)
  tx.execute("""
    update {analyst.set_tables()}
    set table_id = ({copies}::bigint[])[array_position({originals}::bigint[], table_id)]
    where table_id = any({originals}) and set_id = any({relinked_sets})
    """)
  set_copies
}

// Makes one copy of each set, with no tables yet, and moves `studies` to the copies.
fn move_to_empty_copies(
  analyst: Analyst,
  edit tx: Tx,
  originals: Set<SetId>,
  studies: Set<StudyId>,
) -> List<SetCopy> {
  copies = tx.execute_all<SetCopy>("""
    insert into {analyst.sets()} (name, copied_from)
    select name, id from {access.sets()} where id = any({originals}) order by id
    returning id, copied_from
    """)
  (ids, sources) = (copies.map(set => set.id), copies.map(set => set.copied_from))
  tx.execute("""
    update {analyst.study_sets()}
    set set_id = ({ids}::bigint[])[array_position({sources}::bigint[], set_id)]
    where set_id = any({originals}) and study_id = any({studies})
    """)
  copies
}

pub fn raise_revisions(analyst: Analyst, edit tx: Tx, studies: Set<StudyId>) {
  tx.execute("update {analyst.studies()} set revision = revision + 1 where id = any({studies})")
}
