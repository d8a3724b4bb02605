// Reads a set's links, for an edit or a basis change.
import sql { Row }
import ./access { SetId, StudyId, TableId }

// A set, with all of its tables and all of its studies, in order of id.
pub data Links { id: SetId, tables: List<TableId>, studies: List<StudyId> }
pub Links is Row

// Postgres may take a set to be as widely shared as the others, and so read the whole library's
// links to find its studies. The `between` adds nothing, but has it expect few enough to look up.
pub fn linked_sets() -> sql.Rows<Links> {
  """
    select id,
      array(select table_id from {access.set_tables()}
            where set_id = own.id order by table_id) as tables,
      array(select study_id from {access.study_sets()}
            where set_id = own.id and set_id between own.id and own.id
            order by study_id) as studies
    from {access.sets()} own
    """
}
