// The part of the library that a basis change looks at, as it was at one moment. Each link is here
// once, since a list of every way from a study to each of 200 tables wouldn't fit in memory.
import json { Json }
import sql
import ./access { StudyId, TableId }
import ./rates { Rates }
import ./set_links { Links }

pub data Excerpt {
  tables: Map<TableId, Table>,
  sets: List<Links>,             // Each set that holds one of those tables.
  studies: Map<StudyId, Study>,  // Each study that's chosen, or that uses one of those sets.
}

pub Excerpt is Json

pub data Table { name: Text, rates: Rates }

pub data Study { revision: Int, is_signed: Bool }

spec fn is_linked(sets: [Links], study: StudyId, id: TableId) -> Bool {
  any set in sets { set.studies.has(study) and set.tables.has(id) }
}

pub spec fn Excerpt.is_user(self, study: StudyId, id: TableId) -> Bool {
  is_linked(@sets, study, id)
}

pub fn Excerpt.users_of_any(self, tables: Set<TableId>) -> Set<StudyId> {
  claim every study: StudyId {
    result.has(study) == any id in tables { @is_user(study, id) }
  }

  var users = Set<StudyId>()
  for at, set in @sets {
    invariant every study: StudyId {
      users.has(study) == any id in tables { is_linked(@sets[..at], study, id) }
    }

    if tables.any(id => set.tables.has(id)) { users.extend(set.studies) }
  }

  users
}

pub fn Excerpt.tables_of_any(self, studies: Set<StudyId>) -> Set<TableId> {
  claim every id: TableId {
    result.has(id) == any study in studies { @is_user(study, id) }
  }

  var used = Set<TableId>()
  for at, set in @sets {
    invariant every id: TableId {
      used.has(id) == any study in studies { is_linked(@sets[..at], study, id) }
    }

    if set.studies.any(study => studies.has(study)) { used.extend(set.tables) }
  }

  used
}

// ## Reading one

// `families` has each of the `roots` that exists, along with its copies that are in the excerpt.
pub data Reading { excerpt: Excerpt, families: Map<TableId, Set<TableId>> }
pub Reading is Json

// Finds the `named` tables, and up to `max_copies` of the copies of `roots` that a chosen study
// uses. This is one statement, so that a preview sees one moment. A snapshot would wait for a
// connection behind the writes.
// `used` goes through an array, since Postgres may run a join there once for each table of each
// set.
pub fn query(
  chosen: Set<StudyId>,
  named: [TableId],
  roots: [TableId] = [],
  max_copies: Int = 0,
) -> sql.Statement<json.AsText<Reading>> {
  """
    with recursive family (root, id) as (
      select id, id from {access.rate_tables()} where id = any({roots})
      union
      select family.root, rate_table.id
      from family join {access.rate_tables()} on rate_table.copied_from = family.id
    ), used (id) as (
      select table_id from {access.set_tables()}
      where set_id = any(array(
        select distinct set_id from {access.study_sets()} where study_id = any({chosen})))
    ), wanted (id) as (
      select unnest({named}::bigint[])
      union
      (select id from family intersect select id from used order by id limit {max_copies})
    ), links as (
      select id, tables, studies from {set_links.linked_sets()} linked
      where id in (select set_id from {access.set_tables()} join wanted on wanted.id = table_id)
    )
    select json_build_object(
      'excerpt', json_build_object(
        'tables', array(
          select json_build_array(id, json_build_object('name', name, 'rates', rates))
          from {access.rate_tables()} join wanted using (id) order by id),
        'sets', array(select to_json(links) from links order by id),
        'studies', array(
          select json_build_array(
            id, json_build_object('revision', revision, 'is_signed', signed_at is not null))
          from {access.studies()}
          where id in (select unnest({chosen}::bigint[]) union select unnest(studies) from links))),
      'families', array(
        select json_build_array(root, array_agg(id))
        from family join wanted using (id) group by root))
    """
}
