// The part of the library that a basis change looks at, as it was at one moment. Each link is here
// once, since a list of every way from a study to each of 200 tables wouldn't fit in memory.
import json { Json }
import ./access { SetId, StudyId, TableId }
import ./rates { Rates }

pub data Excerpt {
  tables: Map<TableId, Table>,
  sets: List<Links>,             // Each set that holds one of those tables.
  studies: Map<StudyId, Study>,  // Each study that's chosen, or that uses one of those sets.
}

pub Excerpt is Json

pub data Table { name: Text, rates: Rates }

// A set, with all of its tables and all of its studies.
pub data Links { id: SetId, tables: Set<TableId>, studies: List<StudyId> }

pub data Study { revision: Int, is_signed: Bool }

spec fn is_linked(sets: [Links], study: StudyId, id: TableId) -> Bool {
  any set in sets { set.studies.has(study) and set.tables.has(id) }
}

pub spec fn Excerpt.is_user(self, study: StudyId, id: TableId) -> Bool {
  is_linked(@sets, study, id)
}

pub fn Excerpt.users_of_any(self, tables: Set<TableId>) -> Set<StudyId> {
  claim every study: StudyId {
    result.has(study) == any id in tables { @is_user(study, id) }
  }

  var users = Set<StudyId>()
  for at, set in @sets {
    invariant every study: StudyId {
      users.has(study) == any id in tables { is_linked(@sets[..at], study, id) }
    }

    if tables.any(id => set.tables.has(id)) { users.extend(set.studies) }
  }

  users
}

pub fn Excerpt.tables_of_any(self, studies: Set<StudyId>) -> Set<TableId> {
  claim every id: TableId {
    result.has(id) == any study in studies { @is_user(study, id) }
  }

  var used = Set<TableId>()
  for at, set in @sets {
    invariant every id: TableId {
      used.has(id) == any study in studies { is_linked(@sets[..at], study, id) }
    }

    if set.studies.any(study => studies.has(study)) { used.add_all(set.tables) }
  }

  used
}
