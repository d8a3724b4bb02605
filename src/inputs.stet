// Inputs that several routes take.
import server/owned
import ./access { StudyId }

pub type Name = Text where 1 <= it.char_count() <= 200

// The studies that an edit or a basis change is for.
pub type Chosen = Set<StudyId> where not it.is_empty(), "must name a study"

// Reads a list's `after` and `limit` from the query string.
pub type Paging = owned.Wanted<100>
