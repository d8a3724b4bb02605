// Inputs that several routes take.
import server/owned

pub type Name = Text where 1 <= it.char_count() <= 200

// Reads a list's `after` and `limit` from the query string.
pub type Paging = owned.Wanted<100>
