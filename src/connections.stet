// Opens the database that DATABASE_URL names. That's done twice, with different limits.
import settings
import server/db
import ./limits

// For everything but replacing a token.
pub fn open() -> db.Database {
  var opened = open_read_committed()
  opened.set_max_connections(pool_size())
  opened.idle_transaction_timeout = limits.idle_transaction_time
  opened
}

// A write holds a connection while it waits for its turn, so a long queue takes all that
// transactions may have. This shares that pool's count, but has a higher limit.
//
// The two can't use each other's connections, so a full pool closes one to open another. The
// database library then logs "A database has been opened more than once". That's expected here, and
// opening it just once would let a queue of writes hold up replacing a leaked token.
pub fn open_for_tokens() -> db.Database {
  var opened = open_read_committed()
  opened.set_max_connections(limits.connections_for_tokens(pool_size()))
  opened
}

// Writes take turns (access.stet), and each has to see what was saved while it waited.
fn open_read_committed() -> db.Database {
  var opened = db.open_from_settings(db.all_read_committed())
  opened.acquire_timeout = limits.connection_wait
  opened
}

fn pool_size() -> Int {
  settings.int("SQL_POOL", min: 1) else limits.default_connections
}
