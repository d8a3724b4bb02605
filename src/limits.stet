// What a request may use, and which of those limits depend on each other.
//
// Whatever a route's options leave out is the server library's default: a body of 2 MB, 256 MiB of
// memory, 250 ms of CPU time and 30 s in all. The size of a record is part of its type, as in
// rates.stet and inputs.stet, and basis.stet has the most tables that a basis change may reach.
import server/http

// ## Reads

// A page of tables may have 100,000 rates. Those take some 15 ms on a fast machine, but a slow one
// can reach the usual 250 ms. The limits on a page already bound the work.
pub const for_pages_of_tables = http.Options { cpu: 10s }

// ## Writes

// A large edit can't be sent in parts, since each part would get a copy of its own. Writes take
// turns, so any other may have to wait for one, and all of them get this long.
const write_time = 5m

pub const for_writes = http.Options { time_limit: write_time }

// Adding years is an edit too.
pub const for_edits = http.Options { ..for_writes, cpu: 2s }

// A basis change has to fit wherever its preview did. It also reads its rows back and keeps its
// reply, which takes two or three times the memory and CPU time. Only one runs at a time.
const preview_memory = 256 << 20
const preview_cpu = 8s
const basis_change_memory = preview_memory * 8
const basis_change_cpu = preview_cpu * 3

pub const for_previews = http.Options { ..for_writes, cpu: preview_cpu, memory: preview_memory }

pub const for_basis_changes = http.Options {
  ..for_writes,
  cpu: basis_change_cpu,
  memory: basis_change_memory,
}

// The server library keeps an idempotency key for a day. The row with its reply is dated from up to
// `write_time` earlier, before the write got its turn, so that's kept for longer.
pub const kept_reply_lifetime = 25h

// ## The database

// A write may spend its whole time waiting behind others that hold the connections.
pub const connection_wait = write_time

// A transaction is idle while its request computes, and no write computes for longer than this.
pub const idle_transaction_time = basis_change_cpu

// The setting SQL_POOL replaces this.
pub const default_connections = 16

// The database library keeps two of a pool's connections for reads, but always allows a
// transaction.
const connections_for_reads = 2

// Replacing a token may have one more transaction than the pool allows the other writes, so that it
// never waits for a connection behind them.
pub fn connections_for_tokens(pool: Int) -> Int {
  for_other_writes = max(pool - connections_for_reads, 1)
  connections_for_reads + for_other_writes + 1
}
