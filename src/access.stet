// Who is calling, and which rows they may reach. A statement takes each SQL table from one of these
// functions, so a handler can't write to it without a caller who has the role for that.

import error
import json { Json }
import keys
import sql { Row }
import server/auth
import server/db { Tx }
import server/http { SignedIn, Staff }
import server/row_ids { Id }
import server/tables
import server/verbs

// ## Callers

// The library knows a role by its number, and takes the last of these for its Staff.
pub type Role = analyst | reviewer | admin
pub Role is Json
pub Role is Row

// The first migration adds this account.
pub const first_admin = 1

// The first admin's token is a setting. Every other is stored, as its hash.
pub type User { account: Int, token_hash: [u8; 32]? }

fn User.id(self) -> Text { "{@account}" }

data TokenOwner is Row { id: Int, role: Role }

pub fn sign_in(request: http.SignInRequest, admin_token: keys.Key) -> auth.SignIn<User> {
  proof = auth.verify_key("ADMIN_TOKEN", request.bearer(), admin_token) catch e {
    return auth.key_unavailable(e)
  }

  if proof is not none {
    user = User { account: first_admin, token_hash: none }
    return auth.by_proof_lookup_with_id(proof, _ => :found(user, Int(Role.admin)), User.id)
  }

  auth.by_hash_with_id(request.bearer(), find_user, User.id)
}

fn find_user(take hash: [u8; 32]) -> auth.LookupResult<User> {
  owner = Accounts.whole().find_by_token<TokenOwner>("token_hash", hash) else return :unknown
  if owner.id == first_admin { return :unknown }  // Nothing could end such a token.
  :found(User { account: owner.id, token_hash: hash }, Int(owner.role))
}

// An analyst who only looks, and so doesn't wait for the turn to write.
pub check Previewer {}

pub Previewer is verbs.Caller<User> {
  checks = ["analyst"]
  may_write = false
  fn admit(take by: SignedIn<User>, _given: (), edit _tx: verbs.NoDatabase) -> Previewer {
    claim succeeds == (by.role == Int(Role.analyst))

    if by.role != Int(Role.analyst) { fail error.forbidden("only an analyst may do that") }
    Previewer {}
  }
}

// ## Writers
// An Analyst, a Reviewer or an Admin has the turn to write, until their transaction ends.

// Accounts have their own, so that replacing a token needn't wait for its owner's edits.
type Queue = library | accounts

// Writes take turns, across all copies of the server. So what a handler has read is still true when
// it commits, and a long edit never has to start again.
fn take_turn(edit tx: Tx, by: SignedIn<User>, queue: Queue) {
  // Beside widely shared sets, Postgres's `jit` would spend seconds of the turn on quick queries.
  _ = tx.one<Text>("""
    select set_config('jit', 'off', true)
    from pg_advisory_xact_lock(hashtext(current_schema()), {Int(queue)}::int)
    """)

  // The token may have been replaced since the request arrived.
  hash = by.id.token_hash else return
  if tx.one<Int>("select id from {Accounts.readable(by.owner())} where token_hash = {hash}")
      is none {
    fail error.new(401, "that token has been replaced")
  }
}

pub check Analyst {}

pub Analyst is verbs.Caller<User> {
  checks = ["analyst"]
  fn admit(take by: SignedIn<User>, _given: (), edit tx: Tx) -> Analyst {
    claim (take_turn called) == (by.role == Int(Role.analyst))
    claim succeeds == (take_turn(queue: :library) returned _)

    if by.role != Int(Role.analyst) { fail error.forbidden("only an analyst may do that") }
    take_turn(edit tx, by, :library)
    Analyst {}
  }
}

pub check Reviewer { pub account: Int }

pub Reviewer is verbs.Caller<User> {
  checks = ["reviewer"]
  fn admit(take by: SignedIn<User>, _given: (), edit tx: Tx) -> Reviewer {
    claim (take_turn called) == (by.role == Int(Role.reviewer))
    claim succeeds == (take_turn(queue: :library) returned _)

    if by.role != Int(Role.reviewer) { fail error.forbidden("only a reviewer may do that") }
    take_turn(edit tx, by, :library)
    Reviewer { account: by.id.account }
  }
}

pub check Admin { staff: Staff<User> }

pub Admin is verbs.Caller<User> {
  checks = ["admin"]
  fn admit(take by: Staff<User>, _given: (), edit tx: Tx) -> Admin {
    claim succeeds == (take_turn(queue: :accounts) returned _)

    take_turn(edit tx, http.caller_of_staff(by), :accounts)
    Admin { staff: by }
  }
}

// ## Accounts

pub type Accounts {}

Accounts is tables.OfMember {
  name = "account"
  member_column = "id"
}

pub fn Admin.accounts(self) -> sql.Writable<Accounts, sql.Everyone> {
  Accounts.whole().for_staff(@staff)
}

pub data AccountName { id: Int, name: Text }
pub AccountName is Row

// For saying who signed a study. These rows have no role or token.
pub fn account_names() -> sql.Rows<AccountName> {
  Accounts.whole().any_owner_read<AccountName>("true")
}

// ## The library
// It's one insurer's, so everyone who is signed in may read all of it.

pub type RateTables {}
pub type TableId = Id<RateTables>
RateTables is tables.Shared { name = "rate_table" }

pub RateTables is row_ids.Table {
  Key = Int
  fn column() -> row_ids.Column { RateTables.whole().ids_in("id") }
}

pub fn rate_tables() -> sql.Rows<RateTables> { RateTables.rows().read_only() }

pub fn Analyst.rate_tables(self) -> sql.Writable<RateTables, sql.Everyone> { RateTables.rows() }

pub type Sets {}
pub type SetId = Id<Sets>
Sets is tables.Shared { name = "assumption_set" }

pub Sets is row_ids.Table {
  Key = Int
  fn column() -> row_ids.Column { Sets.whole().ids_in("id") }
}

pub fn sets() -> sql.Rows<Sets> { Sets.rows().read_only() }

pub fn Analyst.sets(self) -> sql.Writable<Sets, sql.Everyone> { Sets.rows() }

pub type SetTables {}
SetTables is tables.Shared { name = "set_table" }

pub fn set_tables() -> sql.Rows<SetTables> { SetTables.rows().read_only() }

pub fn Analyst.set_tables(self) -> sql.Writable<SetTables, sql.Everyone> { SetTables.rows() }

pub type Studies {}
pub type StudyId = Id<Studies>
Studies is tables.Shared { name = "study" }

pub Studies is row_ids.Table {
  Key = Int
  fn column() -> row_ids.Column { Studies.whole().ids_in("id") }
}

pub fn studies() -> sql.Rows<Studies> { Studies.rows().read_only() }

pub fn Analyst.studies(self) -> sql.Writable<Studies, sql.Everyone> { Studies.rows() }

pub fn Reviewer.studies(self) -> sql.Writable<Studies, sql.Everyone> { Studies.rows() }

pub type StudySets {}
StudySets is tables.Shared { name = "study_set" }

pub fn study_sets() -> sql.Rows<StudySets> { StudySets.rows().read_only() }

pub fn Analyst.study_sets(self) -> sql.Writable<StudySets, sql.Everyone> { StudySets.rows() }

// ## Replies that are kept for retries
// A row is only found by the id that its caller's idempotency key remembers.

pub type KeptReplies {}
KeptReplies is tables.Shared { name = "kept_reply" }

pub fn Analyst.kept_replies(self) -> sql.Writable<KeptReplies, sql.Everyone> { KeptReplies.rows() }
