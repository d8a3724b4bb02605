// Admins add accounts, and hand out their tokens.
import error
import json { Json }
import settings
import sql { Row }
import server/auth
import server/db { Db, Tx }
import server/http { Created }
import server/row
import server/verbs { Caller, Verbs }
import ./access { Admin, Role, User }
import ./inputs { Name }

// A write holds a connection while it waits for its turn, so a long queue takes all that
// transactions may have. This shares that pool, but may use one more. Two of any pool are kept for
// reads, and a pool always allows one transaction.
pub fn open_for_tokens() -> db.Database {
  var opened = db.open_from_settings(db.all_read_committed())
  opened.acquire_timeout = access.write_time_limit
  opened.set_max_connections(max(settings.int("SQL_POOL", min: 1) else 16, 3) + 1)
  opened
}

pub fn add_routes(edit router: http.Router<User>, for_tokens: db.Database) {
  from for_tokens

  router.with(access.patient, group => {
    group.change("POST /accounts", add_account)

    // A token is never stored, so a retry can't be sent the same one. It gets a new one.
    group.write("POST /accounts/:id/token", (by: http.Staff<User>, id: Int) => {
      with Db = for_tokens {
        db.transaction(tx => replace_token(Admin.admit(by, (), edit tx), edit tx, id))
      }
    })
  })
}

data NewAccount is Json { name: Name, role: Role }
data Added is Json, Row { id: Int }

fn add_account(admin: Admin, edit tx: Tx, new: NewAccount) -> Created<Added> {
  Created(row.required(tx.execute_one<Added>("""
    insert into {admin.accounts()} (name, role) values ({new.name}, {new.role})
    returning *
    """)))
}

// The account's last token stops working. `must_change` fails with 404 if no row matches.
fn replace_token(admin: Admin, edit tx: Tx, id: Int) -> http.Response {
  if id == access.first_admin {
    fail error.conflict("change ADMIN_TOKEN to replace this token", code: "token_is_a_setting")
  }

  token = auth.new_token()
  tx.must_change("update {admin.accounts()} set token_hash = {token.hash} where id = {id}")
  http.json_with_token(201, "token", token)
}
