// Admins add accounts, and hand out their tokens.
import error
import json { Json }
import sql { Row }
import server/auth
import server/db { Db, Tx }
import server/http { Created }
import server/row
import server/verbs { Caller, Verbs }
import ./access { Admin, Role, User }
import ./inputs { Name }
import ./limits

pub fn add_routes(edit router: http.Router<User>, for_tokens: db.Database) {
  from for_tokens

  router.with(limits.for_writes, group => {
    group.change("POST /accounts", add_account)

    // A token is never stored, so a retry can't be sent the same one. It gets a new one.
    group.write("POST /accounts/:id/token", (by: http.Staff<User>, id: Int) => {
      with Db = for_tokens {
        db.transaction(tx => replace_token(Admin.admit(by, (), edit tx), edit tx, id))
      }
    })
  })
}

data NewAccount is Json { name: Name, role: Role }
data Added is Json, Row { id: Int }

fn add_account(admin: Admin, edit tx: Tx, new: NewAccount) -> Created<Added> {
  Created(row.required(tx.execute_one<Added>("""
    insert into {admin.accounts()} (name, role) values ({new.name}, {new.role})
    returning *
    """)))
}

// The account's last token stops working. `must_change` fails with 404 if no row matches.
fn replace_token(admin: Admin, edit tx: Tx, id: Int) -> http.Response {
  if id == access.first_admin {
    fail error.conflict("change ADMIN_TOKEN to replace this token", code: "token_is_a_setting")
  }

  token = auth.new_token()
  tx.must_change("update {admin.accounts()} set token_hash = {token.hash} where id = {id}")
  http.json_with_token(201, "token", token)
}
