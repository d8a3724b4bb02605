import server/scenarios { anonymous }
import ./helpers { admin, with_server }

with scenarios

test "only admins add accounts and hand out tokens" {
  with_server(() => {
    body = `{"name":"eve","role":"admin"}`
    expect anonymous().post("/accounts", body).status() == 401
    for role in [Role.analyst, :reviewer] {
      client = helpers.add_account(role.name, role)
      expect client.post("/accounts", body).status() == 403
      expect client.post("/accounts/1/token", "").status() == 403
    }
  })
}

test "a new token ends the last one" {
  with_server(() => {
    (ada, body) = (helpers.add_account("ada", :admin), `{"name":"ann","role":"analyst"}`)
    expect ada.post("/accounts", body).status() == 201
    expect admin().post("/accounts/2/token", "").status() == 201
    expect ada.post("/accounts", body).status() == 401
  })
}
