import tasks
import server/scenarios { TestClient, anonymous, checkpoint }
import server/two_worlds
import ./helpers { admin, with_server }

with scenarios

test "only admins add accounts and hand out tokens" {
  with_server(() => {
    body = `{"name":"eve","role":"admin"}`
    expect anonymous().post("/accounts", body).status() == 401
    for role in [Role.analyst, :reviewer] {
      client = helpers.add_account(role.name, role)
      expect client.post("/accounts", body).status() == 403
      expect client.post("/accounts/1/token", "").status() == 403
    }
  })
}

test "a new token ends the last one" {
  with_server(() => {
    (ada, body) = (helpers.add_account("ada", :admin), `{"name":"ann","role":"analyst"}`)
    expect ada.post("/accounts", body).status() == 201
    expect admin().post("/accounts/2/token", "").status() == 201
    expect ada.post("/accounts", body).status() == 401
  })
}

test "a token never reaches the log or the database, even with an idempotency key" {
  with_server(() => {
    _ = helpers.add_account("ann", :analyst)
    since = checkpoint()
    retrying = admin().with_header("idempotency-key", "one token")
    token = retrying.post("/accounts/2/token", "").text_at("token")
    _ = helpers.add_table(helpers.with_token("ann", token))
    for secret in [token, helpers.admin_token] { expect since.places_reached(secret).is_empty() }

    for wrong in [token[1..], "{token}a", helpers.admin_token[1..]] {
      expect helpers.with_token("eve", wrong).get("/tables").status() == 401
    }
  })
}

test "nobody else's replies depend on a reviewer's token" {
  set_time_limit(120s)
  two_worlds.run(
    scene => with_server(scene),
    worlds => {
      (ann, rex) = (helpers.add_account("ann", :analyst), helpers.add_account("rex", :reviewer))
      ria = helpers.add_account("ria", :reviewer)
      study = helpers.add_study(ann, [helpers.add_set(ann, [helpers.add_table(ann)])])
      expect helpers.sign(rex, study).status() == 200
      _ = worlds.secretly(
        owner: rex,  // He can tell, since his last token ends.
        outsiders: [ann, ria, anonymous()],
        () => admin().post("/accounts/3/token", ""),
      )
      expect helpers.sign(ria, study).text_at("code") == "signed_off"
      expect helpers.set_rate(ann, 1, [study]).text_at("code") == "signed_off"
      expect helpers.set_rate(ann, 1, [helpers.add_study(ann, [1])]).status() == 200

      doubling = helpers.basis_for([2], [helpers.times(2, 2)])
      for outsider in [ann, ria, anonymous()] {
        _ = (doubling.preview(outsider), doubling.apply(outsider))
        _ = helpers.add_year(outsider, 2, 3, 0.3)
      }
    },
  )
}

test "an admin can't get back in by finishing a request that they began with an old token" {
  with_server(() => {
    ada = helpers.add_account("ada", :admin)
    (held, _) = tasks.all(
      () => ada.with_slow_body(2s).post("/accounts/2/token", "\{ }"),
      () => {
        _ = tasks.sleep(1s)
        expect admin().post("/accounts/2/token", "").status() == 201
      },
    )
    expect held.status() == 401
  })
}

test "the first admin isn't told that ADMIN_TOKEN has ended while it still works" {
  with_server(() => {
    is_replaced = admin().post("/accounts/1/token", "").status() == 201
    expect admin().get("/tables").status() == if is_replaced { 401 } else { 200 }
  })
}

type AccountId = Int where 1 <= it <= 4

test "just the latest token of each account works, after any replacements" (ids: [AccountId; 6]) {
  with_server(() => {
    var latest = [admin()] + Role.all.map(role => helpers.add_account(role.name, role))
    var ended = List<TestClient>()
    for id in ids {
      reply = latest[0].post("/accounts/{id}/token", "")
      if reply.status() != 201 { continue }
      ended.push(replace(edit latest[id - 1], helpers.with_token("new", reply.text_at("token"))))
    }

    expect ended.size >= ids.count(id => id != 1)
    expect latest.all(client => client.get("/tables").status() == 200)
    expect ended.all(client => client.get("/tables").status() == 401)
  })
}

test "the first admin has no token but ADMIN_TOKEN, even if one is stored" {
  stored: Sql = """
    update account set token_hash = sha256('a stored token for account 1');
    insert into account values (2, 'ada', 'admin', sha256('a stored token for account 2'))
    """
  with_server(inserts: [stored], () => {
    expect helpers.with_token("eve", "a stored token for account 1").get("/tables").status() == 401
    expect helpers.with_token("ada", "a stored token for account 2").get("/tables").status() == 200
    expect helpers.refusal_in(admin().post("/accounts/1/token", ""))
      == "409 token_is_a_setting: change ADMIN_TOKEN to replace this token"
  })
}

test "a token that's asked for twice with one idempotency key is replaced twice" {
  with_server(() => {
    _ = helpers.add_account("ann", :analyst)
    retrying = admin().with_header("idempotency-key", "one token")
    replies = List.filled_by(2, _ => retrying.post("/accounts/2/token", ""))
    expect replies.map(reply => reply.status()) == [201, 201]

    tokens = replies.map(reply => reply.text_at("token"))
    expect tokens[0] != tokens[1]
    expect tokens.map(token => helpers.with_token("ann", token).get("/tables").status())
      == [401, 200]
  })
}

test "an unknown role is named, and an unknown account gets no token" {
  with_server(() => {
    boss = admin().post("/accounts", `{"name":"eve","role":"boss"}`)
    expect boss.status() == 400 and boss.text_at("field") == "role"
    expect admin().post("/accounts/999999/token", "").status() == 404
  })
}
