import tasks
import server/scenarios { Reply, TestClient, anonymous, checkpoint, set_peer }
import server/two_worlds
import ./helpers { admin, with_separate_studies, with_server }
import ./posts { Post, library_writes }

with scenarios

test "only admins add accounts and hand out tokens" {
  with_server(() => {
    body = `{"name":"eve","role":"admin"}`
    expect anonymous().post("/accounts", body).status() == 401
    for role in [Role.analyst, :reviewer] {
      client = helpers.add_account(role.name, role)
      expect client.post("/accounts", body).status() == 403
      expect client.post("/accounts/1/token", "").status() == 403
    }
  })
}

test "a new token ends the last one" {
  with_server(() => {
    (ada, body) = (helpers.add_account("ada", :admin), `{"name":"ann","role":"analyst"}`)
    expect ada.post("/accounts", body).status() == 201
    expect admin().post("/accounts/2/token", "").status() == 201
    expect ada.post("/accounts", body).status() == 401
  })
}

test "a token never reaches the log or the database, even with an idempotency key" {
  with_server(() => {
    _ = helpers.add_account("ann", :analyst)
    since = checkpoint()
    retrying = admin().with_header("idempotency-key", "one token")
    token = retrying.post("/accounts/2/token", "").text_at("token")
    _ = helpers.add_table(helpers.with_token("ann", token))
    for secret in [token, helpers.admin_token] { expect since.places_reached(secret).is_empty() }

    for wrong in [token[1..], "{token}a", helpers.admin_token[1..]] {
      expect helpers.with_token("eve", wrong).get("/tables").status() == 401
    }
  })
}

test "nobody else's replies depend on a reviewer's token" {
  set_time_limit(120s)
  two_worlds.run(
    scene => with_server(scene),
    worlds => {
      (ann, rex) = (helpers.add_account("ann", :analyst), helpers.add_account("rex", :reviewer))
      ria = helpers.add_account("ria", :reviewer)
      study = helpers.add_study(ann, [helpers.add_set(ann, [helpers.add_table(ann)])])
      expect helpers.sign(rex, study).status() == 200
      _ = worlds.secretly(
        owner: rex,  // He can tell, since his last token ends.
        outsiders: [ann, ria, anonymous()],
        () => admin().post("/accounts/3/token", ""),
      )
      expect helpers.sign(ria, study).text_at("code") == "signed_off"
      expect helpers.set_rate(ann, 1, [study]).text_at("code") == "signed_off"
      expect helpers.set_rate(ann, 1, [helpers.add_study(ann, [1])]).status() == 200

      doubling = helpers.basis_for([2], [helpers.times(2, 2)])
      for outsider in [ann, ria, anonymous()] {
        _ = (doubling.preview(outsider), doubling.apply(outsider))
        _ = helpers.add_year(outsider, 2, 3, 0.3)
      }
    },
  )
}

test "the first admin isn't told that ADMIN_TOKEN has ended while it still works" {
  with_server(() => {
    is_replaced = admin().post("/accounts/1/token", "").status() == 201
    expect admin().get("/tables").status() == if is_replaced { 401 } else { 200 }
  })
}

type AccountId = Int where 1 <= it <= 4

test "just the latest token of each account works, after any replacements" (ids: [AccountId; 6]) {
  with_server(() => {
    var latest = [admin()] + Role.all.map(role => helpers.add_account(role.name, role))
    var ended = List<TestClient>()
    for id in ids {
      reply = latest[0].post("/accounts/{id}/token", "")
      if reply.status() != 201 { continue }
      ended.push(replace(edit latest[id - 1], helpers.with_token("new", reply.text_at("token"))))
    }

    expect ended.size >= ids.count(id => id != 1)
    expect latest.all(client => client.get("/tables").status() == 200)
    expect ended.all(client => client.get("/tables").status() == 401)
  })
}

test "the first admin has no token but ADMIN_TOKEN, even if one is stored" {
  stored: Sql = """
    update account set token_hash = sha256('a stored token for account 1');
    insert into account values (2, 'ada', 'admin', sha256('a stored token for account 2'))
    """
  with_server(inserts: [stored], () => {
    expect helpers.with_token("eve", "a stored token for account 1").get("/tables").status() == 401
    expect helpers.with_token("ada", "a stored token for account 2").get("/tables").status() == 200
    expect helpers.refusal_in(admin().post("/accounts/1/token", ""))
      == "409 token_is_a_setting: change ADMIN_TOKEN to replace this token"
  })
}

test "a token that's asked for twice with one idempotency key is replaced twice" {
  with_server(() => {
    _ = helpers.add_account("ann", :analyst)
    retrying = admin().with_header("idempotency-key", "one token")
    replies = List.filled_by(2, _ => retrying.post("/accounts/2/token", ""))
    expect replies.map(reply => reply.status()) == [201, 201]

    tokens = replies.map(reply => reply.text_at("token"))
    expect tokens[0] != tokens[1]
    expect tokens.map(token => helpers.with_token("ann", token).get("/tables").status())
      == [401, 200]
  })
}

test "an unknown role is named, and an unknown account gets no token" {
  with_server(() => {
    boss = admin().post("/accounts", `{"name":"eve","role":"boss"}`)
    expect boss.status() == 400 and boss.text_at("field") == "role"
    expect admin().post("/accounts/999999/token", "").status() == 404
  })
}

// ## Replacing a token while requests are under way

// Sends a request, and replaces the tokens of accounts 2 and 3 while it's under way.
fn expect_shut_out(after: Duration, request: fn() -> Reply) {
  (reply, _) = tasks.all(request, () => {
    _ = tasks.sleep(after)
    for id in [2, 3] {
      expect admin().post("/accounts/{id}/token", "").status() == 201
    }
  })

  expect reply.status() == 401
}

test "no write is made if its token is replaced while its body is on the way" {
  with_separate_studies(1, (ann, rex) => {
    (write, before) = (each(library_writes), helpers.whole_library(ann))
    expect_shut_out(1s, () => write.send(ann.with_slow_body(2s), rex.with_slow_body(2s), 1))
    expect helpers.whole_library(admin()) == before
  })
}

// Ada's account is 2, so she can't get back in by finishing a request for a token of her own.
test "no account is changed if its admin's token is replaced while the body is on the way" {
  with_server(() => {
    (ada, _) = (helpers.add_account("ada", :admin), helpers.add_account("ann", :analyst))
    path = each("/accounts", "/accounts/2/token", "/accounts/3/token")
    body = if path == "/accounts" { `{"name":"eve","role":"admin"}` } else { "\{ }" }
    expect_shut_out(1s, () => ada.with_slow_body(2s).post(path, body))
  })
}

test "no write is made if its token is replaced while it waits for its turn" {
  with_separate_studies(5, (ann, rex) => {
    (amy, write) = (helpers.add_account("amy", :analyst), each(library_writes))
    set_peer("sql", :slow(300ms))
    _ = tasks.all(
      () => tasks.map_index(4, i => Post.small_edit.run(amy, rex, i + 2)),
      () => {
        _ = tasks.sleep(3s)
        expect_shut_out(2s, () => write.send(ann, rex, 1))
      },
    )
  })
}

test "no queue of the library's writes holds up replacing a token, however few connections there are" {
  with_separate_studies(40, connections: each(2, 16), (ann, rex) => {
    (ada, _) =
      (helpers.add_account("ada", :admin).with_timeout(10m), helpers.add_account("amy", :analyst))
    set_peer("sql", :slow(500ms))
    when_idle = time_replacement(ada)
    _ = tasks.all(
      () => tasks.map_index(40, i => library_writes[i % library_writes.size].run(ann, rex, i + 1)),
      () => {
        _ = tasks.sleep(40s)  // By now each has signed in, and most are still waiting.

        // It may take some more round trips to open a connection, and to prepare its statements.
        expect time_replacement(ada) < when_idle + 5s
      },
    )
  })
}

fn time_replacement(client: TestClient) -> Duration {
  began = Clock.monotonic()
  expect client.post("/accounts/5/token", "").status() == 201
  Clock.monotonic() - began
}
