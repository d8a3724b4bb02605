// Scenes about the whole server: callers who act at once, faults, and who may call each route.
import tasks
import url
import server/scenarios { Reply, TestClient, anonymous, kill, set_peer, start }
import server/test_db
import ./helpers {
  add_account, add_set, add_study, add_table, basis_for, ids_at, rates_of, set_rate, sign, times,
  with_separate_studies, with_server, with_staff,
}
import ./posts { LibraryWrite, Post, library_writes }
import ./rates

with scenarios

test "when an edit races a sign-off, exactly one of them happens" {
  with_staff((ann, rex) => {
    lapse = add_table(ann)
    base = add_set(ann, [lapse])
    study = add_study(ann, [base])
    if each(false, true) { _ = add_study(ann, [base]) }  // The edit then has to copy.

    statuses = simulate(only: [], () => tasks.map_index(2, i => {
      if i == 0 { set_rate(ann, lapse, [study]).status() } else { sign(rex, study).status() }
    }))

    is_signed = rex.get("/studies/{study}").json_at("signed_at") != "null"
    expect statuses == if is_signed { [409, 200] } else { [200, 409] }
    expect rates_of(rex, study) == if is_signed { "lapse 0.1 0.2" } else { "lapse 0.5 0.2" }
  })
}

test "when each sharer of a table edits it at once, the last one needs no copy" {
  with_server(() => {
    ann = add_account("ann", :analyst)
    lapse = add_table(ann)
    base = add_set(ann, [lapse])
    sharers = List.filled_by(3, _ => add_study(ann, [base]))
    wanted: List<rates.Rate> = [0.3, 0.4, 0.5]

    outcomes = simulate(only: [], () => {
      tasks.map_index(3, i => set_rate(ann, lapse, [sharers[i]], wanted[i]).text_at("outcome"))
    })

    expect outcomes.sorted() == ["copied", "copied", "edited_in_place"]
    expect sharers.map(study => rates_of(ann, study))
      == ["lapse 0.3 0.2", "lapse 0.4 0.2", "lapse 0.5 0.2"]
    expect ids_at(ann, "/tables").size == 3 and ids_at(ann, "/sets").size == 3
  })
}

test "two edits at once to different years of a table are both kept" {
  with_server(() => {
    ann = add_account("ann", :analyst)
    study = add_study(ann, [add_set(ann, [add_table(ann)])])
    bodies = [
      `{"studies":[1],"rates":[{"year":1,"rate":0.7}]}`,
      `{"studies":[1],"rates":[{"year":2,"rate":0.8}]}`,
    ]
    _ = simulate(only: [], () => tasks.map_index(2, i => ann.post("/tables/1/edits", bodies[i])))
    expect rates_of(ann, study) == "lapse 0.7 0.8"
    expect ann.get("/studies/{study}").int_at("revision") == 3
  })
}

test "a study that's built during an edit keeps the rates that it first showed" {
  with_staff((ann, rex) => {
    lapse = add_table(ann)
    base = add_set(ann, [lapse])
    first = add_study(ann, [base])

    (_, (late, shown)) = simulate(
      only: [],
      () => tasks.all(
        () => set_rate(ann, lapse, [first]),
        () => {
          added = add_study(ann, [base])
          (added, rates_of(rex, added))
        },
      ),
    )
    expect sign(rex, late).status() == 200
    expect rates_of(rex, late) == shown and rates_of(rex, first) == "lapse 0.5 0.2"
  })
}

test "whatever fails, an edit that's sent again with its key is made once, and whole" {
  with_server(() => {
    ann = add_account("ann", :analyst)
    lapse = add_table(ann)
    base = add_set(ann, [lapse])
    (draft, signed) = (add_study(ann, [base]), add_study(ann, [base]))
    expect sign(add_account("rex", :reviewer), signed).status() == 200

    retrying = ann.with_header("idempotency-key", "one edit")
    _ = simulate(() => set_rate(retrying, lapse, [draft]))
    expect set_rate(retrying, lapse, [draft]).text_at("outcome") == "copied"

    kill()
    start([])
    expect rates_of(ann, draft) == "lapse 0.5 0.2" and rates_of(ann, signed) == "lapse 0.1 0.2"
    expect ids_at(ann, "/tables").size == 2 and ids_at(ann, "/sets").size == 2
    expect ann.get("/studies/{draft}").int_at("revision") == 2
  })
}

test "each POST route is for just one role, and never for a stranger" {
  with_separate_studies(1, (ann, rex) => {
    (post, clients) = (each(Post.all), [copy ann, copy rex, add_account("ada", :admin)])
    expect post.send_as(anonymous(), 1).status() == 401
    for role in Role.all.filter(role => role != post.role) {
      expect post.send_as(clients[Int(role)], 1).status() == 403
    }

    expect post.send_as(clients[Int(post.role)], 1).status() == post.status
  })
}

test "every account may read, and a stranger may not" {
  with_separate_studies(1, (ann, rex) => {
    clients = [copy ann, copy rex, add_account("ada", :admin)]
    for path in [
      "/tables", "/tables/1", "/tables/1/studies", "/sets", "/sets/1", "/studies", "/studies/1",
      "/studies/1/rates",
    ] {
      expect anonymous().get(path).status() == 401
      expect clients.all(client => client.get(path).status() == 200)
    }
  })
}

test "a body may have 2,000,000 bytes, and no more" {
  with_separate_studies(1, (ann, _) => {
    body = `{"name":"lapse","rates":[{"year":1,"rate":0.1}]}`
    expect ann.post("/tables", body.pad_end(2_000_000)).status() == 201
    expect ann.post("/tables", body.pad_end(2_000_001)).status() == 413
  })
}

test "every list refuses a limit that's out of range, and an after that makes no sense" {
  with_separate_studies(1, (ann, _) => {
    for path in ["/tables", "/sets", "/studies", "/studies/1/rates", "/tables/1/studies"] {
      for query in ["limit=0", "limit=101", "after=x"] {
        expect ann.get("{path}?{query}").status() == 400
      }
    }
  })
}

test "no record can be deleted, replaced or patched" {
  with_separate_studies(1, (ann, _) => {
    expect ann.delete("/tables/1").status() == 405
    expect ann.put("/studies/1", `{"name":"term","sets":[1]}`).status() == 405
    expect ann.patch("/sets/1", `{"name":"other"}`).status() == 405
  })
}

test "a slow edit is made, though others keep building and signing studies" {
  with_staff((ann, rex) => {
    lapse = add_table(ann)
    base = add_set(ann, [lapse])
    (chosen, _) = (add_study(ann, [base]), add_study(ann, [base]))
    unrelated = add_set(ann, [add_table(ann, "mortality")])

    set_peer("sql", :slow(300ms))  // So the edit takes some seconds, as a large one does.
    (edited, _) = tasks.all(
      () => set_rate(ann.with_timeout(10m), lapse, [chosen]),
      () => {
        for _ in 0..40 {
          expect sign(rex, add_study(ann, [unrelated])).status() == 200
        }
      },
    )
    expect edited.status() == 200
    expect rates_of(rex, chosen) == "lapse 0.5 0.2"
  })
}

test "no stream of other writes keeps a slow edit from being made" (
  writes: [LibraryWrite; 30],
  is_copied: Bool,
) {
  with_separate_studies(writes.size + 1, (ann, rex) => {
    if is_copied { _ = add_study(ann, [1]) }

    set_peer("sql", :slow(300ms))
    _ = tasks.all(
      () => Post.small_edit.run(ann, rex, 1),
      () => {
        for i, write in writes { write.run(ann, rex, i + 2) }
      },
    )
  })
}

test "with more slow writes than connections, each is made, and reads don't wait for them" {
  with_separate_studies(40, (ann, rex) => {
    set_peer("sql", :slow(500ms))  // Together they take a minute or two.
    _ = tasks.all(
      () => tasks.map_index(40, i => library_writes[i % library_writes.size].run(ann, rex, i + 1)),
      () => {
        _ = tasks.sleep(10s)
        for path in ["/studies/1", "/studies/1/rates", "/tables/1/studies"] {
          expect rex.with_timeout(5s).get(path).status() == 200
        }

        expect basis_for([1], [times(1, 2)]).preview(ann.with_timeout(5s)).status() == 200
      },
    )
  })
}

test "a client that sends its body slowly doesn't hold up other writes" {
  with_separate_studies(2, (ann, rex) => {
    _ = tasks.all(
      () => Post.small_edit.run(ann.with_slow_body(40s), rex, 1),
      () => {
        _ = tasks.sleep(5s)
        expect sign(rex.with_timeout(1s), 2).status() == 200
      },
    )
  })
}

test "while the database is away, a read fails without a long wait" {
  with_separate_studies(1, (ann, _) => {
    set_peer("sql", each(:down, :stall))
    expect ann.with_timeout(40s).get("/studies/1/rates").status() == 503
  })
}

// Sends a request, and replaces the tokens of accounts 2 and 3 while it's under way.
fn expect_shut_out(after: Duration, request: fn() -> Reply) {
  (reply, _) = tasks.all(request, () => {
    _ = tasks.sleep(after)
    for id in [2, 3] {
      expect helpers.admin().post("/accounts/{id}/token", "").status() == 201
    }
  })

  expect reply.status() == 401
}

test "no write is made if its token is replaced while its body is on the way" {
  with_separate_studies(1, (ann, rex) => {
    (write, before) = (each(library_writes), helpers.whole_library(ann))
    expect_shut_out(1s, () => write.send(ann.with_slow_body(2s), rex.with_slow_body(2s), 1))
    expect helpers.whole_library(helpers.admin()) == before
  })
}

test "no account is changed if its admin's token is replaced while the body is on the way" {
  with_server(() => {
    (ada, _) = (add_account("ada", :admin), add_account("ann", :analyst))
    path = each("/accounts", "/accounts/2/token", "/accounts/3/token")
    body = if path == "/accounts" { `{"name":"eve","role":"admin"}` } else { "\{ }" }
    expect_shut_out(1s, () => ada.with_slow_body(2s).post(path, body))
  })
}

test "no write is made if its token is replaced while it waits for its turn" {
  with_separate_studies(5, (ann, rex) => {
    (amy, write) = (add_account("amy", :analyst), each(library_writes))
    set_peer("sql", :slow(300ms))
    _ = tasks.all(
      () => tasks.map_index(4, i => Post.small_edit.run(amy, rex, i + 2)),
      () => {
        _ = tasks.sleep(3s)
        expect_shut_out(2s, () => write.send(ann, rex, 1))
      },
    )
  })
}

test "no queue of the library's writes holds up replacing a token, however few connections there are" {
  with_separate_studies(40, connections: each(2, 16), (ann, rex) => {
    (ada, _) = (add_account("ada", :admin).with_timeout(10m), add_account("amy", :analyst))
    set_peer("sql", :slow(500ms))
    when_idle = time_replacement(ada)
    _ = tasks.all(
      () => tasks.map_index(40, i => library_writes[i % library_writes.size].run(ann, rex, i + 1)),
      () => {
        _ = tasks.sleep(40s)  // By now each has signed in, and most are still waiting.

        // It may take some more round trips to open a connection, and to prepare its statements.
        expect time_replacement(ada) < when_idle + 5s
      },
    )
  })
}

fn time_replacement(admin: TestClient) -> Duration {
  began = Clock.monotonic()
  expect admin.post("/accounts/5/token", "").status() == 201
  Clock.monotonic() - began
}

// ## Query parameters

test "a basis change or a sign-off that asks for a dry run isn't made" {
  with_separate_studies(1, (ann, rex) => {
    doubling = `{"studies":[1],"changes":[{"table":1,"multiply_by":2}]}`
    refused = [
      (ann, "/basis-changes?dry_run=1", doubling, "dry_run"),
      (ann, "/basis-changes?check=stale", doubling, "check"),
      (ann, "/basis-changes/preview?x=1", doubling, "x"),
      (rex, "/studies/1/sign-off?dry_run", `{"revision":1}`, "dry_run"),
    ]
    for (client, target, body, name) in refused {
      reply = client.post(target, body)
      expect reply.status() == 400
      expect reply.text_at("error") == "{name}: a POST takes no query parameter"
      expect anonymous().post(target, body).status() == 401
    }

    study = ann.get("/studies/1")
    expect study.int_at("revision") == 1 and study.json_at("signed_at") == "null"
    expect rates_of(ann, 1) == "lapse 0.1 0.2"
    expect ann.post("/basis-changes?", doubling).status() == 200
    expect rates_of(ann, 1) == "lapse 0.2 0.4"
    expect ann.get("/studies?x=1").status() == 200
  })
}

test "a good POST is refused with any query parameter, which is named, and changes nothing" (
  parameter: url.Param,
) {
  with_separate_studies(Post.all.size, (ann, rex) => {
    before = helpers.whole_library(ann)
    for i, post in Post.all {
      for query in ["x=1", "dry_run=1", "studies=1", "&limit&", url.build_query([parameter])] {
        reply = post.send(ann, rex, i + 1, "?{query}")
        expect reply.status() == 400
        name = url.parse_query(query)[0].name
        if name.bytes.is_ascii() and name.size < 50 { expect reply.text_at("error").contains(name) }
      }
    }

    expect helpers.whole_library(ann) == before
    expect test_db.rows("select id from account").size == 3
    for i, post in Post.all {
      expect post.send(ann, rex, i + 1, "?").status() == post.status
    }
  })
}

test "a query parameter is refused ahead of a wrong role, but not of an unknown path" {
  with_separate_studies(1, (_, rex) => {
    body = `{"name":"lapse","rates":[{"year":1,"rate":0.1}]}`
    expect rex.post("/tables", body).status() == 403
    refused = rex.post("/tables?x=1", body)
    expect refused.status() == 400 and refused.text_at("field") == "x"
    expect rex.post("/nope?x=1", body).status() == 404
  })
}

// ## Numbers

test "a small rate with too many digits is told so, wherever it's sent" {
  with_separate_studies(1, (ann, _) => {
    basis = `{"studies":[1],"changes":[{"table":1,"rates":[{"year":1,"rate":N}]}]}`
    factor = `{"studies":[1],"changes":[{"table":1,"multiply_by":N}]}`
    requests = [
      ("/tables", `{"name":"lapse","rates":[{"year":1,"rate":N}]}`, "rates[0].rate"),
      ("/tables/1/edits", `{"studies":[1],"rates":[{"year":1,"rate":N}]}`, "rates[0].rate"),
      ("/tables/1/years", `{"rates":[{"year":3,"rate":N}]}`, "rates[0].rate"),
      ("/basis-changes", basis, "changes[0].rates[0].rate"),
      ("/basis-changes", factor, "changes[0].multiply_by"),
      ("/basis-changes/preview", factor, "changes[0].multiply_by"),
    ]
    for (path, body, field) in requests {
      for number in ["0.000012345678912", "1.2345678912e-05", "1.5E-9", "1E-10"] {
        reply = ann.post(path, body.replace("N", number))
        expect reply.status() == 400 and reply.text_at("field") == field
        expect reply.text_at("error") == "{field}: must have at most 9 digits after the point"
      }

      expect ann.post(path, body.replace("N", "1E6")).text_at("error")
        == "{field}: must be more than -1000000 and less than 1000000"
    }

    small = `{"studies":[1],"rates":[{"year":1,"rate":1.2345e-05},{"year":2,"rate":1.000E-9}]}`
    expect ann.post("/tables/1/edits", small).status() == 200
    expect rates_of(ann, 1) == "lapse 0.000012345 0.000000001"
  })
}
