// Scenes about the whole server: who may call its routes, and what all of them refuse.
import server/scenarios { anonymous, set_peer }
import ./helpers { add_account, with_separate_studies }
import ./posts { Post }

with scenarios

test "each POST route is for just one role, and never for a stranger" {
  with_separate_studies(1, (ann, rex) => {
    (post, clients) = (each(Post.all), [copy ann, copy rex, add_account("ada", :admin)])
    expect post.send_as(anonymous(), 1).status() == 401
    for role in Role.all.filter(role => role != post.role) {
      expect post.send_as(clients[Int(role)], 1).status() == 403
    }

    expect post.send_as(clients[Int(post.role)], 1).status() == post.status
  })
}

test "every account may read, and a stranger may not" {
  with_separate_studies(1, (ann, rex) => {
    clients = [copy ann, copy rex, add_account("ada", :admin)]
    for path in [
      "/tables", "/tables/1", "/tables/1/studies", "/sets", "/sets/1", "/studies", "/studies/1",
      "/studies/1/rates",
    ] {
      expect anonymous().get(path).status() == 401
      expect clients.all(client => client.get(path).status() == 200)
    }
  })
}

test "a body may have 2,000,000 bytes, and no more" {
  with_separate_studies(1, (ann, _) => {
    body = `{"name":"lapse","rates":[{"year":1,"rate":0.1}]}`
    expect ann.post("/tables", body.pad_end(2_000_000)).status() == 201
    expect ann.post("/tables", body.pad_end(2_000_001)).status() == 413
  })
}

test "every list refuses a limit that's out of range, and an after that makes no sense" {
  with_separate_studies(1, (ann, _) => {
    for path in ["/tables", "/sets", "/studies", "/studies/1/rates", "/tables/1/studies"] {
      for query in ["limit=0", "limit=101", "after=x"] {
        expect ann.get("{path}?{query}").status() == 400
      }
    }
  })
}

test "no record can be deleted, replaced or patched" {
  with_separate_studies(1, (ann, _) => {
    expect ann.delete("/tables/1").status() == 405
    expect ann.put("/studies/1", `{"name":"term","sets":[1]}`).status() == 405
    expect ann.patch("/sets/1", `{"name":"other"}`).status() == 405
  })
}

test "while the database is away, a read fails without a long wait" {
  with_separate_studies(1, (ann, _) => {
    set_peer("sql", each(:down, :stall))
    expect ann.with_timeout(40s).get("/studies/1/rates").status() == 503
  })
}
