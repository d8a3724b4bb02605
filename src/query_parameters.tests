import server/scenarios { anonymous }
import server/test_db
import ./helpers { rates_of, with_separate_studies }
import ./posts { Post }

with scenarios

test "a basis change or a sign-off that asks for a dry run isn't made" {
  with_separate_studies(1, (ann, rex) => {
    doubling = `{"studies":[1],"changes":[{"table":1,"multiply_by":2}]}`
    refused = [
      (ann, "/basis-changes?dry_run=1", doubling, "dry_run"),
      (ann, "/basis-changes?check=stale", doubling, "check"),
      (ann, "/basis-changes/preview?x=1", doubling, "x"),
      (rex, "/studies/1/sign-off?dry_run", `{"revision":1}`, "dry_run"),
    ]
    for (client, target, body, name) in refused {
      reply = client.post(target, body)
      expect reply.status() == 400
      expect reply.text_at("error") == "{name}: a POST takes no query parameter"
      expect anonymous().post(target, body).status() == 401
    }

    study = ann.get("/studies/1")
    expect study.int_at("revision") == 1 and study.json_at("signed_at") == "null"
    expect rates_of(ann, 1) == "lapse 0.1 0.2"
    expect ann.post("/basis-changes?", doubling).status() == 200
    expect rates_of(ann, 1) == "lapse 0.2 0.4"
    expect ann.get("/studies?x=1").status() == 200
  })
}

test "a good POST is refused with any query parameter, which is named, and changes nothing" (
  parameter: url.Param,
) {
  with_separate_studies(Post.all.size, (ann, rex) => {
    before = helpers.whole_library(ann)
    for i, post in Post.all {
      for query in ["x=1", "dry_run=1", "studies=1", "&limit&", url.build_query([parameter])] {
        reply = post.send(ann, rex, i + 1, "?{query}")
        expect reply.status() == 400
        name = url.parse_query(query)[0].name
        if name.bytes.is_ascii() and name.size < 50 { expect reply.text_at("error").contains(name) }
      }
    }

    expect helpers.whole_library(ann) == before
    expect test_db.rows("select id from account").size == 3
    for i, post in Post.all {
      expect post.send(ann, rex, i + 1, "?").status() == post.status
    }
  })
}

test "a query parameter is refused ahead of a wrong role, but not of an unknown path" {
  with_separate_studies(1, (_, rex) => {
    body = `{"name":"lapse","rates":[{"year":1,"rate":0.1}]}`
    expect rex.post("/tables", body).status() == 403
    refused = rex.post("/tables?x=1", body)
    expect refused.status() == 400 and refused.text_at("field") == "x"
    expect rex.post("/nope?x=1", body).status() == 404
  })
}
