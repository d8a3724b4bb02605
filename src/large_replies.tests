import server/scenarios { TestClient }
import server/test_db
import ./helpers {
  add_account, add_set, add_study, basis_for, rates_of, set_rate, times, with_separate_studies,
  with_server,
}
import ./rates { YearRate }

with scenarios

fn with_key(client: TestClient, key: Str) -> TestClient {
  client.with_header("idempotency-key", key)
}

test "a retried basis change gets its first reply, though that's over 1 MiB and its check is spent" {
  with_server(() => {
    ann = add_account("ann", :analyst)
    entries = List.filled_by(1000, year => YearRate { year, rate: -123_456.123456789 })
    body = json.object().put("name", "long").put("rates", entries).finish()
    tables = List.filled_by(20, _ => ann.post("/tables", body).int_at("id"))
    study = add_study(ann, [add_set(ann, tables)])
    doubling = basis_for([study], tables.map(id => times(id, 2)))
    checked = doubling.checked_by(doubling.preview(ann))

    first = checked.apply(with_key(ann, "large"))
    expect first.status() == 200 and first.body.size > 1 << 20
    scenarios.kill()
    scenarios.start([])
    expect checked.apply(with_key(ann, "large")).body == first.body
    expect ann.get("/studies/{study}").int_at("revision") == 2
  })
}

test "a key is for one request by one account, and a refusal doesn't use it up" {
  with_separate_studies(1, (ann, _) => {
    doubling = basis_for([1], [times(1, 2)])
    expect basis_for([1], [times(9, 2)]).apply(with_key(ann, "k")).status() == 422
    expect doubling.apply(with_key(ann, "k")).status() == 200
    expect basis_for([1], [times(1, 3)]).apply(with_key(ann, "k")).text_at("code") == "key_reused"
    expect set_rate(with_key(ann, "k"), 1, [1]).text_at("code") == "key_reused"

    expect set_rate(with_key(ann, "edit"), 1, [1]).status() == 200
    expect doubling.apply(with_key(ann, "edit")).text_at("code") == "key_reused"
    expect doubling.apply(with_key(add_account("amy", :analyst), "k")).status() == 200
    expect rates_of(ann, 1) == "lapse 1 0.8"
  })
}

test "a reply is kept for as long as its key, and is then cleared away" {
  with_separate_studies(1, (ann, _) => {
    doubling = basis_for([1], [times(1, 2)])
    first = doubling.apply(with_key(ann, "first"))
    scenarios.move_clock(23h + 59m)
    expect doubling.apply(with_key(ann, "second")).status() == 200
    expect doubling.apply(with_key(ann, "first")).body == first.body

    scenarios.move_clock(2h)
    expect doubling.apply(with_key(ann, "third")).status() == 200
    expect test_db.rows("select id from kept_reply").size == 2
    expect rates_of(ann, 1) == "lapse 0.8 1.6"
  })
}
