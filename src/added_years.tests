import tasks
import server/scenarios { TestClient }
import ./helpers {
  add_set, add_study, add_table, add_year, basis_for, flat, ids_at, rates_of, refusal_in, revisions,
  set_rate, set_rates, sign, times, whole_library, with_library, with_staff,
}
import ./rates { Year, YearRate }

with scenarios

const lapse = 1
const interest = 2
const base = 1
const market = 2
const a = 1
const b = 2
const c = 3

// Base holds both tables, and Market just Interest. The drafts A and B use Base, and C uses Market.
fn with_base_and_market(scene: fn(TestClient, TestClient)) {
  tables = [
    `{"name":"Lapse","rates":[{"year":1,"rate":0.08},{"year":3,"rate":0.05}]}`,
    `{"name":"Interest","rates":[{"year":1,"rate":0.03}]}`,
  ]
  with_library(
    tables,
    sets: [("Base", [lapse, interest]), ("Market", [interest])],
    drafts: [("A", base), ("B", base), ("C", market)],
    scene,
  )
}

fn years_in(rate_table: Str) -> List<Year> {
  json.decode<RateTable>(rate_table).rates.value.map(entry => entry.year)
}

test "years are added before, between and after a table's own, and its studies go on sharing it" {
  with_base_and_market((ann, _) => {
    body = `{"rates":[{"year":5,"rate":0.04},{"year":0,"rate":0.1},{"year":2,"rate":0.06}]}`
    reply = ann.post("/tables/{lapse}/years", body)
    expect reply.status() == 200 and reply.body == ann.get("/tables/{lapse}").body
    expect reply.int_at("id") == lapse and reply.text_at("name") == "Lapse"
    expect years_in(reply.body) == [0, 1, 2, 3, 5]
    for study in [a, b] {
      expect rates_of(ann, study) == "Interest 0.03, Lapse 0.1 0.08 0.06 0.05 0.04"
    }

    expect revisions(ann) == [2, 2, 1] and ids_at(ann, "/tables/{lapse}/studies") == [a, b]
    expect ids_at(ann, "/tables") == [lapse, interest] and ids_at(ann, "/sets") == [base, market]
  })
}

test "a revision rises once however many sets hold the table, and none does for an unused table" {
  with_base_and_market((ann, _) => {
    d = add_study(ann, [base, market], "D")
    expect add_year(ann, interest, 2, 0.035).status() == 200
    for study in [a, b, d] {
      expect rates_of(ann, study) == "Interest 0.03 0.035, Lapse 0.08 0.05"
    }

    expect rates_of(ann, c) == "Interest 0.03 0.035" and revisions(ann) == [2, 2, 2, 2]

    unused = add_table(ann)
    if each(false, true) { _ = add_set(ann, [unused]) }
    reply = add_year(ann, unused, 3, 0.3)
    expect reply.status() == 200 and reply.int_at("id") == unused
    expect years_in(reply.body) == [1, 2, 3] and revisions(ann) == [2, 2, 2, 2]
  })
}

test "a table and its copy each gain years without the other" {
  with_base_and_market((ann, _) => {
    own = set_rate(ann, lapse, [a], 0.09).int_at("table")
    expect add_year(ann, lapse, 4, 0.04).status() == 200
    expect rates_of(ann, a) == "Interest 0.03, Lapse 0.09 0.05"
    expect rates_of(ann, b) == "Interest 0.03, Lapse 0.08 0.05 0.04"

    expect add_year(ann, own, 4, 0.07).int_at("id") == own
    expect rates_of(ann, a) == "Interest 0.03, Lapse 0.09 0.05 0.07"
    expect rates_of(ann, b) == "Interest 0.03, Lapse 0.08 0.05 0.04"
    expect revisions(ann) == [3, 2, 1]
  })
}

test "a request that's refused adds none of its years" {
  with_base_and_market((ann, rex) => {
    (path, before) = ("/tables/{lapse}/years", whole_library(ann))
    expect refusal_in(ann.post(path, `{"rates":[{"year":4,"rate":0.04},{"year":3,"rate":0.05}]}`))
      == "422 year_exists: the table already has year 3"
    for body in [
      `{}`,
      `{"rates":null}`,
      `{"rates":[]}`,
      `{"rates":[{"year":4,"rate":0.04},{"year":4,"rate":0.04}]}`,
      `{"rates":[{"year":10000,"rate":0.04}]}`,
      `{"rates":[{"year":4,"rate":1000000}]}`,
      `{"rates":[{"year":4,"rate":0.04}],"studies":[1]}`,
    ] {
      expect ann.post(path, body).status() == 400
    }

    expect helpers.add_years(ann, lapse, flat(4, 1004, 0.04)).status() == 400
    expect add_year(ann, 99, 4, 0.04).status() == 404
    for client in [rex, helpers.admin()] { expect add_year(client, lapse, 4, 0.04).status() == 403 }
    expect whole_library(ann) == before
  })
}

test "a table can be filled to 1,000 rates, and no further" {
  with_base_and_market((ann, _) => {
    too_many = "422 too_many_rates: the table would have over 1000 rates"
    expect refusal_in(helpers.add_years(ann, lapse, flat(4, 1002, 0.04))) == too_many
    filled = helpers.add_years(ann, lapse, flat(4, 1001, 0.04))
    expect filled.status() == 200 and filled.int_at("rates.size") == 1000
    expect refusal_in(add_year(ann, lapse, 2, 0.06)) == too_many
    expect revisions(ann) == [2, 2, 1]
  })
}

test "a retry gets its first reply, and two years that are sent at once are both kept" {
  with_base_and_market((ann, _) => {
    retrying = ann.with_header("idempotency-key", "year 4")
    first = add_year(retrying, lapse, 4, 0.04)
    again = add_year(retrying, lapse, 4, 0.04)
    expect first.status() == 200 and again.status() == 200 and again.body == first.body
    expect refusal_in(add_year(ann, lapse, 4, 0.04))
      == "422 year_exists: the table already has year 4"
    expect add_year(retrying, lapse, 5, 0.04).text_at("code") == "key_reused"
    expect revisions(ann) == [2, 2, 1]

    statuses =
      simulate(only: [], () => tasks.map_index(2, i => add_year(ann, lapse, 5 + i, 0.03).status()))
    expect statuses == [200, 200] and revisions(ann) == [4, 4, 1]
    expect years_in(ann.get("/studies/{a}/rates").json_at("items.0")) == [1, 3, 4, 5, 6]
    expect add_year(retrying, lapse, 4, 0.04).body == first.body
  })
}

test "previews, basis changes and edits treat an added year like any other" {
  with_base_and_market((ann, _) => {
    checked = [times(lapse, 1.1), times(lapse, 1.1, [1])].map(change => {
      sent = basis_for([a, b], [change])
      sent.checked_by(sent.preview(ann))
    })

    expect add_year(ann, lapse, 4, 0.04).status() == 200
    expect refusal_in(checked[0].apply(ann)).starts_with("409 stale_preview")
    expect checked[1].apply(ann).status() == 200
    expect rates_of(ann, a) == "Interest 0.03, Lapse 0.088 0.05 0.04"

    edited = set_rates(ann, lapse, [a], [YearRate { year: 4, rate: 0.045 }])
    expect edited.text_at("outcome") == "copied"
    expect rates_of(ann, a) == "Interest 0.03, Lapse 0.088 0.05 0.045"
    expect rates_of(ann, b) == "Interest 0.03, Lapse 0.088 0.05 0.04"
  })
}

// ## Signed-off studies

test "a signed-off study keeps its rates, while the drafts share one copy that has the years" {
  with_base_and_market((ann, rex) => {
    spare = add_set(ann, [interest], "Spare")
    expect sign(rex, b).status() == 200
    at_signing = rex.get("/studies/{b}/rates")

    reply = add_year(ann, interest, 2, 0.035)
    expect reply.status() == 200 and reply.body == ann.get("/tables/3").body
    expect reply.int_at("copied_from") == interest
    expect rex.get("/studies/{b}/rates").body == at_signing.body
    expect rates_of(ann, a) == "Interest 0.03 0.035, Lapse 0.08 0.05"
    expect rates_of(ann, c) == "Interest 0.03 0.035"
    expect revisions(ann) == [2, 1, 2] and ids_at(ann, "/tables/3/studies") == [a, c]

    // Only Base is copied. Market is relinked, and the set that no study uses keeps the original.
    expect ids_at(ann, "/sets").size == 4 and ann.get("/sets/4").int_at("copied_from") == base
    expect [base, market, spare, 4].map(set => ann.get("/sets/{set}").json_at("tables"))
      == ["[1,2]", "[3]", "[2]", "[1,3]"]

    // The original is now the signed-off study's alone, and the copy gains more years in place.
    expect add_year(ann, interest, 3, 0.04).text_at("code") == "signed_off"
    expect add_year(ann, 3, 3, 0.04).int_at("id") == 3
  })
}

test "a table that only signed-off studies use gains no years, until a draft uses it too" {
  with_base_and_market((ann, rex) => {
    for study in [a, b] { expect sign(rex, study).status() == 200 }
    before = whole_library(ann)
    expect refusal_in(add_year(ann, lapse, 4, 0.04))
      == "409 signed_off: every study that uses this table is signed off"
    expect add_year(ann, lapse, 3, 0.05).text_at("code") == "year_exists"
    expect whole_library(ann) == before

    next_year = add_study(ann, [base])
    expect add_year(ann, lapse, 4, 0.04).status() == 200
    expect rates_of(ann, next_year) == "Interest 0.03, Lapse 0.08 0.05 0.04"
    expect rates_of(ann, a) == "Interest 0.03, Lapse 0.08 0.05"
  })
}

test "a study that's built from a signed-off study's sets lacks the years that the drafts gained" {
  with_staff((ann, rex) => {
    original = add_table(ann, "Interest")
    first_set = add_set(ann, [original])
    (signed, draft) = (add_study(ann, [first_set]), add_study(ann, [first_set]))
    expect sign(rex, signed).status() == 200
    first_copy = add_year(ann, original, 41, 0.03)
    expect first_copy.int_at("copied_from") == original

    from_signed = add_study(ann, [first_set])
    from_draft = add_study(ann, [ann.get("/studies/{draft}").int_at("sets.0")])
    expect rates_of(ann, from_signed) == "Interest 0.1 0.2"
    expect rates_of(ann, from_draft) == "Interest 0.1 0.2 0.03"

    second_copy = add_year(ann, original, 41, 0.04)
    expect second_copy.status() == 200 and second_copy.int_at("copied_from") == original
    expect second_copy.int_at("id") != first_copy.int_at("id")
    expect [signed, draft, from_signed, from_draft].map(study => rates_of(ann, study))
      == ["", " 0.03", " 0.04", " 0.03"].map(added => "Interest 0.1 0.2{added}")
  })
}

test "added years end a reading of a draft, but not of a signed-off study" {
  with_base_and_market((ann, rex) => {
    is_signed = each(false, true)
    if is_signed { expect sign(rex, b).status() == 200 }
    rests = [a, b].map(study => {
      next = rex.get("/studies/{study}/rates?limit=1").text_at("next")
      "/studies/{study}/rates?after={next}"
    })

    expect add_year(ann, lapse, 4, 0.04).status() == 200
    expect rex.get(rests[0]).text_at("code") == "stale_revision"
    expect sign(rex, a).text_at("code") == "stale_revision"
    expect rex.get(rests[1]).status() == if is_signed { 200 } else { 409 }
  })
}

// ## Callers who act at once, and faults

test "when a new year races a sign-off, the study is either signed without it or left a draft" {
  with_base_and_market((ann, rex) => {
    (added, signed) =
      simulate(only: [], () => tasks.all(() => add_year(ann, lapse, 4, 0.04), () => sign(rex, b)))
    expect added.status() == 200 and rates_of(rex, a) == "Interest 0.03, Lapse 0.08 0.05 0.04"
    if signed.status() == 200 {
      expect rates_of(rex, b) == "Interest 0.03, Lapse 0.08 0.05" and revisions(rex) == [2, 1, 1]
    } else {
      expect signed.text_at("code") == "stale_revision"
      expect ids_at(rex, "/tables/{lapse}/studies") == [a, b] and revisions(rex) == [2, 2, 1]
    }
  })
}

test "when two requests race for one year, or for a table's last place, just one is made" {
  with_base_and_market((ann, _) => {
    expect helpers.add_years(ann, interest, flat(2, 999, 0.04)).status() == 200
    (other_year, code) = each((1000, "year_exists"), (1001, "too_many_rates"))
    sent = [YearRate { year: 1000, rate: 0.1 }, YearRate { year: other_year, rate: 0.2 }]
    replies =
      simulate(only: [], () => tasks.map_index(2, i => helpers.add_years(ann, interest, [sent[i]])))

    winner = if replies[0].status() == 200 { 0 } else { 1 }
    expect replies[winner].status() == 200 and replies[1 - winner].text_at("code") == code
    expect ann.get("/tables/{interest}").json_at("rates.999") == json.encode(sent[winner])
    expect revisions(ann) == [3, 3, 3]
  })
}

test "a new year and an edit at once are both kept" {
  with_base_and_market((ann, _) => {
    _ = simulate(only: [], () => {
      tasks.all(() => add_year(ann, lapse, 4, 0.04), () => set_rate(ann, lapse, [a, b], 0.09))
    })

    expect rates_of(ann, a) == "Interest 0.03, Lapse 0.09 0.05 0.04" and revisions(ann) == [3, 3, 1]
  })
}

test "whatever fails, all of the years are added or none, and a retry adds them once" {
  with_base_and_market((ann, rex) => {
    is_signed = each(false, true)
    if is_signed { expect sign(rex, b).status() == 200 }
    before = rates_of(ann, a)
    after = "{before} 0.04 0.04"

    retrying = ann.with_header("idempotency-key", "two years")
    _ = simulate(() => helpers.add_years(retrying, lapse, flat(4, 5, 0.04)))

    // A write whose connection was lost may still be running, so this has to be one read.
    page = ann.get("/studies/{a}/rates")
    expect helpers.rates_in(page) == if page.int_at("revision") == 1 { before } else { after }
    expect years_in(helpers.add_years(retrying, lapse, flat(4, 5, 0.04)).body) == [1, 3, 4, 5]
    expect rates_of(ann, a) == after and rates_of(ann, b) == if is_signed { before } else { after }
    expect revisions(ann) == if is_signed { [2, 1, 1] } else { [2, 2, 1] }
  })
}
