import tasks
import server/scenarios { Reply, TestClient, set_peer }
import ./helpers {
  add_account, add_set, add_table, ids_at, rates_of, set_rate, sign, with_server, with_staff,
  with_two_drafts,
}
import ./rates { Rate }

with scenarios

test "a study yields each table of its sets once, and a table lists the studies that share it" {
  with_staff((ann, rex) => {
    (lapse, mortality, unused) = (add_table(ann), add_table(ann, "mortality"), add_table(ann))
    (small, large) = (add_set(ann, [lapse]), add_set(ann, [lapse, mortality]))
    (term, annuity) = (helpers.add_study(ann, [small]), helpers.add_study(ann, [large, small]))

    expect ids_at(rex, "/studies") == [term, annuity]
    expect rex.get("/studies/{annuity}").json_at("sets") == "[{small},{large}]"
    expect ids_at(rex, "/studies/{term}/rates") == [lapse]
    expect ids_at(rex, "/studies/{annuity}/rates") == [lapse, mortality]
    expect rex.get("/studies/{term}/rates").json_at("items.0") == rex.get("/tables/{lapse}").body

    expect ids_at(rex, "/tables/{lapse}/studies") == [term, annuity]
    expect ids_at(rex, "/tables/{mortality}/studies") == [annuity]
    expect ids_at(rex, "/tables/{unused}/studies").is_empty()
    for path in ["/studies/99", "/studies/99/rates", "/tables/99/studies"] {
      expect rex.get(path).status() == 404
    }
  })
}

test "a study with an unknown set, or with none, isn't saved" {
  with_server(() => {
    ann = add_account("ann", :analyst)
    _ = add_set(ann, [add_table(ann)])
    unknown = ann.post("/studies", `{"name":"term","sets":[1,99]}`)
    expect unknown.status() == 422 and unknown.text_at("error") == "there's no set 99"
    expect ann.post("/studies", `{"name":"term","sets":[]}`).status() == 400
    expect ids_at(ann, "/studies").is_empty()
  })
}

test "a set that's listed twice in a new study is named" {
  with_server(() => {
    ann = add_account("ann", :analyst)
    _ = add_set(ann, [add_table(ann)])
    twice = ann.post("/studies", `{"name":"term","sets":[1,1]}`)
    expect twice.status() == 400 and twice.text_at("field") == "sets[1]"
  })
}

test "a new study or a sign-off that's sent again with its key gets its first reply" {
  with_staff((ann, rex) => {
    _ = helpers.add_study(ann, [add_set(ann, [add_table(ann)])])

    adding = ann.with_header("idempotency-key", "one study")
    added = List.filled_by(2, _ => adding.post("/studies", `{"name":"term","sets":[1]}`))
    expect added.map(reply => reply.status()) == [201, 201] and added[0].body == added[1].body
    study = added[0].int_at("id")
    expect ids_at(ann, "/tables/1/studies") == [1, study]

    signed =
      List.filled_by(2, _ => sign(rex.with_header("idempotency-key", "one signature"), study))
    expect signed.map(reply => reply.status()) == [200, 200] and signed[0].body == signed[1].body
    expect helpers.refusal_in(sign(rex, study)).starts_with("409 signed_off")
  })
}

test "a sign-off leaves the other studies as drafts, and a new study can carry on from its sets" {
  with_staff((ann, rex) => {
    lapse = add_table(ann)
    base = add_set(ann, [lapse])
    (draft, signed) = (helpers.add_study(ann, [base]), helpers.add_study(ann, [base]))
    expect sign(rex, signed).status() == 200

    next = helpers.add_study(ann, [base])
    expect set_rate(ann, lapse, [draft, next]).text_at("outcome") == "copied"
    expect [draft, signed, next].map(study => rates_of(rex, study))
      == ["lapse 0.5 0.2", "lapse 0.1 0.2", "lapse 0.5 0.2"]
    expect set_rate(ann, lapse, [signed], 0.1).text_at("code") == "signed_off"
  })
}

test "a reviewer signs a study off once, at the revision that it has" {
  with_staff((ann, rex) => {
    study = helpers.add_study(ann, [add_set(ann, [add_table(ann)])])
    expect sign(ann, study).status() == 403
    expect sign(rex, 99).status() == 404
    expect sign(rex, study, revision: 2).text_at("code") == "stale_revision"
    expect rex.get("/studies/{study}").json_at("signed_at") == "null"

    signed = sign(rex, study)
    expect signed.int_at("signed_by") == 3 and signed.text_at("signed_at").starts_with("2027-03-01")
    expect sign(add_account("ria", :reviewer), study).text_at("code") == "signed_off"
    expect rex.get("/studies/{study}").body == signed.body
  })
}

// ## Rates come with their revision

fn shown(reply: Reply) -> Text {
  expect reply.status() == 200
  page = json.decode<RatesPage>(reply.body)
  tables = page.items.map(item => {
    "{item.name} {item.rates.value[0].rate.text().without_trailing_zeros()}"
  })

  "revision {page.revision}: {tables.join(", ")}{if page.next is none { "" } else { ", and more" }}"
}

fn expect_stale_revision(reply: Reply) {
  expect helpers.refusal_in(reply)
    == "409 stale_revision: the study is at another revision, so read the rates again from the start"
  expect not reply.contains("items")
}

test "the revision that came with the rates can't sign for a later edit" {
  with_two_drafts((ann, rex) => {
    expect shown(rex.get("/studies/1/rates")) == "revision 1: Lapse 0.05, Interest 0.03"
    expect set_rate(ann, 1, [1], 0.5).status() == 200
    expect_stale_revision(sign(rex, 1, revision: 1))
    expect rex.get("/studies/1").json_at("signed_at") == "null"

    expect shown(rex.get("/studies/1/rates")) == "revision 2: Interest 0.03, Lapse 0.5"
    expect sign(rex, 1, revision: 2).status() == 200
    expect shown(rex.get("/studies/2/rates")) == "revision 1: Lapse 0.05, Interest 0.03"
  })
}

// Each edit sets study 1's lapse rate to the revision that it makes.
fn edit_up_to(ann: TestClient, last_revision: Int) {
  var lapse = 1
  for revision in 2..=last_revision {
    lapse = set_rate(ann, lapse, [1], Rate(revision)).int_at("table")
  }
}

fn read_during_edits(rex: TestClient) -> Int {
  page = rex.get("/studies/1/rates")
  revision = page.int_at("revision")
  expect shown(page) == match revision {
    1 => "revision 1: Lapse 0.05, Interest 0.03"
    else => "revision {revision}: Interest 0.03, Lapse {revision}"
  }

  revision
}

test "through a stream of edits, every page has the rates of its revision" {
  with_two_drafts((ann, rex) => {
    set_peer("sql", :slow(10ms))  // So edits are saved between a read's statements.
    _ = tasks.all(
      () => edit_up_to(ann, 200),
      () => {
        while read_during_edits(rex) < 200 {}
      },
    )
  })
}

test "however a read races two edits, the page has the rates of its revision" {
  with_two_drafts((ann, rex) => {
    _ = simulate(only: [], () => tasks.all(() => edit_up_to(ann, 3), () => read_during_edits(rex)))
  })
}

// ## The pages of one reading

// Reads study 1's first page, and returns its `next`.
fn begin_reading(rex: TestClient) -> Text {
  page = rex.get("/studies/1/rates?limit=1")
  expect shown(page) == "revision 1: Lapse 0.05, and more"
  page.text_at("next")
}

fn read_after(rex: TestClient, next: Str) -> Reply {
  rex.get("/studies/1/rates?limit=1&after={next}")
}

fn read_both_pages(rex: TestClient) -> List<Text> {
  first = rex.get("/studies/1/rates?limit=1")
  [shown(first), shown(read_after(rex, first.text_at("next")))]
}

test "edits in place end a reading" {
  with_two_drafts((ann, rex) => {
    next = begin_reading(rex)
    expect set_rate(ann, 1, [1, 2], 0.06).text_at("outcome") == "edited_in_place"
    expect set_rate(ann, 2, [1, 2], 0.04).text_at("outcome") == "edited_in_place"
    expect_stale_revision(read_after(rex, next))
    expect read_both_pages(rex) == ["revision 3: Lapse 0.06, and more", "revision 3: Interest 0.04"]
  })
}

test "an edit that copies a table ends a reading" {
  with_two_drafts((ann, rex) => {
    next = begin_reading(rex)
    expect set_rate(ann, 1, [1], 0.06).text_at("outcome") == "copied"
    expect_stale_revision(read_after(rex, next))
    expect read_both_pages(rex) == ["revision 2: Interest 0.03, and more", "revision 2: Lapse 0.06"]
  })
}

test "whatever leaves the revision alone doesn't interrupt a reading" {
  with_two_drafts((ann, rex) => {
    next = begin_reading(rex)
    expect set_rate(ann, 2, [2], 0.04).text_at("outcome") == "copied"
    expect set_rate(ann, 1, [1], 0.05).text_at("outcome") == "unchanged"
    expect set_rate(ann, 2, [1, 2], 0.07).text_at("code") == "table_not_used"
    expect sign(rex, 1).status() == 200
    scenarios.kill()
    scenarios.start([])

    last_page = read_after(rex, next)
    expect shown(last_page) == "revision 1: Interest 0.03"
    expect not last_page.body.contains("next") and not rex.get("/tables").body.contains("next")
  })
}

test "a page that races an edit has the rates that the reading began with, or is refused" {
  with_two_drafts((ann, rex) => {
    next = begin_reading(rex)
    (_, page) = simulate(
      only: [],
      () => tasks.all(() => set_rate(ann, 2, [1], 0.04), () => read_after(rex, next)),
    )
    if page.status() != 200 { return expect_stale_revision(page) }
    expect shown(page) == "revision 1: Interest 0.03"
  })
}

test "at whatever point an edit is saved during a later page, that page never shows it" {
  with_two_drafts((ann, rex) => {
    set_peer("sql", :slow(10ms))
    var statuses = Set<Int>()
    for step in 0..60 {
      next = rex.get("/studies/1/rates?limit=1").text_at("next")
      undisturbed = read_after(rex, next)
      (_, page) = tasks.all(
        () => set_rate(ann, 2, [1, 2], Rate(step)),
        () => {
          _ = tasks.sleep(5ms * step)
          read_after(rex, next)
        },
      )
      if page.status() == 200 {
        expect page.body == undisturbed.body
      } else {
        expect_stale_revision(page)
      }

      statuses.add(page.status())
    }

    expect statuses.size == 2  // The reads began on both sides of the edit's commit.
  })
}

test "an after that makes no sense gets 400, even if the study has changed" {
  with_two_drafts((ann, rex) => {
    next = begin_reading(rex)
    of_tables = rex.get("/tables?limit=1").text_at("next")
    of_other_study = rex.get("/studies/2/rates?limit=1").text_at("next")
    if each(false, true) { expect set_rate(ann, 1, [1]).status() == 200 }

    for after in ["x", "1", "1.1", "1.1.", "1.1.x", "..", "%C3%A9", "1.1.%00"] {
      expect read_after(rex, after).status() == 400
    }

    for after in [of_tables, of_other_study, "{next}x", copy next[..next.size - 1]] {
      expect read_after(rex, after).status() == 400
    }

    for revision in ["", "x", "-1", "0", "3", "99999999999999999999"] {
      expect read_after(rex, "1.{revision}.{of_tables}").status() == 400
    }

    expect rex.get("/studies/99/rates?after={next}").status() == 404
  })
}

test "a page past a study's last table still has a revision, and can be stale" {
  with_two_drafts((ann, rex) => {
    _ = add_table(ann)
    past_the_end = "1.1.{rex.get("/tables?limit=2").text_at("next")}"
    expect shown(read_after(rex, past_the_end)) == "revision 1: "
    expect set_rate(ann, 1, [1, 2]).status() == 200
    expect_stale_revision(read_after(rex, past_the_end))
  })
}

// ## A signature shows its signer's name

fn expect_signer(client: TestClient, study: Int, name: Text?) {
  expected = json.encode(name)
  expect client.get("/studies/{study}").json_at("signed_by_name") == expected
  for path in ["/studies", "/tables/1/studies"] {
    expect client.get(path).json_at("items.{study - 1}.signed_by_name") == expected
  }
}

test "each of a study's records names the reviewer who signed it, and no one else" {
  with_two_drafts((ann, _) => {
    valuation = add_account("Valuation review", :reviewer)
    pricing = add_account("Pricing review", :reviewer)
    expect ann.post("/studies", `{"name":"C","sets":[1]}`).json_at("signed_by_name") == "null"

    signed = sign(pricing, 1)
    expect signed.text_at("signed_by_name") == "Pricing review"
    expect json.decode<Map<Text, json.Tree>>(signed.body).keys()
      == ["id", "name", "sets", "revision", "signed_by", "signed_by_name", "signed_at"]
    for client in [ann, valuation, pricing, helpers.admin()] {
      expect_signer(client, 1, "Pricing review")
      expect_signer(client, 2, none)
    }

    expect helpers.admin().post("/accounts/{signed.int_at("signed_by")}/token", "").status() == 201
    expect_signer(ann, 2, none)
    expect sign(valuation, 1).text_at("code") == "signed_off"
    expect sign(valuation, 2).status() == 200
    expect_signer(ann, 1, "Pricing review")
    expect_signer(ann, 2, "Valuation review")
  })
}

test "when two reviewers sign at once, the study names the one who wasn't refused" {
  with_two_drafts((ann, rex) => {
    reviewers = [copy rex, add_account("ria", :reviewer)]
    statuses = simulate(only: [], () => tasks.map_index(2, i => sign(reviewers[i], 1).status()))
    expect statuses.sorted() == [200, 409]
    expect_signer(ann, 1, if statuses[0] == 200 { "rex" } else { "ria" })
  })
}
