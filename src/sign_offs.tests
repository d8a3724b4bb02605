import tasks
import server/scenarios { TestClient }
import ./helpers {
  add_account, add_set, add_study, add_table, rates_of, set_rate, sign, with_staff, with_two_drafts,
}

with scenarios

test "a reviewer signs a study off once, at the revision that it has" {
  with_staff((ann, rex) => {
    study = add_study(ann, [add_set(ann, [add_table(ann)])])
    expect sign(ann, study).status() == 403
    expect sign(rex, 99).status() == 404
    expect sign(rex, study, revision: 2).text_at("code") == "stale_revision"
    expect rex.get("/studies/{study}").json_at("signed_at") == "null"

    signed = sign(rex, study)
    expect signed.int_at("signed_by") == 3 and signed.text_at("signed_at").starts_with("2027-03-01")
    expect sign(add_account("ria", :reviewer), study).text_at("code") == "signed_off"
    expect rex.get("/studies/{study}").body == signed.body
  })
}

test "a sign-off leaves the other studies as drafts, and a new study can carry on from its sets" {
  with_staff((ann, rex) => {
    lapse = add_table(ann)
    base = add_set(ann, [lapse])
    (draft, signed) = (add_study(ann, [base]), add_study(ann, [base]))
    expect sign(rex, signed).status() == 200

    next = add_study(ann, [base])
    expect set_rate(ann, lapse, [draft, next]).text_at("outcome") == "copied"
    expect [draft, signed, next].map(study => rates_of(rex, study))
      == ["lapse 0.5 0.2", "lapse 0.1 0.2", "lapse 0.5 0.2"]
    expect set_rate(ann, lapse, [signed], 0.1).text_at("code") == "signed_off"
  })
}

// ## A signature shows its signer's name

fn expect_signer(client: TestClient, study: Int, name: Text?) {
  expected = json.encode(name)
  expect client.get("/studies/{study}").json_at("signed_by_name") == expected
  for path in ["/studies", "/tables/1/studies"] {
    expect client.get(path).json_at("items.{study - 1}.signed_by_name") == expected
  }
}

test "each of a study's records names the reviewer who signed it, and no one else" {
  with_two_drafts((ann, _) => {
    valuation = add_account("Valuation review", :reviewer)
    pricing = add_account("Pricing review", :reviewer)
    expect ann.post("/studies", `{"name":"C","sets":[1]}`).json_at("signed_by_name") == "null"

    signed = sign(pricing, 1)
    expect signed.text_at("signed_by_name") == "Pricing review"
    expect json.decode<Map<Text, json.Tree>>(signed.body).keys()
      == ["id", "name", "sets", "revision", "signed_by", "signed_by_name", "signed_at"]
    for client in [ann, valuation, pricing, helpers.admin()] {
      expect_signer(client, 1, "Pricing review")
      expect_signer(client, 2, none)
    }

    expect helpers.admin().post("/accounts/{signed.int_at("signed_by")}/token", "").status() == 201
    expect_signer(ann, 2, none)
    expect sign(valuation, 1).text_at("code") == "signed_off"
    expect sign(valuation, 2).status() == 200
    expect_signer(ann, 1, "Pricing review")
    expect_signer(ann, 2, "Valuation review")
  })
}

test "when two reviewers sign at once, the study names the one who wasn't refused" {
  with_two_drafts((ann, rex) => {
    reviewers = [copy rex, add_account("ria", :reviewer)]
    statuses = simulate(only: [], () => tasks.map_index(2, i => sign(reviewers[i], 1).status()))
    expect statuses.sorted() == [200, 409]
    expect_signer(ann, 1, if statuses[0] == 200 { "rex" } else { "ria" })
  })
}
