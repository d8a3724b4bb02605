import server/scenarios
import ./helpers { add_account, add_set, add_table, ids_at, rates_of, set_rate, sign, with_server }

with scenarios

test "a study yields each table of its sets once, and a table lists the studies that share it" {
  with_server(() => {
    (ann, rex) = (add_account("ann", :analyst), add_account("rex", :reviewer))
    (lapse, mortality, unused) = (add_table(ann), add_table(ann, "mortality"), add_table(ann))
    (small, large) = (add_set(ann, [lapse]), add_set(ann, [lapse, mortality]))
    (term, annuity) = (helpers.add_study(ann, [small]), helpers.add_study(ann, [large, small]))

    expect ids_at(rex, "/studies") == [term, annuity]
    expect rex.get("/studies/{annuity}").json_at("sets") == "[{small},{large}]"
    expect ids_at(rex, "/studies/{term}/rates") == [lapse]
    expect ids_at(rex, "/studies/{annuity}/rates") == [lapse, mortality]
    expect rex.get("/studies/{term}/rates").json_at("items.0") == rex.get("/tables/{lapse}").body

    expect ids_at(rex, "/tables/{lapse}/studies") == [term, annuity]
    expect ids_at(rex, "/tables/{mortality}/studies") == [annuity]
    expect ids_at(rex, "/tables/{unused}/studies").is_empty()
    for path in ["/studies/99", "/studies/99/rates", "/tables/99/studies"] {
      expect rex.get(path).status() == 404
    }
  })
}

test "a study with an unknown set, or with none, isn't saved" {
  with_server(() => {
    ann = add_account("ann", :analyst)
    _ = add_set(ann, [add_table(ann)])
    unknown = ann.post("/studies", `{"name":"term","sets":[1,99]}`)
    expect unknown.status() == 422 and unknown.text_at("error") == "there's no set 99"
    expect ann.post("/studies", `{"name":"term","sets":[]}`).status() == 400
    expect ids_at(ann, "/studies").is_empty()
  })
}

test "a sign-off leaves the other studies as drafts, and a new study can carry on from its sets" {
  with_server(() => {
    (ann, rex) = (add_account("ann", :analyst), add_account("rex", :reviewer))
    lapse = add_table(ann)
    base = add_set(ann, [lapse])
    (draft, signed) = (helpers.add_study(ann, [base]), helpers.add_study(ann, [base]))
    expect sign(rex, signed).status() == 200

    next = helpers.add_study(ann, [base])
    expect set_rate(ann, lapse, [draft, next]).text_at("outcome") == "copied"
    expect [draft, signed, next].map(study => rates_of(rex, study))
      == ["lapse 0.5 0.2", "lapse 0.1 0.2", "lapse 0.5 0.2"]
    expect set_rate(ann, lapse, [signed], 0.1).text_at("code") == "signed_off"
  })
}

test "a reviewer signs a study off once, at the revision that it has" {
  with_server(() => {
    (ann, rex) = (add_account("ann", :analyst), add_account("rex", :reviewer))
    study = helpers.add_study(ann, [add_set(ann, [add_table(ann)])])
    expect sign(ann, study).status() == 403
    expect sign(rex, 99).status() == 404
    expect sign(rex, study, revision: 2).text_at("code") == "stale_revision"
    expect rex.get("/studies/{study}").json_at("signed_at") == "null"

    signed = sign(rex, study)
    expect signed.int_at("signed_by") == 3 and signed.text_at("signed_at").starts_with("2027-03-01")
    expect sign(add_account("ria", :reviewer), study).text_at("code") == "signed_off"
    expect rex.get("/studies/{study}").body == signed.body
  })
}
