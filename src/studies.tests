import server/scenarios
import ./helpers { add_account, add_set, add_table, ids_at, sign, with_server, with_staff }

with scenarios

test "a study yields each table of its sets once, and a table lists the studies that share it" {
  with_staff((ann, rex) => {
    (lapse, mortality, unused) = (add_table(ann), add_table(ann, "mortality"), add_table(ann))
    (small, large) = (add_set(ann, [lapse]), add_set(ann, [lapse, mortality]))
    (term, annuity) = (helpers.add_study(ann, [small]), helpers.add_study(ann, [large, small]))

    expect ids_at(rex, "/studies") == [term, annuity]
    expect rex.get("/studies/{annuity}").json_at("sets") == "[{small},{large}]"
    expect ids_at(rex, "/studies/{term}/rates") == [lapse]
    expect ids_at(rex, "/studies/{annuity}/rates") == [lapse, mortality]
    expect rex.get("/studies/{term}/rates").json_at("items.0") == rex.get("/tables/{lapse}").body

    expect ids_at(rex, "/tables/{lapse}/studies") == [term, annuity]
    expect ids_at(rex, "/tables/{mortality}/studies") == [annuity]
    expect ids_at(rex, "/tables/{unused}/studies").is_empty()
    for path in ["/studies/99", "/studies/99/rates", "/tables/99/studies"] {
      expect rex.get(path).status() == 404
    }
  })
}

test "a study with an unknown set, or with none, isn't saved" {
  with_server(() => {
    ann = add_account("ann", :analyst)
    _ = add_set(ann, [add_table(ann)])
    unknown = ann.post("/studies", `{"name":"term","sets":[1,99]}`)
    expect unknown.status() == 422 and unknown.text_at("error") == "there's no set 99"
    expect ann.post("/studies", `{"name":"term","sets":[]}`).status() == 400
    expect ids_at(ann, "/studies").is_empty()
  })
}

test "a set that's listed twice in a new study is named" {
  with_server(() => {
    ann = add_account("ann", :analyst)
    _ = add_set(ann, [add_table(ann)])
    twice = ann.post("/studies", `{"name":"term","sets":[1,1]}`)
    expect twice.status() == 400 and twice.text_at("field") == "sets[1]"
  })
}

test "a new study or a sign-off that's sent again with its key gets its first reply" {
  with_staff((ann, rex) => {
    _ = helpers.add_study(ann, [add_set(ann, [add_table(ann)])])

    adding = ann.with_header("idempotency-key", "one study")
    added = List.filled_by(2, _ => adding.post("/studies", `{"name":"term","sets":[1]}`))
    expect added.map(reply => reply.status()) == [201, 201] and added[0].body == added[1].body
    study = added[0].int_at("id")
    expect ids_at(ann, "/tables/1/studies") == [1, study]

    signed =
      List.filled_by(2, _ => sign(rex.with_header("idempotency-key", "one signature"), study))
    expect signed.map(reply => reply.status()) == [200, 200] and signed[0].body == signed[1].body
    expect helpers.refusal_in(sign(rex, study)).starts_with("409 signed_off")
  })
}
