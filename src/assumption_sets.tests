import server/scenarios
import ./helpers { add_account, add_table, with_server }

with scenarios

test "sets group tables, and may share one" {
  with_server(() => {
    ann = add_account("ann", :analyst)
    (lapse, mortality) = (add_table(ann), add_table(ann, "mortality"))
    base = helpers.add_set(ann, [mortality, lapse])
    _ = helpers.add_set(ann, [lapse])
    expect ann.get("/sets/{base}").body
      == `{"id":1,"name":"base","copied_from":null,"tables":[1,2]}`
    expect ann.get("/sets").json_at("items.1.tables") == "[{lapse}]"
    expect ann.get("/sets/99").status() == 404
  })
}

test "a set with an unknown table, or with none, isn't saved" {
  with_server(() => {
    ann = add_account("ann", :analyst)
    _ = add_table(ann)
    unknown = ann.post("/sets", `{"name":"base","tables":[1,99]}`)
    expect unknown.status() == 422 and unknown.text_at("error") == "there's no table 99"
    expect ann.post("/sets", `{"name":"base","tables":[]}`).status() == 400
    expect ann.get("/sets").int_at("items.size") == 0
  })
}

test "a table that's listed twice in a new set is named" {
  with_server(() => {
    ann = add_account("ann", :analyst)
    _ = add_table(ann)
    twice = ann.post("/sets", `{"name":"base","tables":[1,1]}`)
    expect twice.status() == 400 and twice.text_at("field") == "tables[1]"
  })
}
