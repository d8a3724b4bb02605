import server/scenarios
import ./helpers { add_account, with_server }

with scenarios

test "a table's rates are read back exactly, in order of year" {
  with_server(() => {
    ann = add_account("ann", :analyst)
    added = ann.post(
      "/tables",
      `{"name":"odd","rates":[{"year":9999,"rate":-999999.999999999},{"year":0,"rate":1e-9}]}`,
    )
    expect added.status() == 201
    expect added.json_at("rates")
      == `[{"year":0,"rate":0.000000001},{"year":9999,"rate":-999999.999999999}]`
    expect add_account("rex", :reviewer).get("/tables/{added.int_at("id")}").body == added.body
    expect ann.get("/tables/99").status() == 404
  })
}

test "a bad table isn't saved" {
  with_server(() => {
    ann = add_account("ann", :analyst)
    for body in [
      `{"name":"","rates":[{"year":1,"rate":0.1}]}`,
      `{"name":"a\u0000","rates":[{"year":1,"rate":0.1}]}`,
      `{"name":"lapse","rates":[{"year":1,"rate":0.1},{"year":1,"rate":0.2}]}`,
    ] {
      expect ann.post("/tables", body).status() == 400
    }

    expect ann.get("/tables").int_at("items.size") == 0
  })
}

test "tables are listed a page at a time" {
  with_server(() => {
    ann = add_account("ann", :analyst)
    for name in ["lapse", "mortality"] { _ = helpers.add_table(ann, name) }
    first = ann.get("/tables?limit=1")
    expect first.int_at("items.size") == 1 and first.text_at("items.0.name") == "lapse"
    expect ann.get("/tables?after={first.text_at("next")}").text_at("items.0.name") == "mortality"
  })
}

test "a name may have 200 characters, however many bytes those take" {
  with_server(() => {
    ann = add_account("ann", :analyst)
    body = `{"name":"NAME","rates":[{"year":1,"rate":0.1}]}`
    expect ann.post("/tables", body.replace("NAME", "é".repeat(200))).status() == 201
    too_long = ann.post("/tables", body.replace("NAME", "é".repeat(201)))
    expect too_long.status() == 400 and too_long.text_at("field") == "name"
  })
}
