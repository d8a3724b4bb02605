import json
import sql
import server/scenarios
import ./helpers { add_account, add_set, add_study, with_server }

with scenarios

// Table 1 is in a set of its own for each study, apart from 601 to 850. Those have table 2, in 100
// sets. Every seventh study has table 3 in two sets, and only the last has table 4.
const scattered_sharers: [Sql] = [
  """
    insert into rate_table (name, rates)
    select 'Lapse', '[\{"year": 1, "rate": 0.05}]' from generate_series(1, 5)
    """,
  "insert into assumption_set (name) select 'base' from generate_series(1, 1002)",
  "insert into study (name) select 'draft' from generate_series(1, 1000)",
  """
    insert into set_table
    select id, case when id > 1000 then 3 when id between 601 and 850 then 2 else 1 end
    from assumption_set
    union all select 1000, 4
    """,
  """
    insert into study_set
    select id, id from study where id not between 601 and 850
    union all select study, set from generate_series(601, 850) study, generate_series(601, 700) set
    union all select study, set from generate_series(7, 1000, 7) study, generate_series(1001, 1002) set
    """,
]

test "the pages of a table's studies have each one once, and only the last page isn't full" {
  with_server(inserts: scattered_sharers, () => {
    rex = add_account("rex", :reviewer)
    every_study = List.filled_by(1000, i => i + 1)
    expected: List<List<Int>> = [
      every_study.filter(id => not (601 <= id <= 850)),
      every_study.filter(id => 601 <= id <= 850),
      every_study.filter(id => id % 7 == 0),
      [1000],
    ]
    for i, studies in expected {
      for limit in [100, 50, 37] {
        var after = ""
        for page in studies.chunks(limit) {
          path = "/tables/{i + 1}/studies?limit={limit}&after={after}"
          shown = json.parse(rex.get(path).body)
          expect shown.at("items").items().map(item => item.at("id").int()) == page
          after = shown.at("next").opt_text() else ""
          expect after.is_empty() == (page.last() == studies.last())
        }
      }
    }

    expect rex.get("/tables/5/studies").body == `{"items":[]}`
    expect rex.get("/tables/1/studies?after=x").status() == 400
    expect rex.get("/tables/6/studies?after=x").status() == 404
  })
}

test "a page of a table's studies that begins past the last study is empty" {
  with_server(() => {
    ann = add_account("ann", :analyst)
    tables = List.filled_by(2, _ => helpers.add_table(ann))
    _ = add_study(ann, [add_set(ann, tables)])
    past_the_end = ann.get("/tables?limit=1").text_at("next")
    expect ann.get("/tables/1/studies?after={past_the_end}").body == `{"items":[]}`
  })
}
