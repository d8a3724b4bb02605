// Whatever the library has accepted can be read back, a full page at a time. A scene counts a
// request's steps in place of its CPU time, so these get the same answer on every machine.
import json
import sql
import server/scenarios { Reply, TestClient }
import ./helpers { add_set, add_study, with_staff }
import ./rates { Rate, YearRate }

with scenarios

const longest_name: Text = "😀".repeat(200)

fn add_longest_table(ann: TestClient, rate: Rate) -> Reply {
  rates = List.filled_by(1000, i => YearRate { year: 9999 - i, rate })
  ann.post("/tables", json.object().put("name", longest_name).put("rates", rates).finish())
}

fn ids(records: [Reply]) -> List<Int> { records.map(record => record.int_at("id")) }

fn expect_read(rex: TestClient, path: Str, body: Str) {
  reply = rex.get(path)
  expect reply.status() == 200
  is_whole = reply.body == body  // So that a failure doesn't print megabytes.
  expect is_whole
}

fn items(records: [Reply]) -> Text {
  `"items":[` + records.map(record => copy record.body).join(",") + "]"
}

test "a reviewer reads a study's 100 tables of 1,000 rates in one page" {
  with_staff((ann, rex) => {
    tables = List.filled_by(100, _ => add_longest_table(ann, 0.05))
    study = add_study(ann, [add_set(ann, ids(tables))])
    expect_read(rex, "/studies/{study}/rates", "\{\"revision\":1,{items(tables)}}")
    expect_read(rex, "/tables", "\{{items(tables)}}")
  })
}

fn add_hundred(ann: TestClient, path: Str, field: Str, parts: [Reply]) -> List<Reply> {
  body = json.object().put("name", longest_name).put(field, ids(parts)).finish()
  List.filled_by(100, _ => ann.post(path, body))
}

test "every GET route gives back a full page of the largest records, just as they were accepted" {
  set_time_limit(120s)
  with_staff((ann, rex) => {
    tables = List.filled_by(100, _ => add_longest_table(ann, -999999.999999999))
    sets = add_hundred(ann, "/sets", "tables", tables)
    studies = add_hundred(ann, "/studies", "sets", sets)

    for (path, records) in [("/tables", tables), ("/sets", sets), ("/studies", studies)] {
      expect_read(rex, path, "\{{items(records)}}")
      expect_read(rex, "{path}/100", records[99].body)
    }

    expect_read(rex, "/tables/100/studies", "\{{items(studies)}}")
    expect_read(rex, "/studies/100/rates", "\{\"revision\":1,{items(tables)}}")
  })
}

// This stands in for a slow machine. The service saves years in order, and these take many times
// the steps to check.
const tables_out_of_order: Sql = """
  insert into rate_table (name, rates)
  select 'Lapse', (select jsonb_agg(jsonb_build_object('year', 1000 - n, 'rate', 0.05))
                   from generate_series(1, 1000) n)
  from generate_series(1, 100)
  """

test "a full page is still read when it takes many times the usual work" {
  set_time_limit(120s)
  with_staff(inserts: [tables_out_of_order], (ann, rex) => {
    study = add_study(ann, [add_set(ann, List.filled_by(100, i => i + 1))])
    for path in ["/tables", "/studies/{study}/rates"] {
      page = rex.get(path)
      expect page.status() == 200 and page.int_at("items.99.rates.size") == 1000
    }
  })
}
