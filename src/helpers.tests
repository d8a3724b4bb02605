// What the tests share. Each scene runs the real server beside a database of its own.
import json { Json }
import sql
import server/db { Schema }
import server/scenarios { Reply, TestClient, as_user }
import server/test_db
import ./access { Role }
import ./database
import ./main
import ./rate_tables { RateTable }
import ./rates { Rate, Rates, Year, YearRate }

// ## Where a scene begins

pub const admin_token: Str = "the admin's token for tests"

pub fn with_server(inserts: [Sql] = [], connections: Int = 16, scene: fn()) {
  test_db.run(
    main.main,
    database.Migrations.steps,
    settings: ["ADMIN_TOKEN={admin_token}", "SQL_POOL={connections}"],
    inserts: inserts,
    scene,
  )
}

// Gives the scene the analyst Ann and the reviewer Rex, whose accounts are 2 and 3.
pub fn with_staff(inserts: [Sql] = [], connections: Int = 16, scene: fn(TestClient, TestClient)) {
  with_server(inserts, connections, () => {
    scene(add_account("ann", :analyst), add_account("rex", :reviewer))
  })
}

// For each n from 1 to `count`, study n alone uses set n, which alone holds table n.
pub fn with_separate_studies(count: Int, connections: Int = 16, scene: fn(TestClient, TestClient)) {
  with_staff(connections: connections, (ann, rex) => {
    for _ in 0..count { _ = add_study(ann, [add_set(ann, [add_table(ann)])]) }
    scene(ann, rex)
  })
}

// A table is given as its JSON, a set as its name and its tables, and a draft as its name and its
// one set. Each kind's ids count from 1.
pub fn with_library(
  tables: [Str],
  sets: [(Str, List<Int>)],
  drafts: [(Str, Int)],
  scene: fn(TestClient, TestClient),
) {
  with_staff((ann, rex) => {
    for body in tables { expect ann.post("/tables", body).status() == 201 }
    for (name, held) in sets { _ = add_set(ann, held, name) }
    for (name, set) in drafts { _ = add_study(ann, [set], name) }
    scene(ann, rex)
  })
}

// Studies 1 and 2 use the one set, which holds both tables.
pub fn with_two_drafts(scene: fn(TestClient, TestClient)) {
  tables = [
    `{"name":"Lapse","rates":[{"year":1,"rate":0.05}]}`,
    `{"name":"Interest","rates":[{"year":1,"rate":0.03}]}`,
  ]
  with_library(tables, sets: [("base", [1, 2])], drafts: [("A", 1), ("B", 1)], scene)
}

// ## Requests

pub fn with_token(name: Str, token: Str) -> TestClient {
  as_user(name).with_header("authorization", "Bearer {token}")
}

pub fn admin() -> TestClient { with_token("admin", admin_token) }

pub fn add_account(name: Str, role: Role) -> TestClient {
  body = json.object().put("name", name).put("role", role).finish()
  id = admin().post("/accounts", body).int_at("id")
  with_token(name, admin().post("/accounts/{id}/token", "").text_at("token"))
}

// Adds a table whose rate is 0.1 in year 1 and 0.2 in year 2.
pub fn add_table(analyst: TestClient, name: Str = "lapse") -> Int {
  rates = `[{"year":1,"rate":0.1},{"year":2,"rate":0.2}]`
  analyst.post("/tables", json.object().put("name", name).raw("rates", rates).finish()).int_at("id")
}

pub fn add_set(analyst: TestClient, tables: [Int], name: Str = "base") -> Int {
  analyst.post("/sets", json.object().put("name", name).put("tables", tables).finish()).int_at("id")
}

pub fn add_study(analyst: TestClient, sets: [Int], name: Str = "pricing") -> Int {
  analyst.post("/studies", json.object().put("name", name).put("sets", sets).finish()).int_at("id")
}

pub fn sign(reviewer: TestClient, study: Int, revision: Int = 1) -> Reply {
  reviewer.post("/studies/{study}/sign-off", json.object().put("revision", revision).finish())
}

pub fn set_rates(analyst: TestClient, table_id: Int, studies: [Int], changes: [YearRate]) -> Reply {
  body = json.object().put("studies", studies).put("rates", changes).finish()
  analyst.post("/tables/{table_id}/edits", body)
}

// Sets the rate for year 1.
pub fn set_rate(analyst: TestClient, table_id: Int, studies: [Int], rate: Rate = 0.5) -> Reply {
  set_rates(analyst, table_id, studies, in_year(1, rate))
}

pub fn add_years(analyst: TestClient, table_id: Int, added: [YearRate]) -> Reply {
  analyst.post("/tables/{table_id}/years", json.object().put("rates", added).finish())
}

pub fn add_year(analyst: TestClient, table_id: Int, year: Year, rate: Rate) -> Reply {
  add_years(analyst, table_id, in_year(year, rate))
}

// ## Replies

pub fn refusal_in(reply: Reply) -> Text {
  "{reply.status()} {reply.text_at("code")}: {reply.text_at("error")}"
}

// Returns all that a study yields, as each table's name and its rates, in order of name.
pub fn rates_of(client: TestClient, study: Int) -> Text {
  rates_in(client.get("/studies/{study}/rates"))
}

pub fn rates_in(reply: Reply) -> Text {
  page = json.parse(reply.body)
  lines = page.at("items").decode<List<RateTable>>().map(item => {
    numbers = item.rates.value.map(entry => entry.rate.text().without_trailing_zeros())
    "{item.name} {numbers.join(" ")}"
  })

  lines.sorted().join(", ")
}

// Returns the ids in one page of a list.
pub fn ids_at(client: TestClient, path: Str) -> List<Int> {
  page = client.get(path)
  List.filled_by(page.int_at("items.size"), i => page.int_at("items.{i}.id"))
}

// Returns each study's revision, in order of id.
pub fn revisions(client: TestClient) -> List<Int> {
  ids_at(client, "/studies").map(study => client.get("/studies/{study}").int_at("revision"))
}

pub fn whole_library(client: TestClient) -> List<Text> {
  ["/tables", "/sets", "/studies"].map(path => copy client.get(path).body)
}

// ## Rates

pub fn in_year(year: Year, rate: Rate) -> Rates { [YearRate { year, rate }] }

// This isn't a `Rates`, so that a test can send too many.
pub fn flat(first: Year, last: Year, rate: Rate) -> List<YearRate> {
  List.filled_by(last - first + 1, at => YearRate { year: first + at, rate })
}

// ## The bodies of basis changes

pub data SentChange {
  table: Int,
  with_copies: Bool? = none,
  rates: List<YearRate>? = none,
  multiply_by: Rate? = none,
  years: List<Int>? = none,
}

pub SentChange is Json

pub fn times(table_id: Int, factor: Rate, years: List<Int>? = none) -> SentChange {
  SentChange { table: table_id, multiply_by: factor, years }
}

pub fn set_year(table_id: Int, year: Year, rate: Rate) -> SentChange {
  SentChange { table: table_id, rates: in_year(year, rate) }
}

pub fn SentChange.and_copies(self) -> SentChange { SentChange { ..self, with_copies: true } }

pub data SentBasis { studies: List<Int>, changes: List<SentChange>, check: Text? = none }
pub SentBasis is Json

pub fn basis_for(studies: [Int], changes: [SentChange]) -> SentBasis {
  SentBasis { studies: copy studies, changes: copy changes }
}

pub fn SentBasis.preview(self, client: TestClient) -> Reply {
  client.post("/basis-changes/preview", json.encode(self))
}

pub fn SentBasis.apply(self, client: TestClient) -> Reply {
  client.post("/basis-changes", json.encode(self))
}

pub fn SentBasis.checked_by(self, shown: Reply) -> SentBasis {
  SentBasis { ..self, check: shown.text_at("check") }
}
