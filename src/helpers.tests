// What the scenes share. Each runs the real server beside an empty database.
import json
import server/db { Schema }
import server/scenarios { Reply, TestClient, as_user }
import server/test_db
import ./access { Role }
import ./database
import ./main

const admin_token: Str = "the admin's token for tests"

pub fn with_server(scene: fn()) {
  test_db.run(main.main, database.Migrations.steps, settings: ["ADMIN_TOKEN={admin_token}"], scene)
}

fn with_token(name: Str, token: Str) -> TestClient {
  as_user(name).with_header("authorization", "Bearer {token}")
}

pub fn admin() -> TestClient { with_token("admin", admin_token) }

pub fn add_account(name: Str, role: Role) -> TestClient {
  body = json.object().put("name", name).put("role", role).finish()
  id = admin().post("/accounts", body).int_at("id")
  with_token(name, admin().post("/accounts/{id}/token", "").text_at("token"))
}

// Adds a table whose rate is 0.1 in year 1 and 0.2 in year 2.
pub fn add_table(analyst: TestClient, name: Str = "lapse") -> Int {
  rates = `[{"year":1,"rate":0.1},{"year":2,"rate":0.2}]`
  analyst.post("/tables", json.object().put("name", name).raw("rates", rates).finish()).int_at("id")
}

pub fn add_set(analyst: TestClient, tables: [Int], name: Str = "base") -> Int {
  analyst.post("/sets", json.object().put("name", name).put("tables", tables).finish()).int_at("id")
}

pub fn add_study(analyst: TestClient, sets: [Int], name: Str = "pricing") -> Int {
  analyst.post("/studies", json.object().put("name", name).put("sets", sets).finish()).int_at("id")
}

pub fn sign(reviewer: TestClient, study: Int, revision: Int = 1) -> Reply {
  reviewer.post("/studies/{study}/sign-off", json.object().put("revision", revision).finish())
}

// Returns the ids in one page of a list.
pub fn ids_at(client: TestClient, path: Str) -> List<Int> {
  page = client.get(path)
  List.filled_by(page.int_at("items.size"), i => page.int_at("items.{i}.id"))
}
