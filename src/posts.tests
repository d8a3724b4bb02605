// Every POST route, with a good request for it. Tests of a rule about all of the routes use this.
import server/scenarios { Reply, TestClient }
import ./access { Role }
import ./helpers { admin, with_server }

pub table Post | pattern: Str             | role: Role | status: Int {
  new_table    | "/tables"                | :analyst   | 201
  new_set      | "/sets"                  | :analyst   | 201
  new_study    | "/studies"               | :analyst   | 201
  sign_off     | "/studies/:id/sign-off"  | :reviewer  | 200
  small_edit   | "/tables/:id/edits"      | :analyst   | 200
  basis_change | "/basis-changes"         | :analyst   | 200
  new_year     | "/tables/:id/years"      | :analyst   | 200
  preview      | "/basis-changes/preview" | :analyst   | 200
  new_account  | "/accounts"              | :admin     | 201
  new_token    | "/accounts/:id/token"    | :admin     | 201
}

test "every POST route that's served is listed here" with scenarios {
  with_server(() => {
    served = scenarios.served_routes().filter(((method, _)) => method == "POST")
    expect served.map(((_, pattern)) => pattern).sorted()
      == Post.all.map(post => "{post.pattern}").sorted()
  })
}

// The writes that take turns with each other.
pub type LibraryWrite = Post where it.role != :admin and it != :preview
pub const library_writes: List<LibraryWrite> = Post.all.filter_map(post => LibraryWrite.of(post))

// A request is good in a scene from `with_separate_studies`, if study `id` is still as it was
// built. A new token is always Ann's, so send that one last.
fn Post.body(self, id: Int) -> Text {
  written = match self {
    :new_table => `{"name":"new","rates":[{"year":1,"rate":0.1}]}`
    :new_set => `{"name":"new","tables":[1]}`
    :new_study => `{"name":"new","sets":[1]}`
    :sign_off => `{"revision":1}`
    :small_edit => `{"studies":[ID],"rates":[{"year":1,"rate":0.5}]}`
    :basis_change | :preview => `{"studies":[ID],"changes":[{"table":ID,"multiply_by":2}]}`
    :new_year => `{"rates":[{"year":3,"rate":0.3}]}`
    :new_account => `{"name":"eve","role":"admin"}`
    :new_token => ""
  }

  written.replace("ID", "{id}")
}

// `query` includes its question mark.
pub fn Post.send_as(self, client: TestClient, id: Int, query: Str = "") -> Reply {
  path = @pattern.replace(":id", if self == :new_token { "2" } else { "{id}" })
  client.post("{path}{query}", @body(id))
}

// Sends it as whoever has its role.
pub fn Post.send(self, ann: TestClient, rex: TestClient, id: Int, query: Str = "") -> Reply {
  match @role {
    :analyst => @send_as(ann, id, query)
    :reviewer => @send_as(rex, id, query)
    :admin => @send_as(admin(), id, query)
  }
}

// Waits as long as it takes, and expects it to succeed.
pub fn Post.run(self, ann: TestClient, rex: TestClient, id: Int) {
  expect @send(ann.with_timeout(10m), rex.with_timeout(10m), id).status() == @status
}
