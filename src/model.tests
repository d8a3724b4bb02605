// Runs generated histories on the real server, and judges each edit by the spec's words, from what
// the API shows before and after it. This calls none of the server's own code.
import json { Json }
import server/scenarios { TestClient }
import ./helpers { add_account, add_set, add_study, add_table, ids_at, set_rate, sign, with_server }
import ./rates { Rate }

with scenarios

data SeenEntry { year: Int, rate: Rate }
data SeenTable is Json { id: Int, name: Text, copied_from: Int?, rates: List<SeenEntry> }
data SeenSet is Json { id: Int, name: Text, copied_from: Int?, tables: List<Int> }
data SeenStudy is Json { id: Int, sets: List<Int>, revision: Int, signed_by: Int? }
data Library { tables: List<SeenTable>, sets: List<SeenSet>, studies: List<SeenStudy> }

fn items_at<T: Json + Owned>(client: TestClient, path: Str) -> List<T> {
  json.decode<List<T>>(client.get(path).json_at("items"))
}

fn look(client: TestClient) -> Library {
  Library {
    tables: items_at<SeenTable>(client, "/tables"),
    sets: items_at<SeenSet>(client, "/sets"),
    studies: items_at<SeenStudy>(client, "/studies"),
  }
}

// A way from a study to a table. Originals have different names here, and a copy keeps its name.
data Route { study: Int, set: SeenSet, rate_table: SeenTable }

fn Library.routes(self) -> List<Route> {
  var routes = List<Route>()
  for study in @studies {
    for set in @sets.filter(set => study.sets.has(set.id)) {
      for rate_table in @tables.filter(rate_table => set.tables.has(rate_table.id)) {
        routes.push(Route { study: study.id, set, rate_table })
      }
    }
  }

  routes
}

fn Library.users_of(self, table_id: Int) -> List<Int> {
  Set.of(@routes().filter(route => route.rate_table.id == table_id).map(route => route.study))
    .keys()
}

fn Route.describe(self) -> Text {
  "{@study} {@set.name} {@rate_table.name} {@rate_table.rates}"
}

fn check_edit(ann: TestClient, before: Library, target: SeenTable, chosen: [Int], rate: Rate) {
  users = before.users_of(target.id)
  reply = set_rate(ann, target.id, chosen, rate)
  after = look(ann)

  is_refused = chosen.any(id => not users.has(id))
    or before.studies.any(study => chosen.has(study.id) and study.signed_by is not none)
  expect reply.status() == if is_refused { 409 } else { 200 }
  if is_refused or target.rates[0].rate == rate {
    expect after == before
    return
  }

  // The change reaches the chosen studies, and nothing else differs.
  var expected = before.routes()
  for edit route in expected {
    if chosen.has(route.study) and route.rate_table.id == target.id {
      route.rate_table.rates[0].rate = rate
    }
  }

  expect after.routes().map(Route.describe).sorted() == expected.map(Route.describe).sorted()
  expect after.routes().filter(route => not chosen.has(route.study))
    == expected.filter(route => not chosen.has(route.study))
  for at, study in before.studies {
    expect after.studies[at].revision == study.revision + if chosen.has(study.id) { 1 } else { 0 }
  }

  // A record is copied only when it must change and some study outside the edit still uses it.
  expect after.tables[before.tables.size..].map(added => added.copied_from)
    == if users.size > chosen.size { [some(target.id)] } else { List<Int?>() }
  contested = before.sets.filter(set => {
    holders = before.studies.filter(study => study.sets.has(set.id))
    set.tables.has(target.id) and 0 < holders.count(study => chosen.has(study.id)) < holders.size
  })

  expect after.sets[before.sets.size..].map(added => added.copied_from)
    == contested.map(set => some(set.id))

  // The chosen studies still share the edited table, and every other table keeps its studies.
  expect ids_at(ann, "/tables/{reply.int_at("table")}/studies") == chosen.sorted()
  for other in before.tables {
    expect other.id == target.id or after.users_of(other.id) == before.users_of(other.id)
  }
}

// Picks at least one of `ids`, by the bits of `choice`.
fn some_of(ids: [Int], choice: u8) -> List<Int> {
  var picked = List<Int>()
  for at, id in ids {
    if ((choice >> (at % 8)) & 1) == 1 { picked.push(id) }
  }

  if picked.is_empty() { copy ids } else { picked }
}

table NewRate | rate: Rate {
  high        | 0.9
  low         | 0.05
  original    | 0.1
}

type Action =
  | edit_for_drafts(u8, u8, NewRate)
  | edit_for_anyone(u8, u8, NewRate)
  | new_set(u8)
  | new_study(u8)
  | sign_off(u8)

test "any history of edits keeps the spec's rules" (first_studies: [u8; 4], actions: [Action; 10]) {
  with_server(() => {
    (ann, rex) = (add_account("ann", :analyst), add_account("rex", :reviewer))
    (lapse, death) = (add_table(ann), add_table(ann, "death"))
    sets = [
      add_set(ann, [lapse], "a"),
      add_set(ann, [lapse, death], "b"),
      add_set(ann, [death], "c"),
    ]
    for choice in first_studies { _ = add_study(ann, some_of(sets, choice)) }

    var rates_at_signing = Map<Int, Text>()
    for step, action in actions {
      library = look(ann)
      match action {
        :edit_for_drafts(which, who, new) => {
          target = library.tables[Int(which) % library.tables.size]
          drafts = library.users_of(target.id).filter(id => not rates_at_signing.has(id))
          if not drafts.is_empty() {
            check_edit(ann, library, target, some_of(drafts, who), new.rate)
          }
        }
        :edit_for_anyone(which, who, new) => {
          target = library.tables[Int(which) % library.tables.size]
          chosen = some_of(library.studies.map(study => study.id), who)
          check_edit(ann, library, target, chosen, new.rate)
        }
        :new_set(choice) =>
          _ = add_set(ann, some_of(library.tables.map(seen => seen.id), choice), "set {step}")
        :new_study(choice) => _ = add_study(ann, some_of(library.sets.map(set => set.id), choice))
        :sign_off(which) => {
          study = library.studies[Int(which) % library.studies.size]
          is_signed = rates_at_signing.has(study.id)
          if not is_signed {
            rates_at_signing[study.id] = rex.get("/studies/{study.id}/rates").body
          }

          expect sign(rex, study.id, study.revision).status() == if is_signed { 409 } else { 200 }
        }
      }

      for id, signed in rates_at_signing { expect rex.get("/studies/{id}/rates").body == signed }
    }
  })
}
