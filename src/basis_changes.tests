import server/scenarios { Reply, TestClient }
import ./helpers {
  SentBasis, add_account, add_set, add_study, add_table, basis_for, refusal_in, set_year, sign,
  times, whole_library, with_server,
}

with scenarios

const lapse = 1
const interest = 2
const expense = 3
const base = 1
const a = 1
const b = 2
const c = 3

// The set Base holds the three tables, and the drafts A, B and C each use just Base.
fn with_three_drafts(scene: fn(TestClient, TestClient)) {
  with_server(() => {
    (ann, rex) = (add_account("ann", :analyst), add_account("rex", :reviewer))
    tables = [
      `{"name":"Lapse","rates":[{"year":2,"rate":0.05},{"year":1,"rate":0.08}]}`,
      `{"name":"Interest","rates":[{"year":1,"rate":0.03}]}`,
      `{"name":"Expense","rates":[{"year":1,"rate":50}]}`,
    ]
    _ = add_set(ann, tables.map(body => ann.post("/tables", body).int_at("id")), "Base")
    for name in ["A", "B", "C"] { _ = add_study(ann, [base], name) }
    scene(ann, rex)
  })
}

fn plain(rate: Rate) -> Text { rate.text().without_trailing_zeros() }

// Returns a line for each of a reply's tables, and then one for its sets.
fn lines_of(reply: Reply) -> List<Text> {
  expect reply.status() == 200
  tables = json.decode<Report>(reply.body).tables.map(entry => {
    changes =
      entry.rates.map(change => { "{change.year}: {plain(change.from)} to {plain(change.to)}" })

    users = "{json.encode(entry.studies)} share {json.encode(entry.result)}"
    "{entry.table.value} {entry.name} {entry.outcome}, {users} ({changes.join(", ")})"
  })

  tables + ["copied {reply.json_at("copied_sets")}, relinked {reply.json_at("relinked_sets")}"]
}

test "a preview has nulls for the records that would be new, and saves nothing" {
  with_three_drafts((ann, _) => {
    before = whole_library(ann)
    shown = basis_for([b, a], [set_year(expense, 1, 50), times(lapse, 1.1)]).preview(ann)
    expect lines_of(shown) == [
      "1 Lapse copied, [1,2] share null (1: 0.08 to 0.088, 2: 0.05 to 0.055)",
      "3 Expense unchanged, [1,2] share 3 ()",
      `copied [{"id":null,"copied_from":1}], relinked []`,
    ]
    expect shown.json_at("tables.0.result") == "null" and shown.text_at("check").size == 32
    expect whole_library(ann) == before
  })
}

// ## Refusals

fn refusal_of(ann: TestClient, sent: SentBasis) -> Text {
  before = whole_library(ann)
  refusal = refusal_in(sent.preview(ann))
  expect whole_library(ann) == before
  refusal
}

test "a fault in one change refuses the whole basis change, and is named" {
  with_three_drafts((ann, rex) => {
    (good, unheld) = (set_year(interest, 1, 0.025), add_table(ann))
    for (second, expected) in [
      (set_year(lapse, 3, 0.1), "422 unknown_year: table 1 has no year 3"),
      (times(lapse, 1, [1, 3]), "422 unknown_year: table 1 has no year 3"),
      (
        times(expense, 20_000),
        "422 rate_out_of_range: table 3 would have a rate that's out of range in year 1",
      ),
      (times(interest, 1), "422 table_reached_twice: two changes reach table 2"),
      (
        times(unheld, 2),
        "409 table_not_used: the change to table 4 reaches no table that a chosen study uses",
      ),
      (times(99, 2), "422 unknown_table: there's no table 99"),
    ] {
      expect refusal_of(ann, basis_for([a, b], [good, second])) == expected
      expect refusal_of(ann, basis_for([b, a], [second.and_copies(), good])) == expected
    }

    expect refusal_of(ann, basis_for([a, 99], [good]))
      == "409 table_not_used: study 99 uses no table that's reached"
    expect sign(rex, b).status() == 200
    for changes in [[good, times(lapse, 1.1)], [times(interest, 1), times(lapse, 1)]] {
      expect refusal_of(ann, basis_for([a, b], changes)) == "409 signed_off: study 2 is signed off"
    }
  })
}

test "a malformed basis change gets 400" {
  with_three_drafts((ann, _) => {
    good = `{"table":1,"multiply_by":2}`
    bad_changes = [
      `{"table":1}`,
      `{"multiply_by":2}`,
      `{"table":1,"years":[1]}`,
      `{"table":1,"multiply_by":2,"rates":[{"year":1,"rate":0.1}]}`,
      `{"table":1,"years":[1],"rates":[{"year":1,"rate":0.1}]}`,
      `{"table":1,"rates":[]}`,
      `{"table":1,"multiply_by":2,"years":[]}`,
      `{"table":1,"multiply_by":2,"years":[1,1]}`,
      `{"table":1,"multiply_by":2,"years":[10000]}`,
      `{"table":1,"multiply_by":2,"years":null}`,
      `{"table":1,"multiply_by":2,"year":[1]}`,
      `{"table":1,"multiply_by":1000000}`,
      `{"table":1,"multiply_by":1.0000000001}`,
      `{"table":1,"multiply_by":2,"with_copies":"yes"}`,
      "",
    ]
    bodies = bad_changes.map(change => "\{\"studies\":[1],\"changes\":[{change}]}")
      + ["[]", "[1,1]"].map(studies => "\{\"studies\":{studies},\"changes\":[{good}]}")
      + [json.encode(basis_for([a], List.filled(101, times(lapse, 2))))]
    for body in bodies {
      expect ann.post("/basis-changes/preview", body).status() == 400
    }
  })
}
