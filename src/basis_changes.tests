import tasks
import server/scenarios { Reply, TestClient }
import ./helpers {
  SentBasis, add_account, add_set, add_study, add_table, basis_for, rates_of, refusal_in, revisions,
  set_rate, set_rates, set_year, sign, times, whole_library, with_library,
}
import ./rates { YearRate }

with scenarios

const lapse = 1
const interest = 2
const expense = 3
const base = 1
const a = 1
const b = 2
const c = 3

// The set Base holds the three tables, and the drafts A, B and C each use just Base.
fn with_shared_base(scene: fn(TestClient, TestClient)) {
  tables = [
    `{"name":"Lapse","rates":[{"year":2,"rate":0.05},{"year":1,"rate":0.08}]}`,
    `{"name":"Interest","rates":[{"year":1,"rate":0.03}]}`,
    `{"name":"Expense","rates":[{"year":1,"rate":50}]}`,
  ]
  with_library(
    tables,
    sets: [("Base", [lapse, interest, expense])],
    drafts: [("A", base), ("B", base), ("C", base)],
    scene,
  )
}

fn plain(rate: Rate) -> Text { rate.text().without_trailing_zeros() }

// Returns a line for each of a reply's tables, and then one for its sets.
fn lines_of(reply: Reply) -> List<Text> {
  expect reply.status() == 200
  tables = json.decode<Report>(reply.body).tables.map(entry => {
    changes =
      entry.rates.map(change => { "{change.year}: {plain(change.from)} to {plain(change.to)}" })

    users = "{json.encode(entry.studies)} share {json.encode(entry.result)}"
    "{entry.table.value} {entry.name} {entry.outcome}, {users} ({changes.join(", ")})"
  })

  tables + ["copied {reply.json_at("copied_sets")}, relinked {reply.json_at("relinked_sets")}"]
}

test "a preview has nulls for the records that would be new, and saves nothing" {
  with_shared_base((ann, _) => {
    before = whole_library(ann)
    shown = basis_for([b, a], [set_year(expense, 1, 50), times(lapse, 1.1)]).preview(ann)
    expect lines_of(shown) == [
      "1 Lapse copied, [1,2] share null (1: 0.08 to 0.088, 2: 0.05 to 0.055)",
      "3 Expense unchanged, [1,2] share 3 ()",
      `copied [{"id":null,"copied_from":1}], relinked []`,
    ]
    expect shown.json_at("tables.0.result") == "null" and shown.text_at("check").size == 32
    expect whole_library(ann) == before
  })
}

// ## Making a change

// A single edit, which copies Lapse to table 4 and Base to set 2.
fn split_lapse(ann: TestClient, studies: [Int]) {
  expect set_rates(ann, lapse, studies, [YearRate { year: 2, rate: 0.06 }]).int_at("table") == 4
}

test "a set is copied once for two tables, and a signed-off study keeps its rates" {
  with_shared_base((ann, rex) => {
    expect sign(rex, c).status() == 200
    (signed, next) =
      (rex.get("/studies/3/rates"), rex.get("/studies/1/rates?limit=1").text_at("next"))

    reply = basis_for([a, b], [times(lapse, 1.1), set_year(interest, 1, 0.025)]).apply(ann)
    expect lines_of(reply) == [
      "1 Lapse copied, [1,2] share 4 (1: 0.08 to 0.088, 2: 0.05 to 0.055)",
      "2 Interest copied, [1,2] share 5 (1: 0.03 to 0.025)",
      `copied [{"id":2,"copied_from":1}], relinked []`,
    ]
    expect rex.get("/sets/2").body == `{"id":2,"name":"Base","copied_from":1,"tables":[3,4,5]}`
    expect revisions(rex) == [2, 2, 1] and rex.get("/studies/3/rates").body == signed.body
    expect refusal_in(rex.get("/studies/1/rates?after={next}")).starts_with("409 stale_revision")
  })
}

test "a change reaches a study's copy of its table only with copies" {
  with_shared_base((ann, _) => {
    split_lapse(ann, [a])
    expect refusal_by_both_routes(ann, basis_for([a, b], [times(lapse, 1.1)]))
      == "409 table_not_used: study 1 uses no table that's reached"

    expect lines_of(basis_for([a, b], [times(lapse, 1.1).and_copies()]).apply(ann)) == [
      "1 Lapse copied, [2] share 5 (1: 0.08 to 0.088, 2: 0.05 to 0.055)",
      "4 Lapse edited_in_place, [1] share 4 (1: 0.08 to 0.088, 2: 0.06 to 0.066)",
      `copied [{"id":3,"copied_from":1}], relinked []`,
    ]
    expect [a, b, c].map(study => rates_of(ann, study)) == [
      "Expense 50, Interest 0.03, Lapse 0.088 0.066",
      "Expense 50, Interest 0.03, Lapse 0.088 0.055",
      "Expense 50, Interest 0.03, Lapse 0.08 0.05",
    ]
    expect revisions(ann) == [3, 2, 1]
  })
}

test "equal tables aren't merged, and a set is relinked once for two tables" {
  with_shared_base((ann, _) => {
    split_lapse(ann, [a])
    expect lines_of(basis_for([a, b], [set_year(lapse, 2, 0.06).and_copies()]).apply(ann)) == [
      "1 Lapse copied, [2] share 5 (2: 0.05 to 0.06)",
      "4 Lapse unchanged, [1] share 4 ()",
      `copied [{"id":3,"copied_from":1}], relinked []`,
    ]
    expect revisions(ann) == [2, 2, 1] and rates_of(ann, a) == rates_of(ann, b)

    changes = [set_year(interest, 1, 0.025), set_year(expense, 1, 55)]
    expect lines_of(basis_for([a], changes).apply(ann)) == [
      "2 Interest copied, [1] share 6 (1: 0.03 to 0.025)",
      "3 Expense copied, [1] share 7 (1: 50 to 55)",
      "copied [], relinked [2]",
    ]
    expect revisions(ann) == [3, 2, 1]
    expect rates_of(ann, a) == "Expense 55, Interest 0.025, Lapse 0.08 0.06"
  })
}

test "a change reaches a copy of a copy, but never an original" {
  with_shared_base((ann, _) => {
    split_lapse(ann, [a, b])
    expect set_rate(ann, 4, [a], 0.1).int_at("table") == 5
    expect lines_of(basis_for([a], [times(lapse, 2, [1]).and_copies()]).apply(ann))
      == ["5 Lapse edited_in_place, [1] share 5 (1: 0.1 to 0.2)", "copied [], relinked []"]
    expect rates_of(ann, a) == "Expense 50, Interest 0.03, Lapse 0.2 0.06"

    expect refusal_by_both_routes(ann, basis_for([a, b, c], [times(4, 2).and_copies()]))
      == "409 table_not_used: study 3 uses no table that's reached"
    expect refusal_by_both_routes(
      ann,
      basis_for([a], [lapse, 4].map(id => times(id, 2).and_copies())),
    ) == "422 table_reached_twice: two changes reach table 5"
  })
}

test "products are rounded, and a retry doesn't multiply again" {
  with_shared_base((ann, _) => {
    numbers: List<Rate> = [0.000000005, -0.000000005, 0.123456789, 0]
    entries = List.filled_by(4, i => YearRate { year: i + 1, rate: numbers[i] })
    tiny = ann.post("/tables", json.object().put("name", "Tiny").put("rates", entries).finish())
    study = add_study(ann, [add_set(ann, [tiny.int_at("id")])])

    halving = basis_for([study], [times(tiny.int_at("id"), 0.5)])
    retrying = ann.with_header("idempotency-key", "halve")
    expect halving.preview(retrying).status() == 200  // This doesn't use the key up.
    first = halving.apply(retrying)
    expect lines_of(first)[0]
      == "4 Tiny edited_in_place, [4] share 4 (1: 0.000000005 to 0.000000003, "
        + "2: -0.000000005 to -0.000000003, 3: 0.123456789 to 0.061728395)"
    expect halving.apply(retrying).body == first.body
    expect rates_of(ann, study) == "Tiny 0.000000003 -0.000000003 0.061728395 0"
    expect ann.get("/studies/{study}").int_at("revision") == 2
  })
}

// ## Refusals

// The change and its preview have to be refused alike, and leave the library as it was.
fn refusal_by_both_routes(ann: TestClient, sent: SentBasis) -> Text {
  before = whole_library(ann)
  refusal = refusal_in(sent.apply(ann))
  expect refusal_in(sent.preview(ann)) == refusal
  expect whole_library(ann) == before
  refusal
}

test "a fault in one change refuses the whole basis change, and is named" {
  with_shared_base((ann, rex) => {
    (good, unheld) = (set_year(interest, 1, 0.025), add_table(ann))
    for (second, expected) in [
      (set_year(lapse, 3, 0.1), "422 unknown_year: table 1 has no year 3"),
      (times(lapse, 1, [1, 3]), "422 unknown_year: table 1 has no year 3"),
      (
        times(expense, 20_000),
        "422 rate_out_of_range: table 3 would have a rate that's out of range in year 1",
      ),
      (times(interest, 1), "422 table_reached_twice: two changes reach table 2"),
      (
        times(unheld, 2),
        "409 table_not_used: the change to table 4 reaches no table that a chosen study uses",
      ),
      (times(99, 2), "422 unknown_table: there's no table 99"),
    ] {
      expect refusal_by_both_routes(ann, basis_for([a, b], [good, second])) == expected
      expect refusal_by_both_routes(ann, basis_for([b, a], [second.and_copies(), good])) == expected
    }

    expect refusal_by_both_routes(ann, basis_for([a, 99], [good]))
      == "409 table_not_used: study 99 uses no table that's reached"
    expect sign(rex, b).status() == 200
    for changes in [[good, times(lapse, 1.1)], [times(interest, 1), times(lapse, 1)]] {
      expect refusal_by_both_routes(ann, basis_for([a, b], changes))
        == "409 signed_off: study 2 is signed off"
    }
  })
}

test "a malformed basis change gets 400" {
  with_shared_base((ann, _) => {
    good = `{"table":1,"multiply_by":2}`
    bad_changes = [
      `{"table":1}`,
      `{"multiply_by":2}`,
      `{"table":1,"years":[1]}`,
      `{"table":1,"multiply_by":2,"rates":[{"year":1,"rate":0.1}]}`,
      `{"table":1,"years":[1],"rates":[{"year":1,"rate":0.1}]}`,
      `{"table":1,"rates":[]}`,
      `{"table":1,"multiply_by":2,"years":[]}`,
      `{"table":1,"multiply_by":2,"years":[1,1]}`,
      `{"table":1,"multiply_by":2,"years":[10000]}`,
      `{"table":1,"multiply_by":2,"years":null}`,
      `{"table":1,"multiply_by":2,"year":[1]}`,
      `{"table":1,"multiply_by":1000000}`,
      `{"table":1,"multiply_by":1.0000000001}`,
      `{"table":1,"multiply_by":2,"with_copies":"yes"}`,
      "",
    ]
    bodies = bad_changes.map(change => "\{\"studies\":[1],\"changes\":[{change}]}")
      + ["[]", "[1,1]"].map(studies => "\{\"studies\":{studies},\"changes\":[{good}]}")
      + ["null", "1"].map(sent => "\{\"studies\":[1],\"changes\":[{good}],\"check\":{sent}}")
      + [json.encode(basis_for([a], List.filled(101, times(lapse, 2))))]
    for body in bodies {
      expect ann.post("/basis-changes/preview", body).status() == 400
    }
  })
}

// ## A preview's check

fn expect_stale_preview(ann: TestClient, sent: SentBasis) {
  expect refusal_by_both_routes(ann, sent).starts_with("409 stale_preview")
  expect sent.apply(ann).body
    == `{"error":"the preview would now be different, so look at a new one","code":"stale_preview"}`
}

test "a check holds for just as long as its preview would say the same, even past a restart" {
  with_shared_base((ann, _) => {
    (sent, before) = (basis_for([a, b, c], [times(lapse, 1.1).and_copies()]), whole_library(ann))
    first = sent.preview(ann)
    expect first.text_at("tables.0.outcome") == "edited_in_place" and whole_library(ann) == before
    d = add_study(ann, [base], "D")
    expect_stale_preview(ann, sent.checked_by(first))

    second = sent.preview(ann)
    expect lines_of(second) == [
      "1 Lapse copied, [1,2,3] share null (1: 0.08 to 0.088, 2: 0.05 to 0.055)",
      `copied [{"id":null,"copied_from":1}], relinked []`,
    ]
    expect set_rate(ann, expense, [a, b, c, d], 55).status() == 200
    scenarios.kill()
    scenarios.start([])

    checked = sent.checked_by(second)
    expect checked.preview(ann).body == second.body
    expect checked.apply(ann).body
      == second.body
        .replace(`"result":null`, `"result":4`)
        .replace(`"id":null`, `"id":2`)
        .replace(",\"check\":{second.json_at("check")}", "")
    expect_stale_preview(ann, checked)
    expect rates_of(ann, a) == "Expense 55, Interest 0.03, Lapse 0.088 0.055"
  })
}

test "a check is stale while a rate that it showed is different, or once a study is signed off" {
  with_shared_base((ann, rex) => {
    sent = basis_for([a, b], [set_year(lapse, 1, 0.5)])
    checked = sent.checked_by(sent.preview(ann))
    for made_up in ["", "0", "é"] {
      expect_stale_preview(ann, SentBasis { ..sent, check: made_up })
    }

    expect set_rate(ann, lapse, [a, b, c], 0.09).status() == 200
    expect_stale_preview(ann, checked)
    expect set_rate(ann, lapse, [a, b, c], 0.08).status() == 200
    expect checked.preview(ann).status() == 200
    expect sign(rex, b, revision: 3).status() == 200
    expect_stale_preview(ann, checked)
  })
}

test "a check doesn't depend on what its preview left out, on the wording or on who sends it" {
  with_shared_base((ann, rex) => {
    shown = basis_for([a, b], [times(lapse, 2, [1]), times(expense, 2)]).preview(ann)
    expect set_rates(ann, lapse, [a, b, c], [YearRate { year: 2, rate: 0.06 }]).status() == 200
    expect sign(rex, add_study(ann, [base])).status() == 200

    expect_stale_preview(
      ann,
      basis_for([a], [times(lapse, 2, [1]), times(expense, 2)]).checked_by(shown),
    )
    reworded = basis_for([b, a], [set_year(expense, 1, 100), times(lapse, 2, [1]).and_copies()])
    expect reworded.checked_by(shown).apply(add_account("amy", :analyst)).status() == 200
    expect rates_of(ann, a) == "Expense 100, Interest 0.03, Lapse 0.16 0.06"
  })
}

// ## Callers who act at once

// Each basis change sets two of A's rates to the revision that it makes.
fn change_up_to(ann: TestClient, last_revision: Int) {
  for revision in 2..=last_revision {
    changes = [lapse, interest].map(id => set_year(id, 1, Rate(revision)).and_copies())
    expect basis_for([a], changes).apply(ann).status() == 200
  }
}

fn read_whole_basis(rex: TestClient) -> Int {
  page = rex.get("/studies/1/rates")
  revision = page.int_at("revision")
  shown = [0, 1, 2].map(at => json.decode<Rate>(page.json_at("items.{at}.rates.0.rate")))
  expect shown.map(plain).join(" ")
    == if revision == 1 { "0.08 0.03 50" } else { "50 {revision} {revision}" }
  revision
}

fn preview_whole_basis(ann: TestClient) -> Rate {
  shown = basis_for([a], [lapse, interest].map(id => times(id, 0, [1]).and_copies())).preview(ann)
  seen = json.decode<Report>(shown.body).tables
    .map(entry => "{entry.outcome} {plain(entry.rates[0].from)}")
  rate = json.decode<Rate>(shown.json_at("tables.0.rates.0.from"))
  expect seen == ["copied 0.08", "copied 0.03"]
    or seen == List.filled(2, "edited_in_place {plain(rate)}")
  rate
}

test "through a stream of basis changes, no page or preview shows part of one" {
  with_shared_base((ann, rex) => {
    scenarios.set_peer("sql", :slow(10ms))  // So reads come between a change's statements.
    _ = tasks.all(
      () => change_up_to(ann, 100),
      () => {
        while read_whole_basis(rex) < 100 {}
      },
      () => {
        while preview_whole_basis(ann) < 100 {}
      },
    )
  })
}

fn year_end() -> SentBasis {
  basis_for([a, b], [times(lapse, 1.1).and_copies(), set_year(interest, 1, 0.025).and_copies()])
}

const old_basis: Str = "Expense 50, Interest 0.03, Lapse 0.08 0.05"
const new_basis: Str = "Expense 50, Interest 0.025, Lapse 0.088 0.055"

test "when a basis change races a sign-off, exactly one of them happens" {
  with_shared_base((ann, rex) => {
    (changed, signed) =
      simulate(only: [], () => tasks.all(() => year_end().apply(ann), () => sign(rex, b)))
    is_signed = signed.status() == 200
    if is_signed {
      expect changed.text_at("code") == "signed_off"
    } else {
      expect changed.status() == 200 and signed.text_at("code") == "stale_revision"
    }

    for study in [a, b] {
      expect rates_of(rex, study) == if is_signed { old_basis } else { new_basis }
    }
  })
}

test "when two analysts send one check at once, the rates are multiplied once" {
  with_shared_base((ann, _) => {
    analysts = [copy ann, add_account("amy", :analyst)]
    checked = year_end().checked_by(year_end().preview(ann))
    statuses =
      simulate(only: [], () => tasks.map_index(2, i => checked.apply(analysts[i]).status()))
    expect statuses.sorted() == [200, 409]
    expect rates_of(ann, a) == new_basis and revisions(ann) == [2, 2, 1]
  })
}

test "a retry that's sent while its basis change is still running gets the same reply" {
  with_shared_base((ann, _) => {
    retrying = ann.with_header("idempotency-key", "year end").with_timeout(10m)
    scenarios.set_peer("sql", :slow(1s))
    replies = tasks.map_index(2, _ => year_end().apply(retrying))
    expect replies[0].status() == 200 and replies[1].body == replies[0].body
    expect rates_of(ann, a) == new_basis
  })
}

test "whatever fails, a basis change is whole or not there, and its retry makes it once" {
  with_shared_base((ann, _) => {
    retrying = ann.with_header("idempotency-key", "year end")
    _ = simulate(() => year_end().apply(retrying))
    expect [old_basis, new_basis].has(rates_of(ann, b))
    expect year_end().apply(retrying).text_at("tables.0.outcome") == "copied"
    expect [a, b, c].map(study => rates_of(ann, study)) == [new_basis, new_basis, old_basis]
    expect revisions(ann) == [2, 2, 1] and helpers.ids_at(ann, "/tables").size == 5
  })
}
