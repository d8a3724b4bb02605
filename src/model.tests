// Runs generated histories on the real server, and judges each edit by the spec's words, from what
// the API shows before and after it. This calls none of the server's own code.
import json { Json }
import random
import server/scenarios { Reply, TestClient }
import ./helpers {
  SentBasis, SentChange, add_account, add_set, add_study, basis_for, ids_at, refusal_in, set_rates,
  sign, with_server,
}
import ./rates { Rate, Year, YearRate }

with scenarios

data SeenTable is Json { id: Int, name: Text, copied_from: Int?, rates: List<YearRate> }
data SeenSet is Json { id: Int, name: Text, copied_from: Int?, tables: List<Int> }
data SeenStudy is Json { id: Int, name: Text, sets: List<Int>, revision: Int, signed_by: Int? }
data SeenCopy is Json { id: Int, copied_from: Int? }
data Library { tables: List<SeenTable>, sets: List<SeenSet>, studies: List<SeenStudy> }

fn items_at<T: Json + Owned>(client: TestClient, path: Str) -> List<T> {
  json.decode<List<T>>(client.get(path).json_at("items"))
}

fn look(client: TestClient) -> Library {
  Library {
    tables: items_at<SeenTable>(client, "/tables"),
    sets: items_at<SeenSet>(client, "/sets"),
    studies: items_at<SeenStudy>(client, "/studies"),
  }
}

// A way from a study to a table. Originals have different names here, and a copy keeps its name.
data Route { study: Int, set: SeenSet, rate_table: SeenTable }

fn Library.routes(self) -> List<Route> {
  var routes = List<Route>()
  for study in @studies {
    for set in @sets.filter(set => study.sets.has(set.id)) {
      for rate_table in @tables.filter(rate_table => set.tables.has(rate_table.id)) {
        routes.push(Route { study: study.id, set, rate_table })
      }
    }
  }

  routes
}

fn Library.users_of(self, table_id: Int) -> List<Int> {
  Set.of(@routes().filter(route => route.rate_table.id == table_id).map(route => route.study))
    .keys()
}

fn Route.describe(self) -> Text {
  "{@study} {@set.name} {@rate_table.name} {@rate_table.rates}"
}

// ## Judging an edit

data Request { target: SeenTable, chosen: List<Int>, changes: List<YearRate> }

// Returns each refusal that would be true. If there are several, the server may give any of them.
fn Request.faults(self, library: Library) -> List<Text> {
  users = library.users_of(@target.id)
  strangers = @chosen.filter(id => not users.has(id))
  signed = library.studies.filter(study => @chosen.has(study.id) and study.signed_by is not none)
  strays = @changes.filter(change => not @target.rates.any(entry => entry.year == change.year))
  strangers.map(id => "409 table_not_used: study {id} doesn't use this table")
    + signed.map(study => "409 signed_off: study {study.id} is signed off")
    + strays.map(change => "422 unknown_year: the table has no year {change.year}")
}

fn Request.new_rates(self) -> List<YearRate> {
  var by_year = Map.of(@target.rates, entry => (entry.year, entry))
  for change in @changes { by_year[change.year] = change }
  by_year.values().sorted_by(entry => entry.year)
}

fn check_edit(ann: TestClient, before: Library, request: Request) {
  reply = set_rates(ann, request.target.id, request.chosen, request.changes)
  after = look(ann)

  faults = request.faults(before)
  if not faults.is_empty() {
    expect faults.has(refusal_in(reply))
    expect after == before
    return
  }

  expect reply.status() == 200
  if request.new_rates() == request.target.rates {
    expect reply.text_at("outcome") == "unchanged" and reply.int_at("table") == request.target.id
    expect after == before
    return
  }

  check_reach(before, request, after)
  expect reply.body == json.encode(check_copies(before, request, after))

  // The chosen studies still share the edited table, and every other table keeps its studies.
  expect ids_at(ann, "/tables/{reply.int_at("table")}/studies") == request.chosen.sorted()
  for other in before.tables {
    expect other.id == request.target.id or after.users_of(other.id) == before.users_of(other.id)
  }
}

// The change reaches the chosen studies, and nothing else differs.
fn check_reach(before: Library, request: Request, after: Library) {
  chosen = request.chosen
  var expected = before.routes()
  for edit route in expected {
    if chosen.has(route.study) and route.rate_table.id == request.target.id {
      route.rate_table.rates = request.new_rates()
    }
  }

  expect after.routes().map(Route.describe).sorted() == expected.map(Route.describe).sorted()
  expect after.routes().filter(route => not chosen.has(route.study))
    == expected.filter(route => not chosen.has(route.study))
  for at, study in before.studies {
    now = after.studies[at]
    if chosen.has(study.id) {
      expect now == SeenStudy { ..study, sets: now.sets, revision: study.revision + 1 }
    } else {
      expect now == study
    }
  }
}

data SeenEdit is Json {
  outcome: Text,
  table: Int,
  copied_sets: List<SeenCopy>,
  relinked_sets: List<Int>,
}

// A record is copied only when it must change and some study outside the edit still uses it. This
// also looks at the sets and tables that no study uses. It returns what an edit's reply has to say.
fn check_copies(before: Library, request: Request, after: Library) -> SeenEdit {
  (target, chosen) = (request.target.id, request.chosen)
  is_copied = before.users_of(target).size > chosen.size
  expect after.tables[before.tables.size..].map(added => added.copied_from)
    == if is_copied { [some(target)] } else { List<Int?>() }
  for at, seen in before.tables {
    if is_copied or seen.id != target { expect after.tables[at] == seen }
  }

  edited = if is_copied { after.tables[before.tables.size].id } else { target }
  var contested = List<Int?>(), relinked = List<Int>()
  for at, set in before.sets {
    holders = before.studies.filter(study => study.sets.has(set.id))
    inside = holders.count(study => chosen.has(study.id))
    must_change = is_copied and set.tables.has(target) and inside > 0
    if must_change and inside == holders.size {
      relinked.push(set.id)
      tables = set.tables.filter(id => id != target) + [edited]
      expect after.sets[at] == SeenSet { ..set, tables }
    } else {
      if must_change { contested.push(set.id) }
      expect after.sets[at] == set
    }
  }

  copies =
    after.sets[before.sets.size..].map(set => SeenCopy { id: set.id, copied_from: set.copied_from })
  expect copies.map(added => added.copied_from) == contested
  SeenEdit {
    outcome: if is_copied { "copied" } else { "edited_in_place" },
    table: edited,
    copied_sets: copies,
    relinked_sets: relinked,
  }
}

// New years are for every study that uses the table, except those that are signed off.
fn check_years(ann: TestClient, before: Library, target: SeenTable, added: List<YearRate>) {
  reply = helpers.add_years(ann, target.id, added)
  after = look(ann)

  users = before.users_of(target.id)
  drafts =
    users.filter(id => before.studies.any(study => study.id == id and study.signed_by is none))
  var faults = added
    .filter(new => target.rates.any(entry => entry.year == new.year))
    .map(new => "422 year_exists: the table already has year {new.year}")
  if faults.is_empty() and drafts.is_empty() and not users.is_empty() {
    faults.push("409 signed_off: every study that uses this table is signed off")
  }

  if not faults.is_empty() {
    expect faults.has(refusal_in(reply))
    expect after == before
    return
  }

  expect reply.status() == 200
  request = Request { target, chosen: drafts, changes: added }
  check_reach(before, request, after)
  shown = json.decode<SeenTable>(reply.body)
  expect shown.id == check_copies(before, request, after).table and after.tables.has(shown)
  expect shown.rates == (target.rates + added).sorted_by(entry => entry.year)
  expect after.users_of(shown.id) == drafts
}

// The two lists that reviewers rely on agree with the links.
fn check_lists(rex: TestClient) {
  library = look(rex)
  for seen in library.tables {
    expect ids_at(rex, "/tables/{seen.id}/studies") == library.users_of(seen.id)
  }

  for study in library.studies {
    expect items_at<SeenTable>(rex, "/studies/{study.id}/rates")
      == library.tables.filter(seen => library.users_of(seen.id).has(study.id))
  }
}

// A reading that has had its first page, with the page that would have come next at the time.
data Reading { study: Int, revision: Int, path: Text, rest: Text }

fn begin_readings(rex: TestClient, library: Library) -> List<Reading> {
  library.studies.filter_map(study => {
    first = rex.get("/studies/{study.id}/rates?limit=1")
    expect first.int_at("revision") == study.revision
    next = try json.parse(first.body).at("next").opt_text()
    path = "/studies/{study.id}/rates?after={next}"
    Reading { study: study.id, revision: study.revision, path, rest: rex.get(path).body }
  })
}

fn Reading.check_rest(self, rex: TestClient) {
  reply = rex.get(@path)
  if rex.get("/studies/{@study}").int_at("revision") == @revision {
    expect reply.status() == 200 and reply.body == @rest
  } else {
    expect reply.status() == 409 and reply.text_at("code") == "stale_revision"
  }
}

// ## Generating a history

// Picks at least one of `ids`, by the bits of `choice`.
fn some_of(ids: [Int], choice: u8) -> List<Int> {
  var picked = List<Int>()
  for at, id in ids {
    if ((choice >> (at % 8)) & 1) == 1 { picked.push(id) }
  }

  if picked.is_empty() { copy ids } else { picked }
}

fn first_rate(year: Year) -> Rate {
  if year == 1 { 0.1 } else if year == 2 { 0.2 } else { 0.3 }
}

fn add_table_with_years(ann: TestClient, name: Str, years: [Year; 3]) -> Int {
  entries = years.map(year => YearRate { year, rate: first_rate(year) })
  ann.post("/tables", json.object().put("name", name).put("rates", entries).finish()).int_at("id")
}

type NewRate = high | low | original | same

// An edit, in terms that fit any library. Each of a table's first three years has its own new rate.
data Choice { which: u8, who: u8, years: u8, rates: [NewRate; 3], is_reversed: Bool }

fn Choice.target(self, library: Library) -> SeenTable {
  library.tables[Int(@which) % library.tables.size]
}

fn Choice.request(self, target: SeenTable, studies: [Int]) -> Request {
  var changes = some_of([0, 1, 2], @years).map(at => {
    entry = target.rates[at]
    rate: Rate = match @rates[at] {
      :high => 0.9
      :low => -0.000000001
      :original => first_rate(entry.year)
      :same => entry.rate
    }

    YearRate { year: entry.year, rate }
  })

  var chosen = some_of(studies, @who)
  if @is_reversed {
    changes.reverse()
    chosen.reverse()
  }

  Request { target, chosen, changes }
}

type Action =
  | edit_for_drafts(Choice)
  | edit_for_anyone(Choice, has_stray_year: Bool)
  | new_years(which: u8, years: u8, has_old_year: [Bool; 2])
  | new_set(u8)
  | new_study(u8)
  | sign_off(u8)

test "any history of edits keeps the spec's rules" (first_studies: [u8; 4], actions: [Action; 12]) {
  with_server(() => {
    (ann, rex) = (add_account("ann", :analyst), add_account("rex", :reviewer))
    (lapse, death) = (
      add_table_with_years(ann, "lapse", [0, 1, 2]),
      add_table_with_years(ann, "death", [1, 2, 9999]),
    )
    sets = [
      add_set(ann, [lapse], "a"),
      add_set(ann, [lapse, death], "b"),
      add_set(ann, [death], "c"),
    ]
    for choice in first_studies { _ = add_study(ann, some_of(sets, choice)) }
    _ = add_set(ann, [lapse, death], "unused at first")

    var rates_at_signing = Map<Int, Text>()
    for step, action in actions {
      library = look(ann)
      readings = begin_readings(rex, library)
      match action {
        :edit_for_drafts(choice) => {
          target = choice.target(library)
          drafts = library.users_of(target.id).filter(id => not rates_at_signing.has(id))
          if not drafts.is_empty() { check_edit(ann, library, choice.request(target, drafts)) }
        }
        :edit_for_anyone(choice, has_stray_year) => {
          everyone = library.studies.map(study => study.id)
          var request = choice.request(choice.target(library), everyone)
          if has_stray_year { request.changes.insert(1, YearRate { year: 7, rate: 0.5 }) }
          check_edit(ann, library, request)
        }
        :new_years(which, years, has_old_year) => {
          target = library.tables[Int(which) % library.tables.size]
          var added = some_of([9000 - step, 10 + step, 0], years)
            .map(year => YearRate { year, rate: Rate(step) })
          if has_old_year == [true, true] { added.insert(1, target.rates[1]) }
          check_years(ann, library, target, added)
        }
        :new_set(choice) =>
          _ = add_set(ann, some_of(library.tables.map(seen => seen.id), choice), "set {step}")
        :new_study(choice) => _ = add_study(ann, some_of(library.sets.map(set => set.id), choice))
        :sign_off(which) => {
          study = library.studies[Int(which) % library.studies.size]
          is_signed = rates_at_signing.has(study.id)
          if not is_signed {
            rates_at_signing[study.id] = rex.get("/studies/{study.id}/rates").body
            for earlier in 1..study.revision {
              expect sign(rex, study.id, earlier).text_at("code") == "stale_revision"
            }
          }

          expect sign(rex, study.id, study.revision).status() == if is_signed { 409 } else { 200 }
          for seen in items_at<SeenStudy>(rex, "/studies") {
            expect (seen.signed_by is not none) == rates_at_signing.has(seen.id)
          }
        }
      }

      for reading in readings { reading.check_rest(rex) }
      for id, signed in rates_at_signing { expect rex.get("/studies/{id}/rates").body == signed }
    }

    check_lists(rex)
  })
}

// ## A basis change, beside its edits one at a time

type Factor = one | half | minus_three | zero | huge

// With no factor, it sets the rates that `choice` gives.
data ChangeChoice { choice: Choice, factor: Factor?, has_years: Bool, without_copies: [Bool; 2] }

fn ChangeChoice.sent(self, named: SeenTable) -> SentChange {
  listed = @choice.request(named, []).changes
  plain = SentChange { table: named.id, with_copies: @without_copies != [true, true] }
  multiply_by: Rate = match @factor else return SentChange { ..plain, rates: listed } {
    :one => 1
    :half => 0.5
    :minus_three => -3
    :zero => 0
    :huge => 999_999.999999999
  }

  years = if @has_years { some(listed.map(entry => Int(entry.year))) } else { none }
  SentChange { ..plain, multiply_by, years }
}

fn Library.is_reached(self, id: Int, change: SentChange) -> Bool {
  if id == change.table { return true }
  original = @tables.first_where(seen => seen.id == id)?.copied_from else return false
  change.with_copies == true and @is_reached(original, change)
}

fn rates_for(target: SeenTable, change: SentChange) -> List<YearRate> {
  factor = change.multiply_by else return change.rates else panic("it has one or the other")
  target.rates
    .filter(entry => change.years.map(years => years.has(entry.year)) else true)
    .map(entry => {
      exact = i128(entry.rate.units) * i128(factor.units)
      units = exact / 1_000_000_000 + (exact % 1_000_000_000) / 500_000_000
      YearRate { year: entry.year, rate: Rate.units(Int(units)) }
    })
}

// The edits that the analyst would have had to work out by hand. A table that's reached twice has
// two.
fn Library.edits_for(self, sent: SentBasis) -> List<Request> {
  var edits = List<Request>()
  for target in @tables {
    chosen = @users_of(target.id).filter(id => sent.studies.has(id))
    for change in sent.changes {
      if not chosen.is_empty() and @is_reached(target.id, change) {
        edits.push(Request { target, chosen, changes: rates_for(target, change) })
      }
    }
  }

  edits
}

fn Library.refusal_codes(self, sent: SentBasis) -> List<Text> {
  edits = @edits_for(sent)
  var codes = List<Text>()
  if @studies.any(study => sent.studies.has(study.id) and study.signed_by is not none) {
    codes.push("signed_off")
  }

  if sent.studies.any(id => not edits.any(single => single.chosen.has(id)))
      or sent.changes.any(change => @edits_for(basis_for(sent.studies, [change])).is_empty()) {
    codes.push("table_not_used")
  }

  if Set.of(edits.map(single => single.target.id)).size < edits.size {
    codes.push("table_reached_twice")
  }

  codes
}

// Gives each record that's new since `before` the negative of its original's id, since its own id
// depends on the order of the edits.
fn Library.renumbered(self, before: Library) -> Library {
  table_ids = Map.of(@tables[before.tables.size..], seen => (seen.id, -(seen.copied_from else 0)))
  set_ids = Map.of(@sets[before.sets.size..], seen => (seen.id, -(seen.copied_from else 0)))
  tables = @tables.map(seen => SeenTable { ..seen, id: table_ids.get(seen.id) else seen.id })
  sets = @sets.map(set => {
    SeenSet { ..set, id: set_ids.get(set.id) else set.id, tables: renumber(set.tables, table_ids) }
  })

  Library {
    tables: tables.sorted_by(seen => seen.id),
    sets: sets.sorted_by(set => set.id),
    studies: @studies.map(study => SeenStudy { ..study, sets: renumber(study.sets, set_ids) }),
  }
}

fn renumber(ids: [Int], new_ids: Map<Int, Int>) -> List<Int> {
  ids.map(id => new_ids.get(id) else id).sorted()
}

data SeenChange { year: Year, from: Rate, to: Rate }

data SeenEntry is Json {
  table: Int,
  name: Text,
  outcome: Text,
  studies: List<Int>,
  result: Int?,
  rates: List<SeenChange>,
}

data SeenReport is Json {
  tables: List<SeenEntry>,
  copied_sets: List<SeenCopy>,
  relinked_sets: List<Int>,
}

// What a reply has to say, going by how the library changed.
fn true_report(before: Library, edits: [Request], after: Library) -> SeenReport {
  tables = edits.map(single => {
    was = single.target
    made = after.tables[before.tables.size..].first_where(seen => seen.copied_from == was.id)?.id
    var changed = List<SeenChange>()
    for at, now in single.new_rates() {
      if now != was.rates[at] {
        changed.push(SeenChange { year: now.year, from: was.rates[at].rate, to: now.rate })
      }
    }

    outcome = if changed.is_empty() {
      "unchanged"
    } else if made is none {
      "edited_in_place"
    } else {
      "copied"
    }

    SeenEntry {
      table: was.id,
      name: was.name,
      outcome,
      studies: single.chosen,
      result: made else was.id,
      rates: changed,
    }
  })

  SeenReport {
    tables,
    copied_sets: after.sets[before.sets.size..].map(set => SeenCopy {
      id: set.id,
      copied_from: set.copied_from,
    }),
    relinked_sets: before.sets.filter(set => not after.sets.has(set)).map(set => set.id),
  }
}

// A preview has no new ids, and has a check.
fn expect_same_but_for_nulls(shown: Reply, reply: Reply) {
  done = json.decode<SeenReport>(reply.body)
  var expected = copy reply.body
  for entry in done.tables.filter(entry => entry.outcome == "copied") {
    expected = expected.replace("\"result\":{json.encode(entry.result)},", `"result":null,`)
  }

  for set in done.copied_sets {
    expected = expected.replace("\"id\":{set.id},", `"id":null,`)
  }

  expect shown.body.replace(",\"check\":{shown.json_at("check")}", "") == expected
}

data Past { sets: [u8; 4], studies: [u8; 5], edits: [Choice; 4], is_first_signed: Bool }

fn Past.build(self) -> TestClient {
  ann = add_account("ann", :analyst)
  tables = ["lapse", "death", "cost"].map(name => add_table_with_years(ann, name, [0, 1, 2]))
  sets = @sets.map(choice => add_set(ann, some_of(tables, choice), "set {choice}"))
  for choice in @studies { _ = add_study(ann, some_of(sets, choice)) }
  for choice in @edits {
    library = look(ann)
    target = choice.target(library)
    single = choice.request(target, library.users_of(target.id))
    _ = set_rates(ann, target.id, single.chosen, single.changes)
  }

  if @is_first_signed {
    expect sign(add_account("rex", :reviewer), 1, look(ann).studies[0].revision).status() == 200
  }

  ann
}

// Most changes name an original, and few name the signed-off study, so that few are refused.
fn basis_from(library: Library, who: u8, which: u8, choices: [ChangeChoice; 3]) -> SentBasis {
  studies = library.studies.filter(study => study.signed_by is none or who >= 240)
  changes = some_of([0, 1, 2], which).map(at => {
    wanted = choices[at]
    wanted.sent(
      if wanted.choice.which >= 200 { wanted.choice.target(library) } else { library.tables[at] }
    )
  })

  basis_for(some_of(studies.map(study => study.id), who).reversed(), changes)
}

test "a basis change does what its preview showed, and what its edits would do in any order" (
  past: Past,
  who: u8,
  which: u8,
  choices: [ChangeChoice; 3],
  order: u64,
) {
  var changed: Library? = none
  with_server(() => {
    ann = past.build()
    before = look(ann)
    sent = basis_from(before, who, which, choices)
    (shown, codes) = (sent.preview(ann), before.refusal_codes(sent))
    if not codes.is_empty() {
      expect codes.has(shown.text_at("code")) and sent.apply(ann).body == shown.body
      expect look(ann) == before
      return
    }

    reply = sent.checked_by(shown).apply(ann)
    after = look(ann)
    expect reply.body == json.encode(true_report(before, before.edits_for(sent), after))
    expect_same_but_for_nulls(shown, reply)
    changed = after.renumbered(before)
  })

  by_basis = changed else return
  with_server(() => {
    ann = past.build()
    before = look(ann)
    var edits = before.edits_for(basis_from(before, who, which, choices)), rng = random.new(order)
    rng.shuffle(edit edits)
    for single in edits {
      expect set_rates(ann, single.target.id, single.chosen, single.changes).status() == 200
    }

    // Each edit raises a revision, where a basis change raises it just once.
    var by_edits = look(ann).renumbered(before)
    for at, study in before.studies {
      by_edits.studies[at].revision = min(by_edits.studies[at].revision, study.revision + 1)
    }

    expect by_basis == by_edits
  })
}
