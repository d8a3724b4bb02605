import tasks
import server/scenarios { Reply, TestClient, set_peer }
import ./helpers { add_table, set_rate, sign, with_two_drafts }
import ./rates { Rate }

with scenarios

// ## Rates come with their revision

fn shown(reply: Reply) -> Text {
  expect reply.status() == 200
  page = json.decode<RatesPage>(reply.body)
  tables = page.items.map(item => {
    "{item.name} {item.rates.value[0].rate.text().without_trailing_zeros()}"
  })

  "revision {page.revision}: {tables.join(", ")}{if page.next is none { "" } else { ", and more" }}"
}

fn expect_stale_revision(reply: Reply) {
  expect helpers.refusal_in(reply)
    == "409 stale_revision: the study is at another revision, so read the rates again from the start"
  expect not reply.contains("items")
}

test "the revision that came with the rates can't sign for a later edit" {
  with_two_drafts((ann, rex) => {
    expect shown(rex.get("/studies/1/rates")) == "revision 1: Lapse 0.05, Interest 0.03"
    expect set_rate(ann, 1, [1], 0.5).status() == 200
    expect_stale_revision(sign(rex, 1, revision: 1))
    expect rex.get("/studies/1").json_at("signed_at") == "null"

    expect shown(rex.get("/studies/1/rates")) == "revision 2: Interest 0.03, Lapse 0.5"
    expect sign(rex, 1, revision: 2).status() == 200
    expect shown(rex.get("/studies/2/rates")) == "revision 1: Lapse 0.05, Interest 0.03"
  })
}

// Each edit sets study 1's lapse rate to the revision that it makes.
fn edit_up_to(ann: TestClient, last_revision: Int) {
  var lapse = 1
  for revision in 2..=last_revision {
    lapse = set_rate(ann, lapse, [1], Rate(revision)).int_at("table")
  }
}

fn read_during_edits(rex: TestClient) -> Int {
  page = rex.get("/studies/1/rates")
  revision = page.int_at("revision")
  expect shown(page) == match revision {
    1 => "revision 1: Lapse 0.05, Interest 0.03"
    else => "revision {revision}: Interest 0.03, Lapse {revision}"
  }

  revision
}

test "through a stream of edits, every page has the rates of its revision" {
  with_two_drafts((ann, rex) => {
    set_peer("sql", :slow(10ms))  // So edits are saved between a read's statements.
    _ = tasks.all(
      () => edit_up_to(ann, 200),
      () => {
        while read_during_edits(rex) < 200 {}
      },
    )
  })
}

test "however a read races two edits, the page has the rates of its revision" {
  with_two_drafts((ann, rex) => {
    _ = simulate(only: [], () => tasks.all(() => edit_up_to(ann, 3), () => read_during_edits(rex)))
  })
}

// ## The pages of one reading

// Reads study 1's first page, and returns its `next`.
fn begin_reading(rex: TestClient) -> Text {
  page = rex.get("/studies/1/rates?limit=1")
  expect shown(page) == "revision 1: Lapse 0.05, and more"
  page.text_at("next")
}

fn read_after(rex: TestClient, next: Str) -> Reply {
  rex.get("/studies/1/rates?limit=1&after={next}")
}

fn read_both_pages(rex: TestClient) -> List<Text> {
  first = rex.get("/studies/1/rates?limit=1")
  [shown(first), shown(read_after(rex, first.text_at("next")))]
}

test "edits in place end a reading" {
  with_two_drafts((ann, rex) => {
    next = begin_reading(rex)
    expect set_rate(ann, 1, [1, 2], 0.06).text_at("outcome") == "edited_in_place"
    expect set_rate(ann, 2, [1, 2], 0.04).text_at("outcome") == "edited_in_place"
    expect_stale_revision(read_after(rex, next))
    expect read_both_pages(rex) == ["revision 3: Lapse 0.06, and more", "revision 3: Interest 0.04"]
  })
}

test "an edit that copies a table ends a reading" {
  with_two_drafts((ann, rex) => {
    next = begin_reading(rex)
    expect set_rate(ann, 1, [1], 0.06).text_at("outcome") == "copied"
    expect_stale_revision(read_after(rex, next))
    expect read_both_pages(rex) == ["revision 2: Interest 0.03, and more", "revision 2: Lapse 0.06"]
  })
}

test "whatever leaves the revision alone doesn't interrupt a reading" {
  with_two_drafts((ann, rex) => {
    next = begin_reading(rex)
    expect set_rate(ann, 2, [2], 0.04).text_at("outcome") == "copied"
    expect set_rate(ann, 1, [1], 0.05).text_at("outcome") == "unchanged"
    expect set_rate(ann, 2, [1, 2], 0.07).text_at("code") == "table_not_used"
    expect sign(rex, 1).status() == 200
    scenarios.kill()
    scenarios.start([])

    last_page = read_after(rex, next)
    expect shown(last_page) == "revision 1: Interest 0.03"
    expect not last_page.body.contains("next") and not rex.get("/tables").body.contains("next")
  })
}

test "a page that races an edit has the rates that the reading began with, or is refused" {
  with_two_drafts((ann, rex) => {
    next = begin_reading(rex)
    (_, page) = simulate(
      only: [],
      () => tasks.all(() => set_rate(ann, 2, [1], 0.04), () => read_after(rex, next)),
    )
    if page.status() != 200 { return expect_stale_revision(page) }
    expect shown(page) == "revision 1: Interest 0.03"
  })
}

test "at whatever point an edit is saved during a later page, that page never shows it" {
  with_two_drafts((ann, rex) => {
    set_peer("sql", :slow(10ms))
    var statuses = Set<Int>()
    for step in 0..60 {
      next = rex.get("/studies/1/rates?limit=1").text_at("next")
      undisturbed = read_after(rex, next)
      (_, page) = tasks.all(
        () => set_rate(ann, 2, [1, 2], Rate(step)),
        () => {
          _ = tasks.sleep(5ms * step)
          read_after(rex, next)
        },
      )
      if page.status() == 200 {
        expect page.body == undisturbed.body
      } else {
        expect_stale_revision(page)
      }

      statuses.add(page.status())
    }

    expect statuses.size == 2  // The reads began on both sides of the edit's commit.
  })
}

test "an after that makes no sense gets 400, even if the study has changed" {
  with_two_drafts((ann, rex) => {
    next = begin_reading(rex)
    of_tables = rex.get("/tables?limit=1").text_at("next")
    of_other_study = rex.get("/studies/2/rates?limit=1").text_at("next")
    if each(false, true) { expect set_rate(ann, 1, [1]).status() == 200 }

    for after in ["x", "1", "1.1", "1.1.", "1.1.x", "..", "%C3%A9", "1.1.%00"] {
      expect read_after(rex, after).status() == 400
    }

    for after in [of_tables, of_other_study, "{next}x", copy next[..next.size - 1]] {
      expect read_after(rex, after).status() == 400
    }

    for revision in ["", "x", "-1", "0", "3", "99999999999999999999"] {
      expect read_after(rex, "1.{revision}.{of_tables}").status() == 400
    }

    expect rex.get("/studies/99/rates?after={next}").status() == 404
  })
}

test "a page past a study's last table still has a revision, and can be stale" {
  with_two_drafts((ann, rex) => {
    _ = add_table(ann)
    past_the_end = "1.1.{rex.get("/tables?limit=2").text_at("next")}"
    expect shown(read_after(rex, past_the_end)) == "revision 1: "
    expect set_rate(ann, 1, [1, 2]).status() == 200
    expect_stale_revision(read_after(rex, past_the_end))
  })
}
