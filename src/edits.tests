import tasks
import server/scenarios { TestClient, checkpoint, kill, start }
import server/test_db
import ./helpers {
  add_account, add_set, add_study, add_table, ids_at, rates_of, refusal_in, set_rate, set_rates,
  sign, whole_library, with_server, with_staff,
}
import ./rates { Rate, YearRate }

with scenarios

test "an edit for every study that uses a table copies nothing, even if an unused set holds it" {
  with_server(() => {
    ann = add_account("ann", :analyst)
    lapse = add_table(ann)
    (base, spare) = (add_set(ann, [lapse]), add_set(ann, [lapse]))
    both = [add_study(ann, [base]), add_study(ann, [base])]
    expect set_rate(ann, lapse, both).body
      == `{"outcome":"edited_in_place","table":1,"copied_sets":[],"relinked_sets":[]}`
    for study in both { expect rates_of(ann, study) == "lapse 0.5 0.2" }
    expect ids_at(ann, "/tables") == [lapse] and ids_at(ann, "/sets").size == 2
    expect rates_of(ann, add_study(ann, [spare])) == "lapse 0.5 0.2"
  })
}

test "an edit for some studies copies the table once, and only the sets that others use too" {
  with_server(() => {
    ann = add_account("ann", :analyst)
    (lapse, mortality) = (add_table(ann), add_table(ann, "mortality"))
    (common, ours) = (add_set(ann, [lapse, mortality], "common"), add_set(ann, [lapse]))
    (term, annuity) = (add_study(ann, [common, ours]), add_study(ann, [common]))
    outsider = add_study(ann, [common, add_set(ann, [lapse])])

    edited = set_rate(ann, lapse, [term, annuity])
    expect edited.text_at("outcome") == "copied" and edited.int_at("table") == 3
    expect edited.json_at("copied_sets") == `[{"id":4,"copied_from":1}]`
    expect edited.json_at("relinked_sets") == "[{ours}]"
    expect ann.get("/tables/3").int_at("copied_from") == lapse
    expect ann.get("/sets/4").body == `{"id":4,"name":"common","copied_from":1,"tables":[2,3]}`

    for study in [term, annuity] {
      expect rates_of(ann, study) == "lapse 0.5 0.2, mortality 0.1 0.2"
    }

    expect rates_of(ann, outsider) == "lapse 0.1 0.2, mortality 0.1 0.2"
    expect ids_at(ann, "/tables/3/studies") == [term, annuity]
    expect ids_at(ann, "/tables/{lapse}/studies") == [outsider]
    expect ids_at(ann, "/tables/{mortality}/studies") == [term, annuity, outsider]
    expect set_rate(ann, 3, [term, annuity], 0.6).text_at("outcome") == "edited_in_place"
  })
}

test "a set that no study uses keeps the original when its table is copied" {
  with_server(() => {
    ann = add_account("ann", :analyst)
    lapse = add_table(ann)
    (spare, base) = (add_set(ann, [lapse], "spare"), add_set(ann, [lapse]))
    chosen = add_study(ann, [base])
    _ = add_study(ann, [each(base, add_set(ann, [lapse]))])  // So base is copied, or relinked.
    before = ann.get("/sets/{spare}")

    expect set_rate(ann, lapse, [chosen]).text_at("outcome") == "copied"
    expect ann.get("/sets/{spare}").body == before.body
    expect rates_of(ann, add_study(ann, [spare])) == "lapse 0.1 0.2"
  })
}

test "an edit that's refused, or that changes no rate, leaves the library as it was" {
  with_server(() => {
    ann = add_account("ann", :analyst)
    lapse = add_table(ann)
    base = add_set(ann, [lapse])
    (draft, signed) = (add_study(ann, [base]), add_study(ann, [base]))
    stranger = add_study(ann, [add_set(ann, [add_table(ann)])])
    expect sign(add_account("rex", :reviewer), signed).status() == 200
    before = whole_library(ann)

    expect set_rate(ann, lapse, [draft], 0.1).text_at("outcome") == "unchanged"
    expect set_rate(ann, lapse, [draft, signed]).text_at("code") == "signed_off"
    expect set_rate(ann, lapse, [draft, stranger]).text_at("code") == "table_not_used"
    expect set_rate(ann, lapse, [draft, 99]).text_at("code") == "table_not_used"
    expect set_rate(ann, lapse, []).status() == 400
    expect set_rate(ann, lapse, [draft, draft]).status() == 400
    expect set_rate(ann, 99, [draft]).status() == 404
    body = `{"studies":[1],"rates":[{"year":1,"rate":0.5},{"year":3,"rate":0.5}]}`
    expect ann.post("/tables/{lapse}/edits", body).text_at("code") == "unknown_year"
    expect whole_library(ann) == before
  })
}

test "a refusal names the study or the year at fault, wherever the request lists it" {
  with_staff((ann, rex) => {
    lapse = add_table(ann)
    base = add_set(ann, [lapse])

    // Studies 1 to 4 use the table, and 5 doesn't. Study 1 is signed off too, but is never chosen.
    for _ in 1..=4 { _ = add_study(ann, [base]) }
    _ = add_study(ann, [add_set(ann, [add_table(ann)])])
    for study in [1, 3] { expect sign(rex, study).status() == 200 }

    for studies in [[3, 2, 4], [2, 3, 4], [2, 4, 3]] {
      expect refusal_in(set_rate(ann, lapse, studies)) == "409 signed_off: study 3 is signed off"
    }

    for studies in [[5, 2, 4], [2, 5, 4], [2, 4, 5]] {
      expect refusal_in(set_rate(ann, lapse, studies))
        == "409 table_not_used: study 5 doesn't use this table"
    }

    for years in [[7, 1, 2], [1, 7, 2], [1, 2, 7]] {
      changes = years.map(year => YearRate { year, rate: 0.5 })
      expect refusal_in(set_rates(ann, lapse, [2], changes))
        == "422 unknown_year: the table has no year 7"
    }
  })
}

test "a reviewer can't sign for rates that changed after they read them" {
  with_staff((ann, rex) => {
    lapse = add_table(ann)
    base = add_set(ann, [lapse])
    (changed, untouched) = (add_study(ann, [base]), add_study(ann, [base]))
    expect set_rate(ann, lapse, [changed]).status() == 200
    expect sign(rex, changed).text_at("code") == "stale_revision"
    expect sign(rex, changed, revision: 2).status() == 200
    expect sign(rex, untouched).status() == 200
  })
}

// ## Rows that don't come out as planned

// These make the database quietly do something other than what a statement asks, as a mistake in
// the SQL would. Each acts only while its name is in the table `slip`.
const slips: Sql = """
  create table slip (name text);
  create function slip() returns trigger language plpgsql as $$ begin
    if not exists (select 1 from slip where slip.name = tg_name) then return new; end if;
    case tg_name
      when 'copies_old_rates' then new.rates := (select rates from rate_table where id = 1);
      when 'edits_original_too' then update rate_table set rates = new.rates where id = 1;
      when 'relinks_unused_set' then update set_table set table_id = new.id where set_id = 3;
      when 'moves_outsider' then update study_set set set_id = new.id where study_id = 2;
      when 'keeps_old_rates' then new.rates := old.rates;
      else return null;
    end case;
    return new;
  end $$;
  create trigger copies_old_rates before insert on rate_table for each row execute function slip();
  create trigger edits_original_too after insert on rate_table for each row execute function slip();
  create trigger relinks_unused_set after insert on rate_table for each row execute function slip();
  create trigger moves_outsider after insert on assumption_set for each row execute function slip();
  create trigger skips_move before update on study_set for each row execute function slip();
  create trigger skips_relink before update on set_table for each row execute function slip();
  create trigger skips_revision before update on study for each row execute function slip();
  create trigger keeps_old_rates before update on rate_table for each row execute function slip();
  create trigger skips_other_table before insert on set_table for each row when (new.table_id = 2)
    execute function slip()
  """

const slips_in_place: List<Text> = ["keeps_old_rates", "skips_revision"]

const slips_in_a_copy: List<Text> = [
  "copies_old_rates", "edits_original_too", "relinks_unused_set", "moves_outsider",
  "skips_move", "skips_relink", "skips_revision", "skips_other_table",
]

fn set_slip(name: Str) {
  with db.Pool = db.new_pool(), db.Db = test_db.of_scene() {
    _ = db.execute("with earlier as (delete from slip) insert into slip values ({name})")
  }
}

fn expect_rollback(ann: TestClient, table_id: Int, studies: [Int]) {
  since = checkpoint()
  expect set_rate(ann, table_id, studies).status() == 500
  expect since.was_logged("aren't the ones that it planned")
  expect helpers.basis_for(studies, [helpers.times(table_id, 2)]).apply(ann).status() == 500
  expect since.was_logged("a basis change saved aren't the ones that it planned")
}

test "an edit or a basis change whose rows don't come out as planned is rolled back" {
  with_server(inserts: [slips], () => {
    ann = add_account("ann", :analyst)
    (lapse, mortality) = (add_table(ann), add_table(ann, "mortality"))
    (common, ours) = (add_set(ann, [lapse, mortality]), add_set(ann, [lapse]))
    _ = add_set(ann, [lapse], "unused")
    (term, annuity) = (add_study(ann, [common, ours]), add_study(ann, [common]))
    before = whole_library(ann)

    for slip in slips_in_a_copy {
      set_slip(slip)
      expect_rollback(ann, lapse, [term])
    }

    for slip in slips_in_place {
      set_slip(slip)
      expect_rollback(ann, lapse, [term, annuity])
    }

    expect whole_library(ann) == before
    set_slip("none")
    expect set_rate(ann, lapse, [term]).text_at("outcome") == "copied"
  })
}

test "added years whose rows don't come out as planned are rolled back" {
  with_server(inserts: [slips], () => {
    ann = add_account("ann", :analyst)
    (lapse, mortality) = (add_table(ann), add_table(ann, "mortality"))
    (common, ours) = (add_set(ann, [lapse, mortality]), add_set(ann, [lapse]))
    _ = add_set(ann, [lapse], "unused")
    (_, annuity) = (add_study(ann, [common, ours]), add_study(ann, [common]))
    is_copied = each(false, true)
    if is_copied {
      expect sign(add_account("rex", :reviewer), annuity).status() == 200
    }

    (before, since) = (whole_library(ann), checkpoint())

    for slip in if is_copied { slips_in_a_copy } else { slips_in_place } {
      set_slip(slip)
      expect helpers.add_year(ann, lapse, 3, 0.3).status() == 500
    }

    expect since.was_logged("aren't the ones that it planned") and whole_library(ann) == before
    set_slip("none")
    expect helpers.add_year(ann, lapse, 3, 0.3).status() == 200
  })
}

// ## Callers who act at once, and faults

test "when an edit races a sign-off, exactly one of them happens" {
  with_staff((ann, rex) => {
    lapse = add_table(ann)
    base = add_set(ann, [lapse])
    study = add_study(ann, [base])
    if each(false, true) { _ = add_study(ann, [base]) }  // The edit then has to copy.

    statuses = simulate(only: [], () => tasks.map_index(2, i => {
      if i == 0 { set_rate(ann, lapse, [study]).status() } else { sign(rex, study).status() }
    }))

    is_signed = rex.get("/studies/{study}").json_at("signed_at") != "null"
    expect statuses == if is_signed { [409, 200] } else { [200, 409] }
    expect rates_of(rex, study) == if is_signed { "lapse 0.1 0.2" } else { "lapse 0.5 0.2" }
  })
}

test "when each sharer of a table edits it at once, the last one needs no copy" {
  with_server(() => {
    ann = add_account("ann", :analyst)
    lapse = add_table(ann)
    base = add_set(ann, [lapse])
    sharers = List.filled_by(3, _ => add_study(ann, [base]))
    wanted: List<Rate> = [0.3, 0.4, 0.5]

    outcomes = simulate(only: [], () => {
      tasks.map_index(3, i => set_rate(ann, lapse, [sharers[i]], wanted[i]).text_at("outcome"))
    })

    expect outcomes.sorted() == ["copied", "copied", "edited_in_place"]
    expect sharers.map(study => rates_of(ann, study))
      == ["lapse 0.3 0.2", "lapse 0.4 0.2", "lapse 0.5 0.2"]
    expect ids_at(ann, "/tables").size == 3 and ids_at(ann, "/sets").size == 3
  })
}

test "two edits at once to different years of a table are both kept" {
  with_server(() => {
    ann = add_account("ann", :analyst)
    study = add_study(ann, [add_set(ann, [add_table(ann)])])
    bodies = [
      `{"studies":[1],"rates":[{"year":1,"rate":0.7}]}`,
      `{"studies":[1],"rates":[{"year":2,"rate":0.8}]}`,
    ]
    _ = simulate(only: [], () => tasks.map_index(2, i => ann.post("/tables/1/edits", bodies[i])))
    expect rates_of(ann, study) == "lapse 0.7 0.8"
    expect ann.get("/studies/{study}").int_at("revision") == 3
  })
}

test "a study that's built during an edit keeps the rates that it first showed" {
  with_staff((ann, rex) => {
    lapse = add_table(ann)
    base = add_set(ann, [lapse])
    first = add_study(ann, [base])

    (_, (late, shown)) = simulate(
      only: [],
      () => tasks.all(
        () => set_rate(ann, lapse, [first]),
        () => {
          added = add_study(ann, [base])
          (added, rates_of(rex, added))
        },
      ),
    )
    expect sign(rex, late).status() == 200
    expect rates_of(rex, late) == shown and rates_of(rex, first) == "lapse 0.5 0.2"
  })
}

test "whatever fails, an edit that's sent again with its key is made once, and whole" {
  with_server(() => {
    ann = add_account("ann", :analyst)
    lapse = add_table(ann)
    base = add_set(ann, [lapse])
    (draft, signed) = (add_study(ann, [base]), add_study(ann, [base]))
    expect sign(add_account("rex", :reviewer), signed).status() == 200

    retrying = ann.with_header("idempotency-key", "one edit")
    _ = simulate(() => set_rate(retrying, lapse, [draft]))
    expect set_rate(retrying, lapse, [draft]).text_at("outcome") == "copied"

    kill()
    start([])
    expect rates_of(ann, draft) == "lapse 0.5 0.2" and rates_of(ann, signed) == "lapse 0.1 0.2"
    expect ids_at(ann, "/tables").size == 2 and ids_at(ann, "/sets").size == 2
    expect ann.get("/studies/{draft}").int_at("revision") == 2
  })
}
