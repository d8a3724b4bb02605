// Writes take turns, so each gets through however slow it is, and reads don't wait for them.
import tasks
import server/scenarios { set_peer }
import ./helpers {
  add_set, add_study, add_table, basis_for, rates_of, set_rate, sign, times, with_separate_studies,
  with_staff,
}
import ./posts { LibraryWrite, Post, library_writes }

with scenarios

test "a slow edit is made, though others keep building and signing studies" {
  with_staff((ann, rex) => {
    lapse = add_table(ann)
    base = add_set(ann, [lapse])
    (chosen, _) = (add_study(ann, [base]), add_study(ann, [base]))
    unrelated = add_set(ann, [add_table(ann, "mortality")])

    set_peer("sql", :slow(300ms))  // So the edit takes some seconds, as a large one does.
    (edited, _) = tasks.all(
      () => set_rate(ann.with_timeout(10m), lapse, [chosen]),
      () => {
        for _ in 0..40 {
          expect sign(rex, add_study(ann, [unrelated])).status() == 200
        }
      },
    )
    expect edited.status() == 200
    expect rates_of(rex, chosen) == "lapse 0.5 0.2"
  })
}

test "no stream of other writes keeps a slow edit from being made" (
  writes: [LibraryWrite; 30],
  is_copied: Bool,
) {
  with_separate_studies(writes.size + 1, (ann, rex) => {
    if is_copied { _ = add_study(ann, [1]) }

    set_peer("sql", :slow(300ms))
    _ = tasks.all(
      () => Post.small_edit.run(ann, rex, 1),
      () => {
        for i, write in writes { write.run(ann, rex, i + 2) }
      },
    )
  })
}

test "with more slow writes than connections, each is made, and reads don't wait for them" {
  with_separate_studies(40, (ann, rex) => {
    set_peer("sql", :slow(500ms))  // Together they take a minute or two.
    _ = tasks.all(
      () => tasks.map_index(40, i => library_writes[i % library_writes.size].run(ann, rex, i + 1)),
      () => {
        _ = tasks.sleep(10s)
        for path in ["/studies/1", "/studies/1/rates", "/tables/1/studies"] {
          expect rex.with_timeout(5s).get(path).status() == 200
        }

        expect basis_for([1], [times(1, 2)]).preview(ann.with_timeout(5s)).status() == 200
      },
    )
  })
}

test "a client that sends its body slowly doesn't hold up other writes" {
  with_separate_studies(2, (ann, rex) => {
    _ = tasks.all(
      () => Post.small_edit.run(ann.with_slow_body(40s), rex, 1),
      () => {
        _ = tasks.sleep(5s)
        expect sign(rex.with_timeout(1s), 2).status() == 200
      },
    )
  })
}
