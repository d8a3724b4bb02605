#!/usr/bin/env python3
"""Runs the built server on its largest records, a widely shared table, and many edits at once."""
from concurrent.futures import ThreadPoolExecutor

from served import STUDIES, add, all_pages, call, colleagues_at_work, flat_rates, running_server


def largest_library(ann, rex):
    """Each study has 100 sets, which each have the same 100 tables of 1,000 rates."""
    original = flat_rates(-999999.999999999)
    tables = [add(ann, "/tables", rates=original) for _ in range(100)]
    sets = [add(ann, "/sets", tables=tables) for _ in range(100)]
    signed, *drafts = [add(ann, "/studies", sets=sets) for _ in range(STUDIES)]
    call(ann, "/tables", {"name": "over", "rates": flat_rates(0, 1001)}, 400)
    call(ann, "/sets", {"name": "over", "tables": tables + [0]}, 400)
    call(ann, "/studies", {"name": "over", "sets": sets + [0]}, 400)
    call(rex, f"/studies/{signed}/sign-off", {"revision": 1})

    with colleagues_at_work(ann, rex) as theirs:
        body = {"studies": drafts, "rates": flat_rates(0.5)}
        split = call(ann, f"/tables/{tables[0]}/edits", body)
    assert split["outcome"] == "copied" and len(split["copied_sets"]) == 100
    copy = split["table"]
    again = call(ann, f"/tables/{copy}/edits", {"studies": drafts, "rates": flat_rates(0.25)})
    assert again["outcome"] == "edited_in_place"

    def yielded(study):
        return [table["rates"] for table in all_pages(rex, f"/studies/{study}/rates")]

    assert yielded(signed) == [original] * 100
    assert yielded(drafts[-1]) == [original] * 99 + [flat_rates(0.25)]
    assert [study["id"] for study in all_pages(rex, f"/tables/{copy}/studies")] == drafts
    for path, count in [("/tables", 102), ("/sets", 201), ("/studies", STUDIES + len(theirs))]:
        assert len(list(all_pages(rex, path))) == count


def more_than_a_page(ann, rex):
    """A table is in 250 sets, each with its own study, and the last study has 151 tables."""
    table, *others = [add(ann, "/tables", rates=flat_rates(0, 3)) for _ in range(151)]
    sets = [add(ann, "/sets", tables=[table]) for _ in range(250)]
    extras = [add(ann, "/sets", tables=half) for half in (others[:75], others[75:])]
    chosen = [add(ann, "/studies", sets=[own]) for own in sets[:-1]]
    outsider = add(ann, "/studies", sets=[sets[-1], *extras])

    body = {"studies": chosen, "rates": [{"year": 2, "rate": 0.5}]}
    split = call(ann, f"/tables/{table}/edits", body)
    assert split["relinked_sets"] == sets[:-1] and split["copied_sets"] == []
    assert [study["id"] for study in all_pages(rex, f"/tables/{split['table']}/studies")] == chosen
    yielded = [(item["id"], item["rates"]) for item in all_pages(rex, f"/studies/{outsider}/rates")]
    assert yielded == [(kept, flat_rates(0, 3)) for kept in [table, *others]]


def edits_at_once(ann, rex):
    """Twelve studies each leave one table at once, so all but the last need a copy."""
    table = add(ann, "/tables", rates=flat_rates(0, 1))
    base = add(ann, "/sets", tables=[table])
    studies = [add(ann, "/studies", sets=[base]) for _ in range(12)]

    def leave(study):
        body = {"studies": [study], "rates": flat_rates(study, 1)}
        return call(ann, f"/tables/{table}/edits", body)["outcome"]

    with ThreadPoolExecutor(len(studies)) as pool:
        assert sorted(pool.map(leave, studies)) == ["copied"] * 11 + ["edited_in_place"]
    for study in studies:
        [only] = all_pages(rex, f"/studies/{study}/rates")
        assert only["rates"] == flat_rates(study, 1)


with running_server() as (analyst, reviewer):
    largest_library(analyst, reviewer)
    more_than_a_page(analyst, reviewer)
    edits_at_once(analyst, reviewer)
