#!/usr/bin/env python3
"""Times the built server as it relinks each study's own set, beside widely shared sets."""
import os
import time

from served import add, add_drafts, all_pages, call, flat_rates, running_server, sql

# slow/large_cases.sh sets these.
OWNERS = int(os.environ.get("OWNERS", 10_000))
COMMON_SETS = int(os.environ.get("COMMON_SETS", 30))
OTHER_STUDIES = int(os.environ.get("OTHER_STUDIES", 0))
MAX_SECONDS = int(os.environ.get("MAX_SECONDS", 10))


def relinking(ann, rex):
    """Each study has three tables in a set of its own, and the first is signed off."""
    original = flat_rates(0.05, 40)

    def add_sets(count):
        return [add(ann, "/sets", tables=[add(ann, "/tables", rates=original)]) for _ in range(count)]

    def timed(path, body):
        began = time.monotonic()
        reply = call(ann, path, body)
        assert time.monotonic() - began < MAX_SECONDS, f"{path} was slow"
        return reply

    def yielded(study):
        return {table["id"]: table["rates"] for table in all_pages(rex, f"/studies/{study}/rates")}

    lapse, interest, expense = [add(ann, "/tables", rates=original) for _ in range(3)]
    add_drafts(OTHER_STUDIES, add_sets(100))
    signed, *drafts = add_drafts(OWNERS, add_sets(COMMON_SETS), [lapse, interest, expense])
    sql("analyze rate_table, assumption_set, set_table, study, study_set")  # As it would if idle.
    call(rex, f"/studies/{signed}/sign-off", {"revision": 1})
    at_signing = yielded(signed)

    year_41, year_1 = {"year": 41, "rate": 0.7}, {"year": 1, "rate": 0.7}
    longer = timed(f"/tables/{lapse}/years", {"rates": [year_41]})
    edited = timed(f"/tables/{interest}/edits", {"studies": drafts, "rates": [year_1]})
    raising = {"studies": drafts, "changes": [{"table": expense, "multiply_by": 1.1}]}
    raised = timed("/basis-changes", raising)

    assert len(edited["relinked_sets"]) == len(drafts)
    assert raised["relinked_sets"] == edited["relinked_sets"]
    copies = {
        longer["id"]: original + [year_41],
        edited["table"]: [original[0], year_1, *original[2:]],
        raised["tables"][0]["result"]: flat_rates(0.055, 40),
    }
    originals = sql("select copied_from from rate_table where copied_from > 0 order by id")
    assert originals == [lapse, interest, expense]
    assert sql("select id from assumption_set where copied_from > 0") == []
    for copy in copies:
        assert sql(f"select count(*) from set_table where table_id = {copy}") == [len(drafts)]
    assert sql("select id from study where revision = 4 order by id") == drafts
    assert yielded(drafts[-1]).items() >= copies.items()
    assert yielded(signed) == at_signing and call(rex, f"/studies/{signed}")["revision"] == 1


with running_server() as (analyst, reviewer):
    relinking(analyst, reviewer)
