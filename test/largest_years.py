#!/usr/bin/env python3
"""Runs the built server on the most years that a widely shared table can gain."""
from concurrent.futures import ThreadPoolExecutor

from served import STUDIES, add, all_pages, call, colleagues_at_work, flat_rates, running_server


def fill_shared_tables(ann, rex):
    """Each study has 100 sets of two tables, which each gain 999 years: in place, and in a copy."""
    full = flat_rates(-999999.999999999)
    first, second = [add(ann, "/tables", rates=[full[500]]) for _ in range(2)]
    sets = [add(ann, "/sets", tables=[first, second]) for _ in range(100)]
    signed, *drafts = [add(ann, "/studies", sets=sets) for _ in range(STUDIES)]
    body = {"rates": [entry for entry in reversed(full) if entry != full[500]]}

    filled = call(ann, f"/tables/{first}/years", body)
    assert filled["id"] == first and filled["rates"] == full
    call(rex, f"/studies/{signed}/sign-off", {"revision": 2})
    at_signing = call(rex, f"/studies/{signed}/rates")

    with colleagues_at_work(ann, rex):
        copy = call(ann, f"/tables/{second}/years", body, key="largest")
    assert copy["copied_from"] == second and copy["rates"] == full
    assert call(ann, f"/tables/{second}/years", body, key="largest") == copy
    assert call(rex, f"/studies/{signed}/rates") == at_signing
    sharers = all_pages(rex, f"/tables/{copy['id']}/studies")
    assert {study["id"]: study["revision"] for study in sharers} == dict.fromkeys(drafts, 3)


def years_at_once(ann, rex):
    """Forty requests each add one year to a table, twelve at a time."""
    first, *others = flat_rates(0.03, 41)
    table = add(ann, "/tables", rates=[first])
    study = add(ann, "/studies", sets=[add(ann, "/sets", tables=[table])])
    with ThreadPoolExecutor(12) as pool:
        list(pool.map(lambda new: call(ann, f"/tables/{table}/years", {"rates": [new]}), others))
    page = call(rex, f"/studies/{study}/rates")
    assert page["revision"] == 41 and page["items"][0]["rates"] == [first, *others]


with running_server() as (analyst, reviewer):
    fill_shared_tables(analyst, reviewer)
    years_at_once(analyst, reviewer)
