#!/usr/bin/env python3
"""Runs the built server on basis changes that reach as many tables as they may."""
from served import STUDIES, add, all_pages, call, colleagues_at_work, flat_rates, running_server


def halving(studies, tables):
    changes = [{"table": table, "multiply_by": 0.5, "with_copies": True} for table in tables]
    return {"studies": studies, "changes": changes}


def largest_basis(ann, rex):
    """100 changes reach 200 tables of 1,000 rates, and every rate changes."""
    tables = [add(ann, "/tables", rates=flat_rates(-999999.999999996)) for _ in range(100)]
    base = add(ann, "/sets", tables=tables)
    signed, *drafts = [add(ann, "/studies", sets=[base]) for _ in range(STUDIES)]
    call(rex, f"/studies/{signed}/sign-off", {"revision": 1})
    call(ann, "/basis-changes", halving(drafts[::2], tables))

    body = halving(drafts[1:], tables)
    body["check"] = call(ann, "/basis-changes/preview", body)["check"]
    with colleagues_at_work(ann, rex):
        reply = call(ann, "/basis-changes", body, key="largest")
    outcomes = [(entry["outcome"], len(entry["rates"])) for entry in reply["tables"]]
    assert outcomes == [("copied", 1000)] * 200 and len(reply["copied_sets"]) == 2
    assert call(ann, "/basis-changes", body, key="largest") == reply

    expected = [-999999.999999996, -499999.999999998, -499999.999999998, -249999.999999999]
    for study, rate in zip([signed, *drafts], expected):
        yielded = [table["rates"] for table in all_pages(rex, f"/studies/{study}/rates")]
        assert yielded == [flat_rates(rate)] * 100


def chain_of_copies(ann):
    """Each of 250 studies has its own table, which is a copy of the one before."""
    tables = [add(ann, "/tables", rates=flat_rates(0, 1))]
    base = add(ann, "/sets", tables=tables)
    studies = [add(ann, "/studies", sets=[base]) for _ in range(250)]
    for at in range(1, len(studies)):
        body = {"studies": studies[at:], "rates": flat_rates(at, 1)}
        tables.append(call(ann, f"/tables/{tables[-1]}/edits", body)["table"])

    for path in ["/basis-changes/preview", "/basis-changes"]:
        for chosen in [studies, studies[:201], studies[-201:]]:
            assert call(ann, path, halving(chosen, tables[:1]), 422)["code"] == "too_many_tables"
        reply = call(ann, path, halving(studies[-200:], tables[:1]))
        assert [entry["table"] for entry in reply["tables"]] == tables[-200:]


with running_server() as (analyst, reviewer):
    largest_basis(analyst, reviewer)
    chain_of_copies(analyst)
