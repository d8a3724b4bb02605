#!/usr/bin/env python3
"""Runs the built server on basis changes that take nearly all the memory that a preview may."""
import os

from served import add, add_drafts, call, flat_rates, running_server, sql


def preview_and_change(ann, studies, tables):
    changes = [{"table": table, "multiply_by": 1.1, "with_copies": True} for table in tables]
    body = {"studies": studies, "changes": changes}
    body["check"] = call(ann, "/basis-changes/preview", body)["check"]
    call(ann, "/basis-changes", body, key=body["check"])
    revised = sql(f"select id from study where id >= {studies[0]} and revision = 2 order by id")
    assert revised == studies


def many_drafts(ann):
    """60,000 drafts use 100 tables through one set, and a copy of each through another."""
    tables = [add(ann, "/tables", rates=flat_rates(0.05, 10)) for _ in range(100)]
    base = add(ann, "/sets", tables=tables)
    _, leaver = [add(ann, "/studies", sets=[base]) for _ in range(2)]
    changes = [{"table": table, "multiply_by": 2} for table in tables]
    [copy] = call(ann, "/basis-changes", {"studies": [leaver], "changes": changes})["copied_sets"]
    preview_and_change(ann, add_drafts(60_000, [base, copy["id"]]), tables)


def one_of_many(ann, sets, drafts):
    """The reply is small, but the change reads every draft's links, and then reads them back."""
    table = add(ann, "/tables", rates=flat_rates(0.05, 10))
    studies = add_drafts(drafts, [add(ann, "/sets", tables=[table]) for _ in range(sets)])
    preview_and_change(ann, studies[:1], [table])


with running_server() as (analyst, _):
    if "SETS" in os.environ:  # As in slow/large_cases.sh.
        one_of_many(analyst, int(os.environ["SETS"]), int(os.environ["DRAFTS"]))
    else:
        many_drafts(analyst)
