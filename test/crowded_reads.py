#!/usr/bin/env python3
"""Has the built server give pages from a library that's crowded with other studies and sets."""
import os
from concurrent.futures import ThreadPoolExecutor

from served import add, add_drafts, call, flat_rates, running_server, sql

CROWD = int(os.environ.get("CROWD", 2500))  # slow/large_cases.sh sets this.
TABLES = ["rate_table", "assumption_set", "set_table", "study", "study_set"]


def crowded_library(ann):
    """Returns the ids that each path should give."""
    for table in TABLES:  # So Postgres has no statistics, as when the library has just grown.
        sql(f"alter table {table} set (autovacuum_enabled = false)")
    *common, rare, unused = [add(ann, "/tables", rates=flat_rates(0, 1)) for _ in range(102)]
    add_drafts(CROWD, [add(ann, "/sets", tables=common) for _ in range(100)])
    add_drafts(CROWD, [], own_tables=common)
    study = add(ann, "/studies", sets=[add(ann, "/sets", tables=[rare])])
    sql("""insert into rate_table (name, rates)
           select name, rates from rate_table, generate_series(1, 100)""")
    return {
        f"/tables/{rare}/studies": [study],
        f"/tables/{unused}/studies": [],
        f"/studies/{study}/rates": [rare],
    }


def expect_page(rex, path, ids):
    assert [item["id"] for item in call(rex, path)["items"]] == ids, path


with running_server() as (analyst, reviewer):
    for path, ids in crowded_library(analyst).items():
        with ThreadPoolExecutor(32) as pool:
            list(pool.map(lambda _: expect_page(reviewer, path, ids), range(32)))
