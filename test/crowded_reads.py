#!/usr/bin/env python3
"""Has the built server give pages from a library that's crowded with other studies and sets."""
import os
import time
from concurrent.futures import ThreadPoolExecutor

from served import add, add_drafts, call, flat_rates, running_server, sql

CROWD = int(os.environ.get("CROWD", 2500))  # slow/large_cases.sh sets this.
TABLES = ["rate_table", "assumption_set", "set_table", "study", "study_set"]
READERS = 32

# A page may show 10,000 links, and have to look through a few times as many. The crowd has 500,000.
MAX_ROWS = 100_000


def crowded_library(ann):
    """Returns the ids that each path should give."""
    for table in TABLES:  # So Postgres has no statistics, as when the library has just grown.
        sql(f"alter table {table} set (autovacuum_enabled = false)")
    tables = [add(ann, "/tables", rates=flat_rates(0, 1)) for _ in range(103)]
    *common, late, rare, unused = tables
    sets = [add(ann, "/sets", tables=common) for _ in range(100)]
    crowd = add_drafts(CROWD, sets)
    add_drafts(CROWD, [], own_tables=common)
    latecomers = add_drafts(2000, [], own_tables=[late])
    study = add(ann, "/studies", sets=[add(ann, "/sets", tables=[rare])])
    sql("""insert into rate_table (name, rates)
           select name, rates from rate_table, generate_series(1, 100)""")
    return {
        "/tables": tables[:100],
        "/sets": sets,
        "/studies": crowd[:100],
        f"/tables/{rare}": [rare],
        f"/sets/{sets[0]}": sets[:1],
        f"/studies/{study}": [study],
        f"/tables/{common[0]}/studies": crowd[:100],
        f"/tables/{late}/studies": latecomers[:100],
        f"/tables/{rare}/studies": [study],
        f"/tables/{unused}/studies": [],
        f"/studies/{crowd[0]}/rates": common,
        f"/studies/{study}/rates": [rare],
    }


def rows_read():
    """Postgres has counted all that a connection read once it has ended."""
    others = """select pid from pg_stat_activity where datname = current_database()
                and backend_type = 'client backend' and pid <> pg_backend_pid()"""
    while sql(others):
        time.sleep(0.05)
    return sum(sql("""select seq_tup_read from pg_stat_user_tables
                      union all select idx_scan + idx_tup_read from pg_stat_user_indexes"""))


def expect_page(rex, path, ids):
    reply = call(rex, path)
    assert [item["id"] for item in reply.get("items", [reply])] == ids, path


def rows_for_each_read(path, ids):
    before = rows_read()
    with running_server() as (_, rex), ThreadPoolExecutor(READERS) as pool:
        list(pool.map(lambda _: expect_page(rex, path, ids), range(READERS)))
    return (rows_read() - before) // READERS


def expect_little_work(pages):
    """Unlike its time, the rows that a read takes are the same on every machine."""
    work = {path: rows_for_each_read(path, ids) for path, ids in pages.items()}
    print(work)
    assert all(0 < rows <= MAX_ROWS for rows in work.values()), work


with running_server() as (analyst, _):
    expected = crowded_library(analyst)
expect_little_work(expected)
sql(f"analyze {', '.join(TABLES)}")
expect_little_work(expected)
