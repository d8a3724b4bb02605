#!/usr/bin/env python3
"""Has the built server replace a token while 200 writes wait behind a long edit."""
import os
import subprocess
import time
from concurrent.futures import ThreadPoolExecutor
from contextlib import contextmanager

from served import ADMIN, add, add_account, call, flat_rates, running_server, sql


def wait_for(question):
    deadline = time.monotonic() + 30
    while not sql(question):
        assert time.monotonic() < deadline, question
        time.sleep(0.05)


@contextmanager
def edits_stalled():
    """Meanwhile, an edit that has the turn to write can't raise a revision."""
    psql = ["psql", os.environ["DATABASE_URL"], "-q"]
    with subprocess.Popen(psql, stdin=subprocess.PIPE, text=True) as holder:
        print("begin; lock table study in share mode;", file=holder.stdin, flush=True)
        wait_for("select 1 from pg_locks where relation = 'study'::regclass and mode = 'ShareLock'")
        yield


def replace_during_edit(ann, is_the_senders):
    admin = add_account("admin")
    leaked_id = add(ADMIN, "/accounts", role="analyst")
    leaked = call(ADMIN, f"/accounts/{leaked_id}/token", {}, 201)["token"]
    sender, status = (leaked, 401) if is_the_senders else (add_account("analyst"), 201)
    table = add(ann, "/tables", rates=flat_rates(0, 1))
    study = add(ann, "/studies", sets=[add(ann, "/sets", tables=[table])])

    with ThreadPoolExecutor(202) as pool:
        with edits_stalled():
            body = {"studies": [study], "rates": flat_rates(1, 1)}
            edit = pool.submit(call, ann, f"/tables/{table}/edits", body)
            wait_for("select 1 from pg_locks where relation = 'study'::regclass and not granted")
            body = {"name": "waiting", "rates": flat_rates(0, 1)}
            waiting = [pool.submit(call, sender, "/tables", body, status) for _ in range(200)]
            time.sleep(3)
            pool.submit(call, admin, f"/accounts/{leaked_id}/token", {}, 201).result(timeout=2)
            assert not any(write.done() for write in [edit, *waiting])
        for write in [edit, *waiting]:
            write.result()
    assert sql(f"select count(*) from rate_table where id > {table}") == [0 if is_the_senders else 200]


with running_server() as (analyst, _):
    replace_during_edit(analyst, is_the_senders=True)
    replace_during_edit(analyst, is_the_senders=False)
