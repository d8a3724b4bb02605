#!/usr/bin/env python3
"""Has reviewers read full pages of the longest tables from the built server, over and over."""
import json
import os
import threading
import time
from concurrent.futures import ThreadPoolExecutor
from contextlib import contextmanager

from served import add, call, fetch, flat_rates, running_server

READS = int(os.environ.get("READS", 64))  # slow/large_cases.sh sets this, and RATES.


def add_full_set(ann, rate):
    """Returns a set of 100 tables that each have 1,000 rates, and those tables as they're shown."""
    body = {"name": "é" * 200, "rates": flat_rates(rate)}
    tables = [{"id": add(ann, "/tables", **body), "copied_from": None, **body} for _ in range(100)]
    return add(ann, "/sets", tables=[table["id"] for table in tables]), tables


def expect_every_read(rex, path, page):
    """Parsing each reply would slow the readers, and so spare the server."""
    first = fetch(rex, path)
    assert json.loads(first) == page
    for readers in [1, 8, 32]:
        with ThreadPoolExecutor(readers) as pool:
            assert all(pool.map(lambda _: fetch(rex, path) == first, range(READS)))


@contextmanager
def eight_reading(rex, path):
    """Yields the different replies that they get, from before the block until after it."""
    replies, started, done = set(), threading.Semaphore(0), threading.Event()

    def read():
        try:
            replies.add(fetch(rex, path))
        finally:
            started.release()
        while not done.is_set():
            replies.add(fetch(rex, path))
        replies.add(fetch(rex, path))

    with ThreadPoolExecutor(8) as pool:
        readers = [pool.submit(read) for _ in range(8)]
        try:
            for _ in readers:
                started.acquire()
            yield replies
        finally:
            done.set()
        for reader in readers:
            reader.result()


def one_full_page(ann, rex, rate):
    full, tables = add_full_set(ann, rate)
    study = add(ann, "/studies", sets=[full])
    path = f"/studies/{study}/rates"
    expect_every_read(rex, path, {"revision": 1, "items": tables})
    expect_every_read(rex, "/tables", {"items": tables})

    first_ten = call(rex, f"{path}?limit=10")
    assert first_ten["items"] == tables[:10] and first_ten["next"]
    call(rex, f"{path}?limit=101", status=400)
    return study, tables


def sign_off_beside_readers(ann, rex, being_read):
    own = add(ann, "/sets", tables=[add(ann, "/tables", rates=flat_rates(0.05, 1))])
    study = add(ann, "/studies", sets=[own])
    with eight_reading(rex, f"/studies/{being_read}/rates"):
        for action, body in [("rates", None), ("sign-off", {"revision": 1})]:
            began = time.monotonic()
            call(rex, f"/studies/{study}/{action}", body)
            assert time.monotonic() - began < 5


def basis_change_beside_readers(ann, rex, study, tables, factor, product):
    changes = [{"table": table["id"], "multiply_by": factor} for table in tables]
    with eight_reading(rex, f"/studies/{study}/rates") as replies:
        call(ann, "/basis-changes", {"studies": [study], "changes": changes})
    assert sorted(map(json.loads, replies), key=lambda page: page["revision"]) == [
        {"revision": 1, "items": tables},
        {"revision": 2, "items": [{**table, "rates": flat_rates(product)} for table in tables]},
    ]


def two_full_pages(ann, rex):
    (one, early), (other, late) = add_full_set(ann, 0.05), add_full_set(ann, 0.05)
    study = add(ann, "/studies", sets=[one, other])
    for _ in range(20):
        first = call(rex, f"/studies/{study}/rates")
        second = call(rex, f"/studies/{study}/rates?after={first.pop('next')}")
        assert [first, second] == [{"revision": 1, "items": early}, {"revision": 1, "items": late}]
    call(rex, f"/studies/{study}/sign-off", {"revision": 1})


# The widest rate can't be multiplied by 1.1, so it's turned round instead.
RATE, FACTOR, PRODUCT = {
    "usual": (0.05, 1.1, 0.055),
    "widest": (-999999.999999999, -1, 999999.999999999),
}[os.environ.get("RATES", "usual")]

with running_server() as (analyst, reviewer):
    draft, its_tables = one_full_page(analyst, reviewer, RATE)
    sign_off_beside_readers(analyst, reviewer, draft)
    basis_change_beside_readers(analyst, reviewer, draft, its_tables, FACTOR, PRODUCT)
    two_full_pages(analyst, reviewer)
