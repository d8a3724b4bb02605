#!/usr/bin/env python3
"""Runs the built server on a stream of edits to a study that's being read."""
import threading
from concurrent.futures import ThreadPoolExecutor

from served import add, call, flat_rates, running_server


def reads_during_edits(ann, rex):
    """Each edit sets a rate to the revision that it makes, while four reviewers keep reading."""
    table = add(ann, "/tables", rates=flat_rates(1, 1))
    study = add(ann, "/studies", sets=[add(ann, "/sets", tables=[table])])
    done = threading.Event()

    def read():
        while not done.is_set():
            page = call(rex, f"/studies/{study}/rates")
            assert [item["rates"] for item in page["items"]] == [flat_rates(page["revision"], 1)]

    with ThreadPoolExecutor(4) as pool:
        readers = [pool.submit(read) for _ in range(4)]
        try:
            for revision in range(2, 201):
                body = {"studies": [study], "rates": flat_rates(revision, 1)}
                call(ann, f"/tables/{table}/edits", body)
        finally:
            done.set()
        for reader in readers:
            reader.result()


with running_server() as (analyst, reviewer):
    reads_during_edits(analyst, reviewer)
