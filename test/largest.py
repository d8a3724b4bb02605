#!/usr/bin/env python3
"""Runs the built server on its largest records, a widely shared table, and many edits at once."""
import json
import os
import subprocess
import threading
import time
import urllib.error
import urllib.request
from concurrent.futures import ThreadPoolExecutor
from contextlib import contextmanager

ADMIN = "the admin's token for this script"
STUDIES = int(os.environ.get("STUDIES", 1000))


def call(token, path, body=None, status=200):
    request = urllib.request.Request(
        os.environ["URL"] + path,
        data=None if body is None else json.dumps(body, indent=2).encode(),
        headers={"authorization": f"Bearer {token}", "content-type": "application/json"},
    )
    began = time.monotonic()
    try:
        reply = urllib.request.urlopen(request, timeout=150)
    except urllib.error.HTTPError as refusal:
        reply = refusal
    with reply:
        text = reply.read()
    if (seconds := time.monotonic() - began) > 0.5:
        print(f"{path} took {seconds:.1f} s", flush=True)
    assert reply.status == status, (path, reply.status, text[:300])
    return json.loads(text)


def wait_until_up():
    for _ in range(300):
        try:
            return urllib.request.urlopen(os.environ["URL"] + "/healthz", timeout=5).close()
        except OSError:
            time.sleep(0.1)
    raise AssertionError("the server didn't start")


def add(token, path, **fields):
    return call(token, path, {"name": "é" * 200, **fields}, 201)["id"]


def add_account(role):
    return call(ADMIN, f"/accounts/{add(ADMIN, '/accounts', role=role)}/token", {}, 201)["token"]


def all_pages(token, path):
    page = call(token, path)
    yield from page["items"]
    while page.get("next"):
        page = call(token, f"{path}?after={page['next']}")
        yield from page["items"]


def flat_rates(rate, years=1000):
    return [{"year": year, "rate": rate} for year in range(years)]


@contextmanager
def colleagues_at_work(ann, rex):
    """Meanwhile, others keep building and signing off studies that share nothing with the rest."""
    own = add(ann, "/sets", tables=[add(ann, "/tables", rates=flat_rates(0, 1))])
    studies, done = [], threading.Event()

    def work():
        while not done.wait(0.2):
            studies.append(add(ann, "/studies", sets=[own]))
            call(rex, f"/studies/{studies[-1]}/sign-off", {"revision": 1})

    with ThreadPoolExecutor(1) as pool:
        working = pool.submit(work)
        try:
            yield studies
        finally:
            done.set()
        working.result()


def largest_library(ann, rex):
    """Each study has 100 sets, which each have the same 100 tables of 1,000 rates."""
    original = flat_rates(-999999.999999999)
    tables = [add(ann, "/tables", rates=original) for _ in range(100)]
    sets = [add(ann, "/sets", tables=tables) for _ in range(100)]
    signed, *drafts = [add(ann, "/studies", sets=sets) for _ in range(STUDIES)]
    call(ann, "/tables", {"name": "over", "rates": flat_rates(0, 1001)}, 400)
    call(ann, "/sets", {"name": "over", "tables": tables + [0]}, 400)
    call(ann, "/studies", {"name": "over", "sets": sets + [0]}, 400)
    call(rex, f"/studies/{signed}/sign-off", {"revision": 1})

    with colleagues_at_work(ann, rex) as theirs:
        body = {"studies": drafts, "rates": flat_rates(0.5)}
        split = call(ann, f"/tables/{tables[0]}/edits", body)
    assert split["outcome"] == "copied" and len(split["copied_sets"]) == 100
    copy = split["table"]
    again = call(ann, f"/tables/{copy}/edits", {"studies": drafts, "rates": flat_rates(0.25)})
    assert again["outcome"] == "edited_in_place"

    def yielded(study):
        return [table["rates"] for table in all_pages(rex, f"/studies/{study}/rates")]

    assert yielded(signed) == [original] * 100
    assert yielded(drafts[-1]) == [original] * 99 + [flat_rates(0.25)]
    assert [study["id"] for study in all_pages(rex, f"/tables/{copy}/studies")] == drafts
    for path, count in [("/tables", 102), ("/sets", 201), ("/studies", STUDIES + len(theirs))]:
        assert len(list(all_pages(rex, path))) == count


def more_than_a_page(ann, rex):
    """A table is in 250 sets, each with its own study, and the last study has 151 tables."""
    table, *others = [add(ann, "/tables", rates=flat_rates(0, 3)) for _ in range(151)]
    sets = [add(ann, "/sets", tables=[table]) for _ in range(250)]
    extras = [add(ann, "/sets", tables=half) for half in (others[:75], others[75:])]
    chosen = [add(ann, "/studies", sets=[own]) for own in sets[:-1]]
    outsider = add(ann, "/studies", sets=[sets[-1], *extras])

    body = {"studies": chosen, "rates": [{"year": 2, "rate": 0.5}]}
    split = call(ann, f"/tables/{table}/edits", body)
    assert split["relinked_sets"] == sets[:-1] and split["copied_sets"] == []
    assert [study["id"] for study in all_pages(rex, f"/tables/{split['table']}/studies")] == chosen
    yielded = [(item["id"], item["rates"]) for item in all_pages(rex, f"/studies/{outsider}/rates")]
    assert yielded == [(kept, flat_rates(0, 3)) for kept in [table, *others]]


def edits_at_once(ann, rex):
    """Twelve studies each leave one table at once, so all but the last need a copy."""
    table = add(ann, "/tables", rates=flat_rates(0, 1))
    base = add(ann, "/sets", tables=[table])
    studies = [add(ann, "/studies", sets=[base]) for _ in range(12)]

    def leave(study):
        body = {"studies": [study], "rates": flat_rates(study, 1)}
        return call(ann, f"/tables/{table}/edits", body)["outcome"]

    with ThreadPoolExecutor(len(studies)) as pool:
        assert sorted(pool.map(leave, studies)) == ["copied"] * 11 + ["edited_in_place"]
    for study in studies:
        [only] = all_pages(rex, f"/studies/{study}/rates")
        assert only["rates"] == flat_rates(study, 1)


def reads_during_edits(ann, rex):
    """Each edit sets a rate to the revision that it makes, while four reviewers keep reading."""
    table = add(ann, "/tables", rates=flat_rates(1, 1))
    study = add(ann, "/studies", sets=[add(ann, "/sets", tables=[table])])
    done = threading.Event()

    def read():
        while not done.is_set():
            page = call(rex, f"/studies/{study}/rates")
            assert [item["rates"] for item in page["items"]] == [flat_rates(page["revision"], 1)]

    with ThreadPoolExecutor(4) as pool:
        readers = [pool.submit(read) for _ in range(4)]
        try:
            for revision in range(2, 201):
                body = {"studies": [study], "rates": flat_rates(revision, 1)}
                call(ann, f"/tables/{table}/edits", body)
        finally:
            done.set()
        for reader in readers:
            reader.result()


with open("server.log", "w") as log:
    settings = {**os.environ, "ADMIN_TOKEN": ADMIN}
    server = subprocess.Popen([os.environ["PROGRAM"]], env=settings, stderr=log)
try:
    wait_until_up()
    analyst, reviewer = add_account("analyst"), add_account("reviewer")
    largest_library(analyst, reviewer)
    more_than_a_page(analyst, reviewer)
    edits_at_once(analyst, reviewer)
    reads_during_edits(analyst, reviewer)
finally:
    server.terminate()
    server.wait()
    with open("server.log") as log:
        print("".join(line for line in log if "audit:" not in line))
