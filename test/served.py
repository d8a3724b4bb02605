"""What the scripts share: starting the built server, and calling it."""
import json
import os
import subprocess
import threading
import time
import urllib.error
import urllib.request
from concurrent.futures import ThreadPoolExecutor
from contextlib import contextmanager

ADMIN = "the admin's token for this script"
STUDIES = int(os.environ.get("STUDIES", 1000))


def call(token, path, body=None, status=200, key=None):
    return json.loads(fetch(token, path, body, status, key))


def fetch(token, path, body=None, status=200, key=None):
    request = urllib.request.Request(
        os.environ["URL"] + path,
        data=None if body is None else json.dumps(body, indent=2).encode(),
        headers={"authorization": f"Bearer {token}", "content-type": "application/json"},
    )
    if key:
        request.add_header("idempotency-key", key)
    began = time.monotonic()
    try:
        reply = urllib.request.urlopen(request, timeout=150)
    except urllib.error.HTTPError as refusal:
        reply = refusal
    with reply:
        text = reply.read()
    if (seconds := time.monotonic() - began) > 0.5:
        print(f"{path} took {seconds:.1f} s", flush=True)
    assert reply.status == status, (path, reply.status, text[:300])
    return text


def wait_until_up():
    for _ in range(300):
        try:
            return urllib.request.urlopen(os.environ["URL"] + "/healthz", timeout=5).close()
        except OSError:
            time.sleep(0.1)
    raise AssertionError("the server didn't start")


def add(token, path, **fields):
    return call(token, path, {"name": "é" * 200, **fields}, 201)["id"]


def add_account(role):
    return call(ADMIN, f"/accounts/{add(ADMIN, '/accounts', role=role)}/token", {}, 201)["token"]


def all_pages(token, path):
    page = call(token, path)
    yield from page["items"]
    while page.get("next"):
        page = call(token, f"{path}?after={page['next']}")
        yield from page["items"]


def flat_rates(rate, years=1000):
    return [{"year": year, "rate": rate} for year in range(years)]


def sql(statements):
    """Returns the numbers that they select."""
    psql = ["psql", os.environ["DATABASE_URL"], "-qAt", "-v", "ON_ERROR_STOP=1", "-c", statements]
    return [int(number) for number in subprocess.check_output(psql).split()]


def add_drafts(count, sets, own_tables=()):
    """Adds them in SQL, which is far quicker. With `own_tables`, each also has a set of its own."""
    return sql(f"""
        alter table study_set disable trigger user;
        create temporary table added as
          select nextval('study_id_seq') as id, nextval('assumption_set_id_seq') as own
          from generate_series(1, {count});
        insert into study (id, name) select id, 'draft' from added;
        insert into assumption_set (id, name) select own, 'own' from added where {bool(own_tables)};
        insert into set_table select own, unnest(array{list(own_tables)}::bigint[]) from added;
        insert into study_set
          select id, unnest(array{sets}::bigint[] || array(select own where {bool(own_tables)}))
          from added;
        set constraints all immediate;
        alter table study_set enable trigger user;
        select id from added""")


@contextmanager
def colleagues_at_work(ann, rex):
    """Meanwhile, others keep building and signing off studies that share nothing with the rest."""
    own = add(ann, "/sets", tables=[add(ann, "/tables", rates=flat_rates(0, 1))])
    studies, done = [], threading.Event()

    def work():
        while not done.wait(0.2):
            studies.append(add(ann, "/studies", sets=[own]))
            call(rex, f"/studies/{studies[-1]}/sign-off", {"revision": 1})

    with ThreadPoolExecutor(1) as pool:
        working = pool.submit(work)
        try:
            yield studies
        finally:
            done.set()
        working.result()


@contextmanager
def running_server():
    """Yields the tokens of an analyst and a reviewer."""
    with open("server.log", "w") as log:
        settings = {**os.environ, "ADMIN_TOKEN": ADMIN}
        command = [*os.environ.get("SLOWED_BY", "").split(), os.environ["PROGRAM"]]
        server = subprocess.Popen(command, env=settings, stderr=log)
    try:
        wait_until_up()
        yield add_account("analyst"), add_account("reviewer")
    finally:
        server.terminate()
        server.wait()
        with open("server.log") as log:
            print("".join(line for line in log if "audit:" not in line))
