#!/usr/bin/env python3
"""Takes access away on the built server while the largest imports are running, with a near database
and a distant one. It takes some minutes, and needs the machine to itself, so the gate leaves it out.
With DATABASE_URL naming an empty database that needs no TLS:

    PROGRAM=tmp/main PORT=8100 slow/busy_imports.py [CASE ...]"""
import asyncio
import concurrent.futures
import contextlib
import http.client
import itertools
import json
import os
import pathlib
import subprocess
import sys
import threading
import time
import urllib.parse

sys.dont_write_bytecode = True
sys.path.append(str(pathlib.Path(__file__).parent.parent / "test"))
from harness import PORT, Client, new_project, server, sign_in

NEAR = os.environ["DATABASE_URL"]
PROXY_PORT, MODELS = PORT + 9, 5_000
pool, numbers = concurrent.futures.ThreadPoolExecutor(1_100), itertools.count()


def expect_within(limit, status, client, method, path, body=None):
    began = time.monotonic()
    reply = client.call(method, path, body)
    took = time.monotonic() - began
    print(f"  {method} {path.split('/')[-1]}: {reply[0]} in {took:.2f} s", flush=True)
    assert reply[0] == status and took < limit, reply


def join(name):
    code = admin.call("POST", "/invitations", {"name": name})[1]["code"]
    Client().call("POST", "/invitations/accept", {"code": code, "password": f"password of {name}"})
    return sign_in(name)


def gff3_lines(exon_count):
    starts = ((i, 1 + 200 * (exon_count * i + k)) for i in range(MODELS) for k in range(exon_count))
    return "".join(f"big\t.\tCDS\t{at}\t{at + 197}\t.\t+\t0\tParent=@.{i}\n" for i, at in starts)


LARGE, VERY_LARGE = gff3_lines(5), gff3_lines(20)


def import_new(client, project, lines, copy=0):
    file = lines.replace("@", f"t{next(numbers)}")
    return client.call("POST", f"{project}/imports?version=1", file, copy)[0]


def ask_database(query):
    return int(subprocess.check_output(["psql", NEAR, "-Atc", query]))


def count_saved(project):
    return ask_database(f"select count(*) from model where project = '{project.split('/')[-1]}'")


def wait_until_saving(running):
    """Looks for the lock on its reference, which an import holds only while it's saving."""
    query = """select count(*) from pg_locks where relation = 'reference'::regclass
      and mode = 'RowShareLock'"""
    while not ask_database(query):
        assert not running.done(), "the import ended before it was seen saving"


def run_proxy():
    """Delays what passes each way by 2 ms."""
    near = urllib.parse.urlsplit(NEAR)

    async def relay(reader, writer):
        later = asyncio.get_running_loop().call_later
        with contextlib.suppress(OSError):
            while chunk := await reader.read(1 << 20):
                later(0.002, writer.write, chunk)
        later(0.002, writer.close)

    async def connect(reader, writer):
        far_reader, far_writer = await asyncio.open_connection(near.hostname, near.port)
        await asyncio.gather(relay(reader, far_writer), relay(far_reader, writer))

    async def serve():
        await (await asyncio.start_server(connect, "127.0.0.1", PROXY_PORT)).serve_forever()

    threading.Thread(target=lambda: asyncio.run(serve()), daemon=True).start()
    return NEAR.replace(f"{near.hostname}:{near.port}", f"127.0.0.1:{PROXY_PORT}")


@contextlib.contextmanager
def copies(count, database=NEAR):
    os.environ["DATABASE_URL"] = database
    with contextlib.ExitStack() as stack:
        for copy in range(count):
            stack.enter_context(server(time.time() + 12 * 3600, copy))
        yield


def cut_off_constant_imports(client, projects, copy_count, after, cut_off, refusal):
    """Keeps four very large imports going on each copy, until each is refused."""
    is_over = threading.Event()

    def keep_importing(number):
        project, statuses = projects[number % len(projects)], [200]
        while statuses[-1] == 200 and not is_over.is_set():
            statuses.append(import_new(client, project, VERY_LARGE, number // 4))
        return statuses[1:]

    running = [pool.submit(keep_importing, number) for number in range(4 * copy_count)]
    try:
        time.sleep(after)
        cut_off()
        saved = sum(map(count_saved, projects))
    finally:
        is_over.set()
    statuses = [status for one in running for status in one.result()]
    assert set(statuses) <= {200, refusal}, statuses
    assert sum(map(count_saved, projects)) == saved == MODELS * statuses.count(200)


def ending_a_sign_in():
    for project_count in 1, 16:
        with copies(4):
            lab, projects = sign_in("cy"), [new_project(ann, "cy") for _ in range(project_count)]
            end = lambda: expect_within(10, 204, cy, "DELETE", "/sessions/others")
            cut_off_constant_imports(lab, projects, 4, 20, end, 401)
            for copy in range(4):
                assert [who.call("GET", "/models", copy=copy)[0] for who in (lab, cy)] == [401, 200]


def removing_an_importer():
    with copies(2):
        project = new_project(ann, "cy")
        remove = lambda: expect_within(10, 204, ann, "DELETE", f"{project}/members/cy")
        cut_off_constant_imports(cy, [project], 2, 8, remove, 404)
        assert ann.call("PUT", f"{project}/members/cy", {"role": "annotator"})[0] == 204


def one_distant_import():
    with copies(1, distant):
        for is_saving, change in itertools.product((False, True), ("others", "current", "di")):
            lab, project = sign_in("cy"), new_project(ann, "cy", "di")
            running = pool.submit(import_new, lab, project, LARGE)
            wait_until_saving(running) if is_saving else time.sleep(3)
            client = {"others": cy, "current": lab, "di": ann}[change]
            path = f"{project}/members/di" if change == "di" else f"/sessions/{change}"
            expect_within(10, 204, client, "DELETE", path)
            saved = MODELS if change == "di" else count_saved(project)
            assert (running.result(), count_saved(project)) == (200 if saved else 401, saved)


def adding_members():
    exons = [{"start": 1, "end": 6, "strand": "+", "phase": 0}]
    model = {"gene": "Ppd1", "reference": "big", "version": 1, "exons": exons}
    for database, count in (NEAR, 20), (distant, 20), (NEAR, 1_000), (distant, 200):
        with copies(1, database):
            project, own_project = new_project(ann, "cy"), new_project(di)
            running = pool.submit(import_new, cy, project, LARGE)
            wait_until_saving(running)
            paths = [f"{project}/members/student{i % 20}" for i in range(count)]
            additions = [pool.submit(ann.call, "PUT", path, {"role": "annotator"}) for path in paths]
            time.sleep(0.1)
            expect_within(1, 200, di, "GET", "/models")
            expect_within(1, 201, di, "POST", f"{own_project}/models", model)
            assert {one.result()[0] for one in additions} == {204} and running.result() == 200
            assert len(ann.call("GET", f"{project}/members")[1]["items"]) == 22


def stale_statistics():
    """Each import is on new connections, which have no plans yet, to a project that looks empty."""
    with copies(1):
        assert import_new(cy, new_project(cy), LARGE) == 200
        project = new_project(cy)
    subprocess.check_output(["psql", NEAR, "-c", "analyze model"])
    for number in range(5):
        with copies(1):
            file = LARGE.replace("@", str(number))
            expect_within(10, 200, cy, "POST", f"{project}/imports?version=1", file)


distant = run_proxy()
with copies(1):
    admin = sign_in("admin")
    assert admin.call("PUT", "/references/big/1", "GCC" * 9_000_000)[0] == 201
    ann, cy, di, *_ = map(join, ["ann", "cy", "di"] + [f"student{i}" for i in range(20)])

# A search that finds little reads every model, so it's timed before the others have saved theirs.
cases = adding_members, stale_statistics, ending_a_sign_in, removing_an_importer, one_distant_import
for case in cases:
    if case.__name__ in sys.argv or not sys.argv[1:]:
        print(case.__name__, flush=True)
        case()
