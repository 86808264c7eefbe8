"""What the scripts share: running the built server, calling it, and making up models."""
import contextlib
import json
import os
import random
import subprocess
import time
import urllib.error
import urllib.request

rng = random.Random(1)
token = ""


def call(method, path, body=None):
    headers = {"authorization": f"Bearer {token}"} if token else {}
    if isinstance(body, dict):
        body, headers["content-type"] = json.dumps(body).encode(), "application/json"
    request = urllib.request.Request(os.environ["URL"] + path, body, headers, method=method)
    try:
        with urllib.request.urlopen(request, timeout=300) as reply:
            return reply.status, None if reply.status == 204 else json.load(reply)
    except urllib.error.HTTPError as refusal:
        return refusal.code, json.load(refusal)


def succeed(method, path, body=None):
    status, reply = call(method, path, body)
    assert status in (200, 201), (method, path, status, reply)
    return reply


def wait_until(is_done):
    deadline = time.monotonic() + 180
    while not is_done():
        assert time.monotonic() < deadline, "timed out"
        time.sleep(0.2)


def is_up(port):
    with contextlib.suppress(OSError):
        return urllib.request.urlopen(f"http://127.0.0.1:{port}/healthz").status == 200


@contextlib.contextmanager
def server(night_begins_at, copy=0):
    # A zone whose clocks show 02:00 at that time.
    west = (int(night_begins_at) - 2 * 3600) % 86400
    port = int(os.environ["PORT"]) + copy
    settings = {
        "PORT": str(port),
        "TZ": f"LAB{west // 3600}:{west // 60 % 60:02}:{west % 60:02}",
        "ADMIN_NAME": "admin",
        "ADMIN_PASSWORD": "password of admin",
    }
    with subprocess.Popen([os.environ["PROGRAM"]], env=os.environ | settings) as process:
        try:
            wait_until(lambda: is_up(port))
            yield
        finally:
            process.terminate()


def start_project():
    """Signs in as the admin for all later calls, and returns a new project's id."""
    global token
    token = succeed("POST", "/sessions", {"name": "admin", "password": "password of admin"})["token"]
    return succeed("POST", "/projects", {"name": "Wheat"})["id"]


def make_exons(start, lengths, strand, slip_rate=0):
    exons, before = [], 0
    for length in lengths:
        exons.append({"start": start, "end": start + length - 1, "strand": strand})
        start += length + rng.randrange(20)
    for exon in exons if strand == "+" else reversed(exons):
        exon["phase"] = rng.randrange(3) if rng.random() < slip_rate else before % 3
        before += exon["end"] - exon["start"] + 1
    rng.shuffle(exons)
    return exons


def random_bases(count, letters):
    return rng.randbytes(count).translate((letters * 256)[:256])
