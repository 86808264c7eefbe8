"""What the scripts share: running the built server, calling it, and making up models."""
import contextlib
import http.client
import json
import os
import random
import subprocess
import time
import urllib.request

PORT = int(os.environ["PORT"])
rng = random.Random(1)


class Client:
    """One sign-in, or a stranger if it has no token. Several threads may use it at once."""

    def __init__(self, token=""):
        self.token = token

    def call(self, method, path, body=None, copy=0):
        """Returns the status and the JSON of that copy's reply."""
        headers = {"authorization": f"Bearer {self.token}"} if self.token else {}
        if isinstance(body, dict):
            body, headers["content-type"] = json.dumps(body), "application/json"
        with contextlib.closing(http.client.HTTPConnection("127.0.0.1", PORT + copy, 300)) as link:
            link.request(method, path, body.encode() if isinstance(body, str) else body, headers)
            reply = link.getresponse()
            return reply.status, None if reply.status == 204 else json.load(reply)

    def succeed(self, method, path, body=None):
        status, reply = self.call(method, path, body)
        assert status in (200, 201), (method, path, status, reply)
        return reply


def sign_in(name):
    given = {"name": name, "password": f"password of {name}"}
    return Client(Client().succeed("POST", "/sessions", given)["token"])


def new_project(curator, *annotators):
    """Returns the new project's path."""
    project = "/projects/" + curator.succeed("POST", "/projects", {"name": "Wheat"})["id"]
    for name in annotators:
        assert curator.call("PUT", f"{project}/members/{name}", {"role": "annotator"})[0] == 204
    return project


def wait_until(is_done):
    deadline = time.monotonic() + 180
    while not is_done():
        assert time.monotonic() < deadline, "timed out"
        time.sleep(0.2)


def is_up(port):
    with contextlib.suppress(OSError):
        return urllib.request.urlopen(f"http://127.0.0.1:{port}/healthz").status == 200


@contextlib.contextmanager
def server(night_begins_at, copy=0):
    # A zone whose clocks show 02:00 at that time.
    west = (int(night_begins_at) - 2 * 3600) % 86400
    port = PORT + copy
    settings = {
        "PORT": str(port),
        "TZ": f"LAB{west // 3600}:{west // 60 % 60:02}:{west % 60:02}",
        "ADMIN_NAME": "admin",
        "ADMIN_PASSWORD": "password of admin",
    }
    with subprocess.Popen([os.environ["PROGRAM"]], env=os.environ | settings) as process:
        try:
            wait_until(lambda: is_up(port))
            yield
        finally:
            process.terminate()


def make_exons(start, lengths, strand, slip_rate=0):
    exons, before = [], 0
    for length in lengths:
        exons.append({"start": start, "end": start + length - 1, "strand": strand})
        start += length + rng.randrange(20)
    for exon in exons if strand == "+" else reversed(exons):
        exon["phase"] = rng.randrange(3) if rng.random() < slip_rate else before % 3
        before += exon["end"] - exon["start"] + 1
    rng.shuffle(exons)
    return exons


def random_bases(count, letters):
    return rng.randbytes(count).translate((letters * 256)[:256])
