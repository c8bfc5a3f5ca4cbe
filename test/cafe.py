"""Helpers for the scripts that run the built server. This has no #! line, so it isn't run itself."""
import json
import os
import subprocess
import time
import urllib.error
import urllib.request

BATCH = 200
PASSWORD = "a long password"
PRICE = 10_000


def environment(**settings):
    return dict(os.environ, OWNER_NAME="owner", OWNER_PASSWORD=PASSWORD, **settings)


class Server:
    """Runs for the length of a `with` block, and then has to stop cleanly."""

    def __enter__(self):
        self.start()
        return self

    def __exit__(self, failure, *_):
        try:
            if failure is None:
                self.process.terminate()
                assert self.process.wait(30) == 0, "the server didn't stop cleanly"
        finally:
            self.process.kill()

    def start(self):
        self.process = subprocess.Popen([os.environ["PROGRAM"]], env=environment(), stdout=subprocess.PIPE)
        assert self.process.stdout.readline(), "the server didn't start"

    def crash_and_restart(self):
        self.process.kill()
        self.process.wait()
        self.start()


class Client:
    """A member of staff who has logged in."""

    def __init__(self, name):
        self.headers = {"Content-Type": "application/json"}
        token = self.call("/login", {"name": name, "password": PASSWORD})["token"]
        self.headers["Authorization"] = f"Bearer {token}"

    def call(self, path, body=None):
        """Sends a GET, or a POST if there's a body, and prints how long it took if that's long."""
        data = None if body is None else json.dumps(body).encode()
        request = urllib.request.Request(os.environ["URL"] + path, data, self.headers)
        began = time.monotonic()
        try:
            with urllib.request.urlopen(request) as reply:
                text = reply.read()
        except urllib.error.HTTPError as refusal:
            raise SystemExit(f"{path}: {refusal.code} {refusal.read()}")
        took = time.monotonic() - began
        if took > 0.1:
            print(f"{path}: {took:.2f} s, {len(text)} bytes")
        return json.loads(text)

    def hire_waiter(self, name):
        self.call("/staff", {"name": name, "password": PASSWORD, "job": "waiter"})
        return Client(name)

    def sync(self, changes, outcome="applied"):
        """Sends the changes in full batches. Each has to get this outcome."""
        for first in range(0, len(changes), BATCH):
            results = self.call("/sync", {"changes": changes[first : first + BATCH]})["results"]
            assert all(result["outcome"] == outcome for result in results), results


def change(id, type, **fields):
    return dict(id=id, type=type, at="2027-01-08T12:00:00Z", **fields)


def total_for(dishes):
    """What so many dishes cost at PRICE, with the service charge."""
    return dishes * PRICE * 11 // 10
