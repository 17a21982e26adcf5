"""What the scripts about a full server share."""
import datetime
import http.client
import itertools
import pathlib
import shutil
import sys
import threading
import time
import uuid
from concurrent.futures import ThreadPoolExecutor

sys.path.insert(0, str(pathlib.Path(__file__).resolve().parent.parent / "demo"))
from runner import Runner
from service import OPERATOR_TOKEN, PORT, call, send, sign_up, start_server

CALLERS = 8
LATER = {"from": "2030-01-01T00:00:00Z"}


class Platform:
    """A new server and its runner. `began` has the keys of the jobs that have reached that."""

    def __init__(self, memory):
        self.began = []
        self.runner = Runner(PORT + 1, "secret", lambda job: self.began.append(job["key"]))
        threading.Thread(target=self.runner.serve_forever, daemon=True).start()
        shutil.rmtree("data", ignore_errors=True)
        self.server = start_server(STET_MEMORY=memory)

    def restart(self, memory):
        self.server.kill()
        self.server.wait()
        self.server = start_server(STET_MEMORY=memory)

    def __enter__(self):
        return self

    def __exit__(self, *_):
        self.server.kill()
        self.server.wait()
        self.runner.shutdown()
        self.runner.server_close()


class Team:
    """A new team, whose scripts use its keys in turn."""

    def __init__(self, member, classes, keys=1):
        self.session = sign_up(member)
        founded = call("POST", "/teams", OPERATOR_TOKEN, 201, {"name": member, "member": member})
        self.path = f"/teams/{founded['id']}"
        created = [call("POST", f"{self.path}/keys", self.session, 201, {"label": "script"}) for _ in range(keys)]
        self.keys = itertools.cycle([each["key"] for each in created])
        self.sends_retry_keys = False
        at_once(lambda name: self.call("POST", "", 201, {"name": name}), classes)

    def retry_key(self):
        return str(uuid.uuid4()) if self.sends_retry_keys else None

    # These paths are under the team's classes.
    def send(self, method, path, body=None):
        return send(method, f"{self.path}/classes{path}", next(self.keys), body, self.retry_key())

    def call(self, method, path, status, body=None):
        return call(method, f"{self.path}/classes{path}", next(self.keys), status, body, self.retry_key())

    def mask(self, name, window={}):
        """Returns the mask's path."""
        return f"/{name}/masks/" + self.call("POST", f"/{name}/masks", 201, window)["id"]

    def lift(self, mask):
        self.call("DELETE", mask, 204)

    def windows(self, method, path, status, body=None):
        return call(method, f"{self.path}/windows{path}", next(self.keys), status, body, self.retry_key())

    def plan(self, classes, reason="Repair", **times):
        """Returns the window's path."""
        return "/" + self.windows("POST", "", 201, {"classes": classes, "reason": reason, **times})["id"]

    def listen(self):
        """Waits for the team's first event on a connection of its own, which it returns."""
        connection = http.client.HTTPConnection("127.0.0.1", PORT)
        connection.request("GET", f"{self.path}/events?after=0", headers={"authorization": f"Bearer {next(self.keys)}"})
        return connection

    def show(self, name):
        return self.call("GET", f"/{name}", 200)


def in_seconds(seconds):
    return (datetime.datetime.now(datetime.timezone.utc) + datetime.timedelta(seconds=seconds)).isoformat()


def at_once(work, items):
    with ThreadPoolExecutor(CALLERS) as pool:
        return list(pool.map(work, items))


def fill(write):
    """Has each caller send `write(number)` until it gets 507. Returns the numbers that were saved."""
    numbers, saved = itertools.count(), []

    def go_on(_):
        for number in numbers:
            status, reply = write(number)
            if status == 507:
                return
            assert status < 300, (number, status, reply)
            saved.append(number)

    at_once(go_on, range(CALLERS))
    return saved


def wait_until(condition, what):
    deadline = time.monotonic() + 120
    while not condition():
        assert time.monotonic() < deadline, f"it never happened that {what}"
        time.sleep(0.05)
