"""What the scripts share: starting the built server and a runner, and calling the server as a team."""
import datetime
import http.client
import itertools
import json
import os
import pathlib
import subprocess
import sys
import threading
import time
import uuid
from concurrent.futures import ThreadPoolExecutor

TOP = pathlib.Path(__file__).resolve().parent.parent
sys.path.insert(0, str(TOP))
from demo.runner import Handler, Runner  # The scripts get these from here.

PORT = int(os.environ["PORT"])
CALLERS = 8
MAX_WAITING = 50_000
OPERATOR_TOKEN = "the-operator-token"
RUNNER_TOKEN = "secret"
PASSWORD = "a long password"

local = threading.local()


class RecordingRunner(Runner):
    """The demo's runner. `began` has the keys of the jobs that have reached it."""

    def __init__(self, port=PORT + 1):
        super().__init__(port, RUNNER_TOKEN, self.begin)
        self.began = []
        self.settings = {"RUNNER_URL": f"http://127.0.0.1:{self.server_port}", "RUNNER_TOKEN": RUNNER_TOKEN}

    def begin(self, job):
        self.began.append(job["key"])


class Platform:
    """The built server and a runner, for the length of a `with`. The server's data is in ./data."""

    def __init__(self, runner=None, **settings):
        self.runner = runner or RecordingRunner()
        self.settings = {"PORT": str(PORT), "OPERATOR_TOKEN": OPERATOR_TOKEN} | self.runner.settings | settings

    def __enter__(self):
        threading.Thread(target=self.runner.serve_forever, daemon=True).start()
        self.start_server()
        return self

    def __exit__(self, *_):
        self.kill_server()
        self.runner.shutdown()
        self.runner.server_close()

    def restart(self, **settings):
        """Kills the server, and starts it again with these settings changed."""
        self.kill_server()
        self.settings |= settings
        self.start_server()

    def start_server(self):
        self.server = subprocess.Popen(
            [os.environ["PROGRAM"]],
            env=os.environ | self.settings,
            stdout=subprocess.PIPE,
            stderr=open("server.log", "a"),
        )
        assert self.server.stdout.readline(), "the server didn't start"
        local.__dict__.clear()

    def kill_server(self):
        self.server.kill()
        self.server.wait()


def send(method, path, token, body=None, retry_key=None):
    if not hasattr(local, "connection"):
        local.connection = http.client.HTTPConnection("127.0.0.1", PORT, timeout=60)
    headers = {"content-type": "application/json"}
    if token:
        headers["authorization"] = f"Bearer {token}"
    if retry_key:
        headers["idempotency-key"] = retry_key
    if isinstance(body, dict):
        body = json.dumps(body)
    local.connection.request(method, path, body, headers)
    response = local.connection.getresponse()
    text = response.read()
    return response.status, json.loads(text) if text else None


def call(method, path, token, status, body=None, retry_key=None):
    got, reply = send(method, path, token, body, retry_key)
    assert got == status, (method, path, got, reply)
    return reply


def log_in(name):
    return call("POST", "/login", None, 200, {"name": name, "password": PASSWORD})["token"]


def sign_up(name):
    return call("POST", "/join", None, 200, {"name": name, "password": PASSWORD})["token"]


def new_class(name):
    """Returns the path of a new team's class, and a key for its scripts."""
    session = sign_up(name)
    team = "/teams/" + call("POST", "/teams", OPERATOR_TOKEN, 201, {"name": name, "member": name})["id"]
    key = call("POST", f"{team}/keys", session, 201, {"label": "script"})["key"]
    call("POST", f"{team}/classes", key, 201, {"name": "reindex"})
    return f"{team}/classes/reindex", key


class Team:
    """A new team, whose scripts use its keys in turn."""

    def __init__(self, member, classes, keys=1):
        self.session = sign_up(member)
        founded = call("POST", "/teams", OPERATOR_TOKEN, 201, {"name": member, "member": member})
        self.path = f"/teams/{founded['id']}"
        created = [call("POST", f"{self.path}/keys", self.session, 201, {"label": "script"}) for _ in range(keys)]
        self.keys = itertools.cycle([each["key"] for each in created])
        self.sends_retry_keys = False
        at_once(lambda name: self.call("POST", "", 201, {"name": name}), classes)

    def retry_key(self):
        return str(uuid.uuid4()) if self.sends_retry_keys else None

    # These paths are under the team's classes.
    def send(self, method, path, body=None):
        return send(method, f"{self.path}/classes{path}", next(self.keys), body, self.retry_key())

    def call(self, method, path, status, body=None):
        return call(method, f"{self.path}/classes{path}", next(self.keys), status, body, self.retry_key())

    def mask(self, name, window={}):
        """Returns the mask's path."""
        return f"/{name}/masks/" + self.call("POST", f"/{name}/masks", 201, window)["id"]

    def lift(self, mask):
        self.call("DELETE", mask, 204)

    def windows(self, method, path, status, body=None):
        return call(method, f"{self.path}/windows{path}", next(self.keys), status, body, self.retry_key())

    def plan(self, classes, reason="Repair", **times):
        """Returns the window's path."""
        return "/" + self.windows("POST", "", 201, {"classes": classes, "reason": reason, **times})["id"]

    def listen(self):
        """Waits for the team's first event on a connection of its own, which it returns."""
        connection = http.client.HTTPConnection("127.0.0.1", PORT)
        connection.request("GET", f"{self.path}/events?after=0", headers={"authorization": f"Bearer {next(self.keys)}"})
        return connection

    def show(self, name):
        return self.call("GET", f"/{name}", 200)


def in_seconds(seconds):
    return (datetime.datetime.now(datetime.timezone.utc) + datetime.timedelta(seconds=seconds)).isoformat()


def at_once(work, items, callers=CALLERS):
    with ThreadPoolExecutor(callers) as pool:
        return list(pool.map(work, items))


def wait_until(condition, what, seconds=120):
    deadline = time.monotonic() + seconds
    while not condition():
        assert time.monotonic() < deadline, f"it never happened that {what}"
        time.sleep(0.05)
