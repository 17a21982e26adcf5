"""What the scripts share: starting the built server and a runner, and calling the server as a team."""
import datetime
import http.client
import itertools
import json
import os
import pathlib
import subprocess
import sys
import threading
import time
import uuid
from concurrent.futures import ThreadPoolExecutor

TOP = pathlib.Path(__file__).resolve().parent.parent
sys.path.insert(0, str(TOP))
from demo.runner import Handler, Runner  # The scripts get these from here.

PORT = int(os.environ["PORT"])
CALLERS = 8
MAX_WAITING = 50_000
OPERATOR_TOKEN = "the-operator-token"
RUNNER_TOKEN = "secret"
PASSWORD = "a long password"

local = threading.local()


class RecordingRunner(Runner):
    """The demo's runner. `began` has the keys of the jobs that have reached it."""

    def __init__(self, port=PORT + 1):
        super().__init__(port, RUNNER_TOKEN, self.begin)
        self.began = []
        self.settings = {"RUNNER_URL": f"http://127.0.0.1:{self.server_port}", "RUNNER_TOKEN": RUNNER_TOKEN}

    def begin(self, job):
        self.began.append(job["key"])


class Platform:
    """The built server and a runner, for the length of a `with`. The server's data is in ./data."""

    def __init__(self, runner=None, **settings):
        self.runner = runner or RecordingRunner()
        self.settings = {"PORT": str(PORT), "OPERATOR_TOKEN": OPERATOR_TOKEN} | self.runner.settings | settings

    def __enter__(self):
        threading.Thread(target=self.runner.serve_forever, daemon=True).start()
        self.start_server()
        return self

    def __exit__(self, *_):
        self.kill_server()
        self.runner.shutdown()
        self.runner.server_close()

    def restart(self, **settings):
        """Kills the server, and starts it again with these settings changed."""
        self.kill_server()
        self.settings |= settings
        self.start_server()

    def start_server(self):
        self.server = subprocess.Popen(
            [os.environ["PROGRAM"]],
            env=os.environ | self.settings,
            stdout=subprocess.PIPE,
            stderr=open("server.log", "a"),
        )
        assert self.server.stdout.readline(), "the server didn't start"
        local.__dict__.clear()

    def kill_server(self):
        self.server.kill()
        self.server.wait()


def send(method, path, token, body=None, retry_key=None):
    if not hasattr(local, "connection"):
        local.connection = http.client.HTTPConnection("127.0.0.1", PORT, timeout=60)
    headers = {"content-type": "application/json"}
    if token:
        headers["authorization"] = f"Bearer {token}"
    if retry_key:
        headers["idempotency-key"] = retry_key
    if isinstance(body, dict):
        body = json.dumps(body)
    local.connection.request(method, path, body, headers)
    response = local.connection.getresponse()
    text = response.read()
    return response.status, json.loads(text) if text else None


def call(method, path, token, status, body=None, retry_key=None):
    got, reply = send(method, path, token, body, retry_key)
    assert got == status, (method, path, got, reply)
    return reply


class Team:
    """Calls a team's routes with its `keys` in turn. Each path here is under the team's own."""

    def __init__(self, team_id, session):
        self.path, self.session = f"/teams/{team_id}", session
        self.keys = itertools.repeat(session)
        self.sends_retry_keys = False

    @staticmethod
    def found(member, classes, keys=1):
        """Returns a new team with these classes, whose calls are made by its scripts."""
        session = call("POST", "/join", None, 200, {"name": member, "password": PASSWORD})["token"]
        team = Team(call("POST", "/teams", OPERATOR_TOKEN, 201, {"name": member, "member": member})["id"], session)
        team.keys = itertools.cycle([team.call("POST", "/keys", 201, {"label": "script"})["key"] for _ in range(keys)])
        at_once(lambda name: team.call("POST", "/classes", 201, {"name": name}), classes)
        return team

    @staticmethod
    def log_in(member):
        """Returns the one team that this account is already in, whose calls are made by the account."""
        session = call("POST", "/login", None, 200, {"name": member, "password": PASSWORD})["token"]
        [team] = call("GET", "/teams", session, 200)["items"]
        return Team(team["id"], session)

    def retry_key(self):
        return str(uuid.uuid4()) if self.sends_retry_keys else None

    def send(self, method, path, body=None):
        return send(method, self.path + path, next(self.keys), body, self.retry_key())

    def call(self, method, path, status, body=None):
        return call(method, self.path + path, next(self.keys), status, body, self.retry_key())

    def get(self, path):
        return self.call("GET", path, 200)

    def delete(self, path):
        self.call("DELETE", path, 204)

    def show(self, name):
        return self.get(f"/classes/{name}")

    def count_ended(self, name):
        shown = self.show(name)
        return shown["succeeded"] + shown["failed"]

    def submit(self, name, key, job_input=None, status=202):
        return self.call("POST", f"/classes/{name}/jobs", status, {"key": key, "input": job_input})

    def mask(self, name, times={}):
        """Returns the mask's path."""
        return f"/classes/{name}/masks/" + self.call("POST", f"/classes/{name}/masks", 201, times)["id"]

    def plan(self, classes, reason="Repair", **times):
        """Returns the window's path."""
        return "/windows/" + self.call("POST", "/windows", 201, {"classes": classes, "reason": reason, **times})["id"]

    def events(self, after=0):
        return self.get(f"/events?after={after}")["items"]

    def listen(self):
        """Waits for the team's first event on a connection of its own, which it returns."""
        connection = http.client.HTTPConnection("127.0.0.1", PORT)
        connection.request("GET", f"{self.path}/events?after=0", headers={"authorization": f"Bearer {next(self.keys)}"})
        return connection


def in_seconds(seconds):
    return (datetime.datetime.now(datetime.timezone.utc) + datetime.timedelta(seconds=seconds)).isoformat()


def at_once(work, items, callers=CALLERS):
    with ThreadPoolExecutor(callers) as pool:
        return list(pool.map(work, items))


def wait_until(condition, what, seconds=120):
    deadline = time.monotonic() + seconds
    while not condition():
        assert time.monotonic() < deadline, f"it never happened that {what}"
        time.sleep(0.05)
