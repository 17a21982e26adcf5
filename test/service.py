"""What the scripts share: starting the built server, and calling it."""
import http.client
import json
import os
import subprocess
import threading

PORT = int(os.environ["PORT"])
MAX_WAITING = 50_000
OPERATOR_TOKEN = "the-operator-token"
PASSWORD = "a long password"

local = threading.local()


def send(method, path, token, body=None, retry_key=None):
    if not hasattr(local, "connection"):
        local.connection = http.client.HTTPConnection("127.0.0.1", PORT, timeout=60)
    headers = {"content-type": "application/json"}
    if token:
        headers["authorization"] = f"Bearer {token}"
    if retry_key:
        headers["idempotency-key"] = retry_key
    if isinstance(body, dict):
        body = json.dumps(body)
    local.connection.request(method, path, body, headers)
    response = local.connection.getresponse()
    text = response.read()
    return response.status, json.loads(text) if text else None


def call(method, path, token, status, body=None, retry_key=None):
    got, reply = send(method, path, token, body, retry_key)
    assert got == status, (method, path, got, reply)
    return reply


def start_server(**more_settings):
    settings = {
        "OPERATOR_TOKEN": OPERATOR_TOKEN,
        "RUNNER_URL": f"http://127.0.0.1:{PORT + 1}",
        "RUNNER_TOKEN": "secret",
    }
    server = subprocess.Popen(
        [os.environ["PROGRAM"]],
        env=os.environ | settings | more_settings,
        stdout=subprocess.PIPE,
        stderr=open("server.log", "a"),
    )
    assert server.stdout.readline(), "the server didn't start"
    local.__dict__.clear()
    return server


def log_in(name):
    return call("POST", "/login", None, 200, {"name": name, "password": PASSWORD})["token"]


def sign_up(name):
    return call("POST", "/join", None, 200, {"name": name, "password": PASSWORD})["token"]


def new_class(name):
    """Returns the path of a new team's class, and a key for its scripts."""
    session = sign_up(name)
    team = "/teams/" + call("POST", "/teams", OPERATOR_TOKEN, 201, {"name": name, "member": name})["id"]
    key = call("POST", f"{team}/keys", session, 201, {"label": "script"})["key"]
    call("POST", f"{team}/classes", key, 201, {"name": "reindex"})
    return f"{team}/classes/reindex", key
