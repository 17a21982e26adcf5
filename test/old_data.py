#!/usr/bin/env python3
"""Starts the server on data from when accounts founded their own teams.

There Ann founded a team, created a key, masked a class, and submitted three jobs under two keys.
"""
import os
import pathlib
import subprocess
import sys
import zipfile

sys.dont_write_bytecode = True
from service import Platform, Team


def files():
    return {path: path.read_bytes() for path in pathlib.Path("data").iterdir()}


zipfile.ZipFile(pathlib.Path(__file__).parent / "fixtures/before_operator.zip").extractall()

before = files()
settings = {"OPERATOR_TOKEN": "x" * 15, "RUNNER_URL": "http://127.0.0.1", "RUNNER_TOKEN": "secret"}
refused = subprocess.run([os.environ["PROGRAM"]], env=os.environ | settings, capture_output=True, timeout=60)
assert refused.returncode == 2 and b"OPERATOR_TOKEN" in refused.stderr, refused
assert files() == before

with Platform():
    team = Team.log_in("ann")

    def listed(path):
        return team.get(f"/{path}")["items"]

    assert [member["name"] for member in listed("members")] == ["ann"]
    assert [key["label"] for key in listed("keys")] == ["script"]
    assert [(each["name"], each["is_masked"]) for each in listed("classes")] == [("reindex", True)]
    jobs = [(job["key"], job["input"], job["merged"]) for job in listed("classes/reindex/waiting")]
    assert jobs == [("orders", 2, 1), ("users", 1, 0)], jobs
    assert [(event["kind"], event["class"]) for event in team.events()] == [("class_masked", "reindex")]

    # A window begins on the class that was already masked.
    assert listed("windows") == []
    window = team.call("POST", "/windows", 201, {"classes": ["reindex"], "reason": "Repair"})
    assert [each["windows"] for each in listed("classes")] == [[window["id"]]]
    assert [event["kind"] for event in team.events(after=1)] == ["window_began", "window_drained"]
