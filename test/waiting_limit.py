#!/usr/bin/env python3
"""Fills a team's two classes with small jobs, and has several callers race for the last places."""
import sys

sys.dont_write_bytecode = True
from service import MAX_WAITING, Platform, Team, at_once

CLASSES = ["reindex", "backup"]

with Platform():
    team, other = Team.found("ann", CLASSES), Team.found("bo", ["reindex"])
    for name in CLASSES:
        team.mask(name)

    def submit(number):
        return team.send("POST", f"/classes/{CLASSES[number % 2]}/jobs", {"key": str(number)})

    replies = at_once(submit, range(MAX_WAITING + 20), callers=16)
    assert sum(status == 202 for status, _ in replies) == MAX_WAITING
    refusals = [(status, body["error"]) for status, body in replies if status != 202]
    assert refusals == [(409, "too_many_jobs")] * 20, refusals
    assert sum(team.show(name)["waiting"] for name in CLASSES) == MAX_WAITING

    # A replacement needs no room, and another team has its own.
    assert team.submit("reindex", "0")["merged"] == 1
    other.submit("reindex", "0")
