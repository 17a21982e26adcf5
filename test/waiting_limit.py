#!/usr/bin/env python3
"""Fills a team's two classes with small jobs, and has several callers race for the last places."""
import sys

sys.dont_write_bytecode = True
from service import MAX_WAITING, Platform, at_once, call, new_class, send

with Platform():
    (reindex, key), (other, other_key) = new_class("ann"), new_class("bo")
    classes = reindex.removesuffix("/reindex")
    call("POST", classes, key, 201, {"name": "backup"})
    paths = [reindex, f"{classes}/backup"]
    for path in paths:
        call("POST", f"{path}/masks", key, 201, {})

    def submit(number):
        return send("POST", f"{paths[number % 2]}/jobs", key, {"key": str(number)})

    replies = at_once(submit, range(MAX_WAITING + 20), callers=16)
    assert sum(status == 202 for status, _ in replies) == MAX_WAITING
    refusals = [(status, body["error"]) for status, body in replies if status != 202]
    assert refusals == [(409, "too_many_jobs")] * 20, refusals
    assert sum(call("GET", path, key, 200)["waiting"] for path in paths) == MAX_WAITING

    # A replacement needs no room, and another team has its own.
    assert call("POST", f"{reindex}/jobs", key, 202, {"key": "0"})["merged"] == 1
    call("POST", f"{other}/jobs", other_key, 202, {"key": "0"})
