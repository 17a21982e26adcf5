#!/usr/bin/env python3
"""Submits inputs that are valid JSON but hard to read. Each job has to end, and free its worker."""
import sys

sys.dont_write_bytecode = True
from service import Platform, Team, wait_until

INPUTS = ["[" * 60 + "]" * 60, "1" * 8192, "1e400", r'"\ud800"', r'"\u0000"']

with Platform():
    team = Team.found("ann", ["reindex"])
    for number, job_input in enumerate(INPUTS):
        team.call("POST", "/classes/reindex/jobs", 202, f'{{"key": "{number}", "input": {job_input}}}')
    wait_until(lambda: team.count_ended("reindex") == len(INPUTS), "every job ended", 60)

    # Whether Python can read the second depends on its version.
    counts = team.show("reindex")
    assert counts["succeeded"] >= 4, counts
