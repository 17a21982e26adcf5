#!/usr/bin/env python3
"""Has 40 teams run jobs until their events alone would fill the server. It has to go on taking jobs.

Start it in an empty folder, with the built server in PROGRAM and a free port in PORT.
"""
import pathlib
import sys

sys.dont_write_bytecode = True
sys.path.insert(0, str(pathlib.Path(__file__).resolve().parent.parent / "test"))
from service import Platform, Team, at_once, wait_until

NAME = "x" * 64

with Platform(STET_MEMORY="1G") as platform:  # A small server has no room to hash passwords.
    teams = [Team.found(f"ann{number}", [NAME]) for number in range(40)]
    platform.restart(STET_MEMORY="64M")

    def is_accepted(number):
        return teams[number % len(teams)].send("POST", f"/classes/{NAME}/jobs", {"key": f"{number:0256}"})[0] == 202

    # Few jobs wait at any time.
    total = 0
    for first in range(0, 60_000, 200):
        wait_until(lambda: is_accepted(first), "an idle server accepted a job")
        total += 1 + sum(at_once(is_accepted, range(first + 1, first + 200)))
        wait_until(lambda: len(platform.runner.began) == total, "the jobs ran")

    # Some are refused in the moment before the events give way.
    assert total > 57_000, f"only {total} of 60,000 jobs were accepted"
