#!/usr/bin/env python3
"""Takes the built server through a mask, a backlog and a lift, with real sockets, files and a kill.

One team fills its line with the largest jobs. slow/full_line.sh fills it to its limit.
"""
import os
import sys
import time

sys.dont_write_bytecode = True
from service import MAX_WAITING, Platform, RecordingRunner, Team, at_once, wait_until

JOBS = int(os.environ.get("JOBS", 2000))
LARGEST_INPUT = "x" * 8190  # Its quotes bring it to 8 KiB.


class InputChecker(RecordingRunner):
    """`began` has each job's key, and whether it had the newest input."""

    def begin(self, job):
        self.began.append((job["key"], job["input"] == LARGEST_INPUT))


def waiting_keys(team):
    keys, cursor = [], ""
    while cursor is not None:
        page = team.get(f"/classes/reindex/waiting?limit=200&from={cursor}")
        keys += [job["key"] for job in page["items"]]
        cursor = page["next"]
    return keys


with Platform(InputChecker()) as platform:
    began = platform.runner.began
    busy, quiet = Team.found("ann", ["reindex"]), Team.found("bo", ["reindex"])
    mask = busy.mask("reindex")

    def submit(number, job_input=LARGEST_INPUT, status=202):
        busy.submit("reindex", f"{number:0256}", job_input, status)

    clock = time.monotonic()
    at_once(lambda number: submit(number, "stale"), range(100), callers=16)
    at_once(submit, range(JOBS), callers=16)
    print(f"submitted {JOBS} jobs in {time.monotonic() - clock:.1f} s")
    if JOBS == MAX_WAITING:
        submit(JOBS, status=409)
    submit(0)  # A replacement needs no room.

    line = waiting_keys(busy)
    platform.restart()
    assert waiting_keys(busy) == line and len(line) == JOBS
    assert busy.show("reindex")["merged"] == 101
    assert not began

    clock = time.monotonic()
    busy.delete(mask)
    quiet.submit("reindex", "quiet", LARGEST_INPUT)
    wait_until(lambda: busy.show("reindex")["succeeded"] == JOBS, "all jobs ran", 60 + JOBS / 50)
    print(f"ran them in {time.monotonic() - clock:.1f} s")
    assert sorted(began) == sorted((key, True) for key in line + ["quiet"])

    keys = [key for key, _ in began]
    assert keys.index("quiet") < JOBS / 2, "the backlog held up the other team"
    keys.remove("quiet")

    # A team has eight workers, so a job can only reach the runner ahead of seven earlier ones.
    place = {key: number for number, key in enumerate(line)}
    assert all(place[key] - number < 8 for number, key in enumerate(keys))
    print(sum(place[key] != number for number, key in enumerate(keys)), "arrived out of place")

    platform.server.terminate()
    assert platform.server.wait(20) == 0, "the server didn't stop cleanly"
