#!/usr/bin/env python3
"""Restarts a full server with four workers, while the runner keeps a call open for each of 32 jobs.

A full server has only a few calls open at once. Each job's end has to be recorded all the same.
JOBS gives another number of jobs, which has to be a multiple of four.
"""
import json
import os
import sys
import threading
import time

sys.dont_write_bytecode = True
from filling import LARGE_INPUT, Backlog
from service import Platform, Team, wait_until

JOBS = int(os.environ.get("JOBS", "32"))

ends = {"long": threading.Event(), "short": threading.Event()}


def keep_calls_open(runner):
    classes = {}

    class Handler(runner.RequestHandlerClass):
        def answer(self, body):
            if body:
                classes[self.path] = json.loads(body)["class"]
            ends[classes[self.path]].wait()
            self.reply(200, {"outcome": "succeeded"})

    runner.RequestHandlerClass = Handler
    runner.handle_error = lambda *_: None  # The server may drop a call.
    return classes


with Platform(STET_MEMORY="1G", WORKERS=str(JOBS)) as platform:
    at_runner = keep_calls_open(platform.runner)
    teams = [Team.found(f"ann{number}", ["long", "short", "backlog"], keys=8) for number in range(4)]
    masks = [(team, name, team.mask(name)) for name in ["long", "short"] for team in teams]
    for team in teams:
        for number in range(JOBS // 4):
            team.submit("long" if number else "short", str(number), LARGE_INPUT)

    platform.restart(STET_MEMORY="64M")
    Backlog(teams[0]).fill()

    platform.restart(STET_MEMORY="1G")  # With room for every call, the jobs all reach the runner at once.
    for team, name, mask in masks:
        team.delete(mask)
        wait_until(lambda: team.show(name)["waiting"] == 0, "the jobs started")
    wait_until(lambda: len(at_runner) == JOBS, "the runner had every job")
    windows = [(team, team.plan(["short"])) for team in teams]

    platform.restart(STET_MEMORY="64M", WORKERS="4")
    time.sleep(5)
    ends["short"].set()
    ended = time.monotonic()
    for team, window in windows:
        wait_until(lambda: team.get(window)["state"] == "drained", "the window drained")
        assert team.show("long")["running"] == JOBS // 4 - 1
    print(f"The windows drained in {time.monotonic() - ended:.0f} s")
    assert time.monotonic() - ended < 70
