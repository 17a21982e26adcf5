#!/usr/bin/env python3
"""Fills a server with jobs and stored replies, and then opens as many listeners as it takes."""
import sys

sys.dont_write_bytecode = True
from filling import Backlog
from service import CALLERS, Platform, Team, at_once

LISTENERS = 3 * 96  # The library allows three for each MiB.
CLASSES = [f"class-{number}" for number in range(CALLERS)]


def mask_and_lift(name):
    for _ in range(500):
        team.delete(team.mask(name))


with Platform(STET_MEMORY="96M"):
    team, quiet = Team.found("ann", ["backlog", *CLASSES], keys=20), Team.found("bo", [], keys=4)
    backlog = Backlog(team)
    backlog.fill()
    team.sends_retry_keys = True
    at_once(mask_and_lift, CLASSES)

    listeners = [quiet.listen() for _ in range(LISTENERS)]
    at_once(mask_and_lift, CLASSES)
    team.delete(backlog.mask)
