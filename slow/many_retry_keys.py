#!/usr/bin/env python3
"""Has one script use up its 100,000 idempotency keys for the day, and then set and lift masks.

Start it in an empty folder, with the built server in PROGRAM and a free port in PORT.
"""
import pathlib
import sys

sys.dont_write_bytecode = True
sys.path.insert(0, str(pathlib.Path(__file__).resolve().parent.parent / "test"))
from filling import LATER
from service import Platform, Team, at_once

with Platform(STET_MEMORY="1G"):
    team = Team.found("ann", ["backlog", "open"])
    mask = team.mask("backlog")
    team.sends_retry_keys = True
    at_once(lambda _: team.submit("backlog", "orders"), range(100_000))

    team.call("POST", "/classes/open/masks", 429, LATER)
    team.delete(team.mask("open"))
    team.delete(mask)
