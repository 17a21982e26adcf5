#!/usr/bin/env python3
"""Prolongs a mask that's about to end, on a server that another team has filled."""
import sys

sys.dont_write_bytecode = True
from filling import Backlog
from service import Platform, Team, in_seconds, wait_until

LEAD = 25  # seconds, in which to finish filling the server

with Platform(STET_MEMORY="96M") as platform:
    team = Team.found("ann", ["a"])
    backlog = Backlog(Team.found("bo", ["backlog"], keys=20))
    backlog.add(4500)
    team.mask("a", {"until": in_seconds(LEAD)})
    team.submit("a", "x")
    backlog.fill()

    prolonged = team.mask("a")
    assert len(team.show("a")["masks"]) == 2
    wait_until(lambda: len(team.show("a")["masks"]) == 1, "the first mask ended")
    platform.restart()
    assert [event["kind"] for event in team.events()] == ["class_masked"]
    assert team.show("a")["waiting"] == 1 and not platform.runner.began

    team.delete(prolonged)
    wait_until(lambda: platform.runner.began == ["x"], "x ran")
