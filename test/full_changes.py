#!/usr/bin/env python3
"""Changes the classes of windows of the largest size, with room and then on a full server."""
import sys

sys.dont_write_bytecode = True
from filling import Backlog
from service import Platform, Team, at_once, in_seconds

CLASSES = [f"{number:064}" for number in range(200)]
FIRST, SECOND = CLASSES[:100], CLASSES[100:]


def cover(window, classes, **more):
    shown = team.call("PATCH", window, 200, {"classes": classes, **more})
    assert shown["classes"] == classes and shown["state"] == "drained", shown


def masked():
    return [name for name in CLASSES if team.show(name)["is_masked"]]


with Platform(STET_MEMORY="96M"):
    team = Team.found("ann", [*CLASSES, "backlog"], keys=20)

    # The largest change swaps all of a window's classes, among as many windows as a team may have.
    window, *others = [team.plan(SECOND, "\N{WRENCH}" * 200) for _ in range(100)]
    at_once(lambda each: cover(each, FIRST), [window, *others])
    assert masked() == FIRST and len(team.show(FIRST[0])["windows"]) == 100
    for each in others:
        team.delete(each)

    Backlog(team).fill()

    # The stored replies take what room is left, and then a change that adds no class goes without.
    team.sends_retry_keys = True
    at_once(lambda number: cover(window, FIRST[number % 2 :: 2] + FIRST[1 - number % 2 :: 2]), range(600))

    was = team.get(window)
    team.call("PATCH", window, 507, {"classes": SECOND[:1], "until": in_seconds(3600)})
    assert team.get(window) == was and masked() == FIRST

    cover(window, FIRST[:50])
    assert masked() == FIRST[:50]
    cover(window, FIRST[:49], until=in_seconds(3600))

    team.mask(FIRST[0])
    team.delete(window)
    assert masked() == FIRST[:1]
