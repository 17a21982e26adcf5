#!/usr/bin/env python3
"""Takes repeating windows of the largest size through their occurrences on a full server."""
import sys
import time

sys.dont_write_bytecode = True
from filling import LATER, Backlog
from service import Platform, Team, at_once, in_seconds, wait_until

CLASSES = [f"{number:064}" for number in range(1000)]
REASON = "\N{WRENCH}" * 200
LEAD = 25  # seconds, in which to finish filling the server


def at(seconds):
    """Returns a time that counts from when the scheduled windows begin."""
    return in_seconds(begins + seconds - time.time())


def plan(first, start, end):
    times = {"from": at(start), "until": at(end), "repeat_minutes": 1}
    return team.plan(CLASSES[first : first + 100], REASON, **times)


def state(window):
    return team.get(window)["state"]


with Platform(STET_MEMORY="96M") as platform:
    team = Team.found("ann", CLASSES, keys=20)
    other = Team.found("bo", ["backlog", "open"], keys=20)
    backlog = Backlog(other)
    backlog.add(4500)

    # Most of these are scheduled. One is in effect, so that it recurs without a minute's wait.
    begins = time.time() + LEAD
    scheduled = [plan(number % 9 * 100, 0, 55) for number in range(99)]
    recurring = plan(900, -55, 4)
    assert backlog.fill(), "the server was full before the windows were planned"
    other.call("POST", "/windows", 507, {"classes": ["open"], "reason": "Repair", **LATER})

    # The stored replies take what room is left, and then the end moves without them.
    team.sends_retry_keys = True
    at_once(lambda _: team.call("PATCH", recurring, 200, {"until": at(3)}), range(600))
    team.call("POST", f"{recurring}/end", 204)
    assert state(recurring) == "scheduled" and not team.show(CLASSES[900])["is_masked"]

    wait_until(lambda: all(state(window) == "drained" for window in scheduled), "the windows drained")
    assert 0 <= time.time() - begins < 5
    assert len(team.show(CLASSES[0])["windows"]) == 11
    wait_until(lambda: state(recurring) == "drained", "the window began again")

    for window in scheduled:
        team.call("PATCH", window, 200, {"until": at(58)})
        team.call("POST", f"{window}/end", 204)
        assert state(window) == "scheduled"
    for window in [*scheduled, recurring]:
        team.delete(window)
        other.delete(other.mask("open"))

    assert not any(at_once(lambda name: team.show(name)["is_masked"], CLASSES))
    [event] = team.events(after=team.get("/events")["last"] - 1)
    assert event["kind"] == "window_ended" and event["window"]["reason"] == REASON
