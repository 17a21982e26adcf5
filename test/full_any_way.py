#!/usr/bin/env python3
"""Fills a small server with every kind of write, in a drawn order, and then works it hard.

Whatever filled it, and however much of the following has gone before, each open class can be masked
at once and then kept masked, each mask can be lifted or canceled, scheduled masks begin and end, and
each job runs. SEED draws another order.
"""
import os
import random
import sys

sys.dont_write_bytecode = True
from filling import LATER, fill
from service import OPERATOR_TOKEN, Platform, Team, at_once, in_seconds, send, wait_until

MEMORY = "64M"
SHARE = 1000  # how many of each kind of write come before any kind may fill the rest
CLASSES = [f"{number:064}" for number in range(400)]
FULL, OPEN = CLASSES[0], CLASSES[1:]

draw = random.Random(os.environ.get("SEED", "1"))


def job(number, size):
    return {"key": f"{number:0256}", "input": "x" * size}


with Platform(STET_MEMORY="1G") as platform:  # A small server has no room to hash passwords.
    teams = [Team.found(f"ann{number}", [*CLASSES, "timed", "masked"], keys=4) for number in range(4)]
    held_back = [(team, team.mask(FULL)) for team in teams]
    held_back += [(team, team.mask("masked")) for team in teams]
    to_cancel = [(team, team.mask(OPEN[0], LATER)) for team in teams]
    platform.restart(STET_MEMORY=MEMORY)

    def post(number, path, body):
        status, reply = teams[number % 4].send("POST", f"/classes{path}", body)
        return (507, reply) if status == 409 else (status, reply)  # A team's own limit ends it too.

    writes = {
        "large jobs": lambda n: post(n, f"/{FULL}/jobs", job(n, 8000)),
        "small jobs": lambda n: post(n, f"/{FULL}/jobs", job(n + 10**6, 0)),
        "larger inputs": lambda n: post(n, f"/{FULL}/jobs", job(n + 10**6, 1000)),
        "classes": lambda n: post(n, "", {"name": f"more-{n:059}"}),
        "scheduled masks": lambda n: post(n, f"/{OPEN[n // 4 % len(OPEN)]}/masks", LATER),
        "masks on a masked class": lambda n: post(n, "/masked/masks", {}),
        "teams": lambda n: send("POST", "/teams", OPERATOR_TOKEN, {"name": "x" * 80, "member": "ann0"}),
    }

    for team in teams:
        team.mask("timed", {"from": in_seconds(15), "until": in_seconds(16)})
    for team in draw.sample(teams, 2):
        team.sends_retry_keys = True
    for kind in draw.sample(list(writes), len(writes)):
        count = len(fill(lambda n: writes[kind](n) if n < SHARE else (507, None)))
        print(count, kind)
    for kind in ["large jobs", *draw.sample(list(writes), len(writes))]:
        print(len(fill(lambda n: writes[kind](n + SHARE))), "more", kind)
    assert writes["large jobs"](10**7)[1]["error"] == "memory"

    # Each round leaves events and stored replies, and together they're far more than the reserve.
    for round_number in range(12):
        places = [(team, name) for team in teams for name in OPEN]
        draw.shuffle(places)
        masks = at_once(lambda place: (place[0], place[0].mask(place[1], {"until": in_seconds(3600)})), places)
        if round_number % 6 == 5:
            masks += at_once(lambda place: (place[0], place[0].mask(place[1])), places)
        at_once(lambda pair: pair[0].delete(pair[1]), masks)

    wait_until(lambda: not any(team.show("timed")["masks"] for team in teams), "the timed masks ended")
    platform.restart(STET_MEMORY=MEMORY)
    waiting = sum(team.show(FULL)["waiting"] for team in teams)
    for team, mask in to_cancel + held_back:
        team.delete(mask)
    wait_until(lambda: sum(team.show(FULL)["succeeded"] for team in teams) == waiting, "all jobs ran")
    assert len(platform.runner.began) == waiting
    assert all(writes["large jobs"](n)[0] == 202 for n in range(4))
