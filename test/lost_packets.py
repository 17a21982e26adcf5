#!/usr/bin/env python3
"""Sends a job into each kind of packet loss, and then covers its class, with and without a crash.

The end of the outage brings the runner nothing, the job is held unless the runner already had it, and
it runs once in all. SEED draws other covers and times.
"""
import os
import random
import sys
import time

sys.dont_write_bytecode = True
from lossy import LossyPlatform, side_by_side

LIMIT = 10  # seconds, as in OPERATING.md when TLS isn't held up

LOSSES = {
    "everything": {},
    "open connections": {"on_new_connections": False},
    "large packets": {"larger_than": 4000},  # New connections open, and then lose the job.
}

draw = random.Random(os.environ.get("SEED", "1"))


def check(loss, scheme, crashes, cover, delay):
    with LossyPlatform(scheme) as platform:
        platform.runner.lose_packets(**LOSSES[loss])
        platform.team.submit("a", "x", "x" * 8000)
        platform.wait_till(time.monotonic() + delay)
        path = platform.team.mask("a") if cover == "mask" else platform.team.plan(["a"])
        too_late = time.monotonic() + LIMIT
        if crashes:
            platform.restart()
        platform.wait_till(too_late)
        platform.runner.heal()

        is_held = platform.is_x_held()
        assert not platform.runner.has_put_since(too_late), "the end of the outage brought x"
        assert is_held == ("x" not in platform.runner.began)
        if cover == "window":
            platform.wait_for("window_drained")
        platform.team.delete(path)
        platform.expect_x_to_run_once()


side_by_side([
    (check, loss, scheme, crashes, draw.choice(["mask", "window"]), draw.randint(1, 7))
    for loss in LOSSES
    for scheme in ["http", "https"]
    for crashes in [False, True]
])
