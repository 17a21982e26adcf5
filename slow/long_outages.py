#!/usr/bin/env python3
"""Sends a job into outages of up to three minutes, and then masks its class. It takes five minutes.

Start it in an empty folder, with the built server in PROGRAM and a free port in PORT.
"""
import pathlib
import sys
import time

sys.dont_write_bytecode = True
sys.path.insert(0, str(pathlib.Path(__file__).resolve().parent.parent / "test"))
from lossy import LossyPlatform, side_by_side


def mask_during_outage(seconds):
    with LossyPlatform() as platform:
        began = time.monotonic()
        platform.runner.lose_packets()
        platform.team.submit("a", "x")
        platform.wait_till(began + 20)
        mask = platform.team.mask("a")
        platform.wait_till(began + seconds)
        platform.runner.heal()

        is_held = platform.is_x_held()
        platform.wait_till(began + seconds + 125)  # Linux waits up to two minutes before it sends again.
        late = platform.runner.puts[-1] - began - 20
        assert not platform.runner.has_put_since(began), f"x came {late:.0f} s into the mask"
        assert is_held
        platform.team.delete(mask)
        platform.expect_x_to_run_once()


def crash_during_outage():
    with LossyPlatform() as platform:
        began = time.monotonic()
        platform.runner.lose_packets(on_new_connections=False)
        platform.team.submit("a", "x")
        platform.wait_till(began + 2)
        window = platform.team.plan(["a"])
        platform.restart()

        platform.wait_for("window_drained")
        drained = time.monotonic()
        assert platform.is_x_held() == ("x" not in platform.runner.began)
        platform.wait_till(began + 45)
        platform.runner.heal()
        platform.wait_till(began + 45 + 90)
        late = platform.runner.puts[-1] - drained
        assert not platform.runner.has_put_since(drained), f"x came {late:.0f} s after the drain"
        platform.team.delete(window)
        platform.expect_x_to_run_once()


side_by_side([(mask_during_outage, 60), (mask_during_outage, 180), (crash_during_outage,)])
