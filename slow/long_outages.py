#!/usr/bin/env python3
"""Sends a job into outages of up to three minutes, and then masks its class. It takes five minutes.

Start it in an empty folder, with the built server in PROGRAM and a free port in PORT.
"""
import pathlib
import sys
import time

sys.dont_write_bytecode = True
sys.path.insert(0, str(pathlib.Path(__file__).resolve().parent.parent / "test"))
from lossy import Site, side_by_side


def mask_during_outage(seconds):
    with Site() as site:
        began = time.monotonic()
        site.runner.lose_packets()
        site.submit("x")
        site.wait_till(began + 20)
        mask = site.team.mask("a")
        site.wait_till(began + seconds)
        site.runner.heal()

        is_held = site.is_x_held()
        site.wait_till(began + seconds + 125)  # Linux waits up to two minutes before it sends again.
        assert not site.runner.has_put_since(began), f"x came {site.runner.puts[-1] - began - 20:.0f} s into the mask"
        assert is_held
        site.team.lift(mask)
        site.expect_x_to_run_once()


def crash_during_outage():
    with Site() as site:
        began = time.monotonic()
        site.runner.lose_packets(on_new_connections=False)
        site.submit("x")
        site.wait_till(began + 2)
        window = site.team.plan(["a"])
        site.crash()

        site.wait_for("window_drained")
        drained = time.monotonic()
        assert site.is_x_held() == ("x" not in site.runner.began)
        site.wait_till(began + 45)
        site.runner.heal()
        site.wait_till(began + 45 + 90)
        assert not site.runner.has_put_since(drained), f"x came {site.runner.puts[-1] - drained:.0f} s after the drain"
        site.team.windows("DELETE", window, 204)
        site.expect_x_to_run_once()


side_by_side([(mask_during_outage, 60), (mask_during_outage, 180), (crash_during_outage,)])
