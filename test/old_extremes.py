#!/usr/bin/env python3
"""Starts the server on data from when inputs could be of any depth, and times in any year.

There Ann masked reindex until 9999-12-31T23:59:59-05:00, and submitted inputs that are 200 and 4,096
deep. She also planned a window over backup, from 0001-01-01T00:00:00+01:00 until the same time.
"""
import pathlib
import sys
import zipfile

sys.dont_write_bytecode = True
from service import Platform, RecordingRunner, Team, wait_until

bodies = []


class BodyRecorder(RecordingRunner):
    def run_once(self, job_id, body):
        bodies.append(body.decode())
        super().run_once(job_id, body)


zipfile.ZipFile(pathlib.Path(__file__).parent / "fixtures/before_limits.zip").extractall()
with Platform(BodyRecorder()):
    team = Team.log_in("ann")
    [window] = team.get("/windows")["items"]
    assert window["state"] == "drained" and window["until"] == "+010000-01-01T04:59:59.000Z", window
    assert team.call("PATCH", f"/windows/{window['id']}", 200, {"classes": ["backup"]}) == window

    shown = team.show("reindex")
    assert shown["is_masked"] and shown["waiting"] == 2 and not bodies, shown
    team.delete(f"/classes/reindex/masks/{shown['masks'][0]['id']}")

    # Whether Python can read the deeper one depends on its version, but it has to end.
    wait_until(lambda: team.count_ended("reindex") == 2, "both ended")
    for depth in [200, 4096]:
        assert any(f'"input":{"[" * depth}{"]" * depth},' in body for body in bodies)
