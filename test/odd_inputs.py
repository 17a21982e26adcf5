#!/usr/bin/env python3
"""Submits inputs that are valid JSON but hard to read. Each job has to end, and free its worker."""
import pathlib
import sys
import threading
import time

sys.dont_write_bytecode = True
sys.path.insert(0, str(pathlib.Path(__file__).resolve().parent.parent / "demo"))
from runner import Runner
from service import PORT, call, new_class, start_server

INPUTS = ["[" * 60 + "]" * 60, "1" * 8192, "1e400", r'"\ud800"', r'"\u0000"']

runner = Runner(PORT + 1, "secret", lambda job: None)
threading.Thread(target=runner.serve_forever, daemon=True).start()
server = start_server()
try:
    path, key = new_class("ann")
    for number, job_input in enumerate(INPUTS):
        call("POST", f"{path}/jobs", key, 202, f'{{"key": "{number}", "input": {job_input}}}')

    deadline = time.monotonic() + 60
    while (counts := call("GET", path, key, 200))["succeeded"] + counts["failed"] < len(INPUTS):
        assert time.monotonic() < deadline, f"some jobs never ended: {counts}"
        time.sleep(0.05)

    # Whether Python can read the second depends on its version.
    assert counts["succeeded"] >= 4, counts
finally:
    server.kill()
