#!/usr/bin/env python3
"""Submits inputs that are valid JSON but hard to read. Each job has to end, and free its worker."""
import sys

sys.dont_write_bytecode = True
from service import Platform, call, new_class, wait_until

INPUTS = ["[" * 60 + "]" * 60, "1" * 8192, "1e400", r'"\ud800"', r'"\u0000"']

with Platform():
    path, key = new_class("ann")
    for number, job_input in enumerate(INPUTS):
        call("POST", f"{path}/jobs", key, 202, f'{{"key": "{number}", "input": {job_input}}}')

    wait_until(lambda: sum(call("GET", path, key, 200)[end] for end in ["succeeded", "failed"]) == len(INPUTS), "all ended", 60)

    # Whether Python can read the second depends on its version.
    counts = call("GET", path, key, 200)
    assert counts["succeeded"] >= 4, counts
