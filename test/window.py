#!/usr/bin/env python3
"""Takes the built server through a maintenance window, with real sockets, files and a kill.

One team fills its line with the largest jobs. slow/full_line.sh fills it to its limit.
"""
import os
import pathlib
import sys
import threading
import time
from concurrent.futures import ThreadPoolExecutor

sys.dont_write_bytecode = True
sys.path.insert(0, str(pathlib.Path(__file__).resolve().parent.parent / "demo"))
from runner import Runner
from service import MAX_WAITING, PORT, call, new_class, start_server

JOBS = int(os.environ.get("JOBS", 2000))
LARGEST_INPUT = "x" * 8190  # Its quotes bring it to 8 KiB.


def wait_until(condition):
    deadline = time.monotonic() + 60 + JOBS / 50
    while not condition():
        assert time.monotonic() < deadline, "the jobs didn't finish"
        time.sleep(0.05)


def waiting_keys(path, token):
    keys, cursor = [], ""
    while cursor is not None:
        page = call("GET", f"{path}/waiting?limit=200&from={cursor}", token, 200)
        keys += [job["key"] for job in page["items"]]
        cursor = page["next"]
    return keys


began = []  # each job's key, and whether it had the newest input
runner = Runner(PORT + 1, "secret", lambda job: began.append((job["key"], job["input"] == LARGEST_INPUT)))
threading.Thread(target=runner.serve_forever, daemon=True).start()
server = start_server()
try:
    (busy, busy_key), (quiet, quiet_key) = new_class("ann"), new_class("bo")
    mask = call("POST", f"{busy}/masks", busy_key, 201, {})["id"]

    def submit(number, job_input=LARGEST_INPUT, status=202):
        call("POST", f"{busy}/jobs", busy_key, status, {"key": f"{number:0256}", "input": job_input})

    clock = time.monotonic()
    with ThreadPoolExecutor(16) as pool:
        list(pool.map(lambda number: submit(number, "stale"), range(100)))
        list(pool.map(submit, range(JOBS)))
    print(f"submitted {JOBS} jobs in {time.monotonic() - clock:.1f} s")
    if JOBS == MAX_WAITING:
        submit(JOBS, status=409)
    submit(0)  # A replacement needs no room.

    line = waiting_keys(busy, busy_key)
    server.kill()
    server.wait()
    server = start_server()
    assert waiting_keys(busy, busy_key) == line and len(line) == JOBS
    assert call("GET", busy, busy_key, 200)["merged"] == 101
    assert not began

    clock = time.monotonic()
    call("DELETE", f"{busy}/masks/{mask}", busy_key, 204)
    call("POST", f"{quiet}/jobs", quiet_key, 202, {"key": "quiet", "input": LARGEST_INPUT})
    wait_until(lambda: call("GET", busy, busy_key, 200)["succeeded"] == JOBS)
    print(f"ran them in {time.monotonic() - clock:.1f} s")
    assert sorted(began) == sorted((key, True) for key in line + ["quiet"])

    keys = [key for key, _ in began]
    assert keys.index("quiet") < JOBS / 2, "the backlog held up the other team"
    keys.remove("quiet")

    # A team has eight workers, so a job can only reach the runner ahead of seven earlier ones.
    place = {key: number for number, key in enumerate(line)}
    assert all(place[key] - number < 8 for number, key in enumerate(keys))
    print(sum(place[key] != number for number, key in enumerate(keys)), "arrived out of place")

    server.terminate()
    assert server.wait(20) == 0, "the server didn't stop cleanly"
finally:
    server.kill()
