#!/usr/bin/env python3
"""Runs README.md's examples as they're shown, but on free ports and with the server that was just built."""
import os
import pathlib
import signal
import subprocess
import sys

sys.dont_write_bytecode = True
from service import PORT, TOP, wait_until

sections = (TOP / "README.md").read_text().split("\n## Running it")[1].split("\n## Routes")[0]
example = "\n".join(line[4:] for line in sections.splitlines() if line.startswith("    "))
example = example.replace(":8080", f":{PORT}").replace(":9090", f":{PORT + 1}")
os.mkdir("tmp")
os.symlink(os.environ["PROGRAM"], "tmp/main")
os.symlink(TOP / "demo", "demo")

output = pathlib.Path("output")
shell = subprocess.Popen(["bash", "-ec", example], stdout=output.open("a"), start_new_session=True)
try:
    assert shell.wait(60) == 0
    jobs = ["'key': 'orders', 'input': {'version': 2}, 'merged': 1", "'key': 'during the repair'"]
    wait_until(lambda: all(job in output.read_text() for job in jobs), "the runner printed the jobs", 60)
    assert "It's safe to begin." in output.read_text() and '"window_ended"' in output.read_text()
    assert "It's safe to touch reports." in output.read_text()
    assert '"class_reopened"' in output.read_text() and '"error"' not in output.read_text()
finally:
    print(output.read_text())
    os.killpg(shell.pid, signal.SIGKILL)  # the server and the runner
