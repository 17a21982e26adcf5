#!/bin/sh
# Runs test/full_long_jobs.py with as many jobs as can have workers.
# Start it in an empty folder, with the built server in PROGRAM and a free port in PORT.
set -e
JOBS=512 exec "$(dirname "$0")/../test/full_long_jobs.py"
