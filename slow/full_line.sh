#!/bin/sh
# Runs test/masked_backlog.py with as many jobs as a team may have waiting, which writes about 500 MB.
# Start it in an empty folder, with the built server in PROGRAM and a free port in PORT.
set -e
JOBS=50000 exec "$(dirname "$0")/../test/masked_backlog.py"
