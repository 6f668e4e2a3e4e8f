#!/bin/sh
# Adds the longest files, the largest merges of documents, and long branches of 500 components, to
# test/largest.py. That takes over a minute. Run it in an empty folder, with the built program in
# PROGRAM, a free port in PORT, and that port's address in URL.
set -e
exec "$(dirname "$0")/../test/largest.py" --longest-files
