#!/bin/sh
# The largest upload of branches, which is too slow for the gate. Run it in an empty folder, with
# PROGRAM, PORT and URL set as they are for the scripts in test/.
set -e
exec "$(dirname "$0")/../test/largest.py" --branches
