#!/bin/sh
# Prints a million notices on the built program, $PROGRAM, and holds a million, which takes a few
# minutes. Run it in an empty folder.
set -eu
exec "$(dirname "$0")/../test/large.py" 1000000
