#!/bin/sh
# Prints a million notices on the built program, $PROGRAM, which takes about a minute. Run it in an
# empty folder.
set -eu
exec "$(dirname "$0")/../test/large.py" 1000000
