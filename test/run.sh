#!/bin/sh
# Tests the command line of the built program, $PROGRAM. It runs in an empty folder.
set -eu

"$PROGRAM" --help | grep -q usage

code=0
"$PROGRAM" -d station serve 2> err || code=$?
test $code = 2
