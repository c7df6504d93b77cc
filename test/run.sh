#!/bin/sh
# Tries the built program, $PROGRAM, with no services to call.
set -eu

"$PROGRAM" --help | grep -q -- --through

code=0
env -u TIME_URL "$PROGRAM" 2> err || code=$?
[ "$code" = 2 ]
grep -q TIME_URL err
