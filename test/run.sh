#!/bin/sh
# Tries the built program, $PROGRAM. It runs in an empty folder.
set -eu

"$PROGRAM" db init --capacity 1M
"$PROGRAM" db study wing --accuracy 10
"$PROGRAM" db list | grep -qF 'wing: requires ±10'
