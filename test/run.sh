#!/bin/sh
# Tries the built program, $PROGRAM. It runs in an empty folder.
set -eu

"$PROGRAM" > out
grep -q 'Cut Your Own Sail' out
