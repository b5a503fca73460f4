#!/bin/sh
# Compares the levels on forty leaves, which takes some minutes. Hard's lead over normal is about a
# cell a game, so luck can decide it on the gate's three. Run this after changing how the computer
# plays, and after `stet build`.
set -eu
top=$(cd "$(dirname "$0")/.." && pwd)
folder=$(mktemp -d)
trap 'rm -r "$folder"' EXIT
cd "$folder"
LEAVES=40 PROGRAM="$top/tmp/main" sh "$top/test/run.sh"
