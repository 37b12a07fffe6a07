#!/bin/sh
# Runs the built program's compare command on its largest input.
set -eu

# Nearly as many ranges as fit in one argument, each of which the old module serves in three runs.
ranges=$(awk 'BEGIN { for (i = 0; i < 30000; i++) printf "1-4," }')
"$PROGRAM" compare "bytes=${ranges}1-4" --file-size 6 --slice-size 2 > out
test "$(head -n 1 out | cut -d : -f 1)" = policy
test "$(grep -c '^  slice ' out)" -eq $((3 * 30001 + 3))
