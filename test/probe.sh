#!/bin/sh
# Runs the whole probe against the real C module. It exits with 0 only if every case is explained.
set -eu

"$PROGRAM" probe > summary

# The boundaries reach every other verdict, and every cause.
test "$(awk '$1 == 0 { print $2 }' summary)" = "unexplained:"

# The list has as many cases of each verdict as the summary says, and compare repeats one of each.
"$PROGRAM" probe --list > list
for verdict in same policy overflow both masked; do
  counted=$(grep -m 1 "  $verdict: " summary | awk '{ print $1 }' | tr -d ,)
  test "$(grep -c "^$verdict " list)" -eq "$counted"

  arguments=$(grep "^$verdict " list | tail -n 1 | cut -d ' ' -f 2-)
  "$PROGRAM" compare $arguments > out
  test "$(head -n 1 out | cut -d : -f 1)" = "$verdict"
done

# Nearly as many ranges as fit in one argument, each of which the old module serves in three runs.
ranges=$(awk 'BEGIN { for (i = 0; i < 30000; i++) printf "1-4," }')
"$PROGRAM" compare "bytes=${ranges}1-4" --file-size 6 --slice-size 2 > out
test "$(head -n 1 out | cut -d : -f 1)" = policy
test "$(grep -c '^  slice ' out)" -eq $((3 * 30001 + 3))
