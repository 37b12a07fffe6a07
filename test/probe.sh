#!/bin/sh
# Runs the whole probe against the real C module. It exits with 0 only if every case is explained.
set -eu

"$PROGRAM" probe > summary

# The boundaries reach every other verdict, and every cause.
test "$(awk '$1 == 0 { print $2 }' summary)" = "unexplained:"

# The list has as many cases of each verdict as the summary says, and compare repeats one of each.
"$PROGRAM" probe --list > list
for verdict in same policy overflow both masked; do
  counted=$(grep -m 1 "  $verdict: " summary | awk '{ print $1 }' | tr -d ,)
  test "$(grep -c "^$verdict " list)" -eq "$counted"

  arguments=$(grep "^$verdict " list | tail -n 1 | cut -d ' ' -f 2-)
  "$PROGRAM" compare $arguments > out
  test "$(head -n 1 out | cut -d : -f 1)" = "$verdict"
done
