#!/bin/sh
# Runs the built program's plan command on its largest inputs.
set -eu
largest=9223372036854775807

# The largest file, with numbers beyond 64 bits.
"$PROGRAM" plan bytes=1-99999999999999999999999 \
  --file-size $largest --slice-size 4611686018427387904 > out
printf '0 1 4611686018427387903\n1 0 4611686018427387903\n' | diff - out

# A tebibyte and one byte, which is over a million pieces.
"$PROGRAM" plan bytes=0- --file-size 1099511627777 --slice-size 1048576 > out
test "$(wc -l < out)" -eq 1048577
test "$(tail -n 1 out)" = "1048576 0 1"

# Pieces are printed as they're reached, so even a plan that no memory could hold begins at once.
"$PROGRAM" plan bytes=0- --file-size $largest --slice-size 1 | head -n 2 > out
printf '0 0 1\n1 0 1\n' | diff - out

# Nearly as many ranges as fit in one argument, each overlapping the one before, in falling order.
ranges=$(awk 'BEGIN { for (i = 12000; i > 0; i--) printf "%d-%d,", i, i + 1 }')
"$PROGRAM" plan "bytes=${ranges}0-0" --file-size 20000 --slice-size 10000 > out
printf '0 0 10000\n1 0 2002\n' | diff - out

# In request order, each of those ranges has only the byte that the one before didn't ask for.
"$PROGRAM" plan "bytes=${ranges}0-0" --file-size 20000 --slice-size 20000 --request-order > out
awk 'BEGIN { print 0, 12000, 2; for (i = 11999; i >= 0; i--) print 0, i, 1 }' | diff - out

# As many ranges again, with gaps between them, which a last range fills.
ranges=$(awk 'BEGIN { for (i = 22999; i > 0; i -= 2) printf "%d-%d,", i, i }')
"$PROGRAM" plan "bytes=${ranges}0-" --file-size 23000 --slice-size 23000 --request-order > out
awk 'BEGIN {
  for (i = 22999; i > 0; i -= 2) print 0, i, 1
  for (i = 0; i < 23000; i += 2) print 0, i, 1
}' | diff - out

# A plan in request order begins at once too.
"$PROGRAM" plan bytes=-1,0- --file-size $largest --slice-size 1 --request-order | head -n 2 > out
printf '9223372036854775806 0 1\n0 0 1\n' | diff - out

# A plan that couldn't be written whole isn't taken for a success, or for a refusal.
code=0
"$PROGRAM" plan bytes=0- --file-size 350 --slice-size 100 >&- 2> errors || code=$?
test $code -eq 101

{ "$PROGRAM" plan bytes=0- --file-size $largest --slice-size 1 || echo $? > code; } | head -n 1 > out
test "$(cat code)" -eq 141
