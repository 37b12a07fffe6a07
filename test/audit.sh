#!/bin/sh
# Runs the built program's audit command on its largest inputs.
set -eu

# A million lines through a pipe, with totals beyond 64 bits. For each, the old module reads the first
# byte of slices 0 to 2^32 - 2, of which 2^31 exist, so this would never end if they were visited.
awk 'BEGIN { for (i = 0; i < 1000000; i++) print "disk 9223372036854775807 4294967297 bytes=0-" }' \
  | "$PROGRAM" audit - > out
sums="requests=1000000 wrong=1000000 refused=0 overrun=0 doubled=0"
sums="$sums missing=9223372034707292159000000 stray=0 beyond=2147483647000000 repeated=0"
diff - out <<END
file disk $sums
total $sums
verdicts same=0 policy=0 overflow=0 both=1000000 masked=0 unexplained=0
skipped malformed=0 bad=0
END

# One line of 200,000 ranges in falling order, which ask for 3 bytes of every 10 in the first slice.
# The old module takes a slice to have 10 bytes, so it reads 3 from each of slices 0 to 199,999.
# Slices 0 to 1,000 exist.
awk 'BEGIN {
  printf "wide 4294969296000 4294967306 bytes="
  for (i = 199999; i > 0; i--) printf "%d-%d,", 10 * i, 10 * i + 2
  print "0-2"
}' > long.log
"$PROGRAM" audit long.log --list > out
echo "1 wide both wrong 599997 3000 596997 0" | diff - out

# The most ranges that a request can have, in just 4 MiB, and then a blank too many. Each range reads
# the 50 bytes of the file's last slice, and 50 more.
awk 'BEGIN {
  for (line = 0; line < 2; line++) {
    printf "most 50 100 bytes="
    for (i = 1; i < 1398099; i++) printf "0-,"
    printf "0-  %s\r\n", line ? " " : ""
  }
}' > most.log
code=0
"$PROGRAM" audit most.log --list > out 2> errors || code=$?
test $code -eq 4
printf '1 most policy overrun 0 0 50 139809800\n2 bad\n' | diff - out

# A request of 700 million commas costs only its own line.
code=0
{
  printf 'a 350 100 bytes=0-999\nb 350 100 bytes='
  head -c 700000000 /dev/zero | tr '\0' ,
  printf '\na 350 100 bytes=0-999\n'
} | "$PROGRAM" audit - > out 2> errors || code=$?
echo "byteranges: line 2: the request is longer than 4194304 bytes" | diff - errors
test $code -eq 4
sums="requests=2 wrong=0 refused=2 overrun=0 doubled=0 missing=700 stray=0 beyond=0 repeated=0"
diff - out <<END
file a $sums
total $sums
verdicts same=0 policy=2 overflow=0 both=0 masked=0 unexplained=0
skipped malformed=0 bad=1
END

# However many lines are bad, each gets its message.
code=0
awk 'BEGIN { for (i = 0; i < 1000000; i++) print "bad" }' > bad.log
"$PROGRAM" audit bad.log > out 2> errors || code=$?
test $code -eq 4
test "$(tail -n 1 out)" = "skipped malformed=0 bad=1000000"
test "$(grep -c '^byteranges: line ' errors)" -eq 1000000

# A folder or a closed input isn't taken for an empty log.
for log in . -; do
  code=0
  "$PROGRAM" audit $log <&- > out 2> errors || code=$?
  test $code -eq 2
  test ! -s out
  test -s errors
done
