# Reviews

## 2027-01-08, at f1836f4
**No bug found.** All of this was run on the built program.

- **Against a separate model:** the verdicts of 200,000 drawn requests near 0, 2^31, 2^32, 2^63 and 2^64, the harms and counts of 193,236 of them (the rest had too many pieces for the model), and 3,000 plans in each order. All agreed.
- **Unexplained cases:** none in 600,495 requests of up to three ranges on five tiny files, or in probes with either size fixed at its extremes. The probe repeats no case, and `compare` confirms each of its examples.
- **Odd input:** sizes with signs, padding or too many digits, repeated and misplaced flags, zero bytes, bytes that aren't UTF-8, and byte-order marks and CRLFs split between reads.
- **Logs:** through a link, a named pipe and a partly read standard input; cut short, renamed over, emptied and appended to while being read; and given the audit's own output. Also a full disk, a closed output, a missing main.foreign and a killed sandbox, which all exit as README.md says.
- **Size:** a plan of 10,001 ranges takes 0.1 s in request order. A million lines take 13 s and 13 MB, or 700 MB if each has its own name. One line of 4 million ranges takes 13 s and 1.8 GB.

### For the owner to decide
None of these breaks a stated rule, but each could mislead or hurt a user.

1. **With `--request-order`, a range may come back short, or not at all.** In a file of 350 bytes, `bytes=-20,0-` ends its second range at byte 329, and `bytes=0-,-20` prints nothing for its second. No line says which range it's for, so a client that counts each range's bytes would misread the reply. This is the open question in NOTES.md.
2. **Some damaged downloads drop out of an audit with no message, and exit 0.** Each of these asks for `bytes=0-999` of 350 bytes, which the old module refuses.
   - `Episode 2 350 100 bytes=0-999`, whose name has a space and then a number, counts as malformed.
   - `#1.mp3 350 100 bytes=0-999` is a comment.
   - A log whose lines end in CR alone is one line. If it starts with a comment, every count is 0, even under `skipped`.
3. **A log that's cut short inside its last request is judged as it stands.** `a 350 100 bytes=300-349` does no harm, but cut after the dash it's an overrun of 50 bytes, with exit 0. A last line needs no line ending, so nothing warns of it.
4. **A log that changes during an audit may get no warning.** Lines appended after it starts are left out. A log that's overwritten in place with as much text gave one report of 48,006 old lines and 151,994 new ones, with exit 0. One that's emptied does exit with 2, though the message is only "it's busy".
5. **Names are taken byte for byte.** A terminal's escape codes in a name are printed raw, which matters if strangers can choose names. If two logs are joined and the second has a byte-order mark, that becomes part of a name, which is then summed apart from the same name without it.

## 2027-01-08, at d9e7d22
**No bug found.** This review looked where the one above didn't. All of it was run on the built program.

- **The printed text, against a new model:** all that `compare` prints for 20,000 drawn requests, with their causes and pieces. A 200,000-line audit, both listed and summed, with the order of its 29,792 `file` lines, and 7,877 answers of over a million pieces. The counts of verdicts and causes in three probes. All agreed, and README.md's examples run as shown.
- **Opening the log that was named:** names with spaces, `*`, `=`, a leading dash, a newline or bytes that aren't UTF-8; `..` after a link; /dev/stdin and /dev/fd.
- **Streams:** a terminal, a socket, and slow pipes that don't block; a closed or full standard error; and input that's idle for two minutes. A reset socket and a terminal that hangs up both exit with 2, and print no report.
- **The process:** interrupted, stopped and resumed, under `nohup`, on one core, and 24 at once; moved, run through a link, and run with no environment or few descriptors. No interrupted audit printed a report or left a process behind.
- **Size:** a number of 100 million digits, a line of 2.2 GB, and 400,000 ranges that are sorted, shuffled, equal or nested each take under 6 s. Four million malformed lines take 2 MB, and names don't keep their long lines in memory. A million plain lines took 9 s, or 16 s on one core.

### For the owner to decide
These add to the five above, and the likeliest to matter comes first.

1. **A request of `-h` or `--help` makes `plan` succeed.** If a caller passes on a client's header, as in `plan "$RANGE" --file-size 350 --slice-size 100`, those two values put the help on standard output, with exit 0, in place of pieces. `plan --file-size 350 --slice-size 100 -- "$RANGE"` rejects `--help` as malformed, but README.md doesn't show that form.
2. **A log in a slightly different format audits as harmless, with exit 0.** `a 350 100 bytes=0-999` is a refused download. It counts only as malformed if a status such as ` 416` follows it, if the request is in quotes, or if it ends in CR CR LF. So does a cut line that runs into the next, as in `a 350 100 bytes=0-9b 350 100 bytes=0-999`. There's no warning even if every line is malformed. This widens case 2 above.
3. **A log that was rotated by emptying it can put zero bytes in the report.** If its writer doesn't append, the log then starts with a hole, which becomes part of the first name. With a hole of 22,000 bytes and then two requests for `a`, the report had two `file` lines of one request each, and `grep` took it for a binary file. A hole of 500 MB gave a report of 500 MB. The totals were right. This widens case 5 above.
4. **A probe's count of 0 doesn't mean that a verdict can't occur.** `probe --file-size 5000000000 --slice-size 1048576` finds no `masked` case, yet `compare bytes=0-1,8589934592-4294967295` with those sizes is `masked`. A random search found such a miss in 16 of 155 layouts, and none for any other verdict or any cause.
5. **Two extreme cases panic, with exit 101.**
   - Under `ulimit -f 512` in bash, even `plan bytes=0-9 --file-size 350 --slice-size 100` panics, and wrongly blames "too many open files". It works under `ulimit -f 1024`.
   - One malformed line, whose request is `bytes=` and 700 million commas, ends a whole audit with "out of memory" on a machine of 24 GiB, so the good lines get no report. Rule 6 would have it counted and skipped, but README.md leaves out running out of memory, and no real header is that long. Ten million commas are fine.
