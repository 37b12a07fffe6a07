# Reviews

## 2027-01-08, at f1836f4
**No bug found.** All of this was run on the built program.

- **Against a separate model:** the verdicts of 200,000 drawn requests near 0, 2^31, 2^32, 2^63 and 2^64, the harms and counts of 193,236 of them (the rest had too many pieces for the model), and 3,000 plans in each order. All agreed.
- **Unexplained cases:** none in 600,495 requests of up to three ranges on five tiny files, or in probes with either size fixed at its extremes. The probe repeats no case, and `compare` confirms each of its examples.
- **Odd input:** sizes with signs, padding or too many digits, repeated and misplaced flags, zero bytes, bytes that aren't UTF-8, and byte-order marks and CRLFs split between reads.
- **Logs:** through a link, a named pipe and a partly read standard input; cut short, renamed over, emptied and appended to while being read; and given the audit's own output. Also a full disk, a closed output, a missing main.foreign and a killed sandbox, which all exit as README.md says.
- **Size:** a plan of 10,001 ranges takes 0.1 s in request order. A million lines take 13 s and 13 MB, or 700 MB if each has its own name. One line of 4 million ranges takes 13 s and 1.8 GB.

### For the owner to decide
None of these breaks a stated rule, but each could mislead or hurt a user.

1. **With `--request-order`, a range may come back short, or not at all.** In a file of 350 bytes, `bytes=-20,0-` ends its second range at byte 329, and `bytes=0-,-20` prints nothing for its second. No line says which range it's for, so a client that counts each range's bytes would misread the reply. This is the open question in NOTES.md.
2. **Some damaged downloads drop out of an audit with no message, and exit 0.** Each of these asks for `bytes=0-999` of 350 bytes, which the old module refuses.
   - `Episode 2 350 100 bytes=0-999`, whose name has a space and then a number, counts as malformed.
   - `#1.mp3 350 100 bytes=0-999` is a comment.
   - A log whose lines end in CR alone is one line. If it starts with a comment, every count is 0, even under `skipped`.
3. **A log that's cut short inside its last request is judged as it stands.** `a 350 100 bytes=300-349` does no harm, but cut after the dash it's an overrun of 50 bytes, with exit 0. A last line needs no line ending, so nothing warns of it.
4. **A log that changes during an audit may get no warning.** Lines appended after it starts are left out. A log that's overwritten in place with as much text gave one report of 48,006 old lines and 151,994 new ones, with exit 0. One that's emptied does exit with 2, though the message is only "it's busy".
5. **Names are taken byte for byte.** A terminal's escape codes in a name are printed raw, which matters if strangers can choose names. If two logs are joined and the second has a byte-order mark, that becomes part of a name, which is then summed apart from the same name without it.
