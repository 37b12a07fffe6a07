# Notes

## Open questions
None.

## Rules that must always hold
1. I get every byte that I asked for and that exists, exactly once, and no other byte.
2. No piece reaches past its slice or past the end of the file.
3. I'm refused as out of range only when none of the bytes that I asked for exist.
4. A large number in my request is never taken for a small one.
5. An overflow is never passed off as a change of policy, nor the reverse, and no difference between the old module and the new planner goes unreported.
6. Every line of my log that isn't ignored is counted exactly once, and no bad or malformed line changes another's result.
7. Every count and total of an audit is exact, however large. The bytes that the old module reads equal wanted − missing + stray + beyond + repeated.
8. A request's harm is `none` just when the old module reads each wanted byte once, and nothing else.
9. An audit's memory may grow with the names and the longest line, but not with the number of lines. A request takes no longer for covering more bytes or slices.
10. With `--request-order`, no piece for a later range comes before one for an earlier range. Without it, my pieces come in the file's order.
11. An audit that skips a malformed or bad line says so on standard error.
12. Given its sizes, `plan` prints only pieces on standard output, whatever the request.
13. No control character from a log reaches the output or a message.

## Other rules
- The old module in legacy/ stands as it is, and its parser wraps too. So the planner and the replay take a request's digits from the parser, and only the old locating step gets its 32-bit values.
- A crash of the old module stops any command with 101.
- A request is `bytes=`, in any case, and then ranges with commas between them. Spaces and tabs may surround a range. An empty item, as in `0-9,,20-29` or after a trailing comma, makes the whole request malformed.
- `-0` and a backward range, such as `9-3`, ask for no bytes, so the rest of the request is still served. Every request for an empty file is out of range.
- With `--request-order`, a shared byte comes once, with the first range that asks for it. That may split a later range, or leave it no pieces. Its pieces come in the file's order, and are never joined to another range's.
- Only `plan` has `--request-order`. The other commands judge the old module against the plan in the file's order.
- Two answers agree if both are refusals, or if they have the same pieces in the same order.
- Wrapping counts as overflow only if it changes the old module's answer. When it does, every value that wrapped is named, even one that would have been harmless alone. That includes a number in a range that the old module never reached, since the parser read it.
- A number that the old parser gets wrong in any other way than by wrapping isn't an overflow. If it changes the old module's answer, the case is unexplained.
- A change of policy is named if its own condition holds, even where another change hides it. So `5-14,0-9` is both put in order and joined. None is named if both policies refuse the request.
- The old module is given the low 32 bits of each size, and refuses every request if that leaves a slice size of 0.
- `compare` and `probe` name no causes for an unexplained case.
- The probe tries each case once, so its counts are of cases that differ.
- In a log, only spaces and tabs are blanks. A comment needn't be UTF-8, so the reason for one with a CR is always its control character. A CR at the very end of a log isn't a line ending.
- A bad line gets one reason, the first that fits: it isn't UTF-8, it has a control character, it lacks a field, its file size is invalid, its slice size is, or its request is too long. It's bad even if its request is malformed too.
- A request's 4,194,304 bytes run from its first character to the line's ending, so blanks after it count. Names and comments have no limit.
- If a log fails partway, the lines that `audit --list` has already listed stay, and it exits with 2. The summed report is never printed in part. The warning of malformed requests is still given, for the lines that were read, as rule 11 asks.
- Names are told apart, and printed, byte for byte. A byte-order mark that follows a blank or any other character isn't dropped.
