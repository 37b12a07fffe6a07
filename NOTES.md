# Notes

## Rules that must always hold
1. I get every byte that I asked for and that exists, exactly once, and no other byte.
2. No piece reaches past its slice or past the end of the file.
3. I'm refused as out of range only when none of the bytes that I asked for exist.
4. A large number in my request is never taken for a small one.
5. With `--request-order`, no piece for a later range comes before one for an earlier range. Without it, my pieces come in the file's order.
6. Given its sizes, `plan` prints only pieces on standard output, whatever the request.
7. An overflow is never passed off as a change of policy, nor the reverse, and no difference between the old module and the new planner goes unreported.
8. Every line of my log that isn't ignored is counted exactly once. A bad or malformed line changes no other line's result, and an audit that skips one says so on standard error, even if the log then fails.
9. Every count and total of an audit is exact, however large. The bytes that the old module reads equal wanted − missing + stray + beyond + repeated.
10. A request's harm is `none` just when the old module reads each wanted byte once, and nothing else.
11. An audit's memory may grow with the names and the longest line, but not with the number of lines. A request takes no longer for covering more bytes or slices.
12. No control character from a log reaches the output or a message.

## Other rules
**Requests**
- `bytes=` may be in any case, and spaces and tabs may surround a range. An empty item, as in `0-9,,20-29` or after a trailing comma, makes the whole request malformed.
- `-0` and a backward range, such as `9-3`, ask for no bytes, so the rest of the request is still served. Every request for an empty file is out of range.

**Comparisons**
- The old module refuses every request if the low 32 bits of the slice size are 0.
- Wrapping counts as overflow only if it changes the old module's answer. When it does, every value that wrapped is named, even one that would have been harmless alone. That includes a number in a range that the old module never reached, since the parser read it.
- A number that the old parser gets wrong in any other way than by wrapping isn't an overflow. If it changes the old module's answer, the case is unexplained.
- A change of policy is named if its own condition holds, even where another change hides it. So `5-14,0-9` is both put in order and joined. None is named if both policies refuse the request.
- `compare` and `probe` name no causes for an unexplained case.
- The probe tries each case once, so its counts are of cases that differ.

**Logs**
- Only spaces and tabs are blanks. A CR at the very end of a log isn't a line ending.
- A comment needn't be UTF-8, so the reason for one with a CR is always its control character. Any other bad line gets the first reason that fits: it isn't UTF-8, it has a control character, it lacks a field, its file size is invalid, its slice size is, or its request is too long. It's bad even if its request is malformed too.
- A request's 4,194,304 bytes run from its first character to the line's ending, so blanks after it count. Names and comments have no limit.
- Names are told apart, and printed, byte for byte. A byte-order mark that follows a blank or any other character isn't dropped.
