# Notes

## Open questions
- **What did the old module really do?** SPEC.md has it "written first" and gives no source, so legacy/ was written for this project. Its policy is a guess from what the command is said to add: it doesn't clip, doesn't join, and takes the final slice to be full.
- **Does the old parser wrap too, or only the locating step?** Here both do. The parser is kept, so the planner and the replay take a request's digits from it. Only the old locating step gets its 32-bit values.
- **Is a backward range, such as `9-3`, malformed?** HTTP calls it invalid. Here it asks for no bytes, so the rest of its request is still served.
- **Should an empty item, as in `bytes=0-9,,20-29`, be ignored?** HTTP asks a server to ignore it. Here the old parser is kept, and it calls the whole request malformed.
- **Should the probe carry on if the old module crashes?** Here it stops with 101, without a summary and without naming the case. The alternative is a verdict for a crash. No request is known to crash the module in legacy/, so this matters if another one is put there.

## Rules that must always hold
1. I get every byte that I asked for and that exists, exactly once, and no other byte.
2. No piece reaches past its slice or past the end of the file.
3. I'm refused as out of range only when none of the bytes that I asked for exist.
4. A large number in my request is never taken for a small one.
5. An overflow is never passed off as a change of policy, nor the reverse, and no difference between the old module and the new planner goes unreported.

## Other rules
- A request is `bytes=`, in any case, and then ranges with commas between them. Spaces and tabs may surround a range. An empty item, as after a trailing comma, makes the whole request malformed.
- `-0` asks for no bytes, and every request for an empty file is out of range.
- Two answers agree if both are refusals, or if they have the same pieces in the same order.
- Wrapping counts as overflow only if it changes the old module's answer. When it does, every value that wrapped is named, even one that would have been harmless alone. That includes a number in a range that the old module never reached, since the parser read it.
- A number that the old parser gets wrong in any other way than by wrapping isn't an overflow. If it changes the old module's answer, the case is unexplained.
- A change of policy is named if its own condition holds, even where another change hides it. So `5-14,0-9` is both put in order and joined. None is named if both policies refuse the request.
- The old module is given the low 32 bits of each size, and refuses every request if that leaves a slice size of 0.
- `compare` and `probe` name no causes for an unexplained case.
- The probe tries each case once, so its counts are of cases that differ.
