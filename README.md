# byteranges

Turns a request such as `bytes=0-99,500-,-20` into the pieces to read from a file that's stored in equal slices. It replaces the locating step of the C module in legacy/, whose 32-bit arithmetic wraps, shows where and why the two differ, and audits a log for the downloads that were damaged. That module still parses every request, in a sandbox.

Build it with `stet build`, which needs a C compiler. That writes tmp/main, and the folder main.foreign that has to stay beside it.

## Planning a request
Each line is a piece: the slice, counted from 0, the offset in that slice, and the length.

    $ tmp/main plan bytes=-20,90-150,140-209,999- --file-size 350 --slice-size 100
    0 90 10
    1 0 100
    2 0 10
    3 30 20

Pieces come in the file's order. With `--request-order`, they come range by range as the request has them, for a client such as a video player that needs the file's end first.

    $ tmp/main plan bytes=-20,0-149 --file-size 350 --slice-size 100 --request-order
    3 30 20
    0 0 100
    1 0 50

Pieces of different ranges then aren't joined, even where they touch. Each byte still comes only once, with the first range that asks for it.

    $ tmp/main plan bytes=10-19,0-29 --file-size 350 --slice-size 100 --request-order
    0 10 10
    0 0 10
    0 20 10

Only `plan` has this flag. The other commands judge the old module against the plan in the file's order.

Put a request that you don't trust, such as a client's header, last and after `--`, so that it's never read as an option. The same goes for `compare`.

    $ tmp/main plan --file-size 350 --slice-size 100 -- "$RANGE"

These two commands print their help only if a single word follows the command, as in `plan --help`. With more words, a request for help gets a message on standard error, and exit 2.

## Comparing one request with the old module

    $ tmp/main compare bytes=-100 --file-size 5000000000 --slice-size 1048576
    both: they differ by overflow and by policy
      overflow: the file's size wraps
      policy: a short final slice is read only to the file's end
    old module:
      slice 672: offset 389532, length 659044
    old policy, without overflow:
      slice 4768: offset 389532, length 659044
    new planner:
      slice 4768: offset 389532, length 100

The old locating step is replayed twice in Stet. With wrapping, the replay has to give the C module's answer. With exact arithmetic, it gives the answer that the old policy intended.

| Verdict | Meaning |
|-|-|
| same | The old module, the old policy and the planner all agree. |
| policy | The old module did what it intended, and the planner differs on purpose. |
| overflow | Without wrapping, the old module would have agreed with the planner. |
| both | Wrapping changed the old answer, and the policies differ too. |
| masked | The same, but the two cancel out, so the old module is right by luck. |
| unexplained | The replay or the changes below don't account for the answers, so there's another bug. |

| The deliberate changes | Old module | Planner |
|-|-|-|
| A range with no bytes in the file | refuses the request | skips the range |
| A range partly outside the file | refuses the request | clips the range |
| `FIRST-` or `-COUNT`, with a short final slice | reads that slice as if it were full | stops at the file's end |
| Ranges out of order | keeps the request's order | uses the file's order |
| Ranges that overlap or touch | serves each one | joins them |

## Probing the boundaries

    $ tmp/main probe
    Verdicts on 276,520 cases
      120,174  same: the answers agree
                 as in bytes=0-0 --file-size 0 --slice-size 1
    ...

This takes about a second. It compares sizes and ranges on, and a byte to each side of, zero, the first and last seams between slices, the file's end, the point where rounding up to whole slices wraps, 2^31, 2^32 and 2^63, and for ranges 2^64 too. The old module only gets the low 32 bits of a size, so from 4 GiB on, the boundaries that it sees are tried as well as the true ones. It counts each verdict and cause, with an example to pass to `compare`. A count of 0 means only that none of the cases tried had that verdict or cause. `--file-size` and `--slice-size` each fix that size, and `--list` prints every case with its verdict.

## Auditing a log
Each line of a log is `NAME FILE_SIZE SLICE_SIZE REQUEST`, with spaces or tabs between the fields. Lines end in LF or CRLF, and byte-order marks at the start of any line are dropped. Blank lines are ignored, and so are comments, which start with `#`. So a name can't have blanks or start with `#`. Give the log's path, or `-` for standard input.

    $ cat day.log
    # name size slice request
    film.mkv 5000000000 1048576 bytes=0-1048575
    film.mkv 5000000000 1048576 bytes=4500000000-4500000099
    notes.pdf 350 100 bytes=300-
    notes.pdf 350 100 bytes=5-14, 0-9
    logo.png 200 100 bytes=0-9,,20-29

    $ tmp/main audit day.log
    byteranges: warning: malformed requests skipped: 1, the first on line 6
    file film.mkv requests=2 wrong=1 refused=0 overrun=0 doubled=0 missing=100 stray=100 beyond=0 repeated=0
    file notes.pdf requests=2 wrong=0 refused=0 overrun=1 doubled=1 missing=0 stray=0 beyond=50 repeated=5
    total requests=4 wrong=1 refused=0 overrun=1 doubled=1 missing=100 stray=100 beyond=50 repeated=5
    verdicts same=1 policy=2 overflow=1 both=0 masked=0 unexplained=0
    skipped malformed=1 bad=0

    $ tmp/main audit day.log --list
    2 film.mkv same none 0 0 0 0
    3 film.mkv overflow wrong 100 100 0 0
    4 notes.pdf policy overrun 0 0 50 0
    5 notes.pdf policy doubled 0 0 0 5
    6 logo.png malformed
    byteranges: warning: malformed requests skipped: 1, the first on line 6

Each request gets `compare`'s verdict, a harm, and four counts from the old module's own answer. A piece reads from SLICE × the true slice size + OFFSET, and the wanted bytes are those that `plan` covers. `--list` prints `LINE NAME VERDICT HARM MISSING STRAY BEYOND REPEATED`.

| Count | Meaning |
|-|-|
| missing | Wanted bytes that it doesn't read |
| stray | Distinct bytes that it reads, in the file but not wanted |
| beyond | Distinct positions that it reads past the file's end |
| repeated | Reads of any position after the first read of it |

| Harm, the first that fits | When |
|-|-|
| refused | The old module refused, yet bytes are missing |
| wrong | Bytes are missing or stray |
| overrun | It read beyond the file |
| doubled | It repeated a read |
| none | It read each wanted byte once, and nothing else |

A name with any harm gets a `file` line, which sums all its requests. Most wrong comes first, then most refused, overrun and doubled, and then the name in byte order.

A line is **bad** if it isn't UTF-8, has a control character (U+0000 to U+001F, or U+007F to U+009F) other than a tab or its ending, lacks a field, has a size that isn't plain digits within `plan`'s limits, or has a request of more than 4,194,304 bytes. A comment is bad only if it has a CR apart from its ending. A bad line is reported on standard error with its number and the reason, and listed as `LINE bad`. A request that the parser rejects is **malformed**, as when another column follows it. Once the log is read, one warning on standard error gives the count of those, and the first one's line. Both count only under `skipped`.

A last line with no line ending is counted as it stands. Unless it's ignored, it also gets a warning that it may be cut short, which doesn't change the exit code. Changes to a log during its audit may go unnoticed.

A million lines take about 8 seconds. Memory grows only with the names and the longest line. A line is read whole even if it's bad, which takes about twice its size. A request with as many ranges as fit can take 700 MB.

## Exit codes
1 means that `plan` refused the request as out of range, 2 that the command line or its request is malformed or that `audit` couldn't read its log, 3 that `compare`, `probe` or `audit` found an unexplained case, and 4 that `audit` found none, but met a bad line, or met malformed requests and judged no request at all. A difference that's explained exits with 0, whatever harm it did.

The command also exits with 2 if main.foreign is missing, with 101 if its output can't be written or the C module crashes, and with 141 if a pipe's reader stops early. Only use what it printed if it exits with 0, 3 or 4. `audit --list` prints as it reads, so it may have listed some lines before its log failed.

## What's proved
These hold for every file size and slice size up to 2^63 - 1, and for ranges with any number of digits. Three gaps apply throughout, and are only tested:
- **Reading the input.** The proofs start once the command line has been read, a log has been split into lines and fields, and the C parser has found a request's ranges. Nothing is proved about C.
- **Choosing what to look at:** which cases `probe` tries, and which lines of a log are ignored or bad.
- **Printing, except by `plan`.** What `compare`, `probe` and `audit` work out is proved as below, but not that their text shows it correctly.

**The plan,** in either order
- The planned pieces cover exactly the requested bytes that exist, each once.
- No piece reaches past its slice or the end of the file.
- A request is refused as out of range just when none of its bytes exist.
- Without `--request-order`, pieces come in the file's order, and two pieces of one slice never touch.
- With it, each byte belongs to the first range that asks for it, and no piece mixes two ranges' bytes. No piece for a later range comes before one for an earlier range. A range's own pieces come in the file's order, and two of them in one slice never touch.
- `plan` prints one line for each of those pieces, in that order, and nothing else on standard output. If it refuses the request, it prints no line and exits with 1.

**A comparison,** whatever the old module answers
- Two answers are taken to agree just when both are refusals, or they have the same pieces in the same order.
- The exact replay gives the answer that the old policy intends, as src/old_policy.stet states it. So does the wrapping replay if nothing wraps. Once something wraps, that replay's answer isn't proved, but is checked against the C module's on every comparison.
- A case is unexplained just when that check fails, or the deliberate changes don't fit: the old policy and the planner differ though no change applies, or agree though one does.
- In any other case, the verdict is right about three things:
  - It's `same` or `masked` just when the old module and the planner agree.
  - It blames overflow just when the old module broke its own policy, and then some value did wrap.
  - It blames policy just when the planner's answer differs from the old policy's.
- When overflow is blamed, the causes name every value that wrapped, and no other. When policy is blamed, they name every change that applies, and no other. src/wrapping.stet and src/policy.stet define those.
- `compare` and `probe` exit with 3 just when a case that they compared is unexplained.

**An audit,** whatever the old module answers
- A request's four counts are exactly those that a visit to every position would find. The bytes read equal wanted − missing + stray + beyond + repeated.
- Its harm is `none` just when each wanted byte is read once and nothing else is. Any other harm is the first that fits.
- Its verdict is `compare`'s, and its counts are of the old module's own answer.
- Each line that's read and isn't ignored is counted exactly once: as a request, as malformed or as bad.
- A request's harm and counts are added once to the total and once to its own name, and to no other name. Its verdict is counted once. A bad or malformed line adds only to its own count.
- `audit` exits with 3 if a verdict is unexplained, else 4 if a line is bad or if some request is malformed and none is judged, else 0. So it only exits with 0 if it judged a request, or every line is ignored. If reading the log fails, it exits with 2, and without `--list` it prints no report.
- An audit that skips a bad or malformed line prints a message on standard error, even if the log then fails. Which messages it prints is only tested.
- The name of a request that's judged or malformed has no control character. That nothing else from the log is printed is only tested.
- It never gives the C parser a request of more than 4,194,304 bytes.

**The commands**
- `plan` and `compare` work on the request and the sizes that were given, and `plan` uses the order that was asked for.
- The program exits with the code that its command chose.
- If two words or more follow `plan` or `compare`, the library that reads the command line is never asked to print the help. The message and the exit code that take its place are only tested.
- `probe` compares every case that it generates for the sizes that were given.
- A command takes a request for malformed only after the parser has rejected one. Then `audit` counts it, and any other command exits with 2.

**Overflows and panics**
- Reading the numbers, planning and working out a comparison never overflow or panic.
- In the rest of the program's own Stet code, no arithmetic, conversion or index can fail, short of a probe of 2^63 cases or a log of 2^56 lines. An audit's totals of bytes have no limit.
- A C module that crashes or returns an impossible value still stops the command with a panic. Running out of memory and losing output aren't covered.

## What's only tested or checked
- **Checked on every comparison:** that the wrapping replay matches the C module, and that some change of policy applies just when the two policies give different answers. So it isn't proved that the real C module never has an unexplained case. The probe and the generated tests find none.
- **Tested, besides the three gaps above:** the probe's counts and examples; that `audit` opens the log that was named; the warning that a line may be cut short; and which files it lists, and in what order.
- **Tested, for speed:** that an audit takes no longer for a request that covers more bytes or slices. That rests on the shape of the real C module's answers. An audit's memory was measured by hand.
- **Tested against plain models as well as proved,** in case a claim says the wrong thing: `plan`'s output in both orders, the old policy's answer, which overflows and changes are named, and an audit's counts, harms and sums.
