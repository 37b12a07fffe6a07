# byteranges

This program works out which parts of a stored file to read when a client asks for only some of its bytes.

- A large file is stored in **slices**. They're numbered from 0, and all have the same size, except that the last may be short.
- A **request** lists ranges of bytes, as in `bytes=0-99,500-,-20`. That asks for bytes 0 to 99, all the bytes from 500 on, and the last 20.
- A **piece** is a part of one slice that has to be read. A **plan** is all the pieces for a request.
- The **old module** is the delivery team's C code in legacy/, which did this job before. Its 32-bit arithmetic wraps around, so it can read the wrong bytes. This program still uses it to parse requests, in a sandbox, but finds the pieces with a new **planner**.

The main command is `plan`. The other three show where the old module goes wrong, and which downloads it damaged.

## Building it
Run `stet build`, which needs a C compiler. It writes the program to tmp/main, beside a folder main.foreign that has to stay with it.

## Planning a request
This asks for bytes 120 to 149 of a file of 350 bytes, which is stored in slices of 100.

    $ tmp/main plan bytes=120-149 --file-size 350 --slice-size 100
    1 20 30

Each line is a piece, written as `SLICE OFFSET LENGTH`. This one says to go 20 bytes into slice 1, and read 30.

A range has a piece in each slice that it covers. Pieces come in the file's order, ranges that overlap or touch are joined, and bytes that don't exist are left out. If none of them exist, the request is refused.

    $ tmp/main plan bytes=-20,0-149 --file-size 350 --slice-size 100
    0 0 100
    1 0 50
    3 30 20

With `--request-order`, pieces come range by range, for a client such as a video player that needs the file's end first.

    $ tmp/main plan bytes=-20,0-149 --file-size 350 --slice-size 100 --request-order
    3 30 20
    0 0 100
    1 0 50

Pieces of different ranges then aren't joined. Each byte still comes only once, with the first range that asks for it, so a later range may be split or get no pieces. Only `plan` has this flag, and the other commands use the file's order.

If you don't trust a request, such as a client's header, put it last and after `--`, so that it's never read as an option. The same goes for `compare`.

    $ RANGE=bytes=-20
    $ tmp/main plan --file-size 350 --slice-size 100 -- "$RANGE"
    3 30 20

Every command has `--help`. After `plan` or `compare` it has to be the only word, or else it gets a message on standard error and exit code 2.

## Comparing a request with the old module

    $ tmp/main compare bytes=-100 --file-size 5000000000 --slice-size 1048576
    both: they differ by overflow and by policy
      overflow: the file's size wraps
      policy: a short final slice is read only to the file's end
    old module:
      slice 672: offset 389532, length 659044
    old policy, without overflow:
      slice 4768: offset 389532, length 659044
    new planner:
      slice 4768: offset 389532, length 100

The first line is the verdict, and its causes follow. An **overflow** is a number that wrapped in the old module. The **old policy** is what that module was meant to do, which the planner changes on purpose in five ways.

| Change of policy | Old module | Planner |
|-|-|-|
| A range with no bytes in the file | refuses the request | skips the range |
| A range partly outside the file | refuses the request | clips the range |
| `FIRST-` or `-COUNT`, with a short final slice | reads that slice as if it were full | stops at the file's end |
| Ranges out of order | keeps the request's order | uses the file's order |
| Ranges that overlap or touch | serves each one | joins them |

To tell overflow from policy, the program replays the old module's steps twice. The replay with wrapping has to give that module's answer, and the one with exact arithmetic gives the old policy's. Two answers agree if both are refusals, or if they have the same pieces in the same order.

| Verdict | Meaning |
|-|-|
| same | The old module, the old policy and the planner all agree. |
| policy | The old module did what it intended, and the planner differs on purpose. |
| overflow | Without wrapping, the old module would have agreed with the planner. |
| both | Wrapping changed the old answer, and the policies differ too. |
| masked | As for `both`, but the two cancel out, so the old module is right by luck. |
| unexplained | The replay or the five changes don't account for the answers, so there's another bug. |

## Probing the boundaries
`probe` makes many comparisons, and counts each verdict and cause, with an example to pass to `compare`. A count of 0 means only that no case that it tried had that result.

    $ tmp/main probe | head -n 3
    Verdicts on 276,520 cases
      120,174  same: the answers agree
                 as in bytes=0-0 --file-size 0 --slice-size 1

It tries sizes and ranges on each of these boundaries, and a byte to each side:
- zero, the first and last seams between slices, and the file's end
- the point where rounding the file up to whole slices wraps
- 2^31, 2^32 and 2^63, and for ranges 2^64 too

The old module only gets the low 32 bits of a size, so from 4 GiB on, the boundaries that it sees are tried as well. `--file-size` and `--slice-size` each fix that size, and `--list` prints every case with its verdict.

## Auditing a log
Each line of a log is `NAME FILE_SIZE SLICE_SIZE REQUEST`. Give `audit` the log's path, or `-` for standard input.

    $ printf '%s\n' \
        '# name size slice request' \
        'film.mkv 5000000000 1048576 bytes=0-1048575' \
        'film.mkv 5000000000 1048576 bytes=4500000000-4500000099' \
        'notes.pdf 350 100 bytes=300-' \
        'notes.pdf 350 100 bytes=5-14, 0-9' \
        'logo.png 200 100 bytes=0-9,,20-29' > day.log
    $ tmp/main audit day.log
    byteranges: warning: malformed requests skipped: 1, the first on line 6
    file film.mkv requests=2 wrong=1 refused=0 overrun=0 doubled=0 missing=100 stray=100 beyond=0 repeated=0
    file notes.pdf requests=2 wrong=0 refused=0 overrun=1 doubled=1 missing=0 stray=0 beyond=50 repeated=5
    total requests=4 wrong=1 refused=0 overrun=1 doubled=1 missing=100 stray=100 beyond=50 repeated=5
    verdicts same=1 policy=2 overflow=1 both=0 masked=0 unexplained=0
    skipped malformed=1 bad=0

Each request gets `compare`'s verdict, four counts and a harm. The counts set the bytes that the old module reads against the **wanted** bytes, which are those that `plan` covers. A piece reads from SLICE × the true slice size + OFFSET.

| Count | Meaning |
|-|-|
| missing | Wanted bytes that it doesn't read |
| stray | Distinct bytes that it reads, in the file but not wanted |
| beyond | Distinct positions that it reads past the file's end |
| repeated | Reads of any position after the first read of it |

| Harm, the first that fits | When |
|-|-|
| refused | The old module refused, yet bytes are missing |
| wrong | Bytes are missing or stray |
| overrun | It read beyond the file |
| doubled | It repeated a read |
| none | It read each wanted byte once, and nothing else |

A name with any harm gets a `file` line, which sums all its requests. Those lines are sorted by most wrong, then by most refused, overrun and doubled, and then by name in byte order.

In place of that report, `--list` prints `LINE NAME VERDICT HARM MISSING STRAY BEYOND REPEATED` for each request.

    $ tmp/main audit day.log --list
    2 film.mkv same none 0 0 0 0
    3 film.mkv overflow wrong 100 100 0 0
    4 notes.pdf policy overrun 0 0 50 0
    5 notes.pdf policy doubled 0 0 0 5
    6 logo.png malformed
    byteranges: warning: malformed requests skipped: 1, the first on line 6

### The log's format
Spaces or tabs separate the fields, and lines end in LF or CRLF. Byte-order marks at the start of any line are dropped. Blank lines are ignored, and so are comments, which start with `#`. So a name can't have blanks or start with `#`.

Two kinds of line count only under `skipped`:
- A line is **bad** if it isn't UTF-8, lacks a field, has a size that isn't plain digits, or breaks one of the limits below. It's also bad if it has a control character (U+0000 to U+001F, or U+007F to U+009F) other than a tab or its ending. A comment is bad only if it has a CR apart from its ending. A bad line is listed as `LINE bad`, and its number and the reason go to standard error.
- A request is **malformed** if the parser rejects it, as when another column follows it. Once the log is read, one warning on standard error gives the count of those, and the first one's line.

A last line with no ending is counted as it stands. Unless it's ignored, it gets a warning that it may be cut short, which doesn't change the exit code. Changes to a log during its audit may go unnoticed.

## Limits
| What | Limit |
|-|-|
| A file's size | 0 to 2^63 - 1 bytes |
| A slice's size | 1 to 2^63 - 1 bytes |
| A number in a request | Any number of digits |
| A request in a log | 4,194,304 bytes |
| An audit's totals of bytes | None |

A whole probe takes a few seconds, and an audit of a million lines takes about 10. An audit's memory grows only with the names and the longest line. A line is read whole even if it's bad, which takes about twice its size, and a request with as many ranges as fit can take 700 MB.

## Exit codes
| Code | Meaning |
|-|-|
| 0 | The command succeeded. That includes any difference that's explained, whatever harm it did. |
| 1 | `plan` refused the request as out of range. |
| 2 | The command line or its request is malformed, `audit` couldn't read its log, or main.foreign is missing. |
| 3 | `compare`, `probe` or `audit` found an unexplained case. |
| 4 | `audit` found no unexplained case, but met a bad line, or met malformed requests and judged none. |
| 101 | The output couldn't be written, or the old module crashed or returned an impossible value. |
| 141 | A pipe's reader stopped early. |

Only use what a command printed if it exits with 0, 3 or 4. If a log fails partway, `audit` prints no report, but `--list` may already have listed some lines.

## What's proved
`stet prove` proves these for all sizes and numbers within the limits, whatever the old module answers. The proofs start once the input has been read and parsed.

**Plans**
- The pieces cover exactly the requested bytes that exist, each once, and none reaches past its slice or the file's end. A request is refused just when none of its bytes exist.
- Pieces come in the file's order, and two in one slice never touch. With `--request-order`, that holds within each range, the ranges come in their own order, and each byte comes with the first that asks for it.
- `plan` prints those pieces, and nothing else on standard output. A refusal exits with 1.

**Comparisons**
- The exact replay gives the old policy's answer, as src/old_policy.stet states it. So does the wrapping replay if nothing wraps.
- Each verdict means what its table says. One that blames overflow names just the values that wrapped, and one that blames policy names just the changes that apply.
- `compare` and `probe` exit with 3 just when a case is unexplained, and `probe` compares every case that it generates.

**Audits**
- A request's verdict is `compare`'s, and its counts and harm are exactly what their tables say.
- Once a log is read, each line that isn't ignored has been counted exactly once. A request adds to the totals and to its own name alone, and a skipped line only to its own count.
- A skipped line always leads to some message on standard error, even if the log then fails.
- `audit` exits with 0, 2, 3 or 4 as the table says, and prints no report of a log that failed.
- No name that's kept has a control character, and the parser never gets a request that's over the limit.

**The whole program**
- `plan`, `compare` and `probe` work on the arguments that were given, and the program exits with its command's code. Only a request that the parser rejected is called malformed.
- The help is never called for if two words or more follow `plan` or `compare`.
- No arithmetic, conversion or index in the program's own Stet code can fail, short of a probe of 2^63 cases or a log of 2^56 lines.

## What's only tested
`stet test --scripts` tests these, and none of them is proved.
- **The old module,** including its parser. Every comparison checks it against the wrapping replay, and checks that the five changes account for the rest. No test has found an unexplained case, but there may be one.
- **Reading the input:** the command line and its refusal of help, opening the right log, splitting it into lines and fields, and deciding which lines are ignored or bad.
- **The probe's choice of cases,** and its counts and examples.
- **All printed text but `plan`'s pieces,** including which files an audit lists and in what order, and which messages are given.
- **Speed,** and that an audit takes no longer for a request that covers more bytes or slices.

Memory was only measured by hand, and no proof covers running out of it or losing output. In case a claim says the wrong thing, the tests also compare plans, causes and audits with plain models.
