// These tests run the real C module, and most run the real main too, on a simulated machine.
import system { FakeDisk, FakeStdout }
import server/scenarios { CommandResult, run_command, write_file }
import ./main { with_tool }
import ./sample_lines { SampleLine }
import ./slices { Run }

// The report and the messages are spelled out here, and not taken from report.stet.
fn nothing_judged(malformed: Int, bad: Int) -> Text {
  """
    total requests=0 wrong=0 refused=0 overrun=0 doubled=0 missing=0 stray=0 beyond=0 repeated=0
    verdicts same=0 policy=0 overflow=0 both=0 masked=0 unexplained=0
    skipped malformed={malformed} bad={bad}

    """
}

const control_reason = "it has a control character"
const field_reason = "it lacks a field of NAME FILE_SIZE SLICE_SIZE REQUEST"
const file_size_reason = "the file size has to be digits only, from 0 to 9223372036854775807"
const slice_size_reason = "the slice size has to be digits only, from 1 to 9223372036854775807"

fn bad_line(line_number: Int, reason: Str) -> Text { "byteranges: line {line_number}: {reason}\n" }

fn cut_short(line_number: Int) -> Text {
  "byteranges: warning: line {line_number} has no line ending, so it may be cut short\n"
}

fn malformed_warning(count: Int, first_line: Int) -> Text {
  "byteranges: warning: malformed requests skipped: {count}, the first on line {first_line}\n"
}

// The report and the list

const day_log = """
  # name size slice request
  film.mkv 5000000000 1048576 bytes=0-1048575
  film.mkv 5000000000 1048576 bytes=4500000000-4500000099
  film.mkv 5000000000 1048576 bytes=1000000000-1000000099
  notes.pdf 350 100 bytes=300-
  notes.pdf 350 100 bytes=5-14, 0-9
  logo.png 200 100 bytes=0-
  logo.png 200 100 bytes=200-
  app.zip 350 100 bytes=0-999
  logo.png 200 100 bytes=0-9,,20-29

  """

test "audit sums up a log, or lists its lines" with scenarios {
  summed = """
    file film.mkv requests=3 wrong=1 refused=1 overrun=0 doubled=0 missing=200 stray=100 beyond=0 repeated=0
    file app.zip requests=1 wrong=0 refused=1 overrun=0 doubled=0 missing=350 stray=0 beyond=0 repeated=0
    file notes.pdf requests=2 wrong=0 refused=0 overrun=1 doubled=1 missing=0 stray=0 beyond=50 repeated=5
    total requests=8 wrong=1 refused=2 overrun=1 doubled=1 missing=550 stray=100 beyond=50 repeated=5
    verdicts same=3 policy=3 overflow=2 both=0 masked=0 unexplained=0
    skipped malformed=1 bad=0

    """
  listed = """
    2 film.mkv same none 0 0 0 0
    3 film.mkv overflow wrong 100 100 0 0
    4 film.mkv overflow refused 100 0 0 0
    5 notes.pdf policy overrun 0 0 50 0
    6 notes.pdf policy doubled 0 0 0 5
    7 logo.png same none 0 0 0 0
    8 logo.png same none 0 0 0 0
    9 app.zip policy refused 350 0 0 0
    10 logo.png malformed

    """
  stderr = malformed_warning(1, first_line: 10)
  with_tool(() => {
    write_file("day.log", day_log)
    expect run_command("audit day.log") == CommandResult { stdout: summed, stderr }
    expect run_command("audit day.log --list") == CommandResult { stdout: listed, stderr }
  })
}

test "audit counts what was read when sizes and numbers wrap" with scenarios {
  input = """
    wide 8589934622 4294967306 bytes=0-29
    empty 4294967295 65535 bytes=0-
    ghost 100 10 bytes=4294967296-4294967305
    luck 1 1 bytes=0-4294967296
    swapped 350 100 bytes=20-29,0-9
    huge 9223372036854775807 4294967297 bytes=0-

    """
  stdout = """
    1 wide overflow wrong 20 20 0 0
    2 empty overflow wrong 4294967295 0 0 0
    3 ghost overflow wrong 0 10 0 0
    4 luck masked none 0 0 0 0
    5 swapped policy none 0 0 0 0
    6 huge both wrong 9223372034707292159 0 2147483647 0

    """
  with_tool(() => {
    expect run_command("audit - --list", input) == CommandResult { stdout }
  })
}

test "audit's totals go past 64 bits" with scenarios {
  input = """
    disk.img 9223372036854775807 4294967296 bytes=0-
    disk.img 9223372036854775807 4294967296 bytes=0-
    disk.img 9223372036854775807 4294967296 bytes=0-

    """
  stdout = """
    file disk.img requests=3 wrong=0 refused=3 overrun=0 doubled=0 missing=27670116110564327421 stray=0 beyond=0 repeated=0
    total requests=3 wrong=0 refused=3 overrun=0 doubled=0 missing=27670116110564327421 stray=0 beyond=0 repeated=0
    verdicts same=0 policy=0 overflow=0 both=3 masked=0 unexplained=0
    skipped malformed=0 bad=0

    """
  with_tool(() => {
    expect run_command("audit -", input) == CommandResult { stdout }
  })
}

test "audit puts the worst file first" with scenarios {
  input = """
    b 350 100 bytes=0-999
    b 350 100 bytes=0-999
    a 350 100 bytes=0-9,0-9
    c 350 100 bytes=300-
    B 350 100 bytes=0-9,0-9
    z 100 10 bytes=4294967296-4294967296
    z 200 100 bytes=0-
    z

    """
  stdout = """
    file z requests=2 wrong=1 refused=0 overrun=0 doubled=0 missing=0 stray=1 beyond=0 repeated=0
    file b requests=2 wrong=0 refused=2 overrun=0 doubled=0 missing=700 stray=0 beyond=0 repeated=0
    file c requests=1 wrong=0 refused=0 overrun=1 doubled=0 missing=0 stray=0 beyond=50 repeated=0
    file B requests=1 wrong=0 refused=0 overrun=0 doubled=1 missing=0 stray=0 beyond=0 repeated=10
    file a requests=1 wrong=0 refused=0 overrun=0 doubled=1 missing=0 stray=0 beyond=0 repeated=10
    total requests=7 wrong=1 refused=2 overrun=1 doubled=2 missing=700 stray=1 beyond=50 repeated=20
    verdicts same=1 policy=5 overflow=1 both=0 masked=0 unexplained=0
    skipped malformed=0 bad=1

    """
  with_tool(() => {
    expect run_command("audit -", input)
      == CommandResult { stdout, exit_code: 4, stderr: bad_line(8, field_reason) }
  })
}

test "an empty log still has the report's last three lines" with scenarios {
  with_tool(() => {
    write_file("empty.log", "")
    expect run_command("audit empty.log")
      == CommandResult { stdout: nothing_judged(malformed: 0, bad: 0) }
  })
}

test "audit exits with 3 for an unexplained verdict, even if a line is bad"
    with Stdout, Console = FakeStdout.new(), Fs, Disk, FileInfo, FileControl = FakeDisk.new() {
  io.save("log", "a 350 100 bytes=0-9\nbad\na 350 100 bytes=0-9\n")

  // The counts are of the module's own answer, and not of its replay.
  OldModule.locate.answer_next(:served([Run { first_slice: 0, offset: 1, length: 7 }]))
  expect print_audit("log", AuditOptions { list: true }) == 3
  expect Stdout.out == "1 a unexplained wrong 3 0 0 0\n2 bad\n3 a same none 0 0 0 0\n"
}

// Bad and malformed lines

test "audit reports each bad line, carries on, and exits with 4" with scenarios {
  input = "a 350 100\r\n\r\n\ta\t350  100\tbytes=0-9 \r\n  # a comment\na 350 0 bytes=0-9\n"
    + "a 9223372036854775808 100 bytes=0-9\na +350 100 bytes=0-9\na 350 100 items=0-9\n"
    + "a 350 100 bytes=-10,-20"
  stdout = """
    1 bad
    3 a same none 0 0 0 0
    5 bad
    6 bad
    7 bad
    8 a malformed
    9 a policy overrun 0 0 50 60

    """
  stderr = bad_line(1, field_reason)
    + bad_line(5, slice_size_reason)
    + bad_line(6, file_size_reason)
    + bad_line(7, file_size_reason)
    + cut_short(9)
    + malformed_warning(1, first_line: 8)
  with_tool(() => {
    expect run_command("audit - --list", input) == CommandResult { exit_code: 4, stdout, stderr }
  })
}

test "a log in another format gets a warning, and exits with 4" with scenarios {
  input = """
    # name size slice request status
    a 350 100 bytes=0-999 416
    Episode 2 350 100 bytes=0-999
    b 350 100 "bytes=0-999"

    """
  with_tool(() => {
    expect run_command("audit -", input) == CommandResult {
      exit_code: 4,
      stdout: nothing_judged(malformed: 3, bad: 0),
      stderr: malformed_warning(3, first_line: 2),
    }
  })
}

test "malformed requests beside a judged one get a warning, and exit with 0" with scenarios {
  input = "a 350 100 bytes=0-999\n\nEpisode 2 350 100 bytes=0-999\nb 350 100 bytes=0-9,\n"
  with_tool(() => {
    expect run_command("audit - --list", input) == CommandResult {
      stdout: "1 a policy refused 350 0 0 0\n3 Episode malformed\n4 b malformed\n",
      stderr: malformed_warning(2, first_line: 3),
    }
  })
}

test "an audit tells of all that it skips, and fails if it skips all" (
  log: List<SampleLine>,
  list: Bool,
) with scenarios {
  var stderr = ""
  for at, line in log {
    if line is :too_short { stderr.add(bad_line(at + 1, field_reason)) }
    if line is :empty_slices { stderr.add(bad_line(at + 1, slice_size_reason)) }
  }

  fates = log.map(line => line.fate)
  if fates.find(:malformed) is some(first) {
    stderr.add(malformed_warning(fates.count(fate => fate is :malformed), first + 1))
  }

  has_failed = fates.has(:bad) or (fates.has(:malformed) and not fates.has(:judged))
  input = log.map(line => "{line.text}\n").join("")
  with_tool(() => {
    ran = run_command(if list { "audit - --list" } else { "audit -" }, input)
    expect ran.stderr == stderr
    expect ran.exit_code == if has_failed { 4 } else { 0 }
  })
}

// Line endings, byte-order marks and control characters

test "only LF and CRLF end a line, and odd bytes affect no other line" with scenarios {
  input = concat([
    "\u{feff}# a byte-order mark\n# ",
    [0xff],
    "\n",
    [0xff],
    " 1 1 bytes=0-0\na\rb 1 1 bytes=0-0\nc 1 1 bytes=0-0\r\r\nd 1 1 bytes=0-0\r",
  ])

  with_tool(() => {
    expect run_command("audit - --list", input) == CommandResult {
      exit_code: 4,
      stdout: "3 bad\n4 bad\n5 bad\n6 bad\n",
      stderr: bad_line(3, "it isn't UTF-8")
        + [4, 5, 6].map(number => bad_line(number, control_reason)).join("")
        + cut_short(6),
    }
  })
}

test "a log whose lines end in CR alone isn't taken for one comment" with scenarios {
  input = "# name size slice request\ra 350 100 bytes=0-999\ra 350 100 bytes=0-999\r"
  with_tool(() => {
    expect run_command("audit -", input) == CommandResult {
      exit_code: 4,
      stdout: nothing_judged(malformed: 0, bad: 1),
      stderr: bad_line(1, control_reason) + cut_short(1),
    }
  })
}

test "the byte-order marks of joined logs don't become part of a name" with scenarios {
  input = "\u{feff}# monday\na 350 100 bytes=0-999\n"
    + "\u{feff}# tuesday\r\n\u{feff}\u{feff}a 350 100 bytes=0-999\r\n"
  stdout = """
    file a requests=2 wrong=0 refused=2 overrun=0 doubled=0 missing=700 stray=0 beyond=0 repeated=0
    total requests=2 wrong=0 refused=2 overrun=0 doubled=0 missing=700 stray=0 beyond=0 repeated=0
    verdicts same=0 policy=2 overflow=0 both=0 masked=0 unexplained=0
    skipped malformed=0 bad=0

    """
  with_tool(() => {
    expect run_command("audit -", input) == CommandResult { stdout }
  })
}

type MarkCount = Int where 0 <= it <= 3

test "byte-order marks and CRLF endings change nothing" (
  log: List<(MarkCount, SampleLine, Bool)>,
  list: Bool,
) with scenarios {
  var plain = "", marked = ""
  for (marks, line, is_crlf) in log {
    plain.add("{line.text}\n")
    marked.add("\u{feff}".repeat(marks) + line.text + if is_crlf { "\r\n" } else { "\n" })
  }

  command = if list { "audit - --list" } else { "audit -" }
  with_tool(() => {
    expect run_command(command, marked) == run_command(command, plain)
  })
}

test "a line with a control character is bad, and isn't shown" with scenarios {
  input = "\0\0\0a 350 100 bytes=0-999\na\u{1b}[2J 350 100 bytes=0-999\n"
    + "a\u{9b}2J 350 100 bytes=0-999\na 350 100 bytes=0-999\r\r\n"
    + "# \u{1b}[1m is ignored\r\né\t350\t100\tbytes=0-999\r\n"
  with_tool(() => {
    expect run_command("audit - --list", input) == CommandResult {
      exit_code: 4,
      stdout: "1 bad\n2 bad\n3 bad\n4 bad\n6 é policy refused 350 0 0 0\n",
      stderr: [1, 2, 3, 4].map(number => bad_line(number, control_reason)).join(""),
    }
  })
}

test "no control character is shown, and a CR hides no request, wherever they are" with scenarios {
  line = each(SampleLine.all)
  var input = "", bad_count = 0
  for code in 0..=0x9f {
    if code is 0x09 | 0x0a | 0x20..=0x7e { continue }

    for at in 0..line.text.size {
      input.add("{line.text[..at]}{Char(u8(code))}{line.text[at..]}\n")
      is_still_comment = line is :comment and at > 0 and code != 0x0d
      if not is_still_comment { bad_count += 1 }
    }
  }

  with_tool(() => {
    ran = run_command("audit - --list", input)
    expect (ran.stdout + ran.stderr).bytes.all(byte => byte is '\n' | ' '..='~')
    expect ran.stdout.count(" bad\n") == bad_count and ran.stdout.count("\n") == bad_count
    expect ran.stderr.count(": {control_reason}\n") == bad_count
  })
}

test "a mark after a blank stays in the name, among lines of every other kind" with scenarios {
  input = "\u{feff}\u{feff}\r\n \u{feff}a 350 100 bytes=0-999\n# one\rtwo\na 0 100 bytes=0-\n"
    + "a 350 100 bytes=0-9,\na 350 100 bytes=0-9\r"
  with_tool(() => {
    expect run_command("audit - --list", input) == CommandResult {
      exit_code: 4,
      stdout: "2 \u{feff}a policy refused 350 0 0 0\n3 bad\n4 a same none 0 0 0 0\n"
        + "5 a malformed\n6 bad\n",
      stderr: bad_line(3, control_reason)
        + bad_line(6, control_reason)
        + cut_short(6)
        + malformed_warning(1, first_line: 5),
    }
  })
}

// A last line that may be cut short

test "a last line with no ending is counted as it stands, with a warning" with scenarios {
  with_tool(() => {
    expect run_command("audit - --list", "a 350 100 bytes=300-349\na 350 100 bytes=300-")
      == CommandResult {
        stdout: "1 a same none 0 0 0 0\n2 a policy overrun 0 0 50 0\n",
        stderr: cut_short(2),
      }
  })
}

test "wherever a log is cut, an audit warns of it or lists only what's true" with scenarios {
  line = each(SampleLine.all)
  first = "a 350 100 bytes=0-9\n"
  second = "\u{feff}{line.text}\r\n"
  with_tool(() => {
    whole = run_command("audit - --list", first + second)
    for kept in 0..=second.size {
      input = concat([first, second.bytes[..kept]])
      ran = run_command("audit - --list", input)

      // The mark has three bytes.
      is_ignored = kept is 0 | 3 or (line.fate is :ignored and 3 <= kept <= 3 + line.text.size)
      if is_ignored or kept == second.size {
        expect whole.stdout.starts_with(ran.stdout) and not ran.stderr.contains("cut short")
        continue
      }

      // The warning is all that differs from a log whose last line really is that short.
      ended = run_command("audit - --list", concat([input, "\r\n"]))
      expect ran.stderr.count(cut_short(2)) == 1
      expect CommandResult { ..ran, stderr: ran.stderr.replace(cut_short(2), "") } == ended
    }
  })
}

test "a file's last line gets the same warning, however the reads fall" with scenarios {
  comment = "#".repeat(each(4070..4098))
  ending = each("", "\n", "\r\n")
  with_tool(() => {
    write_file("day.log", "{comment}\na 350 100 bytes=0-9{ending}")
    expect run_command("audit day.log --list") == CommandResult {
      stdout: "2 a same none 0 0 0 0\n",
      stderr: if ending == "" { cut_short(2) } else { "" },
    }
  })
}

// A log that can't be read

test "a log that can't be read gets no report" with scenarios {
  with_tool(() => {
    expect run_command("audit absent.log {each("", "--list")}") == CommandResult {
      exit_code: 2,
      stderr: "byteranges: \"absent.log\": no such file or folder\n",
    }
  })
}

// Gives its bytes, and then fails where it should have ended.
type FailingStdin { unread: List<u8> }

FailingStdin is Stdin {
  fn read(self, _max_bytes: Int) -> Stdin.read { panic("a Reader calls read_into") }

  fn read_into(edit self, edit into: [u8]) -> Stdin.read_into {
    if @unread.is_empty() { return :failed(:denied) }

    into[0] = @unread.remove(0)
    :ok(1)
  }

  fn open_file(self) -> Stdin.open_file { :stream }
  fn stat_file(self) -> Stdin.stat_file { :stream }
}

test "a log that fails partway through gets no report, and its list stops there"
    with Stdout, Console = FakeStdout.new(),
      Stdin = FailingStdin { unread: copy "a 350 100 bytes=0-999\nbad\nc 9 9 bytes=0-".bytes } {
  list = each(false, true)
  expect print_audit(none, AuditOptions { list }) == 2
  expect OldModule.locate.calls.size == 1
  expect Stdout.out == if list { "1 a policy refused 350 0 0 0\n2 bad\n" } else { "" }
}

test "a log that fails partway through still tells of the malformed requests before that"
    with Stdout, Console = FakeStdout.new(),
      Stdin = FailingStdin { unread: copy "\na 350 100 bytes=0-999 416\n".bytes } {
  expect print_audit(none, AuditOptions { list: each(false, true) }) == 2
  expect "{Log.line.calls[0].args.s}\n" == malformed_warning(1, first_line: 2)
}
