import ./report
import ./sample_lines { SampleLine }

fn audit_of(lines: [Text]) -> Audit {
  var totals = Audit.new()
  for at, line in lines {
    if examine(line) is some(outcome) { totals.add(at + 1, outcome) }
  }

  totals
}

fn listed(line: Str) -> Text? { report.of_outcome(7, try examine(line)) }

test "a line is ignored, bad, malformed or judged" {
  expect listed("# a 350 100 bytes=0-9") is none
  expect listed(each("a 350 0 items=0-9", "a 350 100 bytes=0-9\0")) == "7 bad"
  expect listed("a 350 100 items=0-9") == "7 a malformed"
  expect listed("a 350 100 bytes=4294967296-4294967305,-1,-1") == "7 a both wrong 0 10 50 51"
}

// These are in byte order.
table Name | text: Str {
  capital  | "B"
  small    | "a"
  longer   | "a!"
  accented | "é"
}

fn sums_of(lines: [SampleLine]) -> Text {
  [
    "requests={lines.count(line => line.fate is :judged)}",
    [SampleLine.wrong, :refused, :overrun, :doubled]
      .map(harm => "{harm.name}={lines.count(line => line == harm)}")
      .join(" "),
    "missing={lines.sum(line => line.missing)} stray={lines.sum(line => line.stray)}",
    "beyond={lines.sum(line => line.beyond)} repeated={lines.sum(line => line.repeated)}",
  ].join(" ")
}

fn lines_of(name: Name, log: [(Name, SampleLine)]) -> List<SampleLine> {
  log.filter(((named, _)) => named == name).map(((_, line)) => line)
}

test "the report is what counting each kind of line gives" (log: List<(Name, SampleLine)>) {
  // Sorts are stable, so the last one decides first.
  var names = copy Name.all[..]
  harms = [SampleLine.doubled, :overrun, :refused, :wrong]
  for harm in harms {
    names.sort_by(name => -lines_of(name, log).count(line => line == harm))
  }

  var expected = List<Text>()
  for name in names {
    own = lines_of(name, log)
    if own.any(line => harms.has(line)) { expected.push("file {name.text} {sums_of(own)}") }
  }

  lines = log.map(((_, line)) => line)
  verdicts =
    Verdict.all.map(verdict => "{verdict.name}={lines.count(line => line.verdict == verdict)}")
  malformed = lines.count(line => line.fate is :malformed)
  bad = lines.count(line => line.fate is :bad)
  expected.push("total {sums_of(lines)}")
  expected.push("verdicts {verdicts.join(" ")}")
  expected.push("skipped malformed={malformed} bad={bad}")
  expect report.of_audit(audit_of(log.map(((name, line)) => line.with_name(name.text)))) == expected
}
