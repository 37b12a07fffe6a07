import ./report

fn audit_of(lines: [Text]) -> Audit {
  var totals = Audit.new()
  for at, line in lines {
    if examine(line) is some(outcome) { totals.add(at + 1, outcome) }
  }

  totals
}

fn listed(line: Str) -> Text? { report.of_outcome(7, try examine(line)) }

test "a line is ignored, bad, malformed or judged" {
  expect listed("# a 350 100 bytes=0-9") is none
  expect listed(each("a 350 0 items=0-9", "a 350 100 bytes=0-9\0")) == "7 bad"
  expect listed("a 350 100 items=0-9") == "7 a malformed"
  expect listed("a 350 100 bytes=4294967296-4294967305,-1,-1") == "7 a both wrong 0 10 50 51"
}

// What each of these does was worked out by hand.
table Kind | fields: Str | verdict: Verdict? | missing: Int | stray: Int | beyond: Int
    | repeated: Int {
  wrong     | "100 10 bytes=4294967296-4294967298" | :overflow | 0   | 3 | 0  | 0
  refused   | "350 100 bytes=0-999"                | :policy   | 350 | 0 | 0  | 0
  overrun   | "350 100 bytes=-10,-20"              | :policy   | 0   | 0 | 50 | 60
  doubled   | "200 100 bytes=0-6,0-6"              | :policy   | 0   | 0 | 0  | 7
  harmless  | "200 100 bytes=0-"                   | :same     | 0   | 0 | 0  | 0
  malformed | "200 100 bytes=0-9,"                 | none      | 0   | 0 | 0  | 0
  bad       | "200 0 bytes=0-9"                    | none      | 0   | 0 | 0  | 0
}

// These are in byte order.
table Name | text: Str {
  capital  | "B"
  small    | "a"
  longer   | "a!"
  accented | "é"
}

fn sums_of(kinds: [Kind]) -> Text {
  [
    "requests={kinds.count(kind => kind.verdict is not none)}",
    [Kind.wrong, :refused, :overrun, :doubled]
      .map(harm => "{harm.name}={kinds.count(kind => kind == harm)}")
      .join(" "),
    "missing={kinds.sum(kind => kind.missing)} stray={kinds.sum(kind => kind.stray)}",
    "beyond={kinds.sum(kind => kind.beyond)} repeated={kinds.sum(kind => kind.repeated)}",
  ].join(" ")
}

fn kinds_of(name: Name, log: [(Name, Kind)]) -> List<Kind> {
  log.filter(((named, _)) => named == name).map(((_, kind)) => kind)
}

test "the report is what counting each kind of line gives" (log: List<(Name, Kind)>) {
  // Sorts are stable, so the last one decides first.
  var names = copy Name.all[..]
  harms = [Kind.doubled, :overrun, :refused, :wrong]
  for harm in harms {
    names.sort_by(name => -kinds_of(name, log).count(kind => kind == harm))
  }

  var expected = List<Text>()
  for name in names {
    own = kinds_of(name, log)
    if own.any(kind => harms.has(kind)) { expected.push("file {name.text} {sums_of(own)}") }
  }

  kinds = log.map(((_, kind)) => kind)
  verdicts =
    Verdict.all.map(verdict => "{verdict.name}={kinds.count(kind => kind.verdict == verdict)}")
  (malformed, bad) = (kinds.count(kind => kind is :malformed), kinds.count(kind => kind is :bad))
  expected.push("total {sums_of(kinds)}")
  expected.push("verdicts {verdicts.join(" ")}")
  expected.push("skipped malformed={malformed} bad={bad}")
  expect report.of_audit(audit_of(log.map(((name, kind)) => "{name.text} {kind.fields}")))
    == expected
}
