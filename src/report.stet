// Words comparisons and audits for a person to read.
import ./audit { Audit, Outcome, Sums }
import ./comparison { Cause, Comparison, Verdict }
import ./log_line { Fault }
import ./policy { Change }
import ./replay { Overflow }
import ./slices { Answer, Run }
import ./summary { Case, Summary, Tally }

pub fn of_comparison(found: Comparison) -> List<Text> {
  verdict = found.verdict()
  var lines: List<Text> = ["{verdict.name}: {verdict.description}"]
  lines += indented(found.causes().map(cause => describe(cause)))

  lines += answer_lines("old module", found.actual)
  if found.replayed != found.actual {
    lines += answer_lines("old module, as replayed", found.replayed)
  }

  if found.intended != found.actual and found.intended != found.planned {
    lines += answer_lines("old policy, without overflow", found.intended)
  }

  lines + answer_lines("new planner", found.planned)
}

pub fn of_summary(summary: Summary) -> List<Text> {
  var lines: List<Text> = ["Verdicts on {summary.case_count.with_commas()} cases"]
  for verdict in Verdict.all {
    lines += tally_lines("{verdict.name}: {verdict.description}", summary.verdicts.get(verdict))
  }

  lines += ["", "Causes, of which a case may have several"]
  causes = Overflow.all.map(overflow => Cause.overflow(overflow))
    + Change.all.map(change => Cause.policy(change))
  for cause in causes {
    lines += tally_lines(describe(cause), summary.causes.get(cause))
  }

  lines
}

// Returns the arguments that repeat a case with plan or compare.
pub fn arguments(case: Case) -> Text {
  "{case.header} --file-size {case.layout.file_size} --slice-size {case.layout.slice_size}"
}

pub fn of_audit(totals: Audit) -> List<Text> {
  var lines: List<Text> =
    totals.harmed_files().map(((name, sums)) => "file {name} {sums_text(sums)}")
  verdicts = Verdict.all.map(verdict => "{verdict.name}={totals.with_verdict(verdict)}")
  lines.push("total {sums_text(totals.total)}")
  lines.push("verdicts {verdicts.join(" ")}")
  lines.push("skipped malformed={totals.malformed} bad={totals.bad}")
  lines
}

pub fn of_outcome(line_number: Int, outcome: Outcome) -> Text {
  match outcome {
    :bad(_) => "{line_number} bad"
    :malformed(name) => "{line_number} {name} malformed"
    :judged(name, verdict, done) => {
      counts = done.counts
      "{line_number} {name} {verdict.name} {done.harm.word}"
        + " {counts.missing} {counts.stray} {counts.beyond} {counts.repeated}"
    }
  }
}

// These three are for standard error.
pub fn of_bad_line(line_number: Int, fault: Fault) -> LogLine {
  "byteranges: line {line_number}: {fault.reason}"
}

pub fn of_missing_ending(line_number: Int) -> LogLine {
  "byteranges: warning: line {line_number} has no line ending, so it may be cut short"
}

// Returns none if no request was malformed.
pub fn of_malformed(totals: Audit) -> LogLine? {
  (count, first) = (totals.malformed, try totals.first_malformed_line)
  "byteranges: warning: malformed requests skipped: {count}, the first on line {first}"
}

fn sums_text(sums: Sums) -> Text {
  counts = sums.counts
  "requests={sums.requests} wrong={sums.wrong} refused={sums.refused} overrun={sums.overrun}"
    + " doubled={sums.doubled} missing={counts.missing} stray={counts.stray}"
    + " beyond={counts.beyond} repeated={counts.repeated}"
}

fn tally_lines(title: Str, tally: Tally?) -> List<Text> {
  found = tally else return [row("0", title)]
  [row(found.count.with_commas(), title), row("", "  as in {arguments(found.example)}")]
}

fn row(count: Str, text: Str) -> Text { "{count.pad_start(9)}  {text}" }

fn describe(cause: Cause) -> Text {
  match cause {
    :overflow(overflow) => "overflow: {overflow.description}"
    :policy(change) => "policy: {change.description}"
  }
}

fn answer_lines(title: Str, answer: Answer) -> List<Text> {
  :served(runs) = answer else return ["{title}: refused"]
  if runs.is_empty() { return ["{title}: accepted, but with no pieces"] }

  heading: List<Text> = ["{title}:"]
  heading + indented(runs.map(run => run_line(run)))
}

fn run_line(run: Run) -> Text {
  last_slice = run.first_slice + run.slice_count - 1
  place = if run.slice_count == 1 {
    "slice {last_slice}"
  } else {
    "slices {run.first_slice}-{last_slice}"
  }

  "{place}: offset {run.offset}, length {run.length}"
}

fn indented(lines: [Text]) -> List<Text> { lines.map(line => "  {line}") }
