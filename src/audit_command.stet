// The audit command. Each line of a log goes from log_reader.stet to audit.stet, which judges and
// counts it, and report.stet words all that there is to say of it.
import cli
import io
import ./audit { Audit, Outcome }
import ./comparison { has_met_unexplained }
import ./exit_code
import ./log_line
import ./log_reader { Line, LogReader }
import ./old_module { OldModule }
import ./report

pub data AuditOptions {
  list: Bool,  // print each line's verdict and harm, in place of the report
}

pub AuditOptions is cli.Cli  // Without this, the help would leave out the comments above.

pub fn print_audit(log: Path?, options: AuditOptions) -> u8 {
  claim read_log(_, options, _) called
  claim every read_log(_, _, totals) returned _ {
    is_bad_log = totals.bad > 0 or (totals.malformed > 0 and totals.total.requests == 0)
    result == if has_met_unexplained() { 3 } else if is_bad_log { 4 } else { 0 }
  }

  // An audit only succeeds if it judged a request, or the log had none to judge.
  claim if result == 0 { lines_to_count() == 0 or comparison.compare returned _ }

  // The parser takes memory for each comma, so no log can hand it more than 4 MiB at once.
  claim before OldModule.parse(header) { header.size <= 4_194_304 }

  // No report is printed of a log that couldn't be read to its end.
  claim every read_log(_, _, _) failed _ {
    result == 2 and (options.list or Console.print never called)
  }

  // Nothing is skipped in silence. If the log then fails, the message about that doesn't count.
  claim not audit.examine returned some(:bad(_) | :malformed(_)) or Log.line called
  claim before io.report(_, _) {
    not audit.examine returned some(:bad(_) | :malformed(_)) or Log.line called
  }

  // The lines that were read get their warning even if the rest can't be read.
  var totals = Audit.new(), failure: io.Error? = none
  read_log(log, options, edit totals) catch e { failure = e }
  if report.of_malformed(totals) is some(warning) { Log.line(warning) }
  if failure is some(e) { return io.report(exit_code.unreadable, "byteranges: {e}") }

  if not options.list {
    for line in report.of_audit(totals) { Console.print(line) }
  }

  if totals.with_verdict(:unexplained) > 0 { return exit_code.unexplained }
  is_all_malformed = totals.malformed > 0 and totals.total.requests == 0
  if totals.bad > 0 or is_all_malformed { exit_code.bad_log } else { 0 }
}

// Adds each line to totals that start empty. If the log fails, they keep the lines before that.
fn read_log(log: Path?, options: AuditOptions, edit totals: Audit) {
  proved require lines_in(totals) == 0 and totals.with_verdict(:unexplained) == 0

  // It reads to the log's end, and counts each line that isn't ignored exactly once.
  claim if succeeds { last LogReader.read_line returned none }
  claim if succeeds { lines_in(totals) == lines_to_count() }
  claim if succeeds { totals.total.requests == 0 or comparison.compare returned _ }

  // What's counted for a line is that line's own outcome.
  claim before audit.examine(line) {
    last LogReader.read_line returned some(read) and line == read.bytes
  }

  claim before Audit.add(_, _, outcome) {
    last audit.examine returned some(found) and outcome == found
  }

  claim if succeeds {
    (totals.with_verdict(:unexplained) > 0) == has_met_unexplained()
  }

  // A bad line gets its message here, and a malformed one is left for the caller to warn of.
  claim not audit.examine returned some(:bad(_)) or Log.line called
  claim not audit.examine returned some(:malformed(_)) or totals.malformed > 0

  claim options.list or Console.print never called

  var reader = log_reader.open(log)
  while reader.read_line() is some(line) {
    invariant lines_in(totals) == lines_to_count()

    outcome = audit.examine(line.bytes) else continue
    totals.add(line.number, outcome)
    print_line(line, outcome, options)
  }
}

// What there is to say of a line is printed at once, so that no line has to be kept.
fn print_line(line: Line, outcome: Outcome, options: AuditOptions) {
  if outcome is :bad(fault) { Log.line(report.of_bad_line(line.number, fault)) }
  if not line.has_ending { Log.line(report.of_missing_ending(line.number)) }
  if options.list { Console.print(report.of_outcome(line.number, outcome)) }
}

spec fn lines_in(totals: Audit) -> Int { totals.total.requests + totals.malformed + totals.bad }

spec fn lines_to_count() -> Int {
  LogReader.read_line.calls.count(
    call => call.result is some(some(line)) and not log_line.is_ignored(line.bytes)
  )
}
