// The only panics left are those of a C module that crashes or returns an impossible value.
must only panic explicitly

import cli
import io
import system { Setting }
import ./audit { Audit, Outcome }
import ./compare_command { print_comparison }
import ./comparison { has_met_unexplained }
import ./exit_code
import ./log_line
import ./log_reader { Line, LogReader }
import ./old_module { OldModule }
import ./plan_command { PlanOptions, print_plan }
import ./probe_command { Probe, print_probe }
import ./report
import ./slices { Layout, Natural, Positive }

// Finds the pieces of a file's slices that hold the bytes of a request, such as
// bytes=0-99,500-,-20.
type Command =
  | plan(request: Text, Sizes, PlanOptions)  // print each piece as SLICE OFFSET LENGTH
  | compare(request: Text, Sizes)            // explain how the old C module's answer differs
  | probe(Probe)                             // compare at every size boundary, and sum up
  // sum up the old module's harm in a log, or - for standard input
  | audit(log: cli.FileOrDash, AuditOptions)

data Sizes {
  file_size: Natural,    // the bytes in the file
  slice_size: Positive,  // the bytes in a full slice
}

data AuditOptions {
  list: Bool,  // print each line's verdict and harm, in place of the report
}

Command is cli.Cli

fn main() -> u8 {
  // The command that was read is the one that's carried out, and it decides the exit code.
  claim before perform(performed) { cli.read<Command> returned performed }
  claim not cli.read<Command> returned _ or perform called
  claim every perform(_) returned code { result == code }
  claim every perform(_) failed _ { result == 2 }

  // Apart from the help, nothing is added to what the command prints.
  claim never uses Console except [cli.read, cli.report, perform]
  claim never uses Stdout except [cli.read, cli.report, perform]

  // The help isn't printed if two words or more follow plan or compare.
  claim before cli.read<Command>(prints_help: prints_help) { not prints_help }
  claim before cli.report(e) {
    e.reason is not :help
      or any Env.args returned words { words.size <= 2 or not ["plan", "compare"].has(words[0]) }
  }

  command = cli.read<Command>("byteranges", prints_help: false) catch e {
    if e.reason is :help and not may_print_help(Env.args()) {
      return io.report(
        exit_code.malformed,
        "byteranges: to get help, put only --help after the command",
      )
    }

    return cli.report(e)
  }

  perform(command) catch old_module.Malformed(e) {
    io.report(
      exit_code.malformed,
      "byteranges: the request is malformed at offset {e.offset}. Write it as in bytes=0-99,500-,-20",
    )
  }
}

// A request may be a client's own header, and one such as --help mustn't pass for an answer.
fn may_print_help(words: [Setting]) -> Bool {
  words.size <= 2 or (words[0] != "plan" and words[0] != "compare")
}

fn perform(command: Command) -> u8 {
  // A request is only rejected as malformed if the parser says so.
  claim if fails { OldModule.parse failed _ }

  // Each command gets the request and the sizes that were given, and decides the exit code.
  claim if succeeds {
    match command {
      :plan(request, sizes, options) => any print_plan(layout, header, given) returned code {
        header == request and has_sizes(layout, sizes) and given == options and result == code
      }
      :compare(request, sizes) => any print_comparison(layout, header) returned code {
        header == request and has_sizes(layout, sizes) and result == code
      }
      :probe(options) => print_probe(options) returned result
      :audit(_, options) => any print_audit(_, given) returned code {
        given == options and result == code
      }
    }
  }

  claim never uses Console except [print_plan, print_comparison, print_probe, print_audit]
  claim never uses Stdout except [print_plan, print_comparison, print_probe, print_audit]

  match command {
    :plan(request, sizes, options) => print_plan(sizes.layout(), request, options)
    :compare(request, sizes) => print_comparison(sizes.layout(), request)
    :probe(options) => print_probe(options)
    :audit(log, options) => print_audit(log.path(), options)
  }
}

fn Sizes.layout(self) -> Layout { Layout { file_size: @file_size, slice_size: @slice_size } }

spec fn has_sizes(layout: Layout, sizes: Sizes) -> Bool {
  layout.file_size == sizes.file_size and layout.slice_size == sizes.slice_size
}

fn print_audit(log: Path?, options: AuditOptions) -> u8 {
  claim read_log(_, options, _) called
  claim every read_log(_, _, totals) returned _ {
    is_bad_log = totals.bad > 0 or (totals.malformed > 0 and totals.total.requests == 0)
    result == if has_met_unexplained() { 3 } else if is_bad_log { 4 } else { 0 }
  }

  // An audit only succeeds if it judged a request, or the log had none to judge.
  claim if result == 0 { lines_to_count() == 0 or comparison.compare returned _ }

  // The parser takes memory for each comma, so no log can hand it more than 4 MiB at once.
  claim before OldModule.parse(header) { header.size <= 4_194_304 }

  // No report is printed of a log that couldn't be read to its end.
  claim every read_log(_, _, _) failed _ {
    result == 2 and (options.list or Console.print never called)
  }

  // Nothing is skipped in silence. If the log then fails, the message about that doesn't count.
  claim not audit.examine returned some(:bad(_) | :malformed(_)) or Log.line called
  claim before io.report(_, _) {
    not audit.examine returned some(:bad(_) | :malformed(_)) or Log.line called
  }

  // The lines that were read get their warning even if the rest can't be read.
  var totals = Audit.new(), failure: io.Error? = none
  read_log(log, options, edit totals) catch e { failure = e }
  if report.of_malformed(totals) is some(warning) { Log.line(warning) }
  if failure is some(e) { return io.report(exit_code.unreadable, "byteranges: {e}") }

  if not options.list {
    for line in report.of_audit(totals) { Console.print(line) }
  }

  if totals.with_verdict(:unexplained) > 0 { return exit_code.unexplained }
  is_all_malformed = totals.malformed > 0 and totals.total.requests == 0
  if totals.bad > 0 or is_all_malformed { exit_code.bad_log } else { 0 }
}

// Adds each line to totals that start empty. If the log fails, they keep the lines before that.
fn read_log(log: Path?, options: AuditOptions, edit totals: Audit) {
  proved require lines_in(totals) == 0 and totals.with_verdict(:unexplained) == 0

  // It reads to the log's end, and counts each line that isn't ignored exactly once.
  claim if succeeds { last LogReader.read_line returned none }
  claim if succeeds { lines_in(totals) == lines_to_count() }
  claim if succeeds { totals.total.requests == 0 or comparison.compare returned _ }

  // What's counted for a line is that line's own outcome.
  claim before audit.examine(line) {
    last LogReader.read_line returned some(read) and line == read.bytes
  }

  claim before Audit.add(_, _, outcome) {
    last audit.examine returned some(found) and outcome == found
  }

  claim if succeeds {
    (totals.with_verdict(:unexplained) > 0) == has_met_unexplained()
  }

  // A bad line gets its message here, and a malformed one is left for the caller to warn of.
  claim not audit.examine returned some(:bad(_)) or Log.line called
  claim not audit.examine returned some(:malformed(_)) or totals.malformed > 0

  claim options.list or Console.print never called

  var reader = log_reader.open(log)
  while reader.read_line() is some(line) {
    invariant lines_in(totals) == lines_to_count()
    invariant totals.total.requests == 0 or comparison.compare returned _
    invariant (totals.with_verdict(:unexplained) > 0) == has_met_unexplained()

    outcome = audit.examine(line.bytes) else continue
    totals.add(line.number, outcome)
    print_line(line, outcome, options)
  }
}

// What there is to say of a line is printed at once, so that no line has to be kept.
fn print_line(line: Line, outcome: Outcome, options: AuditOptions) {
  if outcome is :bad(fault) { Log.line(report.of_bad_line(line.number, fault)) }
  if not line.has_ending { Log.line(report.of_missing_ending(line.number)) }
  if options.list { Console.print(report.of_outcome(line.number, outcome)) }
}

spec fn lines_in(totals: Audit) -> Int { totals.total.requests + totals.malformed + totals.bad }

spec fn lines_to_count() -> Int {
  LogReader.read_line.calls.count(
    call => call.result is some(some(line)) and not log_line.is_ignored(line.bytes)
  )
}
