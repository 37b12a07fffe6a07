// Reads the command line, and hands over to one of the four commands.
//
// The only panics left are those of a C module that crashes or returns an impossible value.
must only panic explicitly

import cli
import io
import system { Setting }
import ./audit_command { AuditOptions, print_audit }
import ./compare_command { print_comparison }
import ./exit_code
import ./old_module { OldModule }
import ./plan_command { PlanOptions, print_plan }
import ./probe_command { Probe, print_probe }
import ./slices { Layout, Natural, Positive }

// Finds the pieces of a file's slices that hold the bytes of a request, such as
// bytes=0-99,500-,-20.
type Command =
  | plan(request: Text, Sizes, PlanOptions)  // print each piece as SLICE OFFSET LENGTH
  | compare(request: Text, Sizes)            // explain how the old C module's answer differs
  | probe(Probe)                             // compare at every size boundary, and sum up
  // sum up the old module's harm in a log, or - for standard input
  | audit(log: cli.FileOrDash, AuditOptions)

data Sizes {
  file_size: Natural,    // the bytes in the file
  slice_size: Positive,  // the bytes in a full slice
}

Command is cli.Cli

fn main() -> u8 {
  // The command that was read is the one that's carried out, and it decides the exit code.
  claim before perform(performed) { cli.read<Command> returned performed }
  claim not cli.read<Command> returned _ or perform called
  claim every perform(_) returned code { result == code }
  claim every perform(_) failed _ { result == 2 }

  // Apart from the help, nothing is added to what the command prints.
  claim never uses Console except [cli.read, cli.report, perform]
  claim never uses Stdout except [cli.read, cli.report, perform]

  // The help isn't printed if two words or more follow plan or compare.
  claim before cli.read<Command>(prints_help: prints_help) { not prints_help }
  claim before cli.report(e) {
    e.reason is not :help
      or any Env.args returned words { words.size <= 2 or not ["plan", "compare"].has(words[0]) }
  }

  command = cli.read<Command>("byteranges", prints_help: false) catch e {
    if e.reason is :help and not may_print_help(Env.args()) {
      return io.report(
        exit_code.malformed,
        "byteranges: to get help, put only --help after the command",
      )
    }

    return cli.report(e)
  }

  perform(command) catch old_module.Malformed(e) {
    io.report(
      exit_code.malformed,
      "byteranges: the request is malformed at offset {e.offset}. Write it as in bytes=0-99,500-,-20",
    )
  }
}

// A request may be a client's own header, and one such as --help mustn't pass for an answer.
fn may_print_help(words: [Setting]) -> Bool {
  words.size <= 2 or (words[0] != "plan" and words[0] != "compare")
}

fn perform(command: Command) -> u8 {
  // A request is only rejected as malformed if the parser says so.
  claim if fails { OldModule.parse failed _ }

  // Each command gets the request and the sizes that were given, and decides the exit code.
  claim if succeeds {
    match command {
      :plan(request, sizes, options) => any print_plan(layout, header, given) returned code {
        header == request and has_sizes(layout, sizes) and given == options and result == code
      }
      :compare(request, sizes) => any print_comparison(layout, header) returned code {
        header == request and has_sizes(layout, sizes) and result == code
      }
      :probe(options) => print_probe(options) returned result
      :audit(_, options) => any print_audit(_, given) returned code {
        given == options and result == code
      }
    }
  }

  claim never uses Console except [print_plan, print_comparison, print_probe, print_audit]
  claim never uses Stdout except [print_plan, print_comparison, print_probe, print_audit]

  match command {
    :plan(request, sizes, options) => print_plan(sizes.layout(), request, options)
    :compare(request, sizes) => print_comparison(sizes.layout(), request)
    :probe(options) => print_probe(options)
    :audit(log, options) => print_audit(log.path(), options)
  }
}

fn Sizes.layout(self) -> Layout { Layout { file_size: @file_size, slice_size: @slice_size } }

spec fn has_sizes(layout: Layout, sizes: Sizes) -> Bool {
  layout.file_size == sizes.file_size and layout.slice_size == sizes.slice_size
}
