// The probe command, which makes a comparison at every size boundary.
import cli
import ./boundaries
import ./comparison { has_met_unexplained }
import ./exit_code
import ./report
import ./slices { Layout, Natural, Positive }
import ./summary { Case, Summary }

pub data Probe {
  file_size: Natural?,    // try only this file size
  slice_size: Positive?,  // try only this slice size
  list: Bool,             // print each case with its verdict, in place of the summary
}

pub Probe is cli.Cli  // Without this, the help would leave out the comments above.

pub fn print_probe(options: Probe) -> u8 {
  // No case that's generated is passed over.
  claim if succeeds {
    every layout in boundaries.layouts(options.file_size, options.slice_size) {
      has_compared(layout, boundaries.headers(layout))
    }
  }

  // One unexplained case is enough, however many others come before or after it.
  claim if succeeds {
    result == if has_met_unexplained() { 3 } else { 0 }
  }

  var totals = Summary.new()
  layouts = boundaries.layouts(options.file_size, options.slice_size)
  for at, layout in layouts {
    invariant every done in layouts[..at] { has_compared(done, boundaries.headers(done)) }
    invariant totals.verdicts.has(:unexplained) == has_met_unexplained()

    headers = boundaries.headers(layout)
    for index, header in headers {
      invariant has_compared(layout, headers[..index])
      invariant totals.verdicts.has(:unexplained) == has_met_unexplained()

      case = Case { layout, header }
      found = comparison.compare(layout, header)
      totals.add(case, found)
      if options.list {
        Console.print("{found.verdict().name} {report.arguments(case)}")
      }
    }
  }

  if not options.list {
    for line in report.of_summary(totals) { Console.print(line) }
  }

  if totals.verdicts.has(:unexplained) { exit_code.unexplained } else { 0 }
}

spec fn has_compared(layout: Layout, headers: [Text]) -> Bool {
  every header in headers { comparison.compare(layout, header) called }
}
