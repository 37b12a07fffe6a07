// The plan command, which prints a line for each piece.
import cli
import io
import ./exit_code
import ./old_module { OldModule }
import ./planner
import ./slices { Layout, Piece, Run, pieces, run_pieces }
import ./widen

pub data PlanOptions {
  request_order: Bool,  // go through the ranges as they're written, not in the file's order
}

pub PlanOptions is cli.Cli  // Without this, the help would leave out the comments above.

pub fn print_plan(layout: Layout, header: Str, options: PlanOptions) -> u8 {
  // It prints the plan for the ranges that the parser found, and nothing else.
  claim if succeeds {
    any OldModule.parse(asked) returned parsed {
      expected = if options.request_order {
        planner.plan_in_request_order(layout, widen.request(parsed))
      } else {
        planner.plan(layout, widen.request(parsed))
      }

      asked == header and match expected {
        :served(runs) => result == 0 and io.printed() == listing(pieces(runs))
        :refused => result == 1 and io.printed() == listing([])
      }
    }
  }

  claim if fails { io.printed() == listing([]) }

  request = widen.request(OldModule.parse(header))
  answer = if options.request_order {
    planner.plan_in_request_order(layout, request)
  } else {
    planner.plan(layout, request)
  }

  :served(runs) = answer else return io.report(
    exit_code.out_of_range,
    "byteranges: out of range: none of the requested bytes exist",
  )

  print_pieces(runs)
  0
}

fn print_pieces(runs: [Run]) {
  claim io.printed() == listing(pieces(runs))

  for at, run in runs {
    invariant io.printed() == listing(pieces(runs[..at]))

    for index in 0..run.slice_count {
      invariant io.printed() == listing(pieces(runs[..at])) + listing(run_pieces(run)[..index])

      Console.print("{run.first_slice + index} {run.offset} {run.length}")
    }
  }
}

spec fn listing(listed: [Piece]) -> [u8] {
  listed.flat_map(
    piece => signed_decimal(piece.slice)
      + " "
      + signed_decimal(piece.offset)
      + " "
      + signed_decimal(piece.length)
      + "\n"
  )
}
