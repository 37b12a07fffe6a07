// The new locating step, which turns requested ranges into pieces of slices.
must not panic

part proofs/planner

import ./ranges {
  Range, Span, ascend_with_gaps, first_to_ask, is_in, is_in_any, is_wanted, shares, wanted_spans,
}
import ./slices { Answer, Layout, Piece, Positive, Run, holds, pieces, run_pieces }

pub fn plan(layout: Layout, request: [Range]) -> Answer {
  // Each requested byte that exists is read once, and no other byte is read.
  claim if result is :served(runs) {
    every byte: Int {
      times_read(runs, layout.slice_size, byte) == Int(is_wanted(request, layout.file_size, byte))
    }
  }

  // No piece reaches past its slice or the end of the file.
  claim if result is :served(runs) {
    every run in runs { stays_inside(run, layout) }
  }

  // A request is refused just when none of its bytes exist.
  claim (result is :refused) == every byte: Int { not is_wanted(request, layout.file_size, byte) }

  // Pieces come in the file's order, and those of one slice never touch.
  claim if result is :served(runs) { runs_ascend(runs) }

  spans = wanted_spans(request, layout.file_size)
  if spans.is_empty() { return :refused }
  prove is_in_any(spans, spans[0].start)  // So some requested byte exists.

  :served(cut_all(spans, layout))
}

// Serves the ranges one after another. A byte that several ask for comes with the first of them.
pub fn plan_in_request_order(layout: Layout, request: [Range]) -> Answer {
  // As for any plan, each wanted byte is read once, pieces stay inside, and a refusal is deserved.
  claim if result is :served(runs) {
    every byte: Int {
      times_read(runs, layout.slice_size, byte) == Int(is_wanted(request, layout.file_size, byte))
    }
  }

  claim if result is :served(runs) {
    every run in runs { stays_inside(run, layout) }
  }

  claim (result is :refused) == every byte: Int { not is_wanted(request, layout.file_size, byte) }

  // No run joins the bytes of two ranges.
  claim if result is :served(runs) {
    every run in runs { run_has_one_range(run, request, layout) }
  }

  // Runs come range by range, and a range's own are in the file's order and never touch in a slice.
  claim if result is :served(runs) { runs_follow(runs, request, layout) }

  var planned = List<Run>()
  for at, share in shares(request, layout.file_size) {
    // The runs so far read just the bytes that the ranges so far ask for.
    invariant every byte: Int {
      times_read(planned, layout.slice_size, byte) == Int(
        is_wanted(request, layout.file_size, byte)
          and first_to_ask(request, layout.file_size, byte) < at
      )
    }

    invariant every run in planned { run_range(run, request, layout) < at }

    runs = cut_all(share, layout)
    prove every run in runs {
      run_has_one_range(run, request, layout) and run_range(run, request, layout) == at
    } by {
      run_reads_its_start(run, layout)
    }

    planned.append(runs)
  }

  if planned.is_empty() { :refused } else { :served(planned) }
}

// The same rules, said of the pieces that a user sees and not of the runs that stand for them.
pub proof fn pieces_keep_the_rules(layout: Layout, request: [Range]) {
  claim if plan(layout, request) is :served(runs) {
    every byte: Int {
      pieces(runs).count(piece => holds(piece, layout.slice_size, byte))
        == Int(is_wanted(request, layout.file_size, byte))
    }
  }

  claim if plan(layout, request) is :served(runs) {
    every piece in pieces(runs) { is_stored(piece, layout) }
  }

  claim if plan(layout, request) is :served(runs) { ascend(pieces(runs)) }

  if plan(layout, request) is :served(runs) {
    prove every byte: Int {
      pieces(runs).count(piece => holds(piece, layout.slice_size, byte))
        == times_read(runs, layout.slice_size, byte)
    } by {
      pieces_hold_what_runs_read(runs, layout.slice_size, byte)
    }

    pieces_stay_inside(runs, layout)
    pieces_ascend(runs)
  }
}

// What a user sees of a plan in request order.
pub proof fn pieces_keep_the_rules_in_request_order(layout: Layout, request: [Range]) {
  claim if plan_in_request_order(layout, request) is :served(runs) {
    every byte: Int {
      pieces(runs).count(piece => holds(piece, layout.slice_size, byte))
        == Int(is_wanted(request, layout.file_size, byte))
    }
  }

  claim if plan_in_request_order(layout, request) is :served(runs) {
    every piece in pieces(runs) { is_stored(piece, layout) }
  }

  claim if plan_in_request_order(layout, request) is :served(runs) {
    every piece in pieces(runs) { has_one_range(piece, request, layout) }
  }

  claim if plan_in_request_order(layout, request) is :served(runs) {
    follow(pieces(runs), request, layout)
  }

  if plan_in_request_order(layout, request) is :served(runs) {
    prove every byte: Int {
      pieces(runs).count(piece => holds(piece, layout.slice_size, byte))
        == times_read(runs, layout.slice_size, byte)
    } by {
      pieces_hold_what_runs_read(runs, layout.slice_size, byte)
    }

    pieces_follow(runs, request, layout)
  }
}

spec fn is_stored(piece: Piece, layout: Layout) -> Bool {
  end = piece.offset + piece.length
  piece.slice >= 0
    and 0 <= piece.offset < end <= layout.slice_size
    and piece.slice * layout.slice_size + end <= layout.file_size
}

spec fn ascend(listed: [Piece]) -> Bool {
  every later in 0..listed.size {
    every earlier in 0..later { precedes(listed[earlier], listed[later]) }
  }
}

// The next piece is in a later slice, or else leaves a gap after this one.
spec fn precedes(piece: Piece, next: Piece) -> Bool {
  piece.slice < next.slice
    or (piece.slice == next.slice and piece.offset + piece.length < next.offset)
}

spec fn follow(listed: [Piece], request: [Range], layout: Layout) -> Bool {
  every later in 0..listed.size {
    every earlier in 0..later {
      is_due_before(listed[earlier], listed[later], request, layout)
    }
  }
}

// Pieces come in the order of their ranges, and those of one range ascend.
spec fn is_due_before(piece: Piece, next: Piece, request: [Range], layout: Layout) -> Bool {
  (range, next_range) = (piece_range(piece, request, layout), piece_range(next, request, layout))
  range < next_range or (range == next_range and precedes(piece, next))
}

// The same range is the first to ask for every byte of the piece.
spec fn has_one_range(piece: Piece, request: [Range], layout: Layout) -> Bool {
  every byte: Int {
    if holds(piece, layout.slice_size, byte) {
      first_to_ask(request, layout.file_size, byte) == piece_range(piece, request, layout)
    }
  }
}

spec fn piece_range(piece: Piece, request: [Range], layout: Layout) -> Int {
  first_to_ask(request, layout.file_size, piece.slice * layout.slice_size + piece.offset)
}

fn cut_all(spans: [Span], layout: Layout) -> List<Run> {
  proved require ascend_with_gaps(spans)
  proved require every byte: Int { not is_in_any(spans, byte) or byte < layout.file_size }
  claim every byte: Int {
    times_read(result, layout.slice_size, byte) == Int(is_in_any(spans, byte))
  }

  claim every run in result { stays_inside(run, layout) }
  claim runs_ascend(result)

  var planned = List<Run>()
  for at, span in spans {
    // The runs so far read just the bytes of the spans so far.
    invariant every byte: Int {
      times_read(planned, layout.slice_size, byte) == Int(is_in_any(spans[..at], byte))
    }

    // The runs so far end before the gap that comes before this span.
    invariant every run in planned {
      at > 0 and ends_by(run, spans[at - 1].end, layout.slice_size)
    }

    prove is_in_any(spans, span.end - 1)  // So the span ends inside the file.
    planned.append(cut(span, layout))
  }

  planned
}

// Cuts a span where slices meet. The final slice needs no special case, since a span ends inside
// the file.
fn cut(span: Span, layout: Layout) -> List<Run> {
  proved require span.end <= layout.file_size
  claim every byte: Int {
    times_read(result, layout.slice_size, byte) == Int(is_in(span, byte))
  }

  claim every run in result { stays_inside(run, layout) }
  claim runs_ascend(result)
  claim every run in result {
    starts_from(run, span.start, layout.slice_size) and ends_by(run, span.end, layout.slice_size)
  }

  size = layout.slice_size
  (start_slice, offset) = (span.start / size, span.start % size)
  (end_slice, tail_length) = (span.end / size, span.end % size)
  if start_slice == end_slice {
    return [Run { first_slice: start_slice, offset, length: span.end - span.start }]
  }

  var runs = List<Run>(), first_whole = start_slice
  if offset > 0 {
    runs.push(Run { first_slice: start_slice, offset, length: size - offset })
    first_whole += 1
  }

  slice_count = end_slice - first_whole
  if slice_count > 0 {
    runs.push(Run { first_slice: first_whole, slice_count, offset: 0, length: size })
  }

  if tail_length > 0 {
    runs.push(Run { first_slice: end_slice, offset: 0, length: tail_length })
  }

  runs
}

// How many pieces hold the file's byte at this position. A run has at most one that does.
spec fn times_read(runs: [Run], slice_size: Positive, byte: Int) -> Int {
  runs.count(run => reads(run, byte.floor_div(slice_size), byte.floor_mod(slice_size)))
}

spec fn reads(run: Run, slice: Int, offset: Int) -> Bool {
  run.first_slice <= slice < run.first_slice + run.slice_count
    and run.offset <= offset < run.offset + run.length
}

spec fn stays_inside(run: Run, layout: Layout) -> Bool {
  last_slice = run.first_slice + run.slice_count - 1
  end = run.offset + run.length
  end <= layout.slice_size and last_slice * layout.slice_size + end <= layout.file_size
}

spec fn runs_ascend(runs: [Run]) -> Bool {
  every later in 0..runs.size {
    every earlier in 0..later { run_precedes(runs[earlier], runs[later]) }
  }
}

spec fn run_precedes(run: Run, next: Run) -> Bool {
  last_slice = run.first_slice + run.slice_count - 1
  last_slice < next.first_slice
    or (last_slice == next.first_slice and run.offset + run.length < next.offset)
}

spec fn runs_follow(runs: [Run], request: [Range], layout: Layout) -> Bool {
  every later in 0..runs.size {
    every earlier in 0..later {
      range = run_range(runs[earlier], request, layout)
      next_range = run_range(runs[later], request, layout)
      range < next_range or (range == next_range and run_precedes(runs[earlier], runs[later]))
    }
  }
}

spec fn run_range(run: Run, request: [Range], layout: Layout) -> Int {
  first_to_ask(request, layout.file_size, run.first_slice * layout.slice_size + run.offset)
}

spec fn run_has_one_range(run: Run, request: [Range], layout: Layout) -> Bool {
  every byte: Int {
    if reads(run, byte.floor_div(layout.slice_size), byte.floor_mod(layout.slice_size)) {
      first_to_ask(request, layout.file_size, byte) == run_range(run, request, layout)
    }
  }
}

spec fn starts_from(run: Run, start: Int, slice_size: Positive) -> Bool {
  run.first_slice > start / slice_size
    or (run.first_slice == start / slice_size and run.offset >= start % slice_size)
}

spec fn ends_by(run: Run, end: Int, slice_size: Positive) -> Bool {
  last_slice = run.first_slice + run.slice_count - 1
  last_slice < end / slice_size
    or (last_slice == end / slice_size and run.offset + run.length <= end % slice_size)
}
