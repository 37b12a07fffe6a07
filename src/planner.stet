// The new locating step, which turns requested ranges into pieces of slices.
//
// The first two lemmas are what it promises a user, in the terms of promises.stet. The other claims
// are steps toward those. They're about the runs that stand for the pieces, in the terms of
// proofs/planner.stet.
must not panic

part proofs/planner

import ./promises { ascend, follow, has_one_range, is_due_before, is_exact, is_stored, piece_range }
import ./ranges {
  Range, Span, ascend_with_gaps, first_to_ask, is_in, is_in_any, is_wanted, shares, wanted_spans,
}
import ./slices { Answer, Layout, Positive, Run, holds, pieces, run_pieces }

// What a user can rely on in a plan.
pub proof fn pieces_keep_the_rules(layout: Layout, request: [Range]) {
  spec answer = plan(layout, request)
  claim is_exact(answer, request, layout)
  claim if answer is :served(runs) { ascend(pieces(runs)) }

  pieces_are_exact(answer, request, layout)
  if answer is :served(runs) { pieces_ascend(runs) }
}

// What a user can rely on in a plan in request order.
pub proof fn pieces_keep_the_rules_in_request_order(layout: Layout, request: [Range]) {
  spec answer = plan_in_request_order(layout, request)
  claim is_exact(answer, request, layout)
  claim if answer is :served(runs) {
    every piece in pieces(runs) { has_one_range(piece, request, layout) }
  }

  claim if answer is :served(runs) { follow(pieces(runs), request, layout) }

  pieces_are_exact(answer, request, layout)
  if answer is :served(runs) { pieces_follow(runs, request, layout) }
}

// Serves the requested bytes in the file's order.
pub fn plan(layout: Layout, request: [Range]) -> Answer {
  claim runs_are_exact(result, request, layout)
  claim if result is :served(runs) { runs_ascend(runs) }

  spans = wanted_spans(request, layout.file_size)
  if spans.is_empty() { return :refused }
  prove is_in_any(spans, spans[0].start)  // So some requested byte exists.

  :served(cut_all(spans, layout))
}

// Serves the ranges one after another. A byte that several ask for comes with the first of them.
pub fn plan_in_request_order(layout: Layout, request: [Range]) -> Answer {
  claim runs_are_exact(result, request, layout)
  claim if result is :served(runs) {
    every run in runs { run_has_one_range(run, request, layout) }
  }

  claim if result is :served(runs) { runs_follow(runs, request, layout) }

  var planned = List<Run>()
  for at, share in shares(request, layout.file_size) {
    // The runs so far read just the bytes that the ranges so far ask for.
    invariant every byte: Int {
      times_read(planned, layout.slice_size, byte) == Int(
        is_wanted(request, layout.file_size, byte)
          and first_to_ask(request, layout.file_size, byte) < at
      )
    }

    invariant every run in planned { run_range(run, request, layout) < at }

    runs = cut_all(share, layout)
    prove every run in runs {
      run_has_one_range(run, request, layout) and run_range(run, request, layout) == at
    } by {
      run_reads_its_start(run, layout)
    }

    planned.append(runs)
  }

  if planned.is_empty() { :refused } else { :served(planned) }
}

fn cut_all(spans: [Span], layout: Layout) -> List<Run> {
  proved require ascend_with_gaps(spans)
  proved require every byte: Int { not is_in_any(spans, byte) or byte < layout.file_size }
  claim every byte: Int {
    times_read(result, layout.slice_size, byte) == Int(is_in_any(spans, byte))
  }

  claim every run in result { stays_inside(run, layout) }
  claim runs_ascend(result)

  var planned = List<Run>()
  for at, span in spans {
    // The runs so far read just the bytes of the spans so far.
    invariant every byte: Int {
      times_read(planned, layout.slice_size, byte) == Int(is_in_any(spans[..at], byte))
    }

    // The runs so far end before the gap that comes before this span.
    invariant every run in planned {
      at > 0 and ends_by(run, spans[at - 1].end, layout.slice_size)
    }

    prove is_in_any(spans, span.end - 1)  // So the span ends inside the file.
    planned.append(cut(span, layout))
  }

  planned
}

// Cuts a span where slices meet. The final slice needs no special case, since a span ends inside
// the file.
fn cut(span: Span, layout: Layout) -> List<Run> {
  proved require span.end <= layout.file_size
  claim every byte: Int {
    times_read(result, layout.slice_size, byte) == Int(is_in(span, byte))
  }

  claim every run in result { stays_inside(run, layout) }
  claim runs_ascend(result)
  claim every run in result {
    starts_from(run, span.start, layout.slice_size) and ends_by(run, span.end, layout.slice_size)
  }

  size = layout.slice_size
  (start_slice, offset) = (span.start / size, span.start % size)
  (end_slice, tail_length) = (span.end / size, span.end % size)
  if start_slice == end_slice {
    return [Run { first_slice: start_slice, offset, length: span.end - span.start }]
  }

  var runs = List<Run>(), first_whole = start_slice
  if offset > 0 {
    runs.push(Run { first_slice: start_slice, offset, length: size - offset })
    first_whole += 1
  }

  slice_count = end_slice - first_whole
  if slice_count > 0 {
    runs.push(Run { first_slice: first_whole, slice_count, offset: 0, length: size })
  }

  if tail_length > 0 {
    runs.push(Run { first_slice: end_slice, offset: 0, length: tail_length })
  }

  runs
}
