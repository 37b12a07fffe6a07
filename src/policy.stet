// The ways in which the planner is meant to differ from the old module. They're recognized from the
// request alone, without looking at either answer, so they can't be stretched to fit a difference.
part proofs/policy

import ./ranges { Range, Span, clip }
import ./slices { Layout, Natural, Positive }

pub table Change | description: Str {
  skip           | "a range with no bytes in the file is skipped"
  clip           | "a range that's partly outside the file is clipped"
  short_slice    | "a short final slice is read only to the file's end"
  sort           | "ranges are served in the file's order"
  join           | "ranges that overlap or touch are joined"
}

// Returns the changes that affect this request's answer.
pub fn changes(layout: Layout, request: [Range]) -> List<Change> {
  // Each change that applies is named once, and no other is named.
  claim every change: Change {
    result.count_of(change) == Int(applies(change, layout, request))
  }

  spans = request.filter_map(range => clip(range, layout.file_size))
  proof clipping_keeps_ranges_with_bytes(request, layout)
  if spans.is_empty() { return [] }  // Both policies refuse it.

  served = request.filter(range => clip(range, layout.file_size) is not none)
  has_short_slice = layout.file_size % layout.slice_size != 0
  proof clipping_keeps_order(request, layout)
  proof clipping_keeps_collisions(request, layout)
  Change.all.filter(change => match change {
    :skip => served.size < request.size
    :clip => served.any(range => overhangs(range, layout.file_size))
    :short_slice => has_short_slice and served.any(range => range is :onward(_) | :suffix(_))
    :sort => sorting_matters(spans)
    :join => joining_matters(spans, layout.slice_size)
  })
}

fn overhangs(range: Range, file_size: Natural) -> Bool {
  match range {
    :between(_, last) => last >= u64(file_size)
    :onward(_) => false
    :suffix(count) => count > u64(file_size)
  }
}

fn sorting_matters(spans: [Span]) -> Bool {
  claim result == any_backward(spans)

  not spans.map(span => span.start).is_sorted()
}

// Spans that only touch where two slices meet give the same pieces, joined or not.
fn joining_matters(spans: [Span], slice_size: Positive) -> Bool {
  claim result == any_collide(spans, slice_size)

  sorted = spans.sorted_by(span => span.start)
  for index in 1..sorted.size {
    // Checking neighbors is enough, since the spans so far end before the later ones start.
    invariant every later in 0..index {
      every earlier in 0..later {
        sorted[earlier].end <= sorted[later].start
          and not collide(sorted[earlier], sorted[later], slice_size)
      }
    }

    (end, next_start) = (sorted[index - 1].end, sorted[index].start)
    if next_start < end or (next_start == end and end % slice_size != 0) { return true }
  }

  false
}

// When each change applies, as README.md's table has it. This looks at every two ranges, and uses
// none of the planner's code.
pub spec fn applies(change: Change, layout: Layout, request: [Range]) -> Bool {
  size = layout.file_size
  match change {
    :skip => (any range in request { has_bytes(range, size) })
      and any range in request { not has_bytes(range, size) }
    :clip => any range in request {
      has_bytes(range, size) and (first_named(range, size) < 0 or last_named(range, size) >= size)
    }
    :short_slice => size % layout.slice_size != 0
      and any range in request { has_bytes(range, size) and range is not :between(_, _) }
    :sort => any later in 0..request.size {
      any earlier in 0..later { are_backward(request[earlier], request[later], size) }
    }
    :join => any later in 0..request.size {
      any earlier in 0..later { would_join(request[earlier], request[later], layout) }
    }
  }
}

spec fn are_backward(range: Range, next: Range, file_size: Int) -> Bool {
  has_bytes(range, file_size)
    and has_bytes(next, file_size)
    and start_in_file(next, file_size) < start_in_file(range, file_size)
}

// They share a byte of the file, or they touch inside a slice.
spec fn would_join(one: Range, other: Range, layout: Layout) -> Bool {
  size = layout.file_size
  start = max(start_in_file(one, size), start_in_file(other, size))
  end = min(end_in_file(one, size), end_in_file(other, size))
  has_bytes(one, size)
    and has_bytes(other, size)
    and (start < end or (start == end and end % layout.slice_size != 0))
}

spec fn has_bytes(range: Range, file_size: Int) -> Bool {
  start_in_file(range, file_size) < end_in_file(range, file_size)
}

spec fn start_in_file(range: Range, file_size: Int) -> Int { max(first_named(range, file_size), 0) }

spec fn end_in_file(range: Range, file_size: Int) -> Int {
  min(last_named(range, file_size) + 1, file_size)
}

spec fn first_named(range: Range, file_size: Int) -> Int {
  match range {
    :between(first, _) | :onward(first) => first
    :suffix(count) => file_size - count
  }
}

spec fn last_named(range: Range, file_size: Int) -> Int {
  if range is :between(_, last) { last } else { file_size - 1 }
}
