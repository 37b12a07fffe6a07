// The ways in which the planner is meant to differ from the old module. They're recognized from the
// request alone, without looking at either answer, so they can't be stretched to fit a difference.
import ./ranges { Range, Span, clip }
import ./slices { Layout, Natural, Positive }

pub table Change | description: Str {
  skip           | "a range with no bytes in the file is skipped"
  clip           | "a range that's partly outside the file is clipped"
  short_slice    | "a short final slice is read only to the file's end"
  sort           | "ranges are served in the file's order"
  join           | "ranges that overlap or touch are joined"
}

// Returns the changes that affect this request's answer.
pub fn changes(layout: Layout, request: [Range]) -> List<Change> {
  spans = request.filter_map(range => clip(range, layout.file_size))
  if spans.is_empty() { return [] }  // Both policies refuse it.

  served = request.filter(range => clip(range, layout.file_size) is not none)
  has_short_slice = layout.file_size % layout.slice_size != 0
  Change.all.filter(change => match change {
    :skip => served.size < request.size
    :clip => served.any(range => overhangs(range, layout.file_size))
    :short_slice => has_short_slice and served.any(range => range is :onward(_) | :suffix(_))
    :sort => not spans.map(span => span.start).is_sorted()
    :join => joining_matters(spans, layout.slice_size)
  })
}

fn overhangs(range: Range, file_size: Natural) -> Bool {
  match range {
    :between(_, last) => last >= u64(file_size)
    :onward(_) => false
    :suffix(count) => count > u64(file_size)
  }
}

// Spans that only touch where two slices meet give the same pieces, joined or not.
fn joining_matters(spans: [Span], slice_size: Positive) -> Bool {
  sorted = spans.sorted_by(span => span.start)
  for index in 1..sorted.size {
    (end, next_start) = (sorted[index - 1].end, sorted[index].start)
    if next_start < end or (next_start == end and end % slice_size != 0) { return true }
  }

  false
}
