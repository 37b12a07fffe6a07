// What the old module was meant to answer, as legacy/range.h words it. It's only for claims, so its
// numbers have no limit, and it shares no code with the replay that it judges.
import ./old_module { ParsedRange }
import ./slices { Answer, Layout, Piece, Positive, pieces }
import ./widen { decimal }

// One range that's empty, or that isn't wholly inside the file, gets the request refused. Otherwise
// the ranges are served one by one in the order given, even if they overlap.
pub spec fn intends(layout: Layout, request: [ParsedRange], answer: Answer) -> Bool {
  match answer {
    :refused => any range in request { not is_inside(range, layout.file_size) }
    :served(runs) => (every range in request { is_inside(range, layout.file_size) })
      and pieces(runs) == request.flat_map(range => range_pieces(range, layout))
  }
}

pub spec fn is_inside(range: ParsedRange, file_size: Int) -> Bool {
  0 <= first_byte(range, file_size) <= last_byte(range, file_size) < file_size
}

pub spec fn first_byte(range: ParsedRange, file_size: Int) -> Int {
  match range {
    :between(first, _) | :onward(first) => decimal(first.digits.bytes)
    :suffix(count) => file_size - decimal(count.digits.bytes)
  }
}

pub spec fn last_byte(range: ParsedRange, file_size: Int) -> Int {
  if range is :between(_, last) { decimal(last.digits.bytes) } else { file_size - 1 }
}

// FIRST- and -COUNT read to the end of the final slice, as if that were full.
pub spec fn range_pieces(range: ParsedRange, layout: Layout) -> [Piece] {
  size = layout.slice_size
  last = last_byte(range, layout.file_size)
  end = if range is :between(_, _) { last + 1 } else { (last / size + 1) * size }
  pieces_between(first_byte(range, layout.file_size), end, size)
}

// Each slice gives what it has of the bytes from start up to end.
pub spec fn pieces_between(start: Int, end: Int, slice_size: Positive) -> [Piece] {
  if start >= end { return [] }

  range_list(start / slice_size, (end - 1) / slice_size + 1).map(slice => {
    offset = max(start - slice * slice_size, 0)
    Piece { slice, offset, length: min(end - slice * slice_size, slice_size) - offset }
  })
}
