// Counts the positions that some runs read, without visiting each position or each slice.
//
// The old module only gets the low 32 bits of the slice size, so one of its runs may read the start
// of each of billions of slices, with a gap after each. Cutting off the end of every slice, which
// no piece reaches, closes those gaps and leaves one stretch. That's called packing here.
part proofs/coverage

import ./slices { Positive, Run, holds, pieces, run_pieces }

// A slice's number times the slice size may not fit in an Int.
pub type Position = i128 where it >= 0

// No piece of any answer reaches this far.
pub const horizon = i128.max_value()

// The positions from start up to end, but not including it. Unlike a ranges.Span, it may lie beyond
// the largest file, as the old module's pieces can, and it may be empty, as packing can leave it.
pub data Stretch { start: Position, end: Position }

pub spec fn is_covered(stretches: [Stretch], position: Int) -> Bool {
  any stretch in stretches { stretch.start <= position < stretch.end }
}

pub spec fn is_read(runs: [Run], slice_size: Int, position: Int) -> Bool {
  any piece in pieces(runs) { holds(piece, slice_size, position) }
}

// These two count the positions below a limit, one by one.
pub spec fn covered_below(stretches: [Stretch], limit: Int) -> Int {
  range_list(0, limit).count(position => is_covered(stretches, position))
}

pub spec fn read_below(runs: [Run], slice_size: Int, stretches: [Stretch], limit: Int) -> Int {
  range_list(0, limit)
    .count(position => is_covered(stretches, position) and is_read(runs, slice_size, position))
}

// Returns how many distinct positions of these stretches are read.
pub fn count_read(runs: [Run], slice_size: Positive, stretches: [Stretch]) -> Position {
  claim result == read_below(runs, slice_size, stretches, horizon)

  width = used_width(runs, slice_size)
  read = runs.flat_map(run => packed_run(run, width))
  asked = stretches.map(stretch => Stretch {
    start: packed(stretch.start, slice_size, width),
    end: packed(stretch.end, slice_size, width),
  })

  proof packing_keeps_the_count(runs, slice_size, width, stretches, read, asked)
  read_elsewhere = count_covered(read + asked) - count_covered(asked)
  count_covered(read) - read_elsewhere
}

// Returns how many positions are in at least one of the stretches.
pub fn count_covered(stretches: [Stretch]) -> Position {
  claim result == covered_below(stretches, horizon)

  sorted = stretches.sorted_by(stretch => stretch.start)
  proof same_positions_count_alike(sorted, stretches, horizon)
  proof nothing_is_covered_above(sorted[..0], 0, horizon)
  var count: Position = 0, reached: Position = 0
  for at, stretch in sorted {
    invariant count <= reached and count == covered_below(sorted[..at], horizon)

    // From the next stretch's start on, what's covered so far has no gaps.
    invariant every position: Position {
      if at < sorted.size and position >= sorted[at].start {
        is_covered(sorted[..at], position) == (position < reached)
      }
    }

    proof next_stretch_adds_the_rest(sorted, at, reached, horizon)
    start = max(stretch.start, reached)
    if start < stretch.end {
      count += stretch.end - start
      reached = stretch.end
    }
  }

  count
}

// How far into a slice any piece reaches.
fn used_width(runs: [Run], slice_size: Positive) -> Positive {
  claim fits(runs, slice_size, result)

  var width: Positive = 1
  for run in runs {
    if run.length >= slice_size - run.offset { return slice_size }
    width = max(width, run.offset + run.length)
  }

  width
}

// Where a position is once every slice has been cut down to this width.
fn packed(position: Position, slice_size: Positive, width: Positive) -> Position {
  proved require width <= slice_size
  claim result == packing(position, slice_size, width)

  position / slice_size * width + min(position % slice_size, width)
}

// The old module only makes a long run from what it takes for whole slices. A run of narrower
// pieces has at most one for each range in the request, so those can be listed.
fn packed_run(run: Run, width: Positive) -> List<Stretch> {
  claim every position: Position {
    is_covered(result, position) == is_read([run], width, position)
  }

  start = i128(run.first_slice) * width + run.offset
  if run.length == width {
    proof full_pieces_leave_no_gaps(run)
    return [Stretch { start, end: start + i128(run.slice_count) * width }]
  }

  var stretches = List<Stretch>()
  for index in 0..run.slice_count {
    invariant every position: Position {
      is_covered(stretches, position)
        == any piece in run_pieces(run)[..index] { holds(piece, width, position) }
    }

    piece_start = start + i128(index) * width
    stretches.push(Stretch { start: piece_start, end: piece_start + run.length })
  }

  stretches
}
