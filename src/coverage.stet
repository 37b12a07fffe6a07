// Counts the positions that some runs read, without visiting each position or each slice.
//
// The old module only gets the low 32 bits of the slice size, so one of its runs may read the start
// of each of billions of slices, with a gap after each. Cutting off the end of every slice, which
// no piece reaches, closes those gaps and leaves one stretch. That's called packing here.
import ./slices { Positive, Run }

// A slice's number times the slice size may not fit in an Int.
pub type Position = i128 where it >= 0

// The positions from start up to end, but not including it.
pub data Stretch { start: Position, end: Position }

// Returns how many distinct positions of these stretches are read.
pub fn count_read(runs: [Run], slice_size: Positive, stretches: [Stretch]) -> Position {
  width = used_width(runs, slice_size)
  read = runs.flat_map(run => packed_run(run, width))
  asked = stretches.map(stretch => Stretch {
    start: packed(stretch.start, slice_size, width),
    end: packed(stretch.end, slice_size, width),
  })

  read_elsewhere = count_covered(read + asked) - count_covered(asked)
  count_covered(read) - read_elsewhere
}

// Returns how many positions are in at least one of the stretches.
pub fn count_covered(stretches: [Stretch]) -> Position {
  var count: Position = 0, reached: Position = 0
  for stretch in stretches.sorted_by(stretch => stretch.start) {
    start = max(stretch.start, reached)
    if start < stretch.end {
      count += stretch.end - start
      reached = stretch.end
    }
  }

  count
}

// How far into a slice any piece reaches.
fn used_width(runs: [Run], slice_size: Positive) -> Positive {
  var width: Positive = 1
  for run in runs {
    if run.length >= slice_size - run.offset { return slice_size }
    width = max(width, run.offset + run.length)
  }

  width
}

// Where a position is once every slice has been cut down to this width.
fn packed(position: Position, slice_size: Positive, width: Positive) -> Position {
  position / slice_size * width + min(position % slice_size, width)
}

// The old module only makes a long run from what it takes for whole slices. A run of narrower
// pieces has at most one for each range in the request, so those can be listed.
fn packed_run(run: Run, width: Positive) -> List<Stretch> {
  start = i128(run.first_slice) * width + run.offset
  if run.length == width {
    return [Stretch { start, end: start + i128(run.slice_count) * width }]
  }

  var stretches = List<Stretch>()
  for index in 0..run.slice_count {
    piece_start = start + i128(index) * width
    stretches.push(Stretch { start: piece_start, end: piece_start + run.length })
  }

  stretches
}
