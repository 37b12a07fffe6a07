// Lemmas that count positions one by one, and show that packing loses none that are read.
part of coverage

spec fn packing(position: Int, slice_size: Positive, width: Positive) -> Int {
  position / slice_size * width + min(position % slice_size, width)
}

// Either nothing is cut off, or no piece reaches what is.
spec fn fits(runs: [Run], slice_size: Int, width: Int) -> Bool {
  width == slice_size
    or (width < slice_size and every run in runs { run.offset + run.length <= width })
}

proof fn same_positions_count_alike(one: [Stretch], other: [Stretch], limit: Int) {
  require limit <= horizon
  require every position: Position { is_covered(one, position) == is_covered(other, position) }
  claim covered_below(one, limit) == covered_below(other, limit)
}

proof fn nothing_is_covered_above(stretches: [Stretch], end: Int, limit: Int) {
  require 0 <= end <= limit, every stretch in stretches { stretch.end <= end }
  claim covered_below(stretches, limit) == covered_below(stretches, end)
  decreases limit

  if limit > end { nothing_is_covered_above(stretches, end, limit - 1) }
}

proof fn next_stretch_adds_the_rest(sorted: [Stretch], at: Int, reached: Int, limit: Int) {
  require 0 <= at < sorted.size, 0 <= limit <= horizon
  require every position: Position {
    if position >= sorted[at].start { is_covered(sorted[..at], position) == (position < reached) }
  }

  claim covered_below(sorted[..at + 1], limit)
    == covered_below(sorted[..at], limit)
      + max(min(sorted[at].end, limit) - max(sorted[at].start, reached), 0)
  decreases limit

  if limit > 0 { next_stretch_adds_the_rest(sorted, at, reached, limit - 1) }
}

proof fn full_pieces_leave_no_gaps(run: Run) {
  spec start = run.first_slice * run.length + run.offset
  claim every position: Position {
    is_read([run], run.length, position)
      == (start <= position < start + run.slice_count * run.length)
  }

  prove every position: Position {
    if start <= position < start + run.slice_count * run.length {
      is_read([run], run.length, position)
    }
  } by {
    if start <= position < start + run.slice_count * run.length {
      index = (position - start) / run.length
      prove holds(run_pieces(run)[index], run.length, position)
    }
  }
}

// A position takes up room after packing just when it isn't cut off.
proof fn packing_steps(position: Int, slice_size: Positive, width: Positive) {
  require position >= 0, width <= slice_size
  claim packing(position + 1, slice_size, width)
    == packing(position, slice_size, width) + Int(position % slice_size < width)
}

proof fn packing_keeps_order(low: Int, high: Int, slice_size: Positive, width: Positive) {
  require 0 <= low <= high, width <= slice_size
  claim packing(low, slice_size, width) <= packing(high, slice_size, width)
  claim packing(high, slice_size, width) - packing(low, slice_size, width) <= high - low
  claim if low < high and low % slice_size < width {
    packing(low, slice_size, width) < packing(high, slice_size, width)
  }

  decreases high - low

  if low < high { packing_keeps_order(low + 1, high, slice_size, width) }
}

// What's cut off is never read, and the rest is read just when its packed position is.
proof fn packing_keeps_reads(runs: [Run], slice_size: Positive, width: Positive, position: Int) {
  require position >= 0, fits(runs, slice_size, width)
  claim is_read(runs, slice_size, position)
    == (position % slice_size < width
      and is_read(runs, width, packing(position, slice_size, width)))
}

spec fn are_packed(
  asked: [Stretch],
  stretches: [Stretch],
  slice_size: Positive,
  width: Positive,
) -> Bool {
  asked.size == stretches.size and every at in 0..asked.size {
    asked[at].start == packing(stretches[at].start, slice_size, width)
      and asked[at].end == packing(stretches[at].end, slice_size, width)
  }
}

proof fn packing_keeps_stretches(
  asked: [Stretch],
  stretches: [Stretch],
  slice_size: Positive,
  width: Positive,
  position: Int,
) {
  require position >= 0, position % slice_size < width <= slice_size
  require are_packed(asked, stretches, slice_size, width)

  spec moved = packing(position, slice_size, width)
  claim is_covered(stretches, position) == is_covered(asked, moved)
}

spec fn shared_below(one: [Stretch], other: [Stretch], limit: Int) -> Int {
  range_list(0, limit).count(position => is_covered(one, position) and is_covered(other, position))
}

proof fn shared_positions_count_twice(one: [Stretch], other: [Stretch], limit: Int) {
  claim covered_below(one, limit) + covered_below(other, limit)
    == covered_below(one + other, limit) + shared_below(one, other, limit)
  claim 0 <= shared_below(one, other, limit) <= covered_below(one, limit)
  decreases limit

  if limit > 0 { shared_positions_count_twice(one, other, limit - 1) }
}

proof fn nothing_is_shared_above(one: [Stretch], other: [Stretch], end: Int, limit: Int) {
  require 0 <= end <= limit, every stretch in other { stretch.end <= end }
  claim shared_below(one, other, limit) == shared_below(one, other, end)
  decreases limit

  if limit > end { nothing_is_shared_above(one, other, end, limit - 1) }
}

proof fn packing_keeps_the_count_below(
  runs: [Run],
  slice_size: Positive,
  width: Positive,
  stretches: [Stretch],
  read: [Stretch],
  asked: [Stretch],
  limit: Int,
) {
  require 0 <= limit <= horizon,
    fits(runs, slice_size, width),
    are_packed(asked, stretches, slice_size, width)
  require every position: Position { is_covered(read, position) == is_read(runs, width, position) }
  claim read_below(runs, slice_size, stretches, limit)
    == shared_below(read, asked, packing(limit, slice_size, width))
  decreases limit

  if limit > 0 {
    position = limit - 1
    packing_keeps_the_count_below(runs, slice_size, width, stretches, read, asked, position)
    packing_steps(position, slice_size, width)
    packing_keeps_order(0, position, slice_size, width)
    packing_keeps_reads(runs, slice_size, width, position)
    if position % slice_size < width {
      packing_keeps_stretches(asked, stretches, slice_size, width, position)
    }
  }
}

// This is what count_read rests on: two sets share what they hold apart, less what they hold
// together.
proof fn packing_keeps_the_count(
  runs: [Run],
  slice_size: Positive,
  width: Positive,
  stretches: [Stretch],
  read: [Stretch],
  asked: [Stretch],
) {
  require fits(runs, slice_size, width), are_packed(asked, stretches, slice_size, width)
  require every position: Position { is_covered(read, position) == is_read(runs, width, position) }
  claim read_below(runs, slice_size, stretches, horizon)
    == covered_below(read, horizon)
      + covered_below(asked, horizon)
      - covered_below(read + asked, horizon)
  claim 0 <= read_below(runs, slice_size, stretches, horizon) <= covered_below(read, horizon)

  end = packing(horizon, slice_size, width)

  packing_keeps_the_count_below(runs, slice_size, width, stretches, read, asked, horizon)
  nothing_is_shared_above(read, asked, end, horizon)
  shared_positions_count_twice(read, asked, horizon)
}
