part of replay

// The run that `cut` makes at a position has the first of the pieces that remain.
proof fn run_comes_first(run: Run, start: Int, end: Int, slice_size: Positive) {
  require 0 <= start < end
  require run.first_slice == start / slice_size, run.offset == start % slice_size
  require run.length == min(slice_size - run.offset, end - start)
  require run.slice_count == if run.length == slice_size { (end - start) / slice_size } else { 1 }
  claim pieces_between(start, end, slice_size)
    == run_pieces(run) + pieces_between(start + run.slice_count * run.length, end, slice_size)

  next = start + run.slice_count * run.length
  whole = pieces_between(start, end, slice_size)
  rest = pieces_between(next, end, slice_size)
  prove if next < end { next / slice_size == run.first_slice + run.slice_count }
  prove whole.size == run.slice_count + rest.size
}
