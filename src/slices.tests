import ./samples { Within }

fn Answer.pieces(self) -> List<Run> {
  :served(runs) = self else panic("these answers are all served")
  runs.flat_map(run => List.filled_by(run.slice_count, index => {
    Run { ..run, first_slice: run.first_slice + index, slice_count: 1 }
  }))
}

// With so few values, one run often continues another.
test "normalizing keeps the pieces, and forgets how they were grouped" (
  shapes: List<(Within<0, 3>, Within<1, 2>, Within<1, 2>, Within<1, 2>)>,
) {
  answer = Answer.served(shapes.map(((first_slice, slice_count, offset, length)) => {
    Run { first_slice, slice_count, offset, length }
  }))

  expect answer.normalized().pieces() == answer.pieces()
  expect answer.normalized() == Answer.served(answer.pieces()).normalized()
}

expect Answer.refused.normalized() != Answer.served([]).normalized()

// The pieces can't be listed here. Three of these and 2^32 still fit in an Int.
type Large = Int where 1 <= it <= 1 << 61

test "a run of any size is put back together, but only from its own parts" (
  first_slice: Large,
  head_count: Large,
  tail_count: Large,
  offset: Large,
  length: Large,
) {
  head = Run { first_slice, slice_count: head_count, offset, length }
  tail = Run { ..head, first_slice: first_slice + head_count, slice_count: tail_count }
  expect Answer.served([head, tail]).normalized()
    == :served([Run { ..head, slice_count: head_count + tail_count }])
  expect Answer.served([tail, head]).normalized() == :served([tail, head])

  for difference in [1, 1 << 32] {
    for other in [
      Run { ..tail, first_slice: tail.first_slice - 1 },
      Run { ..tail, first_slice: tail.first_slice + difference },
      Run { ..tail, offset: offset + difference },
      Run { ..tail, length: length + difference },
    ] {
      expect Answer.served([head, other]).normalized() == :served([head, other])
    }
  }
}

test "runs are put together as far as the last slice that a file can have" {
  most = Int.max_value()
  head = Run { first_slice: 0, slice_count: most - 1, offset: 0, length: 1 }
  tail = Run { first_slice: most - 1, offset: 0, length: 1 }
  expect Answer.served([head, tail]).normalized() == :served([Run { ..head, slice_count: most }])
}
