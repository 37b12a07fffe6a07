// With so few values, one run often continues another.
type Few = Int where 1 <= it <= 2
type SliceNumber = Int where 0 <= it <= 3

fn Answer.pieces(self) -> List<Run> {
  :served(runs) = self else panic("these answers are all served")
  runs.flat_map(run => List.filled_by(run.slice_count, index => {
    Run { ..run, first_slice: run.first_slice + index, slice_count: 1 }
  }))
}

test "normalizing keeps the pieces, and forgets how they were grouped" (
  shapes: List<(SliceNumber, Few, Few, Few)>,
) {
  answer = Answer.served(shapes.map(((first_slice, slice_count, offset, length)) => {
    Run { first_slice, slice_count, offset, length }
  }))

  expect answer.normalized().pieces() == answer.pieces()
  expect answer.normalized() == Answer.served(answer.pieces()).normalized()
}

expect Answer.refused.normalized() != Answer.served([]).normalized()
