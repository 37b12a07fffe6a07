// Plain versions of what the old module and the planner are meant to do, for tests to compare with.
import ./samples { Request }
import ./slices { Answer, Run }

pub fn old_policy_answer(request: Request) -> Answer {
  (file_size, slice_size) = (request.layout.file_size, request.layout.slice_size)
  var runs = List<Run>()
  for range in request.ranges {
    (first, last) = range.ends(file_size)
    if not (0 <= first <= last < file_size) { return :refused }

    end_of_slice = last - last % slice_size + slice_size - 1
    runs += runs_of(first, if range is :between(_, _) { last } else { end_of_slice }, slice_size)
  }

  Answer.served(runs).normalized()
}

// The pieces of the first byte's slice, of those between, and of the last byte's.
fn runs_of(first: i128, last: i128, slice_size: Int) -> List<Run> {
  (first_slice, offset) = (Int(first / slice_size), Int(first % slice_size))
  (last_slice, end) = (Int(last / slice_size), Int(last % slice_size) + 1)
  if first_slice == last_slice { return [Run { first_slice, offset, length: end - offset }] }

  var runs: List<Run> = [Run { first_slice, offset, length: slice_size - offset }]
  slice_count = last_slice - first_slice - 1
  if slice_count > 0 {
    runs.push(Run { first_slice: first_slice + 1, slice_count, offset: 0, length: slice_size })
  }

  runs + [Run { first_slice: last_slice, offset: 0, length: end }]
}
