// Plain versions of what the old module and the planner are meant to do, for tests to compare with.
import ./replay { Overflow }
import ./samples { Request }
import ./slices { Answer, Run }

pub fn old_policy_answer(request: Request) -> Answer {
  (file_size, slice_size) = (request.layout.file_size, request.layout.slice_size)
  var runs = List<Run>()
  for range in request.ranges {
    (first, last) = range.ends(file_size)
    if not (0 <= first <= last < file_size) { return :refused }

    end_of_slice = last - last % slice_size + slice_size - 1
    runs += runs_of(first, if range is :between(_, _) { last } else { end_of_slice }, slice_size)
  }

  Answer.served(runs).normalized()
}

// The pieces of the first byte's slice, of those between, and of the last byte's.
fn runs_of(first: i128, last: i128, slice_size: Int) -> List<Run> {
  (first_slice, offset) = (Int(first / slice_size), Int(first % slice_size))
  (last_slice, end) = (Int(last / slice_size), Int(last % slice_size) + 1)
  if first_slice == last_slice { return [Run { first_slice, offset, length: end - offset }] }

  var runs: List<Run> = [Run { first_slice, offset, length: slice_size - offset }]
  slice_count = last_slice - first_slice - 1
  if slice_count > 0 {
    runs.push(Run { first_slice: first_slice + 1, slice_count, offset: 0, length: slice_size })
  }

  runs + [Run { first_slice: last_slice, offset: 0, length: end }]
}

// Takes the steps of legacy/range_locate.c in a u32, and notes each one that doesn't fit.
pub fn overflows(request: Request) -> Set<Overflow> {
  var found = Set<Overflow>()
  (file_size, slice_size) =
    (u32.wrap(request.layout.file_size), u32.wrap(request.layout.slice_size))
  if file_size != request.layout.file_size { found.add(:file_size) }
  if slice_size != request.layout.slice_size { found.add(:slice_size) }
  for range in request.ranges {
    largest = match range {
      :between(first, last) => max(first, last)
      :onward(number) | :suffix(number) => number
    }

    if u32.of(largest) is none { found.add(:numeral) }
  }

  if slice_size == 0 { return found }

  for range in request.ranges {
    start = match range {
      :between(first, _) | :onward(first) => u32.wrap(first)
      :suffix(count) => file_size.checked_sub(u32.wrap(count)) else break
    }

    if start >= file_size { break }

    var end: u32 = 0
    if range is :between(_, last) {
      if u32.wrap(last).checked_add(1) is none { found.add(:range_end) }
      end = u32.wrap(last) +% 1
      if start > u32.wrap(last) or end > file_size { break }
    } else {
      if file_size.checked_add(slice_size - 1) is none { found.add(:rounded_size) }
      end = (file_size +% (slice_size - 1)) / slice_size * slice_size
    }

    if end.checked_sub(start) is none { found.add(:length) }
  }

  found
}
