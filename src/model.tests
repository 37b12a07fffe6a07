// Plain versions of what the old module and the planner are meant to do, for tests to compare with.
import ./policy { Change }
import ./replay { Overflow }
import ./samples { PlainRange, Request }
import ./slices { Answer, Run }

pub fn old_policy_answer(request: Request) -> Answer {
  (file_size, slice_size) = (request.layout.file_size, request.layout.slice_size)
  var runs = List<Run>()
  for range in request.ranges {
    (first, last) = range.ends(file_size)
    if not (0 <= first <= last < file_size) { return :refused }

    runs += runs_of(first, last_read(range, last, slice_size), slice_size)
  }

  Answer.served(runs).normalized()
}

// The old policy reads FIRST- and -COUNT to the end of a full slice.
fn last_read(range: PlainRange, last: i128, slice_size: Int) -> i128 {
  if range is :between(_, _) { last } else { last - last % slice_size + slice_size - 1 }
}

// Goes from the old policy to the new one a change at a time, and notes each step that alters
// anything. A stretch is a pair of a first and a last byte.
pub fn changes(request: Request) -> List<Change> {
  (file_size, slice_size) = (request.layout.file_size, request.layout.slice_size)
  var named = List<(i128, i128)>(), clipped = List<(i128, i128)>(), padded = List<(i128, i128)>()
  for range in request.ranges {
    (first, last) = range.ends(file_size)
    (first_there, last_there) = (max(first, 0), min(last, file_size - 1))
    if first_there > last_there { continue }

    named.push((first, last))
    clipped.push((first_there, last_there))
    padded.push((first_there, last_read(range, last_there, slice_size)))
  }

  if named.is_empty() { return [] }

  sorted = clipped.sorted_by(((first, _)) => first)
  Change.all.filter(change => match change {
    :skip => named.size != request.ranges.size
    :clip => clipped != named
    :short_slice => answer_of(clipped, slice_size) != answer_of(padded, slice_size)
    :sort => answer_of(sorted, slice_size) != answer_of(clipped, slice_size)
    :join => answer_of(joined(sorted), slice_size) != answer_of(sorted, slice_size)
  })
}

fn joined(sorted: [(i128, i128)]) -> List<(i128, i128)> {
  var stretches = List<(i128, i128)>()
  for (first, last) in sorted {
    if stretches.last() is some((_, reached)) and first <= reached + 1 {
      stretches[stretches.size - 1].1 = max(reached, last)
    } else {
      stretches.push((first, last))
    }
  }

  stretches
}

fn answer_of(stretches: [(i128, i128)], slice_size: Int) -> Answer {
  Answer.served(stretches.flat_map(((first, last)) => runs_of(first, last, slice_size)))
    .normalized()
}

// The pieces of the first byte's slice, of those between, and of the last byte's.
fn runs_of(first: i128, last: i128, slice_size: Int) -> List<Run> {
  (first_slice, offset) = (Int(first / slice_size), Int(first % slice_size))
  (last_slice, end) = (Int(last / slice_size), Int(last % slice_size) + 1)
  if first_slice == last_slice { return [Run { first_slice, offset, length: end - offset }] }

  var runs: List<Run> = [Run { first_slice, offset, length: slice_size - offset }]
  slice_count = last_slice - first_slice - 1
  if slice_count > 0 {
    runs.push(Run { first_slice: first_slice + 1, slice_count, offset: 0, length: slice_size })
  }

  runs + [Run { first_slice: last_slice, offset: 0, length: end }]
}

// Takes the steps of legacy/range_locate.c in a u32, and notes each one that doesn't fit.
pub fn wrapped(request: Request) -> Set<Overflow> {
  var found = Set<Overflow>()
  (file_size, slice_size) =
    (u32.wrap(request.layout.file_size), u32.wrap(request.layout.slice_size))
  if file_size != request.layout.file_size { found.add(:file_size) }
  if slice_size != request.layout.slice_size { found.add(:slice_size) }
  for range in request.ranges {
    largest = match range {
      :between(first, last) => max(first, last)
      :onward(number) | :suffix(number) => number
    }

    if u32.of(largest) is none { found.add(:numeral) }
  }

  if slice_size == 0 { return found }

  for range in request.ranges {
    start = match range {
      :between(first, _) | :onward(first) => u32.wrap(first)
      :suffix(count) => file_size.checked_sub(u32.wrap(count)) else break
    }

    if start >= file_size { break }

    var end: u32 = 0
    if range is :between(_, last) {
      if u32.wrap(last).checked_add(1) is none { found.add(:range_end) }
      end = u32.wrap(last) +% 1
      if start > u32.wrap(last) or end > file_size { break }
    } else {
      if file_size.checked_add(slice_size - 1) is none { found.add(:rounded_size) }
      end = (file_size +% (slice_size - 1)) / slice_size * slice_size
    }

    if end.checked_sub(start) is none { found.add(:length) }
  }

  found
}
