// How a file is stored, and how the old module and the new planner both say what to read of it.

pub type Natural = Int where it >= 0, "can't be negative"
pub type Positive = Int where it >= 1, "has to be at least 1"

// Slices are numbered from 0. Each has slice_size bytes, except that the final one may be short.
pub data Layout { file_size: Natural, slice_size: Positive }

// One piece from each of slice_count slices in a row, all at the same offset and of the same
// length. Runs keep an answer small, even if it has billions of pieces.
pub data Run { first_slice: Natural, slice_count: Positive = 1, offset: Natural, length: Positive }
  where slice_count <= Int.max_value() - first_slice

pub type Answer = served(List<Run>) | refused

// The same pieces can be split into runs in several ways. This makes each run as long as it can be,
// so that two answers are equal just when they have the same pieces in the same order.
pub fn Answer.normalized(self) -> Answer {
  :served(runs) = self else return :refused
  var longest = List<Run>()
  for run in runs {
    if longest.last() is some(last) and run.continues(last) {
      longest[longest.size - 1].slice_count += run.slice_count
    } else {
      longest.push(run)
    }
  }

  :served(longest)
}

fn Run.continues(self, before: Run) -> Bool {
  @first_slice - before.first_slice == before.slice_count
    and @offset == before.offset
    and @length == before.length
}
