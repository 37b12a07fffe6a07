// How a file is stored, and how the old module and the new planner both say what to read of it.
must not panic

pub type Natural = Int where it >= 0, "can't be negative"
pub type Positive = Int where it >= 1, "has to be at least 1"

// Slices are numbered from 0. Each has slice_size bytes, except that the final one may be short.
pub data Layout { file_size: Natural, slice_size: Positive }

// One piece from each of slice_count slices in a row, all at the same offset and of the same
// length. Runs keep an answer small, even if it has billions of pieces.
pub data Run { first_slice: Natural, slice_count: Positive = 1, offset: Natural, length: Positive }
  where slice_count <= Int.max_value() - first_slice

pub type Answer = served(List<Run>) | refused

// What a user sees. Only claims list the pieces one by one.
pub spec data Piece { slice: Int, offset: Int, length: Int }

// Whether a piece holds the file's byte at this position.
pub spec fn holds(piece: Piece, slice_size: Int, byte: Int) -> Bool {
  start = piece.slice * slice_size + piece.offset
  start <= byte < start + piece.length
}

pub spec fn run_pieces(run: Run) -> [Piece] {
  range_list(run.first_slice, run.first_slice + run.slice_count)
    .map(slice => Piece { slice, offset: run.offset, length: run.length })
}

pub spec fn pieces(runs: [Run]) -> [Piece] { runs.flat_map(run => run_pieces(run)) }

// Two answers agree if both are refusals, or if they have the same pieces in the same order.
pub spec fn agree(one: Answer, other: Answer) -> Bool {
  match one {
    :refused => other is :refused
    :served(runs) => other is :served(other_runs) and pieces(runs) == pieces(other_runs)
  }
}

// The same pieces can be split into runs in several ways. This makes each run as long as it can be,
// so that two answers are equal just when they agree.
pub fn Answer.normalized(self) -> Answer {
  claim agree(result, self)
  claim if result is :served(runs) { are_longest(runs) }

  :served(runs) = self else return :refused
  var longest = List<Run>()
  for at, run in runs {
    invariant pieces(longest) == pieces(runs[..at])
    invariant are_longest(longest)

    if longest.last() is some(last) and run.continues(last) {
      longest[longest.size - 1].slice_count += run.slice_count
    } else {
      longest.push(run)
    }
  }

  :served(longest)
}

// Every verdict rests on this.
pub proof fn equal_just_when_they_agree(one: Answer, other: Answer) {
  claim (one.normalized() == other.normalized()) == agree(one, other)

  if one.normalized() is :served(a)
      and other.normalized() is :served(b)
      and pieces(a) == pieces(b) {
    longest_runs_are_unique(a, b)
  }
}

fn Run.continues(self, before: Run) -> Bool {
  @first_slice - before.first_slice == before.slice_count
    and @offset == before.offset
    and @length == before.length
}

pub spec fn are_longest(runs: [Run]) -> Bool {
  every at in 1..runs.size { not runs[at].continues(runs[at - 1]) }
}

proof fn longest_runs_are_unique(a: [Run], b: [Run]) {
  require are_longest(a), are_longest(b), pieces(a) == pieces(b)
  claim a == b
  decreases a.size

  if a.size > 0 { first_run_leads(a) }
  if b.size > 0 { first_run_leads(b) }
  if a.size > 0 and b.size > 0 {
    if a.size > 1 { first_run_leads(a[1..]) }
    if b.size > 1 { first_run_leads(b[1..]) }

    // The first runs begin alike. If one were shorter, the run after it would continue it.
    prove pieces(a)[0] == pieces(b)[0]
    spec shared = min(a[0].slice_count, b[0].slice_count)
    prove pieces(a).get(shared) == pieces(b).get(shared)
    longest_runs_are_unique(a[1..], b[1..])
  }
}

proof fn first_run_leads(runs: [Run]) {
  require runs.size > 0
  claim pieces(runs) == run_pieces(runs[0]) + pieces(runs[1..])
}
