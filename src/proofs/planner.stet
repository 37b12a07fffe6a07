// The steps toward the planner's promises. First come the rules of promises.stet, said of runs, and
// then the lemmas that carry those over to the runs' pieces.
part of planner

spec fn runs_are_exact(answer: Answer, request: [Range], layout: Layout) -> Bool {
  match answer {
    :refused => every byte: Int { not is_wanted(request, layout.file_size, byte) }
    :served(runs) => (any byte: Int { is_wanted(request, layout.file_size, byte) })
      and (every run in runs { stays_inside(run, layout) })
      and every byte: Int {
        times_read(runs, layout.slice_size, byte) == Int(is_wanted(request, layout.file_size, byte))
      }
  }
}

// How many pieces hold the file's byte at this position. A run has at most one that does.
spec fn times_read(runs: [Run], slice_size: Positive, byte: Int) -> Int {
  runs.count(run => reads(run, byte.floor_div(slice_size), byte.floor_mod(slice_size)))
}

spec fn reads(run: Run, slice: Int, offset: Int) -> Bool {
  run.first_slice <= slice < run.first_slice + run.slice_count
    and run.offset <= offset < run.offset + run.length
}

spec fn stays_inside(run: Run, layout: Layout) -> Bool {
  last_slice = run.first_slice + run.slice_count - 1
  end = run.offset + run.length
  end <= layout.slice_size and last_slice * layout.slice_size + end <= layout.file_size
}

spec fn runs_ascend(runs: [Run]) -> Bool {
  every later in 0..runs.size {
    every earlier in 0..later { run_precedes(runs[earlier], runs[later]) }
  }
}

spec fn run_precedes(run: Run, next: Run) -> Bool {
  last_slice = run.first_slice + run.slice_count - 1
  last_slice < next.first_slice
    or (last_slice == next.first_slice and run.offset + run.length < next.offset)
}

spec fn runs_follow(runs: [Run], request: [Range], layout: Layout) -> Bool {
  every later in 0..runs.size {
    every earlier in 0..later {
      range = run_range(runs[earlier], request, layout)
      next_range = run_range(runs[later], request, layout)
      range < next_range or (range == next_range and run_precedes(runs[earlier], runs[later]))
    }
  }
}

spec fn run_range(run: Run, request: [Range], layout: Layout) -> Int {
  first_to_ask(request, layout.file_size, run.first_slice * layout.slice_size + run.offset)
}

spec fn run_has_one_range(run: Run, request: [Range], layout: Layout) -> Bool {
  every byte: Int {
    if reads(run, byte.floor_div(layout.slice_size), byte.floor_mod(layout.slice_size)) {
      first_to_ask(request, layout.file_size, byte) == run_range(run, request, layout)
    }
  }
}

spec fn starts_from(run: Run, start: Int, slice_size: Positive) -> Bool {
  run.first_slice > start / slice_size
    or (run.first_slice == start / slice_size and run.offset >= start % slice_size)
}

spec fn ends_by(run: Run, end: Int, slice_size: Positive) -> Bool {
  last_slice = run.first_slice + run.slice_count - 1
  last_slice < end / slice_size
    or (last_slice == end / slice_size and run.offset + run.length <= end % slice_size)
}

proof fn pieces_are_exact(answer: Answer, request: [Range], layout: Layout) {
  require runs_are_exact(answer, request, layout)
  claim is_exact(answer, request, layout)

  if answer is :served(runs) {
    prove every byte: Int {
      pieces(runs).count(piece => holds(piece, layout.slice_size, byte))
        == times_read(runs, layout.slice_size, byte)
    } by {
      pieces_hold_what_runs_read(runs, layout.slice_size, byte)
    }
  }
}

proof fn pieces_hold_what_runs_read(runs: [Run], slice_size: Positive, byte: Int) {
  require every run in runs { run.offset + run.length <= slice_size }
  claim pieces(runs).count(piece => holds(piece, slice_size, byte))
    == times_read(runs, slice_size, byte)

  if runs.last() is some(run) {
    pieces_hold_what_runs_read(runs[..runs.size - 1], slice_size, byte)
    run_holds_once(run, slice_size, byte)
  }
}

proof fn run_holds_once(run: Run, slice_size: Positive, byte: Int) {
  require run.offset + run.length <= slice_size
  claim run_pieces(run).count(piece => holds(piece, slice_size, byte))
    == Int(reads(run, byte.floor_div(slice_size), byte.floor_mod(slice_size)))
  decreases run.slice_count

  if run.slice_count > 1 {
    shorter = Run { ..run, slice_count: run.slice_count - 1 }
    run_holds_once(shorter, slice_size, byte)
  }
}

proof fn pieces_ascend(runs: [Run]) {
  require runs_ascend(runs)
  claim ascend(pieces(runs))
}

proof fn run_reads_its_start(run: Run, layout: Layout) {
  require stays_inside(run, layout)

  spec start = run.first_slice * layout.slice_size + run.offset
  claim reads(run, start.floor_div(layout.slice_size), start.floor_mod(layout.slice_size))
}

proof fn pieces_follow(runs: [Run], request: [Range], layout: Layout) {
  require every run in runs {
    stays_inside(run, layout) and run_has_one_range(run, request, layout)
  }

  require runs_follow(runs, request, layout)
  claim every piece in pieces(runs) { has_one_range(piece, request, layout) }
  claim follow(pieces(runs), request, layout)

  // The pieces before the last run's are in order already, and each is due before all of those.
  if runs.last() is some(last) {
    spec before = runs[..runs.size - 1]
    pieces_follow(before, request, layout)
    pieces_have_their_runs_range(last, request, layout)
    prove every run in before {
      every piece in run_pieces(run) {
        every next in run_pieces(last) { is_due_before(piece, next, request, layout) }
      }
    }

    prove every piece in pieces(before) {
      every next in run_pieces(last) { is_due_before(piece, next, request, layout) }
    }
  }
}

proof fn pieces_have_their_runs_range(run: Run, request: [Range], layout: Layout) {
  require stays_inside(run, layout), run_has_one_range(run, request, layout)
  claim every piece in run_pieces(run) {
    piece_range(piece, request, layout) == run_range(run, request, layout)
      and has_one_range(piece, request, layout)
  }
}
