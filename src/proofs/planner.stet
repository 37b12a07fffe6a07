// Lemmas that carry the planner's claims over from runs to their pieces.
part of planner

proof fn pieces_hold_what_runs_read(runs: [Run], slice_size: Positive, byte: Int) {
  require every run in runs { run.offset + run.length <= slice_size }
  claim pieces(runs).count(piece => holds(piece, slice_size, byte))
    == times_read(runs, slice_size, byte)

  if runs.last() is some(run) {
    pieces_hold_what_runs_read(runs[..runs.size - 1], slice_size, byte)
    run_holds_once(run, slice_size, byte)
  }
}

proof fn run_holds_once(run: Run, slice_size: Positive, byte: Int) {
  require run.offset + run.length <= slice_size
  claim run_pieces(run).count(piece => holds(piece, slice_size, byte))
    == Int(reads(run, byte.floor_div(slice_size), byte.floor_mod(slice_size)))
  decreases run.slice_count

  if run.slice_count > 1 {
    shorter = Run { ..run, slice_count: run.slice_count - 1 }
    run_holds_once(shorter, slice_size, byte)
  }
}

proof fn pieces_stay_inside(runs: [Run], layout: Layout) {
  require every run in runs { stays_inside(run, layout) }
  claim every piece in pieces(runs) { is_stored(piece, layout) }
}

proof fn pieces_ascend(runs: [Run]) {
  require runs_ascend(runs)
  claim ascend(pieces(runs))
}

proof fn run_reads_its_start(run: Run, layout: Layout) {
  require stays_inside(run, layout)

  spec start = run.first_slice * layout.slice_size + run.offset
  claim reads(run, start.floor_div(layout.slice_size), start.floor_mod(layout.slice_size))
}

proof fn pieces_follow(runs: [Run], request: [Range], layout: Layout) {
  require every run in runs {
    stays_inside(run, layout) and run_has_one_range(run, request, layout)
  }

  require runs_follow(runs, request, layout)
  claim every piece in pieces(runs) { has_one_range(piece, request, layout) }
  claim follow(pieces(runs), request, layout)

  // The pieces before the last run's are in order already, and each is due before all of those.
  if runs.last() is some(last) {
    spec before = runs[..runs.size - 1]
    pieces_follow(before, request, layout)
    pieces_have_their_runs_range(last, request, layout)
    prove every run in before {
      every piece in run_pieces(run) {
        every next in run_pieces(last) { is_due_before(piece, next, request, layout) }
      }
    }

    prove every piece in pieces(before) {
      every next in run_pieces(last) { is_due_before(piece, next, request, layout) }
    }
  }
}

proof fn pieces_have_their_runs_range(run: Run, request: [Range], layout: Layout) {
  require stays_inside(run, layout), run_has_one_range(run, request, layout)
  claim every piece in run_pieces(run) {
    piece_range(piece, request, layout) == run_range(run, request, layout)
      and has_one_range(piece, request, layout)
  }
}
