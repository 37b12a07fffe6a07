// Lemmas that carry the planner's claims over from runs to their pieces.
part of planner

proof fn pieces_hold_what_runs_read(runs: [Run], slice_size: Positive, byte: Int) {
  require every run in runs { run.offset + run.length <= slice_size }
  claim pieces(runs).count(piece => holds(piece, slice_size, byte))
    == times_read(runs, slice_size, byte)

  if runs.last() is some(run) {
    pieces_hold_what_runs_read(runs[..runs.size - 1], slice_size, byte)
    run_holds_once(run, slice_size, byte)
  }
}

proof fn run_holds_once(run: Run, slice_size: Positive, byte: Int) {
  require run.offset + run.length <= slice_size
  claim run_pieces(run).count(piece => holds(piece, slice_size, byte))
    == Int(reads(run, byte.floor_div(slice_size), byte.floor_mod(slice_size)))
  decreases run.slice_count

  if run.slice_count > 1 {
    shorter = Run { ..run, slice_count: run.slice_count - 1 }
    run_holds_once(shorter, slice_size, byte)
  }
}

proof fn pieces_stay_inside(runs: [Run], layout: Layout) {
  require every run in runs { stays_inside(run, layout) }
  claim every piece in pieces(runs) { is_stored(piece, layout) }
}

proof fn pieces_ascend(runs: [Run]) {
  require runs_ascend(runs)
  claim ascend(pieces(runs))
}
