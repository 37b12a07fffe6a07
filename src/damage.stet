// Works out what a customer got: how the bytes that an answer reads differ from the wanted ones.
part proofs/damage

import big { Integer }
import ./coverage {
  Position, Stretch, count_covered, count_read, covered_below, horizon, is_covered, is_read,
  read_below,
}
import ./ranges { Range, is_wanted, wanted_spans }
import ./slices { Answer, Layout, Piece, Run, holds, pieces }

// A total may outgrow any fixed width, so these have none.
pub data Counts {
  missing: Integer,   // wanted bytes that aren't read
  stray: Integer,     // distinct bytes that are read, in the file but not wanted
  beyond: Integer,    // distinct positions that are read past the file's end
  repeated: Integer,  // reads of any position after the first read of it
}

pub fn Counts.zero() -> Counts {
  zero = Integer.from_int(0)
  Counts { missing: zero, stray: zero, beyond: zero, repeated: zero }
}

pub fn Counts.plus(self, other: Counts) -> Counts {
  Counts {
    missing: @missing.add(other.missing),
    stray: @stray.add(other.stray),
    beyond: @beyond.add(other.beyond),
    repeated: @repeated.add(other.repeated),
  }
}

pub table Harm | word: Str {
  refused      | "refused"
  wrong        | "wrong"
  overrun      | "overrun"
  doubled      | "doubled"
  harmless     | "none"
}

pub data Damage { harm: Harm, counts: Counts }

pub fn assess(layout: Layout, request: [Range], answer: Answer) -> Damage {
  spec read = pieces_of(answer)
  spec missing = result.counts.missing.value()
  spec stray = result.counts.stray.value()
  spec beyond = result.counts.beyond.value()
  spec repeated = result.counts.repeated.value()

  // Each count is what a visit to every position would find.
  claim are_exact(result.counts, layout, request, read)

  // Every byte that's read is accounted for.
  claim read.sum(piece => piece.length)
    == wanted_below(layout, request, layout.file_size) - missing + stray + beyond + repeated

  // There's no harm just when each wanted byte is read once, and nothing else is.
  claim (result.harm is :harmless) == every position: Position {
    times_held(read, layout.slice_size, position)
      == Int(is_wanted(request, layout.file_size, position))
  }

  // Any other harm is the first that fits.
  claim (result.harm is :refused) == (answer is :refused and missing > 0)
  claim (result.harm is :refused | :wrong) == (missing > 0 or stray > 0)
  claim (result.harm is :overrun) == (missing == 0 and stray == 0 and beyond > 0)
  claim (result.harm is :doubled) == (missing == 0 and stray == 0 and beyond == 0 and repeated > 0)

  counts = match answer {
    :served(runs) => count(layout, request, runs)
    :refused => count(layout, request, [])
  }

  proof if answer is :served(runs) { pieces_are_within_horizon(runs, layout.slice_size) }
  proof every_read_is_accounted_for(layout, request, read)
  proof no_counts_means_no_harm(layout, request, read, horizon)
  Damage { harm: harm_of(answer, counts), counts }
}

// So counting up to the horizon leaves nothing out.
pub proof fn pieces_are_within_horizon(runs: [Run], slice_size: Int) {
  require 1 <= slice_size <= Int.max_value()
  claim every piece in pieces(runs) { is_within_horizon(piece, slice_size) }
}

spec fn pieces_of(answer: Answer) -> [Piece] {
  if answer is :served(runs) { pieces(runs) } else { [] }
}

spec fn are_exact(counts: Counts, layout: Layout, request: [Range], read: [Piece]) -> Bool {
  counts.missing.value() == missing_below(layout, request, read, horizon)
    and counts.stray.value() == stray_below(layout, request, read, horizon)
    and counts.beyond.value() == beyond_below(layout, read, horizon)
    and counts.repeated.value() == repeated_below(layout, read, horizon)
}

spec fn is_within_horizon(piece: Piece, slice_size: Int) -> Bool {
  start = piece.slice * slice_size + piece.offset
  0 <= start < start + piece.length <= horizon
}

spec fn times_held(read: [Piece], slice_size: Int, position: Int) -> Int {
  read.count(piece => holds(piece, slice_size, position))
}

spec fn wanted_below(layout: Layout, request: [Range], limit: Int) -> Int {
  range_list(0, limit).count(position => is_wanted(request, layout.file_size, position))
}

spec fn missing_below(layout: Layout, request: [Range], read: [Piece], limit: Int) -> Int {
  range_list(0, limit).count(
    position => is_wanted(request, layout.file_size, position)
      and times_held(read, layout.slice_size, position) == 0
  )
}

spec fn stray_below(layout: Layout, request: [Range], read: [Piece], limit: Int) -> Int {
  range_list(0, limit).count(
    position => position < layout.file_size
      and not is_wanted(request, layout.file_size, position)
      and times_held(read, layout.slice_size, position) > 0
  )
}

spec fn beyond_below(layout: Layout, read: [Piece], limit: Int) -> Int {
  range_list(0, limit).count(
    position => position >= layout.file_size and times_held(read, layout.slice_size, position) > 0
  )
}

spec fn repeated_below(layout: Layout, read: [Piece], limit: Int) -> Int {
  range_list(0, limit).sum(position => max(times_held(read, layout.slice_size, position) - 1, 0))
}

fn harm_of(answer: Answer, counts: Counts) -> Harm {
  if answer is :refused and not counts.missing.is_zero() { return :refused }
  if not counts.missing.is_zero() or not counts.stray.is_zero() { return :wrong }
  if not counts.beyond.is_zero() { return :overrun }
  if not counts.repeated.is_zero() { return :doubled }
  :harmless
}

fn count(layout: Layout, request: [Range], runs: [Run]) -> Counts {
  claim are_exact(result, layout, request, pieces(runs))

  (file_size, slice_size) = (layout.file_size, layout.slice_size)
  wanted = wanted_stretches(layout, request)
  file: List<Stretch> = [Stretch { start: 0, end: file_size }]
  everywhere: List<Stretch> = [Stretch { start: 0, end: horizon }]
  delivered = count_read(runs, slice_size, wanted)
  in_file = count_read(runs, slice_size, file)
  distinct = count_read(runs, slice_size, everywhere)
  proof differences_give_the_counts(layout, request, runs, wanted, file, everywhere, horizon)
  proof reads_add_up_to_lengths(pieces(runs), slice_size)
  Counts {
    missing: Integer.from_i128(count_covered(wanted) - delivered),
    stray: Integer.from_i128(in_file - delivered),
    beyond: Integer.from_i128(distinct - in_file),
    repeated: bytes_read(runs).sub(Integer.from_i128(distinct)),
  }
}

fn wanted_stretches(layout: Layout, request: [Range]) -> List<Stretch> {
  claim every position: Position {
    is_covered(result, position) == is_wanted(request, layout.file_size, position)
  }

  wanted_spans(request, layout.file_size).map(span => Stretch { start: span.start, end: span.end })
}

fn bytes_read(runs: [Run]) -> Integer {
  claim result.value() == pieces(runs).sum(piece => piece.length)

  var total = Integer.from_int(0)
  for at, run in runs {
    invariant total.value() == pieces(runs[..at]).sum(piece => piece.length)

    total = total.add(Integer.from_i128(i128(run.slice_count) * run.length))
  }

  total
}
