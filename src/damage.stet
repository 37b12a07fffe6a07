// Works out what a customer got: how the bytes that an answer reads differ from the wanted ones.
import big { Integer }
import ./coverage { Stretch, count_covered, count_read }
import ./ranges { Range, wanted_spans }
import ./slices { Answer, Layout, Run }

// A total may outgrow any fixed width, so these have none.
pub data Counts {
  missing: Integer,   // wanted bytes that aren't read
  stray: Integer,     // distinct bytes that are read, in the file but not wanted
  beyond: Integer,    // distinct positions that are read past the file's end
  repeated: Integer,  // reads of any position after the first read of it
}

pub fn Counts.zero() -> Counts {
  zero = Integer.from_int(0)
  Counts { missing: zero, stray: zero, beyond: zero, repeated: zero }
}

pub fn Counts.plus(self, other: Counts) -> Counts {
  Counts {
    missing: @missing.add(other.missing),
    stray: @stray.add(other.stray),
    beyond: @beyond.add(other.beyond),
    repeated: @repeated.add(other.repeated),
  }
}

pub table Harm | word: Str {
  refused      | "refused"
  wrong        | "wrong"
  overrun      | "overrun"
  doubled      | "doubled"
  harmless     | "none"
}

pub data Damage { harm: Harm, counts: Counts }

pub fn assess(layout: Layout, request: [Range], answer: Answer) -> Damage {
  counts = match answer {
    :served(runs) => count(layout, request, runs)
    :refused => count(layout, request, [])
  }

  Damage { harm: harm_of(answer, counts), counts }
}

fn harm_of(answer: Answer, counts: Counts) -> Harm {
  if answer is :refused and not counts.missing.is_zero() { return :refused }
  if not counts.missing.is_zero() or not counts.stray.is_zero() { return :wrong }
  if not counts.beyond.is_zero() { return :overrun }
  if not counts.repeated.is_zero() { return :doubled }
  :harmless
}

fn count(layout: Layout, request: [Range], runs: [Run]) -> Counts {
  (file_size, slice_size) = (layout.file_size, layout.slice_size)
  wanted =
    wanted_spans(request, file_size).map(span => Stretch { start: span.start, end: span.end })
  delivered = count_read(runs, slice_size, wanted)
  in_file = count_read(runs, slice_size, [Stretch { start: 0, end: file_size }])
  distinct = count_read(runs, slice_size, [Stretch { start: 0, end: i128.max_value() }])
  Counts {
    missing: Integer.from_i128(count_covered(wanted) - delivered),
    stray: Integer.from_i128(in_file - delivered),
    beyond: Integer.from_i128(distinct - in_file),
    repeated: bytes_read(runs).sub(Integer.from_i128(distinct)),
  }
}

fn bytes_read(runs: [Run]) -> Integer {
  var total = Integer.from_int(0)
  for run in runs {
    total = total.add(Integer.from_i128(i128(run.slice_count) * run.length))
  }

  total
}
