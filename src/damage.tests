import ./comparison
import ./samples { PlainRange, Request, Sample, Within }

fn damage_of(header: Str, file_size: Int, slice_size: Int) -> Damage {
  layout = Layout { file_size, slice_size }
  found = comparison.compare(layout, header)
  assess(layout, found.request, found.actual)
}

fn damage(harm: Harm, missing: i128, stray: i128, beyond: i128, repeated: i128) -> Damage {
  counts = Counts {
    missing: Integer.from_i128(missing),
    stray: Integer.from_i128(stray),
    beyond: Integer.from_i128(beyond),
    repeated: Integer.from_i128(repeated),
  }

  Damage { harm, counts }
}

test "the harm is the first that fits" {
  expect damage_of("bytes=0-999", 350, 100) == damage(:refused, 350, 0, 0, 0)
  expect damage_of("bytes=0-4294967295", 350, 100) == damage(:wrong, 350, 0, 0, 0)
  expect damage_of("bytes=4294967296-4294967305,-1,-1", 350, 100) == damage(:wrong, 0, 10, 50, 51)
  expect damage_of("bytes=-10,-20", 350, 100) == damage(:overrun, 0, 0, 50, 60)
  expect damage_of("bytes=0-9,0-9,0-9", 350, 100) == damage(:doubled, 0, 0, 0, 20)
  expect damage_of("bytes=20-29,0-9", 350, 100) == damage(:harmless, 0, 0, 0, 0)
}

test "a refusal does no harm if no bytes are wanted" {
  expect damage_of(each("bytes=350-", "bytes=9-3", "bytes=-0"), 350, 100)
    == damage(:harmless, 0, 0, 0, 0)
}

test "pieces are placed by the true slice size" {
  // The old module takes each slice to have 10 bytes, and reads three of them.
  expect damage_of("bytes=0-29", 8589934622, 4294967306) == damage(:wrong, 20, 20, 0, 0)

  // It reads a byte from each of 2^32 - 1 slices, of which only the first two exist.
  expect damage_of("bytes=1-4294967295", Int.max_value(), (1 << 62) + 1)
    == damage(:wrong, 4294967295, 1, 4294967294, 0)
}

// Follows README.md's tables of counts and harms, with a tally for each position that's read.
fn walk(layout: Layout, wanted: Set<i128>, answer: Answer) -> Damage {
  var reads = Map<i128, Int>()
  if answer is :served(runs) {
    for run in runs {
      for slice in run.first_slice..run.first_slice + run.slice_count {
        for offset in run.offset..run.offset + run.length {
          reads.increment(i128(slice) * layout.slice_size + offset)
        }
      }
    }
  }

  missing = wanted.count(byte => not reads.has(byte))
  stray = reads.count((position, _) => position < layout.file_size and not wanted.has(position))
  beyond = reads.count((position, _) => position >= layout.file_size)
  repeated = reads.values().sum(times => times - 1)
  harms = [
    (Harm.refused, answer is :refused and missing > 0),
    (Harm.wrong, missing + stray > 0),
    (Harm.overrun, beyond > 0),
    (Harm.doubled, repeated > 0),
  ]

  harm = harms.first_where(((_, fits)) => fits)?.0 else :harmless
  damage(harm, missing, stray, beyond, repeated)
}

// A number is drawn as so many times 2^32, plus its low bits.
type FewLaps = Within<0, 2>
type LowBits = Within<0, 24>

// Each number is small, or just past a multiple of 2^32, so there are few enough bytes to visit.
test "the old module's damage is what a walk over the bytes finds" (
  file: (FewLaps, LowBits),
  slice: (FewLaps, Within<1, 7>),
  first: (FewLaps, LowBits, LowBits),
  rest: List<(FewLaps, LowBits, LowBits)>,
  suffix: LowBits?,
) {
  layout = Layout { file_size: (file.0 << 32) + file.1, slice_size: (slice.0 << 32) + slice.1 }
  drawn = [first] + rest

  // The old module refuses most requests as they're drawn, so the second has only what it accepts.
  accepted = drawn.filter(((_, from, to)) => from <= to < file.1)
  for chosen in [drawn, accepted] {
    var ranges = chosen.map(((laps, from, to)) => PlainRange.between(from, to).moved_by(laps << 32))
    if suffix is some(count) { ranges.push(:suffix(count)) }
    if ranges.is_empty() { continue }

    wanted = Set.of(ranges.flat_map(range => range.bytes(layout.file_size)).map(byte => i128(byte)))
    found = comparison.compare(layout, Request { layout, ranges }.header())
    expect assess(layout, found.request, found.actual) == walk(layout, wanted, found.actual)
  }
}

test "at any size, the plan itself does no harm, and nor does an answer that agrees with it" (
  sample: Sample,
) {
  for request in sample.requests() {
    found = comparison.compare(request.layout, request.header())
    expect assess(request.layout, found.request, found.planned) == damage(:harmless, 0, 0, 0, 0)
    if found.verdict() is :same | :masked {
      expect assess(request.layout, found.request, found.actual).harm == :harmless
    }
  }
}
