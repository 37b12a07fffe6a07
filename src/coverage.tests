import ./comparison
import ./samples { Sample, Within }

// These pieces may overlap, and may reach past their slices, as a faulty module's could.
test "the positions read are those that a walk over each piece finds" (
  drawn: List<(Within<0, 6>, Within<0, 6>, Within<0, 6>, Within<0, 6>)>,
  slicing: Within<0, 6>,
  ends: List<(Within<0, 90>, Within<0, 90>)>,
) {
  slice_size = 2 * slicing + 1
  runs = drawn.map(((first_slice, more_slices, offset, more_bytes)) => Run {
    first_slice,
    slice_count: more_slices + 1,
    offset,
    length: more_bytes + 1,
  })

  var found = Set<Int>()
  for run in runs {
    for slice in run.first_slice..run.first_slice + run.slice_count {
      for offset in run.offset..run.offset + run.length {
        position = slice * slice_size + offset
        if ends.any(((start, end)) => start <= position < end) { found.add(position) }
      }
    }
  }

  stretches = ends.map(((start, end)) => Stretch { start, end })
  expect count_read(runs, slice_size, stretches) == found.size
}

test "billions of pieces with gaps between them are counted at once" {
  runs = [Run { first_slice: 0, slice_count: 4_000_000_000, offset: 0, length: 2 }]
  slice_size = Int.max_value()
  expect count_read(runs, slice_size, [Stretch { start: 0, end: i128.max_value() }])
    == 8_000_000_000
  expect count_read(runs, slice_size, [Stretch { start: 1, end: i128(slice_size) * 1000 + 1 }])
    == 2000
}

test "the old module's answer packs into at most three stretches for each range" (sample: Sample) {
  for request in sample.requests() {
    :served(runs) = comparison.compare(request.layout, request.header()).actual else continue
    width = used_width(runs, request.layout.slice_size)
    expect runs.sum(run => packed_run(run, width).size) <= 3 * request.ranges.size
  }
}
