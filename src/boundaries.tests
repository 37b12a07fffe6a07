import ./old_module { OldModule }
import ./samples { Number }

expect around([5, 0, 6]) == [0, 1, 4, 5, 6, 7]
expect layouts(350, 100) == [Layout { file_size: 350, slice_size: 100 }]

test "file sizes straddle a slice, and each point where the old module wraps" {
  sizes = layouts(none, 100).map(layout => layout.file_size)
  boundary = each(1, 100, 200, 1 << 31, (1 << 32) - 100, 4_294_967_200, 1 << 32, 4_294_967_300)
  expect sizes.has(boundary - 1) and sizes.has(boundary) and sizes.has(Int.max_value())
  if boundary > 1 { expect sizes.has(boundary + 1) }
}

test "slice sizes straddle a given file's size, and each point where the old module wraps" {
  sizes = layouts(350, none).map(layout => layout.slice_size)
  expect sizes.has(each(350, (1 << 32) - 350, 1 << 32) + each(-1, 0, 1))
}

test "requests reach the seams, the file's end and the limits of 32 and 64 bits" {
  generated = headers(Layout { file_size: 350, slice_size: 100 })
  for ranges in [
    "99-100",
    "300-349",
    "350-",
    "-0",
    "-50",
    "-351",
    "0-99,100-100",
    "100-100,0-100",
    "1-4294967295",
    "0-4294967645",
    "18446744073709551616-",
  ] {
    expect generated.has("bytes={ranges}")
  }
}

test "a request that reads the same in both orders is generated once" {
  generated = headers(Layout { file_size: 350, slice_size: 100 })
  expect generated.count(header => header == "bytes=0-0,0-0") == 1
}

fn has_repeats<T: Key + Copy>(items: [T]) -> Bool { Set.of(items).size < items.size }

test "no case is generated twice" (file: Number, slice: Number) {
  (file_size, slice_size) = (file.size(), max(slice.size(), 1))
  expect not has_repeats(layouts(none, slice_size))
  expect not has_repeats(layouts(file_size, none))
  expect not has_repeats(headers(Layout { file_size, slice_size }))
}

// The old module takes this file to have 705,032,704 bytes, and these slices to have 100.
test "sizes above 4 GiB are probed at the boundaries that the old module meets" {
  (file_size, slice_size, step) = (5_000_000_000, (1 << 32) + 100, each(-1, 0, 1))

  // These are the largest sizes that it can round up without wrapping.
  expect layouts(file_size, none).has(Layout { file_size, slice_size: 3_589_934_592 + step })
  expect layouts(none, slice_size).has(Layout { file_size: 4_294_967_196 + step, slice_size })

  // These are its first seam and its last.
  generated = headers(Layout { file_size, slice_size })
  expect generated.has("bytes={100 + step}-") and generated.has("bytes={705_032_700 + step}-")
}

fn slice_sizes_for(file_size: Natural) -> List<Int> {
  layouts(file_size, none).map(layout => layout.slice_size)
}

fn file_sizes_for(slice_size: Positive) -> List<Int> {
  layouts(none, slice_size).map(layout => layout.file_size)
}

// The old module can't tell a size from its low 32 bits, so it has the same boundaries for both.
test "a size that wraps is probed wherever the size that it wraps to is" (
  file: Number,
  slice: Number,
) {
  (file_size, slice_size) = (file.size(), max(slice.size(), 1))
  (old_file_size, old_slice_size) = (Int(u32.wrap(file_size)), Int(u32.wrap(slice_size)))
  expect Set.of(slice_sizes_for(file_size)).has_all(Set.of(slice_sizes_for(old_file_size)))
  if old_slice_size == 0 { return }

  expect Set.of(file_sizes_for(slice_size)).has_all(Set.of(file_sizes_for(old_slice_size)))
  expect Set.of(headers(Layout { file_size, slice_size }))
    .has_all(Set.of(headers(Layout { file_size: old_file_size, slice_size: old_slice_size })))
}

type Outcome = refused | nothing | one_slice | several_slices

fn whole_file_outcome(file_size: Natural, slice_size: Positive) -> Outcome {
  match OldModule.locate(Layout { file_size, slice_size }, OldModule.parse("bytes=0-")) {
    :refused => :refused
    :served([]) => :nothing
    :served([run]) if run.slice_count == 1 => :one_slice
    :served(_) => :several_slices
  }
}

// Returns the sizes on each side of every stretch that isn't tried. From 4 GiB on, the old module
// only repeats itself.
fn gaps(sizes: [Int]) -> List<(Int, Int)> {
  var found = List<(Int, Int)>()
  for at in 1..sizes.size {
    if sizes[at - 1] + 1 < sizes[at] <= 1 << 32 { found.push((sizes[at - 1], sizes[at])) }
  }

  found
}

test "the real C module's outcome doesn't change among the sizes that aren't tried" (
  given: Number,
) {
  size = max(given.size(), 1)
  for (below, above) in gaps(slice_sizes_for(size)) {
    expect whole_file_outcome(size, below) == whole_file_outcome(size, above)
  }

  for (below, above) in gaps(file_sizes_for(size)) {
    expect whole_file_outcome(below, size) == whole_file_outcome(above, size)
  }
}

fn with_neighbors(boundaries: [i128]) -> List<i128> {
  boundaries
    .flat_map(boundary => [boundary - 1, boundary, boundary + 1])
    .filter(value => value >= 0)
}

test "2^31, 2^32 and 2^63 are straddled, as far as a size can go" (given: Number) {
  size = max(given.size(), 1)
  tried = each(slice_sizes_for(size), file_sizes_for(size))
  for wanted in with_neighbors([1 << 31, 1 << 32]) + [(1 << 63) - 2, (1 << 63) - 1] {
    expect tried.has(Int(wanted))
  }
}

test "each form of request is tried at each boundary that README.md lists" (
  file: Number,
  slice: Number,
) {
  (file_size, slice_size) = (file.size(), max(slice.size(), 1))
  last_byte = max(file_size - 1, 0)
  last_seam = last_byte - last_byte % slice_size
  points = with_neighbors([0, slice_size, last_seam, file_size, 1 << 31, 1 << 32, 1 << 63, 1 << 64])

  generated = Set.of(headers(Layout { file_size, slice_size }))
  for point in points {
    expect generated.has("bytes={point}-") and generated.has("bytes=-{point}")
    for last in points { expect generated.has("bytes={point}-{last}") }
    for next in point..=point + 2 {
      expect generated.has("bytes=0-{point},{next}-{next}")
      expect generated.has("bytes={next}-{next},0-{point}")
    }
  }
}
