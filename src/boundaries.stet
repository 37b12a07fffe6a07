// Generates the layouts and requests that lie on a size boundary, or one byte to either side.
import ./slices { Layout, Natural, Positive }

// These limits show that stepping past a boundary, or past a point beside one, can't overflow.
type Boundary = i128 where -(1 << 64) <= it <= 1 << 64
type Point = i128 where -(1 << 65) <= it <= 1 << 65

const two_gib: i128 = 1 << 31
const four_gib: i128 = 1 << 32
const largest_size: i128 = Int.max_value()

// A size that isn't given is tried at each of its boundaries.
pub fn layouts(given_file_size: Natural?, given_slice_size: Positive?) -> List<Layout> {
  var found = List<Layout>()
  for slice_size in slice_sizes(given_slice_size, given_file_size) {
    for file_size in file_sizes(given_file_size, slice_size) {
      found.push(Layout { file_size, slice_size })
    }
  }

  found
}

fn slice_sizes(given: Positive?, file_size: Natural?) -> List<Positive> {
  if given is some(size) { return [size] }

  var boundaries: List<Boundary> = [1, 1 << 16, 1 << 20, two_gib, four_gib, largest_size]
  if file_size is some(size) {
    boundaries += [size, as_wrapped(size), room_before_rounding_wraps(size)]
  }

  around(boundaries).filter_map(size => Positive.of(size))
}

fn file_sizes(given: Natural?, slice_size: Positive) -> List<Natural> {
  if given is some(size) { return [size] }

  fixed: List<Boundary> = [0, two_gib, four_gib, 2 * four_gib, largest_size]
  around(
    fixed
      + [room_before_rounding_wraps(slice_size)]
      + sizes_at_seams(slice_size)
      + sizes_at_seams(as_wrapped(slice_size))
  ).filter_map(size => Natural.of(size))
}

fn sizes_at_seams(full_slice: Natural) -> List<Boundary> {
  if full_slice == 0 { return [] }  // A slice size can wrap to 0.

  slice_size = i128(full_slice)
  last_seam_below_wrap = (four_gib - 1) / slice_size * slice_size
  [
    slice_size,
    2 * slice_size,
    last_seam_below_wrap,
    last_seam_below_wrap + slice_size,
    four_gib + slice_size,
  ]
}

// The old module only gets this much of a size, so its boundaries may not be the planner's.
fn as_wrapped(size: Natural) -> u32 { u32.wrap(size) }

// The old module rounds up by way of file_size + slice_size - 1. Given one of those sizes, this is
// the most that the other can be.
fn room_before_rounding_wraps(size: Natural) -> i128 { four_gib - as_wrapped(size) }

pub fn headers(layout: Layout) -> List<Text> {
  points = positions(layout)
  var found = Set<Text>()
  for point in points {
    for last in points { found.add("bytes={point}-{last}") }
    found.extend(["bytes={point}-", "bytes=-{point}", "bytes=0-0,-{point}"])

    // Two ranges that overlap by a byte, touch, or leave a byte between them, in each order.
    for next in [point, point + 1, point + 2] {
      found.extend(["bytes=0-{point},{next}-{next}", "bytes={next}-{next},0-{point}"])
    }
  }

  found.into_list()
}

fn positions(layout: Layout) -> List<Point> {
  fixed: List<Boundary> = [0, two_gib, four_gib, 1 << 63, 1 << 64]
  around(
    fixed
      + ends_and_seams(layout.file_size, layout.slice_size)
      + ends_and_seams(as_wrapped(layout.file_size), as_wrapped(layout.slice_size))
  )
}

fn ends_and_seams(file_size: Natural, slice_size: Natural) -> List<Boundary> {
  // The old module takes the second of these for the first.
  ends: List<Boundary> = [file_size, four_gib + file_size]
  if slice_size == 0 { return ends }

  final_slice_start = max(file_size - 1, 0) / slice_size * slice_size
  final_slice_size = file_size - final_slice_start  // As a suffix, this is just the final slice.
  ends + [slice_size, final_slice_start, final_slice_size]
}

// Returns each boundary and its two neighbors, in order, without repeats or negative numbers.
fn around(boundaries: [Boundary]) -> List<Point> {
  var values = List<Point>()
  for boundary in boundaries { values += [boundary - 1, boundary, boundary + 1] }
  values.retain(value => value >= 0)
  values.sort()
  values.dedup()
  values
}
