// Generates the layouts and requests that lie on a size boundary, or one byte to either side.
import ./slices { Layout, Natural, Positive }

// These limits show that stepping past a boundary, or past a point beside one, can't overflow.
type Boundary = i128 where -(1 << 64) <= it <= 1 << 64
type Point = i128 where -(1 << 65) <= it <= 1 << 65

const two_gib: i128 = 1 << 31
const four_gib: i128 = 1 << 32
const largest_size: i128 = Int.max_value()

// A size that isn't given is tried at each of its boundaries.
pub fn layouts(given_file_size: Natural?, given_slice_size: Positive?) -> List<Layout> {
  var found = List<Layout>()
  for slice_size in slice_sizes(given_slice_size, given_file_size) {
    for file_size in file_sizes(given_file_size, slice_size) {
      found.push(Layout { file_size, slice_size })
    }
  }

  found
}

fn slice_sizes(given: Positive?, file_size: Natural?) -> List<Positive> {
  if given is some(size) { return [size] }

  var boundaries: List<Boundary> = [1, 1 << 16, 1 << 20, two_gib, four_gib, largest_size]
  if file_size is some(size) { boundaries += [size, room_before_rounding_wraps(size)] }
  around(boundaries).filter_map(size => Positive.of(size))
}

fn file_sizes(given: Natural?, full_slice: Positive) -> List<Natural> {
  if given is some(size) { return [size] }

  slice_size = i128(full_slice)
  last_seam_below_wrap = (four_gib - 1) / slice_size * slice_size
  around([
    0,
    slice_size,
    2 * slice_size,
    two_gib,
    room_before_rounding_wraps(full_slice),
    last_seam_below_wrap,
    four_gib,
    last_seam_below_wrap + slice_size,
    four_gib + slice_size,
    2 * four_gib,
    largest_size,
  ]).filter_map(size => Natural.of(size))
}

// The old module rounds up by way of file_size + slice_size - 1. Given one of those sizes, this is
// the most that the other can be.
fn room_before_rounding_wraps(size: Natural) -> i128 { four_gib - size }

pub fn headers(layout: Layout) -> List<Text> {
  points = positions(layout)
  var found = Set<Text>()
  for point in points {
    for last in points { found.add("bytes={point}-{last}") }
    found.extend(["bytes={point}-", "bytes=-{point}", "bytes=0-0,-{point}"])

    // Two ranges that overlap by a byte, touch, or leave a byte between them, in each order.
    for next in [point, point + 1, point + 2] {
      found.extend(["bytes=0-{point},{next}-{next}", "bytes={next}-{next},0-{point}"])
    }
  }

  found.into_list()
}

fn positions(layout: Layout) -> List<Point> {
  (file_size, slice_size) = (i128(layout.file_size), i128(layout.slice_size))
  final_slice_start = max(file_size - 1, 0) / slice_size * slice_size
  around([
    0,
    slice_size,
    final_slice_start,
    file_size - final_slice_start,  // As a suffix, this is just the final slice.
    file_size,
    file_size % four_gib,  // The old module takes the file to end here.
    file_size + four_gib,  // The old module takes this for the file's end.
    two_gib,
    four_gib,
    1 << 63,
    1 << 64,
  ])
}

// Returns each boundary and its two neighbors, in order, without repeats or negative numbers.
fn around(boundaries: [Boundary]) -> List<Point> {
  var values = List<Point>()
  for boundary in boundaries { values += [boundary - 1, boundary, boundary + 1] }
  values.retain(value => value >= 0)
  values.sort()
  values.dedup()
  values
}
