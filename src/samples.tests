// Generated layouts and requests, whose numbers are often close to where arithmetic wraps.
import ./slices { Layout }

// Each test gives its own limits for a drawn number, as in Within<0, 24>.
pub type Within<low, high> = Int where low <= it <= high

pub table Limit | value: i128 {
  zero          | 0
  signed_32     | 0x8000_0000
  unsigned_32   | 0x1_0000_0000
  second_wrap   | 0x2_0000_0000
  signed_64     | 0x8000_0000_0000_0000
  unsigned_64   | 0x1_0000_0000_0000_0000
}

pub type Distance = Int where -12 <= it <= 12
pub type Laps = Int where 1 <= it < 1 << 31

pub type Number =
  | small(Distance)
  | near(Limit, Distance)
  | anywhere(u32)
  | wrapping(Laps, u32)  // so many times 2^32, and what the old module is left with

fn Number.value(self) -> i128 {
  match self {
    :small(distance) => distance.abs()
    :near(limit, distance) => (limit.value + distance).abs()
    :anywhere(value) => value
    :wrapping(laps, low_bits) => (laps << 32) + low_bits
  }
}

// A size has to fit in an Int.
pub fn Number.size(self) -> Int { Int(min(@value(), Int.max_value())) }

// A range whose numbers are drawn from N.
pub type DrawnRange<N> = between(N, N) | onward(N) | suffix(N)

pub fn DrawnRange.plain(self, value: fn(N) -> i128) -> PlainRange {
  match self {
    :between(first, last) => :between(value(first), value(last))
    :onward(first) => :onward(value(first))
    :suffix(count) => :suffix(value(count))
  }
}

pub data Sample {
  file_size: Number,
  slice_size: Number,
  first: DrawnRange<Number>,
  rest: List<DrawnRange<Number>>,
}

// The old module refuses most requests as they're drawn, so the second has its ranges moved inside
// the file.
pub fn Sample.requests(self) -> List<Request> {
  layout = Layout { file_size: @file_size.size(), slice_size: max(@slice_size.size(), 1) }
  drawn = ([@first] + @rest).map(range => range.plain(number => number.value()))
  moved = drawn.map(range => range.moved_inside(max(layout.file_size, 1)))
  [Request { layout, ranges: drawn }, Request { layout, ranges: moved }]
}

// A request as a model sees it, with numbers that have been through no parser.
pub data Request { layout: Layout, ranges: List<PlainRange> }
pub type PlainRange = between(i128, i128) | onward(i128) | suffix(i128)

pub fn Request.header(self) -> Text { "bytes=" + @ranges.map(range => range.spelling()).join(",") }

fn PlainRange.spelling(self) -> Text {
  match self {
    :between(first, last) => "{first}-{last}"
    :onward(first) => "{first}-"
    :suffix(count) => "-{count}"
  }
}

// Returns the first and last bytes that a range names, whether or not they exist.
pub fn PlainRange.ends(self, file_size: i128) -> (i128, i128) {
  match self {
    :between(first, last) => (first, last)
    :onward(first) => (first, file_size - 1)
    :suffix(count) => (file_size - count, file_size - 1)
  }
}

// Returns the bytes that a range asks for and that exist, in order. There have to be few of them.
pub fn PlainRange.bytes(self, file_size: Int) -> List<Int> {
  (first, last) = @ends(file_size)
  var found = List<Int>()
  for byte in max(first, 0)..=min(last, file_size - 1) { found.push(Int(byte)) }
  found
}

// A suffix is counted from the file's end, so it stays as it is.
pub fn PlainRange.moved_by(self, distance: i128) -> PlainRange {
  match self {
    :between(first, last) => :between(first + distance, last + distance)
    :onward(first) => :onward(first + distance)
    :suffix(count) => :suffix(count)
  }
}

fn PlainRange.moved_inside(self, file_size: i128) -> PlainRange {
  match self {
    :between(first, last) => {
      (one, other) = (first % file_size, last % file_size)
      :between(min(one, other), max(one, other))
    }
    :onward(first) => :onward(first % file_size)
    :suffix(count) => :suffix(count % file_size + 1)
  }
}
