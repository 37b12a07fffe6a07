// Generated layouts and requests, whose numbers are often close to where arithmetic wraps.
import ./slices { Layout }

pub table Limit | value: i128 {
  zero          | 0
  signed_32     | 0x8000_0000
  unsigned_32   | 0x1_0000_0000
  second_wrap   | 0x2_0000_0000
  signed_64     | 0x8000_0000_0000_0000
  unsigned_64   | 0x1_0000_0000_0000_0000
}

pub type Distance = Int where -12 <= it <= 12
pub type Laps = Int where 1 <= it < 1 << 31

pub type Number =
  | small(Distance)
  | near(Limit, Distance)
  | anywhere(u32)
  | wrapping(Laps, u32)  // so many times 2^32, and what the old module is left with

fn Number.value(self) -> i128 {
  match self {
    :small(distance) => distance.abs()
    :near(limit, distance) => (limit.value + distance).abs()
    :anywhere(value) => value
    :wrapping(laps, low_bits) => (laps << 32) + low_bits
  }
}

// A size has to fit in an Int.
pub fn Number.size(self) -> Int { Int(min(@value(), Int.max_value())) }

pub type SampleRange = between(Number, Number) | onward(Number) | suffix(Number)

fn SampleRange.value(self) -> PlainRange {
  match self {
    :between(first, last) => :between(first.value(), last.value())
    :onward(first) => :onward(first.value())
    :suffix(count) => :suffix(count.value())
  }
}

pub data Sample {
  file_size: Number,
  slice_size: Number,
  first: SampleRange,
  rest: List<SampleRange>,
}

// The old module refuses most requests as they're drawn, so the second has its ranges moved inside
// the file.
pub fn Sample.requests(self) -> List<Request> {
  layout = Layout { file_size: @file_size.size(), slice_size: max(@slice_size.size(), 1) }
  drawn = ([@first] + @rest).map(range => range.value())
  moved = drawn.map(range => range.moved_inside(max(layout.file_size, 1)))
  [Request { layout, ranges: drawn }, Request { layout, ranges: moved }]
}

// A request as a model sees it, with numbers that have been through no parser.
pub data Request { layout: Layout, ranges: List<PlainRange> }
pub type PlainRange = between(i128, i128) | onward(i128) | suffix(i128)

pub fn Request.header(self) -> Text { "bytes=" + @ranges.map(range => range.spelling()).join(",") }

fn PlainRange.spelling(self) -> Text {
  match self {
    :between(first, last) => "{first}-{last}"
    :onward(first) => "{first}-"
    :suffix(count) => "-{count}"
  }
}

// Returns the first and last bytes that a range names, whether or not they exist.
pub fn PlainRange.ends(self, file_size: i128) -> (i128, i128) {
  match self {
    :between(first, last) => (first, last)
    :onward(first) => (first, file_size - 1)
    :suffix(count) => (file_size - count, file_size - 1)
  }
}

fn PlainRange.moved_inside(self, file_size: i128) -> PlainRange {
  match self {
    :between(first, last) => {
      (one, other) = (first % file_size, last % file_size)
      :between(min(one, other), max(one, other))
    }
    :onward(first) => :onward(first % file_size)
    :suffix(count) => :suffix(count % file_size + 1)
  }
}
