// Generated layouts and requests, whose numbers are close to the points where arithmetic wraps.
import ./slices { Layout }

pub table Limit | value: i128 {
  zero          | 0
  signed_32     | 0x8000_0000
  unsigned_32   | 0x1_0000_0000
  second_wrap   | 0x2_0000_0000
  signed_64     | 0x8000_0000_0000_0000
  unsigned_64   | 0x1_0000_0000_0000_0000
}

pub type Distance = Int where -12 <= it <= 12
pub type Number = small(Distance) | near(Limit, Distance) | anywhere(u32)

fn Number.value(self) -> i128 {
  match self {
    :small(distance) => distance.abs()
    :near(limit, distance) => (limit.value + distance).abs()
    :anywhere(value) => value
  }
}

// A size has to fit in an Int.
fn Number.size(self) -> Int { Int(min(@value(), Int.max_value())) }

pub type SampleRange = between(Number, Number) | onward(Number) | suffix(Number)

fn SampleRange.spelling(self) -> Text {
  match self {
    :between(first, last) => "{first.value()}-{last.value()}"
    :onward(first) => "{first.value()}-"
    :suffix(count) => "-{count.value()}"
  }
}

pub data Sample {
  file_size: Number,
  slice_size: Number,
  first: SampleRange,
  rest: List<SampleRange>,
}

pub fn Sample.layout(self) -> Layout {
  Layout { file_size: @file_size.size(), slice_size: max(@slice_size.size(), 1) }
}

pub fn Sample.header(self) -> Text {
  "bytes={@first.spelling()}" + @rest.map(range => ",{range.spelling()}").join("")
}
