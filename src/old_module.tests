// These tests call the real C code.
import ./slices { Run }

fn numeral(value: u32) -> Numeral { Numeral { digits: "{value}", wrapped: value } }

test "the three forms of a range are parsed, in order" {
  expect OldModule.parse("Bytes=0-99, 500-\t,-20 ")
    == [:between(numeral(0), numeral(99)), :onward(numeral(500)), :suffix(numeral(20))]
}

test "a number wraps at 32 bits, but its digits are kept" {
  expect OldModule.parse("bytes=4294967295-") == [:onward(numeral(4294967295))]
  expect OldModule.parse("bytes=04294967303-")
    == [:onward(Numeral { digits: "04294967303", wrapped: 7 })]
}

test "a malformed header is reported with the place" {
  expect OldModule.parse("") fails Malformed { offset: 0 }
  expect OldModule.parse("items=0-1") fails Malformed { offset: 0 }
  expect OldModule.parse("bytes=") fails Malformed { offset: 6 }
  expect OldModule.parse("bytes=-") fails Malformed { offset: 7 }
  expect OldModule.parse("bytes=0-1-2") fails Malformed { offset: 9 }
  expect OldModule.parse("bytes=0-1,") fails Malformed { offset: 10 }
  expect OldModule.parse("bytes=0-1\0,5-6") fails Malformed { offset: 9 }
}

// Generated text rarely looks like a range, so each side of a dash is one of these.
table Side | text: Str {
  nothing  | ""
  small    | "7"
  padded   | "007"
  huge     | "340282366920938463463374607431768211456"
  leading  | " 1"
  trailing | "1\t"
  signed   | "+1"
  dashed   | "1-2"
  listed   | "1,2"
  foreign  | "٣"
}

fn is_range(text: Str) -> Bool {
  (left, some(right)) = text.cut('-') else return false
  text != "-" and (left + right).bytes.all(byte => byte.is_digit())
}

fn ParsedRange.spelling(self) -> Text {
  match self {
    :between(first, last) => "{first.digits}-{last.digits}"
    :onward(first) => "{first.digits}-"
    :suffix(count) => "-{count.digits}"
  }
}

test "the parser agrees with a plain reading of the grammar" (sides: List<(Side, Side)>) {
  list = sides.map(((left, right)) => "{left.text}-{right.text}").join(",")
  items: List<Text> = list.split(',').map(item => "{item.trim()}")
  if items.all(item => is_range(item)) {
    expect OldModule.parse("bytes={list}").map(range => range.spelling()) == items
  } else {
    expect OldModule.parse("bytes={list}") fails Malformed { .. }
  }
}

type Zeros = Int where 0 <= it <= 30

test "a number's value is its low 32 bits, however it's padded" (number: u64, zeros: Zeros) {
  digits = "0".repeat(zeros) + "{number}"
  read = Numeral { digits, wrapped: u32.wrap(number) }
  expect OldModule.parse("bytes={digits}-{digits},{digits}-,-{digits}")
    == [:between(read, read), :onward(read), :suffix(read)]
}

fn locate(header: Str, file_size: Int = 250, slice_size: Int = 100) -> Answer {
  OldModule.locate(Layout { file_size, slice_size }, OldModule.parse(header))
}

test "a range is cut where its slices meet" {
  expect locate("bytes=90-309", file_size: 1000) == :served([
    Run { first_slice: 0, offset: 90, length: 10 },
    Run { first_slice: 1, slice_count: 2, offset: 0, length: 100 },
    Run { first_slice: 3, offset: 0, length: 10 },
  ])
}

test "by policy, one range that isn't inside the file gets the request refused" {
  outside = each("200-250", "250-", "-251", "-0", "9-3")
  expect locate("bytes=0-9,{outside}") == :refused
}

test "by policy, overlaps are served twice and in the order given" {
  expect locate("bytes=5-14,0-9") == :served([
    Run { first_slice: 0, offset: 5, length: 10 },
    Run { first_slice: 0, offset: 0, length: 10 },
  ])
}

test "by policy, the final slice is read as if it were full" {
  expect locate(each("bytes=-10", "bytes=240-"))
    == :served([Run { first_slice: 2, offset: 40, length: 60 }])
}

test "sizes of 4 GiB wrap to 0" {
  expect locate("bytes=0-9", file_size: 1 << 32) == :refused
  expect locate("bytes=0-9", slice_size: 1 << 32) == :refused
}

test "an end that wraps to 0 gets past the check, and serves nothing or nearly 4 GiB" {
  expect locate("bytes=0-4294967295") == :served([])
  expect locate("bytes=0-", file_size: (1 << 32) - 1) == :served([])
  expect locate("bytes=1-4294967295", slice_size: 1)
    == :served([Run { first_slice: 1, slice_count: 4294967295, offset: 0, length: 1 }])
}
