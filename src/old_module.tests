// These tests call the real C code.

fn numeral(value: u32) -> Numeral { Numeral { digits: "{value}", wrapped: value } }

test "the three forms of a range are parsed, in order" {
  expect OldModule.parse("Bytes=0-99, 500-\t,-20 ")
    == [:between(numeral(0), numeral(99)), :onward(numeral(500)), :suffix(numeral(20))]
}

test "a number wraps at 32 bits, but its digits are kept" {
  expect OldModule.parse("bytes=4294967295-") == [:onward(numeral(4294967295))]
  expect OldModule.parse("bytes=04294967303-")
    == [:onward(Numeral { digits: "04294967303", wrapped: 7 })]
}

test "a malformed header is reported with the place" {
  expect OldModule.parse("") fails Malformed { offset: 0 }
  expect OldModule.parse("items=0-1") fails Malformed { offset: 0 }
  expect OldModule.parse("bytes=") fails Malformed { offset: 6 }
  expect OldModule.parse("bytes=-") fails Malformed { offset: 7 }
  expect OldModule.parse("bytes=0-1-2") fails Malformed { offset: 9 }
  expect OldModule.parse("bytes=0-1,") fails Malformed { offset: 10 }
  expect OldModule.parse("bytes=0-1\0,5-6") fails Malformed { offset: 9 }
}

// Generated text rarely looks like a range, so each side of a dash is one of these.
table Side | text: Str {
  nothing  | ""
  small    | "7"
  padded   | "007"
  huge     | "340282366920938463463374607431768211456"
  leading  | " 1"
  trailing | "1\t"
  signed   | "+1"
  dashed   | "1-2"
  listed   | "1,2"
  foreign  | "٣"
}

fn is_range(text: Str) -> Bool {
  (left, some(right)) = text.cut('-') else return false
  text != "-" and (left + right).bytes.all(byte => byte.is_digit())
}

fn ParsedRange.spelling(self) -> Text {
  match self {
    :between(first, last) => "{first.digits}-{last.digits}"
    :onward(first) => "{first.digits}-"
    :suffix(count) => "-{count.digits}"
  }
}

test "the parser agrees with a plain reading of the grammar" (sides: List<(Side, Side)>) {
  list = sides.map(((left, right)) => "{left.text}-{right.text}").join(",")
  items: List<Text> = list.split(',').map(item => "{item.trim()}")
  if items.all(item => is_range(item)) {
    expect OldModule.parse("bytes={list}").map(range => range.spelling()) == items
  } else {
    expect OldModule.parse("bytes={list}") fails Malformed { .. }
  }
}
