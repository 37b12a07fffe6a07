fn parses_to_nothing(line: [u8]) -> Bool {
  (parse(line) catch _ { return false }) is none
}

test "blank lines and comments are ignored, and no others" {
  expect parses_to_nothing(each("", " \t ", "#", "\t # a 350 100 bytes=0-9"))
  expect parses_to_nothing(concat(["# ", [0xff]]))
  expect not parses_to_nothing(each("a#", " a # b", "\r", "\u{c}", "\u{a0}", "\0"))
}

test "byte-order marks are dropped at a line's start, and nowhere else" {
  expect parses_to_nothing(each("\u{feff}", "\u{feff}\u{feff} \t", "\u{feff}\u{feff} #"))
  expect not parses_to_nothing(" \u{feff}#")
  expect parse("\u{feff} \u{feff}a\u{feff} 1 1 b")?.name == "\u{feff}a\u{feff}"
  expect parse("\u{feff} 1 1 b") fails Fault.missing_field
}

test "a comment with a CR is bad for that, even if it isn't UTF-8" {
  comment = concat([each("#\r", "\u{feff} # a\rb"), each(List<u8>(), [0xff])])
  expect parse(comment) fails Fault.comment_with_cr
  expect "{Fault.comment_with_cr.reason}" == "it has a control character"
}

test "outside a comment, a control character comes second among the reasons" {
  expect parse(concat(["\0", [0xff]])) fails Fault.not_utf8
  expect parse(each("\0", "a x 1 \u{7f}", "a 1 0 \u{80}")) fails Fault.control
}

test "the characters beside the control characters, or that share their bytes, are allowed" {
  name = each("!", "~", "\u{a0}", "\u{100}", "\u{11f}", "\u{2028}", "\u{1f600}")
  expect parse("{name} 1 1 b")?.name == name
}

test "the request is the rest of the line, with any blanks in it or after it" {
  expect parse("\té#1\t350  0100\tbytes=0-9, -5 ") == Entry {
    name: "é#1",
    layout: Layout { file_size: 350, slice_size: 100 },
    header: "bytes=0-9, -5 ",
  }
}

test "a line that lacks a field is bad, even if blanks follow" {
  expect parse(
    each("a", "a 350", "a 350 100", "a 350 100 \t", "350 100 bytes=0-9")
  ) fails Fault.missing_field
}

test "a size is digits only, within plan's limits" {
  invalid =
    each("+1", "-1", "-0", "1_0", "1.0", "0x1", "٣", "9223372036854775808", "18446744073709551617")
  expect parse("a {invalid} 1 bytes=0-") fails Fault.file_size
  expect parse("a 1 {invalid} bytes=0-") fails Fault.slice_size
  expect parse("a 0 0 bytes=0-") fails Fault.slice_size
  expect parse("a 0 1 bytes=0-")?.layout == Layout { file_size: 0, slice_size: 1 }

  most = "0".repeat(each(0, 50)) + "9223372036854775807"
  expect parse("a {most} {most} bytes=0-")?.layout
    == Layout { file_size: Int.max_value(), slice_size: Int.max_value() }
}

test "a line is bad if any part of it isn't UTF-8" {
  expect parse(concat([[0xff], " 350 100 bytes=0-9"])) fails Fault.not_utf8
  expect parse(concat(["a 350 100 bytes=0-9", [0xc3]])) fails Fault.not_utf8
}

test "a request may have 4 MiB, with its blanks but not those before it" {
  longest = "é".repeat(2_097_151) + "b "
  expect parse("a 350 100  {longest}")?.header == longest
  expect parse("a 350 100 {longest}{each(" ", ",")}") fails Fault.long_request
  expect parse("{"a".repeat(4_194_305)} 350 100 b")?.header == "b"
}

test "a long request is the last of the reasons" {
  request = ",".repeat(4_194_305)
  expect parse(concat(["a 350 100 {request}", [0xff]])) fails Fault.not_utf8
  expect parse("a 350 100 {request}\0") fails Fault.control
  expect parse("a 350 {request}") fails Fault.missing_field
  expect parse("a x 100 {request}") fails Fault.file_size
  expect parse("a 350 0 {request}") fails Fault.slice_size
}

table Gap | text: Str {
  space   | " "
  tab     | "\t"
  mixed   | " \t "
}

test "a line that's written is read back, unless it has a control character" (
  name: Text,
  layout: Layout,
  header: Text,
  indent: Gap?,
  gaps: [Gap; 3],
) {
  field = "n" + name.replace(" ", "").replace("\t", "")
  (file_size, slice_size) = (layout.file_size, layout.slice_size)
  line = "{indent?.text else ""}{field}{gaps[0].text}{file_size}{gaps[1].text}{slice_size}"
    + "{gaps[2].text}b{header}"
  if line.chars.any(char => Int(char) is 0..=8 | 10..=31 | 127..=159) {
    expect parse(line) fails Fault.control
  } else {
    expect parse(line) == Entry { name: field, layout, header: "b{header}" }
  }
}
