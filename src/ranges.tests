fn wanted(request: [Range], file_size: Int = 100) -> List<(Int, Int)> {
  wanted_spans(request, file_size).map(span => (span.start, span.end))
}

test "a range is clipped to the file" {
  expect wanted([:between(90, 98)]) == [(90, 99)]
  expect wanted([:between(90, each(99, 100, u64.max_value()))]) == [(90, 100)]
  expect wanted([:onward(99)]) == [(99, 100)]
  expect wanted([:suffix(1)]) == [(99, 100)]
  expect wanted([:suffix(each(100, 101, u64.max_value()))]) == [(0, 100)]
}

test "a range with no bytes in the file is dropped" {
  expect wanted([:between(100, 200), :onward(100), :suffix(0), :between(4, 3)]) == []
  expect wanted([:between(0, 0), :onward(0), :suffix(1)], file_size: 0) == []
}

test "ranges that overlap, nest or touch are joined, whatever their order" {
  expect wanted([:between(5, 14), :between(0, 9)]) == [(0, 15)]
  expect wanted([:between(0, 50), :between(0, 1), :between(10, 20)]) == [(0, 51)]
  expect wanted([:suffix(10), :between(80, 89)]) == [(80, 100)]
}

test "a gap of one byte is kept" {
  expect wanted([:between(11, 19), :between(0, 9)]) == [(0, 10), (11, 20)]
}
