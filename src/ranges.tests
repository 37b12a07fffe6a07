fn wanted(request: [Range], file_size: Int = 100) -> List<(Int, Int)> {
  wanted_spans(request, file_size).map(span => (span.start, span.end))
}

test "a range is clipped to the file" {
  expect wanted([:between(90, 98)]) == [(90, 99)]
  expect wanted([:between(90, each(99, 100, u64.max_value()))]) == [(90, 100)]
  expect wanted([:onward(99)]) == [(99, 100)]
  expect wanted([:suffix(1)]) == [(99, 100)]
  expect wanted([:suffix(each(100, 101, u64.max_value()))]) == [(0, 100)]
}

test "a range with no bytes in the file is dropped" {
  expect wanted([:between(100, 200), :onward(100), :suffix(0), :between(4, 3)]) == []
  expect wanted([:between(0, 0), :onward(0), :suffix(1)], file_size: 0) == []
}

test "ranges that overlap, nest or touch are joined, whatever their order" {
  expect wanted([:between(5, 14), :between(0, 9)]) == [(0, 15)]
  expect wanted([:between(0, 50), :between(0, 1), :between(10, 20)]) == [(0, 51)]
  expect wanted([:suffix(10), :between(80, 89)]) == [(80, 100)]
}

test "a gap of one byte is kept" {
  expect wanted([:between(11, 19), :between(0, 9)]) == [(0, 10), (11, 20)]
}

fn shared_out(request: [Range], file_size: Int = 100) -> List<List<(Int, Int)>> {
  shares(request, file_size).map(share => share.map(span => (span.start, span.end)))
}

test "ranges that don't overlap each have all their bytes, even if they touch" {
  expect shared_out([:suffix(10), :between(0, 9), :between(10, 89)])
    == [[(90, 100)], [(0, 10)], [(10, 90)]]
}

test "a share is clipped to the file, and may be empty" {
  expect shared_out([:onward(100), :between(90, 500), :between(4, 3)]) == [[], [(90, 100)], []]
  expect shared_out([:onward(0)], file_size: 0) == [[]]
}

test "a byte goes to the first range that asks for it" {
  expect shared_out([:between(5, 14), :between(0, 9)]) == [[(5, 15)], [(0, 5)]]
  expect shared_out([:between(0, 9), :between(9, 14)]) == [[(0, 10)], [(10, 15)]]
  expect shared_out([:between(0, 9), :between(0, 9), :between(3, 4)]) == [[(0, 10)], [], []]
  expect shared_out([:between(50, 59), :between(10, 19), :onward(0)])
    == [[(50, 60)], [(10, 20)], [(0, 10), (20, 50), (60, 100)]]
}
