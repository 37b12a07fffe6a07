import ./samples { DrawnRange, PlainRange, Within }

test "a short final slice is read only as far as the file goes" {
  expect plan(Layout { file_size: 350, slice_size: 100 }, [:onward(90)]) == :served([
    Run { first_slice: 0, offset: 90, length: 10 },
    Run { first_slice: 1, slice_count: 2, offset: 0, length: 100 },
    Run { first_slice: 3, offset: 0, length: 50 },
  ])
}

test "the largest file is planned, in the smallest slices and in the largest" {
  most = Int.max_value()
  request: List<Range> = [:between(0, u64.max_value()), :suffix(u64.max_value())]
  expect plan(Layout { file_size: most, slice_size: 1 }, request)
    == :served([Run { first_slice: 0, slice_count: most, offset: 0, length: 1 }])
  expect plan(Layout { file_size: most, slice_size: most }, request)
    == :served([Run { first_slice: 0, offset: 0, length: most }])
}

fn as_range(plain: PlainRange) -> Range {
  match plain {
    :between(first, last) => :between(u64(first), u64(last))
    :onward(first) => :onward(u64(first))
    :suffix(count) => :suffix(u64(count))
  }
}

// The model visits every byte, so its numbers are small.
test "the pieces spell out the requested bytes, in the file's order and joined" (
  file_size: Within<0, 24>,
  slice_size: Within<1, 9>,
  drawn: List<DrawnRange<Within<0, 24>>>,
) {
  ranges = drawn.map(range => range.plain(place => place))
  marked = Set.of(ranges.flat_map(range => range.bytes(file_size)))
  file = List.filled_by(file_size, byte => byte)
  expected = file.filter(byte => marked.has(byte))
  answer = plan(Layout { file_size, slice_size }, ranges.map(range => as_range(range)))
  expect (answer is :refused) == expected.is_empty()
  :served(runs) = answer else return

  stored = file.chunks(slice_size).list()
  var delivered = List<Int>(), piece_count = 0
  for run in runs {
    for slice in stored[run.first_slice..run.first_slice + run.slice_count] {
      delivered.extend(slice[run.offset..run.offset + run.length])
      piece_count += 1
    }
  }

  expect delivered == expected

  // A new piece begins only at the start of a slice, or after a byte that wasn't asked for.
  expect piece_count == expected.count(byte => byte % slice_size == 0 or not marked.has(byte - 1))
}
