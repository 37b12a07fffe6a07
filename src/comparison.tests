import ./model
import ./old_module { Numeral }
import ./samples { Sample }
import ./slices { Run }

fn verdict_on(header: Str, file_size: Int = 250) -> Verdict {
  compare(Layout { file_size, slice_size: 100 }, header).verdict()
}

test "each verdict" {
  expect verdict_on("bytes=0-99,100-249") == :same
  expect verdict_on("bytes=0-250") == :policy
  expect verdict_on("bytes=4294967296-4294967300", file_size: 5_000_000_000) == :overflow
  expect verdict_on("bytes=1-4294967295") == :both
  expect verdict_on("bytes=0-{(1 << 32) + 249}") == :masked
}

test "the largest sizes and numbers are compared without overflow" {
  most = Int.max_value()
  layout = Layout { file_size: each(most - 1, most), slice_size: each(1, 2, most - 1, most) }
  huge = "9".repeat(40)
  ranges = each("0-", "-{most}", "{most - 2}-{most - 2}", "0-{huge}", "-{huge}", "{huge}-{huge}")
  expect compare(layout, "bytes={ranges}").verdict() != :unexplained
}

test "a size that wraps isn't blamed if it does no harm" {
  expect verdict_on("bytes=0-9", file_size: 5_000_000_000) == :same
  expect verdict_on("bytes=0-9,5-14", file_size: 5_000_000_000) == :policy
}

test "another kind of bug in the C module isn't passed off as overflow or policy" {
  OldModule.locate.answer_next(:served([Run { first_slice: 0, offset: 1, length: 7 }]))
  expect verdict_on(each("bytes=0-9", "bytes=0-250", "bytes=4294967296-")) == :unexplained
}

test "a number that the old parser misreads isn't passed off as overflow" {
  misread = Numeral { digits: each("7", "4294967303"), wrapped: 8 }
  OldModule.parse.answer_next([:between(misread, Numeral { digits: "9", wrapped: 9 })])
  expect verdict_on("bytes={misread.digits}-9") == :unexplained
}

test "a difference that no listed cause accounts for is unexplained" {
  found = compare(Layout { file_size: 250, slice_size: 100 }, "bytes=1-4294967295")
  expect Comparison { ..found, changes: [] }.verdict() == :unexplained
  expect Comparison { ..found, wrapped: [] }.verdict() == :unexplained
}

test "every answer of the real C module is explained" (sample: Sample) {
  for request in sample.requests() {
    expect compare(request.layout, request.header()).verdict() != :unexplained
  }
}

test "the verdict and its causes are those that the plain models give" (sample: Sample) {
  for request in sample.requests() {
    old_answer = OldModule.locate(request.layout, OldModule.parse(request.header())).normalized()
    has_overflowed = old_answer != model.old_policy_answer(request)
    changes = model.changes(request)
    var expected = changes.map(change => Cause.policy(change))
    if has_overflowed {
      expected += model.wrapped(request).map(overflow => Cause.overflow(overflow))
    }

    found = compare(request.layout, request.header())
    expect Set.of(found.causes()) == Set.of(expected) and found.causes().size == expected.size
    expect (found.verdict() is :overflow | :both | :masked) == has_overflowed
    expect (found.verdict() is :policy | :both | :masked) == not changes.is_empty()
  }
}
