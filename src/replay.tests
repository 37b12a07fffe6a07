import ./model
import ./old_module { OldModule }
import ./samples { Sample }

test "with wrapping, it gives the C module's answer" (sample: Sample) {
  for request in sample.requests() {
    parsed = OldModule.parse(request.header())
    expect locate(request.layout, parsed, :wrapping).answer
      == OldModule.locate(request.layout, parsed)
  }
}

test "with exact arithmetic, it gives a plain model's answer" (sample: Sample) {
  for request in sample.requests() {
    exact = locate(request.layout, OldModule.parse(request.header()), :exact)
    expect exact.answer.normalized() == model.old_policy_answer(request)
  }
}

test "if nothing wraps, the arithmetic makes no difference" (sample: Sample) {
  for request in sample.requests() {
    parsed = OldModule.parse(request.header())
    wrapping = locate(request.layout, parsed, :wrapping)
    exact = locate(request.layout, parsed, :exact)
    expect exact.wrapped == []
    if wrapping.wrapped.is_empty() { expect wrapping.answer == exact.answer }
  }
}

test "it names just the overflows that a plain model meets, each once" (sample: Sample) {
  for request in sample.requests() {
    named = locate(request.layout, OldModule.parse(request.header()), :wrapping).wrapped
    expected = model.wrapped(request)
    expect Set.of(named) == expected and named.size == expected.size
  }
}

fn wrapped(header: Str, file_size: Int = 250, slice_size: Int = 100) -> List<Overflow> {
  locate(Layout { file_size, slice_size }, OldModule.parse(header), :wrapping).wrapped
}

test "each overflow is named from the first value that wraps, and not before" {
  expect wrapped("bytes=0-0", file_size: (1 << 32) - 1) == []
  expect wrapped("bytes=0-0", file_size: 1 << 32) == [:file_size]
  expect wrapped("bytes=0-0", slice_size: (1 << 32) - 1) == []
  expect wrapped("bytes=0-0", slice_size: 1 << 32) == [:slice_size]
  expect wrapped("bytes=4294967295-") == []
  expect wrapped("bytes=4294967296-") == [:numeral]
  expect wrapped("bytes=0-4294967294") == []
  expect wrapped("bytes=0-4294967295") == [:range_end]
  expect wrapped("bytes=1-4294967295") == [:range_end, :length]
  expect wrapped("bytes=0-", file_size: (1 << 32) - 100) == []
  expect wrapped("bytes=0-", file_size: (1 << 32) - 99) == [:rounded_size]
}

test "each range's overflows are named, up to the first range that's refused" {
  nearly_4_gib = (1 << 32) - 1
  expect wrapped("bytes=0-4294967295,1-,2-", nearly_4_gib) == [:range_end, :rounded_size, :length]
  expect wrapped("bytes=0-4294967295,9-3,1-", nearly_4_gib) == [:range_end]
}

test "a number that wrapped is named, even if the request is refused before it's used" {
  expect wrapped("bytes=300-4294967296", file_size: (1 << 32) + 250) == [:file_size, :numeral]
  expect wrapped("bytes=300-,-4294967296", file_size: (1 << 32) + 250) == [:file_size, :numeral]
  expect wrapped("bytes=0-4294967296", slice_size: 1 << 32) == [:slice_size, :numeral]
}

test "with exact arithmetic, the old policy carries on past 4 GiB" {
  layout = Layout { file_size: 5_000_000_050, slice_size: 100 }
  expect locate(layout, OldModule.parse("bytes=-10"), :exact).answer
    == :served([Run { first_slice: 50_000_000, offset: 40, length: 60 }])
  expect locate(layout, OldModule.parse("bytes=0-5000000050"), :exact).answer == :refused
}

test "with exact arithmetic, the largest file's final slice may end past 2^63" {
  most = Int.max_value()
  layout = Layout { file_size: most, slice_size: most - 1 }
  expect locate(layout, OldModule.parse("bytes=1-"), :exact).answer == :served([
    Run { first_slice: 0, offset: 1, length: most - 2 },
    Run { first_slice: 1, offset: 0, length: most - 1 },
  ])
}
