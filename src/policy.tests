import ./model
import ./old_module { OldModule }
import ./planner
import ./replay
import ./samples { PlainRange, Request, Sample, Within }
import ./widen

fn changes_for(header: Str, file_size: Int = 250) -> List<Change> {
  changes(Layout { file_size, slice_size: 100 }, widen.request(OldModule.parse(header)))
}

test "each change is named by itself" {
  expect changes_for("bytes=0-9,{each("250-", "-0", "30-20")}") == [:skip]
  expect changes_for(each("bytes=0-300", "bytes=-301"), file_size: 300) == [:clip]
  expect changes_for(each("bytes=249-", "bytes=-250")) == [:short_slice]
  expect changes_for("bytes=20-29,0-9") == [:sort]
  expect changes_for(each("bytes=0-99,99-100", "bytes=0-9,10-19", "bytes=0-9,0-9")) == [:join]
}

test "a change that makes no difference isn't named" {
  expect changes_for(
    each("bytes=0-249", "bytes=0-99,100-199", "bytes=0-9,11-19", "bytes=300-,250-")
  ) == []
  expect changes_for(each("bytes=0-", "bytes=-300"), file_size: 300) == []
}

expect changes_for("bytes=-10,0-999,999-") == [:skip, :clip, :short_slice, :sort, :join]

test "some change is named just when the two policies give different pieces" (sample: Sample) {
  for request in sample.requests() {
    parsed = OldModule.parse(request.header())
    widened = widen.request(parsed)
    by_old_policy = replay.locate(request.layout, parsed, :exact).answer.normalized()
    by_new_policy = planner.plan(request.layout, widened).normalized()
    expect changes(request.layout, widened).is_empty() == (by_old_policy == by_new_policy)
  }
}

fn expect_the_models_changes(request: Request) {
  named = changes(request.layout, widen.request(OldModule.parse(request.header())))
  expect (request, named) == (request, model.changes(request))
}

test "just the changes that alter something are named" (sample: Sample) {
  for request in sample.requests() { expect_the_models_changes(request) }
}

// With so few bytes, ranges often tie, nest, touch and meet at a seam.
test "the changes match the model's in a crowded little file" (
  file_size: Within<0, 7>,
  slice_size: Within<1, 4>,
  stretches: [(Within<0, 7>, Within<0, 7>); 3],
) {
  ranges = stretches.map(((first, extra)) => PlainRange.between(first, first + extra / 2))
  expect_the_models_changes(Request { layout: Layout { file_size, slice_size }, ranges })
}

test "the changes match the model's for every two ranges of a tiny file" {
  var all = List<PlainRange>()
  for first in 0..=4 {
    all += [:onward(first), :suffix(first)]
    for last in max(first - 1, 0)..=4 { all.push(:between(first, last)) }
  }

  layout = Layout { file_size: each(0, 3, 4), slice_size: each(1, 2, 5) }
  for one in all {
    for other in all {
      expect_the_models_changes(Request { layout, ranges: [one, other] })
    }
  }
}
