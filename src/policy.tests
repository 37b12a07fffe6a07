import ./old_module { OldModule }
import ./planner
import ./replay
import ./samples { Sample }
import ./widen

fn changes_for(header: Str, file_size: Int = 250) -> List<Change> {
  changes(Layout { file_size, slice_size: 100 }, widen.request(OldModule.parse(header)))
}

test "each change is named by itself" {
  expect changes_for("bytes=0-9,{each("250-", "-0", "30-20")}") == [:skip]
  expect changes_for(each("bytes=0-300", "bytes=-301"), file_size: 300) == [:clip]
  expect changes_for(each("bytes=249-", "bytes=-250")) == [:short_slice]
  expect changes_for("bytes=20-29,0-9") == [:sort]
  expect changes_for(each("bytes=0-99,99-100", "bytes=0-9,10-19", "bytes=0-9,0-9")) == [:join]
}

test "a change that makes no difference isn't named" {
  expect changes_for(
    each("bytes=0-249", "bytes=0-99,100-199", "bytes=0-9,11-19", "bytes=300-,250-")
  ) == []
  expect changes_for(each("bytes=0-", "bytes=-300"), file_size: 300) == []
}

expect changes_for("bytes=-10,0-999,999-") == [:skip, :clip, :short_slice, :sort, :join]

test "some change is named just when the two policies give different pieces" (sample: Sample) {
  for request in sample.requests() {
    parsed = OldModule.parse(request.header())
    widened = widen.request(parsed)
    by_old_policy = replay.locate(request.layout, parsed, :exact).answer.normalized()
    by_new_policy = planner.plan(request.layout, widened).normalized()
    expect changes(request.layout, widened).is_empty() == (by_old_policy == by_new_policy)
  }
}
