import ./comparison

test "a case counts once for its verdict and once for each cause, and the simplest is the example" {
  layout = Layout { file_size: 250, slice_size: 100 }
  var summary = Summary.new()
  for header in ["bytes=0-9", "bytes=0-250,0-9", "bytes=0-251", "bytes=0-252"] {
    summary.add(Case { layout, header }, comparison.compare(layout, header))
  }

  clipped = Tally { count: 3, example: Case { layout, header: "bytes=0-251" }, example_causes: 1 }
  expect summary.case_count == 4
  expect summary.verdicts.get(:policy) == clipped
  expect summary.causes.get(:policy(:clip)) == clipped
  expect summary.causes.get(:policy(:join))?.count == 1
  expect summary.causes.size == 2
}
