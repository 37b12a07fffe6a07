import ./comparison
import ./slices { Layout }

test "a summary gives each verdict and each cause its own count and example" {
  layout = Layout { file_size: 250, slice_size: 100 }
  var totals = Summary.new()
  for header in ["bytes=0-9", "bytes=0-250,0-9", "bytes=0-251", "bytes=1-4294967295"] {
    totals.add(Case { layout, header }, comparison.compare(layout, header))
  }

  expect of_summary(totals).join("\n") == """
    Verdicts on 4 cases
            1  same: the answers agree
                 as in bytes=0-9 --file-size 250 --slice-size 100
            2  policy: they differ only by deliberate changes of policy
                 as in bytes=0-251 --file-size 250 --slice-size 100
            0  overflow: they differ only because the old module overflows
            1  both: they differ by overflow and by policy
                 as in bytes=1-4294967295 --file-size 250 --slice-size 100
            0  masked: they agree by luck, as an overflow hides a change of policy
            0  unexplained: no known overflow or change of policy accounts for the answers

    Causes, of which a case may have several
            0  overflow: the file's size wraps
            0  overflow: the slice size wraps
            0  overflow: a number in the request wraps
            1  overflow: a range's last byte plus one wraps
                 as in bytes=1-4294967295 --file-size 250 --slice-size 100
            0  overflow: rounding the file up to whole slices wraps
            1  overflow: a range's length wraps below zero
                 as in bytes=1-4294967295 --file-size 250 --slice-size 100
            0  policy: a range with no bytes in the file is skipped
            3  policy: a range that's partly outside the file is clipped
                 as in bytes=0-251 --file-size 250 --slice-size 100
            0  policy: a short final slice is read only to the file's end
            0  policy: ranges are served in the file's order
            1  policy: ranges that overlap or touch are joined
                 as in bytes=0-250,0-9 --file-size 250 --slice-size 100
    """
}

test "the old policy's pieces are shown if they differ from both answers, as in README.md" {
  layout = Layout { file_size: 5_000_000_000, slice_size: 1 << 20 }
  expect of_comparison(comparison.compare(layout, "bytes=-100")).join("\n") == """
    both: they differ by overflow and by policy
      overflow: the file's size wraps
      policy: a short final slice is read only to the file's end
    old module:
      slice 672: offset 389532, length 659044
    old policy, without overflow:
      slice 4768: offset 389532, length 659044
    new planner:
      slice 4768: offset 389532, length 100
    """
}
