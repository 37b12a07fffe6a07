// These tests run the real main, and the real C module, on a simulated machine.
import system { FakeStdout }
import server/scenarios { CommandResult, run_command }
import ./main { call_main, small_file, with_tool }
import ./old_module { OldModule }

test "probe counts each verdict and cause, with an example" with scenarios {
  expected = """
    Verdicts on 1,101 cases
          536  same: the answers agree
                 as in bytes=0-0 --file-size 350 --slice-size 100
          316  policy: they differ only by deliberate changes of policy
                 as in bytes=0-350 --file-size 350 --slice-size 100
          132  overflow: they differ only because the old module overflows
                 as in bytes=4294967296-0 --file-size 350 --slice-size 100
          105  both: they differ by overflow and by policy
                 as in bytes=0-4294967295 --file-size 350 --slice-size 100
           12  masked: they agree by luck, as an overflow hides a change of policy
                 as in bytes=0-4294967645 --file-size 350 --slice-size 100
            0  unexplained: no known overflow or change of policy accounts for the answers

    Causes, of which a case may have several
            0  overflow: the file's size wraps
            0  overflow: the slice size wraps
          237  overflow: a number in the request wraps
                 as in bytes=4294967296-0 --file-size 350 --slice-size 100
           69  overflow: a range's last byte plus one wraps
                 as in bytes=0-4294967295 --file-size 350 --slice-size 100
            0  overflow: rounding the file up to whole slices wraps
           45  overflow: a range's length wraps below zero
                 as in bytes=1-4294967295 --file-size 350 --slice-size 100
          107  policy: a range with no bytes in the file is skipped
                 as in bytes=0-0,-0 --file-size 350 --slice-size 100
          338  policy: a range that's partly outside the file is clipped
                 as in bytes=0-350 --file-size 350 --slice-size 100
           68  policy: a short final slice is read only to the file's end
                 as in bytes=0- --file-size 350 --slice-size 100
           33  policy: ranges are served in the file's order
                 as in bytes=2-2,0-0 --file-size 350 --slice-size 100
           59  policy: ranges that overlap or touch are joined
                 as in bytes=0-0,0-0 --file-size 350 --slice-size 100

    """
  with_tool(() => {
    expect run_command("probe {small_file}") == CommandResult { stdout: expected }
  })
}

test "probe exits with 3 if one case is unexplained, and says which"
    with Stdout, Console = FakeStdout.new() {
  OldModule.locate.answer_next(:refused)
  expect call_main("probe {small_file} --list") == 3
  expect Stdout.out.starts_with("unexplained bytes=0-0 {small_file}\nsame bytes=0-1 {small_file}\n")
}
