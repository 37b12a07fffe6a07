// These tests run the real main, and the real C module, on a simulated machine.
import system { FakeStdout }
import server/scenarios { CommandResult, run_command }
import ./main { call_main, small_file, with_tool }
import ./old_module { OldModule }

test "compare shows the causes and each answer" with scenarios {
  expected = """
    both: they differ by overflow and by policy
      overflow: a range's last byte plus one wraps
      overflow: a range's length wraps below zero
      policy: a range that's partly outside the file is clipped
    old module:
      slices 3-42949671: offset 0, length 100
      slice 42949672: offset 0, length 96
    old policy, without overflow: refused
    new planner:
      slice 3: offset 0, length 50

    """
  with_tool(() => {
    expect run_command("compare bytes=300-4294967295 {small_file}")
      == CommandResult { stdout: expected }
  })
}

test "compare shows an agreement that's only luck" with scenarios {
  expected = """
    masked: they agree by luck, as an overflow hides a change of policy
      overflow: a number in the request wraps
      policy: a range that's partly outside the file is clipped
    old module:
      slices 0-1: offset 0, length 100
      slice 2: offset 0, length 50
    old policy, without overflow: refused
    new planner:
      slices 0-1: offset 0, length 100
      slice 2: offset 0, length 50

    """
  with_tool(() => {
    expect run_command("compare bytes=0-4294967545 --file-size 250 --slice-size 100")
      == CommandResult { stdout: expected }
  })
}

test "compare tells an answer with no pieces from a refusal" with scenarios {
  expected = """
    overflow: they differ only because the old module overflows
      overflow: rounding the file up to whole slices wraps
    old module: accepted, but with no pieces
    new planner:
      slices 0-65536: offset 0, length 65535

    """
  with_tool(() => {
    expect run_command("compare bytes=0- --file-size 4294967295 --slice-size 65535")
      == CommandResult { stdout: expected }
  })
}

test "compare names every change of policy that applies" with scenarios {
  expected = """
    policy: they differ only by deliberate changes of policy
      policy: a range with no bytes in the file is skipped
      policy: a range that's partly outside the file is clipped
      policy: a short final slice is read only to the file's end
      policy: ranges are served in the file's order
      policy: ranges that overlap or touch are joined
    old module: refused
    new planner:
      slices 0-1: offset 0, length 100
      slice 2: offset 0, length 50

    """
  with_tool(() => {
    expect run_command("compare bytes=-10,0-999,999- --file-size 250 --slice-size 100")
      == CommandResult { stdout: expected }
  })
}

test "compare exits with 3 for an answer that it can't explain"
    with Stdout, Console = FakeStdout.new() {
  OldModule.locate.answer_next(:served([]))
  expect call_main("compare bytes=0-9 {small_file}") == 3
  expect Stdout.out == """
    unexplained: no known overflow or change of policy accounts for the answers
    old module: accepted, but with no pieces
    old module, as replayed:
      slice 0: offset 0, length 10
    new planner:
      slice 0: offset 0, length 10

    """
}
