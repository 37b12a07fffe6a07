// These tests run the real main, and the real C module, on a simulated machine.
import system { FakeStdout }
import server/scenarios { CommandResult, run_command }

fn with_tool(scene: fn()) { scenarios.run(main, autostart: false, scene) }

const small_file = "--file-size 350 --slice-size 100"

test "plan prints a line for each piece" with scenarios {
  with_tool(() => {
    expect run_command("plan bytes=-20,90-150,140-309,999- {small_file}")
      == CommandResult { stdout: "0 90 10\n1 0 100\n2 0 100\n3 0 10\n3 30 20\n" }
  })
}

test "plan crosses 4 GiB" with scenarios {
  with_tool(() => {
    expect run_command(
      "plan bytes=4294967295-4294967296 --file-size 5000000000 --slice-size 1048576"
    ) == CommandResult { stdout: "4095 1048575 1\n4096 0 1\n" }
  })
}

// The model visits every byte, so a request stays within a window. That may be far into the file.
table Window   | start: Int {
  at_the_start | 0
  at_4_gib     | 0xffff_fff0
  at_the_limit | 0x7fff_ffff_ffff_ffdf
}

type Place = Int where 0 <= it <= 32
type WindowRange = between(Place, Place) | onward(Place) | suffix(Place)
type SmallSlice = Int where 1 <= it <= 9
type SliceSize = small(SmallSlice) | seam_at(Place) | other(Positive)

// Gives each byte to the last piece if it comes next in the same slice, and otherwise to a new one.
fn lines_for(wanted: [Int], slice_size: Int) -> Text {
  var found = List<(Int, Int, Int)>()
  for byte in wanted {
    if wanted.has(byte - 1) and byte % slice_size != 0 {
      found[found.size - 1].2 += 1
    } else {
      found.push((byte / slice_size, byte % slice_size, 1))
    }
  }

  found.map(((slice, offset, length)) => "{slice} {offset} {length}\n").join("")
}

test "plan prints what a walk over the bytes finds" (
  window: Window,
  file_end: Place,
  slicing: SliceSize,
  first: WindowRange,
  rest: List<WindowRange>,
) with scenarios {
  file_size = window.start + file_end
  slice_size = match slicing {
    :small(size) => size
    :seam_at(place) => max(window.start + place, 1)
    :other(size) => size
  }

  var spellings = List<Text>(), marked = Set<Int>()
  for range in [first] + rest {
    (spelling, low, high) = match range {
      :between(from, to) => ("{window.start + from}-{window.start + to}", from, to + 1)
      :onward(from) => ("{window.start + from}-", from, file_end)
      :suffix(count) => ("-{count}", file_end - count, file_end)
    }

    spellings.push(spelling)
    for place in low..high { marked.add(window.start + place) }
  }

  wanted = marked.keys().filter(byte => 0 <= byte < file_size).sorted()
  with_tool(() => {
    printed = run_command(
      "plan bytes={spellings.join(",")} --file-size {file_size} --slice-size {slice_size}"
    )
    expect printed.stdout == lines_for(wanted, slice_size)
    expect printed.exit_code == if wanted.is_empty() { 1 } else { 0 }
  })
}

test "plan refuses a request when none of its bytes exist" with scenarios {
  with_tool(() => {
    expect run_command("plan bytes=350-,-0,9-3,4294967296- {small_file}") == CommandResult {
      exit_code: 1,
      stderr: "byteranges: out of range: none of the requested bytes exist\n",
    }
  })
}

test "a malformed request isn't called out of range" with scenarios {
  with_tool(() => {
    expect run_command("{each("plan", "compare")} bytes=0-x {small_file}") == CommandResult {
      exit_code: 2,
      stderr: "byteranges: the request is malformed at offset 8. Write it as in bytes=0-99,500-,-20\n",
    }
  })
}

test "impossible sizes are rejected" with scenarios {
  with_tool(() => {
    expect run_command("plan bytes=0- --file-size -1 --slice-size 1").exit_code == 2
    expect run_command("plan bytes=0- --file-size 1 --slice-size 0").exit_code == 2
    expect run_command("plan bytes=0- --file-size 9223372036854775808 --slice-size 1").exit_code
      == 2
  })
}

test "compare shows the causes and each answer" with scenarios {
  expected = """
    both: they differ by overflow and by policy
      overflow: a range's last byte plus one wraps
      overflow: a range's length wraps below zero
      policy: a range that's partly outside the file is clipped
    old module:
      slices 3-42949671: offset 0, length 100
      slice 42949672: offset 0, length 96
    old policy, without overflow: refused
    new planner:
      slice 3: offset 0, length 50

    """
  with_tool(() => {
    expect run_command("compare bytes=300-4294967295 {small_file}")
      == CommandResult { stdout: expected }
  })
}

test "compare exits with 3 for an answer that it can't explain"
    with Stdout, Console = FakeStdout.new() {
  OldModule.locate.answer_next(:served([]))
  expect perform(:compare("bytes=0-9", Sizes { file_size: 350, slice_size: 100 })) == 3
  expect Stdout.out == """
    unexplained: no known overflow or change of policy accounts for the answers
    old module: accepted, but with no pieces
    old module, as replayed:
      slice 0: offset 0, length 10
    new planner:
      slice 0: offset 0, length 10

    """
}

test "probe exits with 3 if one case is unexplained, and says which"
    with Stdout, Console = FakeStdout.new() {
  OldModule.locate.answer_next(:refused)
  expect perform(:probe(Probe { file_size: 350, slice_size: 100, list: true })) == 3
  expect Stdout.out.starts_with("unexplained bytes=0-0 {small_file}\nsame bytes=0-1 {small_file}\n")
}
