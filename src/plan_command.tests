// These tests run the real main, and the real C module, on a simulated machine.
import server/scenarios { CommandResult, run_command }
import ./main { small_file, with_tool }
import ./samples { DrawnRange, Request, Within }
import ./slices { Layout, Positive }

test "plan prints a line for each piece" with scenarios {
  with_tool(() => {
    expect run_command("plan bytes=-20,90-150,140-309,999- {small_file}")
      == CommandResult { stdout: "0 90 10\n1 0 100\n2 0 100\n3 0 10\n3 30 20\n" }
  })
}

test "plan crosses 4 GiB" with scenarios {
  with_tool(() => {
    expect run_command(
      "plan bytes=4294967295-4294967296 --file-size 5000000000 --slice-size 1048576"
    ) == CommandResult { stdout: "4095 1048575 1\n4096 0 1\n" }
  })
}

test "plan takes capitals, blanks and numbers beyond 64 bits" with scenarios {
  request = "BYTES=-20, 90-150,140-209,18446744073709551616-,-0"
  with_tool(() => {
    expect run_command("plan {small_file} -- '{request}'")
      == CommandResult { stdout: "0 90 10\n1 0 100\n2 0 10\n3 30 20\n" }
  })
}

test "plan refuses a request when none of its bytes exist" with scenarios {
  arguments =
    each("bytes=350-,-0,9-3,4294967296- {small_file}", "bytes=0-,-1 --file-size 0 --slice-size 100")

  with_tool(() => {
    expect run_command("plan {arguments}") == CommandResult {
      exit_code: 1,
      stderr: "byteranges: out of range: none of the requested bytes exist\n",
    }
  })
}

test "--request-order sends a video's index before its opening" with scenarios {
  with_tool(() => {
    expect run_command("plan bytes=-20,0-149 {small_file} --request-order")
      == CommandResult { stdout: "3 30 20\n0 0 100\n1 0 50\n" }
    expect run_command("plan bytes=-20,0-149 {small_file}")
      == CommandResult { stdout: "0 0 100\n1 0 50\n3 30 20\n" }
  })
}

test "--request-order doesn't join ranges that touch" with scenarios {
  with_tool(() => {
    expect run_command("plan bytes=20-29,0-9,10-19 {small_file} --request-order")
      == CommandResult { stdout: "0 20 10\n0 0 10\n0 10 10\n" }
  })
}

test "--request-order clips and skips ranges" with scenarios {
  with_tool(() => {
    expect run_command("plan bytes=999-,290-5000,9-3,-0,5-5 {small_file} --request-order")
      == CommandResult { stdout: "2 90 10\n3 0 50\n0 5 1\n" }
  })
}

test "--request-order crosses 4 GiB" with scenarios {
  sizes = "--file-size 5000000000 --slice-size 1048576"
  with_tool(() => {
    expect run_command("plan bytes=-100,4294967290-4294967301,0-0 {sizes} --request-order")
      == CommandResult { stdout: "4768 389532 100\n4095 1048570 6\n4096 0 6\n0 0 1\n" }
  })
}

test "--request-order sends a byte once, with the first range that asks for it" with scenarios {
  with_tool(() => {
    expect run_command("plan bytes=-20,90-109,0-,5-5 {small_file} --request-order")
      == CommandResult { stdout: "3 30 20\n0 90 10\n1 0 10\n0 0 90\n1 10 90\n2 0 100\n3 0 30\n" }
  })
}

test "--request-order may split a later range, or leave it no pieces" with scenarios {
  with_tool(() => {
    expect run_command("plan bytes=110-119,90-129,115-115,-10,300- {small_file} --request-order")
      == CommandResult { stdout: "1 10 10\n0 90 10\n1 0 10\n1 20 10\n3 40 10\n3 0 40\n" }
  })
}

test "--request-order has plan's usual refusals" with scenarios {
  with_tool(() => {
    expect run_command("plan bytes=400-,350-360 {small_file} --request-order") == CommandResult {
      exit_code: 1,
      stderr: "byteranges: out of range: none of the requested bytes exist\n",
    }

    expect run_command("plan bytes=20-29,,0-9 {small_file} --request-order") == CommandResult {
      exit_code: 2,
      stderr: "byteranges: the request is malformed at offset 12. Write it as in bytes=0-99,500-,-20\n",
    }
  })
}

// The model visits every byte, so a request stays within a window. That may be far into the file.
table Window   | start: Int {
  at_the_start | 0
  at_4_gib     | 0xffff_fff0
  at_the_limit | 0x7fff_ffff_ffff_ffdf
}

type WindowPlace = Within<0, 32>
type SliceSize = small(Within<1, 9>) | seam_at(WindowPlace) | other(Positive)

// Gives each byte to the last piece if it comes next in the same slice, and otherwise to a new one.
fn lines_for(wanted: [Int], slice_size: Int) -> Text {
  var found = List<(Int, Int, Int)>()
  for byte in wanted {
    if wanted.has(byte - 1) and byte % slice_size != 0 {
      found[found.size - 1].2 += 1
    } else {
      found.push((byte / slice_size, byte % slice_size, 1))
    }
  }

  found.map(((slice, offset, length)) => "{slice} {offset} {length}\n").join("")
}

test "plan prints what a walk over the bytes finds" (
  window: Window,
  file_end: WindowPlace,
  slicing: SliceSize,
  first: DrawnRange<WindowPlace>,
  rest: List<DrawnRange<WindowPlace>>,
) with scenarios {
  file_size = window.start + file_end
  slice_size = match slicing {
    :small(size) => size
    :seam_at(place) => max(window.start + place, 1)
    :other(size) => size
  }

  ranges = ([first] + rest).map(range => range.plain(place => place).moved_by(window.start))
  var marked = Set<Int>(), in_request_order = ""
  for range in ranges {
    fresh = range.bytes(file_size).filter(byte => not marked.has(byte))
    marked.extend(fresh)
    in_request_order.add(lines_for(fresh, slice_size))
  }

  wanted = marked.keys().sorted()
  header = Request { layout: Layout { file_size, slice_size }, ranges }.header()
  with_tool(() => {
    command = "plan {header} --file-size {file_size} --slice-size {slice_size}"
    printed = run_command(command)
    expect printed.stdout == lines_for(wanted, slice_size)
    expect printed.exit_code == if wanted.is_empty() { 1 } else { 0 }
    expect run_command("{command} --request-order")
      == CommandResult { ..printed, stdout: in_request_order }
  })
}
