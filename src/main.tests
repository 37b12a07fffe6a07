// Tests of the command line, and the ways to run the real main. Each command's own tests are beside
// it, as in plan_command.tests.
import system { FakeEnv }
import server/scenarios { CommandResult, run_command }

// Inside the scene, run_command runs main and the real C module on a simulated machine.
pub fn with_tool(scene: fn()) { scenarios.run(main, autostart: false, scene) }

// Runs main among the test's own providers, so that the test can answer for the C module.
pub fn call_main(command: Str) -> u8 {
  with Env = FakeEnv { arguments: command.words().map(word => "{word}") } { main() }
}

pub const small_file = "--file-size 350 --slice-size 100"

// Requests, sizes and options

test "a request may come after --" with scenarios {
  with_tool(() => {
    expect run_command("plan {small_file} -- bytes=-20") == CommandResult { stdout: "3 30 20\n" }
  })
}

test "a malformed request isn't called out of range" with scenarios {
  with_tool(() => {
    expect run_command("{each("plan", "compare")} bytes=0-x {small_file}") == CommandResult {
      exit_code: 2,
      stderr: "byteranges: the request is malformed at offset 8. Write it as in bytes=0-99,500-,-20\n",
    }
  })
}

test "impossible sizes are rejected" with scenarios {
  with_tool(() => {
    expect run_command("plan bytes=0- --file-size -1 --slice-size 1").exit_code == 2
    expect run_command("plan bytes=0- --file-size 1 --slice-size 0").exit_code == 2
    expect run_command("plan bytes=0- --file-size 9223372036854775808 --slice-size 1").exit_code
      == 2
  })
}

test "only plan has --request-order, and it takes no value" with scenarios {
  other = each("compare bytes=-20,0-149 {small_file}", "probe", "audit -")
  with_tool(() => {
    expect run_command("plan --help").stdout.contains("--request-order")
    expect run_command("plan bytes=0- {small_file} --request-order=true").exit_code == 2

    rejected = run_command("{other} --request-order")
    expect rejected.exit_code == 2 and rejected.stdout == ""
    expect rejected.stderr.contains("unknown option --request-order")
  })
}

// Help

test "each command's help explains every option" with scenarios {
  expected = """
    usage: byteranges plan [options] REQUEST
    print each piece as SLICE OFFSET LENGTH
      --file-size N    the bytes in the file (required)
      --slice-size N   the bytes in a full slice (required)
      --request-order  go through the ranges as they're written, not in the file's order
      -h, --help
    usage: byteranges compare [options] REQUEST
    explain how the old C module's answer differs
      --file-size N   the bytes in the file (required)
      --slice-size N  the bytes in a full slice (required)
      -h, --help
    usage: byteranges probe [options]
    compare at every size boundary, and sum up
      --file-size N   try only this file size
      --slice-size N  try only this slice size
      --list          print each case with its verdict, in place of the summary
      -h, --help
    usage: byteranges audit [options] LOG
    sum up the old module's harm in a log, or - for standard input
      --list  print each line's verdict and harm, in place of the report
      -h, --help

    """
  with_tool(() => {
    commands = ["plan", "compare", "probe", "audit"]
    expect commands.map(command => run_command("{command} --help").stdout).join("") == expected
  })
}

test "a request that asks for help doesn't pass for a plan or a comparison" with scenarios {
  with_tool(() => {
    expect run_command("{each("plan", "compare")} {each("--help", "-h", "-hh")} {small_file}")
      == CommandResult {
        exit_code: 2,
        stderr: "byteranges: to get help, put only --help after the command\n",
      }
  })
}

test "a request with no range gets only a message, whatever option it looks like" with scenarios {
  name = each("", "h", "help", "version", "completions", "request-order", "file-size")
  request = "{each("-", "--")}{name}{each("", "h", "=1")}"
  arguments = each("{request} {small_file}", "{small_file} {request}", "{small_file} -- {request}")
  with_tool(() => {
    ran = run_command("{each("plan", "compare")} {arguments}")
    expect ran.stdout == ""
    expect ran.exit_code == 2 and ran.stderr != ""
  })
}

test "plan and compare refuse help as soon as a second word follows them" with scenarios {
  words = each("--help bytes=0-9", "bytes=0-9 -h", "--file-size=350 --help", "-h -h", "-h --")
  with_tool(() => {
    ran = run_command("{each("plan", "compare")} {words}")
    expect ran.stdout == ""
    expect ran.exit_code == 2 and ran.stderr != ""
  })
}

test "every other way to ask for help gets it" with scenarios {
  (arguments, usage) = each(
    ("plan --help", "plan"),
    ("plan -hh", "plan"),
    ("compare -h", "compare"),
    ("help plan", "plan"),
    ("help compare {small_file}", "compare"),
    ("probe {small_file} --help", "probe"),
    ("audit day.log --list -h", "audit"),
    ("--help", "COMMAND"),
    ("--help plan {small_file}", "COMMAND"),
  )

  with_tool(() => {
    ran = run_command(arguments)
    expect ran.stdout.starts_with("usage: byteranges {usage}")
    expect ran.exit_code == 0 and ran.stderr == ""
  })
}
