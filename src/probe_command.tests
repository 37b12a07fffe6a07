// These tests run the real main, and the real C module.
import system { FakeStdout }
import ./main { call_main, small_file }
import ./old_module { OldModule }

test "probe exits with 3 if one case is unexplained, and says which"
    with Stdout, Console = FakeStdout.new() {
  OldModule.locate.answer_next(:refused)
  expect call_main("probe {small_file} --list") == 3
  expect Stdout.out.starts_with("unexplained bytes=0-0 {small_file}\nsame bytes=0-1 {small_file}\n")
}
