import system { FakeDisk }

with Fs, Disk, FileInfo, FileControl = FakeDisk.new()

fn lines_of(log: Str) -> List<Line> {
  io.save("log", log)
  var reader = open("log"), lines = List<Line>()
  while reader.read_line() is some(line) { lines.push(line) }
  lines
}

fn line(number: Int, text: Str, has_ending: Bool = true) -> Line {
  Line { number, bytes: copy text.bytes, has_ending }
}

test "lines are numbered from 1, and lose their LF or CRLF" {
  expect lines_of("") == []
  expect lines_of("a\n\r\nb\r\r\n") == [line(1, "a"), line(2, ""), line(3, "b\r")]
}

test "a last line may have no ending, and a CR alone isn't one" {
  last = each("b", "b\r", "\r")
  expect lines_of("a\n{last}") == [line(1, "a"), line(2, last, has_ending: false)]
}
