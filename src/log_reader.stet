// Splits a log into numbered lines. It holds one at a time, and doesn't look at what they say.
import io

// The bytes don't include the ending, which is an LF or a CRLF. Only a last line can lack one.
pub data Line { number: Int, bytes: List<u8>, has_ending: Bool }

pub type LogReader { input: io.Reader, line_count: Int = 0 }

// Reads standard input if there's no path.
pub fn open(log: Path?) -> LogReader { LogReader { input: io.reader_or_stdin(log) } }

// Unlike the Reader's own read_line, this says whether the line had an ending.
pub fn LogReader.read_line(edit self) -> Line? {
  // It takes one line from the log, and drops nothing but the CR of its ending.
  claim io.Reader.read_until.calls.size == 1
  claim if succeeds {
    any io.Reader.read_until(_, delimiter) returned read {
      delimiter == '\n' and match (read, result) {
        (some(bytes), some(line)) =>
          bytes == line.bytes or (line.has_ending and bytes == line.bytes + ['\r'])
        (none, none) => true
        else => false
      }
    }
  }

  start = @input.position()
  var bytes = try @input.read_until('\n')

  // read_until moves past the LF but doesn't return it, nor say whether it found one. So there was
  // one just when it has moved past more bytes than it returned.
  has_ending = @input.position() - start > bytes.size
  if has_ending and bytes.ends_with("\r") { bytes.truncate(bytes.size - 1) }

  @line_count += 1
  Line { number: @line_count, bytes, has_ending }
}
