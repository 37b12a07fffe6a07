// Reads one line of a log of requests, which is NAME FILE_SIZE SLICE_SIZE REQUEST.
import ./slices { Layout, Positive }

pub data Entry { name: Str, layout: Layout, header: Str }

// Why a line is bad.
pub table Fault | reason: LogLine {
  not_utf8      | "it isn't UTF-8"
  missing_field | "it lacks a field of NAME FILE_SIZE SLICE_SIZE REQUEST"
  file_size     | "the file size has to be digits only, from 0 to 9223372036854775807"
  slice_size    | "the slice size has to be digits only, from 1 to 9223372036854775807"
}

const blanks = ascii_set(" \t")

// This takes bytes, since a comment doesn't have to be UTF-8.
pub fn is_ignored(line: [u8]) -> Bool {
  start = line.skip(0, blanks)
  start == line.size or line[start] == '#'
}

pub fn parse(line: [u8]) -> Entry {
  text = line.utf8() else fail Fault.not_utf8
  (name, after_name) = cut_field(skip_blanks(text))
  (file_digits, after_file_size) = cut_field(after_name)
  (slice_digits, header) = cut_field(after_file_size)
  if header.is_empty() { fail Fault.missing_field }

  file_size = file_digits.parse_digits(10) else fail Fault.file_size
  number = slice_digits.parse_digits(10) else fail Fault.slice_size
  slice_size = Positive.of(number) else fail Fault.slice_size
  Entry { name, layout: Layout { file_size, slice_size }, header }
}

pub spec fn is_printable(text: Str) -> Bool {
  every char in text.chars { 0x20 <= Int(char) <= 0x7e or Int(char) >= 0xa0 }
}

// Returns the field that the text starts with, and what follows the blanks after it.
fn cut_field(text: Str) -> (Str, Str) {
  end = text.bytes.find_in(blanks) else text.size
  (text[..end], skip_blanks(text[end..]))
}

fn skip_blanks(text: Str) -> Str { text[text.bytes.skip(0, blanks)..] }
