// Reads one line of a log of requests, which is NAME FILE_SIZE SLICE_SIZE REQUEST.
part proofs/log_line

import ./slices { Layout, Positive }

const max_request_bytes = 4_194_304

pub data Entry { name: Str, layout: Layout, header: Str }

const control_reason: LogLine = "it has a control character"

// Why a line is bad. It gets the first reason that fits.
pub table Fault   | reason: LogLine {
  comment_with_cr | control_reason
  not_utf8        | "it isn't UTF-8"
  control         | control_reason
  missing_field   | "it lacks a field of NAME FILE_SIZE SLICE_SIZE REQUEST"
  file_size       | "the file size has to be digits only, from 0 to 9223372036854775807"
  slice_size      | "the slice size has to be digits only, from 1 to 9223372036854775807"
  long_request    | "the request is longer than {max_request_bytes} bytes"
}

const blanks = ascii_set(" \t")

// Returns none for a line that's ignored.
pub fn parse(line: [u8]) -> Entry? {
  claim (succeeds and result is none) == is_ignored(line)
  claim if succeeds and result is some(entry) { is_printable(entry.name) }

  match kind_of(line) {
    :ignored => none
    :comment_with_cr => fail Fault.comment_with_cr
    :fields(content) => parse_fields(content)
  }
}

pub spec fn is_ignored(line: [u8]) -> Bool { kind_of(line) is :ignored }

// A comment with a CR can't be ignored, since that may be another system's line ending, with
// requests after it.
type Kind = ignored | comment_with_cr | fields([u8])

// This works on bytes, before any check of UTF-8, since a comment needn't be UTF-8.
fn kind_of(line: [u8]) -> Kind {
  content = skip_marks(line)
  first = content.get(content.skip(0, blanks)) else return :ignored
  if first != '#' { return :fields(content) }
  if content.has('\r') { :comment_with_cr } else { :ignored }
}

fn parse_fields(content: [u8]) -> Entry {
  claim if succeeds { is_printable(result.name) }

  text = content.utf8() else fail Fault.not_utf8
  if has_control(text) { fail Fault.control }

  (name, after_name) = cut_field(skip_blanks(text))
  (file_digits, after_file_size) = cut_field(after_name)
  (slice_digits, header) = cut_field(after_file_size)
  if header.is_empty() { fail Fault.missing_field }

  file_size = file_digits.parse_digits(10) else fail Fault.file_size
  number = slice_digits.parse_digits(10) else fail Fault.slice_size
  slice_size = Positive.of(number) else fail Fault.slice_size
  if header.size > max_request_bytes { fail Fault.long_request }

  Entry { name, layout: Layout { file_size, slice_size }, header }
}

// Any line may start with byte-order marks, since logs get joined.
fn skip_marks(line: [u8]) -> [u8] {
  var rest = line
  while rest.strip_prefix("\u{feff}") is some(after) { rest = after }
  rest
}

// A tab doesn't count, since it's a blank.
fn has_control(text: Str) -> Bool {
  claim result == any code in utf8_chars(text.bytes) { is_control(code) and code != '\t' }

  for char in text.chars {
    if char is '\0'..='\u{1f}' | '\u{7f}'..='\u{9f}' and char != '\t' { return true }
  }

  false
}

pub spec fn is_printable(text: Str) -> Bool {
  every code in utf8_chars(text.bytes) { not is_control(code) }
}

spec fn is_control(code: Int) -> Bool { code <= 0x1f or 0x7f <= code <= 0x9f }

// Returns the field that the text starts with, and what follows the blanks after it.
fn cut_field(text: Str) -> (Str, Str) {
  claim every code in utf8_chars(result.0.bytes) {
    code != '\t' and utf8_chars(text.bytes).has(code)
  }

  end = text.bytes.find_in(blanks) else text.size
  proof utf8_chars_cut(text.bytes, end)
  proof tab_is_a_byte(text.bytes[..end])
  (text[..end], skip_blanks(text[end..]))
}

fn skip_blanks(text: Str) -> Str {
  claim every code in utf8_chars(result.bytes) { utf8_chars(text.bytes).has(code) }

  start = text.bytes.skip(0, blanks)
  proof utf8_chars_cut(text.bytes, start)
  text[start..]
}
