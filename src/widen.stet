// Turns what the old parser found into ranges for the planner. The parser's own values have
// wrapped, so each number is read again from its digits.
import ./old_module { Numeral, ParsedRange }
import ./ranges { Range, asks_for, is_wanted }
import ./slices { Natural }

pub fn request(parsed: [ParsedRange]) -> List<Range> {
  claim never panics

  // Even a number too large for 64 bits asks for just the bytes that its digits say.
  claim every file_size: Natural, byte: Int {
    is_wanted(result, file_size, byte)
      == (0 <= byte < file_size and any range in parsed { spells(range, file_size, byte) })
  }

  // Each range keeps its place.
  claim result.size == parsed.size
  claim every at in 0..parsed.size {
    every file_size: Natural, byte: Natural {
      if byte < file_size {
        asks_for(result[at], file_size, byte) == spells(parsed[at], file_size, byte)
      }
    }
  }

  parsed.map(range => match range {
    :between(first, last) => Range.between(number(first), number(last))
    :onward(first) => Range.onward(number(first))
    :suffix(count) => Range.suffix(number(count))
  })
}

// Stops at the largest u64. That's beyond every file, so any larger number means the same.
pub fn number(numeral: Numeral) -> u64 {
  claim result == min(decimal(numeral.digits.bytes), u64.max_value())

  var value: u64 = 0
  for digit in numeral.digits.bytes {
    value = u64(min(i128(value) * 10 + (digit - '0'), u64.max_value()))
  }

  value
}

pub spec fn decimal(digits: [u8]) -> Int {
  last = digits.last() else return 0
  decimal(digits[..digits.size - 1]) * 10 + (last - '0')
}

spec fn spells(range: ParsedRange, file_size: Int, byte: Int) -> Bool {
  match range {
    :between(first, last) => decimal(first.digits.bytes) <= byte <= decimal(last.digits.bytes)
    :onward(first) => decimal(first.digits.bytes) <= byte
    :suffix(count) => file_size - decimal(count.digits.bytes) <= byte
  }
}
