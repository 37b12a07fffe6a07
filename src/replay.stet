// Follows legacy/range_locate.c step by step, in either kind of arithmetic. With wrapping, it
// should give the C module's answer, and it shows what wrapped. With exact arithmetic, it gives the
// answer that the old policy meant.
part proofs/replay

import ./old_module { Numeral, ParsedRange }
import ./old_policy { intends, is_inside, pieces_between, range_pieces }
import ./ranges { Range }
import ./slices { Answer, Layout, Natural, Positive, Run, pieces, run_pieces }
import ./widen { decimal }
import ./wrapping { as_read, has_large_number, is_accepted, start_of, wraps, wraps_in_range }

pub type Arithmetic = wrapping | exact

// The values that the old module keeps in 32 bits, and that may not fit there.
pub table Overflow | description: Str {
  file_size        | "the file's size wraps"
  slice_size       | "the slice size wraps"
  numeral          | "a number in the request wraps"
  range_end        | "a range's last byte plus one wraps"
  rounded_size     | "rounding the file up to whole slices wraps"
  length           | "a range's length wraps below zero"
}

// Every value that wrapped is listed, whether or not it changed the answer.
pub data Replay { answer: Answer, wrapped: List<Overflow> }

pub fn locate(layout: Layout, request: [ParsedRange], arithmetic: Arithmetic) -> Replay {
  // Exact arithmetic gives just what the old policy intends, and so does wrapping if nothing wraps.
  claim if arithmetic is :exact { result.wrapped.is_empty() }
  claim if result.wrapped.is_empty() { intends(layout, request, result.answer) }

  // Each value that wraps is named once, and no other is named.
  claim if arithmetic is :wrapping {
    every overflow: Overflow {
      result.wrapped.count_of(overflow) == Int(wraps(overflow, layout, request))
    }
  }

  var machine = Machine { arithmetic }
  answer = machine.locate(layout, request)
  Replay { answer, wrapped: machine.wrapped }
}

type Machine { arithmetic: Arithmetic, wrapped: List<Overflow> = [] }
  claim if @arithmetic is :exact { @wrapped.is_empty() }
  claim every overflow: Overflow { @wrapped.count_of(overflow) <= 1 }

fn Machine.locate(edit self, layout: Layout, parsed: [ParsedRange]) -> Answer {
  proved require @wrapped.is_empty()
  claim if @wrapped.is_empty() { intends(layout, parsed, result) }
  claim if @arithmetic is :wrapping {
    every overflow: Overflow { @wrapped.has(overflow) == wraps(overflow, layout, parsed) }
  }

  file_size = Int(@store(layout.file_size, :file_size))
  slice_size = Int(@store(layout.slice_size, :slice_size))
  request = @read(parsed)
  if slice_size == 0 { return :refused }

  spec named_at_first = @wrapped
  var runs = List<Run>()
  for at, range in request {
    // Until something wraps, it has the true numbers and follows the old policy.
    invariant if @wrapped.is_empty() {
      file_size == layout.file_size
        and slice_size == layout.slice_size
        and request == widen.request(parsed)
    }

    invariant if @wrapped.is_empty() {
      every earlier in parsed[..at] { is_inside(earlier, layout.file_size) }
    }

    invariant if @wrapped.is_empty() {
      pieces(runs) == parsed[..at].flat_map(earlier => range_pieces(earlier, layout))
    }

    // The ranges so far were accepted, and what wrapped in them has been named.
    invariant if @arithmetic is :wrapping {
      every earlier in 0..at { is_accepted(request[earlier], file_size) }
    }

    invariant if @arithmetic is :wrapping {
      every overflow: Overflow {
        @wrapped.has(overflow)
          == (named_at_first.has(overflow) or any earlier in 0..at {
            wraps_in_range(overflow, request[earlier], file_size, slice_size)
          })
      }
    }

    (start, length) = @resolve(range, file_size, slice_size) else return :refused
    runs.append(cut(start, length, slice_size))
  }

  :served(runs)
}

// The old parser reads every number before any range is checked, so a refusal hides none of them.
fn Machine.read(edit self, parsed: [ParsedRange]) -> List<Range> {
  claim if @arithmetic is :wrapping {
    result.size == parsed.size and every at in 0..parsed.size { result[at] == as_read(parsed[at]) }
  }

  claim if @arithmetic is :wrapping {
    every overflow: Overflow {
      @wrapped.has(overflow)
        == ((old @wrapped).has(overflow)
          or (overflow is :numeral and any range in parsed { has_large_number(range) }))
    }
  }

  exact = widen.request(parsed)
  if @arithmetic is :exact { return exact }

  stored = parsed.map(range => match range {
    :between(first, last) => Range.between(low_bits(first), low_bits(last))
    :onward(first) => Range.onward(low_bits(first))
    :suffix(count) => Range.suffix(low_bits(count))
  })

  if stored != exact { @wrapped.push_unique(:numeral) }
  stored
}

// This doesn't use the parser's own value, or any mistake in that would be taken for an overflow.
fn low_bits(numeral: Numeral) -> u32 {
  claim result == decimal(numeral.digits.bytes) % (1 << 32)

  var value: u32 = 0
  for digit in numeral.digits.bytes { value = value *% 10 +% u32(digit - '0') }
  value
}

// Returns a range's first byte and its length, or none if it's refused.
fn Machine.resolve(
  edit self,
  range: Range,
  file_size: Natural,
  slice_size: Positive,
) -> (i128, i128)? {
  proved require if @arithmetic is :wrapping {
    file_size < 1 << 32 and slice_size < 1 << 32 and match range {
      :between(first, last) => first < 1 << 32 and last < 1 << 32
      :onward(number) | :suffix(number) => number < 1 << 32
    }
  }

  // With wrapping, it accepts and names what wrapping.stet says.
  claim if @arithmetic is :wrapping { (result is not none) == is_accepted(range, file_size) }
  claim if @arithmetic is :wrapping {
    every overflow: Overflow {
      @wrapped.has(overflow)
        == ((old @wrapped).has(overflow) or wraps_in_range(overflow, range, file_size, slice_size))
    }
  }

  // The last bound keeps the slices' numbers within an Int.
  claim if result is some((start, length)) {
    start == start_of(range, file_size)
      and start >= 0
      and length >= 0
      and start + length <= Int.max_value() * slice_size
  }

  // If nothing has wrapped, it follows the old policy.
  claim if @wrapped.is_empty() {
    (result is not none)
      == (0 <= start_of(range, file_size) < file_size
        and if range is :between(first, last) { first <= last < file_size })
  }

  claim if @wrapped.is_empty() and result is some((start, length)) {
    if range is :between(_, last) {
      start + length == last + 1
    } else {
      start + length == ((file_size - 1) / slice_size + 1) * slice_size
    }
  }

  start: i128 = match range {
    :between(first, _) | :onward(first) => first
    :suffix(count) => i128(file_size) - count
  }

  if start < 0 or start >= file_size { return none }

  end = if range is :between(_, last) {
    @store(i128(last) + 1, :range_end)
  } else {
    @store(i128(file_size) + slice_size - 1, :rounded_size) / slice_size * slice_size
  }

  // Rounding up gives either the end of the final slice or, if it wraps, 0.
  prove if range is not :between(_, _) { end == 0 or file_size <= end < file_size + slice_size }

  if range is :between(_, last) and (start > last or end > file_size) { return none }
  (start, @store(end - start, :length))
}

fn Machine.store(edit self, exact: i128, overflow: Overflow) -> i128 {
  if @arithmetic is :exact { return exact }

  stored = exact.floor_mod(1 << 32)
  if stored != exact { @wrapped.push_unique(overflow) }
  stored
}

// Nothing that the C loop goes on to use can wrap, since its ranges end by 2^32.
fn cut(start: i128, total_length: i128, slice_size: Positive) -> List<Run> {
  proved require start >= 0 and total_length >= 0
  proved require start + total_length <= Int.max_value() * slice_size
  claim pieces(result) == pieces_between(start, start + total_length, slice_size)

  var runs = List<Run>(), position = start, remaining = total_length
  while remaining > 0 {
    // The pieces so far, and those of the bytes that remain, make up the whole.
    invariant pieces(runs) + pieces_between(position, position + remaining, slice_size)
      == pieces_between(start, start + total_length, slice_size)

    offset = position % slice_size
    length = min(slice_size - offset, remaining)
    slice_count = if length == slice_size { remaining / slice_size } else { 1 }
    runs.push(Run {
      first_slice: Int(position / slice_size),
      slice_count: Int(slice_count),
      offset: Int(offset),
      length: Int(length),
    })

    proof run_comes_first(runs[runs.size - 1], position, position + remaining, slice_size)
    position += slice_count * length
    remaining -= slice_count * length
  }

  runs
}
