// Says, from the request alone, which of the old module's values wrap. It's only for claims.
import ./old_module { Numeral, ParsedRange }
import ./ranges { Range }
import ./replay { Overflow }
import ./slices { Layout }
import ./widen { decimal }

const four_gib = 1 << 32

pub spec fn wraps(overflow: Overflow, layout: Layout, request: [ParsedRange]) -> Bool {
  (file_size, slice_size) = (layout.file_size % four_gib, layout.slice_size % four_gib)
  match overflow {
    :file_size => layout.file_size >= four_gib
    :slice_size => layout.slice_size >= four_gib
    :numeral => any range in request { has_large_number(range) }

    // The old module works on no range after one that it refuses, and on none if it has no slices.
    :range_end | :rounded_size | :length => slice_size != 0 and any at in 0..request.size {
      wraps_in_range(overflow, as_read(request[at]), file_size, slice_size)
        and every earlier in 0..at { is_accepted(as_read(request[earlier]), file_size) }
    }
  }
}

pub spec fn has_large_number(range: ParsedRange) -> Bool {
  match range {
    :between(first, last) => is_large(first) or is_large(last)
    :onward(number) | :suffix(number) => is_large(number)
  }
}

spec fn is_large(numeral: Numeral) -> Bool { decimal(numeral.digits.bytes) >= four_gib }

pub spec fn as_read(range: ParsedRange) -> Range {
  match range {
    :between(first, last) => :between(low_part(first), low_part(last))
    :onward(first) => :onward(low_part(first))
    :suffix(count) => :suffix(low_part(count))
  }
}

spec fn low_part(numeral: Numeral) -> u64 { u64(decimal(numeral.digits.bytes).floor_mod(four_gib)) }

// From here on, the range and the sizes are as the old module has them, in 32 bits.
pub spec fn wraps_in_range(
  overflow: Overflow,
  range: Range,
  file_size: Int,
  slice_size: Int,
) -> Bool {
  start = start_of(range, file_size)
  end_wraps = 0 <= start < file_size and match range {
    :between(_, last) => last + 1 == four_gib
    else => file_size + slice_size - 1 >= four_gib
  }

  match overflow {
    :range_end => end_wraps and range is :between(_, _)
    :rounded_size => end_wraps and range is not :between(_, _)
    :length => end_wraps and start > 0  // An end that wraps becomes 0.
    :file_size | :slice_size | :numeral => false
  }
}

pub spec fn is_accepted(range: Range, file_size: Int) -> Bool {
  0 <= start_of(range, file_size) < file_size
    and if range is :between(first, last) { first <= last and (last + 1) % four_gib <= file_size }
}

pub spec fn start_of(range: Range, file_size: Int) -> Int {
  match range {
    :between(first, _) | :onward(first) => first
    :suffix(count) => file_size - count
  }
}
