// The C side of old_module.stet. It only converts between Stet's types and those of legacy/.
// files: legacy
// cc: -Ilegacy legacy/range_parse.c
#include <string.h>

#include "range.h"
#include "stet.h"

static Numeral to_numeral(struct range_number number) {
  return (Numeral){.digits = {number.digits, number.digit_count}, .wrapped = number.value};
}

static ParsedRange to_parsed_range(struct range_spec spec) {
  Numeral left = to_numeral(spec.left), right = to_numeral(spec.right);
  if (spec.left.digit_count == 0) {
    return (ParsedRange){.kind = ParsedRange_suffix, .suffix = right};
  }
  if (spec.right.digit_count == 0) {
    return (ParsedRange){.kind = ParsedRange_onward, .onward = left};
  }
  return (ParsedRange){.kind = ParsedRange_between, .between = {left, right}};
}

static StetOutcome old_module_parse(Text header, StetOutcome ok(ParsedRangeList result)) {
  struct range_spec *specs = stet_allocate(range_max_specs(header.data) * sizeof *specs);
  size_t spec_count, error_at;
  if (range_parse(header.data, specs, &spec_count, &error_at) != RANGE_OK) {
    return fail_with_Malformed((Malformed){.offset = error_at});
  }

  // The parser takes a zero byte for the end, and would ignore any ranges after it.
  size_t parsed_size = strlen(header.data);
  if (parsed_size != header.size) return fail_with_Malformed((Malformed){.offset = parsed_size});

  ParsedRangeList result = {0};
  for (size_t i = 0; i < spec_count; i++) stet_push(&result, to_parsed_range(specs[i]));
  return ok(result);
}
