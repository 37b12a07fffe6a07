// The C side of old_module.stet. It only converts between Stet's types and those of legacy/.
// files: legacy
// cc: -Ilegacy legacy/range_parse.c legacy/range_locate.c
#include <string.h>

#include "range.h"
#include "stet.h"

static Numeral to_numeral(struct range_number number) {
  return (Numeral){.digits = {number.digits, number.digit_count}, .wrapped = number.value};
}

static ParsedRange to_parsed_range(struct range_spec spec) {
  Numeral left = to_numeral(spec.left), right = to_numeral(spec.right);
  if (spec.left.digit_count == 0) {
    return (ParsedRange){.kind = ParsedRange_suffix, .suffix = right};
  }
  if (spec.right.digit_count == 0) {
    return (ParsedRange){.kind = ParsedRange_onward, .onward = left};
  }
  return (ParsedRange){.kind = ParsedRange_between, .between = {left, right}};
}

static StetOutcome old_module_parse(Text header, StetOutcome ok(ParsedRangeList result)) {
  struct range_spec *specs = stet_allocate(range_max_specs(header.data) * sizeof *specs);
  size_t spec_count, error_at;
  if (range_parse(header.data, specs, &spec_count, &error_at) != RANGE_OK) {
    return fail_with_Malformed((Malformed){.offset = error_at});
  }

  // The parser takes a zero byte for the end, and would ignore any ranges after it.
  size_t parsed_size = strlen(header.data);
  if (parsed_size != header.size) return fail_with_Malformed((Malformed){.offset = parsed_size});

  ParsedRangeList result = {0};
  for (size_t i = 0; i < spec_count; i++) stet_push(&result, to_parsed_range(specs[i]));
  return ok(result);
}

static struct range_number from_numeral(Numeral numeral) {
  return (struct range_number){numeral.digits.data, numeral.digits.size, numeral.wrapped};
}

static struct range_spec from_parsed_range(ParsedRange range) {
  struct range_spec spec = {0};
  switch (range.kind) {
    case ParsedRange_between:
      spec.left = from_numeral(range.between.item0);
      spec.right = from_numeral(range.between.item1);
      break;
    case ParsedRange_onward:
      spec.left = from_numeral(range.onward);
      break;
    case ParsedRange_suffix:
      spec.right = from_numeral(range.suffix);
      break;
  }
  return spec;
}

static Answer old_module_locate(Layout layout, ParsedRangeList request) {
  struct range_spec *specs = stet_allocate(request.size * sizeof *specs);
  for (size_t i = 0; i < request.size; i++) specs[i] = from_parsed_range(request.data[i]);

  // The sizes lose their high bits here, as they do for any caller of the old module.
  uint32_t file_size = (uint32_t)layout.file_size, slice_size = (uint32_t)layout.slice_size;
  struct range_run *runs = stet_allocate(request.size * RANGE_MAX_RUNS_PER_SPEC * sizeof *runs);
  size_t run_count;
  if (range_locate(specs, request.size, file_size, slice_size, runs, &run_count) != RANGE_OK) {
    return (Answer){.kind = Answer_refused};
  }

  Answer answer = {.kind = Answer_served};
  for (size_t i = 0; i < run_count; i++) {
    stet_push(&answer.served, (Run){.first_slice = runs[i].first_slice,
                                    .slice_count = runs[i].slice_count,
                                    .offset = runs[i].offset,
                                    .length = runs[i].length});
  }
  return answer;
}
