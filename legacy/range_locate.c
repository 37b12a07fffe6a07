#include "range.h"

/* Finds a spec's first byte, and the byte after its last. Returns 0 if it's refused. */
static int resolve(struct range_spec spec, uint32_t file_size, uint32_t slice_size,
                   uint32_t *start, uint32_t *end) {
  if (spec.left.digit_count == 0) {
    if (spec.right.value > file_size) return 0;
    *start = file_size - spec.right.value;
  } else {
    *start = spec.left.value;
  }
  if (*start >= file_size) return 0;

  if (spec.left.digit_count == 0 || spec.right.digit_count == 0) {
    *end = (file_size + slice_size - 1) / slice_size * slice_size;
    return 1;
  }
  *end = spec.right.value + 1;
  return *start <= spec.right.value && *end <= file_size;
}

enum range_status range_locate(const struct range_spec *specs, size_t spec_count,
                               uint32_t file_size, uint32_t slice_size, struct range_run *runs,
                               size_t *run_count) {
  *run_count = 0;
  if (slice_size == 0) return RANGE_REFUSED;

  for (size_t i = 0; i < spec_count; i++) {
    uint32_t position, end;
    if (!resolve(specs[i], file_size, slice_size, &position, &end)) return RANGE_REFUSED;

    uint32_t remaining = end - position;
    while (remaining > 0) {
      struct range_run run = {.first_slice = position / slice_size, .offset = position % slice_size};
      run.length = slice_size - run.offset;
      if (run.length > remaining) run.length = remaining;
      run.slice_count = run.length == slice_size ? remaining / slice_size : 1;
      runs[(*run_count)++] = run;
      position += run.slice_count * run.length;
      remaining -= run.slice_count * run.length;
    }
  }
  return RANGE_OK;
}
