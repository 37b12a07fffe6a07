/* The delivery team's byte range module.
 *
 * All of its arithmetic is in uint32_t, and wraps. Don't mend that: the command keeps this module
 * as it is in order to compare with it.
 */
#ifndef RANGE_H
#define RANGE_H

#include <stddef.h>
#include <stdint.h>

enum range_status { RANGE_OK, RANGE_MALFORMED, RANGE_REFUSED };

/* A number in a header. Its digit_count is 0 if it was left out. */
struct range_number {
  const char *digits;
  size_t digit_count;
  uint32_t value;
};

/* The numbers on each side of the dash in "FIRST-LAST", "FIRST-" or "-COUNT". */
struct range_spec {
  struct range_number left, right;
};

/* Returns the most specs that range_parse may find in a header. */
size_t range_max_specs(const char *header);

/* Parses a header such as "bytes=0-99, 500-, -20". If it's malformed, *error_at is the offset of
 * the first byte that doesn't fit, or 0 if the unit is wrong. */
enum range_status range_parse(const char *header, struct range_spec *specs, size_t *spec_count,
                              size_t *error_at);

/* Read `length` bytes at `offset` from each of `slice_count` slices in a row. */
struct range_run {
  uint32_t first_slice, slice_count, offset, length;
};

/* The end of one slice, some whole slices, and the start of another. */
#define RANGE_MAX_RUNS_PER_SPEC 3

/* Locates the bytes of each spec. Its policy is that:
 * - One spec that's empty, or that isn't wholly inside the file, gets the request refused.
 * - "FIRST-" and "-COUNT" read to the end of the final slice, as if that were full.
 * - Specs are served one by one in the order given, even if they overlap.
 */
enum range_status range_locate(const struct range_spec *specs, size_t spec_count,
                               uint32_t file_size, uint32_t slice_size, struct range_run *runs,
                               size_t *run_count);

#endif
