/* The delivery team's byte range module.
 *
 * All of its arithmetic is in uint32_t, and wraps. Don't mend that: the command keeps this module
 * as it is in order to compare with it.
 */
#ifndef RANGE_H
#define RANGE_H

#include <stddef.h>
#include <stdint.h>

enum range_status { RANGE_OK, RANGE_MALFORMED };

/* A number in a header. Its digit_count is 0 if it was left out. */
struct range_number {
  const char *digits;
  size_t digit_count;
  uint32_t value;
};

/* The numbers on each side of the dash in "FIRST-LAST", "FIRST-" or "-COUNT". */
struct range_spec {
  struct range_number left, right;
};

/* Returns the most specs that range_parse may find in a header. */
size_t range_max_specs(const char *header);

/* Parses a header such as "bytes=0-99, 500-, -20". If it's malformed, *error_at is the offset of
 * the first byte that doesn't fit, or 0 if the unit is wrong. */
enum range_status range_parse(const char *header, struct range_spec *specs, size_t *spec_count,
                              size_t *error_at);

#endif
