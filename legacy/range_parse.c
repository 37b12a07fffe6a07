#include "range.h"

#include <string.h>
#include <strings.h>

static const char unit[] = "bytes=";

static void skip_blanks(const char **cursor) { *cursor += strspn(*cursor, " \t"); }

static struct range_number read_number(const char **cursor) {
  struct range_number number = {.digits = *cursor};
  for (; **cursor >= '0' && **cursor <= '9'; ++*cursor) {
    number.value = number.value * 10 + (uint32_t)(**cursor - '0');
    number.digit_count++;
  }
  return number;
}

static int read_spec(const char **cursor, struct range_spec *spec) {
  spec->left = read_number(cursor);
  if (**cursor != '-') return 0;
  ++*cursor;
  spec->right = read_number(cursor);
  return spec->left.digit_count > 0 || spec->right.digit_count > 0;
}

static int read_header(const char **cursor, struct range_spec *specs, size_t *spec_count) {
  if (strncasecmp(*cursor, unit, strlen(unit)) != 0) return 0;
  *cursor += strlen(unit);

  for (;; ++*cursor) {
    skip_blanks(cursor);
    if (!read_spec(cursor, &specs[*spec_count])) return 0;
    ++*spec_count;
    skip_blanks(cursor);
    if (**cursor != ',') return **cursor == '\0';
  }
}

size_t range_max_specs(const char *header) {
  size_t count = 1;
  for (; *header; header++) count += *header == ',';
  return count;
}

enum range_status range_parse(const char *header, struct range_spec *specs, size_t *spec_count,
                              size_t *error_at) {
  const char *cursor = header;
  *spec_count = 0;
  if (read_header(&cursor, specs, spec_count)) return RANGE_OK;
  *error_at = (size_t)(cursor - header);
  return RANGE_MALFORMED;
}
