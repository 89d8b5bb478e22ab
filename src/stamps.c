// The C side of stamps.stet.
// cc: -D_GNU_SOURCE
#include <string.h>
#include <time.h>
#include "stet.h"

// struct tm counts years from 1900.
enum { first_year = 0 - 1900, last_year = 9999 - 1900 };

static bool is_same_time(const struct tm *a, const struct tm *b) {
  return a->tm_year == b->tm_year && a->tm_mon == b->tm_mon && a->tm_mday == b->tm_mday &&
         a->tm_hour == b->tm_hour && a->tm_min == b->tm_min && a->tm_sec == b->tm_sec;
}

static IntOrNone stamps_parse(Text text, Text format) {
  const IntOrNone rejected = {.is_some = false};
  if (strlen(text.data) != text.size || strlen(format.data) != format.size) return rejected;

  // Every field but the seconds starts out impossible, so a format that leaves one out is rejected.
  struct tm written = {.tm_year = first_year - 1, .tm_mon = -1, .tm_hour = -1, .tm_min = -1};
  const char *rest = strptime(text.data, format.data, &written);
  if (rest == NULL || *rest != '\0') return rejected;
  if (written.tm_year < first_year || written.tm_year > last_year) return rejected;

  // strptime accepts 30 February and a 61st second, and timegm moves them to a time that exists.
  struct tm normalized = written;
  time_t seconds = timegm(&normalized);
  if (!is_same_time(&written, &normalized)) return rejected;

  return (IntOrNone){.is_some = true, .value = seconds};
}
