// Short ways to write the library's arguments in C.
#ifndef HELPERS_H
#define HELPERS_H
#include <stdio.h>
#include <stdlib.h>
#include <string.h>
#include "readiness.h"

#define COUNT(array) (sizeof(array) / sizeof *(array))

// Unlike assert, this runs its condition in every build.
#define EXPECT(condition) \
  ((condition) ? (void)0 : (fprintf(stderr, "%s:%d: failed: %s\n", __FILE__, __LINE__, #condition), exit(1)))

static inline readiness_Bytes bytes(const char *text) {
  return (readiness_Bytes){(const uint8_t *)text, strlen(text)};
}

#endif
