// What all the C tests check things with.
#ifndef TESTS_CHECK_H
#define TESTS_CHECK_H

#include <math.h>
#include <stdbool.h>
#include <stdio.h>
#include <stdlib.h>

// If this is set, it says more about a failure.
static void (*describe_failure)(void);

static void expect_at(const char *file, int line, bool is_true, const char *harm) {
  if (is_true) return;
  fprintf(stderr, "%s:%d: %s\n", file, line, harm);
  if (describe_failure) describe_failure();
  exit(1);
}

#define EXPECT_OR(condition, harm) expect_at(__FILE__, __LINE__, condition, harm)
#define EXPECT(condition) EXPECT_OR(condition, "expected " #condition)

// Whether it rounds to the figure that's shown, whose last digit is worth `unit`.
static inline bool rounds_to(double actual, double shown, double unit) { return fabs(actual - shown) <= unit / 2; }

#endif
