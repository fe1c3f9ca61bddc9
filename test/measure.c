// Runs a printed routine on every reading, and compares it with a reference curve that's worked out
// here in long double.
// Usage: measure FRACTION_BITS TOLERANCE REPORTED_ERROR REPORTED_READING TRIM
#include <math.h>
#include <stdint.h>
#include <stdio.h>
#include <stdlib.h>

// compiled.sh passes each narrowed value through this. The sanitizer covers the other overflows.
int64_t fits(int bits, int64_t value) {
  int64_t limit = INT64_C(1) << (bits - 1);
  if (value < -limit || value >= limit) {
    fprintf(stderr, "%lld doesn't fit in %d bits\n", (long long)value, bits);
    exit(1);
  }
  return value;
}

#include "routine.c"

static const long double planck = 14387.77L / 2.3L;

static long double signal_at(long double celsius) {
  return 1 / (expl(planck / (celsius + 273.15L)) - 1);
}

int main(int argc, char **argv) {
  if (argc != 6) return 2;
  long double unit = ldexpl(1, -atoi(argv[1]));
  long double tolerance = strtold(argv[2], NULL), reported = strtold(argv[3], NULL);
  int32_t reported_reading = atoi(argv[4]);
  long double trim = strtold(argv[5], NULL);

  long double low = signal_at(700), high = signal_at(1600), worst = 0, at_reported = 0;
  for (int32_t reading = 0; reading < 1 << 20; reading++) {
    long double signal = low + (high - low) * reading / ((1 << 20) - 1);
    long double celsius = planck / logl(1 + 1 / signal) - 273.15L + trim;
    long double error = fabsl(temperature(reading) * unit - celsius);
    if (error > worst) worst = error;
    if (reading == reported_reading) at_reported = error;
  }

  // The report is rounded up to six places, and its curve is only as exact as a double.
  long double slack = 1e-11L;
  printf("tolerance %Lg: reported %.6Lf, measured %.9Lf\n", tolerance, reported, worst);
  return !(reported <= tolerance && worst <= reported + slack && worst > reported - 1e-6L - slack &&
           at_reported >= worst - slack);
}
