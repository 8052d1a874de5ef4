// The season's calls of the library. If that refuses one of the owner's numbers, the program says which, and ends.
#ifndef SEASON_CALLS_H
#define SEASON_CALLS_H

#include <stdio.h>
#include <stdlib.h>

#include "pool.h"

static _Noreturn void refused(pool_OutOfRange why) {
  pool_Str field = pool_Field_label(why.field);
  fprintf(stderr, "season: %.*s has to be from %g to %g\n", (int)field.size, field.data, why.low, why.high);
  exit(1);
}

static pool_Report advance(pool_Pool *pool, int seconds, const pool_Weather *weather, const pool_Tariff *tariff,
                           const pool_Controls *controls) {
  pool_ReportOrOutOfRange result = pool_Pool_advance(pool, seconds, weather, tariff, controls);
  if (result.kind == pool_ReportOrOutOfRange_failed) refused(result.failed);
  return result.ok;
}

// The flow that these controls would give now, with the roof valve set that way. No time passes.
static double flow_m3h(pool_Pool *pool, pool_Controls controls, bool roof_open) {
  controls.roof_open = roof_open;
  return advance(pool, 0, &(pool_Weather){0}, &(pool_Tariff){0}, &controls).pump.flow_m3h;
}

static double evaporation_mm_per_hour(const pool_Weather *weather, double celsius) {
  pool_F64OrOutOfRange result = pool_evaporation_mm_per_hour(weather, celsius);
  if (result.kind == pool_F64OrOutOfRange_failed) refused(result.failed);
  return result.ok;
}

#endif
