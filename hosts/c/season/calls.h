// The season's calls of the library. If that refuses one of the owner's numbers, the program says which, and ends.
#ifndef SEASON_CALLS_H
#define SEASON_CALLS_H

#include <stdio.h>
#include <stdlib.h>

#include "pool.h"

static _Noreturn void refused(pool_OutOfRange why) {
  pool_Str field = pool_Field_label(why.field);
  fprintf(stderr, "season: %.*s has to be from %g to %g\n", (int)field.size, field.data, why.low, why.high);
  exit(1);
}

static pool_Pool new_pool(const pool_Design *design, const pool_Start *start) {
  pool_PoolOrOutOfRange made = pool_Pool_new(design, start);
  if (made.kind == pool_PoolOrOutOfRange_failed) refused(made.failed);
  return made.ok;
}

static void advance(pool_Pool *pool, int seconds, const pool_Weather *weather, const pool_Tariff *tariff,
                    const pool_Controls *controls, pool_Report *report) {
  pool_ReportOrOutOfRange result = pool_Pool_advance(pool, seconds, weather, tariff, controls);
  if (result.kind == pool_ReportOrOutOfRange_failed) refused(result.failed);
  *report = result.ok;
}

static const pool_Intakes skimmer_alone = {.skimmer = true};

// The flow that the pump would give now, at that speed and with the valves set that way. No time passes.
static double flow_m3h(pool_Pool *pool, pool_FilterValve valve, int speed, bool roof_open) {
  pool_Controls controls = {
    .pump_on = true, .intakes = skimmer_alone, .filter_valve = valve, .roof_open = roof_open, .speed_percent = speed,
  };
  pool_ReportOrOutOfRange result = pool_Pool_advance(pool, 0, &(pool_Weather){0}, &(pool_Tariff){0}, &controls);
  if (result.kind == pool_ReportOrOutOfRange_failed) refused(result.failed);
  return result.ok.pump.flow_m3h;
}

static double evaporation_mm_per_hour(const pool_Weather *weather, double celsius) {
  pool_F64OrOutOfRange result = pool_evaporation_mm_per_hour(weather, celsius);
  if (result.kind == pool_F64OrOutOfRange_failed) refused(result.failed);
  return result.ok;
}

#endif
