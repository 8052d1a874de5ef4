// One rinse, from its first second to the end of its settling run, and the water that it has to leave.
//
// A rinse stirs up the filter's sand, and the first water through it would cloud the pool. So each is followed by a
// run to waste that settles it.
#ifndef SEASON_RINSE_H
#define SEASON_RINSE_H

#include <math.h>

#include "../farmhouse.h"
#include "../summer.h"
#include "calls.h"
#include "timer.h"

// ---- The reserve ----

// A rinse allows for water this warm to evaporate in the season's worst weather, for this long.
enum { PEAK_CELSIUS = 30, PEAK_HOURS = 12 };

// The fastest evaporation in any minute of the season, rounded up to a tenth, and at least 1.
static double find_peak_mm_per_hour(void) {
  double peak = 1;
  for (int day = 0; day < SEASON_DAYS; day++) {
    for (int minute = 0; minute < DAY / MINUTE; minute++) {
      pool_Weather weather = weather_at(day, minute / 60.0);
      peak = fmax(peak, evaporation_mm_per_hour(&weather, PEAK_CELSIUS));
    }
  }

  return ceil(peak * 10) / 10;
}

// What has to be left above the skimmer for the evaporation of this second and of the minute until the tap can open,
// and for a hot day if the tap can fall behind.
static double reserve_liters_for(double peak_mm_per_hour) {
  double evaporation_per_hour = peak_mm_per_hour * farmhouse.basin.surface_m2;
  double shortfall_per_hour = fmax(evaporation_per_hour - farmhouse.tap_liters_per_minute * 60, 0);
  double rounding = 3;  // Waste, evaporation and tap water are in whole liters, so each can be one out.
  return evaporation_per_hour * (1 + MINUTE) / HOUR + shortfall_per_hour * PEAK_HOURS + rounding;
}

// ---- The rinse ----

enum { RINSE_SECONDS = 3 * MINUTE, SETTLE_SECONDS = 30 };

// Both are 0 between rinses.
typedef struct {
  int rinse_seconds_left;
  int settle_seconds_left;  // These are owed from a rinse's first second, and run once it's over.
} Rinse;

// Whether the reserve would be left after that many more seconds of rinsing, and then a whole settling run.
static bool can_rinse_for(int seconds, double reserve_liters, pool_Pool *pool, const pool_Report *last) {
  double rinsing_m3h = flow_m3h(pool, pool_FilterValve_rinse, FULL_SPEED, false);
  double settling_m3h = flow_m3h(pool, pool_FilterValve_waste, FULL_SPEED, false);
  double to_waste = (rinsing_m3h * seconds + settling_m3h * SETTLE_SECONDS) * 1000 / HOUR;
  int64_t above_skimmer = last->liters - farmhouse.basin.skimmer_mm * farmhouse.basin.surface_m2;
  return above_skimmer - to_waste >= reserve_liters;
}

static Rinse new_rinse(void) { return (Rinse){.rinse_seconds_left = RINSE_SECONDS}; }

static bool is_under_way(const Rinse *rinse) { return rinse->rinse_seconds_left > 0 || rinse->settle_seconds_left > 0; }

// Ends the rinsing if the pool can't spare another second of it, and returns whether it did.
static bool cut_short_if_low(Rinse *rinse, double reserve_liters, pool_Pool *pool, const pool_Report *last) {
  if (rinse->rinse_seconds_left == 0 || can_rinse_for(1, reserve_liters, pool, last)) return false;
  rinse->rinse_seconds_left = 0;
  return true;
}

// Moves a rinse that's under way on by a second, and returns the valve's position for that second.
static pool_FilterValve next_second(Rinse *rinse) {
  if (rinse->rinse_seconds_left > 0) {
    rinse->rinse_seconds_left--;
    rinse->settle_seconds_left = SETTLE_SECONDS;
    return pool_FilterValve_rinse;
  }

  rinse->settle_seconds_left--;
  return pool_FilterValve_waste;
}

#endif
