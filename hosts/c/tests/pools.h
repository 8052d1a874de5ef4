// Pools that several subjects are tested on, and what a pool can spare for a rinse. These formulas check those of
// season/, so they mustn't call them.
#ifndef TESTS_POOLS_H
#define TESTS_POOLS_H

#include "rig.h"

// Past the filter, the pump only has the pipes to push against, so no rinse is as fast as this.
static double settling_liters_per_second(void) {
  pool_Pump pump = farmhouse.pump;
  return sqrt(pump.shutoff_kpa / (pump.shutoff_kpa / pow(pump.max_flow_m3h, 2) + farmhouse.pipes_kpa / 100)) / 3.6;
}

// That's a second of rinsing, 30 of settling, a hot minute's evaporation and 4 liters to spare.
static bool is_enough_to_rinse(int64_t liters) {
  pool_Basin basin = farmhouse.basin;
  double evaporated = summer_peak_mm_per_hour * basin.surface_m2 / 60;
  return liters - basin.skimmer_mm * basin.surface_m2 >= 31 * settling_liters_per_second() + evaporated + 4;
}

static bool can_ever_rinse(void) { return is_enough_to_rinse(farmhouse.basin.rim_mm * farmhouse.basin.surface_m2); }

// A refill may stop a minute's water below the rim. Where that's too little, one rinse can't always follow another.
static bool can_rinse_after_any_refill(void) {
  return is_enough_to_rinse(farmhouse.basin.rim_mm * farmhouse.basin.surface_m2 - farmhouse.tap_liters_per_minute);
}

static bool has_room_for_tap(const pool_Report *report) {
  return farmhouse.basin.rim_mm * farmhouse.basin.surface_m2 - report->liters >= farmhouse.tap_liters_per_minute;
}

static void use_farmhouse_with(int64_t surface_m2, int64_t refill_mm) {
  use_farmhouse();
  farmhouse.basin.surface_m2 = surface_m2;
  farmhouse.basin.refill_mm = refill_mm;
  first_of_may.liters = 1400 * surface_m2;
}

// The tap can keep up with the sun, and there's enough water between the mark and the skimmer for a rinse.
static void draw_pool(int64_t mm_above_mark) {
  use_farmhouse();
  int64_t surface_m2 = draw(15, 100), rim_mm = draw(700, 2500), refill_mm = rim_mm - mm_above_mark;
  farmhouse = (pool_Design){
    .basin = {.surface_m2 = surface_m2, .rim_mm = rim_mm, .skimmer_mm = refill_mm - draw(50, 100), .refill_mm = refill_mm},
    .pump = {.shutoff_kpa = draw(120, 200), .shutoff_watts = 500, .max_flow_m3h = draw(12, 20), .max_flow_watts = 900},
    .pipes_kpa = 60,
    .filter = {.clean_kpa = 30, .full_kpa = 100, .capacity_grams = draw(100, 400), .trapped_share = 0.8,
               .rinse_liters = draw(200, 600)},
    .panels = {.area_m2 = draw(0, 40), .efficiency = 0.8, .loss_watts_per_m2_kelvin = 18, .pipes_kpa = 30, .height_m = 4},
    .tap_liters_per_minute = surface_m2 * draw(30, 100) / 100.0,
    .tap_celsius = 18,
  };
  first_of_may = (pool_Start){.liters = draw(refill_mm, rim_mm) * surface_m2, .celsius = 18};
}

// At its mark, this has from 1 to 300 liters above the skimmer, where a whole rinse takes about 500. The smallest
// can't spare a second even at the rim, and the slowest taps give less than a liter in a minute.
static void draw_tight_pool(int64_t surface_m2, int64_t mm_below_mark, int64_t mm_above_mark) {
  draw_pool(mm_above_mark);
  pool_Basin *basin = &farmhouse.basin;
  basin->surface_m2 = surface_m2;
  basin->skimmer_mm = basin->refill_mm - mm_below_mark;
  farmhouse.filter.capacity_grams = surface_m2 * draw(3, 12);
  farmhouse.tap_liters_per_minute = surface_m2 * draw(10, 100) / 100.0;
  first_of_may.liters = draw(basin->refill_mm, basin->rim_mm) * surface_m2;
  first_of_may.dust.in_filter_grams = farmhouse.filter.capacity_grams * draw(0, 3);
}

#endif
