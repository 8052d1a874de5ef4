// The farmhouse's pool, which is 8 m by 4 m. Put your own numbers here.
#ifndef FARMHOUSE_H
#define FARMHOUSE_H

#include "pool.h"

enum { MINUTE = 60, HOUR = 60 * MINUTE, DAY = 24 * HOUR };

static const pool_Design farmhouse = {
  // The surface and these heights take whole numbers. With a fraction, season.c won't build.
  .basin = {.surface_m2 = 32, .rim_mm = 1500, .skimmer_mm = 1320, .wall_intake_mm = 1000, .refill_mm = 1350},
  .pump = {.shutoff_kpa = 160, .shutoff_watts = 500, .max_flow_m3h = 20, .max_flow_watts = 900, .fixed_watts = 40},
  .pipes_kpa = 60,
  .filter = {.clean_kpa = 30, .full_kpa = 100, .capacity_grams = 200, .trapped_share = 0.8, .rinse_liters = 400,
             .rinse_flow_m3h = 8},
  .panels = {.area_m2 = 20, .efficiency = 0.8, .loss_watts_per_m2_kelvin = 18, .pipes_kpa = 30, .height_m = 4},
  .tap_liters_per_minute = 15,
  .tap_celsius = 18,
};

// The liters are the starting level in millimeters times the surface, and take a whole number too.
static const pool_Start first_of_may = {.liters = 1400 * 32, .celsius = 18};

#endif
