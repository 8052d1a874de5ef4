// A rinse leaves enough water for evaporation, so that the pump doesn't run dry.
#ifndef TESTS_DRY_PUMP_TESTS_H
#define TESTS_DRY_PUMP_TESTS_H

#include "rig.h"

// ---- In every season ----

static struct EvaporationSeen {
  int64_t liters_today, most_liters_in_a_day;
} evaporation_seen;

static void watch_evaporation(const Call *call) {
  struct EvaporationSeen *seen = &evaporation_seen;
  if (call->from % DAY == 0) seen->liters_today = 0;
  seen->liters_today += call->after->ledger.evaporated - call->before->ledger.evaporated;
  if (seen->liters_today > seen->most_liters_in_a_day) seen->most_liters_in_a_day = seen->liters_today;
}

static void watch_suction(const Call *call) {
  if (may_fall_behind) return;
  EXPECT_OR(call->after->pump_time.no_suction_seconds == 0, "the pump ran dry");
  EXPECT_OR(call->after->level_mm >= farmhouse.basin.skimmer_mm, "the skimmer was uncovered");
}

// ---- Seasons that try those rules hard ----

// Speeds up a slow tap until it only just replaces the worst day's evaporation.
static void run_with_slowest_tap(char *timer) {
  int64_t liters_a_day = 10 * farmhouse.basin.surface_m2;
  for (;; liters_a_day = evaporation_seen.most_liters_in_a_day) {
    farmhouse.tap_liters_per_minute = liters_a_day / (24 * 60.0);
    run_season(timer);
    if (evaporation_seen.most_liters_in_a_day <= liters_a_day) return;
  }
}

// The pool is too small to spare a whole rinse, so each takes all that it may, and the filter needs many. The first
// comes before a wind, with the water as warm as README.md allows for, or nearly.
static void test_no_rinse_leaves_the_pump_dry(void) {
  seed_draws(0x1330e);
  for (int i = 0; i < 30; i++) {
    use_farmhouse();
    may_fall_behind = true;  // The first taps that are tried are too slow.
    summer.wind_m_per_second = draw(3, 12);
    summer.wind_from_hour = draw(0, 23);
    summer.wind_hours = draw(1, 12);

    int64_t surface_m2 = draw(4, 8), rim_mm = draw(1000, 3000);
    farmhouse.basin =
      (pool_Basin){.surface_m2 = surface_m2, .rim_mm = rim_mm, .skimmer_mm = rim_mm - 120, .refill_mm = rim_mm - 50};
    farmhouse.filter.capacity_grams = draw(10, 60);
    first_of_may = (pool_Start){.liters = (rim_mm - 30) * surface_m2, .celsius = draw(27, 30),
                                .dust.in_filter_grams = farmhouse.filter.capacity_grams};

    run_with_slowest_tap("0-24");
    EXPECT_OR(latest.report.ledger.waste > 0, "the filter was never rinsed");
    EXPECT_OR(latest.report.pump_time.no_suction_seconds == 0, "the pump ran dry");
  }
}

static void test_peak_evaporation(void) {
  use_farmhouse();
  EXPECT_OR(find_peak_mm_per_hour() == 1.1, "the made-up summer's 1.093 mm an hour wasn't rounded up");
  summer = (struct Summer){.wind_m_per_second = 5, .wind_from_hour = 3 * 24, .wind_hours = 24};
  EXPECT_OR(find_peak_mm_per_hour() == 1.9, "a windy day's 1.893 mm an hour wasn't rounded up");
  summer = (struct Summer){.wind_m_per_second = 10, .wind_from_hour = 23.98, .wind_hours = 0.01};
  EXPECT_OR(find_peak_mm_per_hour() == 3.5, "3.42 mm an hour, in just the last minute of a day, wasn't allowed for");
  summer = (struct Summer){.is_muggy = true};
  EXPECT_OR(find_peak_mm_per_hour() == 1, "a muggy summer didn't get 1 mm an hour");
}

static void run_dry_pump_tests(void) {
  test_no_rinse_leaves_the_pump_dry();
  test_peak_evaporation();
}

#endif
