// Each rinse lasts as long as the water allows, is followed by its whole settling run, and is counted once.
#ifndef TESTS_RINSE_TESTS_H
#define TESTS_RINSE_TESTS_H

#include "pools.h"
#include "rig.h"

// ---- In every season ----

static struct RinsesSeen {
  // These are of the rinse that's under way, until its sand has settled. The liters include the settling run's.
  int64_t rinse_seconds, settle_seconds, liters;
  int count;
  bool awaits_refill;
} rinses_seen;

static void watch_rinsing(struct RinsesSeen *seen, const Call *call) {
  EXPECT_OR(call->controls->speed_percent == 100, "a rinse was slowed");
  EXPECT_OR(!seen->awaits_refill, "a rinse that ended early was run again with no more water");
  EXPECT_OR(seen->settle_seconds == 0, "a rinse broke into a settling run");
  EXPECT_OR(seen->rinse_seconds > 0 || call->from % MINUTE == 0, "a rinse began within a minute");
  seen->rinse_seconds += call->seconds;
  EXPECT_OR(seen->rinse_seconds <= 3 * MINUTE, "a rinse lasted over three minutes");
}

static void watch_settling(struct RinsesSeen *seen, const Call *call) {
  const pool_Controls *controls = call->controls;
  EXPECT_OR(seen->rinse_seconds > 0, "a settling run had no rinse, or lasted too long");
  EXPECT_OR(controls->speed_percent == 100 && !controls->roof_open, "a settling run was slowed, or had the roof open");
  EXPECT_OR(controls->intakes.skimmer && !controls->intakes.wall && !controls->intakes.floor_drain,
            "a settling run didn't draw through the skimmer alone");
  if (seen->settle_seconds == 0 && seen->rinse_seconds < 3 * MINUTE) {
    EXPECT_OR(may_fall_behind || !is_enough_to_rinse(call->before->liters), "a rinse ended early with water to spare");
    EXPECT_OR(controls->tap_open == has_room_for_tap(call->before), "a rinse that ended early didn't begin a refill");
    seen->awaits_refill = true;
  }

  seen->settle_seconds += call->seconds;
  EXPECT_OR(seen->settle_seconds <= 30, "a settling run lasted over 30 seconds");
  if (seen->settle_seconds == 30) seen->rinse_seconds = seen->settle_seconds = seen->liters = 0;
}

static void watch_rinses(const Call *call) {
  int64_t valve = call->controls->filter_valve, wasted = call->after->ledger.waste - call->before->ledger.waste;
  rinses_seen.count += rinses_seen.liters == 0 && wasted > 0;
  rinses_seen.liters += wasted;

  EXPECT_OR(call->controls->pump_on || valve == pool_FilterValve_filter, "a rinse or settling run had no pump");
  if (valve == pool_FilterValve_rinse) {
    watch_rinsing(&rinses_seen, call);
  } else if (valve == pool_FilterValve_waste) {
    watch_settling(&rinses_seen, call);
  } else {
    EXPECT_OR(rinses_seen.rinse_seconds == 0, "a rinse wasn't followed at once by 30 seconds of settling");
    EXPECT_OR(wasted == 0, "water went to waste with no rinse or settling run");
  }

  if (call->after->liters > call->before->liters) rinses_seen.awaits_refill = false;
}

static void check_rinse_count(int rinses) {
  EXPECT_OR(rinses == rinses_seen.count, "each rinse that sent water to waste wasn't counted once");
}

// ---- Seasons that try those rules hard ----

static void test_farmhouse_with(int64_t surface_m2, int64_t refill_mm) {
  use_farmhouse_with(surface_m2, refill_mm);
  char *timers[] = {"10-18", "0-24", "0-8"};
  for (int i = 0; i < 3; i++) {
    run_season(timers[i]);
    EXPECT_OR(rinses_seen.count > 0, "the filter was never rinsed");
  }
}

static void test_drawn_tight_pools(void) {
  seed_draws(0x89aafdacc492);
  char *timers[] = {"0-24", "10-18", "22-6"};
  const int64_t surfaces_m2[] = {12, 1, 2, 6, 32, 100}, mm_above_mark[] = {150, 0, 2, 20};
  for (int i = 0; i < 48; i++) {
    int64_t surface_m2 = surfaces_m2[i % 6];
    draw_tight_pool(surface_m2, i < 24 ? draw(1, 300 / surface_m2) : 1, mm_above_mark[i / 6 % 4]);
    run_season(timers[draw(0, 2)]);
  }
}

// Watches ten minutes of a hot afternoon, from every level between 10 liters above the skimmer and the most.
static void watch_every_level(const char *timer, int64_t most_liters) {
  int rinses = 0;
  for (int64_t liters = 10; liters <= most_liters; liters++) {
    first_of_may.liters = farmhouse.basin.skimmer_mm * farmhouse.basin.surface_m2 + liters;
    first_of_may.celsius = 29;
    run_minutes(timer, 80, 15 * 60 - 1, 10);
    rinses += rinses_seen.count;
  }

  EXPECT_OR(rinses > 0, "the filter was never rinsed");
}

// These rinses end at every second, so their settling runs cross a minute's end, and the timer's, at every point.
static void test_rinses_of_every_length(void) {
  const int64_t surfaces_m2[] = {4, 32, 100};
  for (int i = 0; i < 3; i++) {
    use_farmhouse_with(surfaces_m2[i], 1321);
    first_of_may.dust.in_filter_grams = 200;
    watch_every_level("10-15", 700);
    watch_every_level("0-24", 700);
    watch_every_level("0-24@40", 700);
  }

  // A second's rinsing through this much dust is under a liter, so only the settling run may send water to waste.
  use_farmhouse_with(100, 1321);
  first_of_may.dust.in_filter_grams = 100000;
  watch_every_level("0-24", 200);

  // Here a whole rinse can end above the mark, and several liters evaporate before the tap opens a minute later.
  use_farmhouse_with(800, 1321);
  farmhouse.pump.max_flow_m3h = 100;
  farmhouse.pipes_kpa = 0;
  farmhouse.tap_liters_per_minute = 100;
  first_of_may.dust.in_filter_grams = 200;
  watch_every_level("0-24", 3500);
}

static void run_rinse_tests(void) {
  test_farmhouse_with(12, 1350);
  test_farmhouse_with(6, 1350);
  test_farmhouse_with(32, 1330);
  test_farmhouse_with(32, 1321);
  test_drawn_tight_pools();
  test_rinses_of_every_length();
}

#endif
