// A full filter is rinsed within two days where it can be, and the owner is told if it stays full for that long.
#ifndef TESTS_FULL_FILTER_TESTS_H
#define TESTS_FULL_FILTER_TESTS_H

#include "pools.h"
#include "rig.h"

// ---- In every season ----

static struct FilterSeen {
  int64_t seconds_unrinsed;
  int64_t warned_at, longest_warning;  // These are of the rinse warning, in seconds.
} filter_seen;

static void watch_wait_for_rinse(const Call *call) {
  filter_seen.seconds_unrinsed = call->after->warnings.rinse_filter ? filter_seen.seconds_unrinsed + call->seconds : 0;

  // Where one rinse can't always follow another, any rinse ends the wait, even if it leaves the filter full.
  bool has_wasted_water = call->after->ledger.waste > call->before->ledger.waste;
  if (has_wasted_water && !can_rinse_after_any_refill()) filter_seen.seconds_unrinsed = 0;
  EXPECT_OR(may_fall_behind || filter_seen.seconds_unrinsed < 2 * DAY || !can_ever_rinse(),
            "a full filter wasn't rinsed for two days");
}

// A warning lasts from the first report that has it to the first that doesn't, or to the season's last.
static void watch_rinse_warning(const Call *call) {
  if (!call->before->warnings.rinse_filter) filter_seen.warned_at = call->to;
  int64_t seconds = call->to - filter_seen.warned_at;
  if (seconds > filter_seen.longest_warning) filter_seen.longest_warning = seconds;
}

static void check_full_filter_line(void) {
  char expected[100];
  int days = filter_seen.longest_warning / DAY;
  snprintf(expected, sizeof expected, "\n  The filter stayed full for %d days in a row.\n", days);
  const char *line = strstr(printed.table, "\n  The filter");
  EXPECT_OR(days >= 2 ? line && !strcmp(line, expected) : !line,
            "the last line doesn't say just when, and how long, the filter stayed full");
}

// ---- Seasons that try those rules hard ----

// These filters stay full for every reason, and for several at once.
static void test_owner_is_told_of_a_full_filter(void) {
  seed_draws(0x162fb7c1da62);
  char *timers[] = {"10-18", "0-24", "22-6", "10-18@50", "14-15", "0-0"};
  int told = 0, told_third = 0, seasons = 60;
  for (int i = 0; i < seasons; i++) {
    use_farmhouse();
    may_fall_behind = true;
    if (draw(0, 1)) farmhouse.tap_liters_per_minute = draw(0, 100) / 100.0;
    if (draw(0, 1)) first_of_may.dust.in_filter_grams = draw(190, 600);
    if (draw(0, 3) == 0) first_of_may.liters = draw(1250, 1500) * 32;
    if (draw(0, 3) == 0) farmhouse.filter.rinse_flow_m3h = draw(20, 300);
    if (draw(0, 3) == 0) {
      farmhouse.basin.skimmer_mm = draw(1490, 1499);
      farmhouse.basin.refill_mm = farmhouse.basin.skimmer_mm + 1;
    }

    run_season(timers[i % 6]);
    told += filter_seen.longest_warning >= 2 * DAY;
    told_third += strstr(printed.table, "ran dry") && strstr(printed.table, "too slow") &&
                  strstr(printed.table, "stayed full");
  }

  EXPECT_OR(told_third > 0 && told < seasons, "no season had all three lines, or every filter stayed full");

  // Each rinse ends this one's warning, but for days it's back by the end of that minute.
  use_farmhouse();
  may_fall_behind = true;
  farmhouse.filter.capacity_grams = 1;
  farmhouse.filter.rinse_liters = 10;
  farmhouse.tap_liters_per_minute = 2;
  first_of_may.dust.in_water_grams = 10000;
  run_season("0-24");
}

// This is one of the drawn tight pools, with 108 liters above its skimmer. It's rinsed often, but only for a moment.
static void test_filter_that_stays_full_through_its_rinses(void) {
  use_farmhouse();
  farmhouse.basin = (pool_Basin){.surface_m2 = 12, .rim_mm = 1187, .skimmer_mm = 1178, .refill_mm = 1187};
  farmhouse.pump = (pool_Pump){.shutoff_kpa = 192, .shutoff_watts = 500, .max_flow_m3h = 16, .max_flow_watts = 900};
  farmhouse.filter.capacity_grams = 84;
  farmhouse.filter.rinse_liters = 390;
  farmhouse.filter.rinse_flow_m3h = 0;
  farmhouse.panels.area_m2 = 24;
  farmhouse.tap_liters_per_minute = 10.32;
  first_of_may = (pool_Start){.liters = 1187 * 12, .celsius = 18, .dust.in_filter_grams = 168};

  run_season("22-6");
  EXPECT(can_ever_rinse() && !can_rinse_after_any_refill());
  EXPECT(printed.rinses == 321);
  EXPECT(!strcmp(printed.lines, "  The filter stayed full for 2 days in a row.\n"));
}

static void run_full_filter_tests(void) {
  test_filter_that_stays_full_through_its_rinses();
  test_owner_is_told_of_a_full_filter();
}

#endif
