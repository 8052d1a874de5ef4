// Runs season.c on many pools and summers. Each subject's file has the checks of its rules, and the seasons that try
// them hardest. Every season is held to the checks of every subject, whichever file it comes from.
#include "dry_pump_tests.h"
#include "full_filter_tests.h"
#include "rig.h"
#include "rinse_tests.h"
#include "roof_tests.h"
#include "settling_tests.h"
#include "water_tests.h"

static void forget_calls(void) {
  evaporation_seen = (struct EvaporationSeen){0};
  filter_seen = (struct FilterSeen){0};
  rinses_seen = (struct RinsesSeen){0};
  seconds_of_missed_sun = 0;
}

static void watch_call(const Call *call) {
  watch_evaporation(call);
  watch_suction(call);
  watch_wait_for_rinse(call);
  watch_rinse_warning(call);
  watch_rinses(call);
  watch_roof(call);
  watch_tap(call);
}

static void check_table(void) {
  check_full_filter_line();
  check_rinse_count(printed.rinses);
  check_missed_sun_line();
  check_net_water();
}

static void check_tally(const Tally *tally) {
  check_rinse_count(tally->rinses);
  check_missed_sun(tally->seconds_too_slow_for_roof);
}

int main(void) {
  run_settling_tests();
  run_rinse_tests();
  run_water_tests();
  run_roof_tests();
  run_full_filter_tests();
  run_dry_pump_tests();
}
