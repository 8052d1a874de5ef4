// Runs season.c as an owner would, in drawn summers and pools, and compares what it prints with what happened.
#include "rig.h"

// What has been seen of the season so far.
static struct Seen {
  int64_t evaporated_today, most_evaporated_in_a_day;
  int64_t warned_at, longest_warning;  // These are of the rinse warning, in seconds.
} seen;

static void forget_calls(void) { seen = (struct Seen){0}; }

static void watch_evaporation(const Call *call) {
  if (call->from % DAY == 0) seen.evaporated_today = 0;
  seen.evaporated_today += call->after->ledger.evaporated - call->before->ledger.evaporated;
  if (seen.evaporated_today > seen.most_evaporated_in_a_day) seen.most_evaporated_in_a_day = seen.evaporated_today;
}

// A warning lasts from the first report that has it to the first that doesn't, or to the season's last.
static void watch_rinse_warning(const Call *call) {
  if (!call->before->warnings.rinse_filter) seen.warned_at = call->to;
  if (call->to - seen.warned_at > seen.longest_warning) seen.longest_warning = call->to - seen.warned_at;
}

static void watch_call(const Call *call) {
  EXPECT_OR(!call->controls->roof_open || call->after->roof_heat_kwh > call->before->roof_heat_kwh,
            "the roof was open for no heat");
  watch_evaporation(call);
  watch_rinse_warning(call);
}

static void expect_line_if_filter_stayed_full(void) {
  char expected[100];
  int days = seen.longest_warning / DAY;
  snprintf(expected, sizeof expected, "\n  The filter stayed full for %d days in a row.\n", days);
  const char *line = strstr(printed.table, "\n  The filter");
  EXPECT_OR(days >= 2 ? line && !strcmp(line, expected) : !line,
            "the last line doesn't say just when, and how long, the filter stayed full");
}

static void watch_season(char *timer) {
  run_season(timer);
  expect_line_if_filter_stayed_full();
}

// Speeds up a slow tap until it only just replaces the worst day's evaporation.
static void run_with_slowest_tap(char *timer) {
  int64_t liters_a_day = 10 * farmhouse.basin.surface_m2;
  for (;; liters_a_day = seen.most_evaporated_in_a_day) {
    farmhouse.tap_liters_per_minute = liters_a_day / (24 * 60.0);
    watch_season(timer);
    if (seen.most_evaporated_in_a_day <= liters_a_day) return;
  }
}

// The pool is too small to spare a whole rinse, so each takes all that it may, and the filter needs many. The first
// comes before a wind, with the water as warm as README.md allows for, or nearly.
static void test_no_rinse_leaves_the_pump_dry(void) {
  seed_draws(0x1330e);
  for (int i = 0; i < 30; i++) {
    use_farmhouse();
    summer.wind_m_per_second = draw(3, 12);
    summer.wind_from_hour = draw(0, 23);
    summer.wind_hours = draw(1, 12);

    int64_t surface_m2 = draw(4, 8), rim_mm = draw(1000, 3000);
    farmhouse.basin =
      (pool_Basin){.surface_m2 = surface_m2, .rim_mm = rim_mm, .skimmer_mm = rim_mm - 120, .refill_mm = rim_mm - 50};
    farmhouse.filter.capacity_grams = draw(10, 60);
    first_of_may = (pool_Start){.liters = (rim_mm - 30) * surface_m2, .celsius = draw(27, 30),
                                .dust.in_filter_grams = farmhouse.filter.capacity_grams};

    run_with_slowest_tap("0-24");
    EXPECT_OR(latest.report.ledger.waste > 0, "the filter was never rinsed");
    EXPECT_OR(latest.report.pump_time.no_suction_seconds == 0, "the pump ran dry");
  }
}

static void test_peak_evaporation(void) {
  use_farmhouse();
  EXPECT_OR(find_peak_mm_per_hour() == 1.1, "the made-up summer's 1.093 mm an hour wasn't rounded up");
  summer = (struct Summer){.wind_m_per_second = 5, .wind_from_hour = 3 * 24, .wind_hours = 24};
  EXPECT_OR(find_peak_mm_per_hour() == 1.9, "a windy day's 1.893 mm an hour wasn't rounded up");
  summer = (struct Summer){.wind_m_per_second = 10, .wind_from_hour = 23.98, .wind_hours = 0.01};
  EXPECT_OR(find_peak_mm_per_hour() == 3.5, "3.42 mm an hour, in just the last minute of a day, wasn't allowed for");
  summer = (struct Summer){.is_muggy = true};
  EXPECT_OR(find_peak_mm_per_hour() == 1, "a muggy summer didn't get 1 mm an hour");
}

// Some of these pools start so low, in so much rain, that they gain water over the season.
static void test_net_water_is_what_was_lost(void) {
  seed_draws(0xbe8c6c6c01c8);
  int gains = 0, overflows = 0;
  for (int i = 0; i < 30; i++) {
    use_farmhouse();
    summer.drizzle_mm_per_hour = draw(0, 50) / 100.0;
    summer.water_price_rise_per_hour = draw(-49, 1000);
    first_of_may.liters = draw(0, 1500 * 32);
    watch_season(i % 2 ? "10-18" : "0-8@50");

    long long liters = printed.net_liters;
    pool_Ledger ledger = latest.report.ledger;
    EXPECT_OR(liters == ledger.evaporated + ledger.overflow + ledger.waste - ledger.rain,
              "the row doesn't end in what evaporated, overflowed and went to waste, less the rain");
    EXPECT_OR(llabs(llround(printed.net_euros * 100) * 1000000 - liters * latest.tariff.water_per_m3) <= 500000,
              "the net liters weren't priced at the last price, to the nearest cent");
    gains += liters < 0;
    overflows += ledger.overflow > 0;
  }

  EXPECT_OR(gains > 0 && overflows > 0, "no pool gained water, or none overflowed");
}

static void test_half_cents(void) {
  use_farmhouse();
  EXPECT_OR(euros_for_water(25) == 0.05 && euros_for_water(-25) == -0.04, "half a cent wasn't rounded up");
  EXPECT_OR(euros_for_water(-1) == 0 && !signbit(euros_for_water(-1)), "a liter gained wouldn't print as 0.00");
}

// Every call is watched for a roof that's open in vain. And if sun was missed, a roof within reach has to get it.
static void test_only_useful_sun_counts(void) {
  seed_draws(0xbaf7a093ba9a);
  const double areas_m2[] = {20, 0.25, 0};
  for (int i = 0; i < 18; i++) {
    use_farmhouse();
    farmhouse.panels.area_m2 = areas_m2[i % 3];
    farmhouse.panels.efficiency = draw(0, 10) / 10.0;
    farmhouse.panels.loss_watts_per_m2_kelvin = draw(1, 100);
    farmhouse.panels.height_m = draw(0, 12);

    char timer[32];
    snprintf(timer, sizeof timer, "0-24@%d", (int)draw(20, 100));
    watch_season(timer);
    bool was_sun_useful = strstr(printed.table, "useful sun") || latest.report.roof_heat_kwh > 0;
    EXPECT_OR(was_sun_useful || farmhouse.panels.area_m2 == 0 || farmhouse.panels.efficiency < 0.5,
              "good panels went unused");

    farmhouse.panels.height_m = 0;
    watch_season(timer);
    EXPECT_OR(was_sun_useful == (latest.report.roof_heat_kwh > 0), "sun was called useful that gives no heat");
  }
}

// These filters stay full for every reason, and for several at once. watch_season checks the line.
static void test_owner_is_told_of_a_full_filter(void) {
  seed_draws(0x162fb7c1da62);
  char *timers[] = {"10-18", "0-24", "22-6", "10-18@50", "14-15", "0-0"};
  int told = 0, told_third = 0, seasons = 60;
  for (int i = 0; i < seasons; i++) {
    use_farmhouse();
    if (draw(0, 1)) farmhouse.tap_liters_per_minute = draw(0, 100) / 100.0;
    if (draw(0, 1)) first_of_may.dust.in_filter_grams = draw(190, 600);
    if (draw(0, 3) == 0) first_of_may.liters = draw(1250, 1500) * 32;
    if (draw(0, 3) == 0) farmhouse.filter.rinse_flow_m3h = draw(20, 300);
    if (draw(0, 3) == 0) {
      farmhouse.basin.skimmer_mm = draw(1490, 1499);
      farmhouse.basin.refill_mm = farmhouse.basin.skimmer_mm + 1;
    }

    watch_season(timers[i % 6]);
    told += seen.longest_warning >= 2 * DAY;
    told_third += strstr(printed.table, "ran dry") && strstr(printed.table, "too slow") &&
                  strstr(printed.table, "stayed full");
  }

  EXPECT_OR(told_third > 0 && told < seasons, "no season had all three lines, or every filter stayed full");

  // Each rinse ends this one's warning, but for days it's back by the end of that minute.
  use_farmhouse();
  farmhouse.filter.capacity_grams = 1;
  farmhouse.filter.rinse_liters = 10;
  farmhouse.tap_liters_per_minute = 2;
  first_of_may.dust.in_water_grams = 10000;
  watch_season("0-24");
}

int main(void) {
  test_no_rinse_leaves_the_pump_dry();
  test_peak_evaporation();
  test_net_water_is_what_was_lost();
  test_half_cents();
  test_only_useful_sun_counts();
  test_owner_is_told_of_a_full_filter();
}
