// Runs season.c as an owner would, in drawn summers and pools, and compares what it prints with what happened.
#include <math.h>
#include <stdio.h>
#include <stdlib.h>
#include <string.h>
#include <unistd.h>

#include "variable_farmhouse.h"

// What has been seen of the season so far.
static struct Seen {
  int64_t seconds;
  pool_Report report;
  pool_Tariff tariff;
  int64_t evaporated_today, most_evaporated_in_a_day;
  int64_t warned_at, longest_warning;  // These are of the rinse warning, in seconds.
} seen;

// What the last season printed.
static char table[1000];

static void expect(bool is_true, const char *harm) {
  if (is_true) return;
  fprintf(stderr, "own_summer_tests: %s, in a pool of %d m2 with a tap of %g liters a minute:\n%s", harm,
          (int)farmhouse.basin.surface_m2, farmhouse.tap_liters_per_minute, table);
  exit(1);
}

static void watch_evaporation(const pool_Report *before, const pool_Report *now) {
  if (seen.seconds % DAY == 0) seen.evaporated_today = 0;
  seen.evaporated_today += now->ledger.evaporated - before->ledger.evaporated;
  if (seen.evaporated_today > seen.most_evaporated_in_a_day) seen.most_evaporated_in_a_day = seen.evaporated_today;
}

// A warning lasts from the first report that has it to the first that doesn't, or to the season's last.
static void watch_rinse_warning(const pool_Report *before, int64_t time) {
  if (!before->warnings.rinse_filter) seen.warned_at = time;
  if (time - seen.warned_at > seen.longest_warning) seen.longest_warning = time - seen.warned_at;
}

static pool_ReportOrOutOfRange watched_advance(pool_Pool *pool, int64_t seconds, const pool_Weather *weather,
                                               const pool_Tariff *tariff, const pool_Controls *controls) {
  pool_Report before = pool_Pool_report(pool);
  pool_ReportOrOutOfRange result = pool_Pool_advance(pool, seconds, weather, tariff, controls);
  expect(result.kind == pool_ReportOrOutOfRange_ok, "a call was refused");
  if (seconds == 0) return result;

  expect(!controls->roof_open || result.ok.roof_heat_kwh > before.roof_heat_kwh, "the roof was open for no heat");
  watch_evaporation(&before, &result.ok);
  seen.seconds += seconds;
  watch_rinse_warning(&before, seen.seconds);
  seen.report = result.ok;
  seen.tariff = *tariff;
  return result;
}

// summer.h's functions get other names, so that the two below can take their place.
#define weather_at made_up_weather_at
#define tariff_at made_up_tariff_at
#include "summer.h"
#undef weather_at
#undef tariff_at
static pool_Weather weather_at(int day, double hour);
static pool_Tariff tariff_at(int day, int hour);
#define pool_Pool_advance watched_advance
#define main season_main
#include "season.c"
#undef main

// How the owner's summer differs from the made-up one.
static struct Summer {
  // A spell of wind comes at the same time each week. Its hours count from the start of the week.
  double wind_m_per_second, wind_from_hour, wind_hours;
  bool is_muggy;
  double drizzle_mm_per_hour;
  int64_t water_price_rise_per_hour;
} summer;

static pool_Weather weather_at(int day, double hour) {
  pool_Weather weather = made_up_weather_at(day, hour);
  double into_spell = day % 7 * 24 + hour - summer.wind_from_hour;
  if (into_spell >= 0 && into_spell < summer.wind_hours) weather.wind_m_per_second = summer.wind_m_per_second;
  if (summer.is_muggy) weather.air_celsius = 28, weather.humidity_percent = 90;
  weather.rain_mm_per_hour += summer.drizzle_mm_per_hour;
  return weather;
}

static pool_Tariff tariff_at(int day, int hour) {
  pool_Tariff tariff = made_up_tariff_at(day, hour);
  tariff.water_per_m3 += summer.water_price_rise_per_hour * (day * 24 + hour);
  return tariff;
}

static void expect_line_if_filter_stayed_full(void) {
  char expected[100];
  int days = seen.longest_warning / DAY;
  snprintf(expected, sizeof expected, "\n  The filter stayed full for %d days in a row.\n", days);
  const char *line = strstr(table, "\n  The filter");
  expect(days >= 2 ? line && !strcmp(line, expected) : !line,
         "the last line doesn't say just when, and how long, the filter stayed full");
}

// Fills `seen` and `table`.
static void run_season(char *timer) {
  FILE *output = tmpfile();
  expect(output && dup2(fileno(output), STDOUT_FILENO) >= 0, "the table couldn't be captured");
  seen = (struct Seen){0};
  table[0] = '\0';
  season_main(2, (char *[]){"season", timer, NULL});
  fflush(stdout);
  rewind(output);
  table[fread(table, 1, sizeof table - 1, output)] = '\0';
  fclose(output);
  expect_line_if_filter_stayed_full();
}

static int64_t draw(int64_t low, int64_t high) { return low + lrand48() % (high - low + 1); }

static void use_farmhouse(void) {
  farmhouse = committed_farmhouse;
  first_of_may = committed_first_of_may;
  summer = (struct Summer){0};
}

// Speeds up a slow tap until it only just replaces the worst day's evaporation.
static void run_with_slowest_tap(char *timer) {
  int64_t liters_a_day = 10 * farmhouse.basin.surface_m2;
  for (;; liters_a_day = seen.most_evaporated_in_a_day) {
    farmhouse.tap_liters_per_minute = liters_a_day / (24 * 60.0);
    run_season(timer);
    if (seen.most_evaporated_in_a_day <= liters_a_day) return;
  }
}

// The pool is too small to spare a whole rinse, so each takes all that it may, and the filter needs many. The first
// comes before a wind, with the water as warm as README.md allows for, or nearly.
static void test_no_rinse_leaves_the_pump_dry(void) {
  for (int i = 0; i < 30; i++) {
    use_farmhouse();
    summer.wind_m_per_second = draw(3, 12);
    summer.wind_from_hour = draw(0, 23);
    summer.wind_hours = draw(1, 12);

    int64_t surface_m2 = draw(4, 8), rim_mm = draw(1000, 3000);
    farmhouse.basin =
      (pool_Basin){.surface_m2 = surface_m2, .rim_mm = rim_mm, .skimmer_mm = rim_mm - 120, .refill_mm = rim_mm - 50};
    farmhouse.filter.capacity_grams = draw(10, 60);
    first_of_may = (pool_Start){.liters = (rim_mm - 30) * surface_m2, .celsius = draw(27, 30),
                                .dust.in_filter_grams = farmhouse.filter.capacity_grams};

    run_with_slowest_tap("0-24");
    expect(seen.report.ledger.waste > 0, "the filter was never rinsed");
    expect(seen.report.pump_time.no_suction_seconds == 0, "the pump ran dry");
  }
}

static void test_peak_evaporation(void) {
  use_farmhouse();
  expect(find_peak_mm_per_hour() == 1.1, "the made-up summer's 1.093 mm an hour wasn't rounded up");
  summer = (struct Summer){.wind_m_per_second = 5, .wind_from_hour = 3 * 24, .wind_hours = 24};
  expect(find_peak_mm_per_hour() == 1.9, "a windy day's 1.893 mm an hour wasn't rounded up");
  summer = (struct Summer){.wind_m_per_second = 10, .wind_from_hour = 23.98, .wind_hours = 0.01};
  expect(find_peak_mm_per_hour() == 3.5, "3.42 mm an hour, in just the last minute of a day, wasn't allowed for");
  summer = (struct Summer){.is_muggy = true};
  expect(find_peak_mm_per_hour() == 1, "a muggy summer didn't get 1 mm an hour");
}

// Some of these pools start so low, in so much rain, that they gain water over the season.
static void test_net_water_is_what_was_lost(void) {
  int gains = 0, overflows = 0;
  for (int i = 0; i < 30; i++) {
    use_farmhouse();
    summer.drizzle_mm_per_hour = draw(0, 50) / 100.0;
    summer.water_price_rise_per_hour = draw(-49, 1000);
    first_of_may.liters = draw(0, 1500 * 32);
    run_season(i % 2 ? "10-18" : "0-8@50");

    long long liters;
    double euros;
    pool_Ledger ledger = seen.report.ledger;
    int found = sscanf(table, "%*[^\n] %*[^\n] %*s %*d %*d %*f %*f %*f %*d %*d %*f %lld %lf", &liters, &euros);
    expect(found == 2 && liters == ledger.evaporated + ledger.overflow + ledger.waste - ledger.rain,
           "the row doesn't end in what evaporated, overflowed and went to waste, less the rain");
    expect(llabs(llround(euros * 100) * 1000000 - liters * seen.tariff.water_per_m3) <= 500000,
           "the net liters weren't priced at the last price, to the nearest cent");
    gains += liters < 0;
    overflows += ledger.overflow > 0;
  }

  expect(gains > 0 && overflows > 0, "no pool gained water, or none overflowed");
}

static void test_half_cents(void) {
  use_farmhouse();
  expect(euros_for_water(25) == 0.05 && euros_for_water(-25) == -0.04, "half a cent wasn't rounded up");
  expect(euros_for_water(-1) == 0 && !signbit(euros_for_water(-1)), "a liter gained wouldn't print as 0.00");
}

// Every call is watched for a roof that's open in vain. And if sun was missed, a roof within reach has to get it.
static void test_only_useful_sun_counts(void) {
  const double areas_m2[] = {20, 0.25, 0};
  for (int i = 0; i < 18; i++) {
    use_farmhouse();
    farmhouse.panels.area_m2 = areas_m2[i % 3];
    farmhouse.panels.efficiency = draw(0, 10) / 10.0;
    farmhouse.panels.loss_watts_per_m2_kelvin = draw(1, 100);
    farmhouse.panels.height_m = draw(0, 12);

    char timer[32];
    snprintf(timer, sizeof timer, "0-24@%d", (int)draw(20, 100));
    run_season(timer);
    bool was_sun_useful = strstr(table, "useful sun") || seen.report.roof_heat_kwh > 0;
    expect(was_sun_useful || farmhouse.panels.area_m2 == 0 || farmhouse.panels.efficiency < 0.5,
           "good panels went unused");

    farmhouse.panels.height_m = 0;
    run_season(timer);
    expect(was_sun_useful == (seen.report.roof_heat_kwh > 0), "sun was called useful that gives no heat");
  }
}

// These filters stay full for every reason, and for several at once. run_season checks the line.
static void test_owner_is_told_of_a_full_filter(void) {
  char *timers[] = {"10-18", "0-24", "22-6", "10-18@50", "14-15", "0-0"};
  int told = 0, told_third = 0, seasons = 60;
  for (int i = 0; i < seasons; i++) {
    use_farmhouse();
    if (draw(0, 1)) farmhouse.tap_liters_per_minute = draw(0, 100) / 100.0;
    if (draw(0, 1)) first_of_may.dust.in_filter_grams = draw(190, 600);
    if (draw(0, 3) == 0) first_of_may.liters = draw(1250, 1500) * 32;
    if (draw(0, 3) == 0) farmhouse.filter.rinse_flow_m3h = draw(20, 300);
    if (draw(0, 3) == 0) {
      farmhouse.basin.skimmer_mm = draw(1490, 1499);
      farmhouse.basin.refill_mm = farmhouse.basin.skimmer_mm + 1;
    }

    run_season(timers[i % 6]);
    told += seen.longest_warning >= 2 * DAY;
    told_third += strstr(table, "ran dry") && strstr(table, "too slow") && strstr(table, "stayed full");
  }

  expect(told_third > 0 && told < seasons, "no season had all three lines, or every filter stayed full");

  // Each rinse ends this one's warning, but for days it's back by the end of that minute.
  use_farmhouse();
  farmhouse.filter.capacity_grams = 1;
  farmhouse.filter.rinse_liters = 10;
  farmhouse.tap_liters_per_minute = 2;
  first_of_may.dust.in_water_grams = 10000;
  run_season("0-24");
}

int main(void) {
  srand48(1);
  test_no_rinse_leaves_the_pump_dry();
  test_peak_evaporation();
  test_net_water_is_what_was_lost();
  test_half_cents();
  test_only_useful_sun_counts();
  test_owner_is_told_of_a_full_filter();
}
