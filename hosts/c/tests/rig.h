// Runs season.c on a pool and a summer that a test can change, shows each call of the library to season_tests.c,
// and reads back what's printed.
#ifndef TESTS_RIG_H
#define TESTS_RIG_H

#include <string.h>
#include <unistd.h>

#include "check.h"

// ---- The pool and the summer ----

// What's in the owner's two files gets other names, so that the tests' own can take its place.
#define farmhouse committed_farmhouse
#define first_of_may committed_first_of_may
#define weather_at made_up_weather_at
#define tariff_at made_up_tariff_at
#include "../farmhouse.h"
#include "../summer.h"
#undef farmhouse
#undef first_of_may
#undef weather_at
#undef tariff_at

static pool_Design farmhouse;
static pool_Start first_of_may;

// How the summer differs from the made-up one.
static struct Summer {
  // A spell of wind comes at the same time each week. Its hours count from the start of the week.
  double wind_m_per_second, wind_from_hour, wind_hours;
  bool is_muggy;
  double drizzle_mm_per_hour;
  int64_t water_price_rise_per_hour;
} summer;

// The evaporation that a rinse allows for in the made-up summer.
static const double summer_peak_mm_per_hour = 1.1;

static pool_Weather weather_at(int day, double hour) {
  pool_Weather weather = made_up_weather_at(day, hour);
  double into_spell = day % 7 * 24 + hour - summer.wind_from_hour;
  if (into_spell >= 0 && into_spell < summer.wind_hours) weather.wind_m_per_second = summer.wind_m_per_second;
  if (summer.is_muggy) weather.air_celsius = 28, weather.humidity_percent = 90;
  weather.rain_mm_per_hour += summer.drizzle_mm_per_hour;
  return weather;
}

static pool_Tariff tariff_at(int day, int hour) {
  pool_Tariff tariff = made_up_tariff_at(day, hour);
  tariff.water_per_m3 += summer.water_price_rise_per_hour * (day * 24 + hour);
  return tariff;
}

// A test sets this if its pool may have a slow tap, a low start or a weak rinse. The pump may then run dry, the filter
// may wait, and a rinse may leave a larger reserve. All the other checks still hold.
static bool may_fall_behind;

// Goes back to the farmhouse and the made-up summer.
static void use_farmhouse(void) {
  farmhouse = committed_farmhouse;
  first_of_may = committed_first_of_may;
  summer = (struct Summer){0};
  may_fall_behind = false;
}

// Each test that draws has a seed of its own, so its pools don't depend on which tests ran before it.
static void seed_draws(uint64_t seed) { seed48((unsigned short[]){seed, seed >> 16, seed >> 32}); }

static int64_t draw(int64_t low, int64_t high) { return low + lrand48() % (high - low + 1); }

// ---- Watching the calls ----

// A call of the library in which time passes.
typedef struct {
  int64_t from, to, seconds;  // Times are seconds into the season.
  const pool_Weather *weather;
  const pool_Controls *controls;
  const pool_Pool *pool_before;
  const pool_Report *before, *after;
} Call;

// The time, the report and the tariff of the latest such call.
static struct Latest {
  int64_t time;
  pool_Report report;
  pool_Tariff tariff;
} latest;

// season_tests.c defines these two.
static void forget_calls(void);
static void watch_call(const Call *call);

// A test may set this to see the calls too.
static void (*extra_watcher)(const Call *call);

static pool_ReportOrOutOfRange watched_advance(pool_Pool *pool, int64_t seconds, const pool_Weather *weather,
                                               const pool_Tariff *tariff, const pool_Controls *controls) {
  pool_Pool pool_before = *pool;
  pool_ReportOrOutOfRange result = pool_Pool_advance(pool, seconds, weather, tariff, controls);
  EXPECT_OR(result.kind == pool_ReportOrOutOfRange_ok, "a call was refused");
  if (seconds == 0) return result;

  pool_Report before = pool_Pool_report(&pool_before);
  Call call = {.from = latest.time, .to = latest.time + seconds, .seconds = seconds, .weather = weather,
               .controls = controls, .pool_before = &pool_before, .before = &before, .after = &result.ok};
  watch_call(&call);
  if (extra_watcher) extra_watcher(&call);
  latest = (struct Latest){.time = call.to, .report = result.ok, .tariff = *tariff};
  return result;
}

#define pool_Pool_advance watched_advance
#define main season_main
#include "../season.c"
#undef pool_Pool_advance
#undef main

// ---- Running it ----

// What the last season printed.
static struct Printed {
  char table[1000];
  int rinses;
  long long net_liters;
  double net_euros;
  const char *lines;  // Those under the row.
} printed;

// season_tests.c defines these too. One follows a whole season, and the other a few minutes.
static void check_table(void);
static void check_tally(const Tally *tally);

static const char *current_timer;

static void describe_season(void) {
  pool_Basin basin = farmhouse.basin;
  fprintf(stderr,
          "That was %lld seconds into %s, in a pool of %d m2 that began with %lld liters. Its skimmer is at %d mm, "
          "its mark at %d and its rim at %d, and its tap gives %g liters a minute.\n%s",
          (long long)latest.time, current_timer, (int)basin.surface_m2, (long long)first_of_may.liters,
          (int)basin.skimmer_mm, (int)basin.refill_mm, (int)basin.rim_mm, farmhouse.tap_liters_per_minute,
          printed.table);
}

static void begin_run(const char *timer) {
  current_timer = timer;
  describe_failure = describe_season;
  latest = (struct Latest){0};
  printed = (struct Printed){0};
  forget_calls();
}

static void capture_table(char *timer) {
  FILE *output = tmpfile();
  EXPECT_OR(output && dup2(fileno(output), STDOUT_FILENO) >= 0, "the table couldn't be captured");
  season_main(2, (char *[]){"season", timer, NULL});
  fflush(stdout);
  rewind(output);
  printed.table[fread(printed.table, 1, sizeof printed.table - 1, output)] = '\0';
  fclose(output);
}

static void read_table(void) {
  int row_end = 0;
  sscanf(printed.table,
         "%*[^\n] %*[^\n] "             // The heading.
         "%*s %*d %*d %*f %*f %*f %d "  // The timer, clear and warm days, mean, kWh and their euros, and rinses.
         "%*d %*f %lld %lf%n",          // The tap's liters and euros, and the net ones.
         &printed.rinses, &printed.net_liters, &printed.net_euros, &row_end);
  EXPECT_OR(row_end > 0 && printed.table[row_end] == '\n', "the row doesn't have its columns");
  printed.lines = printed.table + row_end + 1;
}

// Runs the whole program on one timer, and fills `printed`.
static void run_season(char *timer) {
  begin_run(timer);
  capture_table(timer);
  read_table();
  EXPECT_OR(latest.time == SEASON_DAYS * DAY, "time was lost or run twice");
  check_table();
}

// Runs a few minutes of the made-up summer, from that minute of that day.
static void run_minutes(const char *timer, int day, int first_minute, int minutes) {
  begin_run(timer);
  Season season = new_season(read_timer(timer), summer_peak_mm_per_hour);
  for (int i = 0; i < minutes; i++) run_minute(&season, day, first_minute + i);
  EXPECT_OR(latest.time == minutes * MINUTE, "time was lost or run twice");
  check_tally(&season.tally);
}

#endif
