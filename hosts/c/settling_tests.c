// Follows season.c's rinses and settling runs on the farmhouse, and compares them with the owner's figures.
#include <math.h>
#include <stdio.h>
#include <stdlib.h>

#include "variable_farmhouse.h"

#define EXPECT(condition) expect(condition, #condition, __LINE__)

static void expect(bool is_true, const char *condition, int line) {
  if (is_true) return;
  fprintf(stderr, "settling_tests.c:%d: expected %s\n", line, condition);
  exit(1);
}

// A stretch of time in which the pump and the filter valve stay the same. Times are seconds into the season.
typedef struct {
  int64_t from, to, valve, speed;
  pool_Report end;
} Run;

enum { MAX_RUNS = 1000 };
static Run runs[MAX_RUNS];
static int run_count;

static pool_ReportOrOutOfRange recorded_advance(pool_Pool *pool, int64_t seconds, const pool_Weather *weather,
                                                const pool_Tariff *tariff, const pool_Controls *controls) {
  pool_ReportOrOutOfRange result = pool_Pool_advance(pool, seconds, weather, tariff, controls);
  EXPECT(result.kind == pool_ReportOrOutOfRange_ok);
  if (seconds == 0) return result;

  int64_t speed = controls->pump_on ? controls->speed_percent : 0;
  const Run *last = run_count > 0 ? &runs[run_count - 1] : NULL;
  if (!last || last->valve != controls->filter_valve || last->speed != speed) {
    EXPECT(run_count < MAX_RUNS);
    int64_t now = last ? last->to : 0;
    runs[run_count++] = (Run){.from = now, .to = now, .valve = controls->filter_valve, .speed = speed};
  }

  runs[run_count - 1].to += seconds;
  runs[run_count - 1].end = result.ok;
  return result;
}

#define pool_Pool_advance recorded_advance
#define main season_main
#include "season.c"
#undef main

static void use_farmhouse(double grams_in_filter) {
  farmhouse = committed_farmhouse;
  first_of_may = committed_first_of_may;
  first_of_may.dust.in_filter_grams = grams_in_filter;
}

// Fills `runs` from a whole season, and returns its tally.
static Tally record_season(const char *timer) {
  run_count = 0;
  Season season = new_season(read_timer(timer), find_peak_mm_per_hour());
  for (int day = 0; day < SEASON_DAYS; day++) {
    for (int minute = 0; minute < DAY / MINUTE; minute++) run_minute(&season, day, minute);
  }

  return season.tally;
}

static bool is_run(const Run *run, pool_FilterValve valve, int speed, int64_t from, int64_t to) {
  return run->valve == valve && run->speed == speed && run->from == from && run->to == to;
}

static bool rounds_to(double value, double shown, double last_digit) { return fabs(value - shown) <= last_digit / 2; }

static void test_one_rinse(void) {
  use_farmhouse(200);
  record_season("0-8@50");
  EXPECT(is_run(&runs[0], pool_FilterValve_rinse, 100, 0, 180));
  EXPECT(is_run(&runs[1], pool_FilterValve_waste, 100, 180, 210));
  EXPECT(is_run(&runs[2], pool_FilterValve_filter, 50, 210, 8 * HOUR));

  pool_Report rinsed = runs[0].end, settled = runs[1].end;
  EXPECT(rinsed.ledger.waste == 523 && rounds_to(rinsed.dust.in_filter_grams, 3.98, 0.01));
  EXPECT(settled.ledger.waste == 629 && settled.dust.in_filter_grams == rinsed.dust.in_filter_grams);
  EXPECT(rounds_to(settled.pump.flow_m3h, 12.649, 0.001) && rounds_to(settled.pump.watts, 753.0, 0.1));
  EXPECT(rounds_to((settled.cost.kwh - rinsed.cost.kwh) * 1000 * HOUR / 30, 753.0, 0.1));
}

static void test_filter_that_needs_three_rinses(void) {
  use_farmhouse(500);
  farmhouse.filter.rinse_liters = 2000;
  Tally tally = record_season("0-8@50");

  const int64_t liters[] = {431, 922, 1484};
  const double grams[] = {361.8, 212.4, 107.1};
  for (int i = 0; i < 3; i++) {
    const Run *rinse = &runs[3 * i], *settling = rinse + 1, *filtering = rinse + 2;
    int64_t start = i * 4 * MINUTE;
    EXPECT(is_run(rinse, pool_FilterValve_rinse, 100, start, start + 180));
    EXPECT(is_run(settling, pool_FilterValve_waste, 100, start + 180, start + 210));
    EXPECT(is_run(filtering, pool_FilterValve_filter, 50, start + 210, i < 2 ? start + 240 : 8 * HOUR));
    EXPECT(settling->end.ledger.waste == liters[i] && rounds_to(settling->end.dust.in_filter_grams, grams[i], 0.1));
  }

  int later_rinses = 0;
  for (int i = 9; i < run_count; i++) later_rinses += runs[i].valve == pool_FilterValve_rinse;
  EXPECT(tally.rinses == 3 + later_rinses);
}

static void test_settling_after_hours(void) {
  use_farmhouse(0);
  record_season("14-18");
  const Run *last_rinse = &runs[run_count - 1];
  while (last_rinse > runs && last_rinse->valve != pool_FilterValve_rinse) last_rinse--;

  int64_t september_25 = (31 + 30 + 31 + 31 + 24) * DAY, six_pm = september_25 + 18 * HOUR;
  EXPECT(is_run(last_rinse, pool_FilterValve_rinse, 100, six_pm - 120, six_pm + 60));
  EXPECT(is_run(last_rinse + 1, pool_FilterValve_waste, 100, six_pm + 60, six_pm + 90));
  EXPECT(is_run(last_rinse + 2, pool_FilterValve_filter, 0, six_pm + 90, september_25 + DAY + 14 * HOUR));
}

static void test_waste_of_a_season(void) {
  use_farmhouse(0);
  record_season("0-24@40,10-18@70");
  EXPECT(runs[run_count - 1].end.ledger.waste == 4402);
}

static void test_pump_that_never_runs(void) {
  use_farmhouse(0);
  record_season("0-0");
  EXPECT(run_count == 1);
  EXPECT(runs[0].end.cost.kwh == 0 && runs[0].end.ledger.waste == 0 && runs[0].end.ledger.tap == 22725);
}

int main(void) {
  test_one_rinse();
  test_filter_that_needs_three_rinses();
  test_settling_after_hours();
  test_waste_of_a_season();
  test_pump_that_never_runs();
}
