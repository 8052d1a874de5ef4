// The farmhouse's rinses and settling runs match the owner's figures, to the second and the liter.
#ifndef TESTS_SETTLING_TESTS_H
#define TESTS_SETTLING_TESTS_H

#include "rig.h"

// A stretch of time in which the pump and the filter valve stay the same. Times are seconds into the season.
typedef struct {
  int64_t from, to, valve, speed;
  pool_Report end;
} Run;

enum { MAX_RUNS = 1000 };
static Run runs[MAX_RUNS];
static int run_count;

static void record_call(const Call *call) {
  int64_t valve = call->controls->filter_valve, speed = call->controls->pump_on ? call->controls->speed_percent : 0;
  const Run *last = run_count > 0 ? &runs[run_count - 1] : NULL;
  if (!last || last->valve != valve || last->speed != speed) {
    EXPECT(run_count < MAX_RUNS);
    runs[run_count++] = (Run){.from = call->from, .valve = valve, .speed = speed};
  }

  runs[run_count - 1].to = call->to;
  runs[run_count - 1].end = *call->after;
}

// Fills `runs` from a whole season.
static void record_season(char *timer) {
  run_count = 0;
  extra_watcher = record_call;
  run_season(timer);
  extra_watcher = NULL;
}

static bool is_run(const Run *run, pool_FilterValve valve, int speed, int64_t from, int64_t to) {
  return run->valve == valve && run->speed == speed && run->from == from && run->to == to;
}

static void test_one_rinse(void) {
  use_farmhouse();
  first_of_may.dust.in_filter_grams = 200;
  record_season("0-8@50");
  EXPECT(is_run(&runs[0], pool_FilterValve_rinse, 100, 0, 180));
  EXPECT(is_run(&runs[1], pool_FilterValve_waste, 100, 180, 210));
  EXPECT(is_run(&runs[2], pool_FilterValve_filter, 50, 210, 8 * HOUR));

  pool_Report rinsed = runs[0].end, settled = runs[1].end;
  EXPECT(rinsed.ledger.waste == 523 && rounds_to(rinsed.dust.in_filter_grams, 3.98, 0.01));
  EXPECT(settled.ledger.waste == 629 && settled.dust.in_filter_grams == rinsed.dust.in_filter_grams);
  EXPECT(rounds_to(settled.pump.flow_m3h, 12.649, 0.001) && rounds_to(settled.pump.watts, 753.0, 0.1));
  EXPECT(rounds_to((settled.cost.kwh - rinsed.cost.kwh) * 1000 * HOUR / 30, 753.0, 0.1));
}

static void test_filter_that_needs_three_rinses(void) {
  use_farmhouse();
  first_of_may.dust.in_filter_grams = 500;
  farmhouse.filter.rinse_liters = 2000;
  record_season("0-8@50");

  const int64_t liters[] = {431, 922, 1484};
  const double grams[] = {361.8, 212.4, 107.1};
  for (int i = 0; i < 3; i++) {
    const Run *rinse = &runs[3 * i], *settling = rinse + 1, *filtering = rinse + 2;
    int64_t start = i * 4 * MINUTE;
    EXPECT(is_run(rinse, pool_FilterValve_rinse, 100, start, start + 180));
    EXPECT(is_run(settling, pool_FilterValve_waste, 100, start + 180, start + 210));
    EXPECT(is_run(filtering, pool_FilterValve_filter, 50, start + 210, i < 2 ? start + 240 : 8 * HOUR));
    EXPECT(settling->end.ledger.waste == liters[i] && rounds_to(settling->end.dust.in_filter_grams, grams[i], 0.1));
  }

  int later_rinses = 0;
  for (int i = 9; i < run_count; i++) later_rinses += runs[i].valve == pool_FilterValve_rinse;
  EXPECT(printed.rinses == 3 + later_rinses);
}

static void test_settling_after_hours(void) {
  use_farmhouse();
  record_season("14-18");
  const Run *last_rinse = &runs[run_count - 1];
  while (last_rinse > runs && last_rinse->valve != pool_FilterValve_rinse) last_rinse--;

  int64_t september_25 = (31 + 30 + 31 + 31 + 24) * DAY, six_pm = september_25 + 18 * HOUR;
  EXPECT(is_run(last_rinse, pool_FilterValve_rinse, 100, six_pm - 120, six_pm + 60));
  EXPECT(is_run(last_rinse + 1, pool_FilterValve_waste, 100, six_pm + 60, six_pm + 90));
  EXPECT(is_run(last_rinse + 2, pool_FilterValve_filter, 0, six_pm + 90, september_25 + DAY + 14 * HOUR));
}

static void test_waste_of_a_season(void) {
  use_farmhouse();
  record_season("0-24@40,10-18@70");
  EXPECT(runs[run_count - 1].end.ledger.waste == 4402);
}

static void test_pump_that_never_runs(void) {
  use_farmhouse();
  record_season("0-0");
  EXPECT(run_count == 1);
  EXPECT(runs[0].end.cost.kwh == 0 && runs[0].end.ledger.waste == 0 && runs[0].end.ledger.tap == 22725);
}

static void run_settling_tests(void) {
  test_one_rinse();
  test_filter_that_needs_three_rinses();
  test_settling_after_hours();
  test_waste_of_a_season();
  test_pump_that_never_runs();
}

#endif
