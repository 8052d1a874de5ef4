// Tallies what happens in a season, and prints it as a row of the table. The daemon decides nothing by these figures.
#ifndef SEASON_TABLE_H
#define SEASON_TABLE_H

#include <math.h>
#include <stdio.h>

#include "../farmhouse.h"
#include "../summer.h"
#include "daemon.h"

enum { SWIM_HOUR = 17, WARM_CELSIUS = 26 };

// ---- Tallying ----

// What the table needs that the library's last report doesn't have.
typedef struct {
  int clear_days, warm_days;
  double celsius_total;
  int rinses;
  bool was_rinsing, is_rinse_counted;
  int seconds_too_slow_for_roof;
  int seconds_full, most_seconds_full;  // How long the rinse warning has been on without a break, and its longest.
} Tally;

// A rinse and its settling run count once, as soon as either sends water to waste.
static void count_rinse(Tally *tally, const Command *command, bool has_wasted_water) {
  bool is_rinsing = command->valve == pool_FilterValve_rinse;
  if (is_rinsing && !tally->was_rinsing) tally->is_rinse_counted = false;
  tally->was_rinsing = is_rinsing;

  if (has_wasted_water && !tally->is_rinse_counted) {
    tally->rinses++;
    tally->is_rinse_counted = true;
  }
}

// The filter is full from the report that brings the warning to the first without it.
static void time_full_filter(Tally *tally, const Command *command, const pool_Report *before) {
  tally->seconds_full = before->warnings.rinse_filter ? tally->seconds_full + command->seconds : 0;
  if (tally->seconds_full > tally->most_seconds_full) tally->most_seconds_full = tally->seconds_full;
}

static void time_missed_sun(Tally *tally, const Command *command) {
  if (command->is_too_slow_for_roof) tally->seconds_too_slow_for_roof += command->seconds;
}

static void tally_swim(Tally *tally, const pool_Report *report) {
  tally->clear_days += report->clarity == pool_Clarity_clear;
  tally->warm_days += report->celsius >= WARM_CELSIUS;
  tally->celsius_total += report->celsius;
}

// ---- Printing ----

static void print_heading(int name_width) {
  printf("Of %d days at %d:00, how many were clear, and how many were %d C or warmer:\n", SEASON_DAYS, SWIM_HOUR,
         WARM_CELSIUS);
  printf("%-*s %6s %6s %7s %6s %7s %7s %7s %7s %7s %7s\n", name_width, "pump hours", "clear", "warm", "mean C", "kWh",
         "EUR", "rinses", "tap L", "EUR", "net L", "EUR");
}

// Without this, the owner would blame the timer for what the pool's equipment did.
static void print_pump_trouble(pool_PumpTime time) {
  if (time.no_suction_seconds == 0 && time.blocked_seconds == 0) return;
  printf("  The pump ran dry for %.0f minutes, and was blocked for %.0f.\n", ceil(time.no_suction_seconds / 60.0),
         ceil(time.blocked_seconds / 60.0));
}

static void print_missed_sun(int hours) {
  if (hours == 0) return;
  printf("  The pump was too slow for the roof during %d hour%s of useful sun.\n", hours, hours == 1 ? "" : "s");
}

// Without this, a season with too few rinses would just look cheap.
static void print_full_filter(int days) {
  if (days < 2) return;
  printf("  The filter stayed full for %d days in a row.\n", days);
}

// At the season's last price. Half a cent rounds up, as it does in the library.
static double euros_for_water(int64_t liters) {
  int64_t millionths_of_a_cent = liters * tariff_at(SEASON_DAYS - 1, 23).water_per_m3;
  return floor((millionths_of_a_cent + 500000) / 1e6) / 100;
}

// Prints a timer's row, and any lines under it.
static void print_row(const char *name, int name_width, const Tally *tally, const pool_Report *last) {
  // The tap's liters alone would flatter a timer that happens to leave the pool low.
  int64_t net_liters = last->ledger.tap + last->ledger.start - last->liters;
  printf("%-*s %6d %6d %7.1f %6.0f %7.2f %7d %7lld %7.2f %7lld %7.2f\n", name_width, name, tally->clear_days,
         tally->warm_days, tally->celsius_total / SEASON_DAYS, last->cost.kwh, last->cost.electricity / 100.0,
         tally->rinses, (long long)last->ledger.tap, last->cost.water / 100.0, (long long)net_liters,
         euros_for_water(net_liters));
  print_pump_trouble(last->pump_time);
  print_missed_sun(tally->seconds_too_slow_for_roof / HOUR);
  print_full_filter(tally->most_seconds_full / DAY);
}

#endif
