// A daemon from before the library had speeds. It prints its reports to the last bit, and old_daemon.txt is what it
// printed with the library of that time. Its fields are given by position, so a new one has to come after them.
#pragma GCC diagnostic ignored "-Wmissing-field-initializers"
#include <stdio.h>

#include "pool.h"

int main(void) {
  pool_Design design = {
    {32, 1500, 1320, 1000, 1350}, {160.1, 500.1, 20.1, 900.1}, 60, {30, 100, 200, 0.8, 400}, {20, 0.8, 18, 30, 4}, 15, 18,
  };
  pool_PoolOrOutOfRange made = pool_Pool_new(&design, &(pool_Start){44800, 18, {90, 600}});
  if (made.kind != pool_PoolOrOutOfRange_ok) return 1;

  pool_Weather weather = {30, 35, 1, 900, 2, 100};
  pool_Tariff tariff = {18250, 180000};
  const pool_Controls commands[] = {
    {true, {true}, pool_FilterValve_filter, false, false},
    {true, {true}, pool_FilterValve_filter, true, true},
    {true, {true}, pool_FilterValve_rinse, false, false},
    {true, {true}, pool_FilterValve_recirculate, true, false},
    {true, {true}, pool_FilterValve_closed, false, false},
    {true, {true}, pool_FilterValve_waste, false, false},
    {false, {true}, pool_FilterValve_filter, false, true},
  };

  for (size_t i = 0; i < sizeof commands / sizeof *commands; i++) {
    pool_ReportOrOutOfRange result = pool_Pool_advance(&made.ok, 607, &weather, &tariff, &commands[i]);
    if (result.kind != pool_ReportOrOutOfRange_ok) return 1;
    pool_Report report = result.ok;
    printf("state %d, %a m3/h, %a kPa, %a W, %a kWh\n", report.pump.state, report.pump.flow_m3h, report.pump.kpa,
           report.pump.watts, report.cost.kwh);
    printf("  %lld L, %a C, %a g in the water, %a g in the filter\n", (long long)report.liters, report.celsius,
           report.dust.in_water_grams, report.dust.in_filter_grams);
  }
}
