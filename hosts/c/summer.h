// A made-up summer in inland Spain, from May to September. Put your own weather and prices here.
// Day 0 is the first of May, and the hours count from midnight.
#ifndef SUMMER_H
#define SUMMER_H

#include <math.h>

#include "pool.h"

enum { SEASON_DAYS = 153 };

// This is asked about every minute, and more than once, so the same time has to give the same weather.
static pool_Weather weather_at(int day, double hour) {
  double midsummer = sin(M_PI * (day + 25) / 215);
  double afternoon = cos(2 * M_PI * (hour - 17) / 24);
  double daylight_hours = 13.3 + 1.6 * cos(2 * M_PI * (day - 51) / 200);
  double from_noon = (hour - 14.2) / daylight_hours;  // The sun is highest after 14:00 in Spain.
  bool is_stormy = day % 41 == 12, is_calima = day % 37 >= 35;
  double clear_sun = fabs(from_noon) < 0.5 ? (30 + 60 * daylight_hours) * cos(M_PI * from_noon) : 0;

  return (pool_Weather){
    .air_celsius = 10 + 17 * midsummer + 7 * afternoon + (is_calima ? 3 : is_stormy ? -5 : 0),
    .humidity_percent = is_stormy ? 85 : 65 - 20 * midsummer - 18 * afternoon,
    .wind_m_per_second = is_stormy ? 2.5 : 0.8 + 0.4 * afternoon,
    .sun_watts_per_m2 = clear_sun * (is_stormy ? 0.3 : is_calima ? 0.7 : 0.92),
    .rain_mm_per_hour = is_stormy && hour >= 16 && hour < 19 ? 8 : 0,
    .dust_mg_per_m2_hour = is_calima ? 100 : 8,
  };
}

// The three periods of Spain's household tariff. The first of May is taken to be a Saturday.
// Prices are whole numbers, in which 100000 is a euro.
static pool_Tariff tariff_at(int day, int hour) {
  bool is_cheap = day % 7 < 2 || hour < 8;
  bool is_peak = (hour >= 10 && hour < 14) || (hour >= 18 && hour < 22);
  return (pool_Tariff){.electricity_per_kwh = is_cheap ? 9000 : is_peak ? 24000 : 15000, .water_per_m3 = 180000};
}

#endif
