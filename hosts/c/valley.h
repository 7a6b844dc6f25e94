// A made-up valley and a day's sun, which stand in for what a mapping tool keeps.
#pragma once
#include <math.h>
#include "sunhours.h"

static const double PI = 3.14159265358979323846;

// The ground in millimeters, where `east` and `south` run from 0 to 1 across the map. The valley
// winds from north to south, with a peak on its east side.
static int32_t valley_elevation(double east, double south) {
  double from_middle = east - 0.5 - 0.12 * sin(6 * south);
  double wall = fmax(fabs(from_middle) - 0.12, 0) * (1500 + 300 * sin(20 * south));
  double peak = 900 * exp(-(pow(east - 0.78, 2) + pow(south - 0.75, 2)) / 0.012);
  return (int32_t)lround(1000 * (5300 - 60 * south + wall + peak));
}

// Fills a table with the sun's positions at even intervals from midnight to midnight. The latitude
// and the sun's declination are in degrees, and `rows` has to divide 1,440.
static void fill_sun_table(sunhours_Sun *suns, int rows, double latitude, double declination) {
  double lat = latitude * PI / 180, dec = declination * PI / 180;
  for (int row = 0; row < rows; row++) {
    double hour_angle = 2 * PI * (row + 0.5) / rows - PI;
    double up = sin(lat) * sin(dec) + cos(lat) * cos(dec) * cos(hour_angle);
    double north = cos(lat) * sin(dec) - sin(lat) * cos(dec) * cos(hour_angle);
    double east = -cos(dec) * sin(hour_angle);
    suns[row] = (sunhours_Sun){
      .azimuth = lround(18000 + atan2(-east, -north) * 18000 / PI),
      .altitude = lround(asin(up) * 18000 / PI),
      .minutes = 1440 / rows,
    };
  }
}
