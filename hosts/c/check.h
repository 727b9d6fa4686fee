// What the tests in C share.
#ifndef CHECK_H
#define CHECK_H

#include <stdio.h>
#include <stdlib.h>
#include "harbor.h"

#define CHECK(condition)                                                      \
  do {                                                                        \
    if (!(condition)) {                                                       \
      fprintf(stderr, "%s:%d: failed: %s\n", __FILE__, __LINE__, #condition); \
      exit(1);                                                                \
    }                                                                         \
  } while (0)

static inline harbor_Chart new_chart(int32_t columns, int32_t rows, int32_t cell_cm) {
  harbor_ChartOrChartError made = harbor_Chart_new(columns, rows, cell_cm);
  CHECK(made.kind == harbor_ChartOrChartError_ok);
  return made.ok;
}

static inline void add(harbor_Chart *chart, int64_t id, uint16_t year, harbor_Reading *readings, size_t count) {
  harbor_Survey survey = {
    .id = id,
    .date = {.year = year, .month = 6, .day = 15},
    .readings = {.data = readings, .size = count},
  };
  CHECK(harbor_Chart_add(chart, &survey).kind == harbor_NothingOrSurveyError_ok);
}

static inline harbor_Cell cell(int32_t column, int32_t row) {
  return (harbor_Cell){.column = column, .row = row};
}

static inline harbor_Reading reading(int32_t column, int32_t row, int32_t depth_cm) {
  return (harbor_Reading){.cell = cell(column, row), .depth_cm = depth_cm};
}

static inline harbor_SoundingOrNone sounding(const harbor_Chart *chart, harbor_Cell at) {
  return harbor_Chart_sounding(chart, &at);
}

// A survey from before 2025 is old.
static inline harbor_Request request_from(harbor_Cell entrance, int32_t width_cm) {
  return (harbor_Request){
    .entrance = entrance,
    .width_cm = width_cm,
    .old_before = {.year = 2025, .month = 1, .day = 1},
  };
}

#endif
