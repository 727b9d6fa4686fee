// Tests that unsurveyed cells don't make each further berth slower, and prints the times.
// Usage: test_sparse [UNIT]. Channels are 30 units wide, and a unit is 2 cells unless it's given.
#include <time.h>
#include "check.h"

enum { BERTHS = 20 };

static int unit = 2;

typedef struct {
  int columns, rows;
  bool *is_water;
  harbor_Cell entrance, berths[BERTHS];
} Harbor;

// From here on, lengths and places are in units.
static Harbor new_harbor(int columns, int rows) {
  Harbor harbor = {columns * unit, rows * unit, .entrance = cell(6 * unit, 15 * unit)};
  harbor.is_water = calloc((size_t)harbor.columns * harbor.rows, sizeof(bool));
  CHECK(harbor.is_water);
  return harbor;
}

static void flood(Harbor *harbor, int left, int top, int columns, int rows) {
  for (size_t row = top * unit; row < (size_t)(top + rows) * unit; row++) {
    for (int column = left * unit; column < (left + columns) * unit; column++) {
      harbor->is_water[row * harbor->columns + column] = true;
    }
  }
}

static void place_berths(Harbor *harbor, int column, int row, int across, int along) {
  for (int i = 0; i < BERTHS; i++) harbor->berths[i] = cell((column + across * i) * unit, (row + along * i) * unit);
}

// A channel along the top of the chart, with its berths at the far end.
static Harbor strip(int columns, int rows, int length) {
  Harbor harbor = new_harbor(columns, rows);
  flood(&harbor, 0, 0, length, 30);
  place_berths(&harbor, length - 10, 24, -10, 0);
  return harbor;
}

static Harbor corner(int side) {
  Harbor harbor = new_harbor(side, side);
  flood(&harbor, 0, 0, side, 30);
  flood(&harbor, side - 30, 0, 30, side);
  place_berths(&harbor, side - 6, side - 10, 0, -10);
  return harbor;
}

static size_t count_water(const Harbor *harbor) {
  size_t count = 0;
  for (size_t i = 0; i < (size_t)harbor->columns * harbor->rows; i++) count += harbor->is_water[i];
  return count;
}

// Each berth has a shoal of two cells, with a depth of its own, so they share as little work as can be.
static harbor_Chart chart_of(const Harbor *harbor) {
  harbor_Chart chart = new_chart(harbor->columns, harbor->rows, 100);
  harbor_Reading *readings = malloc(count_water(harbor) * sizeof *readings);
  CHECK(readings);
  size_t count = 0;
  for (size_t i = 0; i < (size_t)harbor->columns * harbor->rows; i++) {
    if (harbor->is_water[i]) readings[count++] = reading(i % harbor->columns, i / harbor->columns, 1400);
  }
  add(&chart, 1, 2025, readings, count);

  for (int i = 0; i < 2 * BERTHS; i++) {
    harbor_Cell berth = harbor->berths[i / 2];
    readings[i] = reading(berth.column + i % 2, berth.row, 1000 + 10 * (i / 2));
  }
  add(&chart, 2, 2026, readings, 2 * BERTHS);
  free(readings);
  return chart;
}

// Checks the passages to the first few berths, and returns the processor's seconds.
static double time_passages(const Harbor *harbor, const harbor_Chart *chart, int count) {
  harbor_Request request = {harbor->entrance, 1000 * unit, .old_before = {.year = 2025, .month = 1, .day = 1}};
  clock_t start = clock();
  harbor_AnswerListOrRequestError answers =
      harbor_Chart_passages(chart, &request, (harbor_CellSlice){harbor->berths, count});
  double seconds = (double)(clock() - start) / CLOCKS_PER_SEC;

  CHECK(answers.kind == harbor_AnswerListOrRequestError_ok);
  for (int i = 0; i < count; i++) {
    CHECK(answers.ok.data[i].kind == harbor_Answer_found);
    const harbor_Passage *found = &answers.ok.data[i].found;
    CHECK(found->depth_cm == 1000 + 10 * i);
    CHECK(found->limiting_cell.column == harbor->berths[i].column);
    CHECK(found->limiting_cell.row == harbor->berths[i].row);
  }
  harbor_drop_AnswerList(&answers.ok);
  return seconds;
}

// Compares the harbor with a straight channel that has as much water, and no land.
static void test_land_costs_further_berths_nothing(const char *name, Harbor harbor) {
  int length = count_water(&harbor) / (30 * unit * unit);
  Harbor straight = strip(length, 30, length);
  harbor_Chart chart = chart_of(&straight);
  double without_land = time_passages(&straight, &chart, BERTHS);
  harbor_drop_Chart(&chart);

  chart = chart_of(&harbor);
  double first = time_passages(&harbor, &chart, 1), all = time_passages(&harbor, &chart, BERTHS);
  harbor_drop_Chart(&chart);
  printf("%s: one berth %.2f s, all %.2f s, and without land %.2f s\n", name, first, all, without_land);
  fflush(stdout);

  // Each term is doubled or more, to allow for a busy machine.
  CHECK(all < 2 * first + 3 * without_land);
  free(harbor.is_water);
  free(straight.is_water);
}

int main(int argc, char **argv) {
  if (argc > 1) unit = atoi(argv[1]);
  CHECK(unit >= 1);
  test_land_costs_further_berths_nothing("a strip", strip(600, 600, 300));
  test_land_costs_further_berths_nothing("a corner", corner(800));
}
