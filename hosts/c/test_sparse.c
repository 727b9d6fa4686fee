// Tests that unsurveyed cells don't make each further berth slower, and prints the times.
// Usage: test_sparse [UNIT]. Channels are 30 units wide, and a unit is 2 cells unless it's given.
#include <time.h>
#include "meter.h"

enum { BERTHS = 20 };

static int unit = 2;

typedef struct {
  int columns, rows;
  bool *is_water;
  harbor_Cell entrance, berths[BERTHS];
} Harbor;

// From here on, lengths and places are in units.
static Harbor new_harbor(int columns, int rows) {
  Harbor harbor = {columns * unit, rows * unit, .entrance = cell(6 * unit, 15 * unit)};
  harbor.is_water = calloc((size_t)harbor.columns * harbor.rows, sizeof(bool));
  CHECK(harbor.is_water);
  return harbor;
}

static void flood(Harbor *harbor, int left, int top, int columns, int rows) {
  for (size_t row = top * unit; row < (size_t)(top + rows) * unit; row++) {
    for (int column = left * unit; column < (left + columns) * unit; column++) {
      harbor->is_water[row * harbor->columns + column] = true;
    }
  }
}

static void place_berths(Harbor *harbor, int column, int row, int across, int along) {
  for (int i = 0; i < BERTHS; i++) harbor->berths[i] = cell((column + across * i) * unit, (row + along * i) * unit);
}

// A channel along the top of the chart, with its berths at the far end.
static Harbor strip(int columns, int rows, int length) {
  Harbor harbor = new_harbor(columns, rows);
  flood(&harbor, 0, 0, length, 30);
  place_berths(&harbor, length - 10, 24, -10, 0);
  return harbor;
}

static Harbor corner(int side) {
  Harbor harbor = new_harbor(side, side);
  flood(&harbor, 0, 0, side, 30);
  flood(&harbor, side - 30, 0, 30, side);
  place_berths(&harbor, side - 6, side - 10, 0, -10);
  return harbor;
}

// Joins two squares that are as wide as a channel, given by their top left corners.
static void dig(Harbor *harbor, harbor_Cell from, harbor_Cell to) {
  int across = to.column - from.column, along = to.row - from.row, steps = abs(across) + abs(along) + 1;
  for (int i = 0; i <= steps; i++) {
    flood(harbor, from.column + across * i / steps, from.row + along * i / steps, 30, 30);
  }
}

// A channel that doubles back and crosses itself on its way to a quay at the bottom, among patches
// and spot soundings. So neither the chart nor any of its rows can be cropped.
static Harbor random_harbor(unsigned seed) {
  srand(seed);
  int columns = 2000 + rand() % 500, rows = 2000 + rand() % 500, quay = rand() % (columns - 250);
  Harbor harbor = new_harbor(columns, rows);
  flood(&harbor, 0, 0, 30, 30);
  harbor_Cell at = cell(0, 0);
  for (int bends = 1 + rand() % 3; bends >= 0; bends--) {
    int column = bends > 0 ? rand() % (columns - 30) : quay, row = rand() % (rows - 70);
    dig(&harbor, at, cell(column, row));
    at = cell(column, row);
  }
  dig(&harbor, at, cell(quay, rows - 30));
  flood(&harbor, quay, rows - 30, 250, 30);
  place_berths(&harbor, quay + 240, rows - 6, -10, 0);

  for (int i = 0; i < 300; i++) {
    int side = i < 10 ? 1 + rand() % 30 : 1, left = rand() % (columns - 30), top = rand() % (rows - 70);
    flood(&harbor, left, top, side, side);
  }
  return harbor;
}

static size_t count_water(const Harbor *harbor) {
  size_t count = 0;
  for (size_t i = 0; i < (size_t)harbor->columns * harbor->rows; i++) count += harbor->is_water[i];
  return count;
}

// Each berth has a shoal of two cells, with a depth of its own, so they share as little work as can be.
static harbor_Chart chart_of(const Harbor *harbor) {
  harbor_Chart chart = new_chart(harbor->columns, harbor->rows, 100);
  harbor_Reading *readings = malloc(count_water(harbor) * sizeof *readings);
  CHECK(readings);
  size_t count = 0;
  for (size_t i = 0; i < (size_t)harbor->columns * harbor->rows; i++) {
    if (harbor->is_water[i]) readings[count++] = reading(i % harbor->columns, i / harbor->columns, 1400);
  }
  add(&chart, 1, 2025, readings, count);

  for (int i = 0; i < 2 * BERTHS; i++) {
    harbor_Cell berth = harbor->berths[i / 2];
    readings[i] = reading(berth.column + i % 2, berth.row, 1000 + 10 * (i / 2));
  }
  add(&chart, 2, 2026, readings, 2 * BERTHS);
  free(readings);
  return chart;
}

// The processor's time, and all the memory that was asked for, which a busy machine doesn't change.
typedef struct { double seconds, megabytes; } Cost;

// Checks the passages to the first few berths.
static Cost cost_of_passages(const Harbor *harbor, const harbor_Chart *chart, int count) {
  harbor_Request request = request_from(harbor->entrance, 1000 * unit);
  clock_t start = clock();
  meter.taken = 0;
  harbor_AnswerListOrRequestError answers =
      harbor_Chart_passages(chart, &request, (harbor_CellSlice){harbor->berths, count});
  Cost cost = {(double)(clock() - start) / CLOCKS_PER_SEC, meter.taken / 1e6};

  CHECK(answers.kind == harbor_AnswerListOrRequestError_ok);
  for (int i = 0; i < count; i++) {
    CHECK(answers.ok.data[i].kind == harbor_Answer_found);
    const harbor_Passage *found = &answers.ok.data[i].found;
    CHECK(found->depth_cm == 1000 + 10 * i);
    CHECK(found->limiting_cell.column == harbor->berths[i].column);
    CHECK(found->limiting_cell.row == harbor->berths[i].row);
  }
  harbor_drop_AnswerList(&answers.ok);
  return cost;
}

// Compares the harbor with a straight channel that has as much water, and no land.
static void test_land_costs_further_berths_nothing(const char *name, Harbor harbor) {
  int length = count_water(&harbor) / (30 * unit * unit);
  Harbor straight = strip(length, 30, length);
  harbor_Chart chart = chart_of(&harbor), straight_chart = chart_of(&straight);

  // A busy machine can spoil one set of times, but land would show in them all.
  for (int tries = 1;; tries++) {
    Cost without_land = cost_of_passages(&straight, &straight_chart, BERTHS);
    Cost first = cost_of_passages(&harbor, &chart, 1), all = cost_of_passages(&harbor, &chart, BERTHS);
    printf("%s: one berth %.2f s, all %.2f s, and without land %.2f s\n", name, first.seconds, all.seconds,
           without_land.seconds);
    fflush(stdout);

    CHECK(all.megabytes < first.megabytes + 2 * without_land.megabytes);
    if (all.seconds < 2 * first.seconds + 3 * without_land.seconds) break;
    CHECK(tries < 3);
  }

  harbor_drop_Chart(&chart);
  harbor_drop_Chart(&straight_chart);
  free(harbor.is_water);
  free(straight.is_water);
}

int main(int argc, char **argv) {
  harbor_use_allocator(&metered);
  if (argc > 1) unit = atoi(argv[1]);
  CHECK(unit >= 1);
  test_land_costs_further_berths_nothing("a strip", strip(600, 600, 300));
  test_land_costs_further_berths_nothing("a corner", corner(800));

  // These are larger, so they keep to one size.
  unit = 1;
  for (unsigned seed = 1; seed <= 5; seed++) {
    test_land_costs_further_berths_nothing("a random harbor", random_harbor(seed));
  }
}
