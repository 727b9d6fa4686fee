// Plans passages and dredging in a harbor of real size, and prints how long each call takes.
// Usage: test_large [CELLS_PER_SIDE], which is at least 1000. A cell is 1 m on a side.
#include <time.h>
#include "check.h"

enum { BERTHS = 10, WIDTH_CM = 10000, GATE_CELLS = 120 };

static void lap(const char *what) {
  static clock_t last;
  clock_t now = clock();
  printf("%-22s %.2f s\n", what, (double)(now - last) / CLOCKS_PER_SEC);
  last = now;
}

static void place_berths(harbor_Cell berths[BERTHS], int side) {
  for (int i = 0; i < BERTHS; i++) berths[i] = cell(side - 60, 60 + i * (side - 120) / BERTHS);
}

// Every berth is behind a bar down the middle of the harbor, which has to be what limits it.
static void check_passages(const harbor_Chart *chart, int side, size_t berth_count, int32_t depth_cm) {
  harbor_Request request = request_from(cell(60, 60), WIDTH_CM);
  harbor_Cell berths[BERTHS];
  place_berths(berths, side);
  harbor_AnswerListOrRequestError answers =
      harbor_Chart_passages(chart, &request, (harbor_CellSlice){berths, berth_count});
  CHECK(answers.kind == harbor_AnswerListOrRequestError_ok && answers.ok.size == berth_count);
  for (size_t i = 0; i < berth_count; i++) {
    CHECK(answers.ok.data[i].kind == harbor_Answer_found);
    const harbor_Passage *found = &answers.ok.data[i].found;
    CHECK(found->depth_cm == depth_cm && found->limiting_cell.column == side / 2);
    CHECK(found->old_surveys.size == 1 && found->old_surveys.data[0].id == 1);
    harbor_Waypoint end = found->route.data[found->route.size - 1];
    CHECK(end.x == 2 * berths[i].column + 1 && end.y == 2 * berths[i].row + 1);
  }
  harbor_drop_AnswerList(&answers.ok);
}

// Checks each berth's cuts against the chart and its volume, and that it has this many of them.
static void check_dredging(const harbor_Chart *chart, int side, int32_t depth_cm, size_t fewest, size_t most) {
  harbor_Request request = request_from(cell(60, 60), WIDTH_CM);
  harbor_Cell berths[BERTHS];
  place_berths(berths, side);
  harbor_DredgingAnswerListOrDredgingError answers = harbor_Chart_dredging_plans(
      chart, &request, (harbor_CellSlice){berths, BERTHS}, depth_cm, (harbor_CellSlice){NULL, 0});
  CHECK(answers.kind == harbor_DredgingAnswerListOrDredgingError_ok && answers.ok.size == BERTHS);
  for (size_t i = 0; i < BERTHS; i++) {
    CHECK(answers.ok.data[i].kind == harbor_DredgingAnswer_found);
    const harbor_DredgingPlan *plan = &answers.ok.data[i].found;
    size_t count = 0;
    int64_t total_cm = 0;
    for (size_t j = 0; j < plan->shoals.size; j++) {
      const harbor_CutList *cuts = &plan->shoals.data[j].cuts;
      for (const harbor_Cut *cut = cuts->data; cut < cuts->data + cuts->size; cut++) {
        CHECK(cut->depth_cm == harbor_Chart_sounding(chart, &cut->cell).value.depth_cm);
        CHECK(cut->cut_cm > 0 && cut->depth_cm + cut->cut_cm == depth_cm);
        total_cm += cut->cut_cm;
      }
      count += cuts->size;
    }
    CHECK(fewest <= count && count <= most && plan->volume_m3 == (total_cm + 99) / 100);
  }
  harbor_drop_DredgingAnswerList(&answers.ok);
}

int main(int argc, char **argv) {
  int side = argc > 1 ? atoi(argv[1]) : 2000;
  CHECK(side >= 1000);
  harbor_Reading *readings = malloc((size_t)side * side * sizeof *readings);
  CHECK(readings);

  // The bed is rough and shoals toward the berths, so that many depths are in play.
  size_t count = 0;
  for (int row = 0; row < side; row++) {
    for (int column = 0; column < side; column++) {
      int bed = 1500 + (2 * side - column - row) / 4 + rand() % 50;
      readings[count++] = reading(column, row, column == side / 2 ? 700 : bed);
    }
  }
  lap("making the readings");

  harbor_Chart chart = new_chart(side, side, 100);
  add(&chart, 1, 2020, readings, count);
  lap("adding them");

  for (int i = 0; i < GATE_CELLS; i++) readings[i] = reading(side / 2, side - 200 + i, 1400);
  add(&chart, 2, 2026, readings, GATE_CELLS);
  free(readings);
  check_passages(&chart, side, BERTHS, 1400);
  lap("ten berths");

  CHECK(harbor_Chart_withdraw(&chart, 2));
  lap("withdrawing a survey");
  check_passages(&chart, side, 1, 700);
  lap("one berth");

  harbor_Cell on_bar = cell(side / 2, side - 1);
  CHECK(harbor_Chart_correct(&chart, 1, -30).kind == harbor_NothingOrCorrectionError_ok);
  lap("correcting a survey");
  CHECK(harbor_Chart_sounding(&chart, &on_bar).value.depth_cm == 670);
  CHECK(harbor_Chart_correct(&chart, 1, 30).kind == harbor_NothingOrCorrectionError_ok);
  lap("correcting it back");
  CHECK(harbor_Chart_sounding(&chart, &on_bar).value.depth_cm == 700);

  // Only the bar is too shallow, so the least work is a gap of exactly the vessel's width.
  check_dredging(&chart, side, 1200, WIDTH_CM / 100, WIDTH_CM / 100);
  lap("dredging the bar");

  // This is the slow case, in which every move takes work.
  check_dredging(&chart, side, 2 * side, (size_t)(side - 120) * WIDTH_CM / 100, (size_t)2 * side * WIDTH_CM / 100);
  lap("dredging all the way");
  harbor_drop_Chart(&chart);
}
