// Tests requests that run out of memory, made as README.md says.
#include "meter.h"

// What the latest request gave for its first berth.
static int64_t shown;

static void use_passages(const harbor_AnswerListOrRequestError *answers) {
  CHECK(answers->kind == harbor_AnswerListOrRequestError_ok);
  CHECK(answers->ok.data[0].kind == harbor_Answer_found);
  shown = answers->ok.data[0].found.depth_cm;
}

static void use_plans(const harbor_DredgingAnswerListOrDredgingError *answers) {
  CHECK(answers->kind == harbor_DredgingAnswerListOrDredgingError_ok);
  CHECK(answers->ok.data[0].kind == harbor_DredgingAnswer_found);
  shown = answers->ok.data[0].found.volume_m3;
}

static harbor_TryStatus ask_for_passages(const harbor_Chart *chart, const harbor_Request *request,
                                         harbor_CellSlice berths) {
  harbor_AnswerListOrRequestError answers;
  harbor_TryStatus status = harbor_TRY(NULL, answers = harbor_Chart_passages(chart, request, berths));
  if (status != harbor_RETURNED) return status;
  use_passages(&answers);
  if (answers.kind == harbor_AnswerListOrRequestError_ok) harbor_drop_AnswerList(&answers.ok);
  return status;
}

static harbor_TryStatus ask_for_plans(const harbor_Chart *chart, const harbor_Request *request,
                                      harbor_CellSlice berths, int32_t depth_cm, harbor_CellSlice protect) {
  harbor_DredgingAnswerListOrDredgingError answers;
  harbor_TryStatus status =
      harbor_TRY(NULL, answers = harbor_Chart_dredging_plans(chart, request, berths, depth_cm, protect));
  if (status != harbor_RETURNED) return status;
  use_plans(&answers);
  if (answers.kind == harbor_DredgingAnswerListOrDredgingError_ok) harbor_drop_DredgingAnswerList(&answers.ok);
  return status;
}

static harbor_Request request_from(harbor_Cell entrance, int32_t width_cm) {
  return (harbor_Request){entrance, width_cm, .old_before = {.year = 2025, .month = 1, .day = 1}};
}

static void test_a_passage_still_fits_after_a_plan_that_does_not(void) {
  enum { SIDE = 2000 };
  harbor_Reading *readings = malloc(SIDE * SIDE * sizeof *readings);
  CHECK(readings);
  for (int i = 0; i < SIDE * SIDE; i++) readings[i] = reading(i % SIDE, i / SIDE, 1100);
  harbor_Chart chart = new_chart(SIDE, SIDE, 100);
  add(&chart, 1, 2026, readings, SIDE * SIDE);
  free(readings);

  harbor_Request request = request_from(cell(60, 60), 10000);
  harbor_Cell berth = cell(1900, 1900);
  harbor_CellSlice berths = {&berth, 1};
  size_t before = meter.held;
  meter.allowed = 400 * 1000 * 1000;
  CHECK(ask_for_passages(&chart, &request, berths) == harbor_RETURNED && shown == 1100);
  CHECK(ask_for_plans(&chart, &request, berths, 1200, (harbor_CellSlice){NULL, 0}) == harbor_OUT_OF_MEMORY);
  CHECK(meter.held == before);

  shown = 0;
  CHECK(ask_for_passages(&chart, &request, berths) == harbor_RETURNED && shown == 1100);
  meter.allowed = SIZE_MAX;
  harbor_drop_Chart(&chart);
}

int main(void) {
  harbor_use_allocator(&metered);
  test_a_passage_still_fits_after_a_plan_that_does_not();
  CHECK(meter.held == 0);
}
