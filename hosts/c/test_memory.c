// Tests calls that run out of memory. Requests are made as README.md says, except in the last test.
#include "meter.h"

// What the latest request gave: its first berth's depth or volume, and a digest of every answer.
static int64_t shown;
static uint64_t digest;

static void mix(int64_t value) { digest = (digest ^ (uint64_t)value) * 1099511628211u + 1; }

static void mix_route(const harbor_WaypointList *route, const harbor_OldSurveyList *old) {
  for (size_t i = 0; i < route->size; i++) mix(route->data[i].x), mix(route->data[i].y);
  for (size_t i = 0; i < old->size; i++) mix(old->data[i].id);
}

static void use_passages(const harbor_AnswerListOrRequestError *answers) {
  digest = answers->kind;
  if (answers->kind != harbor_AnswerListOrRequestError_ok) return;
  for (size_t i = 0; i < answers->ok.size; i++) {
    mix(answers->ok.data[i].kind);
    if (answers->ok.data[i].kind != harbor_Answer_found) continue;
    const harbor_Passage *found = &answers->ok.data[i].found;
    if (i == 0) shown = found->depth_cm;
    mix(found->depth_cm), mix(found->limiting_cell.column), mix(found->limiting_cell.row);
    mix_route(&found->route, &found->old_surveys);
  }
}

static void use_plans(const harbor_DredgingAnswerListOrDredgingError *answers) {
  digest = answers->kind;
  if (answers->kind != harbor_DredgingAnswerListOrDredgingError_ok) return;
  for (size_t i = 0; i < answers->ok.size; i++) {
    mix(answers->ok.data[i].kind);
    if (answers->ok.data[i].kind != harbor_DredgingAnswer_found) continue;
    const harbor_DredgingPlan *plan = &answers->ok.data[i].found;
    if (i == 0) shown = plan->volume_m3;
    mix(plan->volume_m3);
    for (size_t j = 0; j < plan->shoals.size; j++) mix(plan->shoals.data[j].cuts.size);
    mix_route(&plan->route, &plan->old_surveys);
  }
}

// test/readme.sh copies ask_for_passages and ask_for_plans to here from README.md.
#include "readme_requests.h"

static void test_a_passage_still_fits_after_a_plan_that_does_not(void) {
  enum { SIDE = 2000 };
  harbor_Reading *readings = malloc(SIDE * SIDE * sizeof *readings);
  CHECK(readings);
  for (int i = 0; i < SIDE * SIDE; i++) readings[i] = reading(i % SIDE, i / SIDE, 1100);
  harbor_Chart chart = new_chart(SIDE, SIDE, 100);
  add(&chart, 1, 2026, readings, SIDE * SIDE);
  free(readings);

  harbor_Request request = request_from(cell(60, 60), 10000);
  harbor_Cell berth = cell(1900, 1900);
  harbor_CellSlice berths = {&berth, 1};
  size_t before = meter.held;
  meter.allowed = 400 * 1000 * 1000;
  CHECK(ask_for_passages(&chart, &request, berths) == harbor_RETURNED && shown == 1100);
  CHECK(ask_for_plans(&chart, &request, berths, 1200, (harbor_CellSlice){NULL, 0}) == harbor_OUT_OF_MEMORY);
  CHECK(meter.held == before);

  shown = 0;
  CHECK(ask_for_passages(&chart, &request, berths) == harbor_RETURNED && shown == 1100);
  meter.allowed = SIZE_MAX;
  harbor_drop_Chart(&chart);
}

enum { COLUMNS = 40, ROWS = 12, BERTHS = 5 };

// Asks for passages, or for plans, in a way that depends only on the seed. One in eight is refused.
static harbor_TryStatus ask(const harbor_Chart *chart, unsigned seed, bool is_plan) {
  harbor_Cell berths[BERTHS], pipeline = cell(seed % COLUMNS, 5);
  for (unsigned i = 0; i < BERTHS; i++) berths[i] = cell((seed + 9 * i) % COLUMNS, (seed + 5 * i) % ROWS);
  harbor_Request request = request_from(cell(2, 6), seed % 8 == 0 ? 0 : 100 + 100 * (seed % 3));
  harbor_CellSlice all = {berths, BERTHS};
  if (is_plan) return ask_for_plans(chart, &request, all, 1200, (harbor_CellSlice){&pipeline, 1});
  return ask_for_passages(chart, &request, all);
}

// However a request ends, it holds nothing afterwards, and the chart gives the same answers.
static void test_each_allocation_of_any_request_may_fail(unsigned seed) {
  srand(seed);
  harbor_Chart chart = new_chart(COLUMNS, ROWS, 100);
  for (int id = 1; id <= 3; id++) {
    harbor_Reading readings[COLUMNS * ROWS];
    size_t count = 0;
    for (int i = 0; i < COLUMNS * ROWS; i++) {
      if (rand() % 4 > 0) readings[count++] = reading(i % COLUMNS, i / COLUMNS, 1000 + 100 * (rand() % 5));
    }
    add(&chart, id, 2022 + id, readings, count);
  }

  size_t before = meter.held;
  for (int is_plan = 0; is_plan <= 1; is_plan++) {
    CHECK(ask(&chart, seed, is_plan) == harbor_RETURNED && meter.held == before);
    uint64_t expected = digest;
    for (size_t successes = 0;; successes++) {
      meter.allocations_left = successes;
      harbor_TryStatus status = ask(&chart, seed, is_plan);
      meter.allocations_left = SIZE_MAX;
      CHECK(meter.held == before);
      if (status == harbor_RETURNED) break;
      CHECK(status == harbor_OUT_OF_MEMORY);
      CHECK(ask(&chart, seed, is_plan) == harbor_RETURNED && digest == expected);
    }
    CHECK(digest == expected);
  }

  // The chart can still be changed, and freed.
  CHECK(harbor_Chart_withdraw(&chart, 2));
  harbor_drop_Chart(&chart);
}

// A chart with a heap of its own outlasts a request that runs out. An add that does gives it all back.
static void test_a_chart_with_a_heap(void) {
  static harbor_Heap heap;
  static harbor_Chart chart;
  static harbor_Reading readings[100000];
  for (int i = 0; i < 100000; i++) readings[i] = reading(i % COLUMNS, i / COLUMNS % ROWS, 1100);
  CHECK(harbor_TRY(&heap, chart = new_chart(COLUMNS, ROWS, 100)) == harbor_RETURNED);
  CHECK(harbor_TRY(&heap, add(&chart, 1, 2026, readings, COLUMNS * ROWS)) == harbor_RETURNED);

  size_t before = meter.held;
  meter.allocations_left = 1;
  CHECK(ask(&chart, 3, false) == harbor_OUT_OF_MEMORY && meter.held == before);
  meter.allocations_left = SIZE_MAX;
  CHECK(ask(&chart, 3, false) == harbor_RETURNED && shown == 1100);

  heap.limit = heap.size;
  CHECK(harbor_TRY(&heap, add(&chart, 2, 2026, readings, 100000)) == harbor_OUT_OF_MEMORY);
  CHECK(meter.held == 0);
}

static void test_a_correction_needs_no_memory_and_leaves_our_readings_alone(void) {
  harbor_Chart chart = new_chart(2, 1, 100);
  harbor_Reading readings[] = {reading(0, 0, 700), reading(1, 0, INT32_MAX)};
  add(&chart, 1, 2020, readings, 2);

  meter.allocations_left = 0;
  harbor_NothingOrCorrectionError corrected = harbor_Chart_correct(&chart, (1LL << 32) + 1, 0);
  CHECK(corrected.kind == harbor_NothingOrCorrectionError_failed);
  CHECK(corrected.failed.kind == harbor_CorrectionError_no_such_survey);

  corrected = harbor_Chart_correct(&chart, 1, 1);
  CHECK(corrected.kind == harbor_NothingOrCorrectionError_failed);
  CHECK(corrected.failed.kind == harbor_CorrectionError_invalid_depth && corrected.failed.invalid_depth == 1);

  CHECK(harbor_Chart_correct(&chart, 1, -30).kind == harbor_NothingOrCorrectionError_ok);
  meter.allocations_left = SIZE_MAX;

  CHECK(sounding(&chart, cell(0, 0)).value.depth_cm == 670 && readings[0].depth_cm == 700);
  harbor_drop_Chart(&chart);
}

// README.md says that a NULL heap leaks, but keeps the chart. Every other request here has a heap.
static void test_a_chart_survives_requests_with_a_null_heap(void) {
  harbor_Chart chart = new_chart(2, 1, 100);
  harbor_Reading readings[] = {reading(0, 0, 700), reading(1, 0, 700)};
  add(&chart, 1, 2020, readings, 2);
  harbor_Request request = request_from(cell(0, 0), 100);
  harbor_Cell berth = cell(1, 0);
  harbor_CellSlice berths = {&berth, 1};

  // Each allocation fails in turn. These are static because harbor_TRY uses setjmp.
  static harbor_AnswerListOrRequestError answers;
  static int stops;
  meter.allocations_left = 0;
  while (harbor_TRY(NULL, answers = harbor_Chart_passages(&chart, &request, berths)) != harbor_RETURNED) {
    meter.allocations_left = ++stops;
  }
  meter.allocations_left = SIZE_MAX;

  CHECK(stops > 0 && answers.kind == harbor_AnswerListOrRequestError_ok);
  CHECK(answers.ok.data[0].kind == harbor_Answer_found && answers.ok.data[0].found.depth_cm == 700);
  harbor_drop_AnswerList(&answers.ok);

  static harbor_DredgingAnswerListOrDredgingError plans;
  harbor_CellSlice no_cells = {NULL, 0};
  meter.allocations_left = stops = 0;
  while (harbor_TRY(NULL, plans = harbor_Chart_dredging_plans(&chart, &request, berths, 900, no_cells)) !=
         harbor_RETURNED) {
    meter.allocations_left = ++stops;
  }
  meter.allocations_left = SIZE_MAX;

  CHECK(stops > 0 && plans.kind == harbor_DredgingAnswerListOrDredgingError_ok);
  CHECK(plans.ok.data[0].kind == harbor_DredgingAnswer_found && plans.ok.data[0].found.volume_m3 == 4);
  CHECK(sounding(&chart, berth).value.depth_cm == 700);
  harbor_drop_DredgingAnswerList(&plans.ok);
  harbor_drop_Chart(&chart);
}

int main(void) {
  harbor_use_allocator(&metered);
  for (unsigned seed = 0; seed < 24; seed++) test_each_allocation_of_any_request_may_fail(seed);
  test_a_passage_still_fits_after_a_plan_that_does_not();
  test_a_chart_with_a_heap();
  test_a_correction_needs_no_memory_and_leaves_our_readings_alone();
  CHECK(meter.held == 0);

  // This leaks, so it comes last.
  test_a_chart_survives_requests_with_a_null_heap();
}
