// Tests the library as C sees it: what is copied, what is freed, and how each call fails.
#include <pthread.h>
#include "check.h"

static harbor_SoundingOrNone sounding(const harbor_Chart *chart, harbor_Cell at) {
  return harbor_Chart_sounding(chart, &at);
}

static void test_the_chart_keeps_its_own_readings(void) {
  harbor_Chart chart = new_chart(2, 1, 100);
  harbor_Reading buffer[] = {reading(0, 0, 500)};
  add(&chart, 1, 2020, buffer, 1);
  buffer[0].depth_cm = 1200;
  add(&chart, 2, 2026, buffer, 1);
  CHECK(sounding(&chart, cell(0, 0)).value.depth_cm == 1200);
  CHECK(!sounding(&chart, cell(1, 0)).is_some);

  CHECK(harbor_Chart_withdraw(&chart, 2));
  CHECK(!harbor_Chart_withdraw(&chart, 2));
  harbor_SoundingOrNone shown = sounding(&chart, cell(0, 0));
  CHECK(shown.is_some && shown.value.depth_cm == 500);
  CHECK(shown.value.survey_id == 1 && shown.value.date.year == 2020);
  harbor_drop_Chart(&chart);
}

static void test_bad_input_is_refused_without_stopping_the_process(void) {
  harbor_ChartOrChartError made = harbor_Chart_new(INT32_MIN, 1, 100);
  CHECK(made.kind == harbor_ChartOrChartError_failed && made.failed == harbor_ChartError_no_cells);

  harbor_Chart chart = new_chart(2, 1, 100);
  harbor_Reading readings[] = {reading(0, 0, 500), reading(INT32_MAX, 0, 500)};
  harbor_Survey survey = {.id = 1, .readings = {.data = readings, .size = 2}};
  harbor_NothingOrSurveyError added = harbor_Chart_add(&chart, &survey);
  CHECK(added.kind == harbor_NothingOrSurveyError_failed);
  CHECK(added.failed.kind == harbor_SurveyError_invalid_date);

  survey.date = (harbor_Date){.year = 2026, .month = 1, .day = 31};
  added = harbor_Chart_add(&chart, &survey);
  CHECK(added.kind == harbor_NothingOrSurveyError_failed);
  CHECK(added.failed.kind == harbor_SurveyError_off_chart && added.failed.off_chart == 1);
  CHECK(!sounding(&chart, cell(0, 0)).is_some);

  add(&chart, 1, 2026, NULL, 0);
  harbor_drop_Chart(&chart);
}

static void test_the_library_has_no_clock(void) {
  harbor_Chart chart = new_chart(1, 1, 100);
  harbor_Reading readings[] = {reading(0, 0, 1400)};
  harbor_Survey survey = {
    .id = 1,
    .date = {.year = 2062, .month = 3, .day = 2},
    .readings = {.data = readings, .size = 1},
  };
  CHECK(harbor_Chart_add(&chart, &survey).kind == harbor_NothingOrSurveyError_ok);
  CHECK(sounding(&chart, cell(0, 0)).value.date.year == 2062);
  harbor_drop_Chart(&chart);
}

static void test_a_heap_limit_stops_a_chart_that_is_too_large(void) {
  harbor_Heap heap = {.limit = 16 << 20};
  CHECK(harbor_TRY(&heap, harbor_Chart_new(10000, 10000, 100)) != harbor_RETURNED);
}

// How many more allocations succeed before one fails. While this is negative, they all succeed.
static int allocations_left = -1;

static bool has_memory(void) { return allocations_left < 0 || allocations_left-- > 0; }
static void *allocate(size_t size) { return has_memory() ? malloc(size) : NULL; }
static void *allocate_zeros(size_t size) { return has_memory() ? calloc(size, 1) : NULL; }
static void *resize(void *block, size_t size) { return has_memory() ? realloc(block, size) : NULL; }
static const harbor_Allocator allocator = {allocate, allocate_zeros, resize, free};

static void test_a_chart_survives_a_plan_that_runs_out_of_memory(void) {
  harbor_Chart chart = new_chart(2, 1, 100);
  harbor_Reading readings[] = {reading(0, 0, 700), reading(1, 0, 700)};
  add(&chart, 1, 2020, readings, 2);
  harbor_Request request = {
    .entrance = cell(0, 0),
    .width_cm = 100,
    .old_before = {.year = 2025, .month = 1, .day = 1},
  };
  harbor_Cell berth = cell(1, 0);
  harbor_CellSlice berths = {&berth, 1};

  // Each allocation fails in turn. These are static because harbor_TRY uses setjmp.
  static harbor_AnswerListOrRequestError answers;
  static int stops;
  allocations_left = 0;
  while (harbor_TRY(NULL, answers = harbor_Chart_passages(&chart, &request, berths)) != harbor_RETURNED) {
    allocations_left = ++stops;
  }
  allocations_left = -1;

  CHECK(stops > 0 && answers.kind == harbor_AnswerListOrRequestError_ok);
  CHECK(answers.ok.data[0].kind == harbor_Answer_found && answers.ok.data[0].found.depth_cm == 700);
  harbor_drop_AnswerList(&answers.ok);

  static harbor_DredgingAnswerListOrDredgingError plans;
  harbor_CellSlice no_cells = {NULL, 0};
  allocations_left = stops = 0;
  while (harbor_TRY(NULL, plans = harbor_Chart_dredging_plans(&chart, &request, berths, 900, no_cells)) !=
         harbor_RETURNED) {
    allocations_left = ++stops;
  }
  allocations_left = -1;

  CHECK(stops > 0 && plans.kind == harbor_DredgingAnswerListOrDredgingError_ok);
  CHECK(plans.ok.data[0].kind == harbor_DredgingAnswer_found && plans.ok.data[0].found.volume_m3 == 4);
  CHECK(sounding(&chart, berth).value.depth_cm == 700);
  harbor_drop_DredgingAnswerList(&plans.ok);
  harbor_drop_Chart(&chart);
}

static void test_a_correction_needs_no_memory_and_leaves_our_readings_alone(void) {
  harbor_Chart chart = new_chart(2, 1, 100);
  harbor_Reading readings[] = {reading(0, 0, 700), reading(1, 0, INT32_MAX)};
  add(&chart, 1, 2020, readings, 2);

  allocations_left = 0;
  harbor_NothingOrCorrectionError corrected = harbor_Chart_correct(&chart, (1LL << 32) + 1, 0);
  CHECK(corrected.kind == harbor_NothingOrCorrectionError_failed);
  CHECK(corrected.failed.kind == harbor_CorrectionError_no_such_survey);

  corrected = harbor_Chart_correct(&chart, 1, 1);
  CHECK(corrected.kind == harbor_NothingOrCorrectionError_failed);
  CHECK(corrected.failed.kind == harbor_CorrectionError_invalid_depth && corrected.failed.invalid_depth == 1);

  CHECK(harbor_Chart_correct(&chart, 1, -30).kind == harbor_NothingOrCorrectionError_ok);
  allocations_left = -1;

  CHECK(sounding(&chart, cell(0, 0)).value.depth_cm == 670 && readings[0].depth_cm == 700);
  harbor_drop_Chart(&chart);
}

static void *plan_repeatedly(void *chart) {
  harbor_Request request = {
    .entrance = cell(0, 0),
    .width_cm = 100,
    .old_before = {.year = 2025, .month = 1, .day = 1},
  };
  harbor_Cell berth = cell(2, 0);
  for (int i = 0; i < 10000; i++) {
    harbor_AnswerListOrRequestError answers = harbor_Chart_passages(chart, &request, (harbor_CellSlice){&berth, 1});
    CHECK(answers.kind == harbor_AnswerListOrRequestError_ok && answers.ok.data[0].kind == harbor_Answer_found);
    const harbor_Passage *found = &answers.ok.data[0].found;
    CHECK(found->depth_cm == 700 && found->route.size == 3 && found->old_surveys.size == 1);
    harbor_drop_AnswerList(&answers.ok);

    harbor_CellSlice at_berth = {&berth, 1};
    harbor_DredgingAnswerListOrDredgingError plans = harbor_Chart_dredging_plans(chart, &request, at_berth, 800, at_berth);
    CHECK(plans.kind == harbor_DredgingAnswerListOrDredgingError_ok);
    CHECK(plans.ok.data[0].kind == harbor_DredgingAnswer_found);
    const harbor_DredgingPlan *plan = &plans.ok.data[0].found;
    CHECK(plan->volume_m3 == 1 && plan->shoals.size == 1 && plan->shoals.data[0].cuts.size == 1);
    harbor_Cut cut = plan->shoals.data[0].cuts.data[0];
    CHECK(cut.cell.column == 1 && cut.cell.row == 0 && cut.depth_cm == 700 && cut.cut_cm == 100);
    harbor_drop_DredgingAnswerList(&plans.ok);
  }
  return NULL;
}

static void test_threads_can_plan_on_one_chart(void) {
  harbor_Chart chart = new_chart(3, 1, 100);
  harbor_Reading readings[] = {reading(0, 0, 900), reading(1, 0, 700), reading(2, 0, 800)};
  add(&chart, 1, 2020, readings, 3);
  pthread_t threads[4];
  for (int i = 0; i < 4; i++) CHECK(pthread_create(&threads[i], NULL, plan_repeatedly, &chart) == 0);
  for (int i = 0; i < 4; i++) CHECK(pthread_join(threads[i], NULL) == 0);
  harbor_drop_Chart(&chart);
}

int main(void) {
  harbor_use_allocator(&allocator);
  test_the_chart_keeps_its_own_readings();
  test_bad_input_is_refused_without_stopping_the_process();
  test_the_library_has_no_clock();
  test_a_heap_limit_stops_a_chart_that_is_too_large();
  test_a_chart_survives_a_plan_that_runs_out_of_memory();
  test_a_correction_needs_no_memory_and_leaves_our_readings_alone();
  test_threads_can_plan_on_one_chart();
}
