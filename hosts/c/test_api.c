// Tests the library as C sees it: what is copied, what is freed, and how each call fails.
#include <pthread.h>
#include "check.h"

static void test_the_chart_keeps_its_own_readings(void) {
  harbor_Chart chart = new_chart(2, 1, 100);
  harbor_Reading buffer[] = {reading(0, 0, 500)};
  add(&chart, 1, 2020, buffer, 1);
  buffer[0].depth_cm = 1200;
  add(&chart, 2, 2026, buffer, 1);
  CHECK(sounding(&chart, cell(0, 0)).value.depth_cm == 1200);
  CHECK(!sounding(&chart, cell(1, 0)).is_some);

  CHECK(harbor_Chart_withdraw(&chart, 2));
  CHECK(!harbor_Chart_withdraw(&chart, 2));
  harbor_SoundingOrNone shown = sounding(&chart, cell(0, 0));
  CHECK(shown.is_some && shown.value.depth_cm == 500);
  CHECK(shown.value.survey_id == 1 && shown.value.date.year == 2020);
  harbor_drop_Chart(&chart);
}

static void test_bad_input_is_refused_without_stopping_the_process(void) {
  harbor_ChartOrChartError made = harbor_Chart_new(INT32_MIN, 1, 100);
  CHECK(made.kind == harbor_ChartOrChartError_failed && made.failed == harbor_ChartError_no_cells);

  harbor_Chart chart = new_chart(2, 1, 100);
  harbor_Reading readings[] = {reading(0, 0, 500), reading(INT32_MAX, 0, 500)};
  harbor_Survey survey = {.id = 1, .readings = {.data = readings, .size = 2}};
  harbor_NothingOrSurveyError added = harbor_Chart_add(&chart, &survey);
  CHECK(added.kind == harbor_NothingOrSurveyError_failed);
  CHECK(added.failed.kind == harbor_SurveyError_invalid_date);

  survey.date = (harbor_Date){.year = 2026, .month = 1, .day = 31};
  added = harbor_Chart_add(&chart, &survey);
  CHECK(added.kind == harbor_NothingOrSurveyError_failed);
  CHECK(added.failed.kind == harbor_SurveyError_off_chart && added.failed.off_chart == 1);
  CHECK(!sounding(&chart, cell(0, 0)).is_some);

  add(&chart, 1, 2026, NULL, 0);
  harbor_drop_Chart(&chart);
}

static void test_the_library_has_no_clock(void) {
  harbor_Chart chart = new_chart(1, 1, 100);
  harbor_Reading readings[] = {reading(0, 0, 1400)};
  harbor_Survey survey = {
    .id = 1,
    .date = {.year = 2062, .month = 3, .day = 2},
    .readings = {.data = readings, .size = 1},
  };
  CHECK(harbor_Chart_add(&chart, &survey).kind == harbor_NothingOrSurveyError_ok);
  CHECK(sounding(&chart, cell(0, 0)).value.date.year == 2062);
  harbor_drop_Chart(&chart);
}

static void test_a_heap_limit_stops_a_chart_that_is_too_large(void) {
  harbor_Heap heap = {.limit = 16 << 20};
  CHECK(harbor_TRY(&heap, harbor_Chart_new(10000, 10000, 100)) != harbor_RETURNED);
}

static void *plan_repeatedly(void *chart) {
  harbor_Request request = request_from(cell(0, 0), 100);
  harbor_Cell berth = cell(2, 0);
  for (int i = 0; i < 10000; i++) {
    harbor_AnswerListOrRequestError answers = harbor_Chart_passages(chart, &request, (harbor_CellSlice){&berth, 1});
    CHECK(answers.kind == harbor_AnswerListOrRequestError_ok && answers.ok.data[0].kind == harbor_Answer_found);
    const harbor_Passage *found = &answers.ok.data[0].found;
    CHECK(found->depth_cm == 700 && found->route.size == 3 && found->old_surveys.size == 1);
    harbor_drop_AnswerList(&answers.ok);

    harbor_CellSlice at_berth = {&berth, 1};
    harbor_DredgingAnswerListOrDredgingError plans = harbor_Chart_dredging_plans(chart, &request, at_berth, 800, at_berth);
    CHECK(plans.kind == harbor_DredgingAnswerListOrDredgingError_ok);
    CHECK(plans.ok.data[0].kind == harbor_DredgingAnswer_found);
    const harbor_DredgingPlan *plan = &plans.ok.data[0].found;
    CHECK(plan->volume_m3 == 1 && plan->shoals.size == 1 && plan->shoals.data[0].cuts.size == 1);
    harbor_Cut cut = plan->shoals.data[0].cuts.data[0];
    CHECK(cut.cell.column == 1 && cut.cell.row == 0 && cut.depth_cm == 700 && cut.cut_cm == 100);
    harbor_drop_DredgingAnswerList(&plans.ok);
  }
  return NULL;
}

static void test_threads_can_plan_on_one_chart(void) {
  harbor_Chart chart = new_chart(3, 1, 100);
  harbor_Reading readings[] = {reading(0, 0, 900), reading(1, 0, 700), reading(2, 0, 800)};
  add(&chart, 1, 2020, readings, 3);
  pthread_t threads[4];
  for (int i = 0; i < 4; i++) CHECK(pthread_create(&threads[i], NULL, plan_repeatedly, &chart) == 0);
  for (int i = 0; i < 4; i++) CHECK(pthread_join(threads[i], NULL) == 0);
  harbor_drop_Chart(&chart);
}

int main(void) {
  test_the_chart_keeps_its_own_readings();
  test_bad_input_is_refused_without_stopping_the_process();
  test_the_library_has_no_clock();
  test_a_heap_limit_stops_a_chart_that_is_too_large();
  test_threads_can_plan_on_one_chart();
}
