// A small planning program. It reads commands from standard input, one to a line. README.md lists
// them, under "The planner".
#include <ctype.h>
#include <errno.h>
#include <inttypes.h>
#include <stdarg.h>
#include <stdio.h>
#include <stdlib.h>
#include <string.h>
#include <time.h>
#include "harbor.h"

enum { MAX_WORDS = 6 };

typedef struct {
  FILE *file;
  const char *name;
  long line_number;
  bool has_line_feed;  // Whether a line has been read, and the latest ended with one.
  char *line;
  size_t capacity;
  char *words[MAX_WORDS];
  int word_count;
} Input;

// All that the commands so far have set up.
typedef struct {
  harbor_Chart chart;
  int32_t columns, rows;
  harbor_Cell *berths;
  char **berth_names;
  size_t berth_count;
  harbor_Cell *protected_cells;
  size_t protected_count;
} Planner;

__attribute__((noreturn, format(printf, 2, 3)))
static void refuse(const Input *input, const char *format, ...) {
  va_list arguments;
  va_start(arguments, format);
  fprintf(stderr, "%s:%ld: ", input->name, input->line_number);
  vfprintf(stderr, format, arguments);
  va_end(arguments);
  fputc('\n', stderr);
  exit(1);
}

static void *allocated(void *block) {
  if (block) return block;
  fputs("out of memory\n", stderr);
  exit(1);
}

// A zero byte would hide the rest of its line, and a bare carriage return would join the next line
// to a comment. What was lost might be a shoal.
static void refuse_unless_text(const Input *input, size_t length) {
  while (length > 0 && (input->line[length - 1] == '\n' || input->line[length - 1] == '\r')) length--;
  for (size_t i = 0; i < length; i++) {
    unsigned char byte = input->line[i];
    if (iscntrl(byte) && byte != '\t') refuse(input, "stray control character 0x%02x", byte);
  }
}

// Splits the next line that has any words. Returns false at the end of the file.
static bool next_line(Input *input) {
  ssize_t length;
  while ((length = getline(&input->line, &input->capacity, input->file)) >= 0) {
    input->line_number++;
    input->has_line_feed = input->line[length - 1] == '\n';
    refuse_unless_text(input, length);
    if (input->line[0] == '#') continue;
    input->word_count = 0;
    for (char *word = strtok(input->line, " \t\r\n"); word; word = strtok(NULL, " \t\r\n")) {
      if (input->word_count == MAX_WORDS) refuse(input, "too many words");
      input->words[input->word_count++] = word;
    }
    if (input->word_count > 0) return true;
  }
  if (!feof(input->file)) refuse(input, "%s", strerror(errno));
  free(input->line);
  return false;
}

static int64_t number_within(const Input *input, int index, int64_t least, int64_t most) {
  char *end;
  errno = 0;
  long long value = strtoll(input->words[index], &end, 10);
  if (*end || errno || value < least || value > most) refuse(input, "bad number: %s", input->words[index]);
  return value;
}

static int32_t number_at(const Input *input, int index) {
  return (int32_t)number_within(input, index, INT32_MIN, INT32_MAX);
}

static int64_t id_at(const Input *input, int index) { return number_within(input, index, INT64_MIN, INT64_MAX); }

static harbor_Cell cell_at(const Input *input, int index) {
  return (harbor_Cell){.column = number_at(input, index), .row = number_at(input, index + 1)};
}

static harbor_Date date_at(const Input *input, int index) {
  const char *word = input->words[index];
  char year[5], month[3], day[3], extra;
  if (strlen(word) != 10 || sscanf(word, "%4[0-9]-%2[0-9]-%2[0-9]%c", year, month, day, &extra) != 3) {
    refuse(input, "bad date: %s", word);
  }
  return (harbor_Date){.year = atoi(year), .month = atoi(month), .day = atoi(day)};
}

static long day_number(long year, int month, int day) { return 10000 * year + 100 * month + day; }

static bool is_after_today(const Input *input, harbor_Date date) {
  time_t now = time(NULL);
  const struct tm *today = localtime(&now);
  if (!today) refuse(input, "couldn't tell today's date");
  return day_number(date.year, date.month, date.day) >
         day_number(today->tm_year + 1900L, today->tm_mon + 1, today->tm_mday);
}

// The library has the calendar, so this offers it an empty survey of that date.
static bool is_real_day(harbor_Date date) {
  harbor_Chart chart = harbor_Chart_new(1, 1, 1).ok;
  bool is_added = harbor_Chart_add(&chart, &(harbor_Survey){.date = date}).kind == harbor_NothingOrSurveyError_ok;
  harbor_drop_Chart(&chart);
  return is_added;
}

static harbor_ReadingList read_readings(const Input *command, const char *path) {
  Input input = {.file = fopen(path, "r"), .name = path};
  if (!input.file) refuse(command, "%s: %s", path, strerror(errno));

  // The list's own capacity stays 0, which tells the library that the memory is ours.
  harbor_ReadingList readings = {0};
  size_t room = 0;
  while (next_line(&input)) {
    if (input.word_count != 3) refuse(&input, "expected COLUMN ROW DEPTH_CM");
    if (readings.size == room) {
      room = 2 * room + 64;
      readings.data = allocated(realloc(readings.data, room * sizeof *readings.data));
    }
    readings.data[readings.size++] =
        (harbor_Reading){.cell = cell_at(&input, 0), .depth_cm = number_at(&input, 2)};
  }
  if (!input.has_line_feed) refuse(&input, "the file may be cut short");
  fclose(input.file);
  return readings;
}

static void add_survey(Planner *planner, const Input *input) {
  harbor_Survey survey = {.id = id_at(input, 1), .date = date_at(input, 2)};

  // Such a survey would hide any shoal that's found before its date.
  if (is_after_today(input, survey.date) && is_real_day(survey.date)) refuse(input, "that date is in the future");

  survey.readings = read_readings(input, input->words[3]);
  harbor_NothingOrSurveyError added = harbor_Chart_add(&planner->chart, &survey);
  free(survey.readings.data);
  if (added.kind == harbor_NothingOrSurveyError_ok) return;

  switch (added.failed.kind) {
    case harbor_SurveyError_duplicate_id: refuse(input, "that id is in use");
    case harbor_SurveyError_invalid_date: refuse(input, "there's no such date");
    case harbor_SurveyError_off_chart:
      refuse(input, "reading %" PRId64 " is off the chart", added.failed.off_chart + 1);
    case harbor_SurveyError_invalid_depth:
      refuse(input, "reading %" PRId64 " has no real depth", added.failed.invalid_depth + 1);
  }
}

static const char NO_SUCH_SURVEY[] = "there's no such survey";

static void correct_survey(Planner *planner, const Input *input) {
  int64_t id = id_at(input, 1);
  int32_t amount_cm = number_at(input, 2);
  harbor_NothingOrCorrectionError corrected = harbor_Chart_correct(&planner->chart, id, amount_cm);
  if (corrected.kind == harbor_NothingOrCorrectionError_ok) return;

  switch (corrected.failed.kind) {
    case harbor_CorrectionError_no_such_survey: refuse(input, NO_SUCH_SURVEY);
    case harbor_CorrectionError_invalid_depth:
      refuse(input, "reading %" PRId64 " would have no real depth", corrected.failed.invalid_depth + 1);
  }
}

static void add_berth(Planner *planner, const Input *input) {
  size_t index = planner->berth_count++;
  planner->berths = allocated(realloc(planner->berths, planner->berth_count * sizeof(harbor_Cell)));
  planner->berth_names = allocated(realloc(planner->berth_names, planner->berth_count * sizeof(char *)));
  planner->berths[index] = cell_at(input, 2);
  planner->berth_names[index] = allocated(strdup(input->words[1]));
}

static void protect(Planner *planner, const Input *input) {
  size_t index = planner->protected_count++;
  planner->protected_cells =
      allocated(realloc(planner->protected_cells, planner->protected_count * sizeof(harbor_Cell)));
  planner->protected_cells[index] = cell_at(input, 1);
}

static void mark(const Planner *planner, char *map, harbor_Cell cell, char symbol) {
  map[(size_t)cell.row * planner->columns + cell.column] = symbol;
}

// Starts a map, with : for water that's shallower than this depth and # for unsurveyed cells.
static char *new_map(const Planner *planner, int32_t depth_cm) {
  char *map = allocated(calloc(planner->rows, planner->columns));
  for (int32_t row = 0; row < planner->rows; row++) {
    for (int32_t column = 0; column < planner->columns; column++) {
      harbor_Cell cell = {.column = column, .row = row};
      harbor_SoundingOrNone shown = harbor_Chart_sounding(&planner->chart, &cell);
      mark(planner, map, cell, !shown.is_some ? '#' : shown.value.depth_cm < depth_cm ? ':' : '.');
    }
  }
  return map;
}

static void mark_route(const Planner *planner, char *map, const harbor_WaypointList *route) {
  for (size_t i = 0; i < route->size; i++) {
    mark(planner, map, (harbor_Cell){.column = route->data[i].x / 2, .row = route->data[i].y / 2}, 'o');
  }
}

static void print_map(const Planner *planner, const char *map) {
  for (int32_t row = 0; row < planner->rows; row++) {
    printf("  %.*s\n", planner->columns, map + (size_t)row * planner->columns);
  }
}

static void print_survey(int64_t id, harbor_Date date) {
  printf("survey %" PRId64 " of %04d-%02d-%02d\n", id, date.year, date.month, date.day);
}

static void print_old_surveys(const harbor_OldSurveyList *surveys) {
  for (size_t i = 0; i < surveys->size; i++) {
    printf("  relies on old ");
    print_survey(surveys->data[i].id, surveys->data[i].date);
  }
}

// The map has X for the limiting cell.
static void print_passage(const Planner *planner, const harbor_Passage *passage) {
  harbor_Cell limit = passage->limiting_cell;
  harbor_Sounding shoal = harbor_Chart_sounding(&planner->chart, &limit).value;
  printf("%d cm, limited at (%d, %d) by ", passage->depth_cm, limit.column, limit.row);
  print_survey(shoal.survey_id, shoal.date);
  print_old_surveys(&passage->old_surveys);

  char *map = new_map(planner, passage->depth_cm);
  mark_route(planner, map, &passage->route);
  mark(planner, map, limit, 'X');
  print_map(planner, map);
  free(map);
}

// The map has X for each cut, even on the route, and P for protected cells that aren't on the route.
static void print_dredging(const Planner *planner, const harbor_DredgingPlan *dredging, int32_t depth_cm) {
  char *map = new_map(planner, depth_cm);
  for (size_t i = 0; i < planner->protected_count; i++) mark(planner, map, planner->protected_cells[i], 'P');
  mark_route(planner, map, &dredging->route);

  printf("dredge %" PRId64 " m3\n", dredging->volume_m3);
  for (size_t i = 0; i < dredging->shoals.size; i++) {
    const harbor_Shoal *shoal = &dredging->shoals.data[i];
    harbor_Cell first = shoal->cuts.data[0].cell;
    printf("  shoal at (%d, %d): %zu cell%s, %" PRId64 " m3\n", first.column, first.row, shoal->cuts.size,
           shoal->cuts.size == 1 ? "" : "s", shoal->volume_m3);
    for (size_t j = 0; j < shoal->cuts.size; j++) mark(planner, map, shoal->cuts.data[j].cell, 'X');
  }
  print_old_surveys(&dredging->old_surveys);
  print_map(planner, map);
  free(map);
}

static harbor_Request request_in(const Input *input) {
  return (harbor_Request){
    .entrance = cell_at(input, 1),
    .width_cm = number_at(input, 3),
    .old_before = date_at(input, 4),
  };
}

static void refuse_request(const Planner *planner, const Input *input, harbor_RequestError error) {
  switch (error.kind) {
    case harbor_RequestError_invalid_width: refuse(input, "the width has to be at least 1 cm");
    case harbor_RequestError_invalid_date: refuse(input, "there's no such date");
    case harbor_RequestError_entrance_off_chart: refuse(input, "the entrance is off the chart");
    case harbor_RequestError_berth_off_chart:
      refuse(input, "%s is off the chart", planner->berth_names[error.berth_off_chart]);
  }
}

static const char ENTRANCE_BLOCKED[] = "too little surveyed water at the entrance";
static const char BERTH_BLOCKED[] = "too little surveyed water at the berth";
static const char UNREACHABLE[] = "no surveyed passage is wide enough";

static void plan_passages(const Planner *planner, const Input *input) {
  harbor_Request request = request_in(input);
  harbor_CellSlice berths = {planner->berths, planner->berth_count};
  harbor_AnswerListOrRequestError answers = harbor_Chart_passages(&planner->chart, &request, berths);
  if (answers.kind == harbor_AnswerListOrRequestError_failed) refuse_request(planner, input, answers.failed);

  for (size_t i = 0; i < answers.ok.size; i++) {
    printf("%s, width %d cm: ", planner->berth_names[i], request.width_cm);
    switch (answers.ok.data[i].kind) {
      case harbor_Answer_found: print_passage(planner, &answers.ok.data[i].found); break;
      case harbor_Answer_entrance_blocked: puts(ENTRANCE_BLOCKED); break;
      case harbor_Answer_berth_blocked: puts(BERTH_BLOCKED); break;
      case harbor_Answer_unreachable: puts(UNREACHABLE); break;
    }
  }
  harbor_drop_AnswerList(&answers.ok);
}

static void refuse_dredging(const Planner *planner, const Input *input, harbor_DredgingError error) {
  switch (error.kind) {
    case harbor_DredgingError_invalid_request: refuse_request(planner, input, error.invalid_request); break;
    case harbor_DredgingError_invalid_depth: refuse(input, "that isn't a real depth");
    case harbor_DredgingError_protected_off_chart: {
      harbor_Cell cell = planner->protected_cells[error.protected_off_chart];
      refuse(input, "protected cell (%d, %d) is off the chart", cell.column, cell.row);
    }
  }
}

static void plan_dredging(const Planner *planner, const Input *input) {
  harbor_Request request = request_in(input);
  int32_t depth_cm = number_at(input, 5);
  harbor_CellSlice berths = {planner->berths, planner->berth_count};
  harbor_CellSlice protected_cells = {planner->protected_cells, planner->protected_count};
  harbor_DredgingAnswerListOrDredgingError answers =
      harbor_Chart_dredging_plans(&planner->chart, &request, berths, depth_cm, protected_cells);
  if (answers.kind == harbor_DredgingAnswerListOrDredgingError_failed) refuse_dredging(planner, input, answers.failed);

  for (size_t i = 0; i < answers.ok.size; i++) {
    printf("%s, width %d cm, depth %d cm: ", planner->berth_names[i], request.width_cm, depth_cm);
    switch (answers.ok.data[i].kind) {
      case harbor_DredgingAnswer_found: print_dredging(planner, &answers.ok.data[i].found, depth_cm); break;
      case harbor_DredgingAnswer_entrance_blocked: puts(ENTRANCE_BLOCKED); break;
      case harbor_DredgingAnswer_berth_blocked: puts(BERTH_BLOCKED); break;
      case harbor_DredgingAnswer_unreachable: puts(UNREACHABLE); break;
      case harbor_DredgingAnswer_protected: puts("every route needs a protected cell cut"); break;
      case harbor_DredgingAnswer_too_much: puts("too much to dredge"); break;
    }
  }
  harbor_drop_DredgingAnswerList(&answers.ok);
}

static bool is_command(const Input *input, const char *name, int argument_count) {
  return strcmp(input->words[0], name) == 0 && input->word_count == argument_count + 1;
}

static Planner start_planner(Input *input) {
  if (!next_line(input) || !is_command(input, "chart", 3)) refuse(input, "expected chart COLUMNS ROWS CELL_CM");
  int32_t columns = number_at(input, 1), rows = number_at(input, 2);
  harbor_ChartOrChartError made = harbor_Chart_new(columns, rows, number_at(input, 3));
  if (made.kind == harbor_ChartOrChartError_failed) refuse(input, "each size has to be at least 1");
  return (Planner){.chart = made.ok, .columns = columns, .rows = rows};
}

int main(void) {
  Input input = {.file = stdin, .name = "input"};
  Planner planner = start_planner(&input);
  while (next_line(&input)) {
    if (is_command(&input, "add", 3)) {
      add_survey(&planner, &input);
    } else if (is_command(&input, "correct", 2)) {
      correct_survey(&planner, &input);
    } else if (is_command(&input, "withdraw", 1)) {
      if (!harbor_Chart_withdraw(&planner.chart, id_at(&input, 1))) refuse(&input, NO_SUCH_SURVEY);
    } else if (is_command(&input, "berth", 3)) {
      add_berth(&planner, &input);
    } else if (is_command(&input, "plan", 4)) {
      plan_passages(&planner, &input);
    } else if (is_command(&input, "protect", 2)) {
      protect(&planner, &input);
    } else if (is_command(&input, "dredge", 5)) {
      plan_dredging(&planner, &input);
    } else {
      refuse(&input, "unknown command, or the wrong number of words");
    }
  }

  for (size_t i = 0; i < planner.berth_count; i++) free(planner.berth_names[i]);
  free(planner.berth_names);
  free(planner.berths);
  free(planner.protected_cells);
  harbor_drop_Chart(&planner.chart);
  if (fflush(stdout) != 0 || ferror(stdout)) refuse(&input, "couldn't write the output");
}
