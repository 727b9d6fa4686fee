# Harbor Depth Chart

This is a library for C programs. It assembles a grid of harbor depths from overlapping, dated surveys. Given the width of water that a vessel needs, it finds a *passage* to each berth: the deepest route from the entrance, the cell that limits it, and the old surveys that it relies on. Given a required depth too, it plans what to dredge. Your program keeps the files and maps.

## Find a passage, and plan the dredging

Save this program as example.c. It surveys a channel and asks about one berth, before and after the survey is corrected.

```c
#include <stdio.h>
#include <stdlib.h>
#include "harbor.h"

static void report(const harbor_Chart *chart) {
  harbor_Request request = {
    .entrance = {.column = 0, .row = 0},
    .width_cm = 4000,
    .old_before = {.year = 2025, .month = 1, .day = 1},
  };
  harbor_Cell berth = {.column = 2, .row = 0};
  harbor_CellSlice berths = {&berth, 1};

  harbor_AnswerListOrRequestError answers = harbor_Chart_passages(chart, &request, berths);
  if (answers.kind != harbor_AnswerListOrRequestError_ok) exit(1);
  if (answers.ok.data[0].kind == harbor_Answer_found) {
    const harbor_Passage *passage = &answers.ok.data[0].found;
    printf("%d cm at column %d, old surveys: %zu\n", passage->depth_cm,
           passage->limiting_cell.column, passage->old_surveys.size);
  } else {
    puts("no passage");
  }
  harbor_drop_AnswerList(&answers.ok);

  // What would it take to have 12 m, without cutting into a pipeline?
  harbor_Cell pipeline = {.column = 0, .row = 0};
  harbor_DredgingAnswerListOrDredgingError plans =
      harbor_Chart_dredging_plans(chart, &request, berths, 1200, (harbor_CellSlice){&pipeline, 1});
  if (plans.kind != harbor_DredgingAnswerListOrDredgingError_ok) exit(1);
  if (plans.ok.data[0].kind == harbor_DredgingAnswer_found) {
    printf("dredge %lld m3\n", (long long)plans.ok.data[0].found.volume_m3);
  } else {
    puts("no plan");
  }
  harbor_drop_DredgingAnswerList(&plans.ok);
}

int main(void) {
  // Three columns and one row of 50 m cells.
  harbor_ChartOrChartError made = harbor_Chart_new(3, 1, 5000);
  if (made.kind != harbor_ChartOrChartError_ok) return 1;
  harbor_Chart chart = made.ok;

  harbor_Reading readings[] = {
    {.cell = {.column = 0, .row = 0}, .depth_cm = 1400},
    {.cell = {.column = 1, .row = 0}, .depth_cm = 950},
    {.cell = {.column = 2, .row = 0}, .depth_cm = 1200},
  };
  harbor_Survey survey = {
    .id = 1,
    .date = {.year = 2019, .month = 5, .day = 14},
    .readings = {.data = readings, .size = 3},  // Leave the capacity 0. The chart makes a copy.
  };
  if (harbor_Chart_add(&chart, &survey).kind != harbor_NothingOrSurveyError_ok) return 1;
  report(&chart);

  // The survey was reduced with the wrong tide, so every reading is 30 cm too deep.
  if (harbor_Chart_correct(&chart, 1, -30).kind != harbor_NothingOrCorrectionError_ok) return 1;
  report(&chart);

  harbor_drop_Chart(&chart);
}
```

These commands build the library and the program, and run it.

```sh
stet release harbor.stet --lib c -o out
cc -O2 -iquote out example.c out/libharbor.a -pthread -o out/example
out/example
```

It prints this.

```text
950 cm at column 1, old surveys: 1
dredge 6250 m3
920 cm at column 1, old surveys: 1
dredge 7750 m3
```

There are two more calls. `harbor_Chart_withdraw` takes a survey out, and `harbor_Chart_sounding` gives a cell's depth and the survey that governs it. out/harbor.h describes every type and refusal.

## What to know before you rely on it

Threads may read one chart at once, but nothing else may use it during an add, a correction or a withdrawal. Running out of memory ends the process, unless you make the call as [shown below](#survive-running-out-of-memory).

### Surveys
- Depths are whole centimeters below one datum, and are negative on a bank that dries. Leave land out of your surveys.
- Of two surveys from one day, the shallower reading governs. So a survey taken after dredging only replaces one from an earlier day. To replace one from the same day, withdraw that one.
- **Check for dates in the future before you add a survey.** The library has no clock, and takes surveys as given. One that's mistyped as 2062 governs its cells until it's withdrawn, hides any shoal that's surveyed there in the meantime, and isn't reported as old. A vessel could be sent over that shoal. A wrong date that's already past can't be seen, even by the planner.
- A correction keeps the survey's id and date, so an old survey is still old. It also changes readings that a newer survey covers, and may take a reading through zero.
- Corrections add up, and undoing one of INT32_MIN takes two calls. Your files aren't changed, so repeat the corrections if you add the survey again.

### Routes
- **A passage is returned however shallow it is,** so compare its depth with the draft and the tide.
- The vessel is a disc as wide as its clearance. It starts and ends on the centers of the entrance's cell and the berth's, so both have to be half that width from quays and from the chart's edge.
- A route runs through the centers and corners of cells, along rows, columns and diagonals. Its waypoints count half cells, so one is `x * cell_cm / 2` centimeters from the chart's edge. In its length, half a cell's diagonal counts as 70/99 of a cell.
- **A slanting or winding channel that only just fits the vessel can be missed,** even on a straight line between two cells' centers. A vessel that steers at other angles may find a deeper way, a shorter one or less to dredge, or reach a berth that's called unreachable. In trials, a gap had to be up to 0.7 of a cell wider than the vessel, so smaller cells miss less.
- **Dredging the limiting cell may not be enough,** since cells beside it, or a later shoal, can be just as shallow. Where cells tie, a cut away from the route may also deepen the passage without it.
- **An old survey that turns the route away isn't reported.** Only those under the route are listed, and age never changes a route. A route goes around a shoal that was measured in 1990, and nothing tells you that a new survey there might save dredging.

### Dredging plans
- A plan never changes the chart. Each berth is planned on its own, so two berths' volumes may include the same cuts.
- A cell's *cut* is the required depth less its own, if it's shallower. Cuts that touch by a side or a corner form a *shoal*. Volumes are rounded up to whole cubic meters, so the shoals can add up to more than the plan.
- A plan's route has the least *work*. That's the sum of the cuts under the vessel at the entrance and, at each later waypoint, of those that weren't under it at the one before.
- **The least work isn't always the least volume.** A cell that the vessel leaves and meets again counts twice in choosing the route, though only once in the plan. No limit on the difference is proved, and at a tight bend one plan had almost twice the volume of another route.

## The planner

The planner is a small caller that reads commands from standard input. Once the library is built, you can run its demo.

```sh
cc -O2 -iquote out hosts/c/planner.c out/libharbor.a -pthread -o out/planner
out/planner < demo/plan.txt
```

This is its first answer.

```text
Phosphates, width 5000 cm: 1030 cm, limited at (9, 7) by survey 1 of 2019-05-14
  relies on old survey 1 of 2019-05-14
  ......##########################
  ......##########..........######
  ........:::::.............######
  ........:::::....ooooooo..######
  ........:::::...oo........######
  ..o...########.oo.#####.########
  ...o..########.o..#####.########
  ....o....X.....o..###.........##
  .....ooooooooooo..###.........##
  ..................###.........##
  ......##########################
```

On a map, `o` is the route, `:` is shallower water and `#` is unsurveyed. `X` is a passage's limiting cell or a plan's cut, and `P` is protected.

| Command | What it does |
|-|-|
| `chart COLUMNS ROWS CELL_CM` | It makes the chart, and comes first. |
| `add ID DATE FILE` | It adds a survey, whose file has a line `COLUMN ROW DEPTH_CM` for each reading. |
| `correct ID CM` | It adds CM, which may be negative, to each of that survey's readings. |
| `withdraw ID` | It takes that survey out. |
| `berth NAME COLUMN ROW` | It adds a berth. |
| `plan COLUMN ROW WIDTH_CM DATE` | It prints each berth's passage from that entrance. A survey from before DATE is old. |
| `protect COLUMN ROW` | It keeps later dredging plans from cutting that cell. |
| `dredge COLUMN ROW WIDTH_CM DATE DEPTH_CM` | It prints each berth's dredging plan for that depth. A shoal's place is its first cell, by row and then column. |

- A date is written YYYY-MM-DD. An id is a signed number of 64 bits, and the other numbers have 32. A line that begins with `#` is a comment.
- The first mistake ends the planner, with a message and status 1. Its messages count readings from 1.
- It refuses a survey from after today, by the computer's local date.
- It refuses a survey's file that's empty or doesn't end with a line feed, since the file may be cut short. For a survey with no readings, give the file a comment line.
- **A cut just after a line ending can't be seen.** The readings after it are lost without warning, and an older survey may then hide a shoal. So compare a copy's size or checksum with the original's.

## Survive running out of memory

Make each request inside `harbor_TRY` (out/harbor_rt.h), with a new heap of its own. If it runs out at any point, the status is `harbor_OUT_OF_MEMORY`, the chart is kept, and all the memory that the request took is given back. Here `use_passages` and `use_plans` are your own functions.

```c
static harbor_TryStatus ask_for_passages(const harbor_Chart *chart, const harbor_Request *request,
                                         harbor_CellSlice berths) {
  harbor_Heap heap = {0};
  harbor_AnswerListOrRequestError answers;
  harbor_TryStatus status = harbor_TRY(&heap, answers = harbor_Chart_passages(chart, request, berths));
  if (status == harbor_RETURNED) use_passages(&answers);
  harbor_free_heap(&heap);  // This frees the answers too.
  return status;
}

static harbor_TryStatus ask_for_plans(const harbor_Chart *chart, const harbor_Request *request,
                                      harbor_CellSlice berths, int32_t depth_cm, harbor_CellSlice protect) {
  harbor_Heap heap = {0};
  harbor_DredgingAnswerListOrDredgingError answers;
  harbor_TryStatus status =
      harbor_TRY(&heap, answers = harbor_Chart_dredging_plans(chart, request, berths, depth_cm, protect));
  if (status == harbor_RETURNED) use_plans(&answers);
  harbor_free_heap(&heap);  // This frees the answers too.
  return status;
}
```

- **Free the answers with `harbor_free_heap`,** however the request ended, or it leaks. They last until then, so copy what you want to keep, and don't move the heap in the meantime. Don't give them to a plain `harbor_drop_…`, which is for answers that were made without a heap.
- **A NULL heap leaks.** With `harbor_TRY(NULL, …)` the chart is kept, but a request that runs out never gives back what it took. Nor does one that you leave by a longjmp from `harbor_on_stop`.
- **Never give a request a heap that holds the chart,** or answers that you still need. If it runs out, all that was made with that heap is lost.
- **To cap a request's memory,** start with `harbor_Heap heap = {.limit = bytes}`.
- **If an add or a withdrawal runs out,** its chart is lost, and may show false depths. Don't use or drop it, and build another from your files. The lost chart leaks, unless it was made with a heap of its own, which every add, correction, withdrawal and drop of it then has to use.

## Time and memory

These were measured on one machine, where times vary by up to half from run to run. The vessel is 100 cells wide, and the memory is that of the whole process.

| Call | Chart, in cells | Case | Time | Memory |
|-|-|-|-|-|
| Passages | 2,000 by 2,000 | 10 berths behind one shoal | 1.3 s | 370 MB |
| | 6,000 by 6,000 | the same | 12 s | 3.4 GB |
| | 2,000 by 2,000 | 10 berths with a depth each | 7 s | 380 MB |
| | 3,000 by 300 | a channel 300 cells wide, to 1 berth and to 20 with a depth each | 0.2 s and 1.7 s | 70 MB |
| | 6,000 by 6,000 | the same channel, and the rest land | 0.3 s and 1.9 s | 1.1 GB |
| | 8,000 by 8,000 | such a channel along two sides | 2 s and 13 s | 4.9 GB |
| Dredging plans | 2,000 by 2,000 | 10 berths behind one bar | 2 s | 430 MB |
| | 2,000 by 2,000 | 10 berths, with every cell too shallow | 8 s | 510 MB |
| | 2,000 by 2,000 | the same, for a vessel 400 cells wide | 23 s | 640 MB |
| | 2,000 by 2,000 | 10 berths, past a shallow channel that winds through it all | 10 s | 910 MB |
| | 4,000 by 4,000 | 10 berths, with every cell too shallow | 42 s | 1.9 GB |
| Adds | 2,000 by 2,000 | 100,000 surveys of one reading | 2 s in all | 100 MB |
| A withdrawal or a correction | 2,000 by 2,000 | 10 surveys that each cover it | 0.1 s | 670 MB |

Berths that cross different shoals share less work. Unsurveyed cells take memory, and a request passes over them at the start, but each further berth only works on the surveyed water. An add checks the id of every survey, and a withdrawal or a correction rereads every survey.

## What's proved

These hold for charts of any size, after any adds, corrections and withdrawals. They count only routes through the centers and corners of cells. The claims are on the exports in harbor.stet.

### The chart
- A cell shows the shallowest reading from the newest surveys that measured it, or no depth if none did. Of two surveys that tie, the lower id is named. Routes are planned on those depths.
- After a withdrawal, the chart equals one that never had that survey. The order of adding affects no depth.
- A correction adds its amount to each of that survey's readings, allocates no memory, and changes no cell that the survey didn't measure. Its opposite, if that fits an int32_t, restores the chart.
- A cell that the corrected survey governs changes by exactly the amount, unless that's positive and another survey measured the cell on the same day. Then the other may take over: if they read 1000 and 1020, and the first is corrected by 50, the cell shows 1020.

### Refusals
- A survey is accepted exactly when its id is new, its date is valid, and its readings are on the chart and in range. A valid date is a Gregorian day in the years 0 to 9999, and depths range from -2,147,483,647 to 2,147,483,647.
- A correction is accepted exactly when its survey is in the chart and every reading stays in range, even one that governs no cell.
- A request is answered exactly when its width is positive, its date is valid, its cells are on the chart, and any required depth is in range.
- A refusal changes nothing, gives a true reason, and has the index of the first reading or cell with that fault. Which of several faults is named isn't promised.

### Passages
- A route joins the entrance to the berth, and every cell under the vessel along the way is surveyed and at least as deep as the passage. No other route is deeper, and none that's as deep is shorter.
- The entrance or a berth is called blocked only if the vessel doesn't fit in surveyed water there. A berth is called unreachable only if no route to it keeps to surveyed water.
- The limiting cell is under the route, and has exactly the passage's depth. Of several such cells, it's the first that has to be dredged: dredging it and the later ones opens a deeper route, and dredging only the later ones doesn't. Cells that the vessel meets together count by row and then column.
- The old surveys are exactly those from before the request's date that govern a cell under the route. Each is listed once, oldest first, and then by id.

### Plans
- Once a newer survey shows just a plan's cells at the required depth, that berth's passage is at least that deep. A berth gets a plan with no cuts exactly when its passage is that deep already.
- A plan's route joins the entrance to the berth, keeps to surveyed water and needs no protected cell cut. No such route takes less work, and none that takes as little is shorter.
- A plan lists exactly the cuts that its route needs, with exact volumes, rounded up, and the old surveys as for a passage. Each shoal is in one piece, with its cells by row and then column. No two shoals touch, and they come in the order that the vessel meets them.
- The answer is blocked or unreachable exactly when a passage's is, and `protected` exactly when there are routes and they all need a protected cell cut. It's `too_much` only if a route with the least work has a volume that doesn't fit an int64_t.

### Every call
Every call finishes, and doesn't stop the caller's program, given enough memory. The one exception is a route too large to count, which would take some 10^17 waypoints or 10^28 cuts.

The proofs are of the Stet code. They assume that C passes valid pointers and sizes, and keeps to the rule on threads. They say nothing about how much time or memory a call takes, except that a correction allocates none.

## What's only tested
- Tests check which of several equally good routes is returned, and that a berth gets the same one alone as with other berths.
- The scripts in test/ try the C interface, threads that share a chart, the planner and the C code on this page.
- hosts/c/test_sparse.c checks that unsurveyed cells don't slow each further berth, and slow/sparse.sh runs it at full size.
- hosts/c/test_memory.c has each allocation fail in turn, and checks that the request keeps the chart and gives back what it took.

In case a claim itself is wrong, the tests also compare answers with two slow models, in random harbors of up to 28 by 28 or 130 by 6 cells.
