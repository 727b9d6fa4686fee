# Harbor Depth Chart

A library for C programs. It assembles a grid of harbor depths from overlapping, dated surveys. Given the width of water that a vessel needs, it finds the deepest route from the entrance to each berth, the cell that limits it, and the old surveys that it relies on. Given a required depth too, it plans what to dredge. The caller keeps the files and maps.

## Build it, and run the demo

```sh
stet release harbor.stet --lib c -o out
cc -O2 -iquote out hosts/c/planner.c out/libharbor.a -pthread -o out/planner
out/planner < demo/plan.txt
```

The planner is a small caller, whose commands are listed at the top of hosts/c/planner.c. In the demo, sand shoals a channel, a dredger clears it, and the dredger's survey is withdrawn. This is its first answer, where `o` is the route, `X` limits it, `:` is shallower and `#` is unsurveyed:

```text
Phosphates, width 5000 cm: 1030 cm, limited at (9, 7) by survey 1 of 2019-05-14
  relies on old survey 1 of 2019-05-14
  ......##########################
  ......##########..........######
  ........:::::.............######
  ........:::::....ooooooo..######
  ........:::::...oo........######
  ..o...########.oo.#####.########
  ...o..########.o..#####.########
  ....o....X.....o..###.........##
  .....ooooooooooo..###.........##
  ..................###.........##
  ......##########################
```

The planner refuses a survey's file that's empty or doesn't end with a line feed, with "the file may be cut short". For a survey with no readings, give it a comment line. **A cut just after a line ending can't be seen:** the readings after it are lost without warning, and an older survey may then hide a shoal. So compare a copy's size or checksum with the original's.

## Call it

```c
#include <stdio.h>
#include "harbor.h"

int main(void) {
  // Three columns and one row of 50 m cells.
  harbor_ChartOrChartError made = harbor_Chart_new(3, 1, 5000);
  if (made.kind != harbor_ChartOrChartError_ok) return 1;
  harbor_Chart chart = made.ok;

  harbor_Reading readings[] = {
    {.cell = {.column = 0, .row = 0}, .depth_cm = 1400},
    {.cell = {.column = 1, .row = 0}, .depth_cm = 950},
    {.cell = {.column = 2, .row = 0}, .depth_cm = 1200},
  };
  harbor_Survey survey = {
    .id = 1,
    .date = {.year = 2019, .month = 5, .day = 14},
    .readings = {.data = readings, .size = 3},  // Leave the capacity 0. The chart makes a copy.
  };
  if (harbor_Chart_add(&chart, &survey).kind != harbor_NothingOrSurveyError_ok) return 1;

  harbor_Request request = {
    .entrance = {.column = 0, .row = 0},
    .width_cm = 4000,
    .old_before = {.year = 2025, .month = 1, .day = 1},
  };
  harbor_Cell berth = {.column = 2, .row = 0};
  harbor_AnswerListOrRequestError answers =
      harbor_Chart_passages(&chart, &request, (harbor_CellSlice){&berth, 1});
  if (answers.kind != harbor_AnswerListOrRequestError_ok) return 1;

  if (answers.ok.data[0].kind == harbor_Answer_found) {
    const harbor_Passage *passage = &answers.ok.data[0].found;
    // Prints "950 cm at column 1, old surveys: 1".
    printf("%d cm at column %d, old surveys: %zu\n", passage->depth_cm,
           passage->limiting_cell.column, passage->old_surveys.size);
  } else {
    puts("no passage");
  }

  harbor_drop_AnswerList(&answers.ok);
  harbor_drop_Chart(&chart);
}
```

Two more calls are `harbor_Chart_withdraw(&chart, id)`, and `harbor_Chart_sounding(&chart, &cell)` for a cell's depth and the survey that governs it. out/harbor.h describes every type and refusal.

- **Depths** are whole centimeters below one datum, and negative on a bank that dries. A passage is returned however shallow it is, so compare its depth with the draft and the tide. Leave land out of your surveys.
- **Of two surveys from one day,** the shallower reading governs. So a survey taken after dredging only replaces one from an earlier day. To replace one from the same day, withdraw that one.
- **The vessel** is a disc as wide as its clearance. It's centered on the entrance's cell at the start, and on the berth's at the end, so both have to be half that width from quays and from the chart's edge.
- **A route** runs through the centers and corners of cells, in eight directions. Its waypoints count half cells, so one is `x * cell_cm / 2` centimeters from the chart's edge. A slanting or winding channel that only just fits the vessel can be missed. In trials, a gap had to be up to 0.7 of a cell wider than the vessel, so smaller cells miss less.
- **Check for survey dates in the future** before you add a survey. The library has no clock, so it doesn't refuse them. A survey whose year is mistyped as 2062 governs its cells until it's withdrawn, hides any shoal that's surveyed there in the meantime, and isn't reported as old. A vessel could be sent over that shoal. The planner refuses to `add` a survey from after today, by the computer's local date, with "that date is in the future". A wrong date that's already past can't be seen.
- **Bad input** is refused, and changes nothing.
- **Running out of memory** ends the process, unless you make the call as [shown below](#survive-running-out-of-memory).
- **Threads** may read one chart at once, but nothing else may use it during an add, a correction or a withdrawal.

On 2,000 by 2,000 cells of open water, with a vessel 100 cells wide, ten berths behind one shoal took under 3 s and 380 MB, and on 6,000 by 6,000, 31 s and 3.3 GB. Berths that cross different shoals share less work: ten with a depth each took 14 s on the smaller chart. An add checks the id of every survey, so adding 100,000 small ones took 8 s. A withdrawal rereads all the surveys that remain, at some 70 million readings a second.

A request passes over unsurveyed cells at the start, and they take memory, but each further berth only works on the surveyed water. These passages were for the same vessel, in a channel 300 cells wide, to berths with a depth each. slow/sparse.sh runs the last two.

| The chart | Its water | One berth | 20 berths | Memory |
|-|-|-|-|-|
| 3,000 by 300 | all of it | 0.2 s | 3.5 s | 70 MB |
| 6,000 by 6,000 | the same strip | 0.5 s | 4 s | 1.1 GB |
| 8,000 by 8,000 | along two sides | 4 s | 25 s | 4.9 GB |

## Correct a survey

If a survey was reduced with the wrong tide, `harbor_Chart_correct` adds a number of centimeters to each of its readings. They become deeper, or shallower if the amount is negative, and may pass through zero. Cell depths, passages and dredging plans use the corrected readings from then on. This makes survey 1 of the example above 30 cm shallower:

```c
  if (harbor_Chart_correct(&chart, 1, -30).kind != harbor_NothingOrCorrectionError_ok) return 1;
```

- **The survey keeps its id and its date,** so an old survey is still old. Readings that a newer survey covers are corrected too.
- **Corrections add up,** and the opposite amount undoes one. The opposite of INT32_MIN doesn't fit an int32_t, so it takes two calls. Your files aren't changed, so repeat the corrections if you add the survey again.
- **Of two surveys from one day,** the shallower reading still governs, so a correction can pass a cell from one to the other. If they read 1000 and 1020, and the first is corrected by 50, the cell shows 1020.
- **A refusal** is `no_such_survey`, or `invalid_depth` with the index of the first reading, in the order that you gave them, that would be outside -2,147,483,647 to 2,147,483,647.

In the planner, `correct ID CM` does the same, and prints nothing. A refusal ends it with "there's no such survey" or "reading N would have no real depth", where N counts from 1.

A correction needs no memory. Like a withdrawal, it rereads every survey: with ten that each cover 2,000 by 2,000 cells, it took 0.2 s.

## Plan the dredging

`harbor_Chart_dredging_plans` takes the same request and berths, a required depth, and the protected cells, such as those over a pipeline. It plans each berth on its own, so two berths' volumes may include the same cuts. It never changes the chart. To try it, put this in the example above, before the chart is dropped:

```c
  harbor_Cell pipeline = {.column = 0, .row = 0};
  harbor_DredgingAnswerListOrDredgingError plans = harbor_Chart_dredging_plans(
      &chart, &request, (harbor_CellSlice){&berth, 1}, 1200, (harbor_CellSlice){&pipeline, 1});
  if (plans.kind != harbor_DredgingAnswerListOrDredgingError_ok) return 1;

  if (plans.ok.data[0].kind == harbor_DredgingAnswer_found) {
    const harbor_DredgingPlan *plan = &plans.ok.data[0].found;
    // Prints "6250 m3, shoals: 1".
    printf("%lld m3, shoals: %zu\n", (long long)plan->volume_m3, plan->shoals.size);
  } else {
    puts("no plan");
  }

  harbor_drop_DredgingAnswerList(&plans.ok);
```

- **A cell's cut** is the required depth less its own, if it's shallower. Unsurveyed water is never crossed or dredged, and a protected cell is crossed only if it needs no cut.
- **The route** has the least work, and of those it's a shortest. Work is the sum of the cuts under the vessel at the entrance and, at each later waypoint, of those that weren't under it at the one before.
- **The least work isn't always the least volume.** A cell that the vessel leaves and meets again, as at a tight bend, counts twice in choosing the route, though only once in the plan. So a route with less to dredge can be passed over.
- **A plan** has the route, the old surveys that it relies on, and the cuts. Cuts that touch by a side or a corner form a shoal, and shoals come in the order that the vessel meets them. Each shoal's volume, and the plan's, is summed exactly and then rounded up to whole cubic meters, so the shoals can add up to more than the plan.
- **Without a plan,** a berth is blocked or unreachable just as for a passage. Otherwise the answer is `protected` if every route needs a protected cell cut, or `too_much` if the volume doesn't fit an int64_t.

In the planner, `protect COLUMN ROW` holds from then on, and `dredge COLUMN ROW WIDTH_CM DATE DEPTH_CM` plans every berth. At the end of the demo, 11 m takes 1,388 m³ by the south channel. This is the plan once a pipeline there is protected, where `X` is a cut and `P` is protected. A shoal's place is its first cell, by row and then column.

```text
Phosphates, width 5000 cm, depth 1100 cm: dredge 15960 m3
  shoal at (8, 2): 15 cells, 15960 m3
  relies on old survey 1 of 2019-05-14
  ......##########################
  ......##########..........######
  ........XXXXX.............######
  ....ooooXXXXXooooooooooo..######
  ...oo...XXXXX.............######
  ..oo..########....#####.########
  ......########....#####.########
  .........:P.......###.........##
  .........:P.......###.........##
  .........:P.......###.........##
  ......##########################
```

On 2,000 by 2,000 cells, with a vessel 100 cells wide, ten berths behind one bar took 4 s and 450 MB. With every cell too shallow they took 12 to 20 s and 520 MB, and on 4,000 by 4,000, 66 s and 1.9 GB. At the end of a shallow channel that winds through all of the smaller chart, they took 17 s and 1.2 GB.

## Survive running out of memory

Make each request inside `harbor_TRY` (out/harbor_rt.h), with a new heap of its own. If it runs out at any point, the status is `harbor_OUT_OF_MEMORY`, the chart is kept, and all the memory that the request took is given back. Here `use_passages` and `use_plans` are your own functions, which get the answers or the refusal.

```c
static harbor_TryStatus ask_for_passages(const harbor_Chart *chart, const harbor_Request *request,
                                         harbor_CellSlice berths) {
  harbor_Heap heap = {0};
  harbor_AnswerListOrRequestError answers;
  harbor_TryStatus status = harbor_TRY(&heap, answers = harbor_Chart_passages(chart, request, berths));
  if (status == harbor_RETURNED) use_passages(&answers);
  harbor_free_heap(&heap);  // This frees the answers too.
  return status;
}

static harbor_TryStatus ask_for_plans(const harbor_Chart *chart, const harbor_Request *request,
                                      harbor_CellSlice berths, int32_t depth_cm, harbor_CellSlice protect) {
  harbor_Heap heap = {0};
  harbor_DredgingAnswerListOrDredgingError answers;
  harbor_TryStatus status =
      harbor_TRY(&heap, answers = harbor_Chart_dredging_plans(chart, request, berths, depth_cm, protect));
  if (status == harbor_RETURNED) use_plans(&answers);
  harbor_free_heap(&heap);  // This frees the answers too.
  return status;
}
```

- **Free the answers with `harbor_free_heap`,** however the request ended, or it leaks. They last until then, so copy what you want to keep, and don't move the heap in the meantime. Don't give them to a plain `harbor_drop_…`, which is for answers that were made without a heap.
- **A NULL heap leaks.** With `harbor_TRY(NULL, …)` the chart is kept, but a request that runs out never gives back what it took. Nor does one that you leave by a longjmp from `harbor_on_stop`.
- **Never give a request a heap that holds the chart,** or answers that you still need. If it runs out, all that was made with that heap is lost.
- **To cap a request's memory,** start with `harbor_Heap heap = {.limit = bytes}`.
- **If an add or a withdrawal runs out,** its chart is lost, and may show false depths. Don't use or drop it, and build another from your files. The lost chart leaks, unless it was made with a heap of its own, which every add, correction, withdrawal and drop of it then has to use.

## What's proved

These hold for charts of any size, after any adds, corrections and withdrawals. Here a route is one that runs through the centers and corners of cells, in eight directions: along a row, a column or a diagonal.

The claims are on the exports in harbor.stet, and promises.stet and plan_promises.stet have the exact wording for an answer. plan_laws.stet compares plans with passages, and correction_laws.stet compares a chart before and after a correction.

**The chart**
- The depth that C reads for a cell is the shallowest reading from the newest surveys that measured it, and there's none if no survey did. Of two surveys that tie, the lower id is named. Routes are planned on the same depths.
- After a withdrawal, the chart equals one that never had that survey. The order of adding doesn't affect any depth either.

**Corrections**
- A correction adds its amount to each of that survey's readings, and changes nothing else about any survey. It allocates no memory.
- It changes no cell that the survey didn't measure.
- A cell that the survey governs changes by exactly the amount, and that survey still governs it. But if the amount is positive and another survey measured the cell on the same day, the cell may deepen by less, or not at all.
- Once a correction is accepted, so is its opposite, if that fits an int32_t. The chart then equals what it was, so every answer does.

**Refusals**
- A survey is accepted exactly when its id is new, its date is valid, and its readings are on the chart and not INT32_MIN. A refused one changes nothing.
- A correction is accepted exactly when its survey is in the chart, and every reading would stay within -2,147,483,647 to 2,147,483,647. A refused one changes nothing.
- A request is answered exactly when its width is positive, its date is valid, and its entrance and berths are on the chart. One for dredging plans also needs a depth that isn't INT32_MIN, and its protected cells on the chart.
- A date is valid exactly when it's a day of the Gregorian calendar in the years 0 to 9999.
- A refusal gives a true reason, and its index is that of the first reading, berth or protected cell with that fault. If the input has several faults, which of them is named isn't promised.

**Passages**
- A route joins the entrance to the berth. Every cell in its clearance width, at the waypoints and between them, is surveyed and at least as deep as the passage.
- No other route is deeper, and none that's as deep is shorter.
- The entrance or a berth is called blocked only if the vessel doesn't fit in surveyed water there. A berth is called unreachable only if no route to it keeps to surveyed water.
- The limiting cell is in the clearance width, and has exactly the passage's depth. If several cells there do, it's the first along the route that has to be dredged: dredging it and the later ones opens a deeper route, and dredging only the later ones doesn't. Cells that the vessel meets together count in order of row, and then of column.
- The old surveys are exactly those from before the given date that govern a cell in the clearance width. Each is listed once, oldest first, and then by id.

**Dredging plans**
- Once a survey shows just a plan's cells at the required depth, and is newer than those that governed them, that berth's passage is at least that deep.
- A berth gets a plan with no cuts exactly when its passage is already that deep.
- No plan cuts a protected cell or crosses unsurveyed water.
- A plan's route joins the entrance to the berth. Of the routes that keep to surveyed water and need no protected cell cut, none takes less work, and none that takes as little is shorter.
- A plan lists exactly the cells in the clearance width that need a cut, each once, with its depth and its cut. Each shoal is in one piece, with its cells by row and then column. No two shoals touch, and they come in the order that the vessel meets them.
- Each volume is the exact one, rounded up. The old surveys follow the same rule as a passage's.
- The answer is blocked or unreachable exactly when a passage's is. The answer is `protected` exactly when there are routes and they all need a protected cell cut. It's `too_much` only if a route with the least work has a volume that doesn't fit an int64_t.

**Every call finishes, and doesn't stop the caller's program,** given enough memory. The one exception is a route too large to count, which would take some 10^17 waypoints or 10^28 cuts.

### Where the proofs stop
- A vessel that steers at other angles may find a deeper way, a shorter one or less to dredge, or reach a berth that's called unreachable. That's so even on a straight line between two cells' centers. In a route's length, half a cell's diagonal counts as 70/99 of a cell.
- A plan has the least work, which isn't always the least volume. No limit on the difference is proved, and at a tight bend one plan had almost twice the volume of another route.
- Surveys are taken as given. The newest is the one with the latest date, even if that's in the future.
- Dredging the limiting cell may not be enough, since cells beside it, or a later shoal, can be just as shallow. Where cells tie, a cut away from the route may also deepen the passage without it.
- Nothing is proved about how much time or memory a call takes. The figures above were measured.
- The proofs are of the Stet code. They assume that C passes valid pointers and sizes, and keeps to the rule on threads.

### Only tested
- Which of several equally good routes is returned, for a passage or a plan, and that a berth gets the same one alone as with other berths.
- The C interface, threads that share a chart, and the planner, including its refusal of future dates and of files that are cut short. The scripts in test/ run the programs in hosts/c/, some of them on 2,000 by 2,000 cells.
- That unsurveyed cells don't slow each further berth. hosts/c/test_sparse.c compares harbors that are mostly land with ones that have the same amount of water and no land.
- That a request which runs out of memory keeps the chart, and gives back what it took. hosts/c/test_memory.c is compiled with the two functions above, and has each allocation fail in turn.

In case a claim itself is wrong, answers are also compared with two slow models. tests/histories.tests adds, corrects and withdraws random surveys in harbors of up to 28 by 28 or 130 by 6 cells, with six sizes of cell, and checks every cell and every part of each answer. tests/random_plans.tests does the same for dredging plans. passage.tests sweeps a vessel between its waypoints, on grids of up to 9 by 9.
