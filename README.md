# Harbor Depth Chart

A library for C programs. It assembles a grid of harbor depths from overlapping, dated surveys. Given the width of water that a vessel needs, it finds the deepest route from the entrance to each berth, the cell that limits it, and the old surveys that it relies on. The caller keeps the files and maps.

## Build it, and run the demo

```sh
stet release harbor.stet --lib c -o out
cc -O2 -iquote out hosts/c/planner.c out/libharbor.a -pthread -o out/planner
out/planner < demo/plan.txt
```

The planner is a small caller, whose commands are listed at the top of hosts/c/planner.c. In the demo, sand shoals a channel, a dredger clears it, and the dredger's survey is withdrawn. This is its first answer, where `o` is the route, `X` limits it, `:` is shallower and `#` is unsurveyed:

```text
Phosphates, width 5000 cm: 1030 cm, limited at (9, 7) by survey 1 of 2019-05-14
  relies on old survey 1 of 2019-05-14
  ......##########################
  ......##########..........######
  ........:::::.............######
  ........:::::....ooooooo..######
  ........:::::...oo........######
  ..o...########.oo.#####.########
  ...o..########.o..#####.########
  ....o....X.....o..###.........##
  .....ooooooooooo..###.........##
  ..................###.........##
  ......##########################
```

## Call it

```c
#include <stdio.h>
#include "harbor.h"

int main(void) {
  // Three columns and one row of 50 m cells.
  harbor_ChartOrChartError made = harbor_Chart_new(3, 1, 5000);
  if (made.kind != harbor_ChartOrChartError_ok) return 1;
  harbor_Chart chart = made.ok;

  harbor_Reading readings[] = {
    {.cell = {.column = 0, .row = 0}, .depth_cm = 1400},
    {.cell = {.column = 1, .row = 0}, .depth_cm = 950},
    {.cell = {.column = 2, .row = 0}, .depth_cm = 1200},
  };
  harbor_Survey survey = {
    .id = 1,
    .date = {.year = 2019, .month = 5, .day = 14},
    .readings = {.data = readings, .size = 3},  // Leave the capacity 0. The chart makes a copy.
  };
  if (harbor_Chart_add(&chart, &survey).kind != harbor_NothingOrSurveyError_ok) return 1;

  harbor_Request request = {
    .entrance = {.column = 0, .row = 0},
    .width_cm = 4000,
    .old_before = {.year = 2025, .month = 1, .day = 1},
  };
  harbor_Cell berth = {.column = 2, .row = 0};
  harbor_AnswerListOrRequestError answers =
      harbor_Chart_passages(&chart, &request, (harbor_CellSlice){&berth, 1});
  if (answers.kind != harbor_AnswerListOrRequestError_ok) return 1;

  if (answers.ok.data[0].kind == harbor_Answer_found) {
    const harbor_Passage *passage = &answers.ok.data[0].found;
    // Prints "950 cm at column 1, old surveys: 1".
    printf("%d cm at column %d, old surveys: %zu\n", passage->depth_cm,
           passage->limiting_cell.column, passage->old_surveys.size);
  } else {
    puts("no passage");
  }

  harbor_drop_AnswerList(&answers.ok);
  harbor_drop_Chart(&chart);
}
```

The other two calls are `harbor_Chart_withdraw(&chart, id)`, and `harbor_Chart_sounding(&chart, &cell)` for a cell's depth and the survey that governs it. out/harbor.h describes every type and refusal.

- **Depths** are whole centimeters below one datum, and negative on a bank that dries. A passage is returned however shallow it is, so compare its depth with the draft and the tide. Leave land out of your surveys.
- **The vessel** is a disc as wide as its clearance. It's centered on the entrance's cell at the start, and on the berth's at the end, so both have to be half that width from quays and from the chart's edge.
- **A route** runs through the centers and corners of cells, in eight directions. Its waypoints count half cells, so one is `x * cell_cm / 2` centimeters from the chart's edge. A slanting or winding channel that only just fits the vessel can be missed, and smaller cells miss less.
- **Bad input** is refused, and changes nothing. Running out of memory ends the process, unless the call is inside `harbor_TRY` (out/harbor_rt.h), which also needs out/harbor_rt.c.
- **Threads** may read one chart at once, but nothing else may use it during an add or a withdrawal.

On 2,000 by 2,000 cells of open water, with a vessel 100 cells wide, ten berths behind one shoal took under 2 s and 270 MB, and on 6,000 by 6,000, 25 s and 2.4 GB. Each further depth among the berths adds about a third to that time. A withdrawal rereads all the surveys that remain, at some 70 million readings a second.

## What's proved

These hold for every call that returns. promises.stet has the exact wording for an answer.

- A cell shows the shallowest reading from the newest surveys that measured it, and no depth if none did.
- After a withdrawal, the chart equals one that never had that survey. The order of adding doesn't affect any depth either.
- A survey is accepted exactly when its id is new, its date is valid, and its readings are on the chart and not INT32_MIN. A refused one changes nothing.
- A route joins the entrance to the berth. Every cell in its clearance width, at the waypoints and between them, is surveyed and at least as deep as the passage.
- No route through centers and corners is deeper. An end is called blocked only if the vessel doesn't fit there, and a berth unreachable only if there's no such route.
- The old surveys are exactly those from before the given date that govern a cell in the clearance width.

**Checked on every call:** that a route is found at the depth that the search worked out, and that the limiting cell is under it and has exactly that depth. If a bug broke either, the call would stop as it does when memory runs out, and give no answer.

**Only tested:** that calls finish and don't stop, that the route is the shortest of the deepest, which of several equal shoals is named, the order of the old surveys, which reason a refusal gives, which dates are valid, the waypoint at a cell's center, and the C interface and the planner. Answers in random harbors are compared with a slow model, and test/hosts.sh runs the C tests in hosts/c/.
