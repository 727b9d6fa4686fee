# Notes

## Rules that must always hold
1. A cell shows the shallowest reading of the newest survey that measured it, and no depth if none did. Readings count as corrected.
2. A vessel is never sent over water that is unsurveyed, off the chart, or shallower than the depth it was told, anywhere in its clearance width. For a dredging plan, that's the depth once the cuts are made.
3. No route to the berth is deeper than its passage, and a berth is only called unreachable if there is no route. Both count only routes through the centers and corners of cells.
4. The limiting cell is under the route, is exactly as deep as the passage, and is never a cell that limits nothing: dredging it and the route's later cells of that depth deepens the passage, and dredging only the later ones doesn't.
5. Every old survey that governs a cell under the route is reported, and no other.
6. Withdrawing a survey gives the same answers as if it had never been added.
7. A correction changes no cell that the survey didn't measure, and correcting by the opposite amount leaves every answer as it was before both.
8. A refused change leaves the chart as it was.
9. Plans agree with passages. A plan has no cuts exactly when the passage is already deep enough, and once a newer survey shows just its cells at the required depth, the passage is at least that deep.
10. No plan cuts a protected cell.
11. Every call finishes, and none stops the caller's program unless memory runs out. Made as README.md shows, a request that runs out, at any point, leaves the chart usable and no more memory held than before.
12. The planner never plans on a survey that's dated after today, or whose file stops partway through a line.

## Other rules
- Followed back from the berth, a route holds each course for as long as that costs no distance, and for a plan no work. Where it has to turn, a passage and a plan may choose different routes that are equally good.
- A cell that the edge of the clearance width only touches isn't under the vessel. But no vessel, however narrow, passes between two cells that meet only at a corner.
- A withdrawn survey's id may be used again, and its corrections are withdrawn with it.
- If the entrance is blocked, every berth gets that answer, even one that is blocked too.
- "Too much" is judged on the route that a plan would take, even if another route's volume would fit.
- The planner refuses a line that has a control character, apart from tabs and its ending, since the file may be damaged.
- The planner refuses a protected cell that's off the chart at the next `dredge`, and not at `protect` or `plan`.
- The planner checks whether a survey's date is in the future before it opens the file.
- The planner lets two berths share a name, prints nothing for a request with no berths, and keeps what it printed before a mistake.
