# Notes

## Rules that must always hold
1. A cell shows the shallowest reading of the newest survey that measured it, and no depth if none did. Readings count as corrected.
2. A vessel is never sent over water that is unsurveyed, off the chart, or shallower than the depth it was told, anywhere in its clearance width. A dredging plan's route has its depth once the cuts are made.
3. No route to the berth is deeper than its passage, and a berth is only called unreachable if there is no route. Both count only routes through the centers and corners of cells.
4. The limiting cell is under the route, is exactly as deep as the passage, and is never a cell that limits nothing: dredging it and the route's later cells of that depth deepens the passage, and dredging only the later ones doesn't.
5. Every old survey that governs a cell under the route is reported, and no other.
6. Withdrawing a survey gives the same answers as if it had never been added.
7. A refused change leaves the chart as it was.
8. Every call finishes, and none stops the caller's program unless memory runs out.
9. Once a newer survey shows just a dredging plan's cells at the required depth, that berth's passage is at least that deep.
10. A plan has no cuts exactly when the passage is already that deep.
11. No plan cuts a protected cell or crosses unsurveyed water.
12. A correction changes no cell that the survey didn't measure.
13. Correcting a survey by some amount, and then by its opposite, leaves every answer as it was.
14. The planner never plans on a survey that's dated after today, or whose file stops partway through a line.
15. Made as README.md shows, a request that runs out of memory, at any point, leaves the chart usable and no more memory held than before.

## Other rules
- Where surveys from the same day overlap, the shallower reading governs, and then the lower id.
- A survey is old if it's from before the request's date. Age is reported, and never changes a route.
- A passage takes a shortest of the deepest routes. Followed back from the berth, it holds each course for as long as that costs no distance. A plan's route does so for as long as that costs neither work nor distance.
- In rule 4, cells are in the order that they first come under the vessel. Those that do so together are in order of row, and then of column.
- A cell that the edge of the clearance width only touches isn't under the vessel.
- No vessel, however narrow, passes between two cells that meet only at a corner.
- A survey may have no readings, and a withdrawn survey's id may be used again. Its corrections are withdrawn with it.
- A correction is refused for any reading that it would take out of range, even one that governs no cell.
- If the entrance is blocked, every berth gets that answer, even one that is blocked too.
- The planner takes any signed 64-bit survey id. Its other numbers have 32 bits.
- The planner refuses a line that has a control character, apart from tabs and its ending, since the file may be damaged.
- "Too much" is judged on the route that a plan would take, even if another route's volume would fit.
- The planner gives a shoal's first cell, by row and then column, as its place.
- The planner refuses a protected cell that's off the chart at the next `dredge`, and not at `protect` or `plan`.
