# Notes

## Open questions
- **Is it acceptable to miss a slanting gap that only just fits?** Routes keep to the centers and corners of cells. With 10 m cells, a gap of 50 m that spans 4 columns and 3 rows only admits a vessel of 44.7 m, and a wider one gets a shallower route or none. That errs on the safe side. The alternatives are smaller cells, or routes whose waypoints can be anywhere, which would change the C interface.
- **Is one limiting cell enough, when several are equally shallow?** The one named is the first that has to be dredged along the route that's returned. That can be a rock just in front of an equally shallow bar, though a cut elsewhere in the bar would do without it. The alternative is to return them all.
- **Which of two surveys from the same day is the newer?** A date can't say, so where they overlap the shallower reading governs, and then the lower id. A survey taken after dredging only replaces one from an earlier day. To replace one from the same day, withdraw that one.
- **When is a survey old?** The spec gives no age, so each request gives a date, and a survey from before that day is old. Age is reported, and never changes the route.
- **What does the clearance width cover?** Here it is all the water nearer to the route than half the width, in every direction, and at both ends too. So the entrance and the berth are where the vessel's *center* is, and have to be half the width from a quay or the chart's edge. Length, turning circles and tides are the caller's business.
- **Should a survey dated in the future be refused?** The library has no clock, so it isn't. A mistyped year governs its cells until the survey is withdrawn, hides any shoal that's surveyed there later, and is never reported as old. The alternative is for the caller to pass today's date with each survey.

## Rules that must always hold
1. A cell shows the shallowest reading of the newest survey that measured it, and no depth if none did.
2. A vessel is never sent over water that is unsurveyed, off the chart, or shallower than the depth it was told, anywhere in its clearance width.
3. No route to the berth is deeper than the one returned, and a berth is only called unreachable if there is no route. Both count only routes through the centers and corners of cells.
4. The limiting cell is under the route, is exactly as deep as the passage, and is never a cell that limits nothing: dredging it and the route's later cells of that depth deepens the passage, and dredging only the later ones doesn't.
5. Every old survey that governs a cell under the route is reported, and no other.
6. Withdrawing a survey gives the same answers as if it had never been added.
7. A refused change leaves the chart as it was.
8. Every call finishes, and none stops the caller's program unless memory runs out.

## Other rules
- Of the deepest routes, a shortest is returned. Followed back from the berth, it holds each course for as long as that costs no distance.
- In rule 4, cells are in the order that they first come under the vessel. Those that do so together are in order of row, and then of column.
- A cell that the edge of the clearance width only touches isn't under the vessel.
- No vessel, however narrow, passes between two cells that meet only at a corner.
- A survey may have no readings, and a withdrawn survey's id may be used again.
- If the entrance is blocked, every berth gets that answer, even one that is blocked too.
- The planner refuses a line that has a control character, apart from tabs and its ending, since the file may be damaged.
