# Reviews

## 2027-01-07, at 23d934c: no bug found

### What I tried
- **Random charts.** Some 27,000, of up to 40 by 12 cells, with random adds, corrections and withdrawals. I called the release from C, under the address and undefined-behavior sanitizers, and compared it with a new model in Python. They had many ties, repeated readings, and extreme depths, amounts, ids, dates and cell sizes. Every cell, refusal, passage and plan agreed, and each berth got the same answer alone as with others.
- **The planner.** Files cut short, empty, missing, linked or added twice, a folder, standard input as a survey, odd numbers and dates, Arabic names, the widest vessel and a full disk. The demo, test/hosts.sh and README.md's examples give what they should.
- **Size.** Eight kinds of bed on 2,000 by 2,000 cells, with ten berths and a vessel 100 cells wide. With two running at once, passages took 4 to 15 s, and dredging plans 23 to 34 s and up to 1.4 GB.

### For the owner to decide
None of these is counted as a bug, but each could hurt a user. Cells are (column, row), and 1,000 cm unless it says otherwise.

1. **The planner can't tell that a survey's file was cut short.** Survey 1 reads `1400 1400 1400`, and a newer one's file has the lines `0 0 1400`, `1 0 -150` and `2 0 1400`. The passage along the row is -150 cm. If that file is empty, or ends after its first line, the passage is 1400 cm, over the bank, with no warning. If it ends inside the second line, at `1 0 -1`, it's -1 cm. The files have no count or end mark, and a last line needs no ending.
2. **A correction may move a cell by less than its amount.** This is the open question in NOTES.md. Surveys 1 and 2, of one day, read 1000 and 1020. Correcting survey 1 by 50 shows 1020, where the ticket's words give 1050. That errs on the shallow side.
3. **Some large jobs take about a minute.** README.md gives both causes. On 2,000 by 2,000 cells of 100 cm:
   - With ten full surveys in the chart, correcting 300 surveys of 100 readings each took 61 s, since each correction rereads every survey. A tide gauge that was wrong for a season could call for that.
   - On a sloping bed, where berths differ in depth, passages to 60 berths took 49 s.

Earlier tickets accepted the next four. This is what they can cost.

4. **A date in the future hides a shoal.** A survey of 2062-03-02 reads 1400, and one of 2026-11-20 reads 300 in the same cell. The passage is 1400 cm, with no warning. README.md tells callers to check, and the planner doesn't.
5. **A plan can have almost twice the least volume.** Take 6 by 6 cells of 1400, with 1101 at (3,2), 1100 at (2,3), and columns 0 and 1 of rows 4 and 5 unsurveyed. From (1,2) to (3,4), with a width of 1,500, the plan for 1200 cm takes 199 m³. Protecting (3,2) gives one of 100 m³. I found no such case in some 60,000 small random harbors.
6. **A slanting gap that fits can be missed.** Take 30 by 30 cells of 1400, with banks of 200 where column and row are both under 13, and where the column is over 16 and the row over 15. From (20,7) to (9,21), a width of 4,600 gets 200 cm, though the straight line between those two centers keeps 1400 cm for a width of 4,900. Rule 3 in NOTES.md reads as ruling that out, but holds only for routes in eight directions. README.md's list of what's proved read the same way, and is corrected with this review.
7. **The limiting cell may not be the one to dredge.** Two rows, `1400 1400 1000 1400` and `1400 1000 1000 1400`, from (0,1) to (3,1), with a width of 1,000. The limiting cell is (1,1). Dredging it alone leaves 1000 cm, while dredging (2,0) alone gives 1400.

## 2027-01-07, at 7a8af1f: one bug, of speed, and no wrong answer

This review looked where the one above didn't. Its seven gaps stand, since the code hasn't changed.

### What I tried
- **Wide vessels.** Some 1,450 random charts of 40 to 259 cells a side, with 25 overlapping surveys, protected cells, and vessels up to a third as wide as the chart. I compared the release with a new brute-force model in C. Every kind of answer, depth, length, work, cut and volume agreed, as did the passages' old surveys. Passages were the same with and without the wider vector instructions.
- **Memory.** Each allocation failing in turn inside `harbor_TRY`, with no heap, one heap for everything, and a heap for the request alone. The chart survived wherever README.md says so. Adding, correcting and withdrawing a survey 20,000 times leaked nothing, and valgrind found nothing in the demo.
- **Callers.** Eight threads with 96 KB stacks on one chart, while some of their requests ran out of memory. Floating-point traps, junk in a struct's padding, static and link-time-optimized builds, and making a chart through a shared library.
- **The planner.** A byte order mark, decimal commas and points, a link that's replaced during a run, a berth named twice, and its own output as input.
- **Shapes.** Charts of 1,000,000 by 1 and 70,000 by 60 cells, both ways round, 40,000 surveys, a plan with 69,000 shoals, a pipeline across the whole harbor, and charts that are mostly land.

### Bug: passages take minutes on a chart that's mostly unsurveyed
**Input,** from C, with cells of 100 cm. Survey 1 of 2025-06-15 reads 1400 in columns 0 to 2,999 of rows 0 to 299. For each i from 0 to 19, there's a berth at (2900 - 100i, 240), and survey 2 of 2026-06-15 reads 1000 + 10i in that cell and the one to its right. Ask for the 20 passages in one call, from (60,150), with a width of 10,000 cm.

**The right answer** is passages of 1000, 1010 and so on to 1190 cm, in seconds, whatever the chart's size. No route can use an unsurveyed cell, and such charts are ordinary: the port surveys in patches, and README.md says to leave land out.

**The program** gave the same right answers on each chart, but took this long, in two runs:

| Chart | Time | Memory |
|-|-|-|
| 3,000 by 300 | 4 and 6 s | 89 MB |
| 6,000 by 6,000 | 61 and 93 s | 2.7 GB |
| 10,000 by 10,000 | 249 and 274 s | 7.3 GB |

If each berth has just one shallow cell, the 6,000 by 6,000 chart takes 8 s. A caller can't always crop the chart: a channel 300 cells wide along two sides of 8,000 by 8,000, with 20 such berths near its end, took 141 s. README.md gives times for open water, and doesn't say that unsurveyed cells are slow too.

### For the owner to decide
None of these is counted as a bug.

1. **A request that runs out of memory keeps what it had taken,** if `harbor_TRY` is given a NULL heap, as README.md advises. With 400 MB allowed, a chart of 2,000 by 2,000 cells held 137 MB, and its passages fit. A request for dredging plans then ran out and left 399 MB held, so the same passages no longer fit. out/harbor_rt.h mentions the leak, and README.md doesn't. Giving the request a heap of its own kept the chart and leaked nothing.
2. **An old survey can cost depth without being reported,** if it turns the route away. Two rows of 1,000 cm cells read `1400 200 1400` and `1400 900 1400`. Only the 200 is from 1990, and the rest are from 2026. From (0,0) to (2,0), with a width of 1,000, the passage is 900 cm, with no old survey listed. That follows rule 5 in NOTES.md, but nothing tells the port that surveying (1,0) again might save dredging (1,1).
3. **Dredging plans slow down with the vessel's width in cells.** On 2,000 by 2,000 cells that are all too shallow, ten berths took 18 s at 100 cells wide, and 62 s at 400. That's a width of 100 m on cells of 25 cm.
