# Reviews

## 2027-01-07, at 23d934c: no bug found

### What I tried
- **Random charts.** Some 27,000, of up to 40 by 12 cells, with random adds, corrections and withdrawals. I called the release from C, under the address and undefined-behavior sanitizers, and compared it with a new model in Python. They had many ties, repeated readings, and extreme depths, amounts, ids, dates and cell sizes. Every cell, refusal, passage and plan agreed, and each berth got the same answer alone as with others.
- **The planner.** Files cut short, empty, missing, linked or added twice, a folder, standard input as a survey, odd numbers and dates, Arabic names, the widest vessel and a full disk. The demo, test/hosts.sh and README.md's examples give what they should.
- **Size.** Eight kinds of bed on 2,000 by 2,000 cells, with ten berths and a vessel 100 cells wide. With two running at once, passages took 4 to 15 s, and dredging plans 23 to 34 s and up to 1.4 GB.

### For the owner to decide
None of these is counted as a bug, but each could hurt a user. Cells are (column, row), and 1,000 cm unless it says otherwise.

1. **The planner can't tell that a survey's file was cut short.** Survey 1 reads `1400 1400 1400`, and a newer one's file has the lines `0 0 1400`, `1 0 -150` and `2 0 1400`. The passage along the row is -150 cm. If that file is empty, or ends after its first line, the passage is 1400 cm, over the bank, with no warning. If it ends inside the second line, at `1 0 -1`, it's -1 cm. The files have no count or end mark, and a last line needs no ending.
2. **A correction may move a cell by less than its amount.** This is the open question in NOTES.md. Surveys 1 and 2, of one day, read 1000 and 1020. Correcting survey 1 by 50 shows 1020, where the ticket's words give 1050. That errs on the shallow side.
3. **Some large jobs take about a minute.** README.md gives both causes. On 2,000 by 2,000 cells of 100 cm:
   - With ten full surveys in the chart, correcting 300 surveys of 100 readings each took 61 s, since each correction rereads every survey. A tide gauge that was wrong for a season could call for that.
   - On a sloping bed, where berths differ in depth, passages to 60 berths took 49 s.

Earlier tickets accepted the next four. This is what they can cost.

4. **A date in the future hides a shoal.** A survey of 2062-03-02 reads 1400, and one of 2026-11-20 reads 300 in the same cell. The passage is 1400 cm, with no warning. README.md tells callers to check, and the planner doesn't.
5. **A plan can have almost twice the least volume.** Take 6 by 6 cells of 1400, with 1101 at (3,2), 1100 at (2,3), and columns 0 and 1 of rows 4 and 5 unsurveyed. From (1,2) to (3,4), with a width of 1,500, the plan for 1200 cm takes 199 m³. Protecting (3,2) gives one of 100 m³. I found no such case in some 60,000 small random harbors.
6. **A slanting gap that fits can be missed.** Take 30 by 30 cells of 1400, with banks of 200 where column and row are both under 13, and where the column is over 16 and the row over 15. From (20,7) to (9,21), a width of 4,600 gets 200 cm, though the straight line between those two centers keeps 1400 cm for a width of 4,900. Rule 3 in NOTES.md reads as ruling that out, but holds only for routes in eight directions. README.md's list of what's proved read the same way, and is corrected with this review.
7. **The limiting cell may not be the one to dredge.** Two rows, `1400 1400 1000 1400` and `1400 1000 1000 1400`, from (0,1) to (3,1), with a width of 1,000. The limiting cell is (1,1). Dredging it alone leaves 1000 cm, while dredging (2,0) alone gives 1400.
