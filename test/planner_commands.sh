#!/bin/sh
# Tests what each of the planner's commands prints and refuses.
. test/shared/planner.sh
compile planner hosts/c/planner.c

"$dir/planner" < demo/plan.txt > "$dir/demo.out"
diff demo/expected.txt "$dir/demo.out"

empty="chart 32 11 2000"
unknown="unknown command, or the wrong number of words"

# The middle cell of this channel is unsurveyed.
printf '0 0 900\n1 0 700\n3 0 900\n4 0 900\n' > "$dir/channel.txt"

### chart

gives "" 1 "" "input:0: expected chart COLUMNS ROWS CELL_CM\n"
refuses "berth Quay 0 0" "input:1: expected chart COLUMNS ROWS CELL_CM"
refuses "chart 0 1 1000" "input:1: each size has to be at least 1"
refuses "chart 1 1 0" "input:1: each size has to be at least 1"
refuses "chart 3 1 1000\nchart 3 1 1000" "input:2: $unknown"

### add and withdraw. planner_files.sh and planner_dates.sh have more.

sand=demo/2026-sand.txt
refuses "$empty\nadd 1 2026-03-02 $sand\nadd 1 2026-03-03 $sand" "input:3: that id is in use"
refuses "$empty\nadd 1 2026-02-30 $sand" "input:2: there's no such date"
refuses "$empty\nadd 1 02/03/2026 $sand" "input:2: bad date: 02/03/2026"
refuses "$empty\nwithdraw 1" "input:2: there's no such survey"

# These go by the computer's real clock.
today=$(date +%Y-%m-%d)
quay_gets "$quay\nadd 1 $today $dir/flat.txt" "1400 cm, limited at (0, 0) by survey 1 of $today" Xoo
refuses "$quay\nadd 1 9999-12-31 $dir/flat.txt" "input:3: that date is in the future"

### correct

# A correction prints nothing, and holds from its line on.
printf '0 0 1400\n1 0 1150\n2 0 1400\n3 0 1160\n4 0 1100\n5 0 1400\n' > "$dir/bars.txt"
add_bars="add 1 2026-03-02 $dir/bars.txt"
prints "chart 6 1 1000
$add_bars
berth Quay 5 0
correct 1 -30
plan 0 0 1000 2025-01-01
dredge 0 0 1000 2025-01-01 1200
correct 1 30
plan 0 0 1000 2025-01-01
" "\
Quay, width 1000 cm: 1070 cm, limited at (4, 0) by survey 1 of 2026-03-02
  ooooXo
Quay, width 1000 cm, depth 1200 cm: dredge 280 m3
  shoal at (1, 0): 1 cell, 80 m3
  shoal at (3, 0): 2 cells, 200 m3
  oXoXXo
Quay, width 1000 cm: 1100 cm, limited at (4, 0) by survey 1 of 2026-03-02
  ooooXo"

bars="$empty\n$add_bars"
refuses "$bars\ncorrect 9 5" "input:3: there's no such survey"
refuses "$bars\ncorrect 1 2147483647" "input:3: reading 1 would have no real depth"
refuses "$bars\ncorrect 1 -2147483648\ncorrect 1 -1150" "input:4: reading 2 would have no real depth"
refuses "$bars\ncorrect 1 2147483648" "input:3: bad number: 2147483648"
refuses "$bars\ncorrect 1" "input:3: $unknown"

### berth and plan

# Each kind of answer reaches C as itself.
prints "chart 5 1 100
add 1 2026-03-02 $dir/channel.txt
berth Near 1 0
berth Unsurveyed 2 0
berth Beyond 4 0
plan 0 0 100 2025-01-01
plan 0 0 101 2025-01-01
" "\
Near, width 100 cm: 700 cm, limited at (1, 0) by survey 1 of 2026-03-02
  oX#..
Unsurveyed, width 100 cm: too little surveyed water at the berth
Beyond, width 100 cm: no surveyed passage is wide enough
Near, width 101 cm: too little surveyed water at the entrance
Unsurveyed, width 101 cm: too little surveyed water at the entrance
Beyond, width 101 cm: too little surveyed water at the entrance"

# With no berths nothing is printed, two berths may share a name, and a late mistake loses no output.
gives "chart 3 1 1000
add 1 2026-03-02 $dir/flat.txt
plan 0 0 1000 2025-01-01
dredge 0 0 1000 2025-01-01 1500
berth Quay 2 0
berth Quay 0 0
plan 0 0 1000 2025-01-01
withdraw 2
plan 0 0 1000 2025-01-01
" 1 "\
Quay, width 1000 cm: 1400 cm, limited at (0, 0) by survey 1 of 2026-03-02
  Xoo
Quay, width 1000 cm: 1400 cm, limited at (0, 0) by survey 1 of 2026-03-02
  X..
" "input:8: there's no such survey\n"

refuses "$empty\nplan 0 0 0 2025-01-01" "input:2: the width has to be at least 1 cm"
refuses "$empty\nplan 0 0 4294967297 2025-01-01" "input:2: bad number: 4294967297"
refuses "$empty\nberth Far 0 11\nplan 0 0 100 2025-01-01" "input:3: Far is off the chart"
refuses "$empty\nplan 32 0 100 2025-01-01" "input:2: the entrance is off the chart"
refuses "$empty\nplan 0 0 100 2025-04-31" "input:2: there's no such date"

### protect and dredge

# Each kind of answer reaches C as itself. Protection starts at its line, and passages ignore it.
prints "chart 5 1 2000000000
add 1 2026-03-02 $dir/channel.txt
berth Near 1 0
dredge 0 0 100 2025-01-01 701
dredge 0 0 100 2027-01-01 1000000
dredge 0 0 100 2025-01-01 3000000
dredge 2 0 100 2025-01-01 701
protect 1 0
protect 4 0
dredge 0 0 100 2025-01-01 700
plan 0 0 100 2025-01-01
berth Unsurveyed 2 0
berth Beyond 4 0
dredge 0 0 100 2025-01-01 701
" "\
Near, width 100 cm, depth 701 cm: dredge 4000000000000 m3
  shoal at (1, 0): 1 cell, 4000000000000 m3
  oX#..
Near, width 100 cm, depth 1000000 cm: dredge 7993600000000000000 m3
  shoal at (0, 0): 2 cells, 7993600000000000000 m3
  relies on old survey 1 of 2026-03-02
  XX#::
Near, width 100 cm, depth 3000000 cm: too much to dredge
Near, width 100 cm, depth 701 cm: too little surveyed water at the entrance
Near, width 100 cm, depth 700 cm: dredge 0 m3
  oo#.P
Near, width 100 cm: 700 cm, limited at (1, 0) by survey 1 of 2026-03-02
  oX#..
Near, width 100 cm, depth 701 cm: every route needs a protected cell cut
Unsurveyed, width 100 cm, depth 701 cm: too little surveyed water at the berth
Beyond, width 100 cm, depth 701 cm: no surveyed passage is wide enough"

refuses "$empty\nberth Far 0 11\ndredge 0 0 100 2025-01-01 1200" "input:3: Far is off the chart"
refuses "$empty\ndredge 0 0 100 2025-01-01 -2147483648" "input:2: that isn't a real depth"
refuses "$empty\ndredge 0 0 100 2025-01-01" "input:2: $unknown"
refuses "$empty\ndredge 0 0 100 2025-01-01 1200 1" "input:2: too many words"
refuses "$empty\nprotect 0 0\nprotect 32 0\nprotect 0 -1\nplan 0 0 100 2025-01-01\ndredge 0 0 100 2025-01-01 1200" \
  "input:6: protected cell (32, 0) is off the chart"

### The range of each number

# Usage: id_works ID. Every command takes this id, and it names the same survey in each.
id_works() {
  shoaled="$surveyed_quay\nadd $1 2026-11-20 $dir/shoal.txt"
  quay_gets "$shoaled" "300 cm, limited at (1, 0) by survey $1 of 2026-11-20" oXo
  quay_gets "$shoaled\ncorrect $1 50" "350 cm, limited at (1, 0) by survey $1 of 2026-11-20" oXo
  for correction in "" "correct $1 50\n"; do
    quay_gets "$shoaled\n${correction}withdraw $1" "1400 cm, limited at (0, 0) by survey 1 of 2026-03-02" Xoo
  done
}

# An id has 64 bits. The first of these is 1 in its lowest 32.
for id in 4294967297 9223372036854775807 -9223372036854775808; do id_works "$id"; done
for bits in $(seq 2 62); do
  for id in $(((1 << bits) - 1)) $((1 << bits)) $((-(1 << bits) - 1)); do id_works "$id"; done
done
quay_gets "$quay\nadd 202701061200 2026-03-02 $dir/flat.txt" \
  "1400 cm, limited at (0, 0) by survey 202701061200 of 2026-03-02" Xoo

for id in 9223372036854775808 -9223372036854775809 18446744073709551617 1x -; do
  for command in "add $id 2026-11-20 $dir/shoal.txt" "correct $id 50" "withdraw $id"; do
    refuses "$surveyed_quay\n$command" "input:4: bad number: $id"
  done
done

# Each other number has 32 bits.
for n in 2147483648 -2147483649 9223372036854775808; do
  for command in "correct 1 $n" "berth Far $n 0" "berth Far 0 $n" "protect $n 0" "protect 0 $n" \
    "plan $n 0 1000 2025-01-01" "plan 0 $n 1000 2025-01-01" "plan 0 0 $n 2025-01-01" \
    "dredge 0 0 1000 2025-01-01 $n"; do
    refuses "$surveyed_quay\n$command" "input:4: bad number: $n"
  done
done
