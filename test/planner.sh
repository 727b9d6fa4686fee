#!/bin/sh
# Tests the planner.
. test/shared/build.sh

compile planner hosts/c/planner.c
$dir/planner < demo/plan.txt > dist/plan.out
diff demo/expected.txt dist/plan.out

# Runs some commands on the demo's grid, and expects the planner to stop with this message.
refuses() {
  status=0
  printf 'chart 32 11 2000\n%b\n' "$1" | $dir/planner 2> dist/plan.err || status=$?
  test "$status" = 1
  echo "$2" | diff - dist/plan.err
}

sand=demo/2026-sand.txt
printf '0 0 900\n32 0 900\n' > dist/outside.txt
refuses "add 1 2026-03-02 $sand\nadd 1 2026-03-03 $sand" "input:3: that id is in use"
refuses "add 1 2026-02-30 $sand" "input:2: there's no such date"
refuses "add 1 02/03/2026 $sand" "input:2: bad date: 02/03/2026"
refuses "add 1 2026-03-02 dist/outside.txt" "input:2: reading 2 is off the chart"
refuses "add 1 2026-03-02 demo/plan.txt" "demo/plan.txt:2: expected COLUMN ROW DEPTH_CM"
refuses "withdraw 1" "input:2: there's no such survey"
refuses "plan 0 0 0 2025-01-01" "input:2: the width has to be at least 1 cm"
refuses "plan 0 0 4294967297 2025-01-01" "input:2: bad number: 4294967297"
refuses "berth Far 0 11\nplan 0 0 100 2025-01-01" "input:3: Far is off the chart"
refuses "plan 32 0 100 2025-01-01" "input:2: the entrance is off the chart"
refuses "plan 0 0 100 2025-04-31" "input:2: there's no such date"

printf '0 0 900\n1 0 900\n2 0 -2147483648\n' > dist/bottomless.txt
refuses "add 1 2026-03-02 dist/bottomless.txt" "input:2: reading 3 has no real depth"

# Each kind of answer reaches C as itself. The middle cell of this channel is unsurveyed.
printf '0 0 900\n1 0 700\n3 0 900\n4 0 900\n' > dist/channel.txt
$dir/planner > dist/plan.out <<END
chart 5 1 100
add 1 2026-03-02 dist/channel.txt
berth Near 1 0
berth Unsurveyed 2 0
berth Beyond 4 0
plan 0 0 100 2025-01-01
plan 0 0 101 2025-01-01
END
diff - dist/plan.out <<END
Near, width 100 cm: 700 cm, limited at (1, 0) by survey 1 of 2026-03-02
  oX#..
Unsurveyed, width 100 cm: too little surveyed water at the berth
Beyond, width 100 cm: no surveyed passage is wide enough
Near, width 101 cm: too little surveyed water at the entrance
Unsurveyed, width 101 cm: too little surveyed water at the entrance
Beyond, width 101 cm: too little surveyed water at the entrance
END

# So does each kind of answer about dredging. Protection starts at its line, and passages ignore it.
$dir/planner > dist/plan.out <<END
chart 5 1 2000000000
add 1 2026-03-02 dist/channel.txt
berth Near 1 0
dredge 0 0 100 2025-01-01 701
dredge 0 0 100 2027-01-01 1000000
dredge 0 0 100 2025-01-01 3000000
dredge 2 0 100 2025-01-01 701
protect 1 0
protect 4 0
dredge 0 0 100 2025-01-01 700
plan 0 0 100 2025-01-01
berth Unsurveyed 2 0
berth Beyond 4 0
dredge 0 0 100 2025-01-01 701
END
diff - dist/plan.out <<END
Near, width 100 cm, depth 701 cm: dredge 4000000000000 m3
  shoal at (1, 0): 1 cell, 4000000000000 m3
  oX#..
Near, width 100 cm, depth 1000000 cm: dredge 7993600000000000000 m3
  shoal at (0, 0): 2 cells, 7993600000000000000 m3
  relies on old survey 1 of 2026-03-02
  XX#::
Near, width 100 cm, depth 3000000 cm: too much to dredge
Near, width 100 cm, depth 701 cm: too little surveyed water at the entrance
Near, width 100 cm, depth 700 cm: dredge 0 m3
  oo#.P
Near, width 100 cm: 700 cm, limited at (1, 0) by survey 1 of 2026-03-02
  oX#..
Near, width 100 cm, depth 701 cm: every route needs a protected cell cut
Unsurveyed, width 100 cm, depth 701 cm: too little surveyed water at the berth
Beyond, width 100 cm, depth 701 cm: no surveyed passage is wide enough
END

refuses "berth Far 0 11\ndredge 0 0 100 2025-01-01 1200" "input:3: Far is off the chart"
refuses "dredge 0 0 100 2025-01-01 -2147483648" "input:2: that isn't a real depth"
refuses "dredge 0 0 100 2025-01-01" "input:2: unknown command, or the wrong number of words"
refuses "dredge 0 0 100 2025-01-01 1200 1" "input:2: too many words"
refuses "protect 0 0\nprotect 32 0\nprotect 0 -1\nplan 0 0 100 2025-01-01\ndredge 0 0 100 2025-01-01 1200" \
  "input:6: protected cell (32, 0) is off the chart"

# A correction prints nothing, and holds from its line on.
printf '0 0 1400\n1 0 1150\n2 0 1400\n3 0 1160\n4 0 1100\n5 0 1400\n' > dist/bars.txt
$dir/planner > dist/plan.out <<END
chart 6 1 1000
add 1 2026-03-02 dist/bars.txt
berth Quay 5 0
correct 1 -30
plan 0 0 1000 2025-01-01
dredge 0 0 1000 2025-01-01 1200
correct 1 30
plan 0 0 1000 2025-01-01
END
diff - dist/plan.out <<END
Quay, width 1000 cm: 1070 cm, limited at (4, 0) by survey 1 of 2026-03-02
  ooooXo
Quay, width 1000 cm, depth 1200 cm: dredge 280 m3
  shoal at (1, 0): 1 cell, 80 m3
  shoal at (3, 0): 2 cells, 200 m3
  oXoXXo
Quay, width 1000 cm: 1100 cm, limited at (4, 0) by survey 1 of 2026-03-02
  ooooXo
END

add_bars="add 1 2026-03-02 dist/bars.txt"
refuses "$add_bars\ncorrect 9 5" "input:3: there's no such survey"
refuses "$add_bars\ncorrect 1 2147483647" "input:3: reading 1 would have no real depth"
refuses "$add_bars\ncorrect 1 -2147483648\ncorrect 1 -1150" "input:4: reading 2 would have no real depth"
refuses "$add_bars\ncorrect 1 2147483648" "input:3: bad number: 2147483648"
refuses "$add_bars\ncorrect 1" "input:3: unknown command, or the wrong number of words"

# A damaged file mustn't hide the 200 cm shoal.
printf '0 0 900\n1 0 900\n\000\000\000%s\n' '1 0 200' > dist/damaged.txt
refuses "add 1 2026-03-02 dist/damaged.txt" "dist/damaged.txt:3: stray control character 0x00"
printf '# Sand.\r1 0 200\r' > dist/damaged.txt
refuses "add 1 2026-03-02 dist/damaged.txt" "dist/damaged.txt:1: stray control character 0x0d"

# Every byte is looked at. A control character that isn't spacing is refused, wherever it is.
printf '# Sand.\n0 0 900\n\n1 0 200\n' > dist/intact.txt
for at in $(seq 0 $(wc -c < dist/intact.txt)); do
  head -c "$at" dist/intact.txt > dist/before.txt
  tail -c "+$((at + 1))" dist/intact.txt > dist/after.txt
  line=$(($(wc -l < dist/before.txt) + 1))
  for byte in $(seq 0 8) 11 12 $(seq 14 31) 127; do
    printf "\\$(printf %03o "$byte")" | cat dist/before.txt - dist/after.txt > dist/damaged.txt
    refuses "add 1 2026-03-02 dist/damaged.txt" \
      "dist/damaged.txt:$line: stray control character $(printf 0x%02x "$byte")"
  done
done

# Tabs, comments in any language and the usual line endings lose no reading.
for ending in '\n' '\r\n' '\r\r\n'; do
  printf "# Relevé.${ending}0 0 900${ending}${ending}0\t0\t200${ending}" > dist/spaced.txt
  printf 'chart 1 1 100\nadd 1 2026-03-02 dist/spaced.txt\nberth Here 0 0\nplan 0 0 100 2025-01-01\n' |
    $dir/planner > dist/plan.out
  printf 'Here, width 100 cm: 200 cm, limited at (0, 0) by survey 1 of 2026-03-02\n  X\n' | diff - dist/plan.out
done

# Runs some commands on a row of three cells with a quay at its end, and then plans. Expects this
# status, and this as the first line of the output or of the errors.
planner=$dir/planner
quay_gives() {
  status=0
  printf 'chart 3 1 1000\nberth Quay 2 0\n%b\nplan 0 0 1000 2025-01-01' "$1" |
    "$planner" > dist/plan.out 2>&1 || status=$?
  said="$status $(head -n 1 dist/plan.out)"
  test "$said" = "$2 $3" || { printf '%b\nexpected: %s\ngot: %s\n' "$1" "$2 $3" "$said"; exit 1; }
}
plans() { quay_gives "$1" 0 "Quay, width 1000 cm: $2"; }
stops() { quay_gives "$1" 1 "$2"; }

printf '0 0 1400\n1 0 1400\n2 0 1400\n' > dist/base.txt
printf '1 0 300\n' > dist/shoal.txt
add_base="add 1 2026-03-02 dist/base.txt"

# A survey from the future would hide every shoal that's found before then.
accepts_date() { plans "add 1 $1 dist/base.txt" "1400 cm, limited at (0, 0) by survey 1 of $1"; }
refuses_future() { stops "add 1 $1 dist/base.txt" "input:3: that date is in the future"; }

accepts_date "$(date +%Y-%m-%d)"
refuses_future 9999-12-31

# From here the planner's clock is stopped, so that midnight can't pass during a test.
compile stopped_planner hosts/c/planner.c hosts/c/fixed_clock.c
planner=$dir/stopped_planner
export TZ=UTC0 NOW=1799323200  # This is noon on 2027-01-07.

stops "add 1 2062-03-02 dist/base.txt\nadd 2 2026-11-20 dist/shoal.txt" "input:3: that date is in the future"
refuses_future 2027-01-08
accepts_date 2027-01-07
stops "add 1 2026-02-30 dist/base.txt" "input:3: there's no such date"

# A request may name any date.
printf 'chart 3 1 1000\nberth Quay 2 0\n%s\nplan 0 0 1000 2062-01-01\ndredge 0 0 1000 2062-01-01 1400\n' \
  "$add_base" | "$planner" > dist/plan.out
diff - dist/plan.out <<END
Quay, width 1000 cm: 1400 cm, limited at (0, 0) by survey 1 of 2026-03-02
  relies on old survey 1 of 2026-03-02
  Xoo
Quay, width 1000 cm, depth 1400 cm: dredge 0 m3
  relies on old survey 1 of 2026-03-02
  ooo
END

# Given the local time zone, the time and the local date then, tries dates that differ from it in
# every way: each of the year, month and day is earlier, the same or later.
only_the_past_is_accepted() {
  TZ=$1 NOW=$2
  for year in 0000 2026 2027 2028 2029 9999; do
    for day in 01-01 01-06 01-07 01-08 01-31 02-01 02-28 03-01 12-01 12-31; do
      if [ "$year${day%-*}${day#*-}" -le "$3" ]; then accepts_date "$year-$day"; else refuses_future "$year-$day"; fi
    done
    for day in 00-01 01-00 01-32 02-30 04-31 13-01; do
      stops "add 1 $year-$day dist/base.txt" "input:3: there's no such date"
    done
  done
}

only_the_past_is_accepted UTC0 1799323200 20270107
only_the_past_is_accepted EAST-14 1799323200 20270108
only_the_past_is_accepted WEST12 1799323199 20270106
only_the_past_is_accepted UTC0 1830297599 20271231  # This is the year's last second.
only_the_past_is_accepted UTC0 1830297600 20280101
only_the_past_is_accepted UTC0 1835352000 20280228
refuses_future 2028-02-29
stops "add 1 2100-02-29 dist/base.txt" "input:3: there's no such date"

planner=$dir/planner
unset TZ NOW

# A copy that failed mustn't hide a bank that dries.
printf '0 0 1400\n1 0 -150\n2 0 1400\n' > dist/bank.txt
add_copy="$add_base\nadd 2 2026-11-20 dist/copy.txt"
over_the_bank="-150 cm, limited at (1, 0) by survey 2 of 2026-11-20"
cut_short="the file may be cut short"
copy_stops() {
  head -c "$1" dist/bank.txt > dist/copy.txt
  stops "$add_copy" "dist/copy.txt:$2"
}

cp dist/bank.txt dist/copy.txt
plans "$add_copy" "$over_the_bank"
copy_stops 0 "0: $cut_short"
copy_stops 8 "1: $cut_short"
copy_stops 15 "2: $cut_short"
copy_stops 26 "3: $cut_short"
copy_stops 12 "2: expected COLUMN ROW DEPTH_CM"
copy_stops 14 "2: bad number: -"

printf '0 0 1400\r\n1 0 -150\r\n2 0 1400\r\n' > dist/copy.txt
plans "$add_copy" "$over_the_bank"
printf '# Nothing measured.\n' > dist/copy.txt
plans "$add_copy" "1400 cm, limited at (0, 0) by survey 1 of 2026-03-02"
printf '# Nothing measured.' > dist/copy.txt
stops "$add_copy" "dist/copy.txt:1: $cut_short"

# Wherever a file is cut, it's accepted exactly when what's left ends with a line feed. Otherwise
# the refusal names it, and says that it's cut short unless its last line is malformed.
for ending in '\n' '\r\n'; do
  printf "# Relevé.${ending}${ending} \t${ending}0\t0 1400 ${ending}#${ending}" > dist/wordy.txt
  printf "0 0 1400${ending}1 0 -150${ending}2 0 1400${ending}" > dist/plain.txt
  for whole in dist/plain.txt dist/wordy.txt; do
    for length in $(seq 0 $(wc -c < "$whole")); do
      head -c "$length" "$whole" > dist/copy.txt
      lines=$(wc -l < dist/copy.txt)
      unended=$(tail -n "+$((lines + 1))" dist/copy.txt)
      set -- $(printf %s "$unended" | tr -d '\r')
      if [ "$length" = 0 ]; then
        stops "$add_copy" "dist/copy.txt:0: $cut_short"
      elif [ -z "$unended" ]; then
        printf 'chart 3 1 1000\n%b' "$add_copy" | "$planner"
      elif [ $# = 0 ] || [ "$1" = "#" ] || { [ $# = 3 ] && [ "$3" != - ]; }; then
        stops "$add_copy" "dist/copy.txt:$((lines + 1)): $cut_short"
      elif [ $# = 3 ]; then
        stops "$add_copy" "dist/copy.txt:$((lines + 1)): bad number: -"
      else
        stops "$add_copy" "dist/copy.txt:$((lines + 1)): expected COLUMN ROW DEPTH_CM"
      fi
    done
  done
done

# An id has 64 bits. This one is 1 in its lowest 32.
add_long="$add_base\nadd 4294967297 2026-11-20 dist/shoal.txt"
plans "$add_long" "300 cm, limited at (1, 0) by survey 4294967297 of 2026-11-20"
plans "$add_long\ncorrect 4294967297 50" "350 cm, limited at (1, 0) by survey 4294967297 of 2026-11-20"
plans "$add_long\ncorrect 4294967297 50\nwithdraw 4294967297" "1400 cm, limited at (0, 0) by survey 1 of 2026-03-02"
plans "add 202701061200 2026-03-02 dist/base.txt" "1400 cm, limited at (0, 0) by survey 202701061200 of 2026-03-02"

# Every command takes an id of any length that fits, and it names the same survey in each.
ids="9223372036854775807 -9223372036854775808"
for bits in $(seq 2 62); do ids="$ids $(((1 << bits) - 1)) $((1 << bits)) $((-(1 << bits) - 1))"; done
for id in $ids; do
  add_shoal="$add_base\nadd $id 2026-11-20 dist/shoal.txt"
  plans "$add_shoal\ncorrect $id 50" "350 cm, limited at (1, 0) by survey $id of 2026-11-20"
  plans "$add_shoal\nwithdraw $id" "1400 cm, limited at (0, 0) by survey 1 of 2026-03-02"
done

for id in 9223372036854775808 -9223372036854775809 18446744073709551617 1x -; do
  for command in "add $id 2026-11-20 dist/shoal.txt" "correct $id 50" "withdraw $id"; do
    stops "$add_base\n$command" "input:4: bad number: $id"
  done
done

# Each other number has 32 bits.
for n in 2147483648 -2147483649 9223372036854775808; do
  for command in "correct 1 $n" "berth Far $n 0" "berth Far 0 $n" "protect $n 0" "protect 0 $n" \
    "plan $n 0 1000 2025-01-01" "plan 0 $n 1000 2025-01-01" "plan 0 0 $n 2025-01-01" \
    "dredge 0 0 1000 2025-01-01 $n"; do
    stops "$add_base\n$command" "input:4: bad number: $n"
  done
  for line in "$n 0 900" "0 $n 900" "0 0 $n"; do
    echo "$line" > dist/copy.txt
    stops "$add_copy" "dist/copy.txt:1: bad number: $n"
  done
done

# Runs these commands and no others, and expects status 1 with this message.
ends_with() {
  status=0
  printf '%b' "$1" | $dir/planner > dist/plan.out 2> dist/plan.err || status=$?
  test "$status" = 1
  echo "$2" | diff - dist/plan.err
}

# The first command makes the chart, and no other does.
ends_with "" "input:0: expected chart COLUMNS ROWS CELL_CM"
ends_with "berth Quay 0 0\n" "input:1: expected chart COLUMNS ROWS CELL_CM"
ends_with "chart 0 1 1000\n" "input:1: each size has to be at least 1"
ends_with "chart 1 1 0\n" "input:1: each size has to be at least 1"
ends_with "chart 3 1 1000\nchart 3 1 1000\n" "input:2: unknown command, or the wrong number of words"

# A survey's date is checked before its file is opened.
ends_with "chart 3 1 1000\nadd 1 2026-03-02 missing.txt\n" "input:2: missing.txt: No such file or directory"
ends_with "chart 3 1 1000\nadd 1 9999-03-02 missing.txt\n" "input:2: that date is in the future"

# With no berths nothing is printed, two berths may share a name, and a late mistake loses no output.
plan="plan 0 0 1000 2025-01-01"
ends_with "chart 3 1 1000\n$add_base\n$plan\ndredge 0 0 1000 2025-01-01 1500
berth Quay 2 0\nberth Quay 0 0\n$plan\nwithdraw 2\n$plan\n" "input:8: there's no such survey"
diff - dist/plan.out <<END
Quay, width 1000 cm: 1400 cm, limited at (0, 0) by survey 1 of 2026-03-02
  Xoo
Quay, width 1000 cm: 1400 cm, limited at (0, 0) by survey 1 of 2026-03-02
  X..
END
