#!/bin/sh
# Tests that the planner refuses a survey from the future, which would hide every shoal that's found
# before then. Its clock is stopped here, so that midnight can't pass during a test.
. test/shared/planner.sh
compile planner hosts/c/planner.c hosts/c/fixed_clock.c

# Usage: at ZONE SECONDS CHECK... Runs the check in that time zone, at that many seconds since 1970.
at() (
  export TZ="$1" NOW="$2"
  shift 2
  trap 'test $? = 0 || echo "The clock had TZ=$TZ and NOW=$NOW."' EXIT
  "$@"
)

accepts_date() {
  passage="1400 cm, limited at (0, 0) by survey 1 of $1"
  if [ "${1%%-*}" -lt 2025 ]; then passage="$passage\n  relies on old survey 1 of $1"; fi
  quay_gets "$quay\nadd 1 $1 $dir/flat.txt" "$passage" Xoo
}

refuses_future() { refuses "$quay\nadd 1 $1 $dir/flat.txt" "input:3: that date is in the future"; }
refuses_unreal() { refuses "$quay\nadd 1 $1 $dir/flat.txt" "input:3: there's no such date"; }

noon=1799323200  # This is on 2027-01-07.
eve_of_leap_day=1835352000  # This is on 2028-02-28.

at UTC0 $noon refuses "$quay\nadd 1 2062-03-02 $dir/flat.txt\nadd 2 2026-11-20 $dir/shoal.txt" \
  "input:3: that date is in the future"
at UTC0 $noon refuses_future 2027-01-08
at UTC0 $noon accepts_date 2027-01-07
at UTC0 $noon refuses_unreal 2026-02-30
at UTC0 $eve_of_leap_day refuses_future 2028-02-29
at UTC0 $eve_of_leap_day refuses_unreal 2100-02-29

# A request may name any date.
at UTC0 $noon prints "$surveyed_quay\nplan 0 0 1000 2062-01-01\ndredge 0 0 1000 2062-01-01 1400\n" "\
Quay, width 1000 cm: 1400 cm, limited at (0, 0) by survey 1 of 2026-03-02
  relies on old survey 1 of 2026-03-02
  Xoo
Quay, width 1000 cm, depth 1400 cm: dredge 0 m3
  relies on old survey 1 of 2026-03-02
  ooo"

# Tries dates that differ from the local one in every way: each of the year, month and day is
# earlier, the same or later.
accepts_only_up_to() {
  for year in 0000 2026 2027 2028 2029 9999; do
    for day in 01-01 01-06 01-07 01-08 01-31 02-01 02-28 03-01 12-01 12-31; do
      if [ "$year${day%-*}${day#*-}" -le "$1" ]; then
        accepts_date "$year-$day"
      else
        refuses_future "$year-$day"
      fi
    done
    for day in 00-01 01-00 01-32 02-30 04-31 13-01; do refuses_unreal "$year-$day"; done
  done
}

at UTC0 $noon accepts_only_up_to 20270107
at EAST-14 $noon accepts_only_up_to 20270108
at WEST12 $((noon - 1)) accepts_only_up_to 20270106
at UTC0 1830297599 accepts_only_up_to 20271231  # This is the year's last second.
at UTC0 1830297600 accepts_only_up_to 20280101
at UTC0 $eve_of_leap_day accepts_only_up_to 20280228
