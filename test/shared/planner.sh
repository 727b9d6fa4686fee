# What the planner's tests share. A script compiles `$dir/planner` before it uses these. In commands
# and in output, \n ends a line.
. test/shared/build.sh

# Usage: gives COMMANDS STATUS OUTPUT ERRORS. All three have to be exact.
gives() {
  status=0
  printf %b "$1" | "$dir/planner" > "$dir/output" 2> "$dir/errors" || status=$?
  { printf 'status %s\noutput:\n' "$status"; cat "$dir/output"; echo errors:; cat "$dir/errors"; } > "$dir/got"
  printf 'status %s\noutput:\n%berrors:\n%b' "$2" "$3" "$4" | diff - "$dir/got" && return
  printf 'The planner gave the lines with > in place of those with <, for these commands:\n%b\n' "$1"
  exit 1
}

# A row of three cells with a quay at its end, a survey that reads 1400 in each, and a request.
quay="chart 3 1 1000\nberth Quay 2 0"
printf '0 0 1400\n1 0 1400\n2 0 1400\n' > "$dir/flat.txt"
surveyed_quay="$quay\nadd 1 2026-03-02 $dir/flat.txt"
plan="plan 0 0 1000 2025-01-01"

# A shoal in the middle of that row.
printf '1 0 300\n' > "$dir/shoal.txt"

# Usage: prints COMMANDS OUTPUT.
prints() { gives "$1" 0 "$2\n" ""; }

# Usage: refuses COMMANDS MESSAGE. A request follows the commands, and mustn't be answered.
refuses() { gives "$1\n$plan" 1 "" "$2\n"; }

# Usage: quay_gets COMMANDS PASSAGE MAP. A request follows the commands, and has this answer.
quay_gets() { prints "$1\n$plan" "Quay, width 1000 cm: $2\n  $3"; }
