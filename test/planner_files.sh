#!/bin/sh
# Tests how the planner reads a survey's file, which may be wrong, damaged or cut short.
. test/shared/planner.sh
compile planner hosts/c/planner.c

# Each test writes this file, and the planner adds it as the newer of two surveys.
file=$dir/survey.txt
add_file="$surveyed_quay\nadd 2 2026-11-20 $file"

# Usage: refuses_line LINE_NUMBER MESSAGE.
refuses_line() { refuses "$add_file" "$file:$1: $2"; }

malformed="expected COLUMN ROW DEPTH_CM"
cut_short="the file may be cut short"

### A file that's missing or wrong

# The date is checked before the file is opened.
refuses "chart 3 1 1000\nadd 1 2026-03-02 missing.txt" "input:2: missing.txt: No such file or directory"
refuses "chart 3 1 1000\nadd 1 9999-03-02 missing.txt" "input:2: that date is in the future"

refuses "$quay\nadd 1 2026-03-02 demo/plan.txt" "demo/plan.txt:2: $malformed"

printf '0 0 900\n3 0 900\n' > "$file"
refuses "$add_file" "input:4: reading 2 is off the chart"
printf '0 0 900\n1 0 900\n2 0 -2147483648\n' > "$file"
refuses "$add_file" "input:4: reading 3 has no real depth"

# Each number has 32 bits.
for n in 2147483648 -2147483649 9223372036854775808; do
  for line in "$n 0 900" "0 $n 900" "0 0 $n"; do
    echo "$line" > "$file"
    refuses_line 1 "bad number: $n"
  done
done

### Control characters

# A damaged file mustn't hide the 200 cm shoal.
printf '0 0 900\n1 0 900\n\000\000\000%s\n' '1 0 200' > "$file"
refuses_line 3 "stray control character 0x00"
printf '# Sand.\r1 0 200\r' > "$file"
refuses_line 1 "stray control character 0x0d"

# Every byte is looked at. A control character that isn't spacing is refused, wherever it is.
printf '# Sand.\n0 0 900\n\n1 0 200\n' > "$dir/intact.txt"
for at in $(seq 0 $(wc -c < "$dir/intact.txt")); do
  head -c "$at" "$dir/intact.txt" > "$dir/before.txt"
  tail -c "+$((at + 1))" "$dir/intact.txt" > "$dir/after.txt"
  line=$(($(wc -l < "$dir/before.txt") + 1))
  for byte in $(seq 0 8) 11 12 $(seq 14 31) 127; do
    printf "\\$(printf %03o "$byte")" | cat "$dir/before.txt" - "$dir/after.txt" > "$file"
    refuses_line "$line" "stray control character $(printf 0x%02x "$byte")"
  done
done

# Tabs, comments in any language and the usual line endings lose no reading.
for ending in '\n' '\r\n' '\r\r\n'; do
  printf "# Relevé.${ending}0 0 900${ending}${ending}0\t0\t200${ending}" > "$file"
  quay_gets "$add_file" "200 cm, limited at (0, 0) by survey 2 of 2026-11-20" Xoo
done

### A file that's cut short

# A copy that failed mustn't hide a bank that dries.
for ending in '\n' '\r\n'; do
  printf "0 0 1400${ending}1 0 -150${ending}2 0 1400${ending}" > "$file"
  quay_gets "$add_file" "-150 cm, limited at (1, 0) by survey 2 of 2026-11-20" oXo
done

# Usage: refuses_copy LENGTH LINE_NUMBER MESSAGE.
refuses_copy() {
  printf '0 0 1400\n1 0 -150\n2 0 1400\n' | head -c "$1" > "$file"
  refuses_line "$2" "$3"
}

refuses_copy 0 0 "$cut_short"
refuses_copy 8 1 "$cut_short"
refuses_copy 15 2 "$cut_short"
refuses_copy 26 3 "$cut_short"
refuses_copy 12 2 "$malformed"
refuses_copy 14 2 "bad number: -"

printf '# Nothing measured.\n' > "$file"
quay_gets "$add_file" "1400 cm, limited at (0, 0) by survey 1 of 2026-03-02" Xoo
printf '# Nothing measured.' > "$file"
refuses_line 1 "$cut_short"

# Wherever a file is cut, it's accepted exactly when what's left ends with a line feed. Otherwise
# the refusal names it, and says that it's cut short unless its last line is malformed.
for ending in '\n' '\r\n'; do
  printf "# Relevé.${ending}${ending} \t${ending}0\t0 1400 ${ending}#${ending}" > "$dir/wordy.txt"
  printf "0 0 1400${ending}1 0 -150${ending}2 0 1400${ending}" > "$dir/plain.txt"
  for whole in "$dir/plain.txt" "$dir/wordy.txt"; do
    for length in $(seq 0 $(wc -c < "$whole")); do
      head -c "$length" "$whole" > "$file"
      last=$(($(wc -l < "$file") + 1))
      unended=$(tail -n "+$last" "$file")
      set -- $(printf %s "$unended" | tr -d '\r')
      if [ "$length" = 0 ]; then
        refuses_line 0 "$cut_short"
      elif [ -z "$unended" ]; then
        gives "$add_file" 0 "" ""
      elif [ $# = 0 ] || [ "$1" = "#" ] || { [ $# = 3 ] && [ "$3" != - ]; }; then
        refuses_line "$last" "$cut_short"
      elif [ $# = 3 ]; then
        refuses_line "$last" "bad number: -"
      else
        refuses_line "$last" "$malformed"
      fi
    done
  done
done
