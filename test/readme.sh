#!/bin/sh
# Tests the C code in README.md.
. test/shared/build.sh

# test_memory.c makes its requests with the two functions that README.md gives for that.
sed -n '/^static harbor_TryStatus ask_for_/,/^}/p' README.md > "$dir/readme_requests.h"
compile test_memory hosts/c/test_memory.c
"$dir/test_memory"

# Usage: first_block LANGUAGE. Prints README.md's first block of code in that language.
first_block() {
  awk -v language="$1" 'is_inside && $0 == "```" { exit } is_inside; $0 == "```" language { is_inside = 1 }' README.md
}

# The example prints what README.md says.
first_block c > "$dir/example.c"
compile example "$dir/example.c"
"$dir/example" > "$dir/example.out"
first_block text | diff - "$dir/example.out"
