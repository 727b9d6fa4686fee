#!/bin/sh
# Tests the C code in README.md.
. test/shared/build.sh

# test_memory.c makes its requests with the two functions that README.md gives for that.
sed -n '/^static harbor_TryStatus ask_for_/,/^}/p' README.md > "$dir/readme_requests.h"
compile test_memory hosts/c/test_memory.c
"$dir/test_memory"
