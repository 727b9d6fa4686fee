#!/bin/sh
# Runs the tests that call the library from C.
. test/shared/build.sh

for program in test_api test_large test_sparse; do
  compile "$program" "hosts/c/$program.c"
  "$dir/$program"
done
