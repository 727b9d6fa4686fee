#!/bin/sh
# Runs hosts/c/test_sparse.c at full size: a strip of 6,000 by 6,000 cells, and a channel round two
# sides of 8,000 by 8,000. It takes a minute or two, and 5 GB.
. test/shared/build.sh

compile test_sparse hosts/c/test_sparse.c
"$dir/test_sparse" 10
