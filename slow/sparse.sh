#!/bin/sh
# Runs hosts/c/test_sparse.c at full size: a strip of 6,000 by 6,000 cells, and a channel round two
# sides of 8,000 by 8,000. It takes a minute or two, and 5 GB.
set -eu

stet build --lib c harbor.stet -o dist/c
cc -O2 -Wall -Wextra -Werror -iquote dist/c hosts/c/test_sparse.c \
  dist/c/harbor_rt.c dist/c/libharbor.a -pthread -o dist/test_sparse
dist/test_sparse 10
