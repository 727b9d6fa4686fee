#!/bin/sh
# Builds the library for C, and runs the C programs against it.
set -eu

stet build --lib c harbor.stet -o dist/c

compile() {
  cc -O2 -Wall -Wextra -Werror -iquote dist/c "hosts/c/$1.c" \
    dist/c/harbor_rt.c dist/c/libharbor.a -pthread -o "dist/$1"
}

compile test_api
dist/test_api

compile test_large
dist/test_large
