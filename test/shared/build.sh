# Builds the library for C. Scripts run side by side, so each has a folder of its own, `$dir`.
set -eu

dir=dist/$(basename "$0" .sh)
stet build --lib c harbor.stet -o "$dir"

# Makes the program `$dir/NAME` from the files that follow.
compile() {
  name=$1
  shift
  cc -O2 -Wall -Wextra -Werror -iquote "$dir" "$@" \
    "$dir/harbor_rt.c" "$dir/libharbor.a" -pthread -o "$dir/$name"
}
