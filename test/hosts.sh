#!/bin/sh
# Builds the library and its C++ callers, and runs them. It runs in the package's folder.
set -eu

work=$(mktemp -d)
trap 'rm -rf "$work"' EXIT
design=designs/storage_unit.cabinet

stet build --lib c cabinet.stet -o "$work"
compile() {
  name=$1
  shift
  c++ -std=c++17 -Wall -Wextra -Werror "$@" -I"$work" "hosts/cpp/$name.cpp" "$work/libcabinet.a" \
    -pthread -o "$work/$name"
}

# The sanitizer fails the run if the wrapper leaks a result or frees one twice.
compile tests -g -fsanitize=address
"$work/tests" "$design"

compile cut_list -O2
"$work/cut_list" "$design" 1200.5 1100 420 | diff test/expected/storage_unit.txt -
"$work/cut_list" "$design" | grep -qx 'left_side.front = door.back + 1 mm'

# The largest order has 123 bays, with a pair of doors on each.
timeout 60 "$work/cut_list" "$design" 100000 100000 100000 > "$work/largest.txt"
[ "$(grep -c '^door ' "$work/largest.txt")" = 246 ]

# Usage: fails_with CODE MESSAGE ARGUMENTS...
fails_with() {
  wanted="$1 $2"
  shift 2
  code=0
  message=$("$work/cut_list" "$@" 2>&1) || code=$?
  [ "$code $message" = "$wanted" ] || { echo "cut_list $*: $code $message"; exit 1; }
}

fails_with 1 "order refused: there's no room for bottom" "$design" 38 1100 420
fails_with 1 "design rejected: no panel is flush with cabinet.left or inset from it" /dev/null
fails_with 2 "can't read designs" designs
