#!/bin/sh
# Builds the library and its C++ callers, and runs them. It runs in the package's folder.
set -eu

work=$(mktemp -d)
trap 'rm -rf "$work"' EXIT
design=designs/storage_unit.cabinet

stet build --lib c cabinet.stet -o "$work"
compile() {
  name=$1
  shift
  c++ -std=c++17 -Wall -Wextra -Werror "$@" -I"$work" "hosts/cpp/$name.cpp" "$work/libcabinet.a" \
    -pthread -o "$work/$name"
}

# The sanitizer fails the run if the wrapper leaks a result or frees one twice.
compile tests -g -fsanitize=address
"$work/tests" "$design"

compile cut_list -O2
"$work/cut_list" "$design" 1200.5 1100 420 | diff test/expected/storage_unit.txt -
"$work/cut_list" "$design" | grep -qx 'left_side.front = door.back + 1 mm'

# A part's hinge holes come after its dowel holes, and a leaf ends by saying where it hangs.
"$work/cut_list" "$design" 500 720 420 > "$work/small.txt"
{ sed '/^right_side/,$d' "$work/small.txt" | tail -n 4; tail -n 3 "$work/small.txt"; } > "$work/ends.txt"
diff - "$work/ends.txt" <<END
  hole in right: 5.0 x 8.0 at 19.0, 89.0, 37.0
  hole in right: 5.0 x 8.0 at 19.0, 121.0, 37.0
  hole in right: 5.0 x 8.0 at 19.0, 601.0, 37.0
  hole in right: 5.0 x 8.0 at 19.0, 633.0, 37.0
  hole in back: 35.0 x 13.0 at 22.5, 103.5, 19.0
  hole in back: 35.0 x 13.0 at 22.5, 615.5, 19.0
  hinged at left on left_side: 2 hinges, overlay 17.5
END

# An overlay of less than a millimeter keeps its sign.
"$work/cut_list" test/cupboard.cabinet 500 720 400 | grep -qxF '  hinged at left on l: 2 hinges, overlay -0.5'

# A part's pin holes come after its dowel and hinge holes, the front row first.
{ cat test/cupboard.cabinet; echo 'pins l at right'; } > "$work/pinned.cabinet"
"$work/cut_list" "$work/pinned.cabinet" 500 720 400 | sed '/^r:/,$d' | tail -n 34 |
  sed -n '1p;18p;$p' > "$work/pins.txt"
diff - "$work/pins.txt" <<END
  hole in right: 5.0 x 8.0 at 19.0, 101.0, 37.0
  hole in right: 5.0 x 8.0 at 19.0, 101.0, 363.0
  hole in right: 5.0 x 8.0 at 19.0, 613.0, 363.0
END

# The largest order has 123 bays, with a pair of doors on each.
timeout 60 "$work/cut_list" "$design" 100000 100000 100000 > "$work/largest.txt"
[ "$(grep -c '^door ' "$work/largest.txt")" = 246 ]
[ "$(grep -c ': 5 hinges' "$work/largest.txt")" = 246 ]

# With pins, each side of a bay has two rows of 3,119 lines. It loses 10 of those to other holes, or
# to a divider's lower top.
{ cat "$design"; echo 'pins left_side, divider at right'; echo 'pins divider, right_side at left'; } \
  > "$work/pinned.cabinet"
timeout 60 "$work/cut_list" "$work/pinned.cabinet" 100000 100000 100000 > "$work/pins.txt"
added=$(($(wc -l < "$work/pins.txt") - $(wc -l < "$work/largest.txt")))
[ "$added" = $((246 * (2 * 3119 - 10))) ]

# Usage: fails_with CODE MESSAGE ARGUMENTS...
fails_with() {
  wanted="$1 $2"
  shift 2
  code=0
  message=$("$work/cut_list" "$@" 2>&1) || code=$?
  [ "$code $message" = "$wanted" ] || { echo "cut_list $*: $code $message"; exit 1; }
}

fails_with 1 "order refused: there's no room for bottom" "$design" 38 1100 420
fails_with 1 "design rejected: no panel is flush with cabinet.left or inset from it" /dev/null
fails_with 2 "can't read designs" designs
