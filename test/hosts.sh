#!/bin/sh
# Builds the library, and runs its C++ tests, the sample bench and README.md's example. It runs in
# the package's folder.
set -eu

stet build --lib c sharpness.stet -o dist/c
for part in rt try; do cc -O2 -c dist/c/sharpness_$part.c -o dist/c/sharpness_$part.o; done

build() {
  name=$1
  shift
  c++ -std=c++20 -O2 -Wall -Wextra -Werror -Idist/c "hosts/cpp/$name.cpp" "$@" \
    dist/c/sharpness_rt.o dist/c/sharpness_try.o dist/c/libsharpness.a -pthread -o "dist/$name"
}

# One after another, these take a minute.
(build tests && dist/tests) &
jobs=$!
(build run_tests && dist/run_tests) &
jobs="$jobs $!"
(build memory_tests -Wl,--wrap=malloc,--wrap=calloc,--wrap=realloc,--wrap=free && dist/memory_tests) &
jobs="$jobs $!"
(build bench && dist/bench > dist/bench.txt) &
jobs="$jobs $!"
(build example && dist/example > dist/example.txt) &
jobs="$jobs $!"

failed=0
for job in $jobs; do wait "$job" || failed=1; done
[ "$failed" = 0 ]

grep -v '^ ' dist/bench.txt > dist/verdicts.txt
diff - dist/verdicts.txt <<'END'
New: PASSED
Back from a shoot, overexposed: INCOMPLETE
Photographed again: FAILED
Repaired: PASSED
A run, after the focus has moved: PASSED
A run, after a tilt: FAILED
END
grep -q 'fault: bottom right, vertical edge, lopsided' dist/bench.txt
grep -q 'tilt from top left to bottom right, vertical edges: 40 um, over the limit' dist/bench.txt

# README.md shows the example and its output just as they are.
shown() { sed -n '/^```'"$1"'$/,/^```$/p' README.md | grep -v '^```'; }
shown cpp | diff - hosts/cpp/example.cpp
shown text | diff - dist/example.txt
