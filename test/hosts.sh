#!/bin/sh
# Builds the library, and runs its C++ callers. It runs in the package's folder.
set -eu

stet build --lib c gating.stet -o dist/c

run() {
  program=$1
  shift
  c++ -std=c++17 -O2 -Wall -Wextra -Werror -Idist/c "cpp/$program.cpp" "$@" dist/c/libgating.a \
    -pthread -o "dist/$program"
  "dist/$program"
}

run tests
run demo
run panel

# Freed memory often still holds the right answer, so the tests also run under AddressSanitizer. Its
# leak check is off because that needs ptrace, which some sandboxes forbid.
cc -O2 -fsanitize=address -c dist/c/gating_rt.c -o dist/gating_rt.o
export ASAN_OPTIONS=detect_leaks=0
run tests -g -fsanitize=address dist/gating_rt.o
