#!/bin/sh
# Builds the library, and runs its C++ callers. It runs in the package's folder.
set -eu

stet build --lib c gating.stet -o dist/c

run() {
  program=$1
  shift
  c++ -std=c++17 -O2 -Wall -Wextra -Werror -Idist/c "cpp/$program.cpp" dist/c/libgating.a -pthread \
    -o "dist/$program"
  "dist/$program" "$@"
}

run tests
run demo
