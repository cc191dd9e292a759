#!/bin/sh
# Builds the library, and runs its C++ callers. It runs in the package's folder.
set -eu

stet build --lib c gating.stet -o dist/c

run() {
  program=dist/$(basename "$1" .cpp)
  c++ -std=c++17 -O2 -Wall -Wextra -Werror -Icpp -Idist/c "$@" dist/c/libgating.a -pthread \
    -o "$program"
  "$program"
}

run cpp/tests.cpp
run cpp/demo.cpp
run cpp/panel.cpp

# Each C++ block in README.md is a whole program, and the next text block is what it prints.
rm -f dist/readme_*
awk '/^```cpp$/  { file = "dist/readme_" ++n ".cpp"; next }
     /^```text$/ { file = "dist/readme_" n ".txt"; next }
     /^```/      { file = "" }
     file        { print > file }' README.md
for example in dist/readme_*.cpp; do
  run "$example" > dist/readme_printed
  diff "${example%.cpp}.txt" dist/readme_printed
done

# Freed memory often still holds the right answer, so the tests also run under AddressSanitizer. Its
# leak check is off because that needs ptrace, which some sandboxes forbid.
cc -O2 -fsanitize=address -c dist/c/gating_rt.c -o dist/gating_rt.o
export ASAN_OPTIONS=detect_leaks=0
run cpp/tests.cpp -g -fsanitize=address dist/gating_rt.o
