#!/bin/sh
# Builds the library, and runs the C++ tests against it. It runs in the package's folder.
set -eu

out=dist/hosts
stet build --lib c pacer.stet -o $out

# memory_test counts allocations, which takes pacer_rt.c.
cc -O2 -c $out/pacer_rt.c -o $out/pacer_rt.o

compile_and_run() {
  c++ -std=c++20 -O2 -Wall -Wextra -Werror -I$out -Ihosts/cpp "$@" $out/libpacer.a -pthread -o $out/program
  $out/program
}

compile_and_run hosts/cpp/tests/bidder_test.cpp
compile_and_run hosts/cpp/tests/journal_test.cpp
compile_and_run hosts/cpp/tests/restart_test.cpp
compile_and_run hosts/cpp/tests/threads_test.cpp
compile_and_run hosts/cpp/tests/memory_test.cpp $out/pacer_rt.o
compile_and_run hosts/cpp/tests/spending_test.cpp

# README.md's example is its first block of code.
awk '/^```/ { fences++; next } fences == 1' README.md > $out/example.cpp
compile_and_run $out/example.cpp > $out/example.txt
echo "spent 7500" | diff - $out/example.txt
