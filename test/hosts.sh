#!/bin/sh
# Builds the library, and runs the C++ programs against it. It runs in the package's folder.
set -eu

stet build --lib c pacer.stet -o dist/c

compile() {
  c++ -std=c++20 -O2 -Wall -Wextra -Werror -Idist/c "hosts/cpp/$1.cpp" dist/c/libpacer.a -pthread -o "dist/$1"
}

compile bidder_test
dist/bidder_test

# A day of 50 million opportunities has to keep every rule, and spend 99.9% of the budget.
compile demo
dist/demo 50000 > dist/demo.txt
grep -E ' \$(999\.[0-9]+|1000\.00) spent$' dist/demo.txt
