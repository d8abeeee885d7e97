#!/bin/sh
# Builds the library, and runs the C++ programs against it. It runs in the package's folder.
set -eu

stet build --lib c pacer.stet -o dist/c

compile() {
  name=$1
  shift
  c++ -std=c++20 -O2 -Wall -Wextra -Werror -Idist/c -Ihosts/cpp "hosts/cpp/$name.cpp" "$@" dist/c/libpacer.a -pthread -o "dist/${name#tests/}"
}

# The tests count allocations, which takes pacer_rt.c.
cc -O2 -c dist/c/pacer_rt.c -o dist/pacer_rt.o
compile tests/bidder_test dist/pacer_rt.o
dist/bidder_test

compile tests/spending_test
dist/spending_test

# A day of 50 million opportunities has to keep every rule, and spend 99.9% of the budget.
compile demo
dist/demo 50000 > dist/demo.txt
grep -E ' \$(999\.[0-9]+|1000\.00) spent$' dist/demo.txt

# With a tenth of the wins first reported as losses, the bill has to be between $990 and $1,010.
dist/demo --late-wins > dist/demo.txt
grep -E ' \$((99|100)[0-9]\.[0-9]+|1010\.00) spent$' dist/demo.txt
