#!/bin/sh
# Builds the library, and runs the C++ programs against it. It runs in the package's folder.
set -eu

stet build --lib c pacer.stet -o dist/c

compile() {
  c++ -std=c++20 -O2 -Wall -Wextra -Werror -Idist/c "hosts/cpp/$1.cpp" dist/c/libpacer.a -pthread -o "dist/$1"
}

compile bidder_test
dist/bidder_test
