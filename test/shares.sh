#!/bin/sh
# Runs the demo's day with shares, and compares it with the same day without them. It runs in the
# package's folder, beside hosts.sh, so it has a build of its own.
set -eu

out=dist/shares
stet build --lib c pacer.stet -o $out
c++ -std=c++20 -O2 -I$out hosts/cpp/demo.cpp $out/libpacer.a -pthread -o $out/demo

# Runs a day, and sets its bill and the value that it won, in dollars.
day() {
  echo "demo $*"
  $out/demo "$@" > $out/day.txt
  bill=$(sed -n 's/.* \$\(.*\) spent$/\1/p' $out/day.txt)
  value=$(sed -n 's/^The wins were worth \$//p' $out/day.txt)
}

expect() {
  awk "BEGIN { exit !($1) }" || { echo "failed: $1" >&2; exit 1; }
}

# At first price, a fixed share of 60% wins a dollar of value for each 60 cents.
day --shares 6000 6000 --first-price --no-outage
expect "$bill >= 990 && $bill <= 1000 && $value >= $bill / 0.6 - 0.02"
