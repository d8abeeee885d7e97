#!/bin/sh
# Runs the demo's days, which audit the pacer's rules, and checks what they spend and win. It runs in
# the package's folder at the same time as the other scripts, so it has a build of its own.
set -eu

out=dist/demo_test
stet build --lib c pacer.stet -o $out
c++ -std=c++20 -O2 -Wall -Wextra -Werror -I$out hosts/cpp/demo.cpp $out/libpacer.a -pthread -o $out/demo

# Runs a day, and sets its bill and the value that it won, in dollars.
day() {
  echo "demo $*"
  $out/demo "$@" > $out/day.txt
  bill=$(sed -n 's/.* \$\(.*\) spent$/\1/p' $out/day.txt)
  value=$(sed -n 's/^The wins were worth \$//p' $out/day.txt)
}

expect() {
  awk "BEGIN { exit !($1) }" || { echo "failed: $1" >&2; exit 1; }
}

expect_bill_between() {
  expect "$bill >= $1 && $bill <= $2"
}

# Spending has to be within $10 of the curve at this hour, and at each one after it.
expect_on_curve_from() {
  hours=$(awk -v first="$1" '/^..:00/ && $1 + 0 >= first && $2 - $3 <= 10 && $3 - $2 <= 10' $out/day.txt | wc -l)
  expect "$hours == 24 - $1 + 1"
}

# Runs a day, which has to spend $999 and win at least 99% of the value in the first argument.
expect_ordinary() {
  usual_value=$1
  shift
  day "$@"
  expect "$bill >= 999 && $value >= $usual_value * 0.99"
}

# Runs a day without shares and then with them. They have to multiply its value by the first argument.
expect_gain() {
  gain=$1
  shift
  day "$@"
  plain_value=$value
  day --shares 1000 10000 "$@"
  expect_bill_between 990 1000
  expect "$value >= $plain_value * $gain"
}

# The demo has to exit with 2, and have a line on standard error that matches the first argument.
expect_refusal() {
  message=$1
  shift
  echo "demo $*"
  status=0
  $out/demo "$@" 2> $out/error.txt || status=$?
  expect "$status == 2"
  grep -x "$message" $out/error.txt
}

# Ordinary days

expect_ordinary 1570.45
expect_ordinary 1585.84 --no-outage
expect_ordinary 1970.22 --no-outage --shares 7000 10000
expect_ordinary 2114.12 --no-outage --shares 1000 10000

# This has 50 million opportunities.
day 50000
expect_bill_between 999 1000

day --late-wins
expect_bill_between 990 1010

# Shares

# At first price, a share of 60% wins a dollar of value for each 60 cents.
day --shares 6000 6000 --first-price --no-outage
expect_bill_between 990 1000
expect "$value >= $bill / 0.6 - 0.02"

expect_gain 1.25 --no-outage
expect_on_curve_from 1
expect_gain 1.50 --no-outage --first-price
expect_on_curve_from 1

# The usual day has the outage.
expect_gain 1.15
expect_gain 1.15 --no-outage 20000

# A million opportunities are too few to use the budget, so the share has to stay up.
day --no-outage 1000
plain_bill=$bill
day --shares 1000 10000 --no-outage 1000
expect_bill_between "$plain_bill - 5" "$plain_bill + 5"

# At first, every bid is under its floor.
day --shares 1000 1000 --floors --no-outage
expect_bill_between 990 1000

# A new budget at noon

for budget in 1200 800; do
  for shares in "0 0" "1000 10000"; do
    day --shares $shares --no-outage --noon-budget $budget
    expect_bill_between "$budget * 99 / 100" $budget
    expect_on_curve_from 14
  done
done

# A cut that's refused changes nothing else.
day
mv $out/day.txt $out/usual.txt
day --noon-budget 100
sed '/^12:00/a A budget of $100.00 was refused' $out/usual.txt | diff - $out/day.txt

# Bad options

expect_refusal "demo: least_share or starting_share is out of range" --shares 5000 1000
expect_refusal "usage: demo .*" --shares 1000
