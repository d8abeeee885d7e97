// Tests a campaign's settings and plain offers. tests/calls/ has a file for each other subject.

import ./tests/calls/helpers { bid, choosy, flat, with_shares }

test "bad settings are refused by name" {
  expect Pacer.new(Campaign { ..flat, budget: -1 }) fails :budget
  expect Pacer.new(Campaign { ..flat, max_bid: 0 }) fails :max_bid
  expect Pacer.new(Campaign { ..flat, max_per_window: 0 }) fails :rate
  expect Pacer.new(Campaign { ..flat, window_ms: 0 }) fails :rate
  expect Pacer.new(Campaign { ..flat, starts_at_ms: each(-1, 2000) }) fails :day
  expect Pacer.new(Campaign { ..flat, traffic: [0] }) fails :traffic
  expect Pacer.new(Campaign { ..flat, lead_ms: 0 }) fails :lead
  expect Pacer.new(Campaign { ..flat, starting_threshold: 0 }) fails :threshold
}

test "bad shares are refused, after every other reason" {
  (least, starting) = each((0, 5000), (5000, 0), (6000, 5000), (-1, 5000), (5000, 10_001))
  bad = with_shares(least, starting)
  expect Pacer.new(bad) fails :share
  expect Pacer.new(Campaign { ..bad, max_bid: 0 }) fails :max_bid
  expect Pacer.new(Campaign { ..bad, traffic: [0] }) fails :traffic
}

test "a bid is the value, up to the campaign's cap" {
  var pacer = Pacer.new(flat)
  expect pacer.offer(1, 30, 1000) == bid(30, 1000)
  expect pacer.offer(2, Int.max_value(), 1000) == bid(50, 1000)
  expect pacer.offer(3, each(0, -1, Int.min_value()), 1000) == :pass(:low_value)
  expect pacer.totals() == Totals { spent: 0, reserved: 80, available: 920, overrun: 0 }
}

test "a value has to reach the threshold" {
  var pacer = Pacer.new(choosy)
  expect pacer.offer(1, 31, 1000) == :pass(:low_value)
  expect pacer.offer(1, 32, 1000) == bid(32, 1000)
}

test "a bid is cut to what a whole window allows, and to what's left of the budget" {
  var pacer = Pacer.new(Campaign { ..flat, budget: 70, max_per_window: 40 })
  expect pacer.offer(1, 99, 1900) == bid(40, 1900)
  expect pacer.offer(2, 99, 1910) == bid(30, 1910)
  expect pacer.offer(3, 99, 1920) == :pass(:out_of_budget)
}

test "a busy first moment only gets the lead's money, counting unanswered bids" {
  var pacer = Pacer.new(flat)
  expect pacer.offer(1, 50, 1000) is :bid(_) and pacer.offer(2, 50, 1000) is :bid(_)
  expect pacer.offer(3, 1, 1000) == :pass(:ahead_of_curve)
  expect pacer.record_loss(1) == :accepted
  expect pacer.offer(3, 50, 1000) is :bid(_)
}

test "catching up after an outage stays under the maximum rate" {
  var pacer = Pacer.new(flat)
  for auction in 0..4 { expect pacer.offer(u64(auction), 50, 1800) is :bid(_) }
  expect pacer.offer(4, 1, 1809) == :pass(:at_max_rate)
  expect pacer.offer(4, 50, 1810) is :bid(_)
}

test "a slot that expects no traffic doesn't forbid bids" {
  var pacer = Pacer.new(Campaign { ..flat, traffic: [1, 0, 1, 0] })
  now = each(1300, 1800)
  expect pacer.offer(1, 30, now) == bid(30, now)
}

test "an auction is entered once, whatever became of its bid" {
  var pacer = Pacer.new(flat)
  _ = pacer.offer(1, 30, 1000)
  if each(false, true) { expect pacer.record_loss(1) == :accepted }
  expect pacer.offer(1, 30, 1001) == :pass(:already_entered)
}

test "a time outside the day gets no bid, and doesn't move the clock" {
  var pacer = Pacer.new(flat)
  expect pacer.offer(1, 30, each(Int.min_value(), 999, 2000, Int.max_value()))
    == :pass(:outside_day)
  expect pacer.offer(1, 30, 1000) == bid(30, 1000)
}

test "a time that's out of order counts as the latest one seen" {
  var pacer = Pacer.new(flat)
  _ = pacer.offer(1, 30, 1500)
  expect pacer.offer(2, 30, 1499) == bid(30, 1500)
}
