// Tests offers with floors, and what a pass for one does to the steering.

import ../../pacer { Campaign, Pacer }
import ./helpers { bid, choosy, halved, held, roomy, with_shares }

test "a bid has to meet its floor, and is never raised to it" {
  var pacer = Pacer.new(Campaign { ..roomy, starting_threshold: 500 })
  expect pacer.offer_with_floor(2, 500, 0, each(501, Int.max_value())) == :pass(:below_floor)
  expect pacer.offer_with_floor(2, 500, 0, each(500, 0, Int.min_value())) == bid(500, 0)
}

test "the threshold is compared with the full value, and the floor with the capped bid" {
  var pacer = Pacer.new(Campaign { ..halved, starting_threshold: 500 })
  expect pacer.offer_with_floor(1, 499, 0, 300) == :pass(:low_value)
  expect pacer.offer_with_floor(2, 500, 0, 251) == :pass(:below_floor)
  expect pacer.offer_with_floor(2, 500, 0, 250) == bid(250, 0)
  expect pacer.offer_with_floor(3, 2000, 0, 601) == :pass(:below_floor)
  expect pacer.offer_with_floor(3, 2000, 0, -5) == bid(600, 0)
  expect pacer.offer_with_floor(4, 1000, 0, 151) == :pass(:below_floor)
  expect pacer.offer_with_floor(4, 1000, 0, 150) == bid(150, 0)
}

test "passes for a floor don't raise the threshold, whether spending is ahead or behind" {
  var pacer = Pacer.new(choosy)
  if each(false, true) { expect pacer.restore_bid(1, 900, 1000) }
  for now in 1000..2000 {
    expect pacer.offer_with_floor(2, 40, now, 41) == :pass(:below_floor)
  }

  expect pacer.current_threshold() == held
}

test "a pass for a floor doesn't raise the threshold for the bid before it" {
  var pacer = Pacer.new(Campaign { ..roomy, starting_threshold: 100 })
  expect pacer.offer(1, 100, 0) == bid(100, 0) and pacer.record_win(1, 100) == :accepted
  expect pacer.offer_with_floor(2, 700, 6000, 601) == :pass(:below_floor)
  expect pacer.current_threshold() == 100
  expect pacer.offer(3, 100, 500_000) == bid(100, 500_000)
}

test "a share that makes every bid 0, or puts it under its floor, rises until there are bids" {
  var pacer = Pacer.new(Campaign { ..with_shares(1, 1), lead_ms: 18_000 }), now = 0
  floor = each(0, 9)
  while pacer.offer_with_floor(1, 10, now, floor) == :pass(:below_floor) { now += 101 }
  expect pacer.totals().reserved == max(floor, 1) and pacer.current_threshold() == 1
}
