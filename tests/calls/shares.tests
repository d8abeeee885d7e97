// Tests the bids that are made at a given share. How it moves is in reviews.tests.

import ../../pacer { Campaign, Pacer, Totals }
import ./helpers { bid, halved, roomy, with_shares }

test "the share begins where the campaign says, and is the whole if it doesn't" {
  (least, starting, share) = each((0, 0, 10_000), (1, 1, 1), (2500, 7000, 7000))
  expect Pacer.new(with_shares(least, starting)).current_share() == share
  expect Pacer.new(roomy).current_share() == 10_000
}

test "the value's share is what's bid and reserved, and the most that a win may cost" {
  var pacer = Pacer.new(halved)
  expect pacer.offer(1, 1, 0) == :pass(:below_floor)
  expect pacer.offer(2, 801, 0) == bid(400, 0)
  expect pacer.totals() == Totals { spent: 0, reserved: 400, available: 600, overrun: 0 }
  expect pacer.record_win(2, 401) == :bad_price and pacer.record_loss(2) == :accepted
  expect pacer.record_win(2, 401) == :bad_price and pacer.record_win(2, 400) == :accepted
  expect pacer.offer(3, 5000, 0) == bid(600, 0)
  expect pacer.totals() == Totals { spent: 400, reserved: 600, available: 0, overrun: 0 }
  expect pacer.offer(1, 1, 0) == :pass(:out_of_budget)
}

test "the value's share is held to the curve, after the floor" {
  var pacer = Pacer.new(Campaign { ..halved, lead_ms: 300_000 })
  expect pacer.offer_with_floor(1, 602, 0, 302) == :pass(:below_floor)
  expect pacer.offer(1, 602, 0) == :pass(:ahead_of_curve)
  expect pacer.offer(2, 601, 0) == bid(300, 0)
}

test "the value's share is held to the rate, and a pass for a floor takes in its time" {
  var pacer = Pacer.new(Campaign { ..halved, max_per_window: 300 })
  expect pacer.offer(1, 400, 0) == bid(200, 0)
  expect pacer.offer(2, 202, 99) == :pass(:at_max_rate)
  expect pacer.offer_with_floor(2, 202, 100, 102) == :pass(:below_floor)
  expect pacer.offer(2, 202, 50) == bid(101, 100)
}

test "the share of the largest value is exact" {
  most = Int.max_value()
  var pacer = Pacer.new(Campaign {
    ..with_shares(9999, 9999),
    budget: most,
    max_bid: most,
    max_per_window: most,
  })

  expect pacer.offer(1, most, 0) == bid(9_222_449_699_651_090_329, 0)
}
