// Tests wins and losses, including late wins and the overruns that they cause.

import ../../pacer { Campaign, Pacer, Totals }
import ./helpers { bid, flat, roomy }

test "a win that arrives after the day has ended is charged, once" {
  var pacer = Pacer.new(flat)
  _ = pacer.offer(1, 30, 1999)
  _ = pacer.offer(2, 30, 2000)
  expect pacer.record_win(1, 20) == :accepted and pacer.record_win(1, 20) == :repeated
  expect pacer.totals() == Totals { spent: 20, reserved: 0, available: 980, overrun: 0 }
}

test "a bid can be answered however long it has been open" {
  most = Int.max_value()
  var pacer = Pacer.new(Campaign { ..flat, ends_at_ms: most, lead_ms: most })
  expect pacer.offer(1, 30, 1000) is :bid(_) and pacer.offer(2, 30, 1000) is :bid(_)
  expect pacer.offer(3, 30, most - 1) is :bid(_) and pacer.totals().reserved == 90
  expect pacer.record_win(1, 20) == :accepted and pacer.record_loss(2) == :accepted
}

test "a notice that isn't accepted leaves the whole pacer as it was" {
  var pacer = Pacer.new(flat)
  for auction in 1..=3 { expect pacer.offer(u64(auction), 30, 1000) is :bid(_) }
  expect pacer.record_win(1, 20) == :accepted and pacer.record_loss(2) == :accepted
  before = pacer

  expect pacer.record_win(1, 20) == :repeated and pacer == before
  expect pacer.record_win(1, 21) == :conflicting and pacer == before
  expect pacer.record_win(2, 31) == :bad_price and pacer == before
  expect pacer.record_win(3, 31) == :bad_price and pacer == before
  expect pacer.record_win(4, 20) == :unknown_auction and pacer == before
  expect pacer.record_loss(1) == :conflicting and pacer == before
  expect pacer.record_loss(2) == :repeated and pacer == before
  expect pacer.record_loss(4) == :unknown_auction and pacer == before
}

test "a win after a reported loss is charged, once" {
  var pacer = Pacer.new(roomy)
  expect pacer.offer(1, 600, 0) == bid(600, 0) and pacer.record_loss(1) == :accepted
  expect pacer.record_win(1, 601) == :bad_price and pacer.record_win(1, -1) == :bad_price
  expect pacer.record_loss(1) == :repeated
  expect pacer.record_win(1, 500) == :accepted
  expect pacer.totals() == Totals { spent: 500, reserved: 0, available: 500, overrun: 0 }

  before = pacer
  expect pacer.record_win(1, 500) == :repeated
  expect pacer.record_win(1, 400) == :conflicting and pacer.record_loss(1) == :conflicting
  expect pacer == before
}

test "a late win counts toward the rate at the time of its bid, even if that overfills a window" {
  var pacer = Pacer.new(Campaign { ..roomy, max_per_window: 600 })
  expect pacer.offer(1, 600, 0) == bid(600, 0) and pacer.record_loss(1) == :accepted
  expect pacer.offer(2, 400, 10) == bid(400, 10)
  expect pacer.record_win(1, 300) == :accepted
  expect pacer.totals() == Totals { spent: 300, reserved: 400, available: 300, overrun: 0 }
  expect pacer.offer(3, 100, 99) == :pass(:at_max_rate)
  expect pacer.offer(3, 100, 100) == bid(100, 100)
}

test "a late win for a bid that has left the window doesn't count in the current one" {
  var pacer = Pacer.new(Campaign { ..roomy, max_per_window: 300 })
  expect pacer.offer(1, 300, 0) == bid(300, 0) and pacer.record_loss(1) == :accepted
  expect pacer.offer(2, 100, 100) == bid(100, 100) and pacer.record_win(1, 300) == :accepted
  expect pacer.offer(3, 200, 100) == bid(200, 100)
}

test "a late win counts toward the curve" {
  var pacer = Pacer.new(Campaign { ..roomy, lead_ms: 500_000 })
  expect pacer.offer(1, 400, 0) == bid(400, 0) and pacer.record_loss(1) == :accepted
  expect pacer.record_win(1, 400) == :accepted
  expect pacer.offer(2, 101, 0) == :pass(:ahead_of_curve)
  expect pacer.offer(3, 100, 0) == bid(100, 0)
}

test "an overrun stops the bidding, and freed money pays it off first" {
  var pacer = Pacer.new(roomy)
  expect pacer.offer(1, 600, 0) == bid(600, 0) and pacer.record_loss(1) == :accepted
  expect pacer.offer(2, 600, 200) == bid(600, 200) and pacer.offer(3, 600, 400) == bid(400, 400)
  expect pacer.record_win(1, 500) == :accepted
  expect pacer.totals() == Totals { spent: 0, reserved: 1000, available: 0, overrun: 500 }
  expect pacer.offer(4, 50, 600) == :pass(:out_of_budget)
  expect pacer.record_loss(3) == :accepted
  expect pacer.totals() == Totals { spent: 400, reserved: 600, available: 0, overrun: 100 }

  (price, totals) = each(
    (300, Totals { spent: 800, reserved: 0, available: 200, overrun: 0 }),
    (600, Totals { spent: 1000, reserved: 0, available: 0, overrun: 100 }),
  )
  expect pacer.record_win(2, price) == :accepted
  expect pacer.totals() == totals
  expect pacer.offer(4, 50, 700) == if price == 300 { bid(50, 700) } else { :pass(:out_of_budget) }
}

test "a late win can't take the totals past the largest number" {
  most = Int.max_value()
  var pacer = Pacer.new(Campaign { ..roomy, budget: most, max_bid: most, max_per_window: most })
  expect pacer.offer(1, most, 0) == bid(most, 0) and pacer.record_loss(1) == :accepted
  expect pacer.offer(2, most, 0) == bid(most, 0)
  expect pacer.record_win(1, 1) == :bad_price
  expect pacer.record_win(1, 0) == :accepted
  expect pacer.totals() == Totals { spent: 0, reserved: most, available: 0, overrun: 0 }
}
