// Tests the bids that a new pacer is given after a restart.

import ../../pacer { Campaign, Pacer, Totals }
import ./helpers { bid, flat, halved, roomy, with_shares }

test "restored bids hold their money and their rate, and can be answered" {
  var pacer = Pacer.new(Campaign { ..flat, max_per_window: 80 })
  expect pacer.restore_bid(1, 50, 1500) and pacer.record_win(1, 40) == :accepted
  expect pacer.restore_bid(2, 30, 1501)
  expect pacer.totals() == Totals { spent: 40, reserved: 30, available: 930, overrun: 0 }
  expect pacer.offer(3, 11, 1502) == :pass(:at_max_rate)
  expect pacer.record_win(1, 40) == :repeated and pacer.record_win(2, 30) == :accepted
}

test "bids that are restored ahead of the curve count, and offers wait for it" {
  var pacer = Pacer.new(Campaign { ..flat, lead_ms: 10 })
  expect pacer.restore_bid(1, 50, 1000)
  expect pacer.offer(2, 5, 1044) == :pass(:ahead_of_curve)
  expect pacer.offer(2, 5, 1045) == bid(5, 1045)
}

test "a bid is restored after the cap or the rate has been lowered" {
  var first = Pacer.new(roomy)
  expect first.offer(1, 600, 0) == bid(600, 0)

  var second =
    Pacer.new(each(Campaign { ..roomy, max_bid: 100 }, Campaign { ..roomy, max_per_window: 300 }))
  expect second.restore_bid(1, 600, 0) and second.record_loss(1) == :accepted
}

test "a restored bid counts in full in a window that it overfills, and can be won for all of it" {
  var pacer = Pacer.new(Campaign { ..roomy, max_bid: 100, max_per_window: 300 })
  expect pacer.restore_bid(1, 500, 10) and pacer.restore_bid(2, 250, 20)
  expect pacer.record_loss(2) == :accepted and pacer.offer(3, 50, 30) == :pass(:at_max_rate)
  expect pacer.record_win(1, 501) == :bad_price and pacer.record_win(1, 500) == :accepted
  expect pacer.offer(3, 50, 109) == :pass(:at_max_rate)
  expect pacer.offer(3, 250, 110) == bid(100, 110)
}

test "a restored bid keeps its amount under a lower share" {
  var first = Pacer.new(halved)
  expect first.offer(1, 1000, 0) == bid(500, 0)

  var second = Pacer.new(with_shares(1000, 1000))
  expect second.restore_bid(1, 500, 0)
  expect second.current_share() == 1000
  expect second.totals() == Totals { spent: 0, reserved: 500, available: 500, overrun: 0 }
  expect second.offer(2, 1000, 0) == bid(100, 0)
  expect second.record_win(1, 500) == :accepted
  expect second.totals() == Totals { spent: 500, reserved: 100, available: 400, overrun: 0 }
}

test "a bid isn't restored twice, out of order, outside the day or beyond the budget" {
  var pacer = Pacer.new(Campaign { ..flat, budget: 90 })
  expect not pacer.restore_bid(1, 91, 1500) and not pacer.restore_bid(1, 10, 999)
  expect pacer.restore_bid(1, 50, 1500)

  (auction, amount, time) =
    each((1, 5, 1500), (2, 0, 1500), (2, 5, 1499), (2, 5, 2000), (2, 41, 1600))
  expect not pacer.restore_bid(u64(auction), amount, time)
  expect pacer.totals().reserved == 50
}

test "a restore that the budget refuses doesn't move the clock" {
  var pacer = Pacer.new(Campaign { ..flat, starts_at_ms: 0, ends_at_ms: 1000 })
  expect not pacer.restore_bid(1, 1001, 900)
  if each(false, true) { expect pacer.restore_bid(2, 10, 200) }
  expect pacer.offer(3, 30, 200) == bid(30, 200)
}

test "a refused restore doesn't let earlier bids out of their window" {
  var pacer = Pacer.new(Campaign { ..flat, max_per_window: 60 })
  expect pacer.restore_bid(1, 30, 1500) and pacer.restore_bid(2, 30, 1505)
  expect not pacer.restore_bid(3, 941, 1510)
  expect pacer.offer(3, 1, 1509) == :pass(:at_max_rate)
  expect pacer.restore_bid(3, 30, 1510)
}
