import ./tests/calls/helpers {
  bid, choosy, flat, halved, held, lowered, raised, roomy, with_shares,
}

test "a bid is the value, up to the campaign's cap" {
  var pacer = Pacer.new(flat)
  expect pacer.offer(1, 30, 1000) == bid(30, 1000)
  expect pacer.offer(2, Int.max_value(), 1000) == bid(50, 1000)
  expect pacer.offer(3, each(0, -1, Int.min_value()), 1000) == :pass(:low_value)
  expect pacer.totals() == Totals { spent: 0, reserved: 80, available: 920, overrun: 0 }
}

test "a busy first moment only gets the lead's money, counting unanswered bids" {
  var pacer = Pacer.new(flat)
  expect pacer.offer(1, 50, 1000) is :bid(_) and pacer.offer(2, 50, 1000) is :bid(_)
  expect pacer.offer(3, 1, 1000) == :pass(:ahead_of_curve)
  expect pacer.record_loss(1) == :accepted
  expect pacer.offer(3, 50, 1000) is :bid(_)
}

test "catching up after an outage stays under the maximum rate" {
  var pacer = Pacer.new(flat)
  for auction in 0..4 { expect pacer.offer(u64(auction), 50, 1800) is :bid(_) }
  expect pacer.offer(4, 1, 1809) == :pass(:at_max_rate)
  expect pacer.offer(4, 50, 1810) is :bid(_)
}

test "a slot that expects no traffic doesn't forbid bids" {
  var pacer = Pacer.new(Campaign { ..flat, traffic: [1, 0, 1, 0] })
  now = each(1300, 1800)
  expect pacer.offer(1, 30, now) == bid(30, now)
}

test "a bid is cut to what a whole window allows, and to what's left of the budget" {
  var pacer = Pacer.new(Campaign { ..flat, budget: 70, max_per_window: 40 })
  expect pacer.offer(1, 99, 1900) == bid(40, 1900)
  expect pacer.offer(2, 99, 1910) == bid(30, 1910)
  expect pacer.offer(3, 99, 1920) == :pass(:out_of_budget)
}

test "an auction is entered once, whatever became of its bid" {
  var pacer = Pacer.new(flat)
  _ = pacer.offer(1, 30, 1000)
  if each(false, true) { expect pacer.record_loss(1) == :accepted }
  expect pacer.offer(1, 30, 1001) == :pass(:already_entered)
}

test "a time outside the day gets no bid, and doesn't move the clock" {
  var pacer = Pacer.new(flat)
  expect pacer.offer(1, 30, each(Int.min_value(), 999, 2000, Int.max_value()))
    == :pass(:outside_day)
  expect pacer.offer(1, 30, 1000) == bid(30, 1000)
}

test "a time that's out of order counts as the latest one seen" {
  var pacer = Pacer.new(flat)
  _ = pacer.offer(1, 30, 1500)
  expect pacer.offer(2, 30, 1499) == bid(30, 1500)
}

test "bad settings are refused by name" {
  expect Pacer.new(Campaign { ..flat, budget: -1 }) fails :budget
  expect Pacer.new(Campaign { ..flat, max_bid: 0 }) fails :max_bid
  expect Pacer.new(Campaign { ..flat, max_per_window: 0 }) fails :rate
  expect Pacer.new(Campaign { ..flat, window_ms: 0 }) fails :rate
  expect Pacer.new(Campaign { ..flat, starts_at_ms: each(-1, 2000) }) fails :day
  expect Pacer.new(Campaign { ..flat, traffic: [0] }) fails :traffic
  expect Pacer.new(Campaign { ..flat, lead_ms: 0 }) fails :lead
  expect Pacer.new(Campaign { ..flat, starting_threshold: 0 }) fails :threshold
}

test "a value has to reach the threshold" {
  var pacer = Pacer.new(choosy)
  expect pacer.offer(1, 31, 1000) == :pass(:low_value)
  expect pacer.offer(1, 32, 1000) == bid(32, 1000)
}

test "the threshold rises when bids outrun the curve" {
  var pacer = Pacer.new(choosy)
  _ = pacer.offer(1, 50, 1010)
  expect pacer.current_threshold() == raised
}

test "the threshold falls when spending is behind and opportunities were passed" {
  var pacer = Pacer.new(choosy)
  _ = pacer.offer(1, 20, 1010)
  expect pacer.current_threshold() == lowered
}

test "the threshold holds when a lower one would have bought nothing more" {
  var pacer = Pacer.new(choosy)
  _ = pacer.offer(1, 0, 1400)
  _ = pacer.offer(2, 40, 1500)
  expect pacer.current_threshold() == held
}

test "the threshold rises when a limit turns opportunities away, even while behind" {
  var pacer = Pacer.new(Campaign { ..choosy, max_per_window: 50 })
  _ = pacer.offer(1, 50, 1500)
  expect pacer.offer(2, 50, 1501) == :pass(:at_max_rate)
  expect pacer.current_threshold() == raised
}

test "the threshold rises when the curve or the budget turns an opportunity away" {
  (now, reason) = each((1000, Pass.ahead_of_curve), (1998, :out_of_budget))
  var pacer = Pacer.new(Campaign { ..choosy, budget: 50 })
  if reason is :out_of_budget { expect pacer.restore_bid(1, 50, now) }
  expect pacer.offer(2, 50, now + 1) == :pass(reason)
  expect pacer.current_threshold() == raised
}

test "a bid that's too fast at midday is wanted when the day is about to end" {
  (now, threshold) = each((1500, lowered + 2), (1990, lowered))  // A step from there is only 2.
  var pacer = Pacer.new(choosy)
  expect pacer.restore_bid(3, now - 1000 - 100, 1000)  // This is 100 short of what will be due.
  _ = pacer.offer(1, 1, now - 1)
  expect pacer.current_threshold() == lowered
  _ = pacer.offer(2, 50, now)
  expect pacer.current_threshold() == threshold
}

test "an unanswered bid counts for what such bids have been costing" {
  (price, threshold) = each((4, lowered), (40, raised))
  var pacer = Pacer.new(choosy)
  _ = pacer.offer(1, 40, 1000)
  _ = pacer.record_win(1, price)
  _ = pacer.offer(2, 40, 1000)
  _ = pacer.offer(3, 20, 1050)
  expect pacer.current_threshold() == threshold
}

test "a repeated win doesn't make bids look dearer" {
  var pacer = Pacer.new(choosy)
  _ = pacer.offer(1, 40, 1000)
  expect pacer.record_win(1, 12) == :accepted
  expect pacer.record_win(1, 12) == :repeated

  // At 12 in 40, the open bid leaves spending behind. Counted twice, it would look ahead.
  _ = pacer.offer(2, 40, 1000)
  _ = pacer.offer(3, 20, 1030)
  expect pacer.current_threshold() == lowered
}

test "the threshold stops at the largest value" {
  most = Int.max_value()
  var pacer = Pacer.new(Campaign { ..flat, starting_threshold: most })
  expect pacer.offer(1, most, 1010) == bid(50, 1010)
  expect pacer.current_threshold() == most
}

test "a loss and then a late win leave the pacer as a prompt win would, cost estimate and all" {
  var prompt = Pacer.new(choosy)
  expect prompt.offer(1, 40, 1000) is :bid(_) and prompt.offer(2, 40, 1000) is :bid(_)
  expect prompt.record_win(1, 10) == :accepted

  var late = copy prompt
  price = each(0, 25, 40)
  expect prompt.record_win(2, price) == :accepted
  expect late.record_loss(2) == :accepted and late.record_win(2, price) == :accepted
  expect late == prompt
}

test "a bid has to meet its floor, and is never raised to it" {
  var pacer = Pacer.new(Campaign { ..roomy, starting_threshold: 500 })
  expect pacer.offer_with_floor(2, 500, 0, each(501, Int.max_value())) == :pass(:below_floor)
  expect pacer.offer_with_floor(2, 500, 0, each(500, 0, Int.min_value())) == bid(500, 0)
}

test "passes for a floor don't raise the threshold, whether spending is ahead or behind" {
  var pacer = Pacer.new(choosy)
  if each(false, true) { expect pacer.restore_bid(1, 900, 1000) }
  for now in 1000..2000 {
    expect pacer.offer_with_floor(2, 40, now, 41) == :pass(:below_floor)
  }

  expect pacer.current_threshold() == held
}

test "a pass for a floor doesn't raise the threshold for the bid before it" {
  var pacer = Pacer.new(Campaign { ..roomy, starting_threshold: 100 })
  expect pacer.offer(1, 100, 0) == bid(100, 0) and pacer.record_win(1, 100) == :accepted
  expect pacer.offer_with_floor(2, 700, 6000, 601) == :pass(:below_floor)
  expect pacer.current_threshold() == 100
  expect pacer.offer(3, 100, 500_000) == bid(100, 500_000)
}

test "a window of up to a tenth of the lead only raises the threshold for a value a step above it" {
  (window_ms, value, threshold) = each((1800, 106, 100), (1800, 107, 107), (1801, 106, 107))
  var pacer = Pacer.new(Campaign {
    ..roomy,
    budget: 1_000_000,
    max_bid: 100,
    max_per_window: 100,
    window_ms,
    lead_ms: 18_000,
    starting_threshold: 100,
  })

  expect pacer.offer(1, 100, 500_000) == bid(100, 500_000)
  expect pacer.offer(2, value, 500_101) == :pass(:at_max_rate)
  expect pacer.current_threshold() == threshold
}

test "once the expected traffic has ended, the threshold falls at each review until there are bids" {
  var pacer = Pacer.new(Campaign { ..roomy, traffic: [1, 0], starting_threshold: 100 })
  for (now, threshold) in [(600_000, 93), (605_555, 93), (605_556, 87)] {
    expect pacer.offer(1, 90, now) == :pass(:low_value) and pacer.current_threshold() == threshold
  }

  expect pacer.offer(1, 90, 605_556) == bid(90, 605_556)
  expect pacer.offer(2, 600, 611_112) == bid(600, 611_112) and pacer.current_threshold() == 87
}

test "the share begins where the campaign says, and is the whole if it doesn't" {
  (least, starting, share) = each((0, 0, 10_000), (1, 1, 1), (2500, 7000, 7000))
  expect Pacer.new(with_shares(least, starting)).current_share() == share
  expect Pacer.new(roomy).current_share() == 10_000
}

test "bad shares are refused, after every other reason" {
  (least, starting) = each((0, 5000), (5000, 0), (6000, 5000), (-1, 5000), (5000, 10_001))
  bad = with_shares(least, starting)
  expect Pacer.new(bad) fails :share
  expect Pacer.new(Campaign { ..bad, max_bid: 0 }) fails :max_bid
  expect Pacer.new(Campaign { ..bad, traffic: [0] }) fails :traffic
}

test "the value's share is what's bid and reserved, and the most that a win may cost" {
  var pacer = Pacer.new(halved)
  expect pacer.offer(1, 1, 0) == :pass(:below_floor)
  expect pacer.offer(2, 801, 0) == bid(400, 0)
  expect pacer.totals() == Totals { spent: 0, reserved: 400, available: 600, overrun: 0 }
  expect pacer.record_win(2, 401) == :bad_price and pacer.record_loss(2) == :accepted
  expect pacer.record_win(2, 401) == :bad_price and pacer.record_win(2, 400) == :accepted
  expect pacer.offer(3, 5000, 0) == bid(600, 0)
  expect pacer.totals() == Totals { spent: 400, reserved: 600, available: 0, overrun: 0 }
  expect pacer.offer(1, 1, 0) == :pass(:out_of_budget)
}

test "the threshold is compared with the full value, and the floor with the capped bid" {
  var pacer = Pacer.new(Campaign { ..halved, starting_threshold: 500 })
  expect pacer.offer_with_floor(1, 499, 0, 300) == :pass(:low_value)
  expect pacer.offer_with_floor(2, 500, 0, 251) == :pass(:below_floor)
  expect pacer.offer_with_floor(2, 500, 0, 250) == bid(250, 0)
  expect pacer.offer_with_floor(3, 2000, 0, 601) == :pass(:below_floor)
  expect pacer.offer_with_floor(3, 2000, 0, -5) == bid(600, 0)
  expect pacer.offer_with_floor(4, 1000, 0, 151) == :pass(:below_floor)
  expect pacer.offer_with_floor(4, 1000, 0, 150) == bid(150, 0)
}

test "the value's share is held to the curve, after the floor" {
  var pacer = Pacer.new(Campaign { ..halved, lead_ms: 300_000 })
  expect pacer.offer_with_floor(1, 602, 0, 302) == :pass(:below_floor)
  expect pacer.offer(1, 602, 0) == :pass(:ahead_of_curve)
  expect pacer.offer(2, 601, 0) == bid(300, 0)
}

test "the value's share is held to the rate, and a pass for a floor takes in its time" {
  var pacer = Pacer.new(Campaign { ..halved, max_per_window: 300 })
  expect pacer.offer(1, 400, 0) == bid(200, 0)
  expect pacer.offer(2, 202, 99) == :pass(:at_max_rate)
  expect pacer.offer_with_floor(2, 202, 100, 102) == :pass(:below_floor)
  expect pacer.offer(2, 202, 50) == bid(101, 100)
}

test "the share of the largest value is exact" {
  most = Int.max_value()
  var pacer = Pacer.new(Campaign {
    ..with_shares(9999, 9999),
    budget: most,
    max_bid: most,
    max_per_window: most,
  })

  expect pacer.offer(1, most, 0) == bid(9_222_449_699_651_090_329, 0)
}

test "an offer is decided at the share that it found, and then moves it if a review is due" {
  var pacer = Pacer.new(with_shares(1000, 6400))
  expect pacer.offer(1, 100, 5555) == bid(64, 5555) and pacer.current_share() == 6400
  expect pacer.offer(2, 100, 5556) == bid(64, 5556) and pacer.current_share() == 5999
  expect pacer.offer(3, 100, 5557) == bid(59, 5557) and pacer.current_share() == 5999
  expect pacer.current_threshold() == 1
}

test "a long time without offers moves nothing, and the next offer takes one step" {
  var pacer = Pacer.new(Campaign { ..with_shares(1000, 6400), starting_threshold: held })
  expect pacer.offer(1, 0, 900_000) == :pass(:low_value) and pacer.current_share() == 6400
  expect pacer.offer(1, 100, 900_000) == bid(64, 900_000)
  expect pacer.current_share() == 6801 and pacer.current_threshold() == held
}

test "a share that makes every bid 0, or puts it under its floor, rises until there are bids" {
  var pacer = Pacer.new(Campaign { ..with_shares(1, 1), lead_ms: 18_000 }), now = 0
  floor = each(0, 9)
  while pacer.offer_with_floor(1, 10, now, floor) == :pass(:below_floor) { now += 101 }
  expect pacer.totals().reserved == max(floor, 1) and pacer.current_threshold() == 1
}
