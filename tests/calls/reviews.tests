// Tests how a pacer's offers and notices move its threshold and its share.

import ../../pacer { Campaign, Pacer, Pass }
import ./helpers { bid, choosy, flat, held, lowered, raised, roomy, with_shares }

test "the threshold rises when bids outrun the curve" {
  var pacer = Pacer.new(choosy)
  _ = pacer.offer(1, 50, 1010)
  expect pacer.current_threshold() == raised
}

test "the threshold falls when spending is behind and opportunities were passed" {
  var pacer = Pacer.new(choosy)
  _ = pacer.offer(1, 20, 1010)
  expect pacer.current_threshold() == lowered
}

test "the threshold holds when a lower one would have bought nothing more" {
  var pacer = Pacer.new(choosy)
  _ = pacer.offer(1, 0, 1400)
  _ = pacer.offer(2, 40, 1500)
  expect pacer.current_threshold() == held
}

test "the threshold stops at the largest value" {
  most = Int.max_value()
  var pacer = Pacer.new(Campaign { ..flat, starting_threshold: most })
  expect pacer.offer(1, most, 1010) == bid(50, 1010)
  expect pacer.current_threshold() == most
}

test "the threshold rises when a limit turns opportunities away, even while behind" {
  var pacer = Pacer.new(Campaign { ..choosy, max_per_window: 50 })
  _ = pacer.offer(1, 50, 1500)
  expect pacer.offer(2, 50, 1501) == :pass(:at_max_rate)
  expect pacer.current_threshold() == raised
}

test "the threshold rises when the curve or the budget turns an opportunity away" {
  (now, reason) = each((1000, Pass.ahead_of_curve), (1998, :out_of_budget))
  var pacer = Pacer.new(Campaign { ..choosy, budget: 50 })
  if reason is :out_of_budget { expect pacer.restore_bid(1, 50, now) }
  expect pacer.offer(2, 50, now + 1) == :pass(reason)
  expect pacer.current_threshold() == raised
}

test "a window of up to a tenth of the lead only raises the threshold for a value a step above it" {
  (window_ms, value, threshold) = each((1800, 106, 100), (1800, 107, 107), (1801, 106, 107))
  var pacer = Pacer.new(Campaign {
    ..roomy,
    budget: 1_000_000,
    max_bid: 100,
    max_per_window: 100,
    window_ms,
    lead_ms: 18_000,
    starting_threshold: 100,
  })

  expect pacer.offer(1, 100, 500_000) == bid(100, 500_000)
  expect pacer.offer(2, value, 500_101) == :pass(:at_max_rate)
  expect pacer.current_threshold() == threshold
}

test "a bid that's too fast at midday is wanted when the day is about to end" {
  (now, threshold) = each((1500, lowered + 2), (1990, lowered))  // A step from there is only 2.
  var pacer = Pacer.new(choosy)
  expect pacer.restore_bid(3, now - 1000 - 100, 1000)  // This is 100 short of what will be due.
  _ = pacer.offer(1, 1, now - 1)
  expect pacer.current_threshold() == lowered
  _ = pacer.offer(2, 50, now)
  expect pacer.current_threshold() == threshold
}

test "once the expected traffic has ended, the threshold falls at each review until there are bids" {
  var pacer = Pacer.new(Campaign { ..roomy, traffic: [1, 0], starting_threshold: 100 })
  for (now, threshold) in [(600_000, 93), (605_555, 93), (605_556, 87)] {
    expect pacer.offer(1, 90, now) == :pass(:low_value) and pacer.current_threshold() == threshold
  }

  expect pacer.offer(1, 90, 605_556) == bid(90, 605_556)
  expect pacer.offer(2, 600, 611_112) == bid(600, 611_112) and pacer.current_threshold() == 87
}

test "an unanswered bid counts for what such bids have been costing" {
  (price, threshold) = each((4, lowered), (40, raised))
  var pacer = Pacer.new(choosy)
  _ = pacer.offer(1, 40, 1000)
  _ = pacer.record_win(1, price)
  _ = pacer.offer(2, 40, 1000)
  _ = pacer.offer(3, 20, 1050)
  expect pacer.current_threshold() == threshold
}

test "a repeated win doesn't make bids look dearer" {
  var pacer = Pacer.new(choosy)
  _ = pacer.offer(1, 40, 1000)
  expect pacer.record_win(1, 12) == :accepted
  expect pacer.record_win(1, 12) == :repeated

  // At 12 in 40, the open bid leaves spending behind. Counted twice, it would look ahead.
  _ = pacer.offer(2, 40, 1000)
  _ = pacer.offer(3, 20, 1030)
  expect pacer.current_threshold() == lowered
}

test "a loss and then a late win leave the pacer as a prompt win would, cost estimate and all" {
  var prompt = Pacer.new(choosy)
  expect prompt.offer(1, 40, 1000) is :bid(_) and prompt.offer(2, 40, 1000) is :bid(_)
  expect prompt.record_win(1, 10) == :accepted

  var late = copy prompt
  price = each(0, 25, 40)
  expect prompt.record_win(2, price) == :accepted
  expect late.record_loss(2) == :accepted and late.record_win(2, price) == :accepted
  expect late == prompt
}

test "an offer is decided at the share that it found, and then moves it if a review is due" {
  var pacer = Pacer.new(with_shares(1000, 6400))
  expect pacer.offer(1, 100, 5555) == bid(64, 5555) and pacer.current_share() == 6400
  expect pacer.offer(2, 100, 5556) == bid(64, 5556) and pacer.current_share() == 5999
  expect pacer.offer(3, 100, 5557) == bid(59, 5557) and pacer.current_share() == 5999
  expect pacer.current_threshold() == 1
}

test "a long time without offers moves nothing, and the next offer takes one step" {
  var pacer = Pacer.new(Campaign { ..with_shares(1000, 6400), starting_threshold: held })
  expect pacer.offer(1, 0, 900_000) == :pass(:low_value) and pacer.current_share() == 6400
  expect pacer.offer(1, 100, 900_000) == bid(64, 900_000)
  expect pacer.current_share() == 6801 and pacer.current_threshold() == held
}
