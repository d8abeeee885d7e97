// Tests changes to a running pacer's budget.

import ../../ledger { Money }
import ../../pacer { Campaign, Pacer, Totals }
import ./helpers { bid, flat, roomy, with_shares }

fn with_overrun() -> Pacer {
  var pacer = Pacer.new(roomy)
  expect pacer.offer(1, 600, 0) == bid(600, 0) and pacer.record_loss(1) == :accepted
  expect pacer.offer(2, 600, 0) == bid(600, 0) and pacer.offer(3, 600, 0) == bid(400, 0)
  expect pacer.record_win(1, 500) == :accepted
  expect pacer.totals() == Totals { spent: 0, reserved: 1000, available: 0, overrun: 500 }
  pacer
}

test "a top-up can be bid at once, and setting it again adds nothing" {
  var pacer = Pacer.new(roomy)
  expect pacer.offer(1, 600, 0) == bid(600, 0) and pacer.offer(2, 600, 0) == bid(400, 0)
  expect pacer.offer(3, 300, 100) == :pass(:out_of_budget)
  expect pacer.set_budget(1500) and pacer.current_budget() == 1500
  expect pacer.totals() == Totals { spent: 0, reserved: 1000, available: 500, overrun: 0 }
  expect pacer.set_budget(1500)
  expect pacer.totals() == Totals { spent: 0, reserved: 1000, available: 500, overrun: 0 }
  expect pacer.offer(3, 300, 100) == bid(300, 100)
}

test "the largest top-up doesn't lift the rate" {
  var pacer = Pacer.new(Campaign { ..roomy, max_per_window: 500 })
  expect pacer.offer(1, 500, 0) == bid(500, 0) and pacer.set_budget(Int.max_value())
  expect pacer.offer(2, 900, 99) == :pass(:at_max_rate)
  expect pacer.offer(2, 900, 100) == bid(500, 100)
}

test "a top-up pays off an overrun before any of it is available" {
  var pacer = with_overrun()
  expect pacer.set_budget(1200)
  expect pacer.totals() == Totals { spent: 200, reserved: 1000, available: 0, overrun: 300 }
  expect pacer.set_budget(1800)
  expect pacer.totals() == Totals { spent: 500, reserved: 1000, available: 300, overrun: 0 }
}

test "a campaign that began with no budget keeps its traffic, its threshold and its share" {
  var pacer = Pacer.new(Campaign {
    ..with_shares(2500, 5000),
    budget: 0,
    traffic: [1, 2],
    lead_ms: 500_000,
    starting_threshold: 50,
  })

  expect not pacer.set_budget(-1) and pacer.current_budget() == 0
  expect pacer.offer(1, 602, 0) == :pass(:out_of_budget)
  expect pacer.set_budget(900) and pacer.current_threshold() == 50 and pacer.current_share() == 5000
  expect pacer.offer(1, 602, 0) == :pass(:ahead_of_curve)
  expect pacer.offer(2, 600, 0) == bid(300, 0)
}

test "after a cut, a bid is held to what's left of the new budget" {
  var pacer = Pacer.new(roomy)
  expect pacer.offer(1, 300, 0) == bid(300, 0) and pacer.record_win(1, 200) == :accepted
  expect pacer.offer(2, 100, 0) == bid(100, 0)
  expect pacer.set_budget(450)
  expect pacer.totals() == Totals { spent: 200, reserved: 100, available: 150, overrun: 0 }
  expect pacer.offer_with_floor(3, 500, 0, 151) == :pass(:below_floor)
  expect pacer.offer(3, 500, 0) == bid(150, 0)
  expect pacer.offer(4, 10, 0) == :pass(:out_of_budget)
  expect pacer.record_loss(2) == :accepted
  expect pacer.totals() == Totals { spent: 200, reserved: 150, available: 100, overrun: 0 }
}

test "a cut can go down to what's spent and reserved, and a lower one changes nothing" {
  var pacer = Pacer.new(roomy)
  expect pacer.offer(1, 300, 0) == bid(300, 0) and pacer.record_win(1, 200) == :accepted
  expect pacer.offer(2, 100, 0) == bid(100, 0)
  before = pacer

  expect not pacer.set_budget(each(299, 200, 99, 0, -1, Int.min_value())) and pacer == before
  expect pacer.set_budget(300)
  expect pacer.totals() == Totals { spent: 200, reserved: 100, available: 0, overrun: 0 }
  expect pacer.record_loss(2) == :accepted and pacer.set_budget(200)
}

test "during an overrun, the same budget is taken and any cut is refused" {
  var pacer = with_overrun()
  expect pacer.set_budget(1200)
  before = pacer

  expect pacer.set_budget(1200) and pacer == before
  expect not pacer.set_budget(1199) and pacer == before
}

test "a late win is charged even if a cut has taken its money" {
  var pacer = Pacer.new(roomy)
  expect pacer.offer(1, 600, 0) == bid(600, 0) and pacer.record_loss(1) == :accepted
  expect pacer.set_budget(0)
  expect pacer.record_win(1, 500) == :accepted
  expect pacer.totals() == Totals { spent: 0, reserved: 0, available: 0, overrun: 500 }
}

test "the curve follows the budget, and offers wait for it after a cut" {
  var pacer = Pacer.new(Campaign { ..roomy, lead_ms: 300_000 })
  expect pacer.offer(1, 400, 0) == :pass(:ahead_of_curve)
  expect pacer.set_budget(2000) and pacer.offer(1, 400, 0) == bid(400, 0)
  expect pacer.set_budget(1000)
  expect pacer.totals() == Totals { spent: 0, reserved: 400, available: 600, overrun: 0 }
  expect pacer.offer(2, 100, 199_999) == :pass(:ahead_of_curve)
  expect pacer.offer(2, 100, 200_000) == bid(100, 200_000)
}

test "changes leave a pacer as if it had begun with the last one" (
  budgets: List<Money>,
  last: Money,
) {
  campaign = Campaign { ..flat, traffic: [3, 0, 7, 1] }
  var pacer = Pacer.new(campaign)
  for budget in budgets + [last] { expect pacer.set_budget(budget) }
  expect pacer == Pacer.new(Campaign { ..campaign, budget: last })
}
