fn with_open_bid() -> Ledger {
  var ledger = Ledger.new(100, 100, 10)
  ledger.reserve(1, 60)
  ledger
}

test "an unanswered bid's money isn't available" {
  ledger = with_open_bid()
  expect (ledger.spent(), ledger.reserved, ledger.available()) == (0, 60, 40)
}

test "a win is charged its price once, and the rest of the bid comes back" {
  var ledger = with_open_bid()
  expect ledger.record_win(1, 45) == :accepted
  expect ledger.record_win(1, 45) == :repeated
  expect ledger.record_win(1, 50) == :conflicting
  expect ledger.record_loss(1) == :conflicting
  expect (ledger.spent(), ledger.reserved, ledger.available()) == (45, 0, 55)
}

test "a loss frees its money once, and a late win is charged" {
  var ledger = with_open_bid()
  ledger.reserve(2, 40)
  expect ledger.record_loss(1) == :accepted
  expect ledger.record_loss(1) == :repeated
  expect (ledger.spent(), ledger.reserved) == (0, 40)
  expect ledger.record_win(1, 45) == :accepted
  expect (ledger.spent(), ledger.reserved) == (45, 40)
}

test "an impossible price leaves the bid open" {
  var ledger = with_open_bid()
  expect ledger.record_win(1, each(Int.min_value(), -1, 61, Int.max_value())) == :bad_price
  expect (ledger.spent(), ledger.reserved) == (0, 60)
  expect ledger.record_win(1, each(0, 60)) == :accepted
}

test "a notice for an auction that wasn't entered changes nothing" {
  var ledger = with_open_bid()
  expect ledger.record_win(2, 10) == :unknown_auction
  expect ledger.record_loss(2) == :unknown_auction
  expect ledger == with_open_bid()
}

test "a bid counts toward the rate for exactly one window" {
  var ledger = Ledger.new(1000, 100, 10)
  ledger.advance(5)
  ledger.reserve(1, 60)
  ledger.advance(14)
  expect ledger.rate_room() == 40
  ledger.advance(15)
  expect ledger.rate_room() == 100
}

test "an idle stretch doesn't save up rate" {
  var ledger = Ledger.new(1000, 100, 10)
  ledger.advance(each(1_000_000, Int.max_value()))
  expect ledger.rate_room() == 100
}

test "a refund only frees rate in its own bid's window" {
  var ledger = Ledger.new(1000, 100, 10)
  ledger.reserve(1, 100)
  ledger.advance(10)
  ledger.reserve(2, 100)
  expect ledger.record_loss(1) == :accepted and ledger.rate_room() == 0
  expect ledger.record_win(2, 70) == :accepted and ledger.rate_room() == 30
}

test "a clock that's set back doesn't open a window again" {
  var ledger = Ledger.new(1000, 100, 10)
  ledger.advance(50)
  ledger.reserve(1, 100)
  ledger.advance(0)
  expect ledger.rate_room() == 0 and ledger.clock == 50
}
