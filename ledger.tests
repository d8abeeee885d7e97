fn with_open_bid() -> Ledger {
  var ledger = Ledger.new(100)
  ledger.reserve(1, 60)
  ledger
}

test "an unanswered bid's money isn't available" {
  ledger = with_open_bid()
  expect (ledger.spent, ledger.reserved, ledger.available()) == (0, 60, 40)
}

test "a win is charged its price once, and the rest of the bid comes back" {
  var ledger = with_open_bid()
  expect ledger.record_win(1, 45) == :accepted
  expect ledger.record_win(1, 45) == :repeated
  expect ledger.record_win(1, 50) == :conflicting
  expect ledger.record_loss(1) == :conflicting
  expect (ledger.spent, ledger.reserved, ledger.available()) == (45, 0, 55)
}

test "a loss frees its money once, and a later win isn't charged" {
  var ledger = with_open_bid()
  ledger.reserve(2, 40)
  expect ledger.record_loss(1) == :accepted
  expect ledger.record_loss(1) == :repeated
  expect ledger.record_win(1, 45) == :conflicting
  expect (ledger.spent, ledger.reserved) == (0, 40)
}

test "an impossible price leaves the bid open" {
  var ledger = with_open_bid()
  expect ledger.record_win(1, each(Int.min_value(), -1, 61, Int.max_value())) == :bad_price
  expect (ledger.spent, ledger.reserved) == (0, 60)
  expect ledger.record_win(1, each(0, 60)) == :accepted
}

test "a notice for an auction that wasn't entered changes nothing" {
  var ledger = with_open_bid()
  expect ledger.record_win(2, 10) == :unknown_auction
  expect ledger.record_loss(2) == :unknown_auction
  expect ledger == with_open_bid()
}
