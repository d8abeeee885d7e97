test "the cost estimate follows about the last thousand answers" {
  var costs = CostEstimate.new()
  for _ in 0..10_000 { costs.note_answer(40, 40) }
  for _ in 0..1000 { costs.note_answer(40, 0) }
  expect 0.3 < costs.per_unit() < 0.4
}

test "a backlog of late wins doesn't make bids look dearer than their amounts" {
  var costs = CostEstimate.new()
  for _ in 0..10_000 { costs.note_answer(40, 0) }
  for _ in 0..10_000 { costs.note_late_win(40) }
  expect costs.paid == costs.offered
}
