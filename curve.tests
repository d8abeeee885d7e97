fn curve_of(budget: Money, traffic: [Int], ends_at: Milliseconds) -> Curve {
  Curve.new(budget, traffic, 1000, ends_at) else panic("the test's curve has traffic")
}

test "money is due in proportion to traffic, and evenly within a slot" {
  curve = curve_of(800, [1, 0, 3], 1300)
  times = [0, 1000, 1050, 1100, 1150, 1200, 1250, 1299, 1300, 9999]
  expect times.map(time => curve.due_by(time)) == [0, 0, 100, 200, 200, 200, 500, 794, 800, 800]
}

test "slots needn't divide the day evenly" {
  curve = curve_of(300, [1, 1, 1], 1010)
  time = each(0..=10)
  expect curve.due_by(1000 + time) == 30 * time
}

test "a curve needs weights that a budget can be divided by" {
  expect Curve.new(100, [5, -1], 0, 10) is none
  expect Curve.new(100, [Int.max_value(), 1], 0, 10) is none
  expect Curve.new(100, [], 0, 10) is none
  expect Curve.new(100, [0, 0], 0, 10) is none
}

test "the largest numbers don't overflow" {
  most = Int.max_value()
  curve = curve_of(most, [most / 4; 4], most)
  expect curve.due_by(most - 1) == most - 2
  expect curve.due_by(most) == most
}

test "what's due is the exact part, or one unit less from rounding" (
  budget: u32,
  first: u8,
  rest: List<u8>,
  elapsed: u16,
) {
  // Each slot is 100 ms, so the traffic so far can be added up a millisecond at a time.
  traffic = [Int(first) + 1] + rest.map(weight => Int(weight))
  day = traffic.size * 100
  time = elapsed % day
  var so_far = 0
  for ms in 0..time { so_far += traffic[ms / 100] }

  exact = budget * so_far / (traffic.sum() * 100)
  expect exact - 1 <= curve_of(budget, traffic, 1000 + day).due_by(1000 + time) <= exact
}

test "a curve of one slot spreads the budget over the whole day" {
  curve = curve_of(1_000_000, [7], 86_401_000)
  times = [1001, 1087, 43_201_000, 86_400_999]
  expect times.map(time => curve.due_by(time)) == [0, 1, 500_000, 999_999]
}
