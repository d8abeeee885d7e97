import ./tests/calls/helpers { held, lowered, raised }

// One unit is due each millisecond, and a review is due after more than 100 of them.
const day = 1_000_000
const usual_lead = 18_000

fn without_shares(now: Milliseconds, threshold: Money = held) -> Steering {
  share = Share.new(0, 0) else panic("two zeros are allowed")
  Steering.new(Threshold.new(threshold), share, now)
}

// It begins at 500,000, and its least share is 3000.
fn with_share(starting: Int) -> Steering {
  share = Share.new(3000, starting) else panic("the share is in range")
  Steering.new(Threshold.new(held), share, 500_000)
}

// Notes an opportunity, where the rate allows 100 in each 10 ms, and the window holds 60.
fn Steering.note(edit self, outcome: Outcome, now: Milliseconds = 0, value: Money = raised) {
  var ledger = Ledger.new(day, 100, 10)
  ledger.advance(now)
  ledger.reserve(1, 60)
  @note_opportunity(value, outcome, ledger, usual_lead)
}

// A steering that passed an opportunity and placed bids in the 200 ms before `now`.
fn after_placing(placed: Money, now: Milliseconds) -> Steering {
  var steering = without_shares(now - 200)
  steering.note(:too_low(1))
  steering.note(:placed(placed / 2))
  steering.note(:placed(placed - placed / 2))
  steering
}

// Reviews at `now`, when what's been spent is `behind` the curve, and returns the threshold.
fn Steering.review_at(
  edit self,
  now: Milliseconds,
  behind: Int,
  reserved: Money = 0,
  costs: CostEstimate = CostEstimate.new(),
  latest: Outcome = :too_low(1),
) -> Money {
  var ledger = Ledger.new(day, day, 1)
  ledger.reserve(1, now - behind)
  expect ledger.record_win(1, now - behind) == :accepted
  ledger.reserve(2, reserved)
  ledger.advance(now)

  curve = Curve.new(day, [1], 0, day) else panic("the curve has traffic")
  @review(latest, costs, ledger, curve, usual_lead)
  @threshold.value
}

// Returns the share too.
fn Steering.review_with_share(
  edit self,
  now: Milliseconds,
  behind: Int,
  latest: Outcome,
) -> (Money, Int) {
  value = @review_at(now, behind, latest: latest)
  (value, @share.value)
}

// Returns the threshold and the share after a review of these.
fn reviewed(outcomes: List<Outcome>, share: Int, behind: Int) -> (Money, Int) {
  var steering = with_share(share)
  for outcome in outcomes { steering.note(outcome, 500_000) }
  steering.review_with_share(500_101, behind, latest: outcomes[outcomes.size - 1])
}

// The curve's own pace is 200 in each of these. The rest is the period's part of the gap.
test "the right pace closes a gap within the lead, or by the end of the day if that's sooner" {
  (now, behind, pace) = each(
    (500_000, 9000, 200 + 100),  // The lead is 90 periods.
    (991_000, 9000, 200 + 200),  // The day has 45 left.
    (999_000, 900, 200 + 180),   // It has 5.
    (999_950, 40, 200 + 40),     // It has less than one, which still only asks for the gap.
  )

  var on_pace = after_placing(pace, now), too_fast = after_placing(pace + 1, now)
  expect on_pace.review_at(now, behind) == lowered
  expect too_fast.review_at(now, behind) == raised
}

test "no pace is too fast while the gap is more than comes due in the next lead" {
  (now, coming) = each((500_000, usual_lead), (999_000, 1000))
  (open, value) = each((0, lowered), (1, raised))
  var steering = after_placing(100_000, now)
  expect steering.review_at(now, behind: coming + 1, reserved: open) == value
}

test "the right pace is slower than the curve's while spending is ahead" {
  (placed, value) = each((100, held), (101, raised))
  var steering = after_placing(placed, 500_000)
  expect steering.review_at(500_000, behind: -9000) == value
}

test "the threshold holds when nothing was bid and spending isn't behind" {
  var steering = after_placing(0, 500_000)
  expect steering.review_at(500_000, behind: each(0, -1, -400_000)) == held
}

test "open bids count in full until there's an answer, and then for what answers have cost" {
  var steering = after_placing(0, 500_000), costs = CostEstimate.new(), fills_the_gap = 1000
  if each(false, true) {
    costs.note_answer(40, 10)
    fills_the_gap = 4000
  }

  var short = copy steering
  expect short.review_at(500_000, behind: 1000, reserved: fills_the_gap - 1, costs: costs)
    == lowered
  expect steering.review_at(500_000, behind: 1000, reserved: fills_the_gap, costs: costs) == held
}

test "a review waits for its period, and the next one doesn't count the same opportunities" {
  (outcome, value) =
    each((Outcome.too_low(1), lowered), (:limited, raised), (:placed(9000), raised))
  var steering = without_shares(500_000)
  steering.note(outcome)
  expect steering.review_at(500_100, behind: 9000) == held
  expect steering.review_at(500_101, behind: 9000) == value
  expect steering.review_at(500_202, behind: 9000) == value
}

test "the threshold can come all the way down, and stops at 1" {
  var steering = without_shares(0, threshold: each(1, 2))
  steering.note(:too_low(1))
  expect steering.review_at(500_000, behind: 9000) == 1
}

test "a full window raises the threshold, unless half as much was too low in windows with room" {
  (full_windows, spare, value) =
    each((1, 0, raised), (1, 49, raised), (1, 50, lowered), (2, 99, raised), (2, 100, lowered))
  var steering = without_shares(500_000)
  steering.note(:too_low(spare), 500_000)
  for window in 1..=full_windows {
    for _ in 0..3 { steering.note(:at_max_rate(60), 500_000 + 10 * window) }
  }

  expect steering.review_at(500_101, behind: 9000) == value
}

test "what was too low in a full window isn't spare" {
  var steering = without_shares(500_000)
  steering.note(:too_low(1000), 500_000)
  steering.note(:at_max_rate(60), 500_009)
  steering.note(:too_low(1000), 500_009)
  steering.note(:too_low(1), 500_010)
  expect steering.review_at(500_101, behind: 9000) == raised
}

test "the curve and the budget raise the threshold, however much was too low" {
  var steering = without_shares(500_000)
  steering.note(:too_low(1000), 500_000)
  steering.note(:limited, 500_010)
  expect steering.review_at(500_101, behind: 9000) == raised
}

test "a bid that's more than the window holds doesn't make it count as full" {
  (amount, value) = each((60, raised), (61, lowered))
  var steering = without_shares(500_000)
  steering.note(:too_low(1), 500_000)
  steering.note(:at_max_rate(amount), 500_000)
  expect steering.review_at(500_101, behind: 9000) == value
}

test "a full window only raises the threshold for an opportunity that would still reach it" {
  (value, after) = each((raised, raised), (raised - 1, held))
  var steering = without_shares(500_000)
  steering.note(:at_max_rate(60), 500_000, value)
  expect steering.review_at(500_101, behind: 9000) == after
}

test "better bids have to take the place of all but a sixteenth, in the same window" {
  (better, wait, after) = each((45, 0, raised), (44, 0, held), (60, 10, held))
  var steering = without_shares(500_000)
  steering.note(:placed(48), 500_000, value: held)
  steering.note(:at_max_rate(better), 500_000 + wait)
  expect steering.review_at(500_101, behind: 9000) == after
}

test "bids that outrun the pace lower the share, and only raise the threshold once it's least" {
  (share, after) = each((6400, (held, 5999)), (3001, (held, 3000)), (3000, (raised, 3000)))
  expect reviewed([:placed(9000), :too_low(1)], share, behind: each(-9000, 9000)) == after
}

test "a limit raises the threshold, and leaves the share to the pace" {
  limit = each(Outcome.limited, :at_max_rate(60))
  expect reviewed([limit, :placed(9000)], 6400, behind: 0) == (raised, 5999)
  expect reviewed([limit, :placed(1)], 6400, behind: 0) == (raised, 6400)
  expect reviewed([limit, :placed(1), :too_low(1)], 3000, behind: 9000) == (raised, 3188)
}

test "being behind raises the share, unless it's least and the threshold can fall instead" {
  other = each(Outcome.placed(1), :below_floor)
  expect reviewed([other, :too_low(1)], 3000, behind: 9000) == (lowered, 3000)
  expect reviewed([other, :too_low(1)], 6400, behind: 9000) == (lowered, 6801)
  expect reviewed([other], 3000, behind: 9000) == (held, 3188)
  expect reviewed([other], 9999, behind: 9000) == (held, 10_000)
  expect reviewed([other, :too_low(1)], 6400, behind: 0) == (held, 6400)
}

test "a pass for a floor raises the share and not the threshold, even after a limit" {
  limit = each(Outcome.limited, :at_max_rate(60))
  expect reviewed([limit, :below_floor], 3000, behind: 9000) == (held, 3188)
}

test "a pass for a floor leaves the verdict on earlier bids to the next offer" {
  (share, after) = each((3000, (raised, 3000)), (6400, (held, 5999)), (10_000, (held, 9374)))
  var steering = with_share(share)
  steering.note(:placed(9000), 500_000)
  expect steering.review_with_share(500_101, behind: 0, latest: :below_floor) == (held, share)
  expect steering.review_with_share(500_102, behind: 0, latest: :too_low(1)) == after
}

// The right pace is 101 for the curve, and 101 more for the gap.
test "the share takes a small step from four fifths of the right pace to twice it" {
  (placed, share) =
    each((161, 6801), (162, 6501), (202, 6501), (203, 6299), (404, 6299), (405, 5999))
  expect reviewed([:placed(placed)], 6400, behind: 18_000) == (held, share)
}
