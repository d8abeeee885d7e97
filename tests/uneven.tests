// Tests that the budget gets used when the maximum rate turns some opportunities away, but has room
// for plenty of others.

import random
import ../pacer { Campaign, Pacer }

// The curve's pace is a quarter of the maximum rate, and a review is due about every 100 ms.
const short_windows = Campaign {
  budget: 25 * 30_000,
  max_bid: 100,
  max_per_window: 1000,
  window_ms: 10,
  starts_at_ms: 0,
  ends_at_ms: 30_000,
  traffic: [1],
  lead_ms: 18_000,
  starting_threshold: 70,
}

// Besides the steady traffic, `count` opportunities arrive together every `gap` ms. They're like
// the others, unless they have a `value`.
data Extra { gap: Int, count: Int, value: Int? = none }

// The steady traffic is an opportunity each millisecond, which could spend the budget twice over.
// Every bid wins at once, and no rival bids over 100.
fn percent_spent(campaign: Campaign, extra: Extra, seed: Int = 7) -> Int {
  var pacer = Pacer.new(campaign), rng = random.new(seed), auction: u64 = 0
  for now in 0..campaign.ends_at_ms {
    for i in 0..1 + if now % extra.gap == 0 { extra.count } else { 0 } {
      auction += 1
      value = if i > 0 and extra.value is some(fixed) { fixed } else { 1 + rng.below(100) }
      :bid(bid) = pacer.offer(auction, value, now) else continue
      expect pacer.record_win(auction, min(bid.amount, 100)) == :accepted
    }
  }

  pacer.totals().spent * 100 / campaign.budget
}

test "a burst in every review doesn't price the campaign out of the steady traffic" {
  expect percent_spent(short_windows, Extra { gap: 100, count: 300 }) >= 99
}

type Gap = Int where 40 <= it <= 200
type Count = Int where 0 <= it <= 500

test "the budget gets used, however large the bursts that come with enough steady traffic" (
  gap: Gap,
  count: Count,
  seed: u16,
) {
  expect percent_spent(short_windows, Extra { gap, count }, seed) >= 99
}

// The rate is the same, but a window spans ten reviews, and one bid may take all of it. The cost
// estimate takes dozens of reviews to get used to such bids, so the day is a real one's 96 leads.
const uncapped = Campaign {
  ..short_windows,
  budget: 25 * 96 * 3600,
  ends_at_ms: 96 * 3600,
  max_bid: Int.max_value(),
  max_per_window: 20_000,
  window_ms: 200,
  lead_ms: 3600,
}

test "bids that are too big for the window don't price the campaign out of the steady traffic" {
  expect percent_spent(uncapped, Extra { gap: 10, count: 1, value: 20_000 }) >= 99
}

type Percent = Int where 1 <= it <= 120

test "the budget gets used, however much of a window the best opportunities would take" (
  gap: Gap,
  share: Percent,
  seed: u16,
) {
  // Reviews are five times as frequent here.
  value = uncapped.max_per_window * share / 100
  expect percent_spent(uncapped, Extra { gap: gap / 5, count: 1, value }, seed) >= 99
}

type Share = Int where 1 <= it <= 10_000

// A share of 1 needs over a hundred reviews to reach half, which is a third of the shorter day.
const longer_day = Campaign { ..short_windows, budget: 25 * 60_000, ends_at_ms: 60_000 }

test "low shares and bursts that fill their windows don't leave the budget unspent" {
  (least_share, starting_share) = each((1, 1), (1, 100), (300, 300), (1000, 1000))
  campaign = Campaign { ..longer_day, least_share, starting_share }
  expect percent_spent(campaign, Extra { gap: 40, count: each(25, 500) }, seed: 0) >= 99
}

test "the budget gets used under any shares, with bursts or with bids that are too big" (
  gap: Gap,
  count: Count,
  shares: (Share, Share),
  seed: u16,
) {
  set_time_limit(120s)
  (least_share, starting_share) = (min(shares.0, shares.1), max(shares.0, shares.1))
  (campaign, extra) =
    each((longer_day, Extra { gap, count }), (uncapped, Extra { gap, count: 1, value: 20_000 }))
  expect percent_spent(Campaign { ..campaign, least_share, starting_share }, extra, seed) >= 99
}

// An opportunity comes every ten reviews, and the budget can buy four fifths of them. In between,
// there may be others whose floors no bid could meet.
fn sparse_day(has_floors: Bool) -> Pacer {
  var pacer = Pacer.new(Campaign { ..uncapped, budget: 110_000 }), rng = random.new(7)
  for now in 0..uncapped.ends_at_ms {
    if now % 210 == 0 {
      :bid(bid) = pacer.offer(u64(now), 50 + rng.below(60), now) else continue
      expect pacer.record_win(u64(now), bid.amount) == :accepted
    } else if has_floors {
      expect pacer.offer_with_floor(u64(now), 1000, now, 1001) is :pass(_)
    }
  }

  pacer
}

test "passes for a floor don't make the bids between them look too fast" {
  expect sparse_day(has_floors: each(false, true)).totals().spent >= 108_900
}
