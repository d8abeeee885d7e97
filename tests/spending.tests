// Tests that the budget gets used, whenever the traffic and the limits have room for it.
//
// A new test of that belongs here, under its kind of traffic, on a day that's scaled down so that
// it can be generated. If it needs a real day's millions of offers, it goes under the same heading
// in spending_test.cpp. If it needs rivals or slow notices, it goes in days.tests.

import random
import ../pacer { Campaign, Decision, Pacer }

// A day has a real one's 96 leads, and a review is due about every 10 ms.
const lead = 1800
const day = 96 * lead

// The curve's pace is 10 a millisecond, and the rate is no limit.
const usual = Campaign {
  budget: 10 * day,
  max_bid: 100,
  max_per_window: 1_000_000,
  window_ms: 1200,
  starts_at_ms: 0,
  ends_at_ms: day,
  traffic: [1],
  lead_ms: lead,
  starting_threshold: 1,
}

// The curve's pace is a quarter of the maximum rate, and a review is due about every 100 ms.
const short_windows = Campaign {
  budget: 25 * 30_000,
  max_bid: 100,
  max_per_window: 1000,
  window_ms: 10,
  starts_at_ms: 0,
  ends_at_ms: 30_000,
  traffic: [1],
  lead_ms: 18_000,
  starting_threshold: 70,
}

// A share of 1 needs over a hundred reviews to reach half, which is a third of the shorter day.
const longer_day = Campaign { ..short_windows, budget: 25 * 60_000, ends_at_ms: 60_000 }

// The rate is the same, but a window spans ten reviews, and one bid may take all of it. The cost
// estimate takes dozens of reviews to get used to such bids, so the day is a real one's 96 leads.
const uncapped = Campaign {
  ..short_windows,
  budget: 25 * 96 * 3600,
  ends_at_ms: 96 * 3600,
  max_bid: Int.max_value(),
  max_per_window: 20_000,
  window_ms: 200,
  lead_ms: 3600,
}

type Percent = Int where 0 <= it <= 100

// A bid wins at once, and costs its amount, up to `max_price`.
fn run_auction(
  edit pacer: Pacer,
  auction: Int,
  value: Int,
  now: Int,
  max_price: Int = Int.max_value(),
) -> Decision {
  decision = pacer.offer(u64(auction), value, now)
  if decision is :bid(bid) {
    expect pacer.record_win(u64(auction), min(bid.amount, max_price)) == :accepted
  }

  decision
}

fn percent_spent(pacer: Pacer) -> Int { pacer.totals().spent * 100 / pacer.current_budget() }

// Bursts, and bids that are too big for a window

// Besides the steady traffic, `count` opportunities arrive together every `gap` ms. They're like
// the others, unless they have a `value`.
data Extra { gap: Int, count: Int, value: Int? = none }

type Gap = Int where 40 <= it <= 200
type ExtraCount = Int where 0 <= it <= 500
type PercentOfWindow = Int where 1 <= it <= 120
type Share = Int where 1 <= it <= 10_000

// The steady traffic is an opportunity each millisecond, which could spend the budget twice over.
// No rival bids over 100.
fn run_steady_day(campaign: Campaign, extra: Extra, seed: Int = 7) -> Pacer {
  var pacer = Pacer.new(campaign), rng = random.new(seed), auction = 0
  for now in 0..campaign.ends_at_ms {
    for i in 0..1 + if now % extra.gap == 0 { extra.count } else { 0 } {
      auction += 1
      value = if i > 0 and extra.value is some(fixed) { fixed } else { 1 + rng.below(100) }
      _ = run_auction(edit pacer, auction, value, now, max_price: 100)
    }
  }

  pacer
}

test "a burst in every review doesn't price the campaign out of the steady traffic" {
  pacer = run_steady_day(short_windows, Extra { gap: 100, count: 300 })
  expect percent_spent(pacer) >= 99
}

test "the budget gets used, however large the bursts that come with enough steady traffic" (
  gap: Gap,
  count: ExtraCount,
  seed: u16,
) {
  pacer = run_steady_day(short_windows, Extra { gap, count }, seed)
  expect percent_spent(pacer) >= 99
}

test "bids that are too big for the window don't price the campaign out of the steady traffic" {
  pacer = run_steady_day(uncapped, Extra { gap: 10, count: 1, value: 20_000 })
  expect percent_spent(pacer) >= 99
}

test "the budget gets used, however much of a window the best opportunities would take" (
  gap: Gap,
  percent: PercentOfWindow,
  seed: u16,
) {
  // Reviews are five times as frequent here.
  value = uncapped.max_per_window * percent / 100
  pacer = run_steady_day(uncapped, Extra { gap: gap / 5, count: 1, value }, seed)
  expect percent_spent(pacer) >= 99
}

test "low shares and bursts that fill their windows don't leave the budget unspent" {
  (least_share, starting_share) = each((1, 1), (1, 100), (300, 300), (1000, 1000))
  campaign = Campaign { ..longer_day, least_share, starting_share }
  pacer = run_steady_day(campaign, Extra { gap: 40, count: each(25, 500) }, seed: 0)
  expect percent_spent(pacer) >= 99
}

test "the budget gets used under any shares, with bursts or with bids that are too big" (
  gap: Gap,
  count: ExtraCount,
  shares: (Share, Share),
  seed: u16,
) {
  set_time_limit(120s)
  (least_share, starting_share) = (min(shares.0, shares.1), max(shares.0, shares.1))
  (campaign, extra) =
    each((longer_day, Extra { gap, count }), (uncapped, Extra { gap, count: 1, value: 20_000 }))
  pacer = run_steady_day(Campaign { ..campaign, least_share, starting_share }, extra, seed)
  expect percent_spent(pacer) >= 99
}

// Flat prices

type Value = Int where 100 <= it <= 1_000_000
type Window = Int where 1 <= it <= 10
type Burst = Int where 0 <= it <= 30
type Headroom = Int where 20 <= it <= 200

// Offers have one of two values, which may be the same, and every bid is at the cap. They come at
// four times the curve's pace, besides a burst in every fourth window. The rate is `headroom`
// percent above that pace.
test "the budget gets used under a short window, however many opportunities are worth the same" (
  values: (Value, Value),
  first_percent: Percent,
  burst: Burst,
  window: Window,
  headroom: Headroom,
  seed: u16,
) {
  set_time_limit(120s)

  var rng = random.new(seed), auction = 0
  var pacer = Pacer.new(Campaign {
    ..usual,
    max_bid: 10,
    max_per_window: 10 * (window * (100 + headroom)).ceil_div(100),
    window_ms: window,
  })

  for now in 0..day {
    for i in 0..4 + if now % (4 * window) == 0 { burst } else { 0 } {
      auction += 1
      value = if i >= 4 or rng.below(100) < first_percent { values.0 } else { values.1 }
      _ = run_auction(edit pacer, auction, value, now)
    }
  }

  expect percent_spent(pacer) >= 99
}

// Spells and silences

// In a real day, these are 30 seconds to 5 minutes, and up to 20 minutes.
type Spell = Int where 60 <= it <= 600
type Silence = Int where 0 <= it <= 2400

// The spells have all of the day's offers, which could spend the budget five times over.
test "each spell of traffic brings spending back near the curve, with the better opportunities" (
  spell: Spell,
  silence: Silence,
  has_shares: Bool,
  seed: u16,
) {
  share = if has_shares { 7000 } else { 0 }
  var pacer = Pacer.new(Campaign { ..usual, least_share: share, starting_share: share })
  var rng = random.new(seed), too_low = 0
  cycle = spell + silence
  for start in 0..day by cycle {
    for i in 0..cycle {
      decision = run_auction(edit pacer, start + i, 1 + rng.below(100), start + i * spell / cycle)
      if decision is :pass(:low_value) { too_low += 1 }
    }

    end = start + spell
    if end <= day { expect pacer.totals().spent >= 10 * (end - lead * 3 / 2) }
  }

  expect percent_spent(pacer) >= 97 and too_low * 2 >= day
}

// Closing time

type Weight = Int where 0 <= it <= 3
type Count = Int where 1 <= it <= 8

test "slots without traffic at the end of the day change no answer, and the budget gets used" (
  earlier: [Weight; 7],
  closed: Count,
  lead_quarters: Count,
  outage: Percent,
  top_up: Percent,
  seed: u16,
) {
  set_time_limit(120s)

  // A slot is as long as the usual lead.
  closes_at = 8 * lead
  open = Campaign {
    ..usual,
    budget: 20 * closes_at,
    ends_at_ms: closes_at,
    traffic: earlier.map(weight => Int(weight)) + [1],
    lead_ms: lead_quarters * lead / 4,
  }

  var whole_day = Pacer.new(open), rng = random.new(seed)
  var office = Pacer.new(Campaign {
    ..open,
    ends_at_ms: closes_at + closed * lead,
    traffic: open.traffic + List.filled(closed, 0),
  })

  // The outage ends, and the top-up comes, as the last open slot begins.
  last_slot = closes_at - lead
  for now in 0..closes_at {
    if last_slot - last_slot * outage / 100 <= now < last_slot { continue }
    if now == last_slot {
      budget = open.budget * (100 + top_up) / 100
      expect whole_day.set_budget(budget) and office.set_budget(budget)
    }

    for auction in now * 10..now * 10 + 10 {
      value = 1 + rng.below(100)
      expect run_auction(edit office, auction, value, now)
        == run_auction(edit whole_day, auction, value, now)
    }
  }

  // One step too many at the very end can't be made up, and here a review can hold over 1%.
  per_review = office.current_budget() / open.traffic.sum() * open.lead_ms / lead / 180
  expect percent_spent(office) >= 99 or office.totals().available <= 2 * per_review
}

// Floors

// An opportunity comes every ten reviews, and the budget can buy four fifths of them. In between,
// there may be others whose floors no bid could meet.
fn run_sparse_day(has_floors: Bool) -> Pacer {
  var pacer = Pacer.new(Campaign { ..uncapped, budget: 110_000 }), rng = random.new(7)
  for now in 0..uncapped.ends_at_ms {
    if now % 210 == 0 {
      _ = run_auction(edit pacer, now, 50 + rng.below(60), now)
    } else if has_floors {
      expect pacer.offer_with_floor(u64(now), 1000, now, 1001) is :pass(_)
    }
  }

  pacer
}

test "passes for a floor don't make the bids between them look too fast" {
  expect run_sparse_day(has_floors: each(false, true)).totals().spent >= 108_900
}
