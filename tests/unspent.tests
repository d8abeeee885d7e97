// Tests that the steering leaves no money unspent that the traffic and the limits have room for.

import random
import ../pacer { Campaign, Decision, Pacer }

// A day has a real one's 96 leads, and a review is due about every 10 ms.
const lead = 1800
const day = 96 * lead

// The curve's pace is 10 a millisecond, and the rate is no limit.
const usual = Campaign {
  budget: 10 * day,
  max_bid: 100,
  max_per_window: 1_000_000,
  window_ms: 1200,
  starts_at_ms: 0,
  ends_at_ms: day,
  traffic: [1],
  lead_ms: lead,
  starting_threshold: 1,
}

// A bid wins at once, at its amount.
fn run_auction(edit pacer: Pacer, auction: Int, value: Int, now: Int) -> Decision {
  decision = pacer.offer(u64(auction), value, now)
  if decision is :bid(bid) {
    expect pacer.record_win(u64(auction), bid.amount) == :accepted
  }

  decision
}

fn percent_spent(pacer: Pacer) -> Int { pacer.totals().spent * 100 / pacer.current_budget() }

type Weight = Int where 0 <= it <= 3
type Count = Int where 1 <= it <= 8
type Percent = Int where 0 <= it <= 100

test "slots without traffic at the end of the day change no answer, and the budget gets used" (
  earlier: [Weight; 7],
  closed: Count,
  lead_quarters: Count,
  outage: Percent,
  top_up: Percent,
  seed: u16,
) {
  set_time_limit(120s)

  // A slot is as long as the usual lead.
  closes_at = 8 * lead
  open = Campaign {
    ..usual,
    budget: 20 * closes_at,
    ends_at_ms: closes_at,
    traffic: earlier.map(weight => Int(weight)) + [1],
    lead_ms: lead_quarters * lead / 4,
  }

  var whole_day = Pacer.new(open), rng = random.new(seed)
  var office = Pacer.new(Campaign {
    ..open,
    ends_at_ms: closes_at + closed * lead,
    traffic: open.traffic + List.filled(closed, 0),
  })

  // The outage ends, and the top-up comes, as the last open slot begins.
  last_slot = closes_at - lead
  for now in 0..closes_at {
    if last_slot - last_slot * outage / 100 <= now < last_slot { continue }
    if now == last_slot {
      budget = open.budget * (100 + top_up) / 100
      expect whole_day.set_budget(budget) and office.set_budget(budget)
    }

    for auction in now * 10..now * 10 + 10 {
      value = 1 + rng.below(100)
      expect run_auction(edit office, auction, value, now)
        == run_auction(edit whole_day, auction, value, now)
    }
  }

  // One step too many at the very end can't be made up, and here a review can hold over 1%.
  per_review = office.current_budget() / open.traffic.sum() * open.lead_ms / lead / 180
  expect percent_spent(office) >= 99 or office.totals().available <= 2 * per_review
}

type Value = Int where 100 <= it <= 1_000_000
type Window = Int where 1 <= it <= 10
type Burst = Int where 0 <= it <= 30
type Headroom = Int where 20 <= it <= 200

// Offers have one of two values, which may be the same, and every bid is at the cap. They come at
// four times the curve's pace, besides a burst in every fourth window. The rate is `headroom`
// percent above that pace.
test "the budget gets used under a short window, however many opportunities are worth the same" (
  values: (Value, Value),
  first_percent: Percent,
  burst: Burst,
  window: Window,
  headroom: Headroom,
  seed: u16,
) {
  set_time_limit(120s)

  var rng = random.new(seed), auction = 0
  var pacer = Pacer.new(Campaign {
    ..usual,
    max_bid: 10,
    max_per_window: 10 * (window * (100 + headroom)).ceil_div(100),
    window_ms: window,
  })

  for now in 0..day {
    for i in 0..4 + if now % (4 * window) == 0 { burst } else { 0 } {
      auction += 1
      value = if i >= 4 or rng.below(100) < first_percent { values.0 } else { values.1 }
      _ = run_auction(edit pacer, auction, value, now)
    }
  }

  expect percent_spent(pacer) >= 99
}

// In a real day, these are 30 seconds to 5 minutes, and up to 20 minutes.
type Spell = Int where 60 <= it <= 600
type Silence = Int where 0 <= it <= 2400

// The spells have all of the day's offers, which could spend the budget five times over.
test "each spell of traffic brings spending back near the curve, with the better opportunities" (
  spell: Spell,
  silence: Silence,
  has_shares: Bool,
  seed: u16,
) {
  share = if has_shares { 7000 } else { 0 }
  var pacer = Pacer.new(Campaign { ..usual, least_share: share, starting_share: share })
  var rng = random.new(seed), too_low = 0
  cycle = spell + silence
  for start in 0..day by cycle {
    for i in 0..cycle {
      decision = run_auction(edit pacer, start + i, 1 + rng.below(100), start + i * spell / cycle)
      if decision is :pass(:low_value) { too_low += 1 }
    }

    end = start + spell
    if end <= day { expect pacer.totals().spent >= 10 * (end - lead * 3 / 2) }
  }

  expect percent_spent(pacer) >= 97 and too_low * 2 >= day
}
