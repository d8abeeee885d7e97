// Tests that the steering leaves no money unspent that the traffic and the limits have room for.

import random
import ../pacer { Campaign, Decision, Pacer }

// A day has a real one's 96 leads, and a review is due about every 10 ms.
const lead = 1800
const day = 96 * lead

// The curve's pace is 10 a millisecond, and the rate is no limit.
const usual = Campaign {
  budget: 10 * day,
  max_bid: 100,
  max_per_window: 1_000_000,
  window_ms: 1200,
  starts_at_ms: 0,
  ends_at_ms: day,
  traffic: [1],
  lead_ms: lead,
  starting_threshold: 1,
}

// A bid wins at once, at its amount.
fn run_auction(edit pacer: Pacer, value: Int, now: Int) -> Decision {
  decision = pacer.offer(u64(now), value, now)
  if decision is :bid(bid) { expect pacer.record_win(u64(now), bid.amount) == :accepted }
  decision
}

fn percent_spent(pacer: Pacer) -> Int { pacer.totals().spent * 100 / pacer.current_budget() }

type Weight = Int where 0 <= it <= 3
type Slots = Int where 1 <= it <= 8
type Percent = Int where 0 <= it <= 100

test "slots without traffic at the end of the day change no answer, and the budget gets used" (
  earlier: [Weight; 7],
  closed: Slots,
  lead_slots: Slots,
  outage: Percent,
  top_up: Percent,
  seed: u16,
) {
  closes_at = 8 * lead
  open = Campaign {
    ..usual,
    budget: 2 * closes_at,
    ends_at_ms: closes_at,
    traffic: earlier.map(weight => Int(weight)) + [1],
    lead_ms: lead_slots * lead / 4,
  }

  var whole_day = Pacer.new(open), rng = random.new(seed)
  var office = Pacer.new(Campaign {
    ..open,
    ends_at_ms: closes_at + closed * lead,
    traffic: open.traffic + List.filled(closed, 0),
  })

  // The outage ends, and the top-up comes, as the last open slot begins.
  last_slot = closes_at - lead
  for now in 0..closes_at {
    if last_slot - last_slot * outage / 100 <= now < last_slot { continue }
    if now == last_slot {
      budget = open.budget * (100 + top_up) / 100
      expect whole_day.set_budget(budget) and office.set_budget(budget)
    }

    value = 1 + rng.below(100)
    expect run_auction(edit office, value, now) == run_auction(edit whole_day, value, now)
  }

  expect percent_spent(office) >= 99
}
