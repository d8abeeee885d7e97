// The campaigns and answers that the tests of a pacer's calls share.

import ../../ledger { Milliseconds, Money }
import ../../pacer { Bid, Campaign, Decision }

// A threshold, and where one review can take it. A step is a sixteenth and a unit, so 3 here.
pub const held = 32
pub const lowered = 29
pub const raised = 35

// One unit is due each millisecond.
pub const flat = Campaign {
  budget: 1000,
  max_bid: 50,
  max_per_window: 200,
  window_ms: 10,
  starts_at_ms: 1000,
  ends_at_ms: 2000,
  traffic: [1],
  lead_ms: 100,
  starting_threshold: 1,
}

pub const choosy = Campaign { ..flat, starting_threshold: held }

// The whole budget may be committed at once, so only the cap and the rate hold bids back.
pub const roomy = Campaign {
  budget: 1000,
  max_bid: 600,
  max_per_window: 1000,
  window_ms: 100,
  starts_at_ms: 0,
  ends_at_ms: 1_000_000,
  traffic: [1],
  lead_ms: 1_000_000,
  starting_threshold: 1,
}

pub fn with_shares(least_share: Int, starting_share: Int) -> Campaign {
  Campaign { ..roomy, least_share, starting_share }
}

pub const halved = with_shares(5000, 5000)

pub fn bid(amount: Money, placed_at_ms: Milliseconds) -> Decision {
  :bid(Bid { amount, placed_at_ms })
}
