// Judges a period's bids against the pace that would get spending back on the curve.

must not panic

import ./cost { CostEstimate }
import ./curve { Curve }
import ./ledger { Ledger, Milliseconds }
import ./period { Period }

pub type Verdict = too_fast | behind | neither

// `cost` is what the period's bids are likely to cost, and `wanted` is what they should have.
pub data Pace { verdict: Verdict, cost: F64, wanted: F64 }

pub fn Pace.of(
  period: Period,
  costs: CostEstimate,
  ledger: Ledger,
  curve: Curve,
  lead: Milliseconds,
) -> Pace {
  // Unanswered bids count for what they're likely to cost. Counting them in full would leave the
  // budget unspent, and leaving them out would overshoot whenever notices are late.
  cost_per_unit = costs.per_unit()
  due = curve.due_by(ledger.clock)
  shortfall = F64(due - ledger.billed) - F64(ledger.reserved) * cost_per_unit

  // The right pace is the curve's, plus enough to close the gap within the lead, or within the
  // traffic that's still expected. That can run out long before the day does.
  came_due = due - curve.due_by(period.started_at)
  part_to_close =
    max(fraction(ledger.clock - period.started_at, lead), fraction(came_due, curve.budget() - due))
  wanted = F64(came_due) + shortfall * part_to_close

  // That pace counts on offers coming all the time, and a spell of them has to pay for a silence
  // too. So no pace is too fast while the gap is more than the coming lead's own money. Open bids
  // count in full here, since in a quiet hour the estimate's error alone can be that large.
  is_far_behind = due - ledger.billed - ledger.reserved > curve.due_after(ledger.clock, lead) - due

  cost = period.placed * cost_per_unit
  is_too_fast = period.placed > 0.0 and cost > wanted and not is_far_behind
  verdict: Verdict = if is_too_fast {
    :too_fast
  } else if shortfall > 0.0 {
    :behind
  } else {
    :neither
  }

  Pace { verdict, cost, wanted }
}

// Returns at most 1, which is also the answer if nothing is left of the whole.
fn fraction(part: Int, whole: Int) -> F64 {
  if part >= whole { 1.0 } else { F64(part) / F64(whole) }
}
