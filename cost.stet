// Estimates what bids will cost, from what the recent ones did.

must not panic

import ./ledger { Money }

// The estimate follows about the last thousand answers.
const answer_decay = 0.999

// Decaying totals of what answered bids offered, and what they cost.
pub type CostEstimate { offered: F64, paid: F64 }

pub fn CostEstimate.new() -> CostEstimate { CostEstimate { offered: 0.0, paid: 0.0 } }

// Returns the likely cost of each unit that's bid, which is all of it until there's an answer.
pub fn CostEstimate.per_unit(self) -> F64 {
  if @offered > 0.0 { @paid / @offered } else { 1.0 }
}

// A loss has a price of 0.
pub fn CostEstimate.note_answer(edit self, amount: Money, price: Money) {
  @offered = @offered * answer_decay + F64(amount)
  @paid = @paid * answer_decay + F64(price)
}

// Corrects the price of an answer that was noted as a loss. A backlog of these can outweigh the
// answers that are still remembered, but no bid costs more than it offered.
pub fn CostEstimate.note_late_win(edit self, price: Money) {
  @paid = min(@paid + F64(price), @offered)
}
