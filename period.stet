// Keeps the books of what became of the offers between two reviews.

must not panic

import ./ledger { Ledger, Milliseconds, Money }

// The part of its bids that a period may give up, in order to fill its windows with better ones.
const max_forgone = 1.0 / 16.0

// What a period has to say about the threshold. The first of these that applies is given.
pub type Finding =
  | empty      // Nothing was noted.
  | held_back  // The limits turned away opportunities that a higher one would have had room for.
  | choosy     // An opportunity was below it.
  | content

// A part of a period that's one window long, or shorter if the review comes first.
data Stretch {
  started_at: Milliseconds,
  too_low: F64 = 0.0,
  // The bids that were placed, but that a threshold one step higher would have passed.
  marginal: F64 = 0.0,
  // The bids that the rate turned away, and that the higher threshold would still have wanted.
  crowded_out: F64 = 0.0,
}

fn Stretch.was_full(self) -> Bool { @crowded_out > 0.0 }

// Returns how much less the higher threshold would have bid.
fn Stretch.forgone(self) -> F64 { max(@marginal - @crowded_out, 0.0) }

pub type Period {
  pub readonly started_at: Milliseconds,
  pub readonly is_empty: Bool = true,
  pub readonly placed: F64 = 0.0,
  pub readonly had_too_low: Bool = false,
  had_limited: Bool = false,
  stretch: Stretch,
  // A window's money for each stretch that was full, and what was too low in those that weren't.
  crowded: F64 = 0.0,
  spare: F64 = 0.0,
  // The total for the stretches before the current one.
  forgone: F64 = 0.0,
}
  claim if @is_empty { not (@placed > 0.0 or @had_too_low or @was_held_back()) }

pub fn Period.new(now: Milliseconds) -> Period {
  Period { started_at: now, stretch: Stretch { started_at: now } }
}

pub fn Period.note_too_low(edit self, amount: Money, ledger: Ledger) {
  @note_offer(ledger)
  @had_too_low = true
  @stretch.too_low += F64(amount)
}

pub fn Period.note_limited(edit self, ledger: Ledger) {
  @note_offer(ledger)
  @had_limited = true
}

pub fn Period.note_at_max_rate(edit self, amount: Money, is_marginal: Bool, ledger: Ledger) {
  @note_offer(ledger)

  // A bid that's more than all of the window's bids together wasn't crowded out by them. Nor would
  // a higher threshold make room for one that it passes too.
  if amount > ledger.max_per_window - ledger.rate_room() or is_marginal { return }

  if not @stretch.was_full() { @crowded += F64(ledger.max_per_window) }
  @stretch.crowded_out += F64(amount)
}

pub fn Period.note_placed(edit self, amount: Money, is_marginal: Bool, ledger: Ledger) {
  @note_offer(ledger)
  @placed += F64(amount)
  if is_marginal { @stretch.marginal += F64(amount) }
}

// The offer begins a new stretch if the current one has lasted a window.
fn Period.note_offer(edit self, ledger: Ledger) {
  @is_empty = false
  if ledger.clock - @stretch.started_at < ledger.window { return }

  if not @stretch.was_full() { @spare += @stretch.too_low }
  @forgone += @stretch.forgone()
  @stretch = Stretch { started_at: ledger.clock }
}

pub fn Period.finding(self) -> Finding {
  if @is_empty { return :empty }
  if @was_held_back() { return :held_back }
  if @had_too_low { :choosy } else { :content }
}

pub fn Period.was_held_back(self) -> Bool {
  @had_limited or (@was_crowded() and @had_enough_better())
}

// A burst can fill one window while the others stand empty. Being choosier gives up what those
// could buy, and only spends the full one's money better, which is taken to be worth half of it.
fn Period.was_crowded(self) -> Bool { @crowded / 2.0 > @spare }

// Where many opportunities are worth the same, one step passes them all. Unless better ones take
// nearly all of their place, that leaves windows idle, and their money can't be made up later.
fn Period.had_enough_better(self) -> Bool { @forgone + @stretch.forgone() <= @placed * max_forgone }
