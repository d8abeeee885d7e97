// Steers the value that's worth bidding on, so that the money goes to the best opportunities and
// not just the first. This works from estimates, and no limit on money depends on it.

must not panic

import ./curve { Curve }
import ./ledger { Ledger, Milliseconds, Money }

// A lead of 15 minutes gives a review every 5 seconds.
const reviews_per_lead = 180

// A review moves the threshold by about this fraction of itself.
const step_divisor = 16

// The cost estimate follows about the last thousand answers.
const answer_decay = 0.999

// What became of an opportunity that had some value. The money is its bid, placed or not.
pub type Outcome =
  | too_low(Money)
  | below_floor
  | limited  // The budget or the curve turned it away.
  | at_max_rate(Money)
  | placed(Money)

type Move = raise | hold | lower

// A part of a period that's one window long, or shorter if the review comes first.
data Stretch { started_at: Milliseconds, too_low: F64 = 0.0, was_full: Bool = false }

// What has happened since the last review that had more to go on than passes for a floor.
data Period {
  started_at: Milliseconds,
  had_only_below_floor: Bool = true,
  placed: F64 = 0.0,
  had_too_low: Bool = false,
  had_limited: Bool = false,
  stretch: Stretch,
  // A window's money for each stretch that was full, and what was too low in those that weren't.
  crowded: F64 = 0.0,
  spare: F64 = 0.0,
}

fn Period.new(now: Milliseconds) -> Period {
  Period { started_at: now, stretch: Stretch { started_at: now } }
}

// A burst can fill one window while the others stand empty. Being choosier gives up what those
// could buy, and only spends the full one's money better, which is taken to be worth half of it.
fn Period.was_held_back(self) -> Bool { @had_limited or @crowded / 2.0 > @spare }

pub type Threshold {
  pub readonly value: Money,
  pub readonly reviewed_at: Milliseconds,
  period: Period,
  // Decaying totals of what answered bids offered, and what they cost.
  offered: F64 = 0.0,
  paid: F64 = 0.0,
} where value > 0

pub fn Threshold.new(value: Money, now: Milliseconds) -> Threshold {
  require value > 0

  Threshold { value, reviewed_at: now, period: Period(now) }
}

pub fn Threshold.note_opportunity(edit self, outcome: Outcome, ledger: Ledger) {
  if ledger.clock - @period.stretch.started_at >= ledger.window {
    if not @period.stretch.was_full { @period.spare += @period.stretch.too_low }
    @period.stretch = Stretch { started_at: ledger.clock }
  }

  if outcome is not :below_floor { @period.had_only_below_floor = false }
  match outcome {
    :too_low(amount) => {
      @period.had_too_low = true
      @period.stretch.too_low += F64(amount)
    }
    :below_floor => {}
    :limited => @period.had_limited = true
    // A bid that's more than all of the window's bids together wasn't crowded out by them.
    :at_max_rate(amount) if amount > ledger.max_per_window - ledger.rate_room() => {}
    :at_max_rate(_) => {
      if not @period.stretch.was_full { @period.crowded += F64(ledger.max_per_window) }
      @period.stretch.was_full = true
    }
    :placed(amount) => @period.placed += F64(amount)
  }
}

// A loss has a price of 0.
pub fn Threshold.note_answer(edit self, amount: Money, price: Money) {
  @offered = @offered * answer_decay + F64(amount)
  @paid = @paid * answer_decay + F64(price)
}

// Corrects the price of an answer that was noted as a loss. A backlog of these can outweigh the
// answers that are still remembered, but no bid costs more than it offered.
pub fn Threshold.note_late_win(edit self, price: Money) {
  @paid = min(@paid + F64(price), @offered)
}

// Compares spending with the curve and moves the threshold a step, if a review is due.
pub fn Threshold.review(edit self, ledger: Ledger, curve: Curve, lead: Milliseconds) {
  spec before = old self
  spec is_due = (ledger.clock - before.reviewed_at) * 180 > lead

  // It moves at most 180 times in a lead, and each time by at most a sixteenth and a unit.
  claim if is_due { @reviewed_at == ledger.clock } else { identical(self, before) }
  claim ((@value - before.value).abs() - 1) * 16 <= before.value

  // It only moves for an opportunity that the move would have changed.
  claim if @value > before.value { before.period.was_held_back() or before.period.placed > 0.0 }
  claim if @value < before.value {
    before.period.had_too_low and not before.period.was_held_back()
  }

  claim if is_due and before.period.was_held_back() {
    @value > before.value or @value == Int.max_value()
  }

  if ledger.clock - @reviewed_at <= lead / reviews_per_lead { return }

  step = @value / step_divisor + 1
  @value = match @next_move(ledger, curve, lead) {
    :raise => @value + min(step, Int.max_value() - @value)
    :hold => @value
    :lower => max(@value - step, 1)
  }

  // If passes for a floor began a new period, the next bid would be measured against the pace of
  // less time, and could raise the threshold where it otherwise wouldn't.
  if not @period.had_only_below_floor { @period = Period(ledger.clock) }
  @reviewed_at = ledger.clock
}

// A move needs an opportunity that it would have changed, so a quiet spell leaves the threshold
// alone.
fn Threshold.next_move(self, ledger: Ledger, curve: Curve, lead: Milliseconds) -> Move {
  // If the limits are turning opportunities away, it's better to choose which ones.
  if @period.was_held_back() { return :raise }

  // Unanswered bids count for what they're likely to cost. Counting them in full would leave the
  // budget unspent, and leaving them out would overshoot whenever notices are late.
  cost_per_unit = if @offered > 0.0 { @paid / @offered } else { 1.0 }
  due = curve.due_by(ledger.clock)
  shortfall = F64(due - ledger.billed) - F64(ledger.reserved) * cost_per_unit

  // The right pace is the curve's, plus enough to close the gap within the lead or the day.
  elapsed = ledger.clock - @period.started_at
  time_to_close = max(min(lead, curve.ends_at - ledger.clock), elapsed)
  wanted =
    F64(due - curve.due_by(@period.started_at)) + shortfall * F64(elapsed) / F64(time_to_close)

  if @period.placed > 0.0 and @period.placed * cost_per_unit > wanted { return :raise }
  if @period.had_too_low and shortfall > 0.0 { :lower } else { :hold }
}
