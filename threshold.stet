// The least value that's worth a bid.

must not panic

import ./ledger { Money }

// A step moves the threshold by about one part in this many of itself.
const step_divisor = 16

pub type Threshold { pub readonly value: Money } where value > 0

pub fn Threshold.new(value: Money) -> Threshold {
  require value > 0

  Threshold { value }
}

pub fn Threshold.would_pass_if_raised(self, value: Money) -> Bool { value - @value < @step() }

pub fn Threshold.raise(edit self) { @value += min(@step(), Int.max_value() - @value) }

pub fn Threshold.lower(edit self) { @value = max(@value - @step(), 1) }

fn Threshold.step(self) -> Money { @value / step_divisor + 1 }
