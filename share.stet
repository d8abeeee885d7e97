// The part of an opportunity's value that's bid.

must not panic

import ./ledger { Money }

// Shares are in ten-thousandths.
const whole = 10_000

// A step moves the share by about one part in `divisor` of itself. Spending changes several times
// as much as the share does, so near the right share, a large step overshoots and wins less value.
pub table Step | divisor: Int {
  large        | 16
  small        | 64
}

// **Share.** It's always between the least and the whole.
pub type Share { pub readonly least: Int, pub readonly value: Int }
  where 1 <= least <= value <= whole

// Returns none if the settings are out of range. Two zeros give a share that's always the whole.
pub fn Share.new(least: Int, starting: Int) -> Share? {
  if least == 0 and starting == 0 { return Share { least: whole, value: whole } }
  if 1 <= least <= starting <= whole { Share { least, value: starting } } else { none }
}

pub fn Share.part_of(self, money: Money) -> Money {
  claim result == money * @value / 10_000, result <= money

  // A campaign without shares needn't wait for the divisions.
  if @value == whole { return money }

  // The plain product could overflow.
  money / whole * @value + money % whole * @value / whole
}

pub fn Share.is_least(self) -> Bool { @value == @least }

pub fn Share.is_whole(self) -> Bool { @value == whole }

pub fn Share.raise(edit self, step: Step) { @value = min(@value + @size_of(step), whole) }

pub fn Share.lower(edit self, step: Step) { @value = max(@value - @size_of(step), @least) }

fn Share.size_of(self, step: Step) -> Int { @value / step.divisor + 1 }
