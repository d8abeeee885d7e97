// Spreads a budget over a day in proportion to the traffic that's expected.

must not panic

part proofs/curve

import ./ledger { Milliseconds, Money }

pub type Curve {
  pub readonly starts_at: Milliseconds,
  pub readonly ends_at: Milliseconds,
  // The money that's due at the start of each slot, and last at the end of the day.
  pub readonly marks: List<Money>,
} where starts_at < ends_at and marks.size >= 2
  claim @marks[0] == 0
  claim every i in 0..@marks.size {
    every earlier in 0..i { @marks[earlier] <= @marks[i] }
  }

// `traffic` has a weight for each of the day's equal slots. Returns none if one is negative, or
// if their total is zero or overflows.
pub fn Curve.new(
  budget: Money,
  traffic: [Int],
  starts_at: Milliseconds,
  ends_at: Milliseconds,
) -> Curve? {
  require starts_at < ends_at

  claim (result is none)
    == (traffic.any(weight => weight < 0) or not 0 < traffic.sum() <= Int.max_value())
  claim if result is some(curve) {
    curve.starts_at == starts_at
      and curve.ends_at == ends_at
      and curve.marks.size == traffic.size + 1
      and curve.budget() == budget
      and every i, mark in curve.marks { mark == budget * traffic[..i].sum() / traffic.sum() }
  }

  if traffic.any(weight => weight < 0) { return none }
  total = try Int.of(traffic.sum(weight => i128(weight)))
  if total == 0 { return none }

  var marks: List<Money> = [0], so_far: i128 = 0
  for weight in traffic {
    so_far += weight
    marks.push(Int(so_far * budget / total))
  }

  Curve { starts_at, ends_at, marks }
}

pub fn Curve.budget(self) -> Money { @marks[@marks.size - 1] }

// Returns the money that should have been spent by `time`. It grows evenly within a slot.
pub fn Curve.due_by(self, time: Int) -> Money {
  claim result <= @budget()
  claim if time <= @starts_at { result == 0 }
  claim if time >= @ends_at { result == @budget() }

  // No slot's money is due before the slot starts, and all of it is due once the slot is over.
  claim every slot, mark in @marks {
    (result <= mark or (time - @starts_at) * (@marks.size - 1) > slot * (@ends_at - @starts_at))
      and (result >= mark
        or (time - @starts_at) * (@marks.size - 1) < slot * (@ends_at - @starts_at))
  }

  // Within a slot, what's due is on the straight line between its marks, rounded down.
  claim every slot in 0..@marks.size - 1 {
    length = @ends_at - @starts_at
    into_slot = (time - @starts_at) * (@marks.size - 1) - slot * length
    if 0 <= into_slot < length {
      result == @marks[slot] + (@marks[slot + 1] - @marks[slot]) * into_slot / length
    }
  }

  if time <= @starts_at { return 0 }
  if time >= @ends_at { return @budget() }

  // Slots needn't be a whole number of milliseconds, so this counts in units that make them `day`
  // long.
  day = @ends_at - @starts_at
  position = i128(time - @starts_at) * (@marks.size - 1)
  slot = Int(position / day)
  @marks[slot] + Int(position % day * (@marks[slot + 1] - @marks[slot]) / day)
}

// Returns what's due `wait` after `time`, even where their sum would overflow.
pub fn Curve.due_after(self, time: Milliseconds, wait: Milliseconds) -> Money {
  @due_by(time + min(wait, @ends_at - time))
}

// The traffic that's expected by `time`, where a whole slot counts for its weight times the length
// of the day. This comes from the settings alone, so that claims can judge a Curve by it.
pub spec fn traffic_by(traffic: [Int], starts_at: Int, ends_at: Int, time: Int) -> Int {
  day = ends_at - starts_at
  if time <= starts_at or traffic.is_empty() { return 0 }
  if time >= ends_at { return traffic.sum() * day }

  position = (time - starts_at) * traffic.size
  traffic[..position / day].sum() * day + traffic[position / day] * (position % day)
}

// **Curve.** At every millisecond, what's due is at most the traffic's exact part of the budget,
// and less than two units short of it.
pub proof fn follows_traffic(curve: Curve, budget: Money, traffic: [Int], time: Int) {
  require Curve.new(budget, traffic, curve.starts_at, curve.ends_at) == curve

  spec day = curve.ends_at - curve.starts_at
  spec whole = traffic.sum() * day
  spec so_far = traffic_by(traffic, curve.starts_at, curve.ends_at, time)

  claim curve.due_by(time) * whole <= budget * so_far
  claim budget * so_far < (curve.due_by(time) + 2) * whole

  if curve.starts_at < time < curve.ends_at {
    position = (time - curve.starts_at) * traffic.size
    slot = position / day
    low = curve.marks[slot]
    high = curve.marks[slot + 1]
    prove curve.due_by(time) == low + (high - low) * (position % day) / day
    rounds_down_twice(
      budget,
      traffic.sum(),
      traffic[..slot].sum(),
      traffic[slot],
      low,
      high,
      position % day,
      day,
    )
  }
}

// Money that was due stays due, so a bid that fitted the curve is never ahead of it later.
pub proof fn never_falls(curve: Curve, earlier: Int, later: Int) {
  require earlier <= later

  claim curve.due_by(earlier) <= curve.due_by(later)
}

// **The budget lasts.** If the day's last slot expects traffic, some money isn't due until the end.
pub proof fn lasts_the_day(curve: Curve, budget: Money, traffic: [Int], time: Int) {
  require Curve.new(budget, traffic, curve.starts_at, curve.ends_at) == curve
  require budget > 0, traffic.last() is some(weight) and weight > 0, time < curve.ends_at

  claim curve.due_by(time) < budget

  prove curve.marks[traffic.size - 1] < budget
}
