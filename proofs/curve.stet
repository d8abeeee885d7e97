// The arithmetic behind the claims in curve.stet.

part of curve

// Two marks are each rounded down, and so is the point that's `part / day` of the way between them.
proof fn rounds_down_twice(
  budget: Int,
  total: Int,
  before: Int,
  weight: Int,
  low: Int,
  high: Int,
  part: Int,
  day: Int,
) {
  require budget >= 0, total > 0, before >= 0, weight >= 0, 0 <= part < day
  require low == budget * before / total, high == budget * (before + weight) / total

  spec due = low + (high - low) * part / day
  spec exact = budget * (before * day + weight * part)

  claim due * (total * day) <= exact < (due + 2) * (total * day)

  line = low * (day - part) + high * part

  // The point on the line and both marks were rounded down, each by less than a unit.
  prove due * day <= line < (due + 1) * day
  prove low * total <= budget * before < (low + 1) * total

  // The later mark includes the slot's own traffic.
  prove high * total <= budget * (before + weight) < (high + 1) * total

  // The later mark's bound still holds when it's weighted by how far into the slot the time is.
  prove high * total * part <= budget * (before + weight) * part <= (high + 1) * total * part

  // Rounding the marks loses less than a unit, as rounding the point on the line did above.
  prove line * total <= exact < (line + day) * total
}
