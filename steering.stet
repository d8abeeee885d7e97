// Steers the value that's worth bidding on, so that the money goes to the best opportunities and
// not just the first, and the share of it that's bid. This works from estimates, and no limit on
// money depends on it.

must not panic

import ./cost { CostEstimate }
import ./curve { Curve }
import ./ledger { Ledger, Milliseconds, Money }
import ./pace { Pace, Verdict }
import ./period { Finding, Period }
import ./share { Share, Step }
import ./threshold { Threshold }

// A lead of 15 minutes gives a review every 5 seconds.
const reviews_per_lead = 180

// What became of an opportunity that had some value. The money is its bid, placed or not.
pub type Outcome =
  | too_low(Money)
  | below_floor
  | limited  // The budget or the curve turned it away.
  | at_max_rate(Money)
  | placed(Money)

type Move = raise | hold | lower

pub type Steering {
  pub readonly threshold: Threshold,
  pub readonly share: Share,
  pub readonly reviewed_at: Milliseconds,
  // What has happened since the last review that had something to go on.
  period: Period,
}

pub fn Steering.new(threshold: Threshold, share: Share, now: Milliseconds) -> Steering {
  Steering { threshold, share, reviewed_at: now, period: Period(now) }
}

pub fn Steering.note_opportunity(
  edit self,
  value: Money,
  outcome: Outcome,
  ledger: Ledger,
  lead: Milliseconds,
) {
  match outcome {
    :too_low(amount) => @period.note_too_low(amount, ledger)
    :below_floor => {}  // No threshold would have got it a bid.
    :limited => @period.note_limited(ledger)
    :at_max_rate(amount) =>
      @period.note_at_max_rate(amount, @is_marginal(value, ledger.window, lead), ledger)
    :placed(amount) => @period.note_placed(amount, @is_marginal(value, ledger.window, lead), ledger)
  }
}

// Whether a step up would pass this value, and so waste its part of the rate. A long window has
// nothing to waste, since it keeps its room until the threshold is down again.
fn Steering.is_marginal(self, value: Money, window: Milliseconds, lead: Milliseconds) -> Bool {
  window <= lead / 10 and @threshold.would_pass_if_raised(value)
}

// A step is at most a sixteenth and a unit.
pub spec fn is_within_a_step(before: Int, after: Int) -> Bool {
  ((after - before).abs() - 1) * 16 <= before
}

// Compares spending with the curve and moves the threshold and the share a step, if a review is
// due. `latest` is the offer that asks. It's inline because every offer does, and it seldom is.
pub inline fn Steering.review(
  edit self,
  latest: Outcome,
  costs: CostEstimate,
  ledger: Ledger,
  curve: Curve,
  lead: Milliseconds,
) {
  spec before = old self
  spec verdict = Pace.of(before.period, costs, ledger, curve, lead).verdict
  spec is_due = (ledger.clock - before.reviewed_at) * 180 > lead
    and (latest is not :below_floor
      or (old @share.value < 10_000 and (verdict is :behind or before.period.is_empty)))

  // The threshold and the share move at most 180 times in a lead, and a step at a time.
  claim if is_due { @reviewed_at == ledger.clock } else { identical(self, before) }
  claim is_within_a_step(old @threshold.value, @threshold.value)
  claim is_within_a_step(old @share.value, @share.value)

  // The threshold only moves for an opportunity that the move would have changed.
  claim if @threshold.value > old @threshold.value {
    before.period.was_held_back()
      or (before.period.placed > 0.0 and old @share.value == @share.least)
  }

  claim if @threshold.value < old @threshold.value {
    before.period.had_too_low and not before.period.was_held_back()
  }

  claim if is_due and before.period.was_held_back() and latest is not :below_floor {
    @threshold.value > old @threshold.value or @threshold.value == Int.max_value()
  }

  // The share falls exactly when bids outran the pace, if it can.
  claim (@share.value < old @share.value)
    == (is_due and verdict is :too_fast and old @share.value > @share.least)

  // It only rises when spending is behind. Then it does if it can, unless it's at its least and
  // the threshold falls instead.
  claim if @share.value > old @share.value { verdict is :behind }
  claim if is_due and verdict is :behind {
    @share.value > old @share.value
      or @share.value == 10_000
      or (@share.value == @share.least
        and before.period.had_too_low
        and (@threshold.value < old @threshold.value or @threshold.value == 1))
  }

  // Only a limit holds back a campaign that's further behind than its coming lead is worth.
  spec due = curve.due_by(ledger.clock)
  claim if due - ledger.billed - ledger.reserved
      > curve.due_by(min(ledger.clock + lead, curve.ends_at)) - due {
    @share.value >= old @share.value
      and (@threshold.value <= old @threshold.value or before.period.was_held_back())
  }

  if not @wants_review(latest, ledger.clock, lead) { return }

  pace = Pace.of(@period, costs, ledger, curve, lead)
  (threshold_move, share_move) =
    next_moves(latest, pace.verdict, @period.finding(), @share.is_least()) else return

  match threshold_move {
    :raise => @threshold.raise()
    :hold => {}
    :lower => @threshold.lower()
  }

  match share_move {
    :raise => @share.raise(share_step(pace))
    :hold => {}
    :lower => @share.lower(share_step(pace))
  }

  // If passes for a floor began a new period, the next bid would be measured against the pace of
  // less time, and could raise the threshold where it otherwise wouldn't.
  if not @period.is_empty { @period = Period(ledger.clock) }
  @reviewed_at = ledger.clock
}

// A pass for a floor only asks for a review so that the share can rise to meet the floors.
fn Steering.wants_review(self, latest: Outcome, now: Milliseconds, lead: Milliseconds) -> Bool {
  now - @reviewed_at > lead / reviews_per_lead
    and not (latest is :below_floor and @share.is_whole())
}

// Returns the threshold's move and the share's, or none to leave the review to the next offer.
table next_moves(
  latest: Outcome,
  verdict: Verdict,
  finding: Finding,
  share_is_least: Bool,
) -> (Move, Move)? {
  // A pass for a floor never raises the threshold. Unless spending is behind, any earlier offers
  // wait for their verdict, as they would have without it.
  :below_floor | :behind   | :held_back | _     => (:hold, :raise)
  :below_floor | :neither  | :empty     | _     => (:hold, :hold)
  :below_floor | :neither  | _          | _     => none
  :below_floor | :too_fast | _          | _     => none
  // If the limits are turning opportunities away, it's better to choose which ones. The share then
  // has to make up for being behind, since low bids that lose can fill a limit and spend nothing.
  _            | :too_fast | :held_back | _     => (:raise, :lower)
  _            | :behind   | :held_back | _     => (:raise, :raise)
  _            | :neither  | :held_back | _     => (:raise, :hold)
  // Money is saved by bidding less before it's saved by entering fewer auctions, so a share that's
  // at its least waits for the threshold to come down.
  _            | :too_fast | _          | false => (:hold, :lower)
  _            | :too_fast | _          | true  => (:raise, :hold)
  _            | :behind   | :choosy    | true  => (:lower, :hold)
  _            | :behind   | :choosy    | false => (:lower, :raise)
  _            | :behind   | _          | _     => (:hold, :raise)
  _            | :neither  | _          | _     => (:hold, :hold)
}

// The share is quicker to rise than to fall, since the limits stop it from spending too much, and
// nothing else stops it from spending too little.
fn share_step(pace: Pace) -> Step {
  if pace.wanted * 0.8 <= pace.cost <= pace.wanted * 2.0 { :small } else { :large }
}
