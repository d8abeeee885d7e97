// Decides which auctions a campaign enters, so that its budget lasts the day.
//
// The exports take plain numbers and check them, since a broken `where` would abort the C++ server.

must not panic

part proofs/no_floor, proofs/replay

import ./cost { CostEstimate }
import ./curve { Curve }
import ./ledger { AuctionId, Ledger, Milliseconds, Money, Receipt, committed_between }
import ./share { Share }
import ./steering { Outcome, Steering, is_within_a_step }
import ./threshold { Threshold }

// One campaign's settings for one day. Money is in whole units of the server's choosing.
pub data Campaign {
  // The budget that the day begins with, even after a restart.
  budget: Int,
  // The cap on any one new bid.
  max_bid: Int,
  // The maximum spending rate: no new bid takes the bids of any `window_ms` past `max_per_window`.
  max_per_window: Int,
  window_ms: Int,
  // The day includes its start and not its end.
  starts_at_ms: Int,
  ends_at_ms: Int,
  // The expected traffic in each of the day's equal slots, on any scale.
  traffic: List<Int>,
  // How far ahead of the curve money may be committed. It's also about how long the pacer takes to
  // get back on the curve, and how far behind it may be before it catches up as fast as it can.
  lead_ms: Int,
  // The least value that's worth a bid at first. Without a good guess, use 1.
  starting_threshold: Int,
  // Memory for this many bids is allocated at once. More are allowed, but an offer then pauses
  // whenever the table of bids has to grow.
  expected_bids: u32 = 0,
  // The least share of an opportunity's value that's bid, and the share at first, in
  // ten-thousandths. If both are 0, the share is always 10,000.
  least_share: Int = 0,
  starting_share: Int = 0,
}

pub type BadCampaign =
  | budget     // It's negative.
  | max_bid    // It isn't positive.
  | rate       // `max_per_window` or `window_ms` isn't positive.
  | day        // It starts before time 0, or doesn't end after it starts.
  | traffic    // A weight is negative, or their total is zero or overflows.
  | lead       // It isn't positive.
  | threshold  // It isn't positive.
  | share      // They aren't both 0, and 1 <= `least_share` <= `starting_share` <= 10,000 is false.

pub data Bid { amount: Money, placed_at_ms: Milliseconds }

// Why an opportunity got no bid. The first of these that applies is given.
pub type Pass =
  | outside_day
  | already_entered  // This auction has had a bid.
  | low_value        // It's below the threshold.
  | out_of_budget    // All of it is spent or reserved, as it is whenever there's an overrun.
  | ahead_of_curve
  | at_max_rate
  // The bid would be 0 or under the floor. This is tested right after `out_of_budget`, and is only
  // listed last so that the others keep their numbers in C.
  | below_floor

pub type Decision = bid(Bid) | pass(Pass)

// The first three add up to the budget. The accepted wins cost `spent` plus `overrun`.
pub data Totals {
  spent: Money,
  reserved: Money,
  available: Money,
  // Money billed that the budget can't cover, because a late win's had gone to other bids. Whatever
  // a notice frees or a top-up adds pays this off before any becomes available.
  overrun: Money,
}

// Paces one campaign for one day. Calls that edit it must not overlap with any other call on it.
pub type Pacer {
  ledger: Ledger,
  curve: Curve,
  // The curve's marks are rounded, so another budget's can't be worked out from them.
  traffic: List<Int>,
  steering: Steering,
  costs: CostEstimate,
  max_bid: Money,
  lead: Milliseconds,
}
  claim @curve.budget() == @ledger.budget, @max_bid > 0, @ledger.max_per_window > 0
  // The curve is the one that the day would have begun with under the current budget.
  claim Curve.new(@ledger.budget, @traffic, @curve.starts_at, @curve.ends_at) == @curve
  // No bid is dated after the day, where a restart would refuse it.
  claim @ledger.clock < @curve.ends_at
  // Only set_budget changes the budget and its curve. The other settings never change.
  claim every method except [set_budget] { identical(@curve, old @curve) }
  claim every method {
    identical(@traffic, old @traffic)
      and @curve.starts_at == old @curve.starts_at
      and @curve.ends_at == old @curve.ends_at
      and @max_bid == old @max_bid
      and @lead == old @lead
      and @steering.share.least == old @steering.share.least
      and @ledger.max_per_window == old @ledger.max_per_window
      and @ledger.window == old @ledger.window
  }

  // Time only comes from the server's offers and bids, and no bid moves to another window.
  claim every method except [offer, offer_with_floor, restore_bid] {
    @ledger.clock == old @ledger.clock
  }
  claim every method {
    every auction, bid in old @ledger.bids { @ledger.bids.get(auction)?.placed_at == bid.placed_at }
  }

  // Only a notice changes the estimate of what bids cost.
  claim every method except [record_win, record_loss] { identical(@costs, old @costs) }

  // Only an offer moves the threshold or the share.
  claim every method except [offer, offer_with_floor] {
    @steering.threshold == old @steering.threshold and @steering.share == old @steering.share
  }

  // They move a step at a time, and at most 180 times in the campaign's lead.
  claim every method {
    if @steering.reviewed_at == old @steering.reviewed_at {
      @steering.threshold == old @steering.threshold and @steering.share == old @steering.share
    } else {
      @steering.reviewed_at == @ledger.clock
        and (@ledger.clock - old @steering.reviewed_at) * 180 > @lead
        and is_within_a_step(old @steering.threshold.value, @steering.threshold.value)
        and is_within_a_step(old @steering.share.value, @steering.share.value)
    }
  }

  // **Curve.** No call commits money further ahead than the lead. A restored bid was placed
  // already, so it has to count even if the curve has been changed since. So does a late win, and
  // record_win claims this rule and the next two of any other win.
  claim every method except [restore_bid, record_win] {
    @ledger.billed + @ledger.reserved <= old @ledger.billed + old @ledger.reserved
      or @ledger.billed + @ledger.reserved
        <= @curve.due_by(min(@ledger.clock + @lead, @curve.ends_at))
  }

  // **Rate.** No call takes a window past the maximum, wherever it starts, or adds to one that's
  // past it already. A restored bid may have been placed under a higher rate.
  claim every method except [restore_bid, record_win] { keeps_rate(old @ledger, @ledger) }

  // **Budget.** No call causes an overrun or adds to one.
  claim every method except [record_win] { @ledger.overrun() <= (old @ledger).overrun() }

  // No bid is placed or restored while there's an overrun.
  claim every method {
    if old @ledger.billed + old @ledger.reserved > old @ledger.budget {
      @ledger.bids.size == (old @ledger.bids).size
    }
  }

  // **Charged once.** Only a win notice charges anything.
  claim every method except [record_win] { @ledger.billed == old @ledger.billed }

  // Only a notice frees a bid's money, however long the bid has been open.
  claim every method except [record_win, record_loss] { @ledger.reserved >= old @ledger.reserved }

  // No call can reopen an answered bid or change its price. A lost one can only be won.
  claim every method {
    every auction, bid in old @ledger.bids {
      now = @ledger.bids.get(auction)?.standing
      bid.standing is :open(_)
        or now == bid.standing
        or (bid.standing is :lost(amount) and now is some(:won(price)) and price <= amount)
    }
  }

spec fn keeps_rate(before: Ledger, after: Ledger) -> Bool {
  every start: Int {
    last = start + before.window - 1
    committed_between(after.bids.values(), start, last)
      <= max(before.max_per_window, committed_between(before.bids.values(), start, last))
  }
}

export fn Pacer.new(campaign: Campaign) -> Pacer fails BadCampaign {
  spec has_shares = campaign.least_share != 0 or campaign.starting_share != 0

  claim succeeds
    == (campaign.budget >= 0
      and campaign.max_bid > 0
      and campaign.max_per_window > 0
      and campaign.window_ms > 0
      and 0 <= campaign.starts_at_ms < campaign.ends_at_ms
      and campaign.lead_ms > 0
      and campaign.starting_threshold > 0
      and campaign.traffic.all(weight => weight >= 0)
      and 0 < campaign.traffic.sum() <= Int.max_value()
      and (not has_shares or 1 <= campaign.least_share <= campaign.starting_share <= 10_000))

  claim if succeeds {
    result.ledger.budget == campaign.budget
      and result.ledger.max_per_window == campaign.max_per_window
      and result.ledger.window == campaign.window_ms
      and result.ledger.bids.is_empty()
      and result.ledger.clock == 0
      and result.traffic == campaign.traffic
      and result.max_bid == campaign.max_bid
      and result.lead == campaign.lead_ms
      and result.current_threshold() == campaign.starting_threshold
      and result.steering.share.least == (if has_shares { campaign.least_share } else { 10_000 })
      and result.current_share() == (if has_shares { campaign.starting_share } else { 10_000 })
      and Curve.new(campaign.budget, campaign.traffic, campaign.starts_at_ms, campaign.ends_at_ms)
        == result.curve
  }

  if campaign.budget < 0 { fail :budget }
  if campaign.max_bid <= 0 { fail :max_bid }
  if campaign.max_per_window <= 0 or campaign.window_ms <= 0 { fail :rate }
  if not 0 <= campaign.starts_at_ms < campaign.ends_at_ms { fail :day }
  if campaign.lead_ms <= 0 { fail :lead }
  if campaign.starting_threshold <= 0 { fail :threshold }

  curve = Curve.new(campaign.budget, campaign.traffic, campaign.starts_at_ms, campaign.ends_at_ms)
    else fail :traffic
  share = Share.new(campaign.least_share, campaign.starting_share) else fail :share
  ledger =
    Ledger.new(campaign.budget, campaign.max_per_window, campaign.window_ms, campaign.expected_bids)
  threshold = Threshold.new(campaign.starting_threshold)
  Pacer {
    ledger,
    curve,
    traffic: campaign.traffic,
    steering: Steering.new(threshold, share, campaign.starts_at_ms),
    costs: CostEstimate.new(),
    max_bid: campaign.max_bid,
    lead: campaign.lead_ms,
  }
}

// Decides on an auction that's worth `value` to the campaign. A bid's amount stays reserved until
// its win or loss is recorded, so record a loss for a bid that couldn't be sent.
export fn Pacer.offer(edit self, auction: AuctionId, value: Int, now_ms: Int) -> Decision {
  @offer_with_floor(auction, value, now_ms, 0)
}

// Is like `offer`, but passes if the bid would be under `floor`. One of 0 or less is no floor.
export fn Pacer.offer_with_floor(
  edit self,
  auction: AuctionId,
  value: Int,
  now_ms: Int,
  floor: Int,
) -> Decision {
  spec before = old @ledger
  spec curve = old @curve
  spec time = max(now_ms, before.clock)
  spec portion = value * (old self).current_share() / 10_000
  spec capped = min(min(portion, old @max_bid), min(before.max_per_window, before.available()))
  spec committed = before.billed + before.reserved

  spec is_new_today = curve.starts_at <= now_ms < curve.ends_at and not before.bids.has(auction)
  spec is_considered = is_new_today and value >= (old self).current_threshold()
  spec meets_floor = capped > 0 and capped >= floor
  spec fits_curve = committed + capped <= curve.due_by(min(time + old @lead, curve.ends_at))
  spec fits_rate = committed_between(before.bids.values(), time - before.window + 1, time) + capped
    <= before.max_per_window

  // **Value.** A bid is within the value's share and the cap, meets the floor, and is reserved in
  // full.
  claim if result is :bid(bid) {
    0 < bid.amount <= portion <= value
      and floor <= bid.amount <= @max_bid
      and bid.amount == capped
      and @ledger.reserved == before.reserved + bid.amount
      and @ledger.bids.get(auction) is some(entry)
      and entry.standing == :open(bid.amount)
      and entry.placed_at == bid.placed_at_ms == time
  } else {
    identical(@ledger.bids, before.bids)
  }

  // **No idle budget.** There's a bid exactly when the value is enough and every limit allows it.
  claim (result is :bid(_)) == (is_considered and meets_floor and fits_curve and fits_rate)

  // **Floor.** Only the reasons before it keep a bid that's too small from being called that.
  claim (result is :pass(:below_floor))
    == (is_considered and committed < before.budget and not meets_floor)

  // An auction that the campaign can't enter never raises the threshold. At the whole share, where
  // no steering could meet its floor, it leaves no trace in the steering at all.
  claim if result is :pass(:below_floor) { @current_threshold() <= (old self).current_threshold() }
  claim if result is :pass(:below_floor) and (old self).current_share() == 10_000 {
    identical(@steering, old @steering)
  }

  // An overrun is the reason given to any opportunity that would otherwise be considered.
  claim if committed > before.budget {
    result is :pass(:outside_day | :already_entered)
      or result
        == :pass(if value < (old self).current_threshold() { :low_value } else { :out_of_budget })
  }

  // An offer that's outside the day or made again leaves no trace. Any other brings the clock on.
  claim if is_new_today { @ledger.clock == time } else { identical(self, old self) }

  claim @ledger.billed == before.billed
  claim every other: AuctionId {
    other == auction or @ledger.bids.get(other) == before.bids.get(other)
  }

  // A time outside the day mustn't reach the ledger, whose clock never goes back.
  if not @curve.starts_at <= now_ms < @curve.ends_at { return :pass(:outside_day) }
  if @ledger.bids.has(auction) { return :pass(:already_entered) }
  @ledger.advance(now_ms)
  if value <= 0 { return :pass(:low_value) }

  (decision, outcome) = @decide(value, floor)
  if decision is :bid(bid) { @ledger.reserve(auction, bid.amount) }
  @steering.note_opportunity(value, outcome, @ledger, @lead)
  @steering.review(outcome, @costs, @ledger, @curve, @lead)
  decision
}

// Returns the server's answer, and what the steering is told of it.
fn Pacer.decide(self, value: Money, floor: Int) -> (Decision, Outcome) {
  amount = @amount_for(value)
  if value < @steering.threshold.value { return (:pass(:low_value), :too_low(amount)) }
  if @ledger.available() == 0 { return (:pass(:out_of_budget), :limited) }
  if amount == 0 or amount < floor { return (:pass(:below_floor), :below_floor) }

  // A bid isn't cut to fit the curve or the window, since scraps of room only buy losing bids.
  if amount > @curve_room() { return (:pass(:ahead_of_curve), :limited) }
  if amount > @ledger.rate_room() { return (:pass(:at_max_rate), :at_max_rate(amount)) }
  (:bid(Bid { amount, placed_at_ms: @ledger.clock }), :placed(amount))
}

fn Pacer.amount_for(self, value: Money) -> Money {
  portion = @steering.share.part_of(value)
  min(min(portion, @max_bid), min(@ledger.max_per_window, @ledger.available()))
}

// Returns the largest bid that the curve allows. It's negative if spending is too far ahead.
fn Pacer.curve_room(self) -> Int {
  @curve.due_after(@ledger.clock, @lead) - @ledger.billed - @ledger.reserved
}

// Charges a won auction its price. Notices may come in any order, and after the day has ended. A
// late win, which follows a reported loss, is charged even if that causes an overrun.
export fn Pacer.record_win(edit self, auction: AuctionId, price: Int) -> Receipt {
  spec before = old @ledger
  spec standing = before.bids.get(auction)?.standing

  // **Charged once.** Only a bid that hasn't been won can be charged, and then it has been. Any
  // other notice leaves no trace, not even in the estimate of what bids cost.
  claim if before.can_charge(auction, price) {
    result is :accepted
      and @ledger.bids.get(auction)?.standing == :won(price)
      and @ledger.billed == before.billed + price
      and @ledger.reserved
        == before.reserved - if standing is some(:open(amount)) { amount } else { 0 }
  } else {
    result is not :accepted and identical(self, old self)
  }

  // Only a late win can go past the curve, the rate or the budget.
  claim if standing is not some(:lost(_)) {
    @ledger.billed + @ledger.reserved <= before.billed + before.reserved
      and keeps_rate(before, @ledger)
      and @ledger.overrun() <= before.overrun()
  }

  claim every other: AuctionId {
    other == auction or @ledger.bids.get(other) == before.bids.get(other)
  }

  claim never allocates

  earlier = @ledger.standing(auction)
  receipt = @ledger.record_win(auction, price)
  if receipt is :accepted {
    if earlier is some(:open(amount)) {
      @costs.note_answer(amount, price)
    } else {
      @costs.note_late_win(price)
    }
  }

  receipt
}

// Frees the money of a bid that lost. A win that comes later is still charged.
export fn Pacer.record_loss(edit self, auction: AuctionId) -> Receipt {
  spec before = old @ledger

  claim if before.bids.get(auction)?.standing is some(:open(amount)) {
    result is :accepted
      and @ledger.bids.get(auction)?.standing == :lost(amount)
      and @ledger.reserved == before.reserved - amount
      and @ledger.available() - @ledger.overrun() == before.available() - before.overrun() + amount
  } else {
    result is not :accepted and identical(self, old self)
  }

  claim every other: AuctionId {
    other == auction or @ledger.bids.get(other) == before.bids.get(other)
  }

  claim never allocates

  earlier = @ledger.standing(auction)
  receipt = @ledger.record_loss(auction)
  if earlier is some(:open(amount)) { @costs.note_answer(amount, 0) }
  receipt
}

// Sets the budget for the whole day, and the curve with it. Returns false, and changes nothing, if
// it's less than the totals' `spent` plus `reserved`, since that money can't be called back.
export fn Pacer.set_budget(edit self, budget: Int) -> Bool {
  spec before = old @ledger

  // Only a cut can be refused, and only if it wouldn't cover the bill and the open bids.
  claim result == (budget >= before.budget or budget >= before.billed + before.reserved)
  claim if result { @current_budget() == budget } else { identical(self, old self) }
  claim if budget == before.budget { identical(self, old self) }

  claim identical(@ledger.bids, before.bids)
  claim identical(@steering, old @steering)

  if budget < @ledger.spent() + @ledger.reserved { return false }

  @curve = Curve.new(budget, @traffic, @curve.starts_at, @curve.ends_at)
    else panic("this traffic made a curve before")
  @ledger.set_budget(budget)
  true
}

// Puts back a bid that an earlier run of the server placed. After a restart, give a new pacer the
// day's bids, notices and budgets in their first order, before any offer. Returns false, and
// changes nothing, if the bid is out of order, is already there, or doesn't fit the day or the
// budget. The cap, the rate and the curve only limit new bids, which have to allow for this one in
// full.
export fn Pacer.restore_bid(edit self, auction: AuctionId, amount: Int, placed_at_ms: Int) -> Bool {
  spec before = old @ledger

  claim result
    == (max(@curve.starts_at, before.clock) <= placed_at_ms < @curve.ends_at
      and not before.bids.has(auction)
      and 0 < amount <= before.available())

  claim if result {
    @ledger.bids.get(auction) is some(entry)
      and entry.standing == :open(amount)
      and entry.placed_at == placed_at_ms
      and @ledger.clock == placed_at_ms
      and identical(@steering, old @steering)
  } else {
    identical(self, old self)
  }

  claim every other: AuctionId {
    other == auction or @ledger.bids.get(other) == before.bids.get(other)
  }

  if not max(@curve.starts_at, @ledger.clock) <= placed_at_ms < @curve.ends_at { return false }
  if @ledger.bids.has(auction) or not 0 < amount <= @ledger.available() { return false }

  @ledger.advance(placed_at_ms)
  @ledger.reserve(auction, amount)
  true
}

export fn Pacer.totals(self) -> Totals {
  // **Budget.** Every unit is in exactly one of these, and none of them is negative.
  claim result.spent + result.reserved + result.available == @ledger.budget == @current_budget()
  claim result.reserved == @ledger.reserved

  // **Charged once.** The whole bill is shown, and none of it is overrun while money is available.
  claim result.spent + result.overrun == @ledger.billed
  claim result.overrun == 0 or result.available == 0

  Totals {
    spent: @ledger.spent(),
    reserved: @ledger.reserved,
    available: @ledger.available(),
    overrun: @ledger.overrun(),
  }
}

export fn Pacer.current_budget(self) -> Money { @ledger.budget }

// Returns the least value that the next opportunity needs in order to get a bid.
export fn Pacer.current_threshold(self) -> Money { @steering.threshold.value }

// Returns the share of its value that the next bid may be, in ten-thousandths.
export fn Pacer.current_share(self) -> Int { @steering.share.value }
