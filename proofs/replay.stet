// Proves that replaying a journal restores the books. A new pacer mirrors one with the same budget
// and day, whatever its other settings, and goes on mirroring it if it's given each bid, each
// accepted notice and each budget that was taken.

part of pacer

// The live pacer's clock can be ahead, since a pass moves it and isn't in the journal.
pub spec fn mirrors(restored: Pacer, live: Pacer) -> Bool {
  identical(restored.ledger.bids, live.ledger.bids)
    and restored.ledger.clock <= live.ledger.clock
    and restored.ledger.budget == live.ledger.budget
    and restored.curve.starts_at == live.curve.starts_at
    and restored.curve.ends_at == live.curve.ends_at
}

pub fn start_both(changed: Campaign, campaign: Campaign) -> (Pacer, Pacer) {
  proved require changed.budget == campaign.budget
  proved require changed.starts_at_ms == campaign.starts_at_ms
  proved require changed.ends_at_ms == campaign.ends_at_ms

  claim if succeeds { mirrors(result.0, result.1) }

  proof maps_go_by_entries()
  (Pacer.new(changed), Pacer.new(campaign))
}

pub proof fn totals_agree(restored: Pacer, live: Pacer) {
  require mirrors(restored, live)

  claim restored.totals() == live.totals()
  claim restored.current_budget() == live.current_budget()
}

// Each of these makes a call on `live`, and replays what the journal would be given. It returns
// false if the replay refuses that.
pub fn replay_offer(
  edit restored: Pacer,
  edit live: Pacer,
  auction: AuctionId,
  value: Int,
  now_ms: Int,
  floor: Int,
) -> Bool {
  proved require mirrors(restored, live)

  claim result and mirrors(restored, live)

  :bid(bid) = live.offer_with_floor(auction, value, now_ms, floor) else return true
  restored.restore_bid(auction, bid.amount, bid.placed_at_ms)
}

// The live pacer may itself have begun from a journal.
pub fn replay_restore(
  edit restored: Pacer,
  edit live: Pacer,
  auction: AuctionId,
  amount: Int,
  placed_at_ms: Int,
) -> Bool {
  proved require mirrors(restored, live)

  claim result and mirrors(restored, live)

  not live.restore_bid(auction, amount, placed_at_ms)
    or restored.restore_bid(auction, amount, placed_at_ms)
}

pub fn replay_win(edit restored: Pacer, edit live: Pacer, auction: AuctionId, price: Int) -> Bool {
  proved require mirrors(restored, live)

  claim result and mirrors(restored, live)

  live.record_win(auction, price) is not :accepted
    or restored.record_win(auction, price) is :accepted
}

pub fn replay_loss(edit restored: Pacer, edit live: Pacer, auction: AuctionId) -> Bool {
  proved require mirrors(restored, live)

  claim result and mirrors(restored, live)

  live.record_loss(auction) is not :accepted or restored.record_loss(auction) is :accepted
}

pub fn replay_budget(edit restored: Pacer, edit live: Pacer, budget: Int) -> Bool {
  proved require mirrors(restored, live)

  claim result and mirrors(restored, live)

  not live.set_budget(budget) or restored.set_budget(budget)
}
