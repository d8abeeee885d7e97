// Proves that replaying a journal restores the books. A new pacer mirrors one with the same
// campaign, and goes on mirroring it if it's given each bid and each accepted notice.

part of pacer

// The live pacer's clock can be ahead, since a pass moves it and isn't in the journal.
pub spec fn mirrors(restored: Pacer, live: Pacer) -> Bool {
  identical(restored.ledger.bids, live.ledger.bids)
    and restored.ledger.clock <= live.ledger.clock
    and identical(restored.curve, live.curve)
    and restored.max_bid == live.max_bid
    and restored.ledger.max_per_window == live.ledger.max_per_window
    and restored.ledger.window == live.ledger.window
}

pub fn start_both(campaign: Campaign) -> (Pacer, Pacer) {
  claim if succeeds { mirrors(result.0, result.1) }

  (Pacer.new(campaign), Pacer.new(campaign))
}

pub proof fn totals_agree(restored: Pacer, live: Pacer) {
  require mirrors(restored, live)

  claim restored.totals() == live.totals()
}

// Each of these makes a call on `live`, and replays what the journal would be given. It returns
// false if the replay refuses that.
pub fn replay_offer(
  edit restored: Pacer,
  edit live: Pacer,
  auction: AuctionId,
  value: Int,
  now_ms: Int,
) -> Bool {
  proved require mirrors(restored, live)

  claim result and mirrors(restored, live)

  :bid(bid) = live.offer(auction, value, now_ms) else return true
  restored.restore_bid(auction, bid.amount, bid.placed_at_ms)
}

pub fn replay_win(edit restored: Pacer, edit live: Pacer, auction: AuctionId, price: Int) -> Bool {
  proved require mirrors(restored, live)

  claim result and mirrors(restored, live)

  live.record_win(auction, price) is not :accepted
    or restored.record_win(auction, price) is :accepted
}

pub fn replay_loss(edit restored: Pacer, edit live: Pacer, auction: AuctionId) -> Bool {
  proved require mirrors(restored, live)

  claim result and mirrors(restored, live)

  live.record_loss(auction) is not :accepted or restored.record_loss(auction) is :accepted
}
