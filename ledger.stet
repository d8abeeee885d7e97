// Accounts for one campaign's money, from each bid to its win or loss. Nothing else can change the
// books, so the budget holds whatever the pacing decides.

must not panic

// An amount in the server's smallest unit, such as millionths of a dollar.
pub type Money = Int where it >= 0

// A time on the server's clock, or a length of time.
pub type Milliseconds = Int where it >= 0

// The server's name for an auction.
pub type AuctionId = u64

// Where a bid stands. A won one has the price that was paid, and the others have the bid's amount.
// A lost one holds no money, but a late win for it may still come.
pub type Standing = open(Money) | won(Money) | lost(Money)

// What came of a win or loss notice. Only `accepted` changes anything.
pub type Receipt =
  | accepted
  | repeated         // The same notice came before.
  | conflicting      // The bid was won, and this is a loss or another price. The win stands.
  | bad_price        // The price is negative, above the bid, or would overflow the totals.
  | unknown_auction  // No bid was placed in this auction.

pub data Entry { placed_at: Milliseconds, standing: Standing }

pub fn Entry.billed(self) -> Money {
  if @standing is :won(price) { price } else { 0 }
}

pub fn Entry.reserved(self) -> Money {
  if @standing is :open(amount) { amount } else { 0 }
}

// The money that the bids placed from `first` to `last` have spent or may yet spend.
pub spec fn committed_between(bids: [Entry], first: Int, last: Int) -> Int {
  bids.sum(bid => if first <= bid.placed_at <= last { bid.billed() + bid.reserved() } else { 0 })
}

pub type Ledger {
  pub readonly budget: Money,
  pub readonly max_per_window: Money,
  pub readonly window: Milliseconds,
  // The prices of all the wins, whether or not the budget covers them.
  pub readonly billed: Money = 0,
  pub readonly reserved: Money = 0,
  // The latest time that the ledger was told of.
  pub readonly clock: Milliseconds = 0,
  // These are in the order they were placed. Answered bids stay, so that a repeated notice is
  // recognized however late it comes.
  pub readonly bids: Map<AuctionId, Entry> = Map(),
  // The bids from this position on are in the window that ends at `clock`, and hold `recent`.
  first_recent: Size = 0,
  recent: Money = 0,
} where window > 0
  // **Budget.** The totals are those of the bids, and the budget covers every open one.
  claim @reserved <= @budget, @billed + @reserved <= Int.max_value()
  claim @billed == @bids.values().sum(bid => bid.billed())
  claim @reserved == @bids.values().sum(bid => bid.reserved())

  claim @recent == committed_between(@bids.values(), @clock - @window + 1, @clock)
  claim @first_recent <= @bids.size
  claim every i, bid in @bids.values() {
    bid.placed_at <= @clock and (i >= @first_recent) == (bid.placed_at > @clock - @window)
  }

  claim every i, bid in @bids.values() {
    every earlier in 0..i { @bids.values()[earlier].placed_at <= bid.placed_at }
  }

  claim every method {
    @max_per_window == old @max_per_window and @window == old @window
  }
  claim every method except [set_budget] { @budget == old @budget }

pub fn Ledger.new(
  budget: Money,
  max_per_window: Money,
  window: Milliseconds,
  expected_bids: u32 = 0,
) -> Ledger {
  require window > 0

  Ledger { budget, max_per_window, window, bids: table_for(expected_bids) }
}

// Allocates ahead of time, since growing a large Map stalls the bid that causes it. A Map only
// builds its index once it has more than a few entries, so this adds some and removes them again.
// `clear` would drop the index too.
fn table_for(expected_bids: u32) -> Map<AuctionId, Entry> {
  claim result.is_empty()

  var bids = Map<AuctionId, Entry>()
  bids.reserve(expected_bids)
  for auction in 0..min(expected_bids, 64) {
    bids[u64(auction)] = Entry { placed_at: 0, standing: :lost(0) }
  }

  while not bids.is_empty() {
    decreases bids.size

    bids.swap_remove(copy bids.key_at(0))
  }

  bids
}

pub fn Ledger.standing(self, auction: AuctionId) -> Standing? { @bids.get(auction)?.standing }

// Returns the part of the bill that the budget covers, besides the open bids.
pub fn Ledger.spent(self) -> Money { min(@billed, @budget - @reserved) }

// Returns the rest of the bill.
pub fn Ledger.overrun(self) -> Money { @billed - @spent() }

// Returns the money that's neither spent nor reserved.
pub fn Ledger.available(self) -> Money { @budget - @spent() - @reserved }

pub fn Ledger.set_budget(edit self, budget: Money) {
  proved require budget >= @spent() + @reserved

  claim identical(self, Ledger { ..old self, budget })

  @budget = budget
}

// Returns the largest bid that the maximum rate allows at the ledger's time. It's negative if the
// window is overfilled.
pub fn Ledger.rate_room(self) -> Int {
  claim result == @max_per_window - committed_between(@bids.values(), @clock - @window + 1, @clock)

  @max_per_window - @recent
}

// Moves the clock forward to `now`. An earlier time is ignored, so that setting the server's clock
// back can't open a window a second time.
pub fn Ledger.advance(edit self, now: Milliseconds) {
  claim @clock == max(old @clock, now)
  claim identical(@bids, old @bids), @billed == old @billed, @reserved == old @reserved

  if now <= @clock { return }

  (first, recent) = @window_ending_at(now)
  (@clock, @first_recent, @recent) = (now, first, recent)
}

// Returns the position of the window's first bid, and the money that the window holds.
fn Ledger.window_ending_at(self, now: Milliseconds) -> (Size, Money) {
  proved require now >= @clock

  claim result.0 <= @bids.size
  claim every i, bid in @bids.values() { (i >= result.0) == (bid.placed_at > now - @window) }
  claim result.1 == committed_between(@bids.values(), now - @window + 1, now), result.1 <= @recent

  proof window_is_tail(@bids.values(), @first_recent, @clock - @window + 1, @clock)
  var first = @first_recent, recent = @recent
  while first < @bids.size and @bids.value_at(first).placed_at <= now - @window {
    invariant recent == @bids.values()[first..].sum(bid => bid.billed() + bid.reserved())
    decreases @bids.size - first

    recent -= @bids.value_at(first).billed() + @bids.value_at(first).reserved()
    first += 1
  }

  proof window_is_tail(@bids.values(), first, now - @window + 1, now)
  (first, recent)
}

proof fn window_is_tail(bids: [Entry], from: Int, first: Int, last: Int) {
  require 0 <= from <= bids.size
  require every i, bid in bids { (i >= from) == (first <= bid.placed_at <= last) }

  claim committed_between(bids, first, last)
    == bids[from..].sum(bid => bid.billed() + bid.reserved())
}

// Sets money aside for a bid, at the ledger's time. It counts toward the rate even if it overfills
// the window.
pub fn Ledger.reserve(edit self, auction: AuctionId, amount: Money) {
  proved require not @bids.has(auction), amount <= @available()

  claim @bids.get(auction) == Entry { placed_at: @clock, standing: :open(amount) }
  claim every other: AuctionId {
    other == auction or @bids.get(other) == (old @bids).get(other)
  }

  claim @reserved == old @reserved + amount, @billed == old @billed, @clock == old @clock

  @bids[auction] = Entry { placed_at: @clock, standing: :open(amount) }
  @reserved += amount
  @recent += amount
}

// Whether a win at this price has to be accepted. This reads the bids themselves, and not through
// `standing` as the code does.
pub spec fn Ledger.can_charge(self, auction: AuctionId, price: Int) -> Bool {
  bid = @bids.get(auction) else return false
  match bid.standing {
    :open(amount) => 0 <= price <= amount
    :lost(amount) => 0 <= price <= amount and @billed + @reserved + price <= Int.max_value()
    :won(_) => false
  }
}

// Charges a won bid its price, even if it was reported lost, and frees any reservation.
pub fn Ledger.record_win(edit self, auction: AuctionId, price: Int) -> Receipt {
  spec before = (old self).standing(auction)

  // **Charged once.** Only a bid that hasn't been won can be charged, and then it has been.
  claim (result is :accepted) == (old self).can_charge(auction, price)
  claim (result is :repeated) == (before is some(:won(paid)) and paid == price)
  claim if result is :accepted {
    @standing(auction) is some(:won(paid)) and paid == price and @billed == old @billed + price
  } else {
    identical(self, old self)
  }

  claim every other: AuctionId {
    other == auction or @bids.get(other) == (old @bids).get(other)
  }

  match @standing(auction) else return :unknown_auction {
    :open(amount) => {
      if not 0 <= price <= amount { return :bad_price }
      @settle(auction, :won(price))
      :accepted
    }
    :lost(amount) => {
      if not 0 <= price <= min(amount, Int.max_value() - @billed - @reserved) { return :bad_price }
      @settle(auction, :won(price))
      :accepted
    }
    :won(paid) if paid == price => :repeated
    :won(_) => :conflicting
  }
}

// Frees a lost bid's reservation.
pub fn Ledger.record_loss(edit self, auction: AuctionId) -> Receipt {
  claim if (old self).standing(auction) is some(:open(amount)) {
    result is :accepted
      and @standing(auction) == :lost(amount)
      and @reserved == old @reserved - amount
  } else {
    result is not :accepted and identical(self, old self)
  }

  claim @billed == old @billed
  claim every other: AuctionId {
    other == auction or @bids.get(other) == (old @bids).get(other)
  }

  match @standing(auction) else return :unknown_auction {
    :open(amount) => {
      @settle(auction, :lost(amount))
      :accepted
    }
    :lost(_) => :repeated
    :won(_) => :conflicting
  }
}

fn Ledger.settle(edit self, auction: AuctionId, outcome: Standing) {
  proved require match outcome {
    :won(price) => @can_charge(auction, price)
    :lost(_) => @standing(auction) is some(:open(_))
    :open(_) => false
  }

  before = @bids[auction]

  // Storing a whole new entry counts as an insert, which can make a full table grow.
  @bids[auction].standing = outcome
  after = @bids[auction]
  @reserved -= before.reserved()
  @billed += after.billed()

  // A refund or a late win goes to the window that the bid was placed in. Crediting an old bid's
  // refund to the current window would let a backlog of losses lift the rate limit.
  if before.placed_at > @clock - @window { @recent += after.billed() - before.reserved() }
}
