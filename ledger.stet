// Accounts for one campaign's money, from each bid to its win or loss. Nothing else can change the
// books, so the limits here hold whatever the pacing decides.

must not panic

// An amount in the server's smallest unit, such as millionths of a dollar.
pub type Money = Int where it >= 0

// The server's name for an auction.
pub type AuctionId = u64

// Where a bid stands. An open one holds its amount, and a won one the price that was paid.
pub type Standing = open(Money) | won(Money) | lost

// What came of a win or loss notice. Only `accepted` changes anything.
pub type Receipt =
  | accepted
  | repeated         // The same notice came before.
  | conflicting      // An earlier notice gave another outcome or price, and that one stands.
  | bad_price        // The price is negative or above the bid, which stays open.
  | unknown_auction  // No bid was placed in this auction.

pub fn Standing.spent(self) -> Money {
  if self is :won(price) { price } else { 0 }
}

pub fn Standing.reserved(self) -> Money {
  if self is :open(amount) { amount } else { 0 }
}

pub type Ledger {
  pub readonly budget: Money,
  pub readonly spent: Money = 0,
  pub readonly reserved: Money = 0,
  // Answered bids stay, so that a repeated notice is recognized however late it comes.
  pub readonly bids: Map<AuctionId, Standing> = Map(),
}
  // **Budget.** The totals are those of the bids, and together they fit the budget.
  claim @spent + @reserved <= @budget
  claim @spent == @bids.values().sum(bid => bid.spent())
  claim @reserved == @bids.values().sum(bid => bid.reserved())
  claim every method { @budget == old @budget }

pub fn Ledger.new(budget: Money) -> Ledger { Ledger { budget } }

pub fn Ledger.standing(self, auction: AuctionId) -> Standing? { try @bids.get(auction) }

// Returns the money that's neither spent nor reserved.
pub fn Ledger.available(self) -> Money { @budget - @spent - @reserved }

// Sets money aside for a new bid.
pub fn Ledger.reserve(edit self, auction: AuctionId, amount: Money) {
  proved require not @bids.has(auction), amount <= @available()

  @bids[auction] = :open(amount)
  @reserved += amount
}

// Charges a won bid its price, and frees the rest of its reservation.
pub fn Ledger.record_win(edit self, auction: AuctionId, price: Int) -> Receipt {
  spec before = (old self).standing(auction)

  // **Charged once.** Only an open bid can be charged, and that closes it.
  claim (result is :accepted) == (before is some(:open(amount)) and 0 <= price <= amount)
  claim (result is :repeated) == (before is some(:won(paid)) and paid == price)
  claim if result is :accepted {
    @standing(auction) is some(:won(paid)) and paid == price and @spent == old @spent + price
  } else {
    identical(self, old self)
  }

  claim every other: AuctionId {
    other == auction or @bids.get(other) == (old @bids).get(other)
  }

  match @standing(auction) else return :unknown_auction {
    :open(amount) => {
      if not 0 <= price <= amount { return :bad_price }
      @bids[auction] = :won(price)
      @reserved -= amount
      @spent += price
      :accepted
    }
    :won(paid) if paid == price => :repeated
    :won(_) | :lost => :conflicting
  }
}

// Frees a lost bid's reservation.
pub fn Ledger.record_loss(edit self, auction: AuctionId) -> Receipt {
  claim if (old self).standing(auction) is some(:open(amount)) {
    result is :accepted
      and @standing(auction) is some(:lost)
      and @reserved == old @reserved - amount
  } else {
    result is not :accepted and identical(self, old self)
  }

  claim @spent == old @spent
  claim every other: AuctionId {
    other == auction or @bids.get(other) == (old @bids).get(other)
  }

  match @standing(auction) else return :unknown_auction {
    :open(amount) => {
      @bids[auction] = :lost
      @reserved -= amount
      :accepted
    }
    :lost => :repeated
    :won(_) => :conflicting
  }
}
