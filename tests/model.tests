// Compares the pacer with a plain list of bids, which is added up afresh for every question.

import ../ledger { Receipt }
import ../pacer { Campaign, Pacer, Pass }

// The numbers are small, so that a short run meets every limit.
const campaign = Campaign {
  budget: 60,
  max_bid: 12,
  max_per_window: 20,
  window_ms: 4,
  starts_at_ms: 0,
  ends_at_ms: 30,
  traffic: [1],
  lead_ms: 8,
  starting_threshold: 3,
}

type Auction = u64 where it < 12
type Amount = Int where -1 <= it <= 15
type Budget = Int where -1 <= it <= 90
type Wait = Int where -2 <= it <= 6
type Limit = Int where 1 <= it <= 24
type Window = Int where 1 <= it <= 8
type Share = Int where 1 <= it <= 10_000

// The lesser of the shares is the least one, and the other is the starting one.
data Limits {
  max_bid: Limit = 12,
  max_per_window: Limit = 20,
  window_ms: Window = 4,
  shares: (Share, Share)? = none,
}

fn Limits.least_and_starting_share(self) -> (Int, Int) {
  (a, b) = @shares else return (0, 0)
  (min(a, b), max(a, b))
}

// An offer may have a floor.
type Step =
  | offer(Auction, Amount, Wait, Amount?)
  | win(Auction, Amount)
  | lose(Auction)
  | set_budget(Budget)
  | restart(Limits)

// A loss has no price.
type Journaled = bid(Auction, Int, Int) | notice(Auction, Int?) | budget(Int)

data Record { auction: u64, amount: Int, time: Int, price: Int? = none, is_answered: Bool = false }

fn Record.held(self) -> Int {
  if @is_answered { @price else 0 } else { @amount }
}

fn capped(records: [Record], budget: Int, limits: Limits, value: Int, share: Int) -> Int {
  left = budget - records.sum(record => record.held())
  min(min(value * share / 10_000, limits.max_bid), min(limits.max_per_window, left))
}

// `latest` is the latest time of any offer that was considered, including this one.
fn reason_to_pass(
  records: [Record],
  budget: Int,
  limits: Limits,
  value: Int,
  floor: Int?,
  threshold: Int,
  share: Int,
  latest: Int,
) -> Pass? {
  held = records.sum(record => record.held())
  recent =
    records.filter(record => latest - record.time < limits.window_ms).sum(record => record.held())
  amount = capped(records, budget, limits, value, share)
  if value < threshold { return :low_value }
  if held >= budget { return :out_of_budget }
  if amount == 0 or (floor is some(least) and amount < least) { return :below_floor }
  if held + amount > budget * (latest + 8) / 30 { return :ahead_of_curve }
  if recent + amount > limits.max_per_window { :at_max_rate } else { none }
}

fn notify(edit pacer: Pacer, auction: u64, price: Int?) -> Receipt {
  if price is some(paid) { pacer.record_win(auction, paid) } else { pacer.record_loss(auction) }
}

fn restart(journal: [Journaled], limits: Limits) -> Pacer {
  Limits { max_bid, max_per_window, window_ms, .. } = limits
  (least_share, starting_share) = limits.least_and_starting_share()
  var pacer = Pacer.new(Campaign {
    ..campaign,
    max_bid,
    max_per_window,
    window_ms,
    least_share,
    starting_share,
  })

  for entry in journal {
    match entry {
      :bid(auction, amount, time) => expect pacer.restore_bid(auction, amount, time)
      :notice(auction, price) => expect notify(edit pacer, auction, price) == :accepted
      :budget(budget) => expect pacer.set_budget(budget)
    }
  }

  expect pacer.current_share() == if limits.shares is none { 10_000 } else { starting_share }
  pacer
}

// Gives the same notice to both.
fn answer(
  edit pacer: Pacer,
  edit records: List<Record>,
  edit journal: List<Journaled>,
  auction: Auction,
  price: Int?,
) {
  receipt = notify(edit pacer, auction, price)
  if receipt is :accepted { journal.push(:notice(auction, price)) }

  edit record = records.first_where(record => record.auction == auction) else {
    expect receipt == :unknown_auction
    return
  }

  // The exchange bills a win whatever the server reported before it.
  is_first_win = record.price is none and price is not none
  if record.is_answered and not is_first_win {
    expect receipt == if record.price == price { :repeated } else { :conflicting }
  } else if price is some(paid) and not 0 <= paid <= record.amount {
    expect receipt == :bad_price
  } else {
    expect receipt == :accepted
    (record.price, record.is_answered) = (price, true)
  }
}

test "the pacer agrees with a plain list of bids, across new budgets and restarts with any limits" (
  steps: List<Step>,
  start: Amount,
  shares: (Share, Share)?,
) {
  var limits = Limits { shares }, journal = List<Journaled>(), pacer = restart(journal, limits)
  var records = List<Record>(), budget = 60, now = 2 * start, latest = 0

  for step in steps {
    match step {
      :offer(auction, value, wait, floor) => {
        now += wait
        threshold = pacer.current_threshold()
        share = pacer.current_share()
        decision = if floor is some(least) {
          pacer.offer_with_floor(auction, value, now, least)
        } else {
          pacer.offer(auction, value, now)
        }

        if not 0 <= now < 30 {
          expect decision == :pass(:outside_day)
        } else if records.any(record => record.auction == auction) {
          expect decision == :pass(:already_entered)
        } else {
          latest = max(latest, now)
          if reason_to_pass(records, budget, limits, value, floor, threshold, share, latest)
              is some(reason) {
            expect decision == :pass(reason)
          } else {
            amount = capped(records, budget, limits, value, share)
            expect decision is :bid(bid) and bid.amount == amount and bid.placed_at_ms == latest
            journal.push(:bid(auction, amount, latest))
            records.push(Record { auction, amount, time: latest })
          }
        }
      }
      :win(auction, price) => answer(edit pacer, edit records, edit journal, auction, price)
      :lose(auction) => answer(edit pacer, edit records, edit journal, auction, none)
      :set_budget(wanted) => {
        // Only a late win may take the bids past the budget, or further past it.
        held = records.sum(record => record.held())
        is_taken = wanted >= 0 and held - wanted <= max(held - budget, 0)
        steering = (pacer.current_threshold(), pacer.current_share())
        expect pacer.set_budget(wanted) == is_taken
        expect (pacer.current_threshold(), pacer.current_share()) == steering
        if is_taken {
          budget = wanted
          journal.push(:budget(budget))
        }
      }
      :restart(changed) => {
        limits = changed
        pacer = restart(journal, limits)

        // A pass isn't journaled, so its time is forgotten.
        latest = records.last()?.time else 0
      }
    }

    least = if limits.shares is none { 10_000 } else { limits.least_and_starting_share().0 }
    expect least <= pacer.current_share() <= 10_000

    totals = pacer.totals()
    bill = records.sum(record => record.price else 0)
    expect bill + totals.reserved == records.sum(record => record.held())
    expect totals.spent == min(bill, budget - totals.reserved)
    expect totals.spent + totals.overrun == bill
    expect totals.available == max(budget - totals.reserved - bill, 0)
    expect pacer.current_budget() == budget

    restarted = restart(journal, limits)
    expect restarted.totals() == totals and restarted.current_budget() == budget
  }
}
