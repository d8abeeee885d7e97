// Runs whole days against a simulated exchange, with rivals and slow notices, to test how closely
// spending follows the curve and how much value it wins.

import random
import ../pacer { Campaign, Pacer }

const hour = 3600
const day = 24 * hour

const usual_traffic: List<Int> = [
  3, 2, 1, 1, 1, 2, 4, 6, 8, 9, 9, 10, 11, 10, 9, 9, 10, 11, 13, 14, 13, 10, 7, 4,
]

const campaign = Campaign {
  budget: 10_000_000,
  max_bid: 8000,
  max_per_window: 250_000,
  window_ms: 600_000,
  starts_at_ms: 0,
  ends_at_ms: day * 1000,
  traffic: usual_traffic,
  lead_ms: 900_000,
  starting_threshold: 1,
}

// Times here are in seconds.
data Market {
  // The real traffic in each hour, where 1 is an opportunity every `seconds_per_unit`.
  traffic: List<Int> = usual_traffic,
  seconds_per_unit: Int = 4,
  value_scale: F64 = 1.0,
  max_notice_delay: Int = 60,
  // The fraction of wins that are first reported as losses, and how much later their notices come.
  late_wins: (F64, Int) = (0.0, 0),
  // No opportunities or notices arrive from the first time until the second.
  outage: (Int, Int) = (0, 0),
}

data Notice { auction: u64, price: Int? }

// Spending is counted as the exchange bills it, and not from the pacer's books.
data Report {
  spent_by_second: List<Int>,
  bids: Int = 0,
  top_quarter_bids: Int = 0,
  value_won: Int = 0,
  // A hash of every decision, and of the threshold after it.
  answers: u64 = 0,
}

fn run_day(market: Market, least_share: Int = 0, starting_share: Int = 0) -> Report {
  var pacer = Pacer.new(Campaign { ..campaign, least_share, starting_share })
  var rng = random.new(7), auction: u64 = 0
  var report = Report { spent_by_second: List.filled(day, 0) }
  var notices =
    List.filled(day + 2 * market.max_notice_delay + market.late_wins.1 + 1, List<Notice>())
  var delivered = 0

  for second in 0..notices.size {
    if market.outage.0 <= second < market.outage.1 { continue }
    for batch in notices[delivered..second + 1] {
      for notice in batch { deliver(edit pacer, notice) }
    }

    delivered = second + 1
    if second >= day { continue }

    rate = market.traffic[second / hour]
    for _ in 0..(rate + rng.below(market.seconds_per_unit)) / market.seconds_per_unit {
      auction += 1
      quality = rng.normal()
      value = price_of(market, quality)
      decision = pacer.offer(auction, value, second * 1000)
      for byte in "{decision} {pacer.current_threshold()}".bytes {
        report.answers = report.answers *% 31 +% u64(byte)
      }

      :bid(bid) = decision else continue
      report.bids += 1
      if quality > 0.674 { report.top_quarter_bids += 1 }

      rival = price_of(market, 1.0 + quality / 2.0 + rng.normal())
      price = if bid.amount >= rival { some(rival) } else { none }
      report.spent_by_second[second] += price else 0
      if price is not none { report.value_won += value }
      (late_fraction, lateness) = market.late_wins
      if price is not none and late_fraction > 0.0 and rng.chance(late_fraction) {
        gave_up = second + 1 + rng.below(market.max_notice_delay)
        notices[gave_up].push(Notice { auction, price: none })
        notices[gave_up + lateness].push(Notice { auction, price })
        continue
      }

      for _ in 0..if rng.chance(0.1) { 2 } else { 1 } {
        notices[second + 1 + rng.below(market.max_notice_delay)].push(Notice { auction, price })
      }
    }
  }

  bill = report.spent_by_second.sum()
  expect pacer.totals().spent == min(bill, campaign.budget) and pacer.totals().reserved == 0
  expect pacer.totals().overrun
    == if market.late_wins.0 > 0.0 { max(bill - campaign.budget, 0) } else { 0 }
  expect pacer.totals().spent + pacer.totals().overrun == bill
  report
}

fn price_of(market: Market, quality: F64) -> Int {
  (1000.0 * market.value_scale * (quality * 0.6).exp()).to_int() else panic("prices are small")
}

fn deliver(edit pacer: Pacer, notice: Notice) {
  receipt = if notice.price is some(price) {
    pacer.record_win(notice.auction, price)
  } else {
    pacer.record_loss(notice.auction)
  }

  expect receipt is :accepted | :repeated
}

// Returns how far spending is ahead of the curve when an hour starts, in thousandths of the budget.
fn Report.lead_at(self, hours: Int) -> Int {
  due = campaign.budget * usual_traffic[..hours].sum() / usual_traffic.sum()
  (@spent_by_second[..hours * hour].sum() - due) * 1000 / campaign.budget
}

fn Report.busiest_window(self) -> Int {
  window = campaign.window_ms / 1000
  var total = 0, most = 0
  for second, spent in @spent_by_second {
    total += spent - if second >= window { @spent_by_second[second - window] } else { 0 }
    most = max(most, total)
  }

  most
}

test "spending stays within 0.5% of the curve all day" {
  report = run_day(
    each(
      Market {},
      Market { value_scale: 0.3 },
      Market { value_scale: 5.0 },
      Market { seconds_per_unit: 1 },
      Market { traffic: List.filled(24, 12) },
    )
  )

  for hours in 1..=24 { expect report.lead_at(hours).abs() < 5 }
}

test "nearly every bid is on the best quarter of the traffic" {
  report = run_day(Market {})
  expect report.top_quarter_bids * 100 >= report.bids * 95
}

test "with notices ten minutes late, spending stays within 2% of the curve" {
  report = run_day(Market { max_notice_delay: 600 })
  for hours in 1..=24 { expect report.lead_at(hours).abs() < 20 }
}

test "with up to half of the wins reported as losses first, the bill stays within 1% of the curve" {
  report = run_day(Market { late_wins: (each(0.01, 0.1, 0.5), each(1, 300)) })
  for hours in 1..=24 { expect report.lead_at(hours).abs() < 10 }
}

test "a three-hour outage is made up near the maximum rate, and never above it" {
  report = run_day(Market { outage: (9 * hour, 12 * hour) })
  expect report.lead_at(12) < -150
  for hours in 15..=24 { expect report.lead_at(hours).abs() < 5 }
  expect campaign.max_per_window * 8 / 10 <= report.busiest_window() <= campaign.max_per_window
}

test "an outage that ends too late to be made up leaves money unspent" {
  report = run_day(Market { outage: (12 * hour, 23 * hour) })
  expect report.lead_at(24) < -300
  expect report.busiest_window() <= campaign.max_per_window
}

// Record these anew when the steering is meant to change.
test "three days get exactly the answers that were recorded" {
  (market, answers) = each(
    (Market {}, u64(15522860396218365795)),
    (Market { outage: (9 * hour, 12 * hour) }, u64(8178315824412501192)),
    (Market { max_notice_delay: 600, late_wins: (0.5, 300) }, u64(11420369057573558548)),
  )

  expect run_day(market).answers == answers
}

test "with shares, spending stays within 1% of the curve all day" {
  market = each(
    Market {},
    Market { value_scale: 5.0 },
    Market { seconds_per_unit: 1 },
    Market { traffic: List.filled(24, 12) },
    Market { late_wins: (0.1, 300) },
  )

  (least, starting) = each((1, 1), (1000, 10_000), (8000, 8000))
  report = run_day(market, least, starting)
  for hours in 1..=24 { expect report.lead_at(hours).abs() < 10 }
}

test "shares win more value, even if the least one leaves most of the steering to the threshold" {
  (least, percent) = each((1000, 125), (8000, 110))
  expect run_day(Market {}, least, 10_000).value_won * 100 >= run_day(Market {}).value_won * percent
}

// Low bids that lose can fill the window, so the share has to rise while the rate is turning bids
// away. The rate holds back the evening's spending even without shares.
test "with shares and notices ten minutes late, the budget gets used" {
  report = run_day(Market { max_notice_delay: 600 }, 1000, each(1000, 10_000))
  for hours in 1..=24 { expect report.lead_at(hours).abs() < 40 }
  expect report.lead_at(24) > -10
}

test "with shares, a three-hour outage is made up, and never above the maximum rate" {
  report = run_day(Market { outage: (9 * hour, 12 * hour) }, 1000, 10_000)
  for hours in 15..=24 { expect report.lead_at(hours).abs() < 10 }
  expect report.busiest_window() <= campaign.max_per_window
}
