# Campaign Budget Pacer
An advertiser's daily budget can disappear in the first busy minute. This library helps a C++ bidding server make it last the day, by deciding which auctions the campaign enters.

The server offers each opportunity with its value and the time, and gets a capped bid or a pass. A bid's money is reserved until the server reports a win or a loss. The pacer compares spending with the *curve*, which spreads the budget over the expected traffic, and raises or lowers the *threshold*, which is the least value worth a bid.

## Use it
Save this as example.cpp, beside this page:

```cpp
#include <cstdio>
#include "bidder.hpp"

int main() {
  int64_t traffic[] = {1, 4, 6, 5};  // Night, morning, afternoon and evening.
  Bidder bidder({
      .budget = 1'000'000'000,       // $1,000, in millionths.
      .max_bid = 20'000,
      .max_per_window = 20'000'000,  // The rate: at most $20 in any ten minutes.
      .window_ms = 600'000,
      .starts_at_ms = 0,
      .ends_at_ms = 86'400'000,
      .traffic = {traffic, 4, 0},    // The last number is always 0.
      .lead_ms = 900'000,            // The lead: at most 15 minutes ahead of the curve.
      .starting_threshold = 1,
      .expected_bids = 1'000'000,
      .least_share = 7'000,          // Bid from 70% to 100% of the value. Two zeros mean 100%.
      .starting_share = 10'000,
  });

  pacer_Decision decision = bidder.offer(/*auction=*/42, /*value=*/9'000, /*now_ms=*/1'000,
                                         /*floor=*/2'000);  // The floor is optional.
  if (decision.kind == pacer_Decision_bid) {
    // Send decision.bid.amount to the exchange. Later, its notice arrives, perhaps twice.
    bidder.record_win(42, /*price=*/7'500);
    bidder.record_win(42, /*price=*/7'500);
  }
  std::printf("spent %lld\n", (long long)bidder.totals().spent);
}
```

Then build the library and run the example, which prints `spent 7500`:

    stet release pacer.stet --lib c -o dist/c
    c++ -std=c++20 -O2 -Idist/c -Ihosts/cpp example.cpp dist/c/libpacer.a -pthread -o dist/example
    dist/example

Before glibc 2.34, add `-ldl`. Threads can share a `Bidder`, which is a small class around the C interface. That's in dist/c/pacer.h, and documents each setting and answer.

Every server should do these things:
- **Use one Bidder for each campaign and day,** and keep yesterday's until its last notices are in. Give each auction a 64-bit id that's unique within the day.
- **Report a result for every bid,** by `record_win` or `record_loss`, even if the exchange sends no loss notices. An unanswered bid stays reserved all day.
- **Use the server's own steady clock, and never a time from a request.** A time that's earlier than one already seen counts as the later one. So one jump ahead can stop a campaign for the day, even across a restart if that offer got a bid.
- **Make `window_ms` and `lead_ms` several times the usual delay of a notice,** and the money for each many times `max_bid`. Unanswered bids count in full against both, so tight settings leave money unspent.
- **Set `expected_bids`,** or an offer will pause whenever the table of bids grows (270 ms at ten million). Each bid takes about 50 bytes until the Bidder is destroyed, and under 0.5 µs with its notice. Running out of memory aborts the process.
- **Keep a journal if the server can restart,** since a new Bidder starts with the whole budget.

To watch a whole $1,000 day with a two-hour outage, run the demo. Its options are at the top of its source.

    c++ -std=c++20 -O2 -Idist/c hosts/cpp/demo.cpp dist/c/libpacer.a -pthread -o dist/demo
    dist/demo

## Restart from a journal
`Bidder(campaign, journal, history)` hands each bid, accepted notice and new budget to your function `journal`, which runs under the Bidder's lock and should save it before returning. After a restart, pass those entries as `history`. The threshold and the share begin again from their starting values.

- **If your function throws,** so does every later offer, notice and change of budget, until you make a new Bidder from what was saved. A bid that it saved before it threw is never sent, but stays reserved after the restart, until you report its loss.
- **Restart with the budget that the day began with, and change it by `set_budget`.** A restart under another budget isn't journaled. If you spend under a higher one, the next restart under the first can be refused. A lower one is silently undone by any journaled change, even one that set the same budget again.
- **Another budget can also be refused at once.** That happens to a lower one if any journaled bid, even a lost one, wouldn't have fitted it. It happens to one that's above a journaled top-up, if that top-up didn't cover the wins and the open bids.
- **You may change the cap, the rate, the traffic, the shares or the lead,** but only new bids are held to them. Restored bids count in full, so offers are passed until the window and the curve have room.

## Change the budget
At any time, `bidder.set_budget(1'200'000'000)` gives the whole day $1,200. The curve becomes the one that the day would have had with that budget from the start, which takes 0.2 µs for 24 slots of traffic and 0.5 ms for 86,400. A top-up first pays off any *overrun*, which is the cost of wins that the budget couldn't cover, and is then made up like an outage, under the same rate. If a cut leaves spending too far ahead, offers are passed until the curve catches up.

**A budget that's less than `spent` plus `reserved` is refused,** since that money can't be called back. The call returns false, and the campaign goes on under its old budget. This cuts as far toward `wanted` as possible, while other threads bid:

```cpp
for (int64_t budget = wanted; !bidder.set_budget(budget);) {
  pacer_Totals totals = bidder.totals();
  budget = std::max(wanted, totals.spent + totals.reserved);
}
```

Run it again as open bids lose and free their money. To stop a campaign outright, stop offering.

## Bid a share of the value
With shares, the pacer saves money by bidding less, and only enters fewer auctions once the share is down to `least_share` or a limit is turning bids away. Shares are in ten-thousandths, and `bidder.share()` reads the current one. A bid is never raised to meet its auction's floor.

Lower bids win more value, but there are many more of them, each with two journal entries. These are the demo's figures for 5 million opportunities and no outage:

| `least_share` | Value won at second price | At first price | Bids | Memory | Most reserved on the hour |
|-|-:|-:|-:|-:|-:|
| No shares | $1,586 | $1,041 | 0.2 million | 11 MB | $2 |
| 8,000 | $1,807 | $1,262 | 0.4 million | 22 MB | $3 |
| 7,000 | $1,970 | $1,434 | 0.9 million | 45 MB | $4 |
| 6,000 | $2,125 | $1,667 | 4.5 million | 230 MB | $8 |
| 1,000 | $2,114 | $1,715 | 4.6 million | 230 MB | $8 |

Begin with a `least_share` near 8,000, and lower it day by day while the value won keeps rising and you can afford the bids. Set `starting_share` to yesterday's usual share, or else to 10,000.

- **Too low a share can be worse than none for a small campaign in a large market.** On a day like the demo's, $10 wins $22 or $23 of value with 1,000, $24 without shares, and $32 with 4,000.
- **Don't go below the share that most floors ask for,** or the pacer will alternate between bidding on everything and on nothing.
- **Give the rate and the lead more room,** since more bids are open at once. With a tight rate or slow notices, shares left up to 5% more unspent in a few of 400 simulated markets.

## Limits to plan for
- **Report a loss early only if you can bear an overrun.** A *late win*, which follows a reported loss, is charged even if its money has gone to other bids or been cut. What the budget can't cover is the totals' `overrun`, and bidding stops until that's paid off. The bill, or a window, can exceed its limit by as much as all of the late wins together.
- **A win above its bid is refused** as a `bad_price`. If the exchange bills it anyway, the totals don't show it.
- **Money counts toward the rate at the time of its bid.** So a backlog of notices can raise `spent` faster than the rate.
- **The rate doesn't span two days.** A window across midnight can take twice `max_per_window`.
- **Bids that are too big for the curve shut out the rest,** by raising the threshold past them. Two days with no cap and one enormous value each second spend 96% and 2.6% of their budgets. Keep `max_bid` well under the money that comes due in a lead.
- **The best opportunities come first, even if their open bids fill the window.** If they're won for far less than their bids, much of the budget stays unspent. A lower `max_bid` avoids that, but backfires if the best opportunities can then no longer win. One such day spends 88%, where ten times the cap spends 99.9%.
- **The pacer copes with silences of up to 20 minutes,** under a 15-minute lead. Longer ones are made up too, but nothing is spent ahead of one, so the day's last goes unspent. A spell of traffic every hour spent 97%, and one every two hours spent 93%. With shares, and notices as slow as the spells, one day spent 95%. If you know when the spells come, mark them in `traffic`.
- **Catching up buys dearer wins.** With shares and a generous rate, the hurry after an outage can cost over 10% of the value. A lower rate spreads it out.
- **A tight rate with a short window and a long lead can leave money unspent.** At 1.2 times the curve's pace, with an hour's lead and a window of 20 to 60 seconds, days spent 92% to 97%.
- **Shared libraries and plugins may share a Bidder,** if they're all built with the same bidder.hpp and pacer.h. It may outlive the plugin that made it, but don't `dlclose` a plugin while a Bidder has its journal function.
- **A bare `pacer_Pacer` only works with the copy of the library that made it.** If two parts of a process each link libpacer.a and share one, an auction can be charged twice. Share a Bidder instead, or build the library with `--shared` and have every part link that one libpacer.so.

## What's proved
These hold for any calls, with any numbers. The *bill* is the sum of the accepted wins' prices.

**The budget**
- `reserved` is the sum of the open bids, and `spent` plus `overrun` is the bill. `spent` plus `reserved` never exceeds the current budget.
- Only a late win can cause an overrun or add to one. During one, no bid is placed or restored, and a worthwhile offer is passed as `out_of_budget`.
- A new budget is taken exactly when it's no lower than the current one, or covers the bill and the open bids. The totals and the curve then go by it, and nothing else changes.

**Wins and losses**
- A bid's money stays reserved until a notice for it is accepted, however late that comes. A loss frees all of it.
- A bid's first win at a price from 0 to its amount is charged, even after a loss, unless a 64-bit total would overflow. No other win is, and a won bid never changes again.
- A repeated notice changes nothing, and nor does a notice, a budget or a restored bid that's refused.

**New bids**
- A bid is the least of the value's share, `max_bid`, `max_per_window` and the money available. The share is the one from before the offer.
- An offer is *worthwhile* if it's in the day, hasn't had a bid, and reaches the threshold. It gets a bid exactly when it's worthwhile, and the bid is positive, meets the floor, and fits the rate and the curve.
- It's passed as `below_floor` exactly when it's worthwhile and money is available, but its bid would be 0 or under the floor. A floor of 0 or less is the same as none.
- No new bid takes what the bids of any `window_ms` cost or reserve past `max_per_window`.
- No new bid takes the bill plus `reserved` past what the curve has due `lead_ms` later.

**Pacing**
- The curve always has due the budget's part for the traffic expected so far, or less than two units under it. What's due only falls if the budget is changed. If the last slot expects traffic, the whole budget isn't due until the day ends, though bids can use it up a lead sooner.
- The share stays from `least_share` to 10,000, and is always 10,000 in a campaign without shares.
- The threshold and the share only move at a *review*, each by at most a sixteenth and a unit. Only an offer brings on a review, and there are at most 180 in any `lead_ms`.
- While the bill plus `reserved` is further behind than the money that's due in the next `lead_ms`, a review doesn't lower the share. It only raises the threshold if it judges that a limit held bids back.
- A `below_floor` pass never raises the threshold. At a share of 10,000, it leaves the steering exactly as it was.

**Restarts and crashes**
- A new pacer with the same starting budget and day accepts another's journal, if that comes in order and before any offer. It then has the same budget, bids and totals, whatever its other settings are.
- Nothing overflows or panics, unless memory runs out. A notice never allocates.

## What's only tested
**No proof says that the budget gets spent,** or that a review judges the pace, the limits and the cost of open bids well. Simulated days with enough traffic and room in the rate show the following.
- With notices up to a minute late, spending is within 0.5% of the budget from the curve at every hour, and it makes up a three-hour outage. With shares or late wins, it's within 1%.
- With prompt notices, and ordinary traffic that could spend the budget twice over, at most 1% is left unspent. That's despite bursts that fill up to a quarter of the windows, bids that are too big for a window, a flat price under a window no longer than the time between reviews, or an outage or a top-up near closing time. It doesn't hold if bids are too big for the curve.
- Spells of 30 seconds to 5 minutes, with silences of up to 20 minutes and prompt notices, spend at least 97%.
- On the demo's day without its outage, a `least_share` of 1,000 wins at least 25% more value at second price, and 50% more at first. After a change to $1,200 or $800 at noon, spending is within $10 of the new curve from 14:00.

**The C++ code isn't proved.** The proofs assume that calls don't overlap, and that each reaches the copy of the library that made the pacer. Tests check that Bidder sees to both, that it journals each change, and that it stops when the journal fails.

Tests also check the other reasons for a pass or a refused notice, that no offer allocates within `expected_bids`, and that three recorded days still get the same answers. The times and sizes on this page were measured by hand.

To run the proofs and the tests, use `stet prove --thorough` and then `stet test --thorough --scripts`. AGENTS.md says where everything is.
