# Campaign Budget Pacer
A library for a C++ bidding server. It decides which advertising auctions a campaign enters, so that its budget lasts the day, and it allows for bids whose results haven't arrived yet.

The server offers each opportunity with its value and the time, and gets a capped bid or a pass. A bid's money is reserved until the server reports a win or a loss. The pacer compares spending with the expected traffic curve, and raises or lowers the *threshold*, which is the least value worth a bid.

## Try it
    stet release pacer.stet --lib c -o dist/c
    c++ -std=c++20 -O2 -Idist/c hosts/cpp/demo.cpp dist/c/libpacer.a -pthread -o dist/demo
    dist/demo

The demo runs a $1,000 day with a two-hour outage, and prints the curve, the spending and the threshold for each hour. With `--late-wins` it has no outage, and a tenth of its wins are first reported as losses. test/hosts.sh builds and runs the C++ tests.

## Use it
dist/c/pacer.h is the C interface, and documents each setting and answer. hosts/cpp/bidder.hpp is a small class around it that threads can share. Build this like the demo, adding `-Ihosts/cpp`:

```cpp
#include <cstdio>
#include "bidder.hpp"

int main() {
  int64_t traffic[] = {1, 4, 6, 5};  // Night, morning, afternoon and evening.
  Bidder bidder({
      .budget = 1'000'000'000,       // $1,000, in millionths.
      .max_bid = 20'000,
      .max_per_window = 20'000'000,  // At most $20 in any ten minutes.
      .window_ms = 600'000,
      .starts_at_ms = 0,
      .ends_at_ms = 86'400'000,
      .traffic = {traffic, 4, 0},    // The last number is always 0.
      .lead_ms = 900'000,            // At most 15 minutes ahead of the curve.
      .starting_threshold = 1,
      .expected_bids = 500'000,
  });

  pacer_Decision decision = bidder.offer(/*auction=*/42, /*value=*/9'000, /*now_ms=*/1'000);
  if (decision.kind == pacer_Decision_bid) {
    // Send decision.bid.amount to the exchange. Later, its notice arrives, perhaps twice.
    bidder.record_win(42, /*price=*/7'500);
    bidder.record_win(42, /*price=*/7'500);
  }
  std::printf("spent %lld\n", (long long)bidder.totals().spent);  // spent 7500
}
```

- **Use one pacer for each campaign and day,** and keep yesterday's until its last notices are in.
- **Make `window_ms` and `lead_ms` several times the usual delay of a notice,** and the window's money many times `max_bid`. Unanswered bids count in full against both, so tight settings leave money unspent.
- **Keep a journal if the server can restart,** since a new pacer starts with the whole budget. Bidder hands each change to a function of yours, which should save it before returning, and takes those entries back in its constructor. If your function throws, so does every later offer and notice, until you make a new Bidder from what was saved.
- **Each bid takes about 50 bytes** until the pacer is freed, and a pass takes none. A bid and its notice together took under 0.5 µs in a run of 50 million. Set `expected_bids`, or an offer will pause whenever the table grows (270 ms at ten million bids). Running out of memory aborts the process.

## Limits to plan for
- **Report a result for every bid.** An unanswered one stays reserved all day. If the exchange sends no loss notices, report the losses yourself.
- **Report a loss early only if you can bear an overrun.** A *late win*, which follows a reported loss, is charged, but its money may have gone to other bids. What the budget can't cover is the totals' `overrun`, so the bill is `spent` plus `overrun`. Bidding stops until freed money has paid it off. The bill, or a window, can end up over its limit by as much as the late wins that were still to come.
- **A win above its bid is refused** as a `bad_price`. If the exchange bills it anyway, the totals don't show it.
- **Money counts toward the rate at the time of its bid.** So a backlog of notices can raise `spent` faster than the rate.
- **The rate doesn't span two days.** A window across midnight can take twice `max_per_window`.
- **Use the server's own steady clock, and never a time from a request.** The pacer believes a jump ahead, and stays there with one window's money until the clock catches up. That can stop a campaign for the day, even across a restart if that offer got a bid.
- **A restart may change the cap, the rate, the traffic or `lead_ms`, but only new bids are held to them.** Restored bids count in full, so offers are passed until the window has room and the curve has caught up. A lower budget is refused if any bid in the journal, even a lost one, wouldn't have fitted it.
- **The best opportunities come first, even if their open bids fill the window.** If they're won for far less than their bids, much of the budget stays unspent. A lower `max_bid` avoids that.

## What's proved
For any calls, with any numbers:
- Money spent plus money reserved never exceeds the budget. Reserved is the sum of the open bids, and spent plus overrun is the sum of the accepted wins' prices.
- Only a late win causes an overrun or adds to one. While there is one, no money is available, no bid is placed or restored, and a new opportunity in the day that reaches the threshold is passed as `out_of_budget`.
- A bid's money stays reserved until a notice for it is accepted, and no notice is refused for being late.
- A bid's first win at a price from 0 to its amount is charged, even after a loss, unless a 64-bit total would overflow. No other win is. A won bid never changes again, a lost one can only be won, and a loss frees all that its bid reserved.
- A notice or a restored bid that's refused changes nothing, not even the clock or what the threshold has learned. Nor does a repeated notice.
- No new bid takes what the bids of any `window_ms` cost or reserve past `max_per_window`. Only a late win or a restored bid can.
- No new bid exceeds the opportunity's value or `max_bid`.
- No offer takes the bill plus reserved past what the curve has due `lead_ms` later.
- At every millisecond, the curve has due the expected traffic's share of the budget, or less than two units under it. What's due never falls, and if the last slot expects traffic, the whole budget isn't due until the day ends.
- An opportunity gets a bid exactly when it's in the day, is new, reaches the threshold and fits those limits.
- Only an offer moves the threshold, by at most a sixteenth and a unit, and at most 180 times in any `lead_ms`.
- A new pacer with the same budget and day accepts another's bids and accepted notices, in their order, whatever its other settings are. It then has the same bids and totals.
- Nothing overflows or panics, and a notice never allocates.

No rule depends on a check of its own answer at run time.

### Where the proofs stop
- They cover the Stet library, and assume that no call on a pacer overlaps one that edits it. Bidder's lock sees to that, and is only tested.
- Time is what the server says it is. A bid is placed at the latest time that the pacer has taken in, which can be later than its own offer's.
- A restored bid is held to the budget, but not to the rate, `max_bid`, the curve or a value.
- The bill is what the accepted wins cost. A win that's refused, such as one above its bid, isn't counted even if the exchange bills it.
- They're about one pacer's books, so the rate isn't kept across two days. Saving the journal and giving it back after a restart is the server's job.
- They don't say that the threshold is a good one. One that stayed too high would leave the budget unspent and keep every claim.

## What's only tested
- How well the threshold steers. In simulated days with enough traffic and notices up to a minute late, spending stays within 0.5% of the budget from the curve at every hour, and makes up a three-hour outage. With up to half of the wins reported as losses five minutes before their notices, the bill stays within 1% of the budget from the curve. Bursts that fill up to a quarter of the windows, or bids that are too big for one, leave at most 1% unspent, where notices are prompt and the other traffic could spend the budget twice over. The pace that it aims for, its hurry at the end of the day and its estimate of what open bids will cost, late wins included, each have tests too.
- Which reason is given for a refused notice, or for a pass when there's no overrun.
- That no offer allocates until there are more than `expected_bids` bids, and that none has to build the table's index. The times and sizes above were measured by hand.
- The C++ code: what it journals, that it stops when the journal fails, which histories it refuses, and that every call takes the lock.
