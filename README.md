# Campaign Budget Pacer
A library for a C++ bidding server. It decides which advertising auctions a campaign enters, so that its budget lasts the day, and it allows for bids whose results haven't arrived yet.

The server offers each opportunity with its value and the time, and gets a capped bid or a pass. A bid's money is reserved until the server reports a win or a loss. The pacer compares spending with the expected traffic curve, and raises or lowers the *threshold*, which is the least value worth a bid. If the campaign allows it, the pacer also steers the *share* of the value that it bids.

## Try it
    stet release pacer.stet --lib c -o dist/c
    c++ -std=c++20 -O2 -Idist/c hosts/cpp/demo.cpp dist/c/libpacer.a -pthread -o dist/demo
    dist/demo

The demo runs a $1,000 day with a two-hour outage, and prints the curve, the spending and the threshold for each hour. With `--late-wins` it has no outage, and a tenth of its wins are first reported as losses. `--shares 1000 10000` runs it with that least and starting share, `--first-price` makes a win cost its whole bid, `--floors` gives each auction a floor of 90% of its value, `--noon-budget 1200` sets the budget to $1,200 at noon, and `--no-outage` keeps the server up. It ends with the bill and the value won. The scripts in test/ build and run the C++ tests.

## Use it
dist/c/pacer.h is the C interface, and documents each setting and answer. hosts/cpp/bidder.hpp is a small class around it that threads can share. Build this like the demo, adding `-Ihosts/cpp`:

```cpp
#include <cstdio>
#include "bidder.hpp"

int main() {
  int64_t traffic[] = {1, 4, 6, 5};  // Night, morning, afternoon and evening.
  Bidder bidder({
      .budget = 1'000'000'000,       // $1,000, in millionths.
      .max_bid = 20'000,
      .max_per_window = 20'000'000,  // At most $20 in any ten minutes.
      .window_ms = 600'000,
      .starts_at_ms = 0,
      .ends_at_ms = 86'400'000,
      .traffic = {traffic, 4, 0},    // The last number is always 0.
      .lead_ms = 900'000,            // At most 15 minutes ahead of the curve.
      .starting_threshold = 1,
      .expected_bids = 1'000'000,
      .least_share = 7'000,          // Bid from 70% to 100% of the value. Two zeros mean 100%.
      .starting_share = 10'000,
  });

  pacer_Decision decision = bidder.offer(/*auction=*/42, /*value=*/9'000, /*now_ms=*/1'000,
                                         /*floor=*/2'000);  // The floor is optional.
  if (decision.kind == pacer_Decision_bid) {
    // Send decision.bid.amount to the exchange. Later, its notice arrives, perhaps twice.
    bidder.record_win(42, /*price=*/7'500);
    bidder.record_win(42, /*price=*/7'500);
  }
  std::printf("spent %lld\n", (long long)bidder.totals().spent);  // spent 7500
}
```

- **Use one pacer for each campaign and day,** and keep yesterday's until its last notices are in.
- **Make `window_ms` and `lead_ms` several times the usual delay of a notice,** and the window's money many times `max_bid`. Unanswered bids count in full against both, so tight settings leave money unspent.
- **Keep a journal if the server can restart,** since a new pacer starts with the whole budget. Bidder hands each change to a function of yours, which should save it before returning, and takes those entries back in its constructor. If your function throws, so does every later offer, notice and change of budget, until you make a new Bidder from what was saved.
- **Any part of the process may call a Bidder,** including a shared library or a plugin that links libpacer.a for itself. Build them all with the same bidder.hpp and pacer.h. A Bidder may outlive the plugin that made it, but don't `dlclose` a plugin while a Bidder has its journal function. Before glibc 2.34, link with `-ldl`.
- **Each bid takes about 50 bytes** until the pacer is freed, and a pass takes none. A bid and its notice together took under 0.5 µs in a run of 50 million. Set `expected_bids`, or an offer will pause whenever the table grows (270 ms at ten million bids). Running out of memory aborts the process.

**A bare `pacer_Pacer` from the C interface only works with the copy of the library that made it.** If two parts of a process each link libpacer.a and share one, neither finds the other's bids, so an auction can get two bids and be charged twice. Share a Bidder instead, or have every part link one libpacer.so and not the archive:

    stet release pacer.stet --lib c --shared -o dist/shared
    c++ -std=c++20 -O2 -Idist/shared server.cpp -Ldist/shared -lpacer -Wl,-rpath,"$PWD/dist/shared" -pthread

## Change the budget
Give a running pacer the new budget for the whole day, and not the difference. In C, the calls are `pacer_Pacer_set_budget` and `pacer_Pacer_current_budget`.

```cpp
if (!bidder.set_budget(1'200'000'000)) std::puts("refused");  // The day now has $1,200.
std::printf("budget %lld\n", (long long)bidder.budget());
```

The totals and the next offer go by it, and the curve becomes the one that the day would have had with it from the start. A top-up first pays off any overrun, and is then made up like an outage, under the same maximum rate. If a cut leaves spending too far ahead of the curve, offers are passed until the curve catches up. The clock, the threshold and the share stay where they are.

**A budget that's less than `spent` plus `reserved` is refused,** since that money can't be called back, and the campaign goes on under its old one. So is a negative budget, and any cut during an overrun. To cut as far toward `wanted` as possible, while other threads bid:

```cpp
for (int64_t budget = wanted; !bidder.set_budget(budget);) {
  pacer_Totals totals = bidder.totals();
  budget = std::max(wanted, totals.spent + totals.reserved);
}
```

Open bids that then lose free money for new ones, so run it again as their notices come. To stop a campaign outright, stop offering.

- **Restart with the budget that the day began with.** Each change that's taken is a journal entry of kind `budget`, with the amount in `money`, and a restart takes them in their turn. Your journal has to save and read back that kind.
- **A cut keeps nothing back for late wins.** One that comes afterward is still charged, and can cause an overrun.
- **A change rebuilds the curve,** however many bids there are. That took 0.2 µs for 24 slots of traffic, and 0.5 ms for 86,400.

## Shares and floors
With shares, the pacer saves money by bidding less, and only enters fewer auctions once the share is down to `least_share` or a limit is turning bids away. Shares are in ten-thousandths, and `bidder.share()` reads the current one. A bid that would be 0 or under the offer's floor is passed as `below_floor`, and is never raised to meet it. In C, the call with a floor is `pacer_Pacer_offer_with_floor`.

Lower bids win less often, so there are many more of them. This is the demo's second-price day of 5 million opportunities, without its outage:

| `least_share` | Value won | Bids | Memory | Journal entries | Most reserved on the hour | Value won at first price |
|-|-:|-:|-:|-:|-:|-:|
| No shares | $1,586 | 0.2 million | 11 MB | 0.4 million | $2 | $1,041 |
| 8,000 | $1,807 | 0.4 million | 22 MB | 0.9 million | $3 | $1,262 |
| 7,000 | $1,970 | 0.9 million | 45 MB | 1.8 million | $4 | $1,434 |
| 6,000 | $2,125 | 4.5 million | 230 MB | 9 million | $8 | $1,667 |
| 1,000 | $2,114 | 4.6 million | 230 MB | 9 million | $8 | $1,715 |

- **Memory.** Each bid takes about 50 bytes, won or lost. With a low `least_share`, nearly every opportunity can get a bid, so set `expected_bids` to the day's opportunities.
- **Journal.** Each bid makes two entries, or three if it's a late win. Each is saved under Bidder's lock, and a restart replays them all. The busiest hour above writes about 200 a second.
- **Reserved money.** More bids are open at once, and each counts in full against the window and the lead. When they fill either, the threshold rises, and the share gains less. If the rate is already tight or notices are slow, shares can leave more of the budget unspent: up to 5% more in a few of 400 simulated markets. So give `max_per_window` and `lead_ms` more room.

**To choose `least_share`,** decide how many bids you can afford. If that's one for every opportunity, use 1,000, and a campaign as large as the demo's finds its share. Otherwise begin near 8,000 and lower it day by day, since the number of bids climbs steeply as it nears the share that the pacer would find. If most auctions have a floor at some share of their value, don't go below that, or the pacer will alternate between bidding on everything and on nothing.

**A small campaign in a large market doesn't find the share,** so too low a `least_share` can be worse than none. On a day like the demo's, $10 at $0.20 in ten minutes wins $22 or $23 of value with 1,000, $24 without shares, and $32 with 4,000. Begin such a campaign near 8,000, and only lower that while the value won keeps rising.

Set `starting_share` to yesterday's usual share, or else to 10,000. A restart begins there again. With a 15-minute lead and steady offers, the share takes about a minute to halve or double at its fastest.

## Limits to plan for
- **Report a result for every bid.** An unanswered one stays reserved all day. If the exchange sends no loss notices, report the losses yourself.
- **Report a loss early only if you can bear an overrun.** A *late win*, which follows a reported loss, is charged, but its money may have gone to other bids. What the budget can't cover is the totals' `overrun`, so the bill is `spent` plus `overrun`. Bidding stops until freed money has paid it off. The bill, or a window, can end up over its limit by as much as the late wins that were still to come.
- **A win above its bid is refused** as a `bad_price`. If the exchange bills it anyway, the totals don't show it.
- **Money counts toward the rate at the time of its bid.** So a backlog of notices can raise `spent` faster than the rate.
- **The rate doesn't span two days.** A window across midnight can take twice `max_per_window`.
- **Use the server's own steady clock, and never a time from a request.** The pacer believes a jump ahead, and stays there with one window's money until the clock catches up. That can stop a campaign for the day, even across a restart if that offer got a bid.
- **The pacer copes with silences of up to 20 minutes between spells of traffic,** under a 15-minute lead. It can't tell one from an outage, and has one rule for both: once it's further behind than the money that's due in the next `lead_ms`, it catches up as fast as its steps and limits allow. So each spell ends about a lead behind the curve, and the day spends at least 97%, if the traffic and the rate have room. Longer silences are made up too, but nothing is spent ahead of one, so the day's last goes unspent. A spell every hour spent 97%, and one every two hours 93%. If you know when they come, mark them in `traffic`. Open bids count in full here, so with shares and notices as slow as the spell, one day spent 95%.
- **Catching up buys dearer wins.** In simulated markets, the hurry after an outage usually cost little value, but with shares and a generous rate it could cost over 10%. A lower maximum rate spreads it out.
- **A restart may change the cap, the rate, the traffic, the shares or `lead_ms`, but only new bids are held to them.** Restored bids count in full, so offers are passed until the window has room and the curve has caught up. A lower budget is refused if any bid in the journal, even a lost one, wouldn't have fitted it. A higher one is refused if it makes a journaled change into a cut below what was then spent and reserved, which only happens to one that left an overrun.
- **The best opportunities come first, even if their open bids fill the window.** If they're won for far less than their bids, much of the budget stays unspent. A lower `max_bid` avoids that. Keep it well under a lead's money too, since opportunities whose bids don't fit the curve raise the threshold past all the others.

## What's proved
These hold for any calls, with any numbers and at any share. The *bill* is the sum of the accepted wins' prices, and a *late win* is one that follows a reported loss.

**The budget**
- `reserved` is the sum of the open bids, and `spent` plus `overrun` is the bill. `spent` plus `reserved` never exceeds the current budget.
- Only a late win can take the bill plus `reserved` over the budget, or further over it. The excess is the `overrun`, which `spent` leaves out.
- During an overrun, no money is available, and no bid is placed or restored. An opportunity that would otherwise be considered is passed as `out_of_budget`.
- A new budget is taken exactly when it's no lower than the current one, or covers the bill and the open bids. The totals then go by it, and the curve is the one that a new pacer would have with it.
- A change of budget leaves the bids, the clock, the threshold, the share and the other settings alone. A refused budget changes nothing, and nor does the same one. No other call changes the budget or the curve.

**Wins and losses**
- A bid's money stays reserved until a notice for it is accepted, and no notice is refused for being late. A loss frees all that its bid reserved.
- A bid's first win at a price from 0 to its amount is charged, even after a loss, unless a 64-bit total would overflow. No other win is.
- A won bid never changes again, and a lost one can only be won.
- A repeated or refused notice changes nothing at all, and nor does a restored bid that's refused.

**New bids**
- An opportunity is *considered* if it's in the day, hasn't had a bid, and reaches the threshold. It gets a bid exactly when it's considered, and its bid is positive, meets the floor, and fits the rate and the curve.
- The bid is exactly the least of the value's share, `max_bid`, `max_per_window` and the money available. The share is the one from before the offer.
- An opportunity is passed as `below_floor` exactly when it's considered and money is available, but its bid would be 0 or under the floor. A floor of 0 or less is the same as none.
- **The rate.** No new bid takes what the bids of any `window_ms` cost or reserve past `max_per_window`. Only a late win or a restored bid can.
- **The curve.** No new bid takes the bill plus `reserved` past what the curve has due `lead_ms` later.

**Pacing**
- At every millisecond, the curve has due the budget's part for the traffic expected so far, or less than two units under it. Under any one budget, what's due never falls.
- If the last slot expects traffic, the whole budget isn't due until the day ends. Bids can still use it up as much as `lead_ms` sooner.
- The share is always from `least_share` to 10,000, and is always 10,000 in a campaign without shares.
- Only an offer moves the threshold or the share, each by at most a sixteenth and a unit. They only move at a *review*, and there are at most 180 of those in any `lead_ms`.
- While the bill plus `reserved` is further behind the curve than the money that's due in the next `lead_ms`, a review doesn't lower the share. It only raises the threshold if it judges that a limit held bids back, and that judgment is only tested.
- An offer that's passed as `below_floor` never raises the threshold. If the share is 10,000, it leaves the steering exactly as it was.

**Restarts and crashes**
- A new pacer with the same starting budget and day accepts another's bids, accepted notices and changes of budget, if they come in their order and before any offer. It then has the same budget, bids and totals, whatever its other settings are.
- Nothing overflows or panics, though running out of memory aborts the process. A notice never allocates.

No rule depends on a check of its own answer at run time.

### Where the proofs stop
- They don't say that the budget gets spent. A threshold that stayed too high, or a share that stayed too low, would leave it unspent and keep every rule above.
- They don't say that an overrun is small. It can be as large as all of the late wins together.
- A win that's refused, such as one above its bid, isn't in the bill even if the exchange charges for it.
- Time is what the server says it is. A bid is placed at the latest time that the pacer has taken in, which can be later than its own offer's. The rate and the curve go by that time.
- A restored bid is held to the budget, but not to the rate, `max_bid`, the curve, a share or a floor.
- They're about one pacer, so the rate isn't kept across two days, and a restart puts the threshold and the share back to their starting values. Saving the journal and giving it back is the server's job.
- They cover the Stet library, and assume that no call on a pacer overlaps one that edits it. They also assume that every call reaches the copy of the library that made the pacer. Bidder sees to both, and is only tested.

## What's only tested
- How well the threshold steers. In simulated days with enough traffic and notices up to a minute late, spending stays within 0.5% of the budget from the curve at every hour, and makes up a three-hour outage. With up to half of the wins reported as losses five minutes before their notices, the bill stays within 1% of the budget from the curve. Bursts that fill up to a quarter of the windows, or bids that are too big for one, leave at most 1% unspent, where notices are prompt and the other traffic could spend the budget twice over. The pace that it aims for, its hurry at the end of the day and its estimate of what open bids will cost, late wins included, each have tests too.
- How well the share steers. On the demo's day, shares win at least 25% more value at second price and 50% more at first, within $10 of the curve at every hour. The budget still gets used after an outage, with four times the traffic, with bursts or slow notices, and when every bid starts under its floor. Which way a review moves the share is proved, given its judgment of whether bids outran the pace or spending is behind, but that judgment is only tested.
- How well spending follows a new budget. On the demo's day, with shares or without, a change to $1,200 or $800 at noon is within $10 of the new curve from 14:00, and at least 99% of it is spent.
- That spells of 30 seconds to 5 minutes, with silences of up to 20 minutes and prompt notices, each end within one and a half leads of the curve. The day spends at least 97%, and still passes half of its offers for better ones.
- That a flat price, or a mix of two values, spends at least 99% under a window that's no longer than the time between reviews, with a rate of 1.2 to 3 times the curve's pace. By hand, at 1.2 times and with an hour's lead, a window of about one to three reviews spent 97% at a flat price, and 92% with a few better offers.
- That a day whose `traffic` ends in zeros answers just as one that ends at closing time. Office hours with an outage or a top-up near closing time spend at least 99%.
- That the steering doesn't change by accident. Three simulated days have to give their recorded answers.
- Which reason is given for a refused notice, or for a pass other than `below_floor` when there's no overrun.
- That no offer allocates until there are more than `expected_bids` bids, and that none has to build the table's index. The times and sizes above were measured by hand.
- The C++ code: what it journals, that it stops when the journal fails, which histories it refuses, that every call takes the lock, and that a shared library or a plugin gets the same answers as the server.
