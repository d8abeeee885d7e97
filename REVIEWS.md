# Reviews

## 2027-01-07, at d334436
No money was miscounted, and no limit was broken. There are three bugs, and each leaves budget unspent without warning.

Tried, through Bidder on a release build:
- 20 million random calls against a separate model, with numbers up to the 64-bit limits, floors, shares, late wins, changes of budget, and a million restarts under other settings. Every answer and total agreed.
- Four threads that bid, repeated their notices and changed the budget, and then a restart. The books matched the bill.
- 5 million bids at one instant, under seven patterns of auction ids. No offer with its notice took over 0.2 ms, and the offer that then emptied the window took under 8 ms.
- Journals that were cut short, had an entry twice, or saved an entry and then threw. The demo with odd options.
- Over 160 simulated days, with ties, thin or intermittent traffic, very large values, floors, slow notices, outages, top-ups, cuts, and leads from 1 ms to more than the day.

### Bugs
In each, the day runs from 0 to 86,400,000 ms, `traffic` is {1}, `lead_ms` is 900,000, `starting_threshold` is 1, and there are no shares or floors. There's an offer at every `t` that's a multiple of 10 ms, with `t` as its id. Every bid wins at once, so none is ever open at an offer. An *ordinary* value is `1 + (t / 10 * 7919) % 10000`. On each input, simply bidding whenever the budget, the curve and the rate allow spends at least 99.7%.

**1. If the opportunities are all worth the same, a campaign with a short window only gets about half of its maximum rate.**
- Input: the budget is 864,000,000, which is 10,000 a second. `max_bid` is 1,000, and the rate is 15,000 in 1,000 ms. Every offer is worth 1,000, and wins at 1,000.
- Right answer: nearly all of the budget is spent. The rate is 1.5 times the curve's pace, the traffic is ten times it, and there's nothing better to wait for. With values of 999 more than ordinary, and so the same bids and prices, it does spend 100.0%.
- Seen: 676,415,000 (78%). It's behind all day, yet passes 4.2 million offers as `low_value`. With a rate of 12,000, it spends 63%.
- Catching up suffers too. With a rate of 30,000 and no offers from 09:00 to 18:00, the rest of the day runs at 52% of the maximum, and ends at 76% of the budget. NOTES.md says "somewhat under the maximum rate", and 83% of it would have been enough.

**2. Opportunities whose bids are too big for the curve shut out all the others.**
- Input: the budget is 1,000,000,000, `max_bid` is the largest number, and the rate is 100,000,000 in 3,600,000 ms. The offer at each whole second is worth 1,000,000,000, and the rest are ordinary. A win costs its bid, up to 10,000.
- Right answer: at least 99% is spent. README.md says that bids too big for a window "leave at most 1% unspent, where notices are prompt and the other traffic could spend the budget twice over". Here it could do so over 40 times. The warning that the best opportunities come first is about open bids, and there are none.
- Seen: 934,507,568 (93%), and 41% by noon.
- With a rate of 1,000,000,000, it spends 26,043,035 (2.6%). No large opportunity gets a bid before 23:45, but at noon the threshold is 1,019,771,142, and nothing more is spent until the last quarter of an hour.

**3. If the traffic comes in short spells with silence between them, as in ad breaks, spending stays hours behind the curve.**
- Input: the budget is 1,000,000,000, `max_bid` is 20,000, and the rate is 20,000,000 in 600,000 ms, as in README.md. Ordinary offers come only in the first minute of every ten. A win costs its bid.
- Right answer: spending stays near the curve, and uses nearly all of the budget. Every hour has the same traffic, as `traffic` says, and it could spend the budget four times over. pacer.h says that `lead_ms` is about how long it takes to get back on the curve.
- Seen: 408 million by noon, which is over two hours behind, and 908,210,619 (91%) in the end. It passes 725,687 offers as `low_value`, and none as `at_max_rate`.
- With one minute in twenty, it spends 80%. Shares don't help. More lead, which README.md suggests for unspent money, makes it worse: 76% with an hour's lead and one minute in ten. It does spend 99.9% if `traffic` marks each spell to the minute.

### For the owner to decide
These look deliberate, and all but the last are in README.md or NOTES.md. Each was tried, and could hurt a user. The settings are those of the ticket's cases, with a budget of 1,000.
- **A cut below what's spent and reserved is refused, and the campaign goes on at its old budget.** After a win at 300, a budget of 200 is refused, and the next offer gets 600. An advertiser who cuts too deep thus spends more than one who cuts to 300. The ticket only refuses a negative budget. This is the open question in NOTES.md.
- **Late wins can take the bill to any multiple of the budget.** Ten bids of 600, each reported lost and later won, make a bill of 6,000. A cut to 0 is also taken while a lost bid can still be won.
- **A win above its bid isn't counted at all.** A bid of 600 that's won at 601 shows nothing spent, and stays reserved.
- **One wrong time can stop a campaign for the day.** With a budget of 10,000, bids of 600 at time 999,999 and 400 at time 1 are won. An offer at time 500,000 is then `at_max_rate`.
- **The rate doesn't span two days.** Two days' pacers bid 2,000 in 2 ms, under a rate of 1,000 in 100 ms.
- **A restart under a higher budget can be refused.** A history whose top-up to 1,100 left an overrun is taken under 1,100, but not under 1,150.
- **A bid that the journal saves before it throws is never sent, but is reserved after the restart.** It stays so all day, unless the server reports its loss. bidder.hpp only says to give the new Bidder the notices and budgets that threw.

## 2027-01-07, a second review, at 6dd9913
This looked where the first didn't, and found three more bugs. One miscounts money, but only if the library is linked twice, and two leave budget unspent. The code hasn't changed since the first review, so its bugs are still open.

Tried, through Bidder on a release build:
- The C++ side: a Bidder shared with a shared library or a plugin, four threads making their first pacers at once in 3,000 processes, other rounding modes and floating-point traps, and refused campaigns and histories under valgrind. Only the first went wrong.
- About 3,000 random markets, each with shares and without, against a bidder that takes whatever the limits allow. They mixed office hours, three kinds of floor, rivals who follow the value, caps under the value, losses slower than wins, outages and changes of budget. I traced only eleven of the outliers hour by hour.
- The same day with and without offers whose floors can't be met, and restarts under another budget.
- README.md's loop for a cut, while three threads bid, which ended within three tries. Its memory per bid, its pause for growth, and its table's bids and values were right.

### Bugs
The *ticket's settings* are those of TICKET.md's cases, with a budget of 1,000. The *usual settings* are a day from 0 to 86,400,000 ms, `traffic` of {1}, a `max_bid` of 20,000, a rate of 20,000,000 in 600,000 ms, a `lead_ms` of 900,000, a `starting_threshold` of 1, and no shares.

**1. If the server and one of its shared libraries each link libpacer.a, a Bidder that they share charges a win twice, and then can't restart.**
- Input: mod.cpp includes bidder.hpp, and has two functions that call `offer` and `record_win` on a `Bidder &`. server.cpp makes the Bidder, with the ticket's settings and a journal. Neither build gives a warning under `-Wall -Wextra`:

      c++ -std=c++20 -O2 -Idist/c -Ihosts/cpp -fPIC -shared mod.cpp dist/c/libpacer.a -o libmod.so
      c++ -std=c++20 -O2 -Idist/c -Ihosts/cpp server.cpp ./libmod.so dist/c/libpacer.a -pthread

  The server offers auctions 1 to 100 at time 0, each worth 5, and records a win at 5 for each. The module then repeats each offer and its win.
- Right answer: each offer is `already_entered`, each win is `repeated`, and 500 is spent (SPEC.md, and rule 2 in NOTES.md). That's what happens if mod.cpp is linked into the server itself, or if both use a `--shared` build.
- Seen: 100 second bids, 100 accepted wins, and 1,000 spent. A restart from that journal throws "journal entry 200 doesn't fit".
- If the server only bids and the module only reports the wins, all 100 are `unknown_auction`, and nothing is spent. The same happens in a plugin that's loaded by `dlopen`.
- A small trial hides it, since it works at `-O0`, and with up to 8 bids if `expected_bids` is 0. The archive is the only build that README.md gives, and the server doesn't link if the module leaves it out. pacer.h only says to pass a handle "if the library made it", and I found no warning about two copies there, in README.md or in the toolchain's pages on C.

**2. A pass for a floor can raise the threshold, so auctions that the campaign can't enter cost it ones that it could.**
- Input: the ticket's settings, with a `starting_threshold` of 100. A, worth 100, gets 100 at time 0 and wins at 100. B, worth 700 with a floor of 601, is `below_floor` at time 6,000. C, worth 100, is offered at time 500,000.
- Right answer: C gets 100, as it does if B is never offered. NOTES.md says that such a pass "is never a reason for the threshold to rise", and README.md lists "passes for a floor don't raise the threshold" as tested.
- Seen: B takes the threshold to 107, and C is `low_value`, with spending 400 behind the curve.
- Over a day: the usual settings, with a budget of 50,000,000. In the first 4 seconds of every 5 minutes, there's an offer every 100 ms. The `i`th of the day, from 0, is worth `1 + (i * 7919) % 10000`, and a bid wins at once at its amount. That spends 49,992,320. Now add an offer at each whole second between those spells, worth 30,000 with a floor of 25,000. All of those are `below_floor`, 270 of them raise the threshold, and the day spends 34,438,392 (69%).

**3. If `traffic` ends in zeros, as for office hours, an outage or a top-up near closing time isn't made up, though the rate has room.**
- Input: the usual settings, with a budget of 1,000,000,000 and a rate of 200,000,000 in 600,000 ms. `traffic` has 24 slots, which are 1 from 09:00 to 17:00, and otherwise 0. In those hours, there's an offer at every `t` that's a multiple of 10 ms, worth `1 + (t / 10 * 7919) % 10000`, and a bid wins at once at its amount. At 16:45, the budget is set to 1,200,000,000.
- Right answer: nearly all of it is spent. The traffic is just as the campaign said, and NOTES.md says that a top-up or an outage is made up "at somewhat under the maximum rate". The same offers spend 1,199,867,102 if the day is given as 09:00 to 17:00, with `traffic` of {1}.
- Seen: 1,128,190,196, so over a third of the top-up is left. After 16:45, it uses about half of the rate, and passes 72,112 offers as `low_value` and none as `at_max_rate`.
- More lead makes it worse. With an hour's lead, no offers from 14:00 to 16:00 and no top-up, it spends 91%. With that lead, no outage and a top-up to 2,000,000,000 at 16:00, it spends 84%. The shorter day spends 100.0% in both.

### For the owner to decide
These follow from README.md and NOTES.md, and aren't in the first review's list. Each was tried, and could hurt a user.
- **A restart under a higher budget isn't journaled, so the next restart can be refused.** With the ticket's settings, win 300, restart under 2,000, and win 600 twice. A restart "with the budget that the day began with", as README.md says to do, then throws "journal entry 4 doesn't fit".
- **A restart under a lower budget is silently undone by any journaled change, even one to the same budget.** Win 300, set the budget to 1,000 again, and restart under 400. The budget reads 1,000, and the next offer gets 600.
- **"The best opportunities come first" also holds when the cap keeps them from winning, and then README.md's advice to lower `max_bid` backfires.** Take the usual settings, a budget of 1,000,000,000, and bug 3's offers all day. A rival bids 60% of each value, a win costs that, and notices take two minutes. A `max_bid` of 20,000 spends 99.9%, but one of 2,000 spends 88%, where bidding whenever the limits allow spends 99.8%. In the worst random market, whose bids seldom won, it was 4% against 99%.
