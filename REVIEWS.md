# Reviews

## 2027-01-07, at d334436
No money was miscounted, and no limit was broken. There are three bugs, and each leaves budget unspent without warning.

Tried, through Bidder on a release build:
- 20 million random calls against a separate model, with numbers up to the 64-bit limits, floors, shares, late wins, changes of budget, and a million restarts under other settings. Every answer and total agreed.
- Four threads that bid, repeated their notices and changed the budget, and then a restart. The books matched the bill.
- 5 million bids at one instant, under seven patterns of auction ids. No offer with its notice took over 0.2 ms, and the offer that then emptied the window took under 8 ms.
- Journals that were cut short, had an entry twice, or saved an entry and then threw. The demo with odd options.
- Over 160 simulated days, with ties, thin or intermittent traffic, very large values, floors, slow notices, outages, top-ups, cuts, and leads from 1 ms to more than the day.

### Bugs
In each, the day runs from 0 to 86,400,000 ms, `traffic` is {1}, `lead_ms` is 900,000, `starting_threshold` is 1, and there are no shares or floors. There's an offer at every `t` that's a multiple of 10 ms, with `t` as its id. Every bid wins at once, so none is ever open at an offer. An *ordinary* value is `1 + (t / 10 * 7919) % 10000`. On each input, simply bidding whenever the budget, the curve and the rate allow spends at least 99.7%.

**1. If the opportunities are all worth the same, a campaign with a short window only gets about half of its maximum rate.**
- Input: the budget is 864,000,000, which is 10,000 a second. `max_bid` is 1,000, and the rate is 15,000 in 1,000 ms. Every offer is worth 1,000, and wins at 1,000.
- Right answer: nearly all of the budget is spent. The rate is 1.5 times the curve's pace, the traffic is ten times it, and there's nothing better to wait for. With values of 999 more than ordinary, and so the same bids and prices, it does spend 100.0%.
- Seen: 676,415,000 (78%). It's behind all day, yet passes 4.2 million offers as `low_value`. With a rate of 12,000, it spends 63%.
- Catching up suffers too. With a rate of 30,000 and no offers from 09:00 to 18:00, the rest of the day runs at 52% of the maximum, and ends at 76% of the budget. NOTES.md says "somewhat under the maximum rate", and 83% of it would have been enough.

**2. Opportunities whose bids are too big for the curve shut out all the others.**
- Input: the budget is 1,000,000,000, `max_bid` is the largest number, and the rate is 100,000,000 in 3,600,000 ms. The offer at each whole second is worth 1,000,000,000, and the rest are ordinary. A win costs its bid, up to 10,000.
- Right answer: at least 99% is spent. README.md says that bids too big for a window "leave at most 1% unspent, where notices are prompt and the other traffic could spend the budget twice over". Here it could do so over 40 times. The warning that the best opportunities come first is about open bids, and there are none.
- Seen: 934,507,568 (93%), and 41% by noon.
- With a rate of 1,000,000,000, it spends 26,043,035 (2.6%). No large opportunity gets a bid before 23:45, but at noon the threshold is 1,019,771,142, and nothing more is spent until the last quarter of an hour.

**3. If the traffic comes in short spells with silence between them, as in ad breaks, spending stays hours behind the curve.**
- Input: the budget is 1,000,000,000, `max_bid` is 20,000, and the rate is 20,000,000 in 600,000 ms, as in README.md. Ordinary offers come only in the first minute of every ten. A win costs its bid.
- Right answer: spending stays near the curve, and uses nearly all of the budget. Every hour has the same traffic, as `traffic` says, and it could spend the budget four times over. pacer.h says that `lead_ms` is about how long it takes to get back on the curve.
- Seen: 408 million by noon, which is over two hours behind, and 908,210,619 (91%) in the end. It passes 725,687 offers as `low_value`, and none as `at_max_rate`.
- With one minute in twenty, it spends 80%. Shares don't help. More lead, which README.md suggests for unspent money, makes it worse: 76% with an hour's lead and one minute in ten. It does spend 99.9% if `traffic` marks each spell to the minute.

### For the owner to decide
These look deliberate, and all but the last are in README.md or NOTES.md. Each was tried, and could hurt a user. The settings are those of the ticket's cases, with a budget of 1,000.
- **A cut below what's spent and reserved is refused, and the campaign goes on at its old budget.** After a win at 300, a budget of 200 is refused, and the next offer gets 600. An advertiser who cuts too deep thus spends more than one who cuts to 300. The ticket only refuses a negative budget. This is the open question in NOTES.md.
- **Late wins can take the bill to any multiple of the budget.** Ten bids of 600, each reported lost and later won, make a bill of 6,000. A cut to 0 is also taken while a lost bid can still be won.
- **A win above its bid isn't counted at all.** A bid of 600 that's won at 601 shows nothing spent, and stays reserved.
- **One wrong time can stop a campaign for the day.** With a budget of 10,000, bids of 600 at time 999,999 and 400 at time 1 are won. An offer at time 500,000 is then `at_max_rate`.
- **The rate doesn't span two days.** Two days' pacers bid 2,000 in 2 ms, under a rate of 1,000 in 100 ms.
- **A restart under a higher budget can be refused.** A history whose top-up to 1,100 left an overrun is taken under 1,100, but not under 1,150.
- **A bid that the journal saves before it throws is never sent, but is reserved after the restart.** It stays so all day, unless the server reports its loss. bidder.hpp only says to give the new Bidder the notices and budgets that threw.
