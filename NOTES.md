# Notes

## Open questions
None.

## Rules that must always hold
1. Money spent plus money reserved for unanswered bids never exceeds the budget, to the unit. Only a late win, which is one after a reported loss, can cause an overrun, and no bid is placed while there is one.
2. Every accepted win is charged exactly once, however often its notice arrives. So spent plus overrun is the bill, also after a restart.
3. No new bid takes a window past the maximum spending rate, even while catching up after an outage. Late wins and restored bids count in full, and nothing but those two can overfill a window.
4. No new bid exceeds the opportunity's value or the campaign's cap.
5. The budget lasts the day: no new bid commits money further ahead of the traffic curve than the campaign allows, counting late wins and restored bids.
6. The budget gets used: a worthwhile opportunity that fits every limit gets a bid, and a lost bid's money comes back, once any overrun is paid off.

## Other rules
- An unanswered bid stays reserved until the server reports its result.
- A win above its bid is refused, and nothing is charged.
- Money counts toward the rate at the time of its bid, and not of its notice.
- The rate doesn't span two days.
- The best opportunities come first, even if their open bids fill the window and budget stays unspent.
- A bid is the least of the value, `max_bid`, `max_per_window` and the budget that's left. If that doesn't fit the curve or the current window, it's a pass and not a smaller bid.
- The server gives each auction a 64-bit id that's unique within the day. An auction gets at most one bid.
- An accepted win is final, late or not. The same notice is then `repeated`, and another price or a loss is `conflicting`.
- A late win's price must be from 0 to its bid, and mustn't take spent, reserved and overrun together past the largest 64-bit total. Any other is a `bad_price`, and the bid stays lost.
- The bill is the sum of the accepted wins' prices. `spent` is the lesser of the bill and the budget less `reserved`, and `overrun` is the rest.
- While there's an overrun, an offer that reaches the threshold is passed as `out_of_budget`.
- The pacer believes a jump in the time. A time that's earlier than one already seen counts as the later one.
- An offer outside the day, or for an auction that has had a bid, is passed, and its time is ignored. Notices are accepted at any time.
- A slot with a weight of 0 adds no money, but doesn't forbid bids.
- Money that an outage left unspent is made up at somewhat under the maximum rate, since open bids hold part of each window and the threshold rises whenever one fills. What isn't made up before the day ends stays unspent.
- The threshold moves by about a sixteenth, at most 180 times in each `lead_ms`, and only on an offer. It rises if bids outran the pace or a limit turned one away. Otherwise it falls if spending is behind and an opportunity was below it. For this, an unanswered bid counts for what recent bids have cost on average, late wins included, and never for more than its amount.
- A burst that fills some of a review's windows isn't a reason for the threshold to rise, if half as much money was passed as too low in the other windows. Nor is a bid that the rate turns away for being more than all of its window's bids together.
- A restored bid isn't held to the curve. If it's ahead, offers are passed until the curve catches up.
- A restored bid is taken back whatever the cap and the rate now are, and can be won at any price up to its own amount. It's refused if it's out of order, is there already, is outside the day, or doesn't fit the budget that was left at its turn, even if it was lost later.
- A bid that `restore_bid` refuses changes nothing, not even the clock.
- A restart restores the bids, but the threshold begins again from `starting_threshold`.
