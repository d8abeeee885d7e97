# Notes

## Open questions
- **What if a bid is never answered?** Its money stays reserved, since freeing it on a timer would let a late win break the budget. Where an exchange sends no loss notices, the server has to report the loss itself, or the lost bids hold their money all day.
- **What if a win costs more than the bid?** The notice is refused and nothing is charged.
- **When does money count toward the maximum rate?** At the time of its bid, and not of its notice, since the library can't control when notices arrive. So a backlog of notices can raise the spent total faster than the rate.
- **Is a restored bid held to the curve?** No, since its money was committed already, and refusing it would forget that. So if a restart changes the traffic or `lead_ms`, the campaign can be further ahead than the new settings allow. Offers are then passed until the curve catches up.
- **Does the maximum rate span two days?** No, since each day has its own pacer. A window that spans midnight can take up to twice `max_per_window`. The alternative is to hand a new pacer the last window of the old one.
- **What if the server's clock jumps ahead within the day and comes back?** The pacer stays at the later time, with one window's money, until the clock catches up. So one wrong time can stop a campaign for the day, even across a restart if that offer got a bid. The alternative is to refuse a jump, but the pacer can't tell one from an outage.
- **Should the best opportunities come before spending the budget?** They do, when their open bids fill the window. The threshold then rises above everything else, and if they're won for far less than their bids, much of the budget stays unspent. A lower `max_bid` avoids that. The alternative is to let cheaper bids take their room.

## Rules that must always hold
1. Money spent plus money reserved for unanswered bids never exceeds the budget, to the unit. Only a late win, which is one after a reported loss, can cause an overrun, and no bid is placed while there is one.
2. Every accepted win is charged exactly once, however often its notice arrives. So spent plus overrun is the bill, also after a restart.
3. No new bid takes a window past the maximum spending rate, even while catching up after an outage. Late wins and restored bids count in full, and nothing but those two can overfill a window.
4. No new bid exceeds the opportunity's value or the campaign's cap.
5. The budget lasts the day: no new bid commits money further ahead of the traffic curve than the campaign allows, counting late wins and restored bids.
6. The budget gets used: a worthwhile opportunity that fits every limit gets a bid, and a lost bid's money comes back, once any overrun is paid off.

## Other rules
- A bid is the least of the value, `max_bid`, `max_per_window` and the budget that's left. If that doesn't fit the curve or the current window, it's a pass and not a smaller bid.
- The server gives each auction a 64-bit id that's unique within the day. An auction gets at most one bid.
- An accepted win is final, late or not. The same notice is then `repeated`, and another price or a loss is `conflicting`.
- A late win's price must be from 0 to its bid, and mustn't take spent, reserved and overrun together past the largest 64-bit total. Any other is a `bad_price`, and the bid stays lost.
- The bill is the sum of the accepted wins' prices. `spent` is the lesser of the bill and the budget less `reserved`, and `overrun` is the rest.
- While there's an overrun, an offer that reaches the threshold is passed as `out_of_budget`.
- A time that's earlier than one already seen counts as the later one.
- An offer outside the day, or for an auction that has had a bid, is passed, and its time is ignored. Notices are accepted at any time.
- A slot with a weight of 0 adds no money, but doesn't forbid bids.
- Money that an outage left unspent is made up at somewhat under the maximum rate, since open bids hold part of each window and the threshold rises whenever one fills. What isn't made up before the day ends stays unspent.
- The threshold moves by about a sixteenth, at most 180 times in each `lead_ms`, and only on an offer. It rises if bids outran the pace or a limit turned one away. Otherwise it falls if spending is behind and an opportunity was below it. For this, an unanswered bid counts for what recent bids have cost on average, late wins included, and never for more than its amount.
- A burst that fills some of a review's windows isn't a reason for the threshold to rise, if half as much money was passed as too low in the other windows. Nor is a bid that the rate turns away for being more than all of its window's bids together.
- A restored bid is taken back whatever the cap and the rate now are, and can be won at any price up to its own amount. It's refused if it's out of order, is there already, is outside the day, or doesn't fit the budget that was left at its turn, even if it was lost later.
- A bid that `restore_bid` refuses changes nothing, not even the clock.
- A restart restores the bids, but the threshold begins again from `starting_threshold`.
