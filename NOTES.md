# Notes

## Open questions
None.

## Rules that must always hold
1. Money spent plus money reserved for unanswered bids never exceeds the current budget, to the unit. Only a late win, which is one after a reported loss, can cause an overrun, and no bid is placed while there is one.
2. An auction gets at most one bid, and every accepted win is charged exactly once, however often its notice arrives and whichever part of the server calls the Bidder. So spent plus overrun is the bill, also after a restart.
3. No new bid takes a window past the maximum spending rate, even while catching up after an outage. Late wins and restored bids count in full, and nothing but those two can overfill a window.
4. The share stays between `least_share` and 10,000. No new bid exceeds that share of its opportunity's value or the campaign's cap, or is below its floor.
5. The budget lasts the day: no new bid commits money further ahead of the traffic curve than the campaign allows, counting late wins and restored bids.
6. The budget gets used: a worthwhile opportunity whose bid meets its floor and fits every limit gets that bid, and a lost bid's money comes back, once any overrun is paid off.
7. These rules hold at any share, and a journal restores to the same totals under any shares.
8. A cut to less than `spent` plus `reserved` is refused, and the campaign goes on under its old budget. That includes a cut to 0 that's meant to stop it, and any cut during an overrun.
9. A restart from the journal, with the settings that the day began with, comes back with the same budget and totals.
10. No limit gives way to get the money spent: not the budget, the rate, the curve, the cap or a floor.
11. An offer that's passed as `below_floor` never raises the threshold.

## Other rules
- An unanswered bid stays reserved until the server reports its result.
- A win above its bid is refused, and nothing is charged.
- Money counts toward the rate at the time of its bid, and not of its notice.
- The rate doesn't span two days.
- The best opportunities come first, even if their open bids fill the window and budget stays unspent.
- Shares are in ten-thousandths. If `least_share` and `starting_share` are both 0, the share is always 10,000. Otherwise they need 1 ≤ `least_share` ≤ `starting_share` ≤ 10,000, or the campaign is refused as `share`, after every other reason.
- The value's share is the value times the share over 10,000, rounded down. The threshold is compared with the full value.
- A bid is the least of the value's share, `max_bid`, `max_per_window` and the budget that's left. If that doesn't fit the curve or the current window, it's a pass and not a smaller bid.
- A bid that would be 0 or under its floor is passed as `below_floor`, and is never raised to meet it. That reason comes after `out_of_budget` and before `ahead_of_curve`. The pass takes in the offer's time, and the auction may be offered again. A floor of 0 or less is no floor.
- The server gives each auction a 64-bit id that's unique within the day.
- An accepted win is final, late or not. The same notice is then `repeated`, and another price or a loss is `conflicting`.
- A late win's price must be from 0 to its bid, and mustn't take spent, reserved and overrun together past the largest 64-bit total. Any other is a `bad_price`, and the bid stays lost.
- The bill is the sum of the accepted wins' prices. `spent` is the lesser of the bill and the budget less `reserved`, and `overrun` is the rest.
- While there's an overrun, an offer that reaches the threshold is passed as `out_of_budget`.
- The pacer believes a jump in the time. A time that's earlier than one already seen counts as the later one.
- An offer outside the day, or for an auction that has had a bid, is passed, and its time is ignored. Notices are accepted at any time.
- A slot with a weight of 0 adds no money, but doesn't forbid bids.
- The pacer aims to use the budget by the time that the expected traffic ends. Whatever is left or added after that is spent as fast as the threshold can fall and the limits allow.
- Money that an outage left unspent is made up at somewhat under the maximum rate, since open bids hold part of each window and the threshold can rise when one fills. What isn't made up before the day ends stays unspent.
- The threshold moves by about a sixteenth, at most 180 times in each `lead_ms`, and only on an offer. It rises if a limit turned a bid away, or if bids outran the pace while the share was at its least. Otherwise it falls if spending is behind and an opportunity was below it. For this, an unanswered bid counts for what recent bids have cost on average, late wins included, and never for more than its amount.
- Bids never count as outrunning the pace while the bill and the open bids together are further behind the curve than the money that comes due in the next `lead_ms`. That holds alike after a silence, an outage or a top-up.
- The share moves only at the threshold's reviews, after the offer's own decision, and by at most a sixteenth and a unit. It falls if bids outran the pace, and a limit alone never lowers it. Otherwise it rises if spending is behind, even while a limit is turning bids away, unless it's at its least and the threshold falls instead. Its step is about a sixty-fourth while bids are from four fifths of the pace to twice it.
- A `below_floor` pass only moves anything if spending is behind and the share is under 10,000. Any other verdict on earlier offers waits for the next offer that isn't one. A run of such passes doesn't keep shortening the time that the next bids' pace is measured over. Time without offers is no reason for the threshold or the share to move.
- A burst that fills some of a review's windows isn't a reason for the threshold to rise, if half as much money was passed as too low in the other windows. Nor is a bid that the rate turns away for being more than all of its window's bids together.
- If `window_ms` is at most a tenth of `lead_ms`, full windows only raise the threshold for opportunities that would still reach it. Those that the rate turned away have to make up for the bids that the step would have passed in the same windows, to within a sixteenth of the review's bids.
- A new budget is for the whole day, and may be set at any time and as often as the server likes. It's taken exactly when it's at least `spent` plus `reserved`, so a negative one never is, and the same or a higher one always is. A refused change changes nothing.
- The totals and the next offer go by the new budget. Added money pays off any overrun before any becomes available. A cut keeps nothing back for late wins that may still come.
- After a change, the curve is the one that the campaign would have had with that budget from the start of the day. A top-up is made up like an outage. If a cut leaves spending too far ahead, offers are passed until the curve catches up.
- A change of budget has no time of its own, and doesn't move the clock, the threshold, the share or any other setting.
- Every change that's taken is journaled, even one to the same budget. A restart begins from the campaign's own budget, and takes the changes in their turn, by the same rule. So under a higher budget than the day began with, it refuses a journaled top-up that left an overrun, if that's now a cut.
- A restored bid isn't held to the curve. If it's ahead, offers are passed until the curve catches up.
- A restored bid is taken back whatever the cap and the rate now are, and can be won at any price up to its own amount. It's refused if it's out of order, is there already, is outside the day, or doesn't fit the budget that was left at its turn, even if it was lost later.
- A bid that `restore_bid` refuses changes nothing, not even the clock.
- A restart restores the bids at their own amounts, but the threshold and the share begin again from `starting_threshold` and `starting_share`.
