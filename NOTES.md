# Notes

## Open questions
Should a Bidder also keep its journal function's plugin loaded? Today it only keeps the copy of the library that made its pacer, which may be the server's even if a plugin made the Bidder. If that plugin is then closed, the next write to its journal crashes. README.md tells servers not to close it.

## Rules that must always hold
1. **Budget.** Money spent plus money reserved for unanswered bids never exceeds the current budget, to the unit. Only a late win, which is one after a reported loss, can cause an overrun, and no bid is placed while there is one.
2. **Charged once.** An auction gets at most one bid, and every accepted win is charged exactly once, however often its notice arrives and whichever part of the server calls the Bidder. So spent plus overrun is the bill.
3. **Rate.** No new bid takes a window past the maximum spending rate, even while catching up after an outage. Late wins and restored bids count in full, and nothing but those two can overfill a window.
4. **Value.** The share stays between `least_share` and 10,000. No new bid exceeds that share of its opportunity's value or the campaign's cap.
5. **Floor.** No new bid is below its floor, and an offer that's passed as `below_floor` never raises the threshold.
6. **Curve.** No new bid commits money further ahead of the traffic curve than the campaign allows, counting late wins and restored bids.
7. **No idle budget.** A worthwhile opportunity whose bid meets its floor and fits every limit gets that bid, and a lost bid's money comes back, once any overrun is paid off.
8. **Cuts.** A cut to less than `spent` plus `reserved` is refused, and the campaign goes on under its old budget. That includes a cut to 0 that's meant to stop it, and any cut during an overrun.
9. **Restarts.** A restart from the journal, with the same day and the budget that it began with, comes back with the same budget, bids and totals, whatever the shares and the other settings are.

## Other rules

### Offers
- An offer outside the day, or for an auction that has had a bid, is passed, and its time is ignored.
- Unless `least_share` and `starting_share` are both 0, they need 1 ≤ `least_share` ≤ `starting_share` ≤ 10,000, or the campaign is refused as `share`, after every other reason.
- The value's share is the value times the share over 10,000, rounded down. The threshold is compared with the full value.
- A bid that doesn't fit the curve or the current window is a pass, and not a smaller bid.
- The reason `below_floor` comes after `out_of_budget` and before `ahead_of_curve`. Such a pass takes in the offer's time, and the auction may be offered again.
- A slot with a weight of 0 adds no money, but doesn't forbid bids.

### Notices and restored bids
- Once a win is accepted, late or not, the same notice is `repeated`, and another price or a loss is `conflicting`.
- A late win that's refused is a `bad_price`, and the bid stays lost.
- `spent` is the lesser of the bill and the budget less `reserved`.
- A restored bid keeps its own amount, and can be won at any price up to that. It's refused if it's out of order, is there already, is outside the day, or doesn't fit the budget that was left at its turn.

### Steering
- The pacer aims to use the budget by the time that the expected traffic ends. Whatever is left or added after that is spent as fast as the threshold can fall and the limits allow.
- Money that an outage left unspent is made up at somewhat under the maximum rate, since open bids hold part of each window and the threshold can rise when one fills. What isn't made up before the day ends stays unspent.
- At a review, the threshold rises by about a sixteenth if a limit turned a bid away, or if bids outran the pace while the share was at its least. Otherwise it falls if spending is behind and an opportunity was below it. For this, an unanswered bid counts for what recent bids have cost on average, late wins included, and never for more than its amount.
- The share falls if bids outran the pace, and a limit alone never lowers it. Otherwise it rises if spending is behind, even while a limit is turning bids away, unless it's at its least and the threshold falls instead. Its step is about a sixty-fourth while bids are from four fifths of the pace to twice it.
- A `below_floor` pass only moves anything if spending is behind and the share is under 10,000. Any other verdict on earlier offers waits for the next offer that isn't one. A run of such passes doesn't keep shortening the time that the next bids' pace is measured over.
- A burst that fills some of a review's windows isn't a reason for the threshold to rise, if half as much money was passed as too low in the other windows. Nor is a bid that the rate turns away for being more than all of its window's bids together.
- If `window_ms` is at most a tenth of `lead_ms`, full windows only raise the threshold for opportunities that would still reach it. Those that the rate turned away have to make up for the bids that the step would have passed in the same windows, to within a sixteenth of the review's bids.
