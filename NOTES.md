# Notes

## Open questions
- **What if a bid is never answered?** Its money stays reserved, since freeing it on a timer would let a late win break the budget. Where an exchange sends no loss notices, the server has to report the loss itself.
- **What if a win arrives after a loss, or costs more than the bid?** The notice is refused and nothing is charged, since that money may be promised elsewhere. If the exchange bills it anyway, the server has to take that up with the exchange.
- **When does money count toward the maximum rate?** At the time of its bid, and not of its notice, since the library can't control when notices arrive. So a backlog of notices can raise the spent total faster than the rate.

## Rules that must always hold
1. Money spent plus money reserved for unanswered bids never exceeds the budget, to the unit.
2. A win is charged once, however often its notice arrives.
3. No stretch of time takes more than the maximum spending rate allows, even while catching up after an outage.
4. No bid exceeds the opportunity's value or the campaign's cap.
5. The budget lasts the day: money is never committed further ahead of the traffic curve than the campaign allows.
6. The budget gets used: a worthwhile opportunity that fits every limit gets a bid, and a lost bid's money comes back.
