# Notes

## Open questions
SPEC.md is a brief, so these were decided here. The owner should confirm them.

- **What do the two servers' APIs look like?** The spec gives none, so README.md defines them. Real
  servers will need src/storeroom.stet and src/supplier.stet adapted.
- **How far ahead do a substitute's "own needs" reach?** To the end of the forecast, and not just
  that day. So a longer forecast can lend less, and show an earlier shortage for the borrower.
- **Does a delivery cover the day that it's promised for, and a lot the day that it expires?** Yes to
  both.
- **Does a promise whose date has passed still count?** No. It's treated as having no date, and is
  offered for chasing.
- **How does past usage become demand?** Each weekday needs that weekday's average over the past
  weeks. A supply that was new or out of stock in those weeks is therefore underestimated.

## Rules that must always hold
1. A delivery that I've already received is never counted again as incoming.
2. Expired stock never covers demand.
3. An order without a promised date never covers demand, and a promised one doesn't before its date.
4. No unit is used twice, and the lots that expire first are used first.
5. Lending a substitute never leaves that item short for its own needs.
6. Every unit of demand that nothing covers shows up in a shortage, counted in single items.
7. If a server fails or sends something unreadable, I get an error, and never an all-clear.
