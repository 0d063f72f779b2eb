# Notes

## Open questions
SPEC.md is a brief, so these were decided here. The owner should confirm them.

- **What do the two servers' APIs look like?** The spec gives none, so README.md defines them. Real
  servers will need src/storeroom.stet and src/supplier.stet adapted.
- **How far ahead do a substitute's "own needs" reach?** To the end of the forecast, and not just
  that day. So a longer forecast can lend less, and show an earlier shortage for the borrower.
- **Does a delivery cover the day that it's promised for, and a lot the day that it expires?** Yes to
  both.
- **Does a promise whose date has passed still count?** No. It's treated as having no date, and is
  offered for chasing.
- **How does past usage become demand?** Each weekday needs that weekday's average over the past
  weeks. A supply that was new or out of stock in those weeks is therefore underestimated.
- **Should a substitute's order be offered for chasing?** It isn't. So a shortage can say "none would
  help, so order more" while an overdue order of its substitute would cover it.
- **Should a code that's in use, but isn't among the storeroom's items, fail the run?** It's only named
  at the end, so the exit code can be 0 though its demand wasn't forecast. The other choice is exit
  code 3, and then one retired code would stop every report.

## Rules that must always hold
1. A delivery that I've already received is never counted again as incoming. If I've booked it in under
   its id, that holds however far the supplier's records lag. README.md gives the limit for receipts
   that are matched by total, and that guess isn't to be sharpened.
2. Expired stock never covers demand.
3. An order without a promised date never covers demand, and a promised one doesn't before its date.
4. No unit is used twice, and the lots that expire first are used first.
5. Lending a substitute never leaves that item short for its own needs.
6. Every unit of demand that nothing covers shows up in a shortage, counted in single items.
7. If a server fails or sends something unreadable, or the storeroom lists no items, I get an error,
   and never an all-clear.

## Other rules
- Today is the machine's local date, or that of `TZ`. All of today's demand is taken to be still ahead.
- Demand that goes unmet isn't carried over to the next day.
- A shortage lasts until a day's need is met in full. A day with no need doesn't end it. A supply's
  later shortages say "again" in place of their days of cover.
- Any excess of promises over the order comes off the earliest promises.
- Where receipts are matched by their line's total, what the supplier hasn't recorded yet comes off the
  earliest promises from today on. As much of that as an overdue promise would explain is offered for
  chasing, as "may have come already". The line's other deliveries are taken to keep no longer than the
  earlier ones that the receipts could have been for.
- What the supplier calls delivered, but the storeroom hasn't booked in, covers nothing.
- A delivery that's booked in between the reading of the lots and of the receipts is missed by that run,
  which may warn needlessly. The next run has it.
- A substitute stands in one for one. Approval goes one way, and doesn't pass on to a substitute's own
  substitutes.
- When supplies compete for a substitute, the earlier day gets it, and then the lower code. This doesn't
  search for the sharing that would leave the least unmet.
- The order to chase is the supply's own undelivered part that would cover most of the shortage before
  it expires. Ties go to one that isn't booked in, then the earliest date, then one with no date. A part
  that's already used up by the shortage's last day, or expires before its first, is never named.
- A line's undated units are one part, except that each delivery with an expiry is a part of its own.
- Supplies with no recent usage, and codes that aren't among the storeroom's items, are named at the end
  of the report.
- One bad record stops the whole report: a repeated id, a negative quantity, a pack of unknown size, more
  than a trillion items, or a receipt that doesn't name exactly the order that was asked for.
- A call is tried up to three times, for 10 seconds each. A page can be up to 16 MiB. A list that
  goes on after 1,000 empty pages in a row is refused.
