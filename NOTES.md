# Notes

## Open questions
None.

## Rules that must always hold
1. A delivery that I've already received is never counted again as incoming. If I've booked it in under
   an id that its line lists, that holds up to the listed quantity, however far the supplier's records
   lag. README.md gives the limits for what's matched by total.
2. Expired stock never covers demand.
3. An order without a promised date never covers demand, and a promised one doesn't before its date.
   The plan only counts on either sooner where it tells me to chase it.
4. No unit is counted twice. The forecast uses each once, taking the lots that expire first. The report
   never counts on one to cover two shortages, and the plan counts no delivery twice.
5. Lending a substitute never leaves that item short for its own needs.
6. Every unit of demand that nothing covers shows up in a shortage, counted in single items.
7. If a server fails or sends something unreadable, or the storeroom lists no items, I get an error,
   and never an all-clear.
8. If everything in the plan arrives on its "Needed by" date, and the other due deliveries come as
   promised, no supply runs short or has to borrow.
9. No new order is too large: with one pack fewer, or one item if there are no packs, that supply's own
   stock would fall short.
10. `--plan` changes neither the report above the plan nor the exit code.
11. The report and the plan are the same whichever of its codes a supply's records carry, and however
    often its item lists that code.
12. Leaving out a supply's unused weeks never lowers its running total of demand, and changes no other
    supply's.

## Other rules
**Days**
- Today is the machine's local date, or that of `TZ`. `TZ=localtime` is refused, with exit code 2.
- All of today's demand is taken to be still ahead.
- Each weekday needs that weekday's average over the weeks that are averaged.
- A delivery covers the day that it's promised for, and a lot the day that it expires.
- Demand that goes unmet isn't carried over to the next day.
- A shortage lasts until a day's need is met in full. A day with no need doesn't end it. A supply's
  later shortages say "again" in place of their days of cover.

**Deliveries**
- Where receipts are matched by their line's total, what the supplier hasn't recorded yet comes off the
  earliest promises from today on. As much of that as an overdue promise would explain is offered for
  chasing, as "may have come already". The line's other deliveries are taken to keep no longer than the
  earlier ones that the receipts could have been for.
- A line's undated units are one part, except that each delivery with an expiry is a part of its own.
- A delivery that's booked in between the reading of the lots and of the receipts is missed by that run,
  which may warn needlessly. The next run has it.
- For "Out of stock and on order", a part counts even if it has expired, and a delivery that's due today
  isn't yet stock.

**Substitutes**
- A substitute stands in one for one. Approval goes one way, and doesn't pass on to a substitute's own
  substitutes.
- A substitute's own needs reach to the end of the forecast. So a longer forecast can lend less, and
  show an earlier shortage for the borrower.

**What to chase**
- The report's order to chase is the supply's own part that would cover most of the shortage before it
  expires. Ties go to one that's said to be delivered, then the earliest date, then one with no date. A
  part that's already used up by the shortage's last day, or expires before its first, is never named.
- For a later shortage, a part counts only for the units left after what it would cover of the earlier
  shortages that it's named for. It's still printed at its full size.
- A shortage's dates and size assume that nothing is chased. So chasing a promised part for one shortage
  can leave less for the days after its promised date. The plan allows for that.

**The servers**
- Besides those that README.md gives, a record is bad if it has a negative quantity, a pack of unknown size
  or more than a trillion items, or if it's a receipt that doesn't name exactly the order that was asked for.
- A record is also bad if its id isn't text, or if its list has already had that id, item code or order
  line. Each order's receipts are a list of their own, so a receipt's id may come again under another
  order. A delivery's id that's repeated on a line is refused even if the line's code isn't an item.
- A call is tried up to three times, for 10 seconds each. A page can be up to 16 MiB. A list that
  goes on after 1,000 empty pages in a row is refused.
