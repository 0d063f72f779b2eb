# Reviews

## 2027-01-07, at 0f251e3
**No bug found.** All runs were of the built program, against a local server.

### What was tried
- The ticket's six cases, 15 odd values of `old_codes`, and an item that's its own substitute by an old code.
- 3,000 generated storerooms, with old codes, packs, expiry, substitutes, split deliveries and named
  receipts. Every row of the report and the plan, and the exit code, matched a separately written model.
- Pages that are malformed, cut short, endless, dripped or just over 16 MiB, a repeated record, error
  statuses, one failing, flaky or hanging call among 40, and a delivery booked in during the run.
- Odd text in codes, names, orders and cursors, dates in the years 0 and 9999, a trillion items, time
  zones, bad options and a full disk.
- Size: 1,000 supplies that each borrow daily from three of 1,000 others, which get weekly deliveries.
  Six weeks take 0.6 s, and 52 weeks take 18 s, or 47 s if each lender also lists 100 used-up lots.

### Gaps for the owner to decide
README.md or NOTES.md allows each of these, and each could hurt a storekeeper. In the cases, G is used at
100 a day and comes in cases of 1,000, and the forecast is for days 0 to 41.

**A false all-clear, with exit code 0**
1. **A new supply's demand is averaged over weeks before it existed.** G has 1,000, and has only been used
   for the last 3 days. It would run out on day 10, but the report doesn't mention it. The same goes for a
   renumbered supply whose `old_codes` is missing or misspelled, though its old code is named as left out.
2. **Packs that changed with the code.** G has 5 cases under its old code, when a case held 500. They're
   counted as 5,000, though G is short from day 25 by 1,700.
3. **An early delivery with no id.** Of 5,000 ordered, 2,500 are called delivered but never came. The other
   2,500, promised for day 10, came early and are on the shelf. They're counted twice, though G is short
   from day 25 by 1,700. README.md's case of a rest that's listed under a new id gives an all-clear too.

**A plan that isn't enough, or buys too much**

4. **The plan may chase the delivery that has come already.** G has 1,000. Of 7,000 ordered, 3,500 are 5 days
   overdue and expire on day 12, and 3,500 are 2 days overdue and keep until day 100. A receipt of 3,500
   names neither. The plan chases the second, with no "may have come already", and orders nothing. If that
   was the one received, following the plan leaves G short from day 13 by 2,900. If both are undated, the
   supplier's order of listing decides: one way the plan orders nothing, and the other way 3 cases.
5. **A small receipt with no id shortens the life of a large delivery.** Of 6,000 ordered, 1,000 are promised
   for day 1 and expire on day 20, and 5,000 are promised for day 10 and keep. The 1,000 are on the shelf,
   booked in with no id, and the supplier hasn't recorded them. All 5,000 are taken to expire on day 20. So
   G is "short" from day 21 by 2,100, "none would help, so order more", and the plan orders 3 cases. Nothing
   would run short, whichever delivery the receipt was for.

**No report, with exit code 3**

6. **A retired item that's still listed beside the renumbered one** (the open question in NOTES.md). One
   record under its code stops the report for every supply, even an empty lot that expired a year ago. So
   does an empty, expired lot in cases under an old code, if the item no longer has a case size.

**A needless warning**

7. **A scarce substitute goes to a supply that has another.** A may use S and then T, and B only S. Both use
   100 a day and have none, and S and T can spare 4,200 each. B is short from day 21, with 2,100 of T unused.
8. **A substitute's overdue order isn't named.** G has none, and 5,000 of its substitute are overdue. The
   report says "none would help, so order more".
