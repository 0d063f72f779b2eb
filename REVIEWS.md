# Reviews

## 2027-01-07, at 0f251e3
**No bug found.** All runs were of the built program, against a local server.

### What was tried
- The ticket's six cases, 15 odd values of `old_codes`, and an item that's its own substitute by an old code.
- 3,000 generated storerooms, with old codes, packs, expiry, substitutes, split deliveries and named
  receipts. Every row of the report and the plan, and the exit code, matched a separately written model.
- Pages that are malformed, cut short, endless, dripped or just over 16 MiB, a repeated record, error
  statuses, one failing, flaky or hanging call among 40, and a delivery booked in during the run.
- Odd text in codes, names, orders and cursors, dates in the years 0 and 9999, a trillion items, time
  zones, bad options and a full disk.
- Size: 1,000 supplies that each borrow daily from three of 1,000 others, which get weekly deliveries.
  Six weeks take 0.6 s, and 52 weeks take 18 s, or 47 s if each lender also lists 100 used-up lots.

### Gaps for the owner to decide
README.md or NOTES.md allows each of these, and each could hurt a storekeeper. In the cases, G is used at
100 a day and comes in cases of 1,000, and the forecast is for days 0 to 41.

**A false all-clear, with exit code 0**
1. **A new supply's demand is averaged over weeks before it existed.** G has 1,000, and has only been used
   for the last 3 days. It would run out on day 10, but the report doesn't mention it. The same goes for a
   renumbered supply whose `old_codes` is missing or misspelled, though its old code is named as left out.
2. **Packs that changed with the code.** G has 5 cases under its old code, when a case held 500. They're
   counted as 5,000, though G is short from day 25 by 1,700.
3. **An early delivery with no id.** Of 5,000 ordered, 2,500 are called delivered but never came. The other
   2,500, promised for day 10, came early and are on the shelf. They're counted twice, though G is short
   from day 25 by 1,700. README.md's case of a rest that's listed under a new id gives an all-clear too.

**A plan that isn't enough, or buys too much**

4. **The plan may chase the delivery that has come already.** G has 1,000. Of 7,000 ordered, 3,500 are 5 days
   overdue and expire on day 12, and 3,500 are 2 days overdue and keep until day 100. A receipt of 3,500
   names neither. The plan chases the second, with no "may have come already", and orders nothing. If that
   was the one received, following the plan leaves G short from day 13 by 2,900. If both are undated, the
   supplier's order of listing decides: one way the plan orders nothing, and the other way 3 cases.
5. **A small receipt with no id shortens the life of a large delivery.** Of 6,000 ordered, 1,000 are promised
   for day 1 and expire on day 20, and 5,000 are promised for day 10 and keep. The 1,000 are on the shelf,
   booked in with no id, and the supplier hasn't recorded them. All 5,000 are taken to expire on day 20. So
   G is "short" from day 21 by 2,100, "none would help, so order more", and the plan orders 3 cases. Nothing
   would run short, whichever delivery the receipt was for.

**No report, with exit code 3**

6. **A retired item that's still listed beside the renumbered one** (the open question in NOTES.md). One
   record under its code stops the report for every supply, even an empty lot that expired a year ago. So
   does an empty, expired lot in cases under an old code, if the item no longer has a case size.

**A needless warning**

7. **A scarce substitute goes to a supply that has another.** A may use S and then T, and B only S. Both use
   100 a day and have none, and S and T can spare 4,200 each. B is short from day 21, with 2,100 of T unused.
8. **A substitute's overdue order isn't named.** G has none, and 5,000 of its substitute are overdue. The
   report says "none would help, so order more".

## 2027-01-07, second review, at 11dc428
**No bug found.** This one looked where the first didn't. All runs were of the built program, against local
servers. README.md's proved section wasn't checked again.

### What was tried
- 5,000 generated storerooms with receipts that name no delivery or an unlisted one, promises that exceed
  the order, uneven weekdays, rare usage, lead times, mutual substitutes, and various `--weeks` and
  `--history`. Every table row and exit code matched a model written from the rules, after reading the
  code. The deliveries of a line with receipts shared one expiry, so the guess in gap 5 wasn't modeled.
- HTTPS with a trusted, an untrusted and a wrongly named certificate. Each server got only its own token.
  Addresses with a path or a query, odd tokens, gzip, chunks, a redirect, dropped connections and a rate limit.
- About 40 odd JSON shapes, numbers, dates and units, signals during a run, and a closed standard output.
- Today's date in 598 named time zones. `TZ=localtime` is refused, with exit code 2.
- Size: 3,000 supplies with a year of daily usage take 4 s, and 50,000 supplies with a week's take 10 s.
  The slowest run took 63 s: 52 weeks for 3,000 supplies, in groups of ten that all substitute for each
  other, with 55 lots each and weekly deliveries for half. Six weeks of the same take 1 s.

### More gaps for the owner to decide
As before, G is used at 100 a day, and the forecast is for days 0 to 41 unless the case says otherwise.

**A false all-clear, with exit code 0 and "Nothing to chase or order."**

9. **A supply that has run out stops being warned about.** G has had no stock for four weeks, so none was
   used, and an order of 5,000 is 30 days overdue. G is only named under "No recent usage", and the order
   isn't chased. If G was out for just the last three weeks, and now has 1,100, it isn't mentioned at all,
   though that lasts 11 days.
10. **A lead time that's longer than the forecast.** G has 4,500, and takes 60 days to come. It runs out on
    day 45, so it's already too late to order, but G isn't mentioned. `--weeks 9` says "today, as a rush".
11. **A receipt under the wrong line number is ignored.** PO-1 has only line 1, with D1 of 2,500 for day 10.
    They came early, and are all that's on the shelf. The receipt names PO-1 and D1, but line 10. They're
    counted twice with no warning, though G is short from day 25 by 1,700.
12. **Of promises that exceed the order, the later is believed, with its expiry.** G has 1,000, and 3,500 are
    ordered. The supplier lists 3,500 for day 2 that expire on day 12, and 3,500 for day 10 that keep.
    Nothing says that they don't add up. If the first is what comes, G is short from day 21 by 2,100.

**Advice that could mislead**

13. **The report can name the same units for two shortages.** G has 500, PO-1 is 400 for day 10, and PO-2
    is 500 with no date. With `--weeks 3`, G is short by 500 and again by 700, and both rows say to chase
    PO-2's 500. Neither says to order more. The plan is right: it chases each once, and orders a case.
14. **A substitute is left to expire while the supply's own stock is used.** G has 2,200 that keep. Its
    substitute has 2,000 that expire on day 19, and no use of its own. G is short from day 22 by 2,000,
    with "none would help, so order more". Using the substitute first would cover every day.

**Bad records**

15. **An unreadable record is hard to find,** and there's no report until it's mended. If the 2,204th lot has
    a quantity of -1, on pages of 1,000, the error says "the storeroom's records: records[203].quantity".
    It names no list, page, id or item, and reads the same for a bad usage record.
16. **A receipt's id may be repeated under another order.** NOTES.md calls a repeated id a bad record, but one
    that's sent for both PO-1 and PO-2 is accepted for each. That suits one delivery note for two orders,
    so it isn't counted as a bug.
