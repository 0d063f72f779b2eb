# Storeroom Days of Cover

This command warns a hospital storekeeper before an everyday supply runs out. It reads the stock and its
recent usage from the storeroom's server, and the open orders from the supplier's. It then plays the coming
weeks forward, and lists each shortage with its date, its size and the order worth chasing. It changes
nothing on either server.

## Try it
From the project's top folder, these commands build the program and run it on a sample storeroom. They
need Stet and Python 3, and no hospital's servers.

    stet build
    python3 example/demo.py tmp/main --weeks 2 --plan

Your dates will begin today.

```text
From 2027-01-07 through 2027-01-20, 3 of 4 supplies will run short.

Short from  Through     Days of cover  Supply           Short by  Order to chase
2027-01-13  2027-01-15              6  GLV-M Gloves, M       500  PO-81 line 1: 2,000 promised for 2027-01-16
2027-01-17  2027-01-20             10  DRS-1 Dressings        48  none would help, so order more
2027-01-18  2027-01-20             11  IV-1 IV tubing         30  PO-84 line 2: 100 with no promised date

Substitute from  Through     Supply           Items  Covered by
2027-01-12       2027-01-13  GLV-M Gloves, M    300  GLV-L Gloves, L

Needed by   Supply           If nothing is done     To do
2027-01-12  GLV-M Gloves, M  short from 2027-01-13  Chase PO-81 line 1: 2,000 promised for 2027-01-16
2027-01-17  DRS-1 Dressings  short from 2027-01-17  Order 3 boxes (60 items) by 2027-01-10
2027-01-18  IV-1 IV tubing   short from 2027-01-18  Chase PO-84 line 2: 100 with no promised date
```

The first table lists the shortages. The medium gloves last six days, and then lack 500 before their next
delivery comes. The second table lists what substitutes cover: one of those six days is only met by
borrowing large gloves. The third is the plan, which says what to chase and what to order. Quantities are
printed in single items.

## Run it for your storeroom
Make a release, give it each server's address and token, and run it.

    stet release -o out/days-of-cover
    export STOREROOM_URL=https://storeroom.example STOREROOM_TOKEN=your-token
    export SUPPLIER_URL=https://supplier.example SUPPLIER_TOKEN=your-token
    out/days-of-cover --plan

`--weeks` says how far to look ahead, which is 6 weeks by default. `--history` says how many past weeks of
usage to average, which is 4 by default. Each can be 1 to 52. `--plan` adds the plan below the report.

| Exit code | Meaning |
|-|-|
| 0 | Nothing runs short. This page calls that an all-clear. |
| 1 | Something runs short. |
| 2 | An option or a setting is wrong. |
| 3 | A server failed or sent bad data, or the storeroom lists no items, so there's no report. |
| 4 | The report couldn't be written. |

## Reading the report
An order has lines, each for one supply, and the supplier may split a line into several deliveries. This
page uses four terms for them.

- A delivery is **booked in** once the storeroom has a receipt for it. That's often before the supplier's
  records call it delivered.
- A **part** is a piece of an order line that isn't booked in, such as one delivery or the undated rest.
- A part is **due** if it's promised for today or later, and isn't taken to have come already. The
  forecast counts on the lots in the storeroom and on the parts that are due, and on nothing else.
- To **chase** a part is to get it into the storeroom in time.

| The report says that a part is | Meaning |
|-|-|
| promised for a date | It's due on that date. |
| overdue since a date | Its promised date has passed. |
| with no promised date | The supplier hasn't committed to one. |
| said to be delivered, but not booked in | The supplier calls it delivered, and the storeroom has no receipt. |
| promised for a date, but may have come already | A receipt could have been for it or for an overdue delivery. |

### Demand
A supply's demand is the average of its recent usage. The records can't say why a week went unused, so
there's one simple rule. Weeks count back from yesterday. If some of a supply was used on three or more
days of one week of the history, any weeks in which none was used are left out of its average.

### The lines at the end of the report
They come in this order, before any plan. Each is printed only if it names something, and none changes
the exit code. Supplies are sorted by their present code.

| Line | What it names |
|-|-|
| No recent usage, so no demand was forecast | It names each supply of which none was used in the history. |
| Not among the storeroom's items, so left out | It names each code in a record that's no item's present or old code. |
| Averaged without its unused weeks | It names each supply that had weeks left out of its average. |
| Out of stock and on order, with no recent usage | It names each supply with no recent usage, no unexpired stock of its own, and any part still to come. The supply gets no demand, so neither the report nor the plan chases its order. |
| Lead time reaches past the forecast, so try more --weeks | It names each supply with demand whose lead time is at least the number of days forecast. It may be too late to order, even if the plan has nothing to do. |
| Promised more than was ordered, so check the dates | It names each of the supplies' order lines that lists deliveries, where they and what's delivered add up to more than was ordered. They're sorted by order and then by line number. |

### The plan
The plan says what to chase, what to order, and by when. With nothing to do, it's the line "Nothing to
chase or order." Each supply is planned from its own stock, so the plan neither counts on a loan from a
substitute nor buys for one. The column "If nothing is done" gives the supply's first short day, or says
"substitutes cover it".

- On each day that would fall short, the plan chases whole parts until that day is met. A part has to be
  unexpired, not already due by then, and not one that "may have come already". It keeps its expiry.
- It prefers a part that's said to be delivered, then the earliest promised date, then one with no date. Of
  equals, it takes the first to expire, then the first that the supplier lists. So it may not begin with
  the order that the report names.
- When no part can be taken, it makes one new order for all that's still lacking, rounded up to whole
  cases, or else boxes, or else in single items.
- If the item has a lead time, the order says by when to place it, or "today, as a rush" if that has
  passed.

## Limits
The forecast is only as good as the records, and where they don't say, it has to guess.

### When an all-clear can be false
- **A partly used week lowers the average,** so a supply that ran out or was new in midweek is
  underestimated. The same goes for the unused weeks of one that was never used on three days of a week.
- **Promises may exceed the order.** Nothing says which of them is stale, so the excess comes off the
  earliest, and the later ones are believed, with their expiry. If only an earlier one comes, and it expires
  sooner, the supply may run short.
- **A receipt may not say which delivery came.** If a delivery comes early, while an earlier one that the
  supplier calls delivered isn't booked in, it's taken for that earlier one and still counted on.
- **A supplier needn't say which delivery a renumbered rest came from.** Say that 1,000 are called delivered
  but never came, and all 4,000 of D2 are booked in as D2. The supplier then records 2,000 of them, and
  lists the rest as D3. The receipt now names no listed delivery, so 1,000 of D3 are counted on again until
  the supplier catches up.
- **A receipt under the wrong line number isn't taken off its own line,** and there's no warning. Its
  delivery is then counted both on the shelf and as due.
- **Boxes and cases under an old code are counted by the item's present pack sizes,** since no record gives
  the old ones. If the packs changed with the code, those records are miscounted.
- **Records under an old code that the item doesn't list are left out,** so its demand may be too low. The
  report names that code at its end.

### When the plan may not be enough
- **New stock is taken to outlast the forecast,** and so is a part that's said to be delivered. If it
  expires sooner, the supply may still run short.
- **The plan may chase the delivery that has come already.** If a receipt names neither of two overdue or
  undated deliveries, one is taken to have come and the other is chased, with no "may have come already".
  If that guess is wrong and the other expires sooner, the supply may still run short.
- The plan works from the report's demand and parts, so it shares all the limits above.

### When a warning or an order can be needless
- **A supply that's no longer wanted is overestimated,** for as long as the history has a week in which it
  was used on three days.
- **A receipt that names no delivery comes off the coming promises** until the supplier records it, even if
  it was for an overdue one. It can also shorten the life of the line's other deliveries: after a receipt
  for 1,000 that expire on day 20, the next 5,000 are taken to expire then too.
- **A substitute is only borrowed once a supply's own stock has run out,** so it may be left to expire. If a
  supply has 22 days of stock, and its unused substitute expires on day 19, nothing is borrowed and the
  supply is short from day 22. Using the substitute first would have covered more.
- **A scarce substitute may go to a supply that has another.** The earlier day gets it, and then the lower
  code. The program doesn't search for the sharing that would leave the least unmet.
- **Only a supply's own orders are offered for chasing.** So a shortage can say "none would help, so order
  more" while an overdue order of its substitute would cover it.
- **The plan doesn't count on a part that "may have come already",** so it may buy what then comes after all.

### When there's no report, or a slow one
- **One bad record stops the report for every supply,** even if it's an empty lot that expired long ago.
  "Clearing an error" below says how to find it.
- **Heavy borrowing is slow on a long forecast.** Take 3,000 supplies in groups of ten that all substitute
  for each other, with 55 lots each and weekly deliveries for half. Six weeks take about a second, and 52
  weeks take about a minute. More lots and deliveries take longer, even if the lots are used up.
- **The longest forecast is 364 days,** so a lead time of 364 or 365 reaches past it whatever `--weeks` is.

## Clearing an error
When a record can't be read, the error names the list, the record and the field:

```text
days-of-cover: can't read the storeroom's records: in the lots, L2204 (page 3, record 204): quantity must be 0 to 1000000000000
```

A record is named by its id, an item by its code, and an order line by its order and line. If those are
unreadable, there's just its page and its place there, which each count from 1. Receipts are named with
the order that was asked for. Inside a record, a list counts from 0, so `deliveries[0].promised` is the
first delivery's date. If a whole page can't be read, the error names its list and its number.

Two items may have the same code, as an old code of both, or as one's old and the other's present code. If
nothing carries that code, the report is made as usual. But a lot, usage, order line or substitute under it
could be either's, so it's a bad record, and the error names both items. To clear that error, change the
storeroom's records so that just one item has the code, or nothing carries it.

- If the records are all one supply's, take the code out of the other item's `old_codes`. If the other is
  a retired item that's still listed under that code, take it off `/items`, and leave the code in the
  renumbered item's `old_codes`.
- If the supply was split, move each lot, usage record and substitute to a code that only the right item
  has, and have the supplier do the same for its open order lines.

## What the servers send
Each call is a GET with that server's bearer token. The answer is `{"records": […], "next": "cursor"}`,
and the next page is asked for with `after=cursor`. The last page has no `next`.

| Server | Path | A record's fields (`?` may be missing or null) |
|-|-|-|
| Storeroom | `/items` | `code`, `old_codes?`, `name`, `per_box?`, `per_case?`, `substitutes?` (codes, preferred first), `lead_days?` |
| Storeroom | `/lots` | `id`, `item`, `quantity` (what's left now), `unit`, `expires?` |
| Storeroom | `/usage?from=DATE&to=DATE` | `id`, `item`, `quantity`, `unit`, `date`. Both dates are included |
| Storeroom | `/receipts?order=ORDER` | `id`, `order`, `line`, `delivery?`, `quantity`, `unit` |
| Supplier | `/order-lines?status=open` | `order`, `line`, `item`, `unit`, `ordered`, `delivered`, `deliveries?` |

- `unit` is `each`, `box` or `case`, and `per_box` and `per_case` both count single items. Quantities
  and `line` are whole numbers, dates look like `2027-01-07`, and `item` is the storeroom's code.
- `lead_days` is the lead time, which is the calendar days that a new order takes to come. It's a whole
  number from 0 to 365.
- `deliveries` lists what the supplier doesn't yet count in `delivered`, each as `id?`, `quantity`,
  `promised?` and `expires?`, in the line's unit.
- The storeroom has to list a receipt as soon as it lists the lot that came with it, under the
  supplier's order and line number, spelled just as the supplier does.

### When a supply's code changes
An item's `old_codes` lists the codes that it used to have. Missing, null and an empty list all mean
that it has none. Anything else that isn't a list of text is a bad record.

- Lots, usage and order lines under an old code count as that item's. Receipts go with their order line.
- A substitute that's named by an old code means that item, in the same place in the order of preference.
- Codes match only when spelled exactly alike.
- The report and the plan name a supply by its present code, which also decides the order of rows and
  any ties.

### Saying which delivery came
A receipt's `delivery` names the `id` of a delivery on its own order line. Both are text, and match
only when spelled exactly alike. Missing, null and empty all mean that there's none.

- Receipts that name a listed delivery count as if the supplier had already recorded that much of it
  as delivered, up to its quantity, whether it's due, overdue or undated.
- Anything beyond that quantity is matched by the line's total alone. So is a receipt that names no
  delivery, or one that its line doesn't list.
- Different lines may share an id. The same id twice on one line is a bad record.
- A supplier who records part of a delivery has to list the rest under a new id. Otherwise the
  receipts for the first part come off the rest too.

## What's proved, and what's only tested
A rule that's proved holds for all records from which the program makes a report. That it accepts good
records, refuses bad ones and doesn't crash is only tested, and so is putting its findings into words and
tables. Nothing can check that a server's lists are true.

**A server's failure is never an all-clear.** It's proved that a report is only made after every list was
read to its last page, with no unreadable page or record, and only if there's at least one supply. The
addresses that are called, keeping the records of every page and every order, what an error says and its exit
code are only tested.

**Each supply has its own stock and orders.** It's proved that a supply has just the lots and order lines
under its present and old codes, counted by its own pack sizes, and that none counts for two supplies.

**Demand is never below the average.** It's proved that a supply's running total of demand is at least what
the whole history's average gives, and is just that, rounded up, if no weeks were left out. Finding its
usage, adding that up by weekday, choosing the weeks to leave out and finding today's date are only tested.

**A delivery that has come isn't counted again.** This is proved for what's booked in under a listed
delivery's id, up to that delivery's quantity. For any other receipt, it's proved that the forecast counts on
no more than is still to come, and on nothing sooner or for longer, whichever delivery it was for. That takes
it that what the supplier calls delivered was booked in first, and it doesn't cover the parts to chase (see
"Limits"). Which parts "may have come already", when an undated part expires, and how much sooner a delivery
is taken to expire after such a receipt are only tested.

**Expired stock and undated or overdue orders never cover demand.** It's proved that all that's covered comes
from a lot or a due part that has arrived and hasn't expired, that the first to expire is used first, and
that no unit is used twice. No delivery is taken to be larger, or to keep longer, than promised.

**Lending never costs a substitute anything,** up to the forecast's last day. That's proved, and so is that a
supply only borrows from its approved substitutes, and is only left short when none can spare a unit. Which
one lends first, and who gets a scarce one, are only tested.

**No shortage goes unreported.** It's proved that every short day of the forecast is in one shortage, whose
size is what its days lack, and that a printed report exits with 0 just when no day is short. It's also
proved that a part is only named for a later shortage if the earlier ones would leave some of it. Which part
is named, that one is named if any would help, and the lines at the end of the report are only tested.

**The plan is enough, and doesn't order too much,** if the demand and the parts were worked out rightly. It's
proved that each supply's own stock meets every day's need if all of the plan arrives on its "Needed by"
date, the other due parts come as promised and new stock keeps. With one pack fewer in a new order, some day
would fall short. No part is chased twice or also counted on its promised date, and none is chased that has
expired, is already due by then or "may have come already". Which part is chased first, that none is chased
before it's needed, that all that can be are chased before ordering, and the date to order by are only tested.

The tests compare the forecast, the plan and the whole command with models that follow single items, though
the whole command's model has no substitutes and no plan. They also run the command against fake servers
that fail. test/run.py runs the built program on the example above and on very large storerooms.

## Working on it
`stet test --scripts` runs the tests, and `stet prove` proves the claims. NOTES.md has the rules that must
always hold. src/main.stet reads the servers, src/supplies.stet joins their records, src/forecast.stet plays
the days, and src/report.stet words the result. src/proofs has what only the proofs need, and src/scenes has
the tests of the whole command, by topic.
