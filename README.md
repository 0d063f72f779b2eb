# Storeroom Days of Cover

Finds the first day that each everyday supply will run short. It reads lots and usage from the
storeroom's server and open order lines from the supplier's, plays the coming weeks forward, and lists
each shortage with the order worth chasing. It changes nothing on either server.

    stet release -o out/days-of-cover
    export STOREROOM_URL=https://… STOREROOM_TOKEN=… SUPPLIER_URL=https://… SUPPLIER_TOKEN=…
    out/days-of-cover --weeks 2

```text
From 2027-01-07 through 2027-01-20, 2 of 3 supplies will run short.

Short from  Through     Days of cover  Supply           Short by  Order to chase
2027-01-13  2027-01-15              6  GLV-M Gloves, M       500  PO-81 line 1: 2,000 promised for 2027-01-16
2027-01-18  2027-01-20             11  IV-1 IV tubing         30  PO-84 line 2: 100 with no promised date

Substitute from  Through     Supply           Items  Covered by
2027-01-12       2027-01-13  GLV-M Gloves, M    300  GLV-L Gloves, L
```

Quantities are printed in single items. `--weeks` says how far to look ahead (6 by default), and
`--history` how many past weeks of usage to average (4). Each can be 1 to 52.

| Exit code | Meaning |
|-|-|
| 0 | Nothing runs short |
| 1 | Something runs short |
| 2 | An option or a setting is wrong |
| 3 | A server failed or sent bad data, or the storeroom lists no items, so there's no report |
| 4 | The report couldn't be written |

## Weeks in which none was used
The records can't say why a week went unused, so there's one simple rule. Weeks count back from
yesterday. If some of a supply was used on three or more days of one week of the history, any weeks in
which none was used are left out of its average.

**A partly used week still lowers the average,** so a supply that ran out or was new in midweek is
underestimated, and a false all-clear is possible. The same goes for the unused weeks of one that was
never used on three days of a week. **A supply that's no longer wanted is overestimated,** for as long
as the history has a week in which it was used on three days.

## The lines at the end of the report
They come in this order, before any plan. Each is printed only if it names something, and none changes
the exit code. Supplies are sorted by present code.

| Line | What it names |
|-|-|
| No recent usage, so no demand was forecast | A supply of which none was used in the history |
| Not among the storeroom's items, so left out | A code in some record that's no item's present or old code |
| Averaged without its unused weeks | A supply that had weeks left out of its average |
| Out of stock and on order, with no recent usage | A supply with no recent usage, no unexpired stock of its own, and anything still to come. It gets no demand, so neither the report nor the plan chases its order |
| Lead time reaches past the forecast, so try more --weeks | A supply with demand, whose `lead_days` is at least the number of days forecast. It may be too late to order, even if the plan has nothing to do |
| Promised more than was ordered, so check the dates | A supply's order line, as "PO-1 line 1", that lists deliveries, where they and `delivered` add up to more than `ordered`. Lines are sorted by order and then line number |

**Promises that exceed the order can still give a false all-clear.** Nothing says which of them is stale,
so the excess comes off the earliest, and the later ones are believed, with their expiry. If only an
earlier one comes, and it expires sooner, the supply may run short.

## The plan
`--plan` prints the usual report, a blank line, and then what to chase, what to order, and by when. It
doesn't change the exit code. With nothing to do, the plan is the line "Nothing to chase or order."

```text
Needed by   Supply           If nothing is done     To do
2027-01-12  GLV-M Gloves, M  short from 2027-01-12  Chase PO-1 line 1: 1,000 overdue since 2027-01-04
2027-01-22  GLV-M Gloves, M  short from 2027-01-12  Order 3 cases (3,000 items) by 2027-01-15
2027-01-25  IV-1 IV tubing   substitutes cover it   Order 1 box (50 items)
```

Each supply is planned from its own stock, so the plan neither counts on a loan nor buys for one.

- On each day that would fall short, it chases whole parts until that day is met. A part has to be
  unexpired, not already due by then, and not one that "may have come already". It keeps its expiry.
- It prefers a part that isn't booked in, then the earliest promised date, then one with no date. Of
  equals, it takes the first to expire, then the first that the supplier lists. So it may not begin with
  the order that the report names.
- When no part can be taken, it makes one new order for all that's still lacking, rounded up to whole
  cases, or else boxes, or else in single items.
- If the item has `lead_days`, the order says by when to place it, or "today, as a rush" if that has
  passed.

**New stock is taken to outlast the forecast,** and so is a part that isn't booked in. If it expires
sooner, the supply may still run short. The plan also takes its parts from the report, so it shares the
limits on matching receipts that are given below.

## What the servers send
Each call is a GET with that server's bearer token. The answer is `{"records": […], "next": "cursor"}`,
and the next page is asked for with `after=cursor`. The last page has no `next`.

| Server | Path | A record's fields (`?` may be missing or null) |
|-|-|-|
| Storeroom | `/items` | `code`, `old_codes?`, `name`, `per_box?`, `per_case?`, `substitutes?` (codes, preferred first), `lead_days?` |
| Storeroom | `/lots` | `id`, `item`, `quantity` (what's left now), `unit`, `expires?` |
| Storeroom | `/usage?from=DATE&to=DATE` | `id`, `item`, `quantity`, `unit`, `date`. Both dates are included |
| Storeroom | `/receipts?order=ORDER` | `id`, `order`, `line`, `delivery?`, `quantity`, `unit` |
| Supplier | `/order-lines?status=open` | `order`, `line`, `item`, `unit`, `ordered`, `delivered`, `deliveries?` |

- `unit` is `each`, `box` or `case`, and `per_box` and `per_case` both count single items. Quantities
  and `line` are whole numbers, dates look like `2027-01-07`, and `item` is the storeroom's code.
- `lead_days` is the calendar days that a new order takes to come, a whole number from 0 to 365.
- `deliveries` lists what the supplier doesn't yet count in `delivered`, each as `id?`, `quantity`,
  `promised?` and `expires?`, in the line's unit.
- The storeroom has to list a receipt as soon as it lists the lot that came with it, under the
  supplier's order and line number, spelled just as the supplier does.

### When a record can't be read
There's no report, and the error names the list, the record and the field:

```text
days-of-cover: can't read the storeroom's records: in the lots, L2204 (page 3, record 204): quantity must be 0 to 1000000000000
```

A record is named by its id, an item by its code, and an order line by its order and line. If those are
unreadable, there's just its page and its place there, which each count from 1. Receipts are named with
the order that was asked for. Inside a record, a list counts from 0, so `deliveries[0].promised` is the
first delivery's date. If a whole page can't be read, the error names its list and its number.

### When a supply's code changes
An item's `old_codes` lists the codes that it used to have. Missing, null and an empty list all mean
that it has none. Anything else that isn't a list of text is a bad record, with exit code 3.

- Lots, usage and order lines under an old code count as that item's. Receipts go with their order line.
- A substitute that's named by an old code means that item, in the same place in the order of preference.
- Codes match only when spelled exactly alike.
- The report and the plan name a supply by its present code, which also decides the order of rows and
  any ties.
- Two items may have the same code, as an old code of both, or as one's old and the other's present
  code. A lot, usage, order line or substitute under that code could be either's, so it's a bad record,
  and the error names both items. If nothing carries the code, the report is made as usual.

To clear that error, change the storeroom's records so that just one item has the code, or nothing
carries it:

- If the records are all one supply's, take the code out of the other item's `old_codes`. If the other is
  a retired item that's still listed under that code, take it off `/items`, and leave the code in the
  renumbered item's `old_codes`.
- If the supply was split, move each lot, usage record and substitute to a code that only the right item
  has, and have the supplier do the same for its open order lines.

**Boxes and cases under an old code are counted by the item's present pack sizes,** since no record
gives the old ones. If the packs changed with the code, those records are miscounted, and a false
all-clear is possible.

### Saying which delivery came
A receipt's `delivery` names the `id` of a delivery on its own order line. Both are text, and match
only when spelled exactly alike. Missing, null and empty all mean that there's none.

- Receipts that name a listed delivery count as if the supplier had already recorded that much of it
  as delivered, up to its quantity, whether it's due, overdue or undated.
- Anything beyond that quantity is matched by the line's total alone. So is a receipt that names no
  delivery, or one that its line doesn't list.
- Different lines may share an id. The same id twice on one line is a bad record, with exit code 3.
- A supplier who records part of a delivery has to list the rest under a new id. Otherwise the
  receipts for the first part come off the rest too.

**Without ids, a false all-clear and needless warnings remain possible,** as they do for whatever else
is matched by total. If a delivery comes early, while an earlier one that the supplier calls delivered
isn't booked in, it's taken for that earlier one and still counted on. And a receipt that the supplier
hasn't recorded comes off the coming promises, even if it was for an overdue one.

**A supplier needn't say which id the rest of a delivery came from,** so a false all-clear is possible
with ids too. Say that 1,000 are called delivered but never came, and all 4,000 of D2 are booked in as
D2. The supplier then records 2,000 of them, and lists the rest as D3. The receipt now names no listed
delivery, so it's matched by total, and 1,000 of D3 are counted on again until the supplier catches up.

## What's proved, and what's tested
These are proved for every input on which the program carries on. That it accepts good records,
refuses bad ones and doesn't panic is only tested.

**Reading the servers**
- Receipts are wanted for every order with an open line, and are read after the lots. Usage is wanted
  for the whole history, through yesterday.
- Each order keeps all the receipts that were read for it, and they all name that order.
- No line that's accepted has two deliveries with the same id.
- A report is only made if no page or record failed to be read, and each list came to its last page.
  The report is made of the lists that were read, and has at least one supply.
- Only tested: the addresses that are called, that every page's records are kept and every order's
  receipts joined, what an error says, and that it exits with 3. Nothing can check that a server's lists
  are true.

**Each supply's records**
- Each supply has just the lots and order lines under its present and old codes, counted by its own pack
  sizes, and its lots keep their expiry dates. It keeps its item's present code, pack sizes and lead time.
- No lot or order line counts for two supplies.
- A supply's substitutes are just the items that it names, by a present or an old code. Their order is
  only tested.

**What's still to come**
- What's booked in under a listed delivery's id counts as delivered, up to that delivery's quantity, and
  is never counted on again. Below, an *unrecorded* receipt is whatever else has been booked in on a
  line, beyond what the supplier calls delivered.
- What's still to come on a line is what was ordered (or sent, if that's more), less all of its own
  receipts and no others.
- The forecast counts on exactly what's promised for today or later, less two things: unrecorded
  receipts, and any excess of promises over the order. That excess comes off overdue promises first.
- Whichever delivery an unrecorded receipt was for, the forecast counts on no more than is still to come,
  and on nothing sooner or for longer. This takes it that what the supplier calls delivered was booked in
  first (see the limits above). It doesn't hold of the parts to chase: an overdue or undated one may be
  the very one that came.
- No delivery is taken to be larger, or to keep longer, than promised. A part that's overdue, or "may have
  come already", has the expiry of a promise for its date.
- Only tested: which parts are marked "may have come already", the expiry of an undated part, and how
  much sooner a delivery is taken to expire after an unrecorded receipt. That last guess can give a
  needless shortage and order.

**Demand**
- A supply's running total of demand is never less than the average of the whole history would give. If
  no weeks were left out, it's exactly that, rounded up.
- Only tested: finding a supply's past usage under its codes, adding it up by weekday, which weeks are
  left out and how much that adds, and finding today's date.

**The forecast,** for the demand that it's given
- All that's covered comes from a lot or a due delivery that has arrived and hasn't expired, earliest
  expiry first, and no unit is used twice. An undated or overdue order covers nothing.
- On each day, a supply is short by exactly what it would lack with no loans at all, less what it
  borrows. So lending never costs it anything, up to the forecast's last day.
- It only borrows from its approved substitutes, and is only left short when none of them can spare a
  unit. Which one lends first, and who gets a scarce one, is only tested.

**The report**
- Every short day is in one shortage. A shortage begins and ends on a short day, its size is what
  those days and the ones between lack, and it's only ended by a day that's met in full.
- A printed report exits with 0 just when the forecast has no short day, with or without `--plan`.
- A part is only named for a shortage if some of it would be left after covering the earlier shortages
  that it's named for.
- Only tested: which part is named, that one is named if any would help, the lines at the end of the
  report, and putting all this into words and tables.

**The plan,** if the demand and the parts still to come were worked out rightly (see above)
- If all of it arrives on its "Needed by" date, the other due deliveries come as promised and new stock
  keeps, then each supply's own stock meets every day's need.
- With one pack fewer in a new order, some day would fall short. The order is needed by a day that the
  chases leave short, and is in the supply's cases, or else its boxes, or else single items.
- No part is chased twice, or counted on its promised date as well. None is chased that has expired, is
  already due by then, or is marked "may have come already".
- Only tested: which part is chased first, that none is chased before it's needed, that all that can be
  chased are before ordering, the date to order by, and putting the plan into its table.

The forecast and the plan are also tested against models that follow single items. So is the whole
command, with no substitutes or plan, on fake servers that send only what's asked for. Other tests make
those servers fail, or compare the report and the plan for generated records under old codes and under
present ones. The report's order to chase is tested by replaying the forecast with each order in
time. test/run.py forecasts and plans 2,000 supplies for a year, with half of them borrowing daily,
which takes under ten seconds a run, with 20 lots to each lender. It also matches receipts to 250,000
deliveries on one line, plans to chase as many, chooses among as many for 182 shortages, and finds a
supply's records among 1,400,000 old codes.
