# Storeroom Days of Cover

Finds the first day that each everyday supply will run short. It reads lots and usage from the
storeroom's server and open order lines from the supplier's, plays the coming weeks forward, and lists
each shortage with the order worth chasing. It changes nothing on either server.

    stet release -o out/days-of-cover
    export STOREROOM_URL=https://… STOREROOM_TOKEN=… SUPPLIER_URL=https://… SUPPLIER_TOKEN=…
    out/days-of-cover --weeks 2

```text
From 2027-01-07 through 2027-01-20, 2 of 3 supplies will run short.

Short from  Through     Days of cover  Supply           Short by  Order to chase
2027-01-13  2027-01-15              6  GLV-M Gloves, M       500  PO-81 line 1: 2,000 promised for 2027-01-16
2027-01-18  2027-01-20             11  IV-1 IV tubing         30  PO-84 line 2: 100 with no promised date

Substitute from  Through     Supply           Items  Covered by
2027-01-12       2027-01-13  GLV-M Gloves, M    300  GLV-L Gloves, L
```

Quantities are printed in single items. `--weeks` says how far to look ahead (6 by default), and
`--history` how many past weeks of usage to average (4). Each can be 1 to 52.

| Exit code | Meaning |
|-|-|
| 0 | Nothing runs short |
| 1 | Something runs short |
| 2 | An option or a setting is wrong |
| 3 | A server failed or sent bad data, so there's no report |
| 4 | The report couldn't be written |

## What the servers send
Each call is a GET with that server's bearer token. The answer is `{"records": […], "next": "cursor"}`,
and the next page is asked for with `after=cursor`. The last page has no `next`.

| Server | Path | A record's fields (`?` may be missing or null) |
|-|-|-|
| Storeroom | `/items` | `code`, `name`, `per_box?`, `per_case?`, `substitutes?` (codes, preferred first) |
| Storeroom | `/lots` | `id`, `item`, `quantity` (what's left now), `unit`, `expires?` |
| Storeroom | `/usage?from=DATE&to=DATE` | `id`, `item`, `quantity`, `unit`, `date`. Both dates are included |
| Storeroom | `/receipts?order=ORDER` | `id`, `order`, `line`, `quantity`, `unit` |
| Supplier | `/order-lines?status=open` | `order`, `line`, `item`, `unit`, `ordered`, `delivered`, `deliveries?` |

- `unit` is `each`, `box` or `case`, and `per_box` and `per_case` both count single items. Quantities
  and `line` are whole numbers, dates look like `2027-01-07`, and `item` is the storeroom's code.
- `deliveries` lists what the supplier doesn't yet count in `delivered`, each as `quantity`,
  `promised?` and `expires?`, in the line's unit.
- The storeroom has to list a receipt as soon as it lists the lot that came with it, under the
  supplier's order and line number.

## What's proved, and what's tested
Proved, for every input:
- A conversion that succeeds multiplies by that supply's own pack size.
- What's still to come on an order line is what was ordered (or sent, if that's more) less what was
  received, and a receipt that the supplier hasn't recorded comes off its promises. Receipts are always
  read after the lots. Matching them to their lines is only tested.
- An order's units only become stock on a date that the supplier promised and that hasn't passed. That
  every valid promise does become stock is only tested.
- Each draw on a supply's stock takes all that it can, up to what's wanted, from what has arrived and
  hasn't expired, earliest expiry first. What's drawn or lent leaves the shelf, so it can't be used again.
- A supply's shortages add up to its missing units, and no short day comes before the first of them.
- A loan leaves its lender no shorter on any later day, and no larger loan would.

Only tested: the day-by-day play that makes those draws and loans (against a model that follows
single items), the demand projection, dates, the choice of order, the report's text, and the calls to
the servers, with simulated failures. test/run.py forecasts 2,000 supplies for a year, with half of
them borrowing daily, which takes under ten seconds.
