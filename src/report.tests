import time { Date }
import ./shelf { Batch }
import ./supplier { LineId }
import ./units

const period = Period {
  today: Date { year: 2027, month: 3, day: 1 },
  weeks_back: 4,
  weeks_ahead: 1,
}

fn line_of(order: Str, line: Int) -> LineId { LineId { order, line } }

fn ten_a_day(code: Str, name: Str, stock: units.Units) -> Supply {
  Supply { code, name, needs: List.filled(7, 10), lots: [Batch { left: stock }] }
}

test "shortages and substitutes are listed, soonest first" {
  delivery = Incoming { line: line_of("PO-1", 2), units: 20, status: :due(3) }
  all: List<Supply> = [
    Supply { ..ten_a_day("A", "Gauze", 25), substitutes: [2] },
    Supply { ..ten_a_day("B", "Tubing", 15), incoming: [delivery] },
    ten_a_day("C", "Swabs", 90),
  ]
  report = make(Inventory { supplies: all, unknown_codes: [] }, period)
  expect report.has_shortage
  expect report.text == """
    From 2027-03-01 through 2027-03-07, 2 of 3 supplies will run short.

    Short from  Through     Days of cover  Supply    Short by  Order to chase
    2027-03-02  2027-03-03              1  B Tubing        15  PO-1 line 2: 20 promised for 2027-03-04
    2027-03-05  2027-03-07              4  A Gauze         25  none would help, so order more
    2027-03-06  2027-03-07          again  B Tubing        20  none would help, so order more

    Substitute from  Through     Supply   Items  Covered by
    2027-03-03       2027-03-05  A Gauze     20  C Swabs

    """
}

test "an all-clear says what it doesn't cover" {
  all: List<Supply> = [ten_a_day("A", "Gauze", 70), Supply { code: "B", needs: List.filled(7, 0) }]
  report = make(Inventory { supplies: all, unknown_codes: ["X", "Y\n"] }, period)
  expect not report.has_shortage
  expect report.text == """
    From 2027-03-01 through 2027-03-07, 0 of 2 supplies will run short.

    No recent usage, so no demand was forecast: B

    Not among the storeroom's items, so left out: X, Y\u{FFFD}

    """
}

test "both numbers in the first line take commas" {
  all = List.filled_by(1200, n => ten_a_day("S{n}", "", if n < 1100 { 0 } else { 70 }))
  expect make(Inventory { supplies: all, unknown_codes: [] }, period).text.lines()[0]
    == "From 2027-03-01 through 2027-03-07, 1,100 of 1,200 supplies will run short."
}

test "each kind of order to chase is explained" {
  (status, words) = each(
    (orders.Status.not_booked_in, "said to be delivered, but not booked in"),
    (orders.Status.overdue(-1), "overdue since 2027-02-28"),
    (orders.Status.maybe_received(1), "promised for 2027-03-02, but may have come already"),
    (orders.Status.undated, "with no promised date"),
  )
  expect describe_part(Incoming { line: line_of("PO-1", 2), units: 1200, status }, period)
    == "PO-1 line 2: 1,200 {words}"
}

test "each lender has a row of its own" {
  all: List<Supply> = [
    ten_a_day("A", "Swabs", 120),
    Supply { ..ten_a_day("B", "Gauze", 0), substitutes: [2, 0] },
    ten_a_day("C", "Pads", 95),
  ]
  expect make(Inventory { supplies: all, unknown_codes: [] }, period).text == """
    From 2027-03-01 through 2027-03-07, 0 of 3 supplies will run short.

    Substitute from  Through     Supply   Items  Covered by
    2027-03-01       2027-03-03  B Gauze     25  C Pads
    2027-03-03       2027-03-07  B Gauze     45  A Swabs

    """
}

test "an order that's about to expire, or is used up in the shortage, isn't the one to chase" {
  (larger, count) = each(
    (Incoming { line: line_of("PO-1", 1), units: 500, status: :overdue(-1), expires: 2 }, 40),
    (Incoming { line: line_of("PO-1", 1), units: 9, status: :due(5) }, 8),
  )
  useful = Incoming { line: line_of("PO-2", 1), units: count, status: :undated }
  gauze = Supply { ..ten_a_day("A", "Gauze", 20), incoming: [larger, useful] }
  expect make(Inventory { supplies: [gauze], unknown_codes: [] }, period).text
    .ends_with("PO-2 line 1: {count} with no promised date\n")
}

test "a new order is worded in its own unit" {
  (count, unit, pack_size, words) = each(
    (1, units.Unit.each, 1, "1 item"),
    (1, units.Unit.box, 50, "1 box (50 items)"),
    (1, units.Unit.case, 1, "1 case (1 item)"),
    (1200, units.Unit.box, 2, "1,200 boxes (2,400 items)"),
    (1200, units.Unit.case, 1000, "1,200 cases (1,200,000 items)"),
  )
  order = NewOrder { needed_by: 3, count, unit, pack_size }
  expect describe_new_order(order, none, period) == "Order {words}"
  expect describe_new_order(order, 0, period) == "Order {words} by 2027-03-04"
  expect describe_new_order(order, 365, period) == "Order {words} today, as a rush"
}

test "the plan comes last, and goes by date, then by supply, then as it was planned" {
  late = Incoming { line: line_of("PO-1", 2), units: 5, status: :overdue(-1) }
  all: List<Supply> = [
    Supply { ..ten_a_day("A", "Gauze", 50), substitutes: [3], lead_days: 2 },
    Supply { ..ten_a_day("B", "Tubing", 10), incoming: [late] },
    ten_a_day("C", "Pads", 15),
    ten_a_day("D", "Swabs", 90),
  ]
  inventory = Inventory { supplies: all, unknown_codes: ["X"] }
  expect make(inventory, period, with_plan: true).text == make(inventory, period).text + """

    Needed by   Supply    If nothing is done     To do
    2027-03-02  B Tubing  short from 2027-03-02  Chase PO-1 line 2: 5 overdue since 2027-02-28
    2027-03-02  B Tubing  short from 2027-03-02  Order 55 items
    2027-03-02  C Pads    short from 2027-03-02  Order 55 items
    2027-03-06  A Gauze   substitutes cover it   Order 20 items by 2027-03-04

    """
}

// ## The order to chase, judged by what would happen if it came

type Few = Int where 0 <= it <= 6
type Portion = Int where 1 <= it <= 9
type SampleDay = Int where -1 <= it <= 8
data SamplePart { units: Portion, promised: SampleDay?, expires: SampleDay }

fn SamplePart.on_line(self, line: Int) -> Incoming {
  status: orders.Status = match @promised {
    none => :undated
    some(day) => if day < 0 { :overdue(day) } else { :due(day) }
  }

  Incoming { line: line_of("PO", line), units: @units, status, expires: @expires }
}

fn short_of(supply: Supply) -> List<units.Units> { forecast.play([supply], 7)[0].short }

// How many of the missing items a part would supply, if having it in time shrinks the shortage.
fn worth_of(supply: Supply, at: Int, shortage: Shortage) -> Int {
  Shortage { first, last, .. } = shortage
  var hurried = copy supply
  hurried.incoming[at].status =
    :due(if supply.incoming[at].status is :due(day) { min(day, first) } else { first })
  if short_of(hurried)[first..last + 1].sum() == shortage.units { return 0 }

  var needs = List.filled(7, units.Units(0))
  for day in first..=last { needs[day] = short_of(supply)[day] }
  shortage.units - short_of(Supply { code: "", needs, incoming: [hurried.incoming[at]] }).sum()
}

test "the order to chase is the one that would help most, with what's left of it" (
  needs: [Few; 7],
  stock: Few,
  parts: [SamplePart; 3],
) {
  var supply = Supply { code: "A", needs: [], lots: [Batch { left: stock }] }
  for need in needs { supply.needs.push(need) }
  for at, part in parts { supply.incoming.push(part.on_line(at)) }

  text = make(Inventory { supplies: [supply], unknown_codes: [] }, period).text
  rows = text.lines().filter(row => row.starts_with("2027"))
  var left = parts.map(part => Int(part.units))
  for row, shortage in shortages.find(supply.needs, short_of(supply)) {
    worths = List.filled_by(3, at => min(worth_of(supply, at, shortage), left[at]))
    match [0, 1, 2].first_where(at => rows[row].contains("PO line {at}:")) {
      some(at) => {
        expect worths[at] > 0 and worths[at] == worths.max()
        left[at] -= worths[at]
      }
      none => expect worths.max() == 0
    }
  }
}

// ## What an all-clear has to mention

fn names_under(heading: Str, text: Str) -> List<Text> {
  line = text.lines().first_where(each => each.starts_with("{heading}: ")) else return []
  line[heading.size + 2..].split_text(", ").map(name => copy name)
}

type OneOrNone = Int where 0 <= it <= 1
type NearDay = Int where -1 <= it <= 1

data SampleStock { weekly_need: OneOrNone, lots: [(OneOrNone, NearDay); 2], order: SamplePart? }

fn SampleStock.supply(self, code: Str) -> Supply {
  var supply = Supply { code, needs: [0, 0, 0, 0, 0, 0, @weekly_need] }
  for (left, expires) in @lots { supply.lots.push(Batch { left, expires }) }
  if @order is some(part) { supply.incoming.push(part.on_line(1)) }
  supply
}

test "a supply is pointed out if it's on order, has no demand, and couldn't be used today" (
  samples: [SampleStock; 3],
) {
  var all = List<Supply>(), expected = List<Text>()
  for at, sample in samples {
    all.push(Supply { ..sample.supply("S{at}"), substitutes: [(at + 1) % 3] })
    asked_for_one = Supply { code: "", needs: [1], lots: all[at].lots }
    if sample.weekly_need == 0 and sample.order is not none and asked_for_one.short_alone() == [1] {
      expected.push("S{at}")
    }
  }

  text = make(Inventory { supplies: all, unknown_codes: [] }, period).text
  expect names_under("Out of stock and on order, with no recent usage", text) == expected
}

type FewDays = Int where 0 <= it <= 23
type FewWeeks = Int where 1 <= it <= 3

test "there's never a silent all-clear if waiting a day to order would leave me short" (
  days_of_stock: FewDays,
  lead_days: FewDays,
  weeks_ahead: FewWeeks,
) {
  needs = List.filled(7 * weeks_ahead, units.Units(1))
  supply = Supply { code: "A", needs, lots: [Batch { left: days_of_stock }], lead_days }
  inventory = Inventory { supplies: [supply], unknown_codes: [] }
  report = make(inventory, Period { ..period, weeks_ahead })
  named = names_under("Lead time reaches past the forecast, so try more --weeks", report.text)
  if lead_days >= days_of_stock { expect report.has_shortage or named == ["A"] }
  expect named.is_empty() == (lead_days < needs.size)
}
