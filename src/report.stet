// Words the forecast for the storekeeper.
import printf
import unicode
import ./calendar { LeadDays, Period }
import ./cautions { Caution }
import ./forecast { Outcome, Supply }
import ./orders { Incoming }
import ./plan { NewOrder }
import ./shortages { Shortage }
import ./supplies { Inventory }

pub data Report { text: Text, has_shortage: Bool }

pub fn make(inventory: Inventory, period: Period, with_plan: Bool = false) -> Report {
  // A report on nothing would read as an all-clear.
  proved require inventory.supplies.size > 0

  // It's an all-clear just when the forecast has no short day.
  claim if forecast.play(inventory.supplies, 7 * period.weeks_ahead) returns played {
    result.has_shortage == any outcome in played {
      any missing in outcome.short { missing > 0 }
    }
  }

  days = 7 * period.weeks_ahead
  outcomes = forecast.play(inventory.supplies, days)
  short_count = outcomes.count(outcome => outcome.short.any(missing => missing > 0))
  total = inventory.supplies.size.with_noun("supply", "supplies")

  sections: List<Text> = [
    "From {period.today} through {period.date_of(days - 1)}, {short_count.with_commas()} of {total} will run short.\n",
    shortage_table(inventory.supplies, outcomes, period),
    loan_table(inventory.supplies, outcomes, period),
    caution_lines(inventory, days),
    if with_plan { plan_table(inventory.supplies, outcomes, period) } else { "" },
  ]
  Report { text: join_sections(sections), has_shortage: short_count > 0 }
}

fn join_sections(sections: [Text]) -> Text {
  sections.filter(section => not section.is_empty()).join("\n")
}

fn shortage_table(all: [Supply], outcomes: [Outcome], period: Period) -> Text {
  var rows = List<List<Text>>()
  for at, supply in all {
    found = shortages.find(supply.needs, outcomes[at].short)
    to_chase = shortages.parts_to_chase(found, outcomes[at].short, supply.incoming)
    for earlier_count, shortage in found {
      rows.push([
        "{period.date_of(shortage.first)}",
        "{period.date_of(shortage.last)}",
        if earlier_count == 0 { "{shortage.first}" } else { "again" },
        title(supply),
        shortage.units.with_commas(),
        match to_chase[earlier_count] {
          some(part) => describe_part(supply.incoming[part], period)
          none => "none would help, so order more"
        },
      ])
    }
  }

  headings: List<Text> = [
    "Short from", "Through", "Days of cover", "Supply", "Short by", "Order to chase",
  ]
  dated_table(headings, rows, [:left, :left, :right, :left, :right])
}

fn describe_part(part: Incoming, period: Period) -> Text {
  state: Text = match part.status {
    :not_booked_in => "said to be delivered, but not booked in"
    :overdue(day) => "overdue since {period.date_of(day)}"
    :maybe_received(day) => "promised for {period.date_of(day)}, but may have come already"
    :due(day) => "promised for {period.date_of(day)}"
    :undated => "with no promised date"
  }

  "{part.line}: {part.units.with_commas()} {state}"
}

fn loan_table(all: [Supply], outcomes: [Outcome], period: Period) -> Text {
  var rows = List<List<Text>>()
  for at, outcome in outcomes {
    for lender, loans in outcome.loans.group_by(loan => loan.lender) {
      rows.push([
        "{period.date_of(loans[0].day)}",
        "{period.date_of(loans[loans.size - 1].day)}",
        title(all[at]),
        loans.sum(loan => loan.units).with_commas(),
        title(all[lender]),
      ])
    }
  }

  headings: List<Text> = ["Substitute from", "Through", "Supply", "Items", "Covered by"]
  dated_table(headings, rows, [:left, :left, :left, :right])
}

table heading(caution: Caution) -> Str {
  :no_usage                  => "No recent usage, so no demand was forecast"
  :unknown_code              => "Not among the storeroom's items, so left out"
  :weeks_left_out            => "Averaged without its unused weeks"
  :out_of_stock_and_on_order => "Out of stock and on order, with no recent usage"
  :long_lead_time            => "Lead time reaches past the forecast, so try more --weeks"
  :overpromised              => "Promised more than was ordered, so check the dates"
}

fn caution_lines(inventory: Inventory, days: Int) -> Text {
  var lines = List<Text>()
  for caution in Caution.all {
    names = caution.names(inventory, days)
    if names.is_empty() { continue }
    lines.push("{heading(caution)}: {printf.replace_control_chars(names.join(", "))}\n")
  }

  join_sections(lines)
}

fn plan_table(all: [Supply], outcomes: [Outcome], period: Period) -> Text {
  var rows = List<List<Text>>()
  for at, supply in all {
    outlook: Text = match outcomes[at].short.find_where(missing => missing > 0) {
      some(day) => "short from {period.date_of(day)}"
      none => "substitutes cover it"
    }

    for (needed_by, action) in actions(supply, period) {
      rows.push(["{period.date_of(needed_by)}", title(supply), outlook, action])
    }
  }

  if rows.is_empty() { return "Nothing to chase or order.\n" }
  dated_table(["Needed by", "Supply", "If nothing is done", "To do"], rows, [])
}

// Returns each thing to do with the day that it's needed by, in the order that they were planned.
fn actions(supply: Supply, period: Period) -> List<(Size, Text)> {
  planned = plan.make(supply)
  var to_do = List<(Size, Text)>()
  for chase in planned.chases {
    to_do.push((chase.needed_by, "Chase {describe_part(supply.incoming[chase.part], period)}"))
  }

  if planned.order is some(order) {
    to_do.push((order.needed_by, describe_new_order(order, supply.lead_days, period)))
  }

  to_do
}

fn describe_new_order(order: NewOrder, lead_days: LeadDays?, period: Period) -> Text {
  items = (order.count * order.pack_size).with_noun("item")
  amount: Text = match order.unit {
    :each => items
    :box => "{order.count.with_noun("box", "boxes")} ({items})"
    :case => "{order.count.with_noun("case")} ({items})"
  }

  days = lead_days else return "Order {amount}"
  match order.last_day_to_place(days) {
    some(day) => "Order {amount} by {period.date_of(day)}"
    none => "Order {amount} today, as a rush"
  }
}

// Each row begins with its date, and the soonest goes first. Rows of one date keep their order.
fn dated_table(
  take headings: List<Text>,
  take rows: List<List<Text>>,
  alignments: [unicode.Align],
) -> Text {
  if rows.is_empty() { return "" }
  rows.sort_by(row => row[0][..])
  rows.insert(0, headings)
  unicode.format_table(rows, alignments)
}

fn title(supply: Supply) -> Text { "{supply.code} {supply.name}" }
