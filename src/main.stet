// days-of-cover [--weeks N] [--history N] [--plan]
//
// Reads the storeroom's and the supplier's servers, and prints the shortages of the coming weeks.
import cli
import io
import system
import time
import zone
import ./calendar { Period }
import ./catalog { SharedCode }
import ./demand { Weeks }
import ./report { Report }
import ./storeroom
import ./supplier
import ./supplies
import ./units { BadRecord }

// Lists the supplies that will run short, and the orders worth chasing. Set STOREROOM_URL,
// STOREROOM_TOKEN, SUPPLIER_URL and SUPPLIER_TOKEN first.
data Options is cli.Cli {
  weeks: Weeks = 6,    // look N weeks ahead
  history: Weeks = 4,  // average the usage of the last N weeks
  plan: Bool,          // also list what to chase and what to order, and by when
}

// Each case holds the message for the user.
type Failure = bad_setting(Text) | bad_data(Text) | write_failed(Text)

fn forecast_report(options: Options) -> Report {
  // Receipts are asked for on every order that has an open line.
  claim before storeroom.read(_, _, _, _, asked) {
    any supplier.open_lines(_) returned open {
      every line in open { asked.has(line.order) }
    }
  }

  // Usage is asked for on every day of the history.
  claim before supplies.combine(_, _, span) {
    span.weeks_back == options.history
      and span.weeks_ahead == options.weeks
      and any storeroom.read(_, _, from, to, _) returned _ {
        time.days_between(from, span.today) == 7 * options.history
          and time.days_between(to, span.today) == 1
      }
  }

  // The report is made of just what the two servers sent, and never after either has failed.
  claim before supplies.combine(held, open, _) {
    (last storeroom.read returned sent and sent == held)
      and (last storeroom.read_items returned stocked and stocked == held.items)
      and (last supplier.open_lines returned listed and listed == open)
  }

  claim before report.make(made_of, _, with_plan) {
    with_plan == options.plan and last supplies.combine returned combined and combined == made_of
  }

  claim if succeeds { last report.make returned made and made == result }

  (storeroom_api, supplier_api) = (storeroom.configured(), supplier.configured()) catch e {
    fail Failure.bad_setting("{e}")
  }

  local_zone = zone.local(system.time_zone()) catch e { fail Failure.bad_setting("{e}") }
  today = local_zone.to_local(Clock.now()).date
  period = Period { today, weeks_back: options.history, weeks_ahead: options.weeks }

  // The items come first, so that a fault in another list can't hide that there are none.
  items = storeroom.read_items(storeroom_api) catch e {
    fail Failure.bad_data("can't read the storeroom's records: {e.operator_message()}")
  }

  if items.is_empty() {
    fail Failure.bad_data("the storeroom lists no items, so nothing was checked")
  }

  lines = supplier.open_lines(supplier_api) catch e {
    fail Failure.bad_data("can't read the supplier's orders: {e.operator_message()}")
  }

  open_orders = Set.of(lines.map(line => copy line.order)).keys()
  (first, last) = (period.date_of(-7 * options.history), period.date_of(-1))
  records = storeroom.read(storeroom_api, items, first, last, open_orders) catch e {
    fail Failure.bad_data("can't read the storeroom's records: {e.operator_message()}")
  }

  inventory = supplies.combine(records, lines, period) catch e {
    fail Failure.bad_data(match e {
      BadRecord(bad) => explain(bad)
      SharedCode(clash) => explain_shared(clash)
    })
  }

  report.make(inventory, period, options.plan)
}

fn explain(bad: BadRecord) -> Text {
  match bad.reason {
    :no_pack_size(unit) => "{bad.label}: the storeroom doesn't say how many are in a {unit.name}"
    :too_many => "{bad.label}: that makes more than a trillion items"
  }
}

fn explain_shared(clash: SharedCode) -> Text {
  "can't tell whose records are under {clash.code}: items {clash.first} and {clash.second} both have that code"
}

fn run(options: Options) -> u8 {
  claim before io.write_stdout(printed) {
    last forecast_report returned made and printed == made.text.bytes
  }

  claim if succeeds {
    last forecast_report returned made and result == if made.has_shortage { 1 } else { 0 }
  }

  findings = forecast_report(options)
  io.write_stdout(findings.text) catch e { fail Failure.write_failed("output was lost: {e}") }
  if findings.has_shortage { 1 } else { 0 }
}

fn complain(exit_code: u8, message: Str) -> u8 {
  io.report(exit_code, "days-of-cover: {system.unquoted_line(message)}")
}

fn main() -> u8 {
  options = cli.read<Options>("days-of-cover") catch e { return cli.report(e) }
  run(options) catch failure {
    match failure {
      :bad_setting(message) => complain(2, message)
      :bad_data(message) => complain(3, message)
      :write_failed(message) => complain(4, message)
    }
  }
}
