// What a scene expects of the command, which runs against the test's `Peers`. A row is written with
// one space between its words, and its supply is G unless it says otherwise.
import server/scenarios { CommandResult, run_command }
import ../main { with_servers }
import ./records { date_text }

pub const order_more = "none would help, so order more"

pub fn short_row(
  first: Int,
  last: Int,
  size: Str,
  to_chase: Str,
  code: Str = "G",
  is_again: Bool = false,
) -> Text {
  cover: Text = if is_again { "again" } else { "{first}" }
  "{date_text(first)} {date_text(last)} {cover} {code} Gloves {size} {to_chase}"
}

pub fn loan_row(first: Int, last: Int, size: Str, lender: Str, code: Str = "G") -> Text {
  "{date_text(first)} {date_text(last)} {code} Gloves {size} {lender} Gloves"
}

pub fn plan_row(day: Int, short_from: Int?, to_do: Str, code: Str = "G") -> Text {
  outlook = short_from.map(first => "short from {date_text(first)}") else "substitutes cover it"
  "{date_text(day)} {code} Gloves {outlook} {to_do}"
}

// These begin the lines at the end of the report.
pub const no_usage = "No recent usage, so no demand was forecast"
pub const left_out = "Not among the storeroom's items, so left out"
pub const averaged = "Averaged without its unused weeks"
pub const out_of_stock = "Out of stock and on order, with no recent usage"
pub const long_lead_time = "Lead time reaches past the forecast, so try more --weeks"
pub const promised_more = "Promised more than was ordered, so check the dates"

fn squeezed(lines: [Str]) -> List<Text> { lines.map(line => line.words().list().join(" ")) }

// Expects `rows` to be all that the report says, apart from its first line and its headings.
pub fn expect_report(exit_code: Int, rows: [Text], arguments: Str = "") {
  with_servers(() => {
    result = run_command(arguments)
    printed = result.stdout.lines()[1..].filter(line => {
      not (line.is_empty() or line.starts_with("Short from") or line.starts_with("Substitute from"))
    })

    expect squeezed(printed) == rows
    expect result.exit_code == exit_code
  })
}

// Expects nothing but the first line of a report on one supply.
pub fn expect_all_clear() {
  stdout = "From 2027-03-01 through 2027-04-11, 0 of 1 supply will run short.\n"
  with_servers(() => { expect run_command("") == CommandResult { stdout } })
}

// Expects the usual report and exit code, a blank line, and then a table of `rows`.
pub fn expect_plan(exit_code: Int, rows: [Text]) {
  with_servers(() => {
    (usual, planned) = (run_command(""), run_command("--plan"))
    expect usual.exit_code == exit_code and planned.exit_code == exit_code
    expect planned.stdout.starts_with("{usual.stdout}\nNeeded by ")
    expect squeezed(planned.stdout[usual.stdout.size..].lines()[2..]) == rows
  })
}

pub fn expect_no_report(result: CommandResult, reason: Str) {
  expect result.exit_code == 3 and result.stdout == "" and result.stderr.contains(reason)
}

// Expects no report, with or without the plan, and an error that mentions `reason`.
pub fn expect_bad_data(reason: Str) {
  with_servers(() => expect_no_report(run_command(each("", "--plan")), reason))
}

// The same, where `message` is the whole error.
pub fn expect_error(message: Str) {
  with_servers(() => {
    expect run_command(each("", "--plan"))
      == CommandResult { exit_code: 3, stderr: "days-of-cover: {message}\n" }
  })
}
