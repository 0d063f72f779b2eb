// Which usage the demand is worked out from.
import server/scenarios { Peers, run_command }
import ../main { with_servers }
import ./expected { averaged, expect_plan, expect_report, order_more, plan_row, short_row }
import ./records { daily_usage, lot_of, use_of }
import ./servers { Servers }

with scenarios

// ## How far back the history goes

test "usage counts from the first day of the history through yesterday" {
  weeks = each(1, 4, 5, 52)
  (days_ago, exit_code) = each((0, 0), (1, 1), (7 * weeks, 1), (7 * weeks + 1, 0))
  with Peers = Servers { usage: [use_of(-days_ago, 1)] } {
    with_servers(() => {
      expect run_command("--history {weeks}").exit_code == exit_code
    })
  }
}

test "the history is four weeks by default" {
  (days_ago, exit_code) = each((28, 1), (29, 0))
  with Peers = Servers { usage: [use_of(-days_ago, 1)] } {
    with_servers(() => { expect run_command("").exit_code == exit_code })
  }
}

// ## Weeks in which none was used

// 100 on each of days -28 to -22.
fn oldest_week() -> List<Text> { daily_usage(["G"])[21..] }

test "three weeks with no stock don't lower the demand" {
  with Peers = Servers { lots: [lot_of(1100)], usage: oldest_week() } {
    expect_report(1, [short_row(11, 41, "3,100", order_more), "{averaged}: G"])
    expect_plan(1, [plan_row(11, 11, "Order 4 cases (4,000 items)")])
  }
}

test "three days of use in one week are enough to leave out the unused weeks" {
  with Peers = Servers { lots: [lot_of(1000)], usage: [use_of(-3), use_of(-2), use_of(-1)] } {
    expect_report(1, [short_row(26, 41, "800", order_more), "{averaged}: G"])
  }
}

test "a record for 0, a second one for a day, or a day of another week isn't a third day" {
  usage: List<Text> = match each(0..3) {
    0 => [use_of(-3, 0), use_of(-2), use_of(-1)]
    1 => [use_of(-2, 99), use_of(-2), use_of(-1)]
    else => [use_of(-8), use_of(-7), use_of(-6)]
  }

  with Peers = Servers { lots: [lot_of(1000)], usage } { expect_report(0, []) }
}

test "a week with any use is averaged" {
  with Peers = Servers { lots: [lot_of(1000)], usage: oldest_week() + [use_of(-1, 20)] } {
    expect_report(1, [short_row(19, 41, "1,160", order_more), "{averaged}: G"])
  }
}
