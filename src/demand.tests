test "each weekday needs its own average" {
  var usage = Usage(2)
  for (day, used) in [(-14, 10), (-7, 25), (-7, 5), (-1, 6)] { usage.record(day, used) }
  expect usage.project(2) == [20, 0, 0, 0, 0, 0, 3, 20, 0, 0, 0, 0, 0, 3]
}

test "usage outside the past weeks is left out" {
  var usage = Usage(2)
  for day in [-15, 0, 1] { usage.record(day, 100) }
  expect usage.project(1).sum() == 0
}

test "a supply that's seldom used is needed as often as before" {
  var usage = Usage(4)
  for day in [-20, -3] { usage.record(day, 1) }
  expect usage.project(4).sum() == 2
  expect usage.project(1) == [0, 1, 0, 0, 0, 0, 0]
}

test "more than a trillion on one weekday is refused" {
  var usage = Usage(2)
  usage.record(-1, 1_000_000_000_000)
  expect usage.record(-8, 1) fails units.CountError.too_many
}

test "as many weeks as are averaged need just what was used" (
  weeks: Weeks,
  uses: List<(u16, u32)>,
) {
  var usage = Usage(weeks), totals = [0; 7]
  for (ago, used) in uses {
    days_ago = Int(ago) % (7 * weeks)
    if totals[days_ago % 7] + used > 1_000_000_000_000 {
      expect usage.record(-1 - days_ago, Int(used)) fails units.CountError.too_many
    } else {
      usage.record(-1 - days_ago, Int(used))
      totals[days_ago % 7] += used
    }
  }

  expect usage.project(usage.averaged_weeks()).sum() == totals.sum()
}

type Few = Int where 0 <= it <= 2
type Gap = Int where 0 <= it <= 12

// The latest week is first, and each has its latest day first.
fn usage_in(past: [[Few; 7]]) -> Usage {
  var usage = Usage(past.size)
  for week, days in past {
    for ago, used in days { usage.record(-1 - 7 * week - ago, used) }
  }

  usage
}

test "weeks without a supply don't change its demand, unless it's seldom used" (
  samples: [([Few; 7], Gap); 4],
) {
  var with_gaps = List<[Few; 7]>()
  for (days, gap) in samples {
    with_gaps.push(days)
    with_gaps.grow_by(gap, [0; 7])
  }

  // A forecast for as many weeks as are averaged needs just what was used in them.
  in_stock = with_gaps.filter(days => days.sum() > 0)
  is_seldom_used = in_stock.all(days => days.count(used => used > 0) < 3)
  averaged = if is_seldom_used { with_gaps } else { in_stock }
  needs = usage_in(with_gaps).project(averaged.size)
  expect needs.sum() == in_stock.sum(days => days.sum())
  expect needs == usage_in(averaged).project(averaged.size)
  expect usage_in(with_gaps).has_weeks_left_out() == (averaged != with_gaps)
}
