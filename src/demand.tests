test "each weekday needs its own average" {
  var usage = Usage(2)
  for (day, used) in [(-14, 10), (-7, 25), (-7, 5), (-1, 6)] { usage.record(day, used) }
  expect usage.project(2) == [20, 0, 0, 0, 0, 0, 3, 20, 0, 0, 0, 0, 0, 3]
}

test "usage outside the past weeks is left out" {
  var usage = Usage(2)
  for day in [-15, 0, 1] { usage.record(day, 100) }
  expect usage.project(1).sum() == 0
}

test "a supply that's seldom used is needed as often as before" {
  var usage = Usage(4)
  for day in [-20, -3] { usage.record(day, 1) }
  expect usage.project(4).sum() == 2
  expect usage.project(1) == [0, 1, 0, 0, 0, 0, 0]
}

test "the same number of weeks needs just what was used" (weeks: Weeks, uses: List<(u16, u32)>) {
  var usage = Usage(weeks), totals = [0; 7]
  for (ago, used) in uses {
    days_ago = Int(ago) % (7 * weeks)
    if totals[days_ago % 7] + used > 1_000_000_000_000 {
      expect usage.record(-1 - days_ago, Int(used)) fails units.CountError.too_many
    } else {
      usage.record(-1 - days_ago, Int(used))
      totals[days_ago % 7] += used
    }
  }

  expect usage.project(weeks).sum() == totals.sum()
}
