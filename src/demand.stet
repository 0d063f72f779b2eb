// Projects a supply's past usage onto the coming days, keeping its weekly rhythm.
import ./shelf { Day }
import ./units { Units }

pub type Weeks = Int where 1 <= it <= 52

// A supply is in regular use if some was used on this many days of one week.
const regular_days = 3

// What was used in the whole weeks that ended yesterday. `by_weekday` begins with today's weekday.
// `was_used` has each day of each week, from the oldest.
pub type Usage { weeks: Weeks, by_weekday: [Units; 7], was_used: List<[Bool; 7]> }
  where was_used.size == weeks

pub fn Usage.new(weeks: Weeks) -> Usage {
  Usage { weeks, by_weekday: [0; 7], was_used: List.filled(weeks, [false; 7]) }
}

// Other days are left out, since they'd skew the average.
pub fn Usage.record(edit self, day: Day, used: Units) {
  if -7 * @weeks <= day < 0 {
    weekday = day.floor_mod(7)
    @by_weekday[weekday] = units.add(@by_weekday[weekday], used)
    if used > 0 { @was_used[@weeks + day.floor_div(7)][weekday] = true }
  }
}

// If a supply in regular use went unused for a whole week, there may have been none to use.
fn Usage.averaged_weeks(self) -> Weeks {
  claim result <= @weeks

  is_regular = @was_used.any(week => week.count(is_used => is_used) >= regular_days)
  if is_regular { @was_used.count(week => week.has(true)) } else { @weeks }
}

pub fn Usage.has_weeks_left_out(self) -> Bool { @averaged_weeks() < @weeks }

// All that the history used on the weekdays of the first `days` days from today.
spec fn used_over(usage: Usage, days: Int) -> Int {
  range_list(0, days).sum(day => usage.by_weekday[day.floor_mod(7)])
}

// Returns the demand on each day from today. It's the running total that's rounded up, so a supply
// that's seldom used is neither lost nor inflated by rounding.
pub fn Usage.project(self, weeks_ahead: Weeks) -> List<Units> {
  claim result.size == 7 * weeks_ahead

  // The running total is never below the whole history's average, and only differs from it if weeks
  // were left out.
  claim every days in 0..result.size + 1 {
    plain = used_over(self, days).ceil_div(@weeks)
    result[..days].sum() >= plain and (@has_weeks_left_out() or result[..days].sum() == plain)
  }

  averaged = @averaged_weeks()
  var needs = List<Units>(), used = 0
  for day in 0..7 * weeks_ahead {
    invariant needs.size == day and used == used_over(self, day)
    invariant every days in 0..day + 1 {
      needs[..days].sum() == used_over(self, days).ceil_div(averaged)
    }

    needed_before = used.ceil_div(averaged)
    used += @by_weekday[day % 7]
    needs.push(used.ceil_div(averaged) - needed_before)
  }

  needs
}
