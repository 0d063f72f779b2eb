// Projects a supply's past usage onto the coming days, keeping its weekly rhythm.
import ./shelf { Day }
import ./units { Units }

pub type Weeks = Int where 1 <= it <= 52

// What was used in the whole weeks that ended yesterday. `by_weekday` begins with today's weekday.
pub type Usage { weeks: Weeks, by_weekday: [Units; 7] }

pub fn Usage.new(weeks: Weeks) -> Usage { Usage { weeks, by_weekday: [0; 7] } }

// Other days are left out, since they'd skew the average.
pub fn Usage.record(edit self, day: Day, used: Units) {
  if -7 * @weeks <= day < 0 {
    weekday = day.floor_mod(7)
    @by_weekday[weekday] = units.add(@by_weekday[weekday], used)
  }
}

// Returns the demand on each day from today. It's the running total that's rounded up, so a supply
// that's seldom used is neither lost nor inflated by rounding.
pub fn Usage.project(self, weeks_ahead: Weeks) -> List<Units> {
  var needs = List<Units>(), used = 0
  for day in 0..7 * weeks_ahead {
    needed_before = used.ceil_div(@weeks)
    used += @by_weekday[day % 7]
    needs.push(used.ceil_div(@weeks) - needed_before)
  }

  needs
}
