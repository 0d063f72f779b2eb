// Groups a supply's short days into shortages, and picks the order to chase for each.
import ./orders { Incoming }
import ./shelf { Day }
import ./units { Units }

pub data Shortage { first: Day, last: Day, units: Int }

spec fn is_met_in_full(needs: [Units], short: [Units], day: Int) -> Bool {
  (needs.get(day) else 0) > 0 and short.get(day) == 0
}

// It begins and ends on a short day, has no day that's met in full, and counts just its own days.
spec fn is_one_run(shortage: Shortage, needs: [Units], short: [Units]) -> Bool {
  Shortage { first, last, units: size } = shortage
  0 <= first <= last < short.size
    and short[first] > 0
    and short[last] > 0
    and size == short[first..last + 1].sum()
    and every day in first..last { not is_met_in_full(needs, short, day) }
}

// They're in order, and a day that's met in full comes between each and the next.
spec fn are_apart(found: [Shortage], needs: [Units], short: [Units]) -> Bool {
  every at in 1..found.size {
    any day in found[at - 1].last + 1..found[at].first { is_met_in_full(needs, short, day) }
  }
}

spec fn has_day(found: [Shortage], day: Int) -> Bool {
  any shortage in found { shortage.first <= day <= shortage.last }
}

// A shortage lasts until a day's need is met in full. A day with no need, such as a Sunday, doesn't
// end it.
pub fn find(needs: [Units], short: [Units]) -> List<Shortage> {
  require needs.size == short.size

  // No missing unit goes unreported, and none is made up.
  claim result.sum(shortage => shortage.units) == short.sum()

  // Each is one run of short days, they come in order, and every short day is in one.
  claim every shortage in result { is_one_run(shortage, needs, short) }
  claim are_apart(result, needs, short)
  claim every day, missing in short { missing == 0 or has_day(result, day) }

  var found = List<Shortage>(), is_ongoing = false
  for day, missing in short {
    // Each shortage so far is a whole run, though the latest may still grow.
    invariant every shortage in found { is_one_run(shortage, needs, short) and shortage.last < day }
    invariant match found.last() {
      none => not is_ongoing
      some(latest) => short[latest.last + 1..day].sum() == 0
        and is_ongoing
          == every since in latest.last + 1..day { not is_met_in_full(needs, short, since) }
    }

    if missing == 0 {
      if needs[day] > 0 { is_ongoing = false }
    } else if is_ongoing {
      edit ongoing = found[found.size - 1]
      ongoing.last = day
      ongoing.units += missing
    } else {
      found.push(Shortage { first: day, last: day, units: missing })
      is_ongoing = true
    }
  }

  found
}

// What the shortage lacks through the day that the part expires.
spec fn wanted_of(shortage: Shortage, part: Incoming, short: [Units]) -> Int {
  last = min(shortage.last, part.expires)
  if 0 <= shortage.first <= last < short.size { short[shortage.first..last + 1].sum() } else { 0 }
}

// What the first `count` shortages would want of the part at `at`, where it's named for them.
spec fn spoken_for(
  found: [Shortage],
  named: [Size?],
  count: Int,
  at: Int,
  part: Incoming,
  short: [Units],
) -> Int {
  range_list(0, count).sum(row => {
    is_named = named.get(row) is some(some(chosen)) and chosen == at
    if is_named and found.get(row) is some(shortage) { wanted_of(shortage, part, short) } else { 0 }
  })
}

// Returns the position in `incoming` of the part to chase for each shortage, if any would help.
pub fn parts_to_chase(found: [Shortage], short: [Units], incoming: [Incoming]) -> List<Size?> {
  claim result.size == found.size

  // The harm to rule out is counting on one unit for two shortages. A part is only named if it
  // would still have some units once it had covered the earlier shortages that it's named for.
  claim every row, choice in result {
    if choice is some(at) {
      at < incoming.size
        and spoken_for(found, result, row, at, incoming[at], short) < incoming[at].units
    }
  }

  var named = List<Size?>(), left = copy incoming
  for done, shortage in found {
    invariant named.size == done and left.size == incoming.size
    invariant every at, part in incoming {
      left[at].expires == part.expires
        and left[at].units == max(part.units - spoken_for(found, named, done, at, part, short), 0)
    }

    invariant every row, earlier in named {
      if earlier is some(at) {
        at < incoming.size
          and spoken_for(found, named, row, at, incoming[at], short) < incoming[at].units
      }
    }

    choice = shortage.worth_chasing(short, left)
    if choice is some(at) { left[at].units -= shortage.covered_by(left[at], short) }
    named.push(choice)
  }

  named
}

// Finds the part that would cover most of the shortage if it came in time. Of equals, it's the one
// that should be nearest to arriving.
fn Shortage.worth_chasing(self, short: [Units], incoming: [Incoming]) -> Size? {
  best = try incoming.find_min_by(part => (-@covered_by(part, short), orders.distance(part.status)))
  if @covered_by(incoming[best], short) > 0 { best } else { none }
}

fn Shortage.covered_by(self, part: Incoming, short: [Units]) -> Int {
  // A part that's there on a short day is used up, so the shortage already allows for it.
  if part.status is :due(day) and @missing_between(day, part.expires, short) > 0 { return 0 }
  min(part.units, @missing_between(@first, part.expires, short))
}

fn Shortage.missing_between(self, from: Day, through: Day, short: [Units]) -> Int {
  (first, last) = (max(from, @first), min(through, @last))
  if first <= last { short[first..last + 1].sum() } else { 0 }
}
