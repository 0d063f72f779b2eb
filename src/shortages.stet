// Groups a supply's short days into shortages, and picks the order to chase for each.
import ./orders { Incoming }
import ./shelf { Day }
import ./units { Units }

pub data Shortage { first: Day, last: Day, units: Int }

spec fn is_met_in_full(needs: [Units], short: [Units], day: Int) -> Bool {
  (needs.get(day) else 0) > 0 and short.get(day) == 0
}

// It begins and ends on a short day, has no day that's met in full, and counts just its own days.
spec fn is_one_run(shortage: Shortage, needs: [Units], short: [Units]) -> Bool {
  Shortage { first, last, units: size } = shortage
  0 <= first <= last < short.size
    and short[first] > 0
    and short[last] > 0
    and size == short[first..last + 1].sum()
    and every day in first..last { not is_met_in_full(needs, short, day) }
}

// They're in order, and a day that's met in full comes between each and the next.
spec fn are_apart(found: [Shortage], needs: [Units], short: [Units]) -> Bool {
  every at in 1..found.size {
    any day in found[at - 1].last + 1..found[at].first { is_met_in_full(needs, short, day) }
  }
}

spec fn has_day(found: [Shortage], day: Int) -> Bool {
  any shortage in found { shortage.first <= day <= shortage.last }
}

// A shortage lasts until a day's need is met in full. A day with no need, such as a Sunday, doesn't
// end it.
pub fn find(needs: [Units], short: [Units]) -> List<Shortage> {
  require needs.size == short.size

  // No missing unit goes unreported, and none is made up.
  claim result.sum(shortage => shortage.units) == short.sum()

  // A shortage begins on a day that's short, and no short day comes before the first one.
  claim every shortage in result {
    0 <= shortage.first < short.size and short[shortage.first] > 0
  }

  claim every day, missing in short {
    if missing > 0 { result.size > 0 and result[0].first <= day }
  }

  claim every shortage in result { is_one_run(shortage, needs, short) }
  claim are_apart(result, needs, short)
  claim every day, missing in short { missing == 0 or has_day(result, day) }

  var found = List<Shortage>(), is_ongoing = false
  for day, missing in short {
    invariant every shortage in found { is_one_run(shortage, needs, short) and shortage.last < day }
    invariant match found.last() {
      none => not is_ongoing
      some(latest) => short[latest.last + 1..day].sum() == 0
        and is_ongoing
          == every since in latest.last + 1..day { not is_met_in_full(needs, short, since) }
    }

    if missing == 0 {
      if needs[day] > 0 { is_ongoing = false }
    } else if is_ongoing {
      edit ongoing = found[found.size - 1]
      ongoing.last = day
      ongoing.units += missing
    } else {
      found.push(Shortage { first: day, last: day, units: missing })
      is_ongoing = true
    }
  }

  found
}

// Returns the part that would cover most of the shortage if it came in time. Of equals, it's the
// one that should be nearest to arriving.
pub fn Shortage.worth_chasing(self, short: [Units], incoming: [Incoming]) -> Incoming? {
  incoming
    .filter(part => @covered_by(part, short) > 0)
    .min_by(part => (-@covered_by(part, short), orders.distance(part.status)))
}

fn Shortage.covered_by(self, part: Incoming, short: [Units]) -> Int {
  // A part that's there on a short day is used up, so the shortage already allows for it.
  if part.status is :due(day) and @missing_between(day, part.expires, short) > 0 { return 0 }
  min(part.units, @missing_between(@first, part.expires, short))
}

fn Shortage.missing_between(self, from: Day, through: Day, short: [Units]) -> Int {
  (first, last) = (max(from, @first), min(through, @last))
  if first <= last { short[first..last + 1].sum() } else { 0 }
}
