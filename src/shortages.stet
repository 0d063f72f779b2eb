// Groups a supply's short days into shortages, and picks the order to chase for each.
import ./orders { Incoming }
import ./shelf { Day }
import ./units { Units }

pub data Shortage { first: Day, last: Day, units: Int }

// A shortage lasts until a day's need is met in full. A day with no need, such as a Sunday, doesn't
// end it.
pub fn find(needs: [Units], short: [Units]) -> List<Shortage> {
  require needs.size == short.size

  // No missing unit goes unreported, and none is made up.
  claim result.sum(shortage => shortage.units) == short.sum()

  // A shortage begins on a day that's short, and no short day comes before the first one.
  claim every shortage in result {
    0 <= shortage.first < short.size and short[shortage.first] > 0
  }

  claim every day, missing in short {
    if missing > 0 { result.size > 0 and result[0].first <= day }
  }

  var found = List<Shortage>(), is_ongoing = false
  for day, missing in short {
    if missing == 0 {
      if needs[day] > 0 { is_ongoing = false }
    } else if is_ongoing {
      edit ongoing = found[found.size - 1]
      ongoing.last = day
      ongoing.units += missing
    } else {
      found.push(Shortage { first: day, last: day, units: missing })
      is_ongoing = true
    }
  }

  found
}

// Returns the part that would cover most of the shortage if it came in time. Of equals, it's the
// one that should be nearest to arriving.
pub fn Shortage.worth_chasing(self, incoming: [Incoming]) -> Incoming? {
  incoming
    .filter(part => @would_be_eased_by(part))
    .min_by(part => (-min(part.units, @units), distance(part.status)))
}

fn Shortage.would_be_eased_by(self, part: Incoming) -> Bool {
  is_counted_already = part.status is :due(day) and day <= @first
  not is_counted_already and part.expires >= @first
}

fn distance(status: orders.Status) -> Int {
  match status {
    :not_booked_in => Int.min_value()
    :overdue(day) | :due(day) => day
    :undated => Int.max_value()
  }
}
