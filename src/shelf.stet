// One supply's stock, both in the storeroom and promised, and the order in which it's used.
import ./units { Units }

// A date, as the number of days after today. It's negative for the past.
pub type Day = Int

// The expiry of stock that keeps.
pub const no_expiry: Day = Int.max_value()

// A lot or a promised delivery. It can be used from the day it arrives through the day it expires.
pub data Batch { left: Units, arrives: Day = 0, expires: Day = no_expiry }

pub type Shelf { batches: List<Batch> }
  claim every i in 0..@batches.size {
    every j in i..@batches.size { @batches[i].expires <= @batches[j].expires }
  }

pub fn Shelf.new(batches: [Batch]) -> Shelf {
  claim is_permutation(result.batches, batches)

  Shelf { batches: batches.sorted_by(batch => batch.expires) }
}

spec fn usable(batch: Batch, day: Day) -> Int {
  if batch.arrives <= day and day <= batch.expires { batch.left } else { 0 }
}

// Takes up to `wanted` units for use on `day`, and returns how many there were.
pub fn Shelf.draw(edit self, day: Day, wanted: Units) -> Units {
  spec before = (old @batches)

  // Demand is met as far as the stock that has arrived and hasn't expired allows, and no further.
  claim result == min(wanted, before.sum(batch => usable(batch, day)))

  // What's drawn leaves the shelf, so it can't be used again.
  claim @batches.sum(batch => batch.left) == before.sum(batch => batch.left) - result
  claim @batches.size == before.size
  claim every i, batch in @batches {
    batch == Batch { ..before[i], left: batch.left } and batch.left <= before[i].left
  }

  // Nothing is taken from a batch that has expired or is yet to arrive.
  claim every i, batch in @batches {
    if day > batch.expires or day < batch.arrives { batch.left == before[i].left }
  }

  // A batch is only touched once all that expire before it are used up.
  claim every i, touched in @batches {
    every other in @batches {
      if touched.left < before[i].left and other.expires < touched.expires {
        usable(other, day) == 0
      }
    }
  }

  var missing = wanted
  for i in 0..@batches.size {
    invariant if missing > 0 {
      every j in 0..i { usable(@batches[j], day) == 0 }
    }

    if @batches[i].arrives <= day <= @batches[i].expires {
      taken = min(missing, @batches[i].left)
      @batches[i].left -= taken
      missing -= taken
    }
  }

  wanted - missing
}

// Returns how much of `needs`, which has an entry for each day, would go unmet after `today`.
fn Shelf.unmet_after(self, today: Day, needs: [Units]) -> Int {
  var future = copy self, unmet = 0
  for day in today + 1..needs.size { unmet += needs[day] - future.draw(day, needs[day]) }
  unmet
}

// Gives another supply up to `wanted` units today, out of those that this one's own later needs can
// do without. Today's own need has to be drawn first.
pub fn Shelf.lend(edit self, today: Day, wanted: Units, own_needs: [Units]) -> Units {
  claim result <= wanted
  claim result <= (old @batches).sum(batch => usable(batch, today))
  claim @batches.sum(batch => batch.left) == (old @batches).sum(batch => batch.left) - result

  // Lend all that's wanted on trial. Each unit that the owner then lacks is one unit too many.
  var trial = copy self
  on_hand = trial.draw(today, wanted)
  if on_hand == 0 { return 0 }
  unmet = @unmet_after(today, own_needs)
  too_many: Units = trial.unmet_after(today, own_needs) - unmet

  lent = @draw(today, on_hand - too_many)
  if @unmet_after(today, own_needs) != unmet { panic("a loan left its lender short") }
  lent
}
