// One supply's stock, both in the storeroom and promised, and the order in which it's used.
import ./units { Units }

part proofs/shelf

// A date, as the number of days after today. It's negative for the past.
pub type Day = Int

// The expiry of stock that keeps.
pub const no_expiry: Day = Int.max_value()

// A lot or a promised delivery. It can be used from the day it arrives through the day it expires.
pub data Batch { left: Units, arrives: Day = 0, expires: Day = no_expiry }

pub type Shelf { pub readonly batches: List<Batch> }
  claim is_by_expiry(@batches)

spec fn is_by_expiry(batches: [Batch]) -> Bool {
  every i in 0..batches.size {
    every j in i..batches.size { batches[i].expires <= batches[j].expires }
  }
}

pub fn Shelf.new(batches: [Batch]) -> Shelf {
  claim is_permutation(result.batches, batches)
  claim result.batches == batches.sorted_by(batch => batch.expires)

  Shelf { batches: batches.sorted_by(batch => batch.expires) }
}

spec fn usable(batch: Batch, day: Int) -> Int {
  if batch.arrives <= day and day <= batch.expires { batch.left } else { 0 }
}

// The units that could be used on some day from `first` through `last`.
pub spec fn usable_between(batches: [Batch], first: Int, last: Int) -> Int {
  claim result >= 0

  batches.sum(batch => {
    if batch.arrives <= last and first <= batch.expires { batch.left } else { 0 }
  })
}

pub spec fn on_hand(batches: [Batch], day: Int) -> Int { usable_between(batches, day, day) }

// What's left after a draw. Each batch gives what those before it couldn't.
pub spec fn after_draw(batches: [Batch], day: Int, wanted: Int) -> [Batch] {
  claim result.size == batches.size

  last = batches.last() else return []
  earlier = batches[..batches.size - 1]
  taken = min(usable(last, day), max(wanted - on_hand(earlier, day), 0))
  after_draw(earlier, day, wanted) + [Batch { ..last, left: last.left - taken }]
}

// `count` units were there on `day`, and drawing them left `after`.
pub spec fn is_draw(before: [Batch], day: Int, count: Int, after: [Batch]) -> Bool {
  0 <= count <= on_hand(before, day) and after == after_draw(before, day, count)
}

// What would go unmet on each day from `day` on, if the batches served `needs` and nothing else.
pub spec fn shortfalls(batches: [Batch], needs: [Units], day: Int) -> [Int] {
  decreases needs.size - day

  need = needs.get(day) else return []
  [max(need - on_hand(batches, day), 0)]
    + shortfalls(after_draw(batches, day, need), needs, day + 1)
}

// Whether `count` units are there today, and every later day would go just as well without them.
pub spec fn can_spare(batches: [Batch], needs: [Units], today: Int, count: Int) -> Bool {
  count <= on_hand(batches, today)
    and shortfalls(after_draw(batches, today, count), needs, today + 1)
      == shortfalls(batches, needs, today + 1)
}

// Takes up to `wanted` units for use on `day`, and returns how many there were.
pub fn Shelf.draw(edit self, day: Day, wanted: Units) -> Units {
  spec before = (old @batches)

  // Demand is met as far as the stock that has arrived and hasn't expired allows, and no further.
  claim result == min(wanted, on_hand(before, day))
  claim @batches == after_draw(before, day, wanted)
  claim is_draw(before, day, result, @batches) by { draw_is_capped(before, day, wanted) }

  // What's drawn leaves the shelf, so it can't be used again.
  claim @batches.sum(batch => batch.left) == before.sum(batch => batch.left) - result
  claim @batches.size == before.size
  claim every i, batch in @batches {
    batch == Batch { ..before[i], left: batch.left } and batch.left <= before[i].left
  }

  // Nothing is taken from a batch that has expired or is yet to arrive.
  claim every i, batch in @batches {
    if day > batch.expires or day < batch.arrives { batch.left == before[i].left }
  }

  // A batch is only touched once all that expire before it are used up.
  claim every i, touched in @batches {
    every other in @batches {
      if touched.left < before[i].left and other.expires < touched.expires {
        usable(other, day) == 0
      }
    }
  }

  var missing = wanted
  for i in 0..@batches.size {
    invariant missing == max(wanted - on_hand(before[..i], day), 0)
    invariant if missing > 0 {
      every j in 0..i { usable(@batches[j], day) == 0 }
    }

    if @batches[i].arrives <= day <= @batches[i].expires {
      taken = min(missing, @batches[i].left)
      @batches[i].left -= taken
      missing -= taken
    }
  }

  wanted - missing
}

// Returns how much of `needs`, which has an entry for each day, would go unmet after `today`.
fn Shelf.unmet_after(self, today: Size, needs: [Units]) -> Int {
  claim result == shortfalls(@batches, needs, today + 1).sum()

  var future = copy self, unmet = 0
  for day in today + 1..needs.size {
    invariant unmet + shortfalls(future.batches, needs, day).sum()
      == shortfalls(@batches, needs, today + 1).sum()

    unmet += needs[day] - future.draw(day, needs[day])
  }

  unmet
}

// Gives another supply up to `wanted` units today, out of those that this one's own later needs can
// do without. Today's own need has to be drawn first.
pub fn Shelf.lend(edit self, today: Size, wanted: Units, own_needs: [Units]) -> Units {
  spec before = (old @batches)

  claim result <= wanted
  claim @batches.sum(batch => batch.left) == before.sum(batch => batch.left) - result
  claim is_draw(before, today, result, @batches)

  // The lender is no shorter on any later day.
  claim can_spare(before, own_needs, today, result)

  // No larger loan would do that.
  claim every more in result + 1..wanted + 1 { not can_spare(before, own_needs, today, more) }
  claim result == wanted or not can_spare(@batches, own_needs, today, 1) by {
    draws_add_up(before, today, result, 1)
  }

  claim @batches == before or can_spare(before, own_needs, today, 1)

  // Lend all that's wanted on trial. Each unit that the owner then lacks is one unit too many.
  var trial = copy self
  tried = trial.draw(today, wanted)
  proof draw_nothing(before, today)
  if tried == 0 { return 0 }
  too_many: Units = trial.unmet_after(today, own_needs) - @unmet_after(today, own_needs)

  prove every count in 0..tried + 1 {
    can_spare(before, own_needs, today, count) == (count <= tried - too_many)
  } by {
    spare_units(before, own_needs, today, count, tried)
  }

  @draw(today, tried - too_many)
}
