// Plays the coming days forward, to find what each supply lacks on each of them.
import ./orders { Incoming }
import ./shelf { Batch, Day, Shelf, shortfalls }
import ./units { Units }

pub data Supply {
  code: Text,
  name: Text = "",
  needs: List<Units>,  // one for each day from today
  lots: List<Batch> = [],
  incoming: List<Incoming> = [],
  substitutes: List<Size> = [],  // positions in the list of supplies, with the preferred one first
}

pub data Loan { day: Day, lender: Size, units: Units }

// `short` has the demand that nothing covered on each day, and `loans` what substitutes covered.
pub data Outcome { short: List<Units> = [], loans: List<Loan> = [] }

// All that may cover a supply's demand, in the order that it's used: its lots, and what's due.
pub spec fn stock_of(supply: Supply) -> [Batch] {
  due = supply.incoming.filter_map(part => match part.status {
    :due(day) => some(Batch { left: part.units, arrives: day, expires: part.expires })
    :not_booked_in | :overdue(_) | :undated => none
  })

  all = supply.lots + due
  if all.size > Size.max_items() { return all }  // No real list is that long.
  all.sorted_by(batch => batch.expires)
}

// What the supply would lack on each day if nothing were ever lent or borrowed.
pub spec fn lacks_alone(supply: Supply) -> [Int] { shortfalls(stock_of(supply), supply.needs, 0) }

pub spec fn borrowed(outcome: Outcome, day: Int) -> Int {
  outcome.loans.sum(loan => if loan.day == day { loan.units } else { 0 })
}

// Returns an outcome for each supply. When two want the same substitute, the earlier need gets it,
// and on the same day the supply that's listed first.
pub fn play(supplies: [Supply], days: Size) -> List<Outcome> {
  require supplies.all(supply => supply.needs.size == days)
  claim result.size == supplies.size

  // What a supply's own stock can't cover is either borrowed or short. So lending costs it nothing.
  claim every at, outcome in result { is_accounted_for(supplies[at], outcome, days) }

  var shelves = supplies.map(supply => supply.shelf())
  var outcomes = List.filled(supplies.size, Outcome {})
  for day in 0..days {
    invariant shelves.size == supplies.size and outcomes.size == supplies.size
    invariant every at, supply in supplies {
      is_accounted_for(supply, outcomes[at], day) and is_on_course(supply, shelves[at], day)
    }

    // Every supply meets its own need before any borrows.
    for at, supply in supplies {
      invariant shelves.size == supplies.size and outcomes.size == supplies.size
      invariant every other, each in supplies {
        next = if other < at { day + 1 } else { day }
        is_accounted_for(each, outcomes[other], next) and is_on_course(each, shelves[other], next)
      }

      supply.meet_need(day, edit shelves[at], edit outcomes[at])
    }

    for at, supply in supplies {
      invariant shelves.size == supplies.size and outcomes.size == supplies.size
      invariant every other, each in supplies {
        is_accounted_for(each, outcomes[other], day + 1)
          and is_on_course(each, shelves[other], day + 1)
      }

      supply.borrow(day, supplies, edit shelves, edit outcomes[at])
    }
  }

  outcomes
}

pub spec fn is_accounted_for(supply: Supply, outcome: Outcome, days: Int) -> Bool {
  outcome.short.size == days
    and days <= lacks_alone(supply).size
    and (every day, missing in outcome.short {
      missing + borrowed(outcome, day) == lacks_alone(supply)[day]
    })
    and every loan in outcome.loans {
      0 <= loan.day < days and loan.units > 0 and supply.substitutes.has(loan.lender)
    }
}

// From `day` on, the shelf will serve its owner just as if it had never lent anything.
spec fn is_on_course(supply: Supply, stock: Shelf, day: Int) -> Bool {
  0 <= day <= lacks_alone(supply).size
    and shortfalls(stock.batches, supply.needs, day) == lacks_alone(supply)[day..]
}

fn Supply.shelf(self) -> Shelf {
  claim result.batches == stock_of(self)

  Shelf(@lots + @incoming.filter_map(part => part.batch()))
}

fn Supply.meet_need(self, day: Size, edit stock: Shelf, edit outcome: Outcome) {
  proved require is_accounted_for(self, outcome, day) and is_on_course(self, stock, day)
  claim is_accounted_for(self, outcome, day + 1) and is_on_course(self, stock, day + 1)

  outcome.short.push(@needs[day] - stock.draw(day, @needs[day]))
}

fn Supply.borrow(
  self,
  day: Size,
  supplies: [Supply],
  edit shelves: List<Shelf>,
  edit outcome: Outcome,
) {
  proved require shelves.size == supplies.size and is_accounted_for(self, outcome, day + 1)
  proved require every at, supply in supplies { is_on_course(supply, shelves[at], day + 1) }
  claim shelves.size == supplies.size and is_accounted_for(self, outcome, day + 1)
  claim every at, supply in supplies { is_on_course(supply, shelves[at], day + 1) }

  for lender in @substitutes {
    invariant shelves.size == supplies.size and is_accounted_for(self, outcome, day + 1)
    invariant every at, supply in supplies { is_on_course(supply, shelves[at], day + 1) }

    if outcome.short[day] == 0 { break }
    lent = shelves[lender].lend(day, outcome.short[day], supplies[lender].needs)
    outcome.short[day] -= lent
    if lent > 0 { outcome.loans.push(Loan { day, lender, units: lent }) }
  }
}
