// Plays the coming days forward, to find what each supply lacks on each of them.
import ./calendar { LeadDays }
import ./orders { Incoming }
import ./shelf {
  Batch, Day, Shelf, after_draw, can_spare, is_draw, on_hand, shortfalls, usable_between,
}
import ./units { Packs, Units }

part proofs/forecast

pub data Supply {
  code: Text,
  name: Text = "",
  needs: List<Units>,                // one for each day from today
  has_weeks_left_out: Bool = false,  // The needs were averaged without the unused weeks.
  lots: List<Batch> = [],
  incoming: List<Incoming> = [],
  substitutes: List<Size> = [],  // positions in the list of supplies, with the preferred one first
  packs: Packs = Packs {},
  lead_days: LeadDays? = none,
}

pub data Loan { day: Day, lender: Size, units: Units }

// `short` has the demand that nothing covered on each day, and `loans` what substitutes covered.
pub data Outcome { short: List<Units> = [], loans: List<Loan> = [] }

// All that may cover a supply's demand, in the order that it's used: its lots, and what's due.
pub spec fn stock_of(supply: Supply) -> [Batch] {
  due = supply.incoming.filter_map(part => match part.status {
    :due(day) => some(Batch { left: part.units, arrives: day, expires: part.expires })
    :not_booked_in | :overdue(_) | :maybe_received(_) | :undated => none
  })

  all = supply.lots + due
  if all.size > Size.max_items() { return all }  // No real list is that long.
  all.sorted_by(batch => batch.expires)
}

// What the supply would lack on each day if nothing were ever lent or borrowed.
pub spec fn lacks_alone(supply: Supply) -> [Int] { shortfalls(stock_of(supply), supply.needs, 0) }

spec fn borrowed(outcome: Outcome, day: Int) -> Int {
  outcome.loans.sum(loan => if loan.day == day { loan.units } else { 0 })
}

spec fn lent_to(outcome: Outcome, lender: Int, day: Int) -> Int {
  outcome.loans.sum(loan => if loan.day == day and loan.lender == lender { loan.units } else { 0 })
}

spec fn lent(outcomes: [Outcome], lender: Int, day: Int) -> Int {
  outcomes.sum(outcome => lent_to(outcome, lender, day))
}

// What the outcomes say that a supply's stock covered on a day, for itself and for others.
spec fn used(supplies: [Supply], outcomes: [Outcome], at: Int, day: Int) -> Int {
  supply = supplies.get(at) else return 0
  outcome = outcomes.get(at) else return 0
  own = (supply.needs.get(day) else 0) - (outcome.short.get(day) else 0) - borrowed(outcome, day)
  own + lent(outcomes, at, day)
}

// A supply's stock on the morning of `day`, if all that it covered was drawn earliest expiry first.
spec fn stock_on(supplies: [Supply], outcomes: [Outcome], at: Int, day: Int) -> [Batch] {
  decreases day

  supply = supplies.get(at) else return []
  if day <= 0 { return stock_of(supply) }
  before = stock_on(supplies, outcomes, at, day - 1)
  after_draw(before, day - 1, used(supplies, outcomes, at, day - 1))
}

// What a supply's own stock can't cover is either borrowed or short, so lending costs it nothing.
// It only borrows from its approved substitutes.
spec fn is_accounted_for(supply: Supply, outcome: Outcome, days: Int) -> Bool {
  outcome.short.size == days
    and days <= lacks_alone(supply).size
    and (every day, missing in outcome.short {
      missing + borrowed(outcome, day) == lacks_alone(supply)[day]
    })
    and every loan in outcome.loans {
      0 <= loan.day < days and loan.units > 0 and supply.substitutes.has(loan.lender)
    }
}

// All that a supply's stock covers on a day had arrived, hadn't expired and hadn't been used.
spec fn is_in_stock(supplies: [Supply], outcomes: [Outcome], at: Int, day: Int) -> Bool {
  0 <= used(supplies, outcomes, at, day) <= on_hand(stock_on(supplies, outcomes, at, day), day)
}

// A supply is only left short when none of its substitutes could spare one more unit.
spec fn is_short_as_a_last_resort(
  supplies: [Supply],
  outcomes: [Outcome],
  at: Int,
  day: Int,
) -> Bool {
  supply = supplies.get(at) else return true
  outcome = outcomes.get(at) else return true
  (outcome.short.get(day) else 0) == 0 or every lender in supply.substitutes {
    if supplies.get(lender) is some(other) {
      not can_spare(stock_on(supplies, outcomes, lender, day + 1), other.needs, day, 1)
    }
  }
}

// Returns an outcome for each supply. When two want the same substitute, the earlier need gets it,
// and on the same day the supply that's listed first.
pub fn play(supplies: [Supply], days: Size) -> List<Outcome> {
  require supplies.all(supply => supply.needs.size == days)
  claim result.size == supplies.size
  claim every at, outcome in result { is_accounted_for(supplies[at], outcome, days) }
  claim every at in 0..supplies.size {
    every day in 0..days {
      is_in_stock(supplies, result, at, day)
        and is_short_as_a_last_resort(supplies, result, at, day)
    }
  }

  // The harm to rule out is false comfort. However stock is drawn, no run of days can use more of a
  // supply than there is with dates that reach into those days.
  claim every at, supply in supplies {
    every first in 0..days {
      every last in first..days {
        range_list(first, last + 1).sum(day => used(supplies, result, at, day))
          <= usable_between(stock_of(supply), first, last)
      }
    }
  } by {
    run_is_paid_for(supplies, result, at, first, last, last + 1)
  }

  var shelves = supplies.map(supply => supply.shelf())
  var outcomes = List.filled(supplies.size, Outcome {})
  for day in 0..days {
    invariant are_in_step(supplies, shelves, outcomes, day)
    invariant is_replayed(supplies, shelves, outcomes, day)

    // Every supply meets its own need before any borrows.
    spec morning = State { shelves, outcomes }
    meet_own_needs(supplies, day, edit shelves, edit outcomes)
    spec noon = State { shelves, outcomes }
    proof sharing_starts(supplies, morning, noon, day)
    share_spare_stock(supplies, day, edit shelves, edit outcomes)
    proof day_ends(supplies, morning, noon, State { shelves, outcomes }, day)
  }

  outcomes
}

// Returns what the supply's own lots and due deliveries leave unmet on each day.
pub fn Supply.short_alone(self) -> List<Units> {
  claim result == lacks_alone(self)

  var stock = @shelf(), short = List<Units>()
  for day, need in @needs {
    invariant is_on_course(self, stock, day) and short == lacks_alone(self)[..day]

    short.push(need - stock.draw(day, need))
  }

  short
}

fn Supply.shelf(self) -> Shelf {
  claim result.batches == stock_of(self)

  Shelf(@lots + @incoming.filter_map(part => part.batch()))
}

fn meet_own_needs(
  supplies: [Supply],
  day: Size,
  edit shelves: List<Shelf>,
  edit outcomes: List<Outcome>,
) {
  proved require are_in_step(supplies, shelves, outcomes, day)
  claim are_in_step(supplies, shelves, outcomes, day + 1)
  claim have_met_needs(
    supplies,
    State { shelves: old shelves, outcomes: old outcomes },
    State { shelves, outcomes },
    day,
  )

  for at, supply in supplies { supply.meet_need(day, edit shelves[at], edit outcomes[at]) }
}

fn Supply.meet_need(self, day: Size, edit stock: Shelf, edit outcome: Outcome) {
  proved require is_accounted_for(self, outcome, day) and is_on_course(self, stock, day)
  claim has_met_need(self, old stock, old outcome, stock, outcome, day)

  outcome.short.push(@needs[day] - stock.draw(day, @needs[day]))
}

fn share_spare_stock(
  supplies: [Supply],
  day: Size,
  edit shelves: List<Shelf>,
  edit outcomes: List<Outcome>,
) {
  spec noon = State { shelves: old shelves, outcomes: old outcomes }
  proved require are_in_step(supplies, shelves, outcomes, day + 1)
  proved require is_shared(
    supplies,
    State { shelves, outcomes },
    State { shelves, outcomes },
    day,
    0,
  )
  claim are_in_step(supplies, shelves, outcomes, day + 1)
  claim is_shared(supplies, noon, State { shelves, outcomes }, day, supplies.size)

  for at, supply in supplies {
    // Those before `at` have had their turn, and each shelf has given just what it lent.
    invariant is_shared(supplies, noon, State { shelves, outcomes }, day, at)

    spec before = State { shelves, outcomes }
    supply.borrow(day, supplies, edit shelves, edit outcomes[at])
    proof sharing_goes_on(supplies, noon, before, State { shelves, outcomes }, day, at)
  }
}

fn Supply.borrow(
  self,
  day: Size,
  supplies: [Supply],
  edit shelves: List<Shelf>,
  edit outcome: Outcome,
) {
  proved require is_accounted_for(self, outcome, day + 1)
    and are_on_course(supplies, shelves, day + 1)
  claim is_accounted_for(self, outcome, day + 1) and are_on_course(supplies, shelves, day + 1)
  claim has_same_past(old outcome, outcome, day)
  claim have_lent(supplies, old shelves, old outcome, shelves, outcome, day)
  claim has_asked_all(self, outcome, supplies, shelves, day)

  for asked, lender in @substitutes {
    invariant have_lent(supplies, old shelves, old outcome, shelves, outcome, day)
    invariant outcome.short[day] == 0 or every other in @substitutes[..asked] {
      other < supplies.size and not can_spare(shelves[other].batches, supplies[other].needs, day, 1)
    }

    if outcome.short[day] == 0 { break }
    spec so_far = lent_to(outcome, lender, day) - lent_to(old outcome, lender, day)
    count = shelves[lender].lend(day, outcome.short[day], supplies[lender].needs)
    proof shelf.draws_add_up((old shelves)[lender].batches, day, so_far, count)
    outcome.short[day] -= count
    if count > 0 { outcome.loans.push(Loan { day, lender, units: count }) }
  }
}
