// Plays the coming days forward, to find what each supply lacks on each of them.
import ./orders { Incoming }
import ./shelf { Batch, Day, Shelf }
import ./units { Units }

pub data Supply {
  code: Text,
  name: Text = "",
  needs: List<Units>,  // one for each day from today
  lots: List<Batch> = [],
  incoming: List<Incoming> = [],
  substitutes: List<Size> = [],  // positions in the list of supplies, with the preferred one first
}

pub data Loan { day: Day, lender: Size, units: Units }

// `short` has the demand that nothing covered on each day, and `loans` what substitutes covered.
pub data Outcome { short: List<Units> = [], loans: List<Loan> = [] }

// Returns an outcome for each supply. When two want the same substitute, the earlier need gets it,
// and on the same day the supply that's listed first.
pub fn play(supplies: [Supply], days: Size) -> List<Outcome> {
  require supplies.all(supply => supply.needs.size == days)

  var shelves = supplies.map(supply => {
    Shelf(supply.lots + supply.incoming.filter_map(part => part.batch()))
  })

  var outcomes = List.filled(supplies.size, Outcome {})
  for day in 0..days {
    // Every supply meets its own need before any borrows.
    for at, supply in supplies {
      need = supply.needs[day]
      outcomes[at].short.push(need - shelves[at].draw(day, need))
    }

    for at, edit outcome in outcomes {
      for lender in supplies[at].substitutes {
        if outcome.short[day] == 0 { break }
        lent = shelves[lender].lend(day, outcome.short[day], supplies[lender].needs)
        outcome.short[day] -= lent
        if lent > 0 { outcome.loans.push(Loan { day, lender, units: lent }) }
      }
    }
  }

  outcomes
}
