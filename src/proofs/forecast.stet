// What holds between the steps of the forecast, and why its claims follow.
part of forecast

// From `day` on, the shelf will serve its owner just as if it had never lent anything.
spec fn is_on_course(supply: Supply, stock: Shelf, day: Int) -> Bool {
  0 <= day <= lacks_alone(supply).size
    and shortfalls(stock.batches, supply.needs, day) == lacks_alone(supply)[day..]
}

spec fn are_on_course(supplies: [Supply], shelves: [Shelf], day: Int) -> Bool {
  shelves.size == supplies.size
    and every at, supply in supplies { is_on_course(supply, shelves[at], day) }
}

spec fn are_in_step(supplies: [Supply], shelves: [Shelf], outcomes: [Outcome], day: Int) -> Bool {
  are_on_course(supplies, shelves, day)
    and outcomes.size == supplies.size
    and every at, supply in supplies { is_accounted_for(supply, outcomes[at], day) }
}

// ## One day

spec data State { shelves: List<Shelf>, outcomes: List<Outcome> }

spec fn has_met_need(
  supply: Supply,
  morning: Shelf,
  before: Outcome,
  stock: Shelf,
  outcome: Outcome,
  day: Int,
) -> Bool {
  0 <= day < supply.needs.size
    and is_accounted_for(supply, outcome, day + 1)
    and is_on_course(supply, stock, day + 1)
    and outcome.loans == before.loans
    and outcome.short[..day] == before.short
    and is_draw(morning.batches, day, supply.needs[day] - lacks_alone(supply)[day], stock.batches)
}

spec fn have_met_needs(supplies: [Supply], morning: State, noon: State, day: Int) -> Bool {
  are_in_step(supplies, morning.shelves, morning.outcomes, day)
    and are_in_step(supplies, noon.shelves, noon.outcomes, day + 1)
    and every at, supply in supplies {
      has_met_need(
        supply,
        morning.shelves[at],
        morning.outcomes[at],
        noon.shelves[at],
        noon.outcomes[at],
        day,
      )
    }
}

spec fn has_same_past(before: Outcome, after: Outcome, day: Int) -> Bool {
  (every earlier in 0..day { after.short.get(earlier) == before.short.get(earlier) })
    and before.loans.is_prefix_of(after.loans)
    and every new in before.loans.size..after.loans.size { after.loans[new].day == day }
}

// Each shelf has given just what the outcome has borrowed from it, and one with nothing to spare is
// as it was.
spec fn have_lent(
  supplies: [Supply],
  stocks: [Shelf],
  before: Outcome,
  shelves: [Shelf],
  after: Outcome,
  day: Int,
) -> Bool {
  stocks.size == supplies.size
    and shelves.size == supplies.size
    and every lender, supply in supplies {
      (was, now) = (stocks[lender].batches, shelves[lender].batches)
      is_draw(was, day, lent_to(after, lender, day) - lent_to(before, lender, day), now)
        and (now == was or can_spare(was, supply.needs, day, 1))
    }
}

spec fn has_asked_all(
  supply: Supply,
  outcome: Outcome,
  supplies: [Supply],
  shelves: [Shelf],
  day: Int,
) -> Bool {
  shelves.size == supplies.size
    and ((outcome.short.get(day) else 0) == 0 or every lender in supply.substitutes {
      if supplies.get(lender) is some(other) {
        not can_spare(shelves[lender].batches, other.needs, day, 1)
      }
    })
}

// The first `count` supplies have had their turn to borrow, and each shelf has given what it lent.
spec fn is_shared(supplies: [Supply], noon: State, now: State, day: Int, count: Int) -> Bool {
  are_in_step(supplies, noon.shelves, noon.outcomes, day + 1)
    and are_in_step(supplies, now.shelves, now.outcomes, day + 1)
    and every at, supply in supplies {
      has_same_past(noon.outcomes[at], now.outcomes[at], day)
        and is_draw(
          noon.shelves[at].batches,
          day,
          lent(now.outcomes, at, day),
          now.shelves[at].batches,
        )
        and (at >= count or has_asked_all(supply, now.outcomes[at], supplies, now.shelves, day))
    }
}

proof fn sharing_starts(supplies: [Supply], morning: State, noon: State, day: Int) {
  require have_met_needs(supplies, morning, noon, day)
  claim is_shared(supplies, noon, noon, day, 0)

  prove every at, stock in noon.shelves {
    is_draw(stock.batches, day, lent(noon.outcomes, at, day), stock.batches)
  } by {
    shelf.draw_nothing(stock.batches, day)
  }
}

proof fn sharing_goes_on(
  supplies: [Supply],
  noon: State,
  before: State,
  now: State,
  day: Int,
  at: Int,
) {
  require 0 <= at < supplies.size, is_shared(supplies, noon, before, day, at)
  require are_in_step(supplies, now.shelves, now.outcomes, day + 1)
  require now.outcomes == before.outcomes.with_item_at(at, now.outcomes[at])
  require has_same_past(before.outcomes[at], now.outcomes[at], day)
  require have_lent(
    supplies,
    before.shelves,
    before.outcomes[at],
    now.shelves,
    now.outcomes[at],
    day,
  )
  require has_asked_all(supplies[at], now.outcomes[at], supplies, now.shelves, day)
  claim is_shared(supplies, noon, now, day, at + 1)

  prove every lender, stock in now.shelves {
    is_draw(noon.shelves[lender].batches, day, lent(now.outcomes, lender, day), stock.batches)
  } by {
    spec more = lent_to(now.outcomes[at], lender, day) - lent_to(before.outcomes[at], lender, day)

    // Only this supply's loans have changed.
    prove lent(now.outcomes, lender, day) == lent(before.outcomes, lender, day) + more
    shelf.draws_add_up(noon.shelves[lender].batches, day, lent(before.outcomes, lender, day), more)
  }
}

// ## The days so far

spec fn is_replayed(supplies: [Supply], shelves: [Shelf], outcomes: [Outcome], days: Int) -> Bool {
  shelves.size == supplies.size and every at in 0..supplies.size {
    shelves[at].batches == stock_on(supplies, outcomes, at, days) and every day in 0..days {
      is_in_stock(supplies, outcomes, at, day)
        and is_short_as_a_last_resort(supplies, outcomes, at, day)
    }
  }
}

proof fn past_use_stands(
  supplies: [Supply],
  before: [Outcome],
  after: [Outcome],
  day: Int,
  at: Int,
  earlier: Int,
) {
  require before.size == after.size, 0 <= at < after.size, 0 <= earlier < day
  require every other, outcome in after { has_same_past(before[other], outcome, day) }
  claim used(supplies, after, at, earlier) == used(supplies, before, at, earlier)

  prove every other, outcome in after {
    lent_to(outcome, at, earlier) == lent_to(before[other], at, earlier)
  }
}

proof fn past_stock_stands(
  supplies: [Supply],
  before: [Outcome],
  after: [Outcome],
  day: Int,
  at: Int,
  morning: Int,
) {
  require before.size == after.size, 0 <= at < after.size, morning <= day
  require every other, outcome in after { has_same_past(before[other], outcome, day) }
  decreases morning
  claim stock_on(supplies, after, at, morning) == stock_on(supplies, before, at, morning)

  if morning > 0 {
    past_stock_stands(supplies, before, after, day, at, morning - 1)
    past_use_stands(supplies, before, after, day, at, morning - 1)
  }
}

proof fn day_ends(supplies: [Supply], morning: State, noon: State, night: State, day: Int) {
  require day >= 0, is_replayed(supplies, morning.shelves, morning.outcomes, day)
  require have_met_needs(supplies, morning, noon, day)
  require is_shared(supplies, noon, night, day, supplies.size)
  claim is_replayed(supplies, night.shelves, night.outcomes, day + 1)

  (before, after) = (morning.outcomes, night.outcomes)

  // The day has changed nothing about the earlier ones.
  prove every at, outcome in after { has_same_past(before[at], outcome, day) }

  // A supply's own draw and its loans come to one draw.
  prove every at, stock in morning.shelves {
    is_draw(stock.batches, day, used(supplies, after, at, day), night.shelves[at].batches)
  } by {
    spec own = supplies[at].needs[day] - lacks_alone(supplies[at])[day]
    shelf.draws_add_up(stock.batches, day, own, lent(after, at, day))
  }

  prove every at in 0..supplies.size {
    every earlier in 0..day + 1 {
      stock_on(supplies, after, at, earlier) == stock_on(supplies, before, at, earlier)
    }
  } by {
    past_stock_stands(supplies, before, after, day, at, earlier)
  }

  // So the replay ends the day with what's really on the shelves.
  prove every at, stock in night.shelves { stock.batches == stock_on(supplies, after, at, day + 1) }
  prove every at in 0..supplies.size {
    every earlier in 0..day + 1 {
      is_in_stock(supplies, after, at, earlier)
        and is_short_as_a_last_resort(supplies, after, at, earlier)
    }
  } by {
    if earlier < day { past_use_stands(supplies, before, after, day, at, earlier) }
  }
}

// What's used in a run of days comes out of the units whose dates reach into it.
proof fn run_is_paid_for(
  supplies: [Supply],
  outcomes: [Outcome],
  at: Int,
  first: Int,
  last: Int,
  end: Int,
) {
  require 0 <= at < supplies.size, 0 <= first, 0 <= end <= last + 1
  require every day in 0..end { is_in_stock(supplies, outcomes, at, day) }
  decreases end
  claim range_list(first, end).sum(day => used(supplies, outcomes, at, day))
      + usable_between(stock_on(supplies, outcomes, at, end), first, last)
    <= usable_between(stock_of(supplies[at]), first, last)

  if end > 0 {
    run_is_paid_for(supplies, outcomes, at, first, last, end - 1)
    shelf.draw_lowers_run(
      stock_on(supplies, outcomes, at, end - 1),
      end - 1,
      used(supplies, outcomes, at, end - 1),
      first,
      last,
    )
  }
}
