import ./supplier { LineId }

fn supply_of(stock: Units, take needs: List<Units>, take substitutes: List<Size> = []) -> Supply {
  Supply { code: "", needs, lots: [Batch { left: stock }], substitutes }
}

fn short_days(supplies: [Supply]) -> Text {
  "{play(supplies, supplies[0].needs.size).map(outcome => copy outcome.short)}"
}

test "a split delivery covers demand as its parts arrive, and an undated part never does" {
  line = LineId { order: "PO-1", line: 1 }
  incoming: List<Incoming> = [
    Incoming { line, units: 10, status: :due(2) },
    Incoming { line, units: 5, status: :due(4) },
    Incoming { line, units: 99, status: :undated },
  ]
  expect short_days([Supply { ..supply_of(12, [10, 10, 10, 10, 10]), incoming }])
    == "[[0, 8, 0, 10, 5]]"
}

test "two supplies don't both get a substitute's spare units" {
  expect short_days([supply_of(0, [4, 4], [2]), supply_of(0, [4, 4], [2]), supply_of(12, [3, 3])])
    == "[[0, 4], [2, 4], [0, 0]]"
}

test "substitutes are tried in order, and their own substitutes aren't" {
  supplies = [
    supply_of(0, [9], [2, 1]),
    supply_of(5, [0], [3]),
    supply_of(2, [0]),
    supply_of(9, [0]),
  ]
  outcome = play(supplies, 1)[0]
  expect outcome.short == [2]
  expect outcome.loans.map(loan => (loan.lender, loan.units)) == [(2, 2), (1, 5)]
}

// ## Small generated storerooms

const sample_days = 6

type Few = Int where 0 <= it <= 5
type SampleDay = Int where -1 <= it <= 6
type Position = Int where 0 <= it <= 2
data SampleBatch { units: Few, promised: SampleDay?, expires: SampleDay, is_lot: Bool }
type SampleBatches = List<SampleBatch> where it.size <= 8
type Positions = List<Position> where it.size <= 3
data Sample { needs: [Few; 6], batches: SampleBatches, substitutes: Positions }

fn Sample.supply(self) -> Supply {
  var supply = Supply { code: "", needs: [] }
  for need in @needs { supply.needs.push(need) }
  for position in @substitutes { supply.substitutes.push(position) }
  for batch in @batches {
    if batch.is_lot {
      supply.lots.push(Batch { left: batch.units, expires: batch.expires })
      continue
    }

    status: orders.Status = match batch.promised {
      none => :undated
      some(day) => if day < 0 { :overdue(day) } else { :due(day) }
    }

    supply.incoming.push(Incoming {
      line: LineId { order: "", line: 1 },
      units: batch.units,
      status,
      expires: batch.expires,
    })
  }

  supply
}

// The model follows every single item, and shares no code with the forecast.
data Single { first_day: Int, last_day: Int }

fn Sample.singles(self) -> List<Single> {
  var singles = List<Single>()
  for batch in @batches {
    first_day = if batch.is_lot { 0 } else { batch.promised else continue }
    if first_day >= 0 {
      singles.grow_by(batch.units, Single { first_day, last_day: batch.expires })
    }
  }

  singles
}

fn use_one(edit singles: List<Single>, day: Int) -> Bool {
  good = singles.filter(single => single.first_day <= day <= single.last_day)
  oldest = good.min_by(single => single.last_day) else return false
  _ = singles.remove(singles.find(oldest) else panic("it came from this list"))
  true
}

fn later_gaps(singles: [Single], sample: Sample, today: Int) -> List<Int> {
  var rest = copy singles, gaps = List<Int>()
  for day in today + 1..sample_days {
    for _ in 0..sample.needs[day] {
      if not use_one(edit rest, day) { gaps.push(day) }
    }
  }

  gaps
}

fn borrow_one(edit singles: List<Single>, owner: Sample, day: Int) -> Bool {
  var rest = copy singles
  if not use_one(edit rest, day) { return false }
  if later_gaps(rest, owner, day) != later_gaps(singles, owner, day) { return false }
  singles = rest
  true
}

test "the forecast matches a model that follows single items" (samples: [Sample; 3]) {
  outcomes = play(samples.map(sample => sample.supply()), sample_days)
  var stock = samples.map(sample => sample.singles())
  for day in 0..sample_days {
    var short = [0; 3]
    for at, sample in samples {
      for _ in 0..sample.needs[day] {
        if not use_one(edit stock[at], day) { short[at] += 1 }
      }
    }

    for at, sample in samples {
      for lender in sample.substitutes {
        while short[at] > 0 and borrow_one(edit stock[lender], samples[lender], day) {
          short[at] -= 1
        }
      }

      expect outcomes[at].short[day] == short[at]
    }
  }
}

test "lending costs the lender nothing, and uses no unit twice" (samples: [Sample; 3]) {
  supplies = samples.map(sample => sample.supply())
  outcomes = play(supplies, sample_days)
  for at, supply in supplies {
    alone = play([Supply { ..supply, substitutes: [] }], sample_days)[0]
    for day in 0..sample_days {
      borrowed = outcomes[at].loans.sum(loan => if loan.day == day { loan.units } else { 0 })
      expect outcomes[at].short[day] + borrowed == alone.short[day]
    }

    lent = outcomes.sum(outcome => outcome.loans.sum(loan => if loan.lender == at {
      loan.units
    } else {
      0
    }))

    expect supply.needs.sum() - alone.short.sum() + lent <= samples[at].singles().size
  }
}
