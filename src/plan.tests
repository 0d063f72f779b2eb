import ./supplier { LineId }
import ./units { Packs }

fn supply_of(stock: Units, take needs: List<Units>, take incoming: List<Incoming> = []) -> Supply {
  Supply { code: "", needs, lots: [Batch { left: stock }], incoming }
}

fn part_of(count: Units, status: orders.Status, expires: Int = shelf.no_expiry) -> Incoming {
  Incoming { line: LineId { order: "PO-1", line: 1 }, units: count, status, expires }
}

fn singles_by(needed_by: Size, count: Int) -> NewOrder {
  NewOrder { needed_by, count, unit: :each, pack_size: 1 }
}

test "one order covers every gap, and is needed by the first" {
  expect new_order(supply_of(15, [10, 10, 10, 10], [part_of(10, :due(2))])) == singles_by(1, 15)
  expect new_order(supply_of(20, [10, 10])) is none
}

test "an order is rounded up to cases, or else to boxes" {
  (packs, count, unit, pack_size) = each(
    (Packs { per_box: 5, per_case: 10 }, 2, Unit.case, 10),
    (Packs { per_case: 19 }, 2, Unit.case, 19),
    (Packs { per_box: 50, per_case: 21 }, 1, Unit.case, 21),
    (Packs { per_box: 3 }, 7, Unit.box, 3),
  )
  expect new_order(Supply { ..supply_of(0, [0, 20]), packs })
    == NewOrder { needed_by: 1, count, unit, pack_size }
}

test "an order can be for more than any one record may hold" {
  most = 1_000_000_000_000
  expect new_order(supply_of(0, List.filled(364, Units(most)))) == singles_by(0, 364 * most)
}

// Returns each chase's day and part.
fn chased(supply: Supply) -> List<(Int, Int)> {
  make(supply).chases.map(chase => (Int(chase.needed_by), Int(chase.part)))
}

test "of two parts, the nearer is chased, and then the first to expire" {
  preferred_first = [
    part_of(10, :not_booked_in),
    part_of(10, :overdue(-2), expires: 9),
    part_of(10, :overdue(-2)),
    part_of(10, :overdue(-1), expires: 1),
    part_of(10, :due(1)),
    part_of(10, :due(900_000)),
    part_of(10, :undated, expires: 0),
    part_of(99, :undated),
  ]
  for at, better in preferred_first {
    for worse in preferred_first[at + 1..] {
      expect chased(supply_of(0, [10], [better, worse])) == [(0, 0)]
      expect chased(supply_of(0, [10], [worse, better])) == [(0, 1)]
    }
  }
}

test "a part that has expired, is due by then or may have come isn't chased" {
  part = each(
    part_of(5, :undated, expires: 0),
    part_of(5, :due(0)),
    part_of(5, :due(1)),
    part_of(5, :maybe_received(2)),
  )
  expect chased(supply_of(0, [0, 10], [part])).is_empty()
}

test "a chased part doesn't come again on its promised date" {
  expect make(supply_of(0, [10, 10, 10], [part_of(10, :due(1)), part_of(10, :undated)])) == Plan {
    chases: [Chase { needed_by: 0, part: 0 }, Chase { needed_by: 1, part: 1 }],
    order: singles_by(2, 10),
  }
}

test "a chased part that expires first is used first, even on the day that it comes" {
  parts: List<Incoming> = [part_of(10, :overdue(-1), expires: 0), part_of(10, :undated)]
  expect make(supply_of(5, [10, 5], parts))
    == Plan { chases: [Chase { needed_by: 0, part: 0 }], order: none }
}

// ## Small generated supplies

type Few = Int where 0 <= it <= 6
type Portion = Int where 1 <= it <= 6
type SampleDay = Int where -2 <= it <= 9
type Kind = dated | in_doubt | undated | not_booked_in
data SampleLot { units: Few, expires: SampleDay? }
data SamplePart { units: Portion, kind: Kind, date: SampleDay, expires: SampleDay? }

data Sample {
  needs: [Few; 8],
  lots: [SampleLot; 2],
  parts: [SamplePart; 7],
  per_box: Portion?,
  per_case: Portion?,
}

fn expiry(day: SampleDay?) -> Int { day.map(known => Int(known)) else shelf.no_expiry }

fn Sample.supply(self) -> Supply {
  incoming = @parts.map(part => {
    status: orders.Status = match part.kind {
      :dated => if part.date < 0 { :overdue(part.date) } else { :due(part.date) }
      :in_doubt => :maybe_received(part.date)
      :undated => :undated
      :not_booked_in => :not_booked_in
    }

    part_of(part.units, status, expiry(part.expires))
  })

  Supply {
    code: "",
    needs: @needs.map(need => Units(need)),
    lots: @lots.map(lot => Batch { left: lot.units, expires: expiry(lot.expires) }),
    incoming,
    packs: Packs {
      per_box: @per_box.map(size => PackSize(size)),
      per_case: @per_case.map(size => PackSize(size)),
    },
  }
}

// The model follows every single item, and starts again from today after each chase.
data Single { first_day: Int, last_day: Int }

fn Sample.arrival(self, at: Int, chases: [Chase]) -> Int? {
  if chases.first_where(chase => chase.part == at) is some(chase) { return chase.needed_by }
  if @parts[at].kind == :dated and @parts[at].date >= 0 { @parts[at].date } else { none }
}

fn Sample.first_short_day(self, chases: [Chase], order: NewOrder? = none) -> Int? {
  var stock = List<Single>()
  for lot in @lots {
    stock.grow_by(lot.units, Single { first_day: 0, last_day: expiry(lot.expires) })
  }

  for at, part in @parts {
    first_day = @arrival(at, chases) else continue
    stock.grow_by(part.units, Single { first_day, last_day: expiry(part.expires) })
  }

  if order is some(new) {
    stock.grow_by(new.count * new.pack_size, Single { first_day: new.needed_by, last_day: 99 })
  }

  stock.sort_by(single => single.last_day)
  for day, need in @needs {
    for _ in 0..need {
      at = stock.find_where(single => single.first_day <= day <= single.last_day) else return day
      _ = stock.remove(at)
    }
  }

  none
}

fn Sample.part_to_chase(self, day: Int, chases: [Chase]) -> Int? {
  var choices = List<(Int, Int, Int)>()
  for at, part in @parts {
    if expiry(part.expires) < day or (@arrival(at, chases) else 99) <= day { continue }
    nearness: Int = match part.kind {
      :not_booked_in => -99
      :dated => part.date
      :undated => 99
      :in_doubt => continue
    }

    choices.push((nearness, expiry(part.expires), at))
  }

  choices.min().map(choice => choice.2)
}

fn Sample.plan(self) -> Plan {
  var chases = List<Chase>()
  loop {
    needed_by = @first_short_day(chases) else return Plan { chases, order: none }
    if @part_to_chase(needed_by, chases) is some(part) {
      chases.push(Chase { needed_by, part })
      continue
    }

    unit: Unit = if @per_case is not none {
      :case
    } else if @per_box is not none {
      :box
    } else {
      :each
    }

    var order = NewOrder { needed_by, count: 1, unit, pack_size: @per_case else @per_box else 1 }
    while @first_short_day(chases, order) is not none { order.count += 1 }
    return Plan { chases, order }
  }
}

test "the plan matches a model that follows single items" (sample: Sample) {
  expect make(sample.supply()) == sample.plan()
}
