// Why one trial is enough to find what a shelf can lend.
//
// On a given day, all that matters about a shelf is how many of the units that have arrived will
// last until each later date. A draw only caps those numbers, since it takes what expires first.
part of shelf

pub proof fn draw_nothing(batches: [Batch], day: Int) {
  claim after_draw(batches, day, 0) == batches
}

proof fn draw_is_capped(batches: [Batch], day: Int, wanted: Int) {
  claim after_draw(batches, day, min(wanted, on_hand(batches, day)))
    == after_draw(batches, day, wanted)

  if wanted > on_hand(batches, day) {
    draws_of_everything(batches, day, wanted, on_hand(batches, day))
  }
}

proof fn draws_of_everything(batches: [Batch], day: Int, a: Int, b: Int) {
  require a >= on_hand(batches, day), b >= on_hand(batches, day)
  claim after_draw(batches, day, a) == after_draw(batches, day, b)
}

pub proof fn draws_add_up(batches: [Batch], day: Int, first: Int, second: Int) {
  require 0 <= first <= on_hand(batches, day), 0 <= second
  claim on_hand(after_draw(batches, day, first), day) == on_hand(batches, day) - first
  claim after_draw(after_draw(batches, day, first), day, second)
    == after_draw(batches, day, first + second)

  any_draws_add_up(batches, day, first, second)
}

proof fn any_draws_add_up(batches: [Batch], day: Int, first: Int, second: Int) {
  require 0 <= first, 0 <= second
  claim on_hand(after_draw(batches, day, first), day) == max(on_hand(batches, day) - first, 0)
  claim after_draw(after_draw(batches, day, first), day, second)
    == after_draw(batches, day, first + second)

  if batches.size > 0 {
    any_draws_add_up(batches[..batches.size - 1], day, first, second)
  }
}

pub proof fn draw_lowers_run(batches: [Batch], day: Int, wanted: Int, first: Int, last: Int) {
  require wanted >= 0
  claim usable_between(after_draw(batches, day, wanted), first, last)
    <= usable_between(batches, first, last)
      - if first <= day <= last { min(wanted, on_hand(batches, day)) } else { 0 }

  if batches.size > 0 {
    draw_lowers_run(batches[..batches.size - 1], day, wanted, first, last)
  }
}

// The two have the same batches, and only differ in what's left of those that came by `day`.
spec fn same_to_come(a: [Batch], b: [Batch], day: Int) -> Bool {
  a.size == b.size and every i in 0..a.size {
    a[i].arrives == b[i].arrives
      and a[i].expires == b[i].expires
      and (a[i].arrives <= day or a[i].left == b[i].left)
  }
}

proof fn draw_keeps_dates(batches: [Batch], day: Int, wanted: Int) {
  claim same_to_come(batches, after_draw(batches, day, wanted), day)

  if batches.size > 0 { draw_keeps_dates(batches[..batches.size - 1], day, wanted) }
}

proof fn same_arrivals(a: [Batch], b: [Batch], day: Int, until: Int) {
  require same_to_come(a, b, day)
  claim usable_between(a, until, day + 1) - usable_between(a, until, day)
    == usable_between(b, until, day + 1) - usable_between(b, until, day)

  if a.size > 0 { same_arrivals(a[..a.size - 1], b[..b.size - 1], day, until) }
}

proof fn draw_caps_what_lasts(batches: [Batch], day: Int, wanted: Int, until: Int) {
  require is_by_expiry(batches), wanted >= 0, until >= day
  claim usable_between(after_draw(batches, day, wanted), until, day)
    == min(usable_between(batches, until, day), max(on_hand(batches, day) - wanted, 0))

  if batches.last() is some(last) {
    earlier = batches[..batches.size - 1]
    draw_caps_what_lasts(earlier, day, wanted, until)
  }
}

// What will last until a date, on the morning after a draw. `like` has the same deliveries to come.
proof fn next_morning(batches: [Batch], like: [Batch], day: Int, wanted: Int, end: Int) {
  require is_by_expiry(batches), same_to_come(like, batches, day), wanted >= 0

  spec after = after_draw(batches, day, wanted)
  claim is_by_expiry(after) and same_to_come(like, after, day)
  claim every until in day + 1..end {
    usable_between(after, until, day + 1)
      == min(usable_between(batches, until, day), max(on_hand(batches, day) - wanted, 0))
        + usable_between(like, until, day + 1)
        - usable_between(like, until, day)
  } by {
    draw_keeps_dates(batches, day, wanted)
    draw_caps_what_lasts(batches, day, wanted, until)
    same_arrivals(like, after, day, until)
  }
}

// A shelf with less on it is never better off, so if it lacks no more in all, it does on no day.
proof fn less_is_no_better(less: [Batch], more: [Batch], needs: [Units], day: Int) {
  require day >= 0, is_by_expiry(less), is_by_expiry(more), same_to_come(more, less, day)
  require every until in day..needs.size {
    usable_between(less, until, day) <= usable_between(more, until, day)
  }

  decreases needs.size - day
  claim shortfalls(less, needs, day).sum() >= shortfalls(more, needs, day).sum()
  claim if shortfalls(less, needs, day).sum() == shortfalls(more, needs, day).sum() {
    shortfalls(less, needs, day) == shortfalls(more, needs, day)
  }

  if needs.get(day) is some(need) {
    next_morning(less, more, day, need, needs.size)
    next_morning(more, more, day, need, needs.size)
    less_is_no_better(after_draw(less, day, need), after_draw(more, day, need), needs, day + 1)
  }
}

// If `mixed` has the lesser of what `a` and `b` have, each with some extra units, then it lacks the
// greater of what they lack, each less its extra units.
proof fn lacks_as_the_worse(
  mixed: [Batch],
  a: [Batch],
  b: [Batch],
  extra_a: Int,
  extra_b: Int,
  needs: [Units],
  day: Int,
) {
  require day >= 0, min(extra_a, extra_b) == 0
  require is_by_expiry(mixed), is_by_expiry(a), is_by_expiry(b)
  require same_to_come(a, mixed, day), same_to_come(a, b, day)
  require every until in day..needs.size {
    usable_between(mixed, until, day)
      == min(usable_between(a, until, day) + extra_a, usable_between(b, until, day) + extra_b)
  }

  decreases needs.size - day
  claim shortfalls(mixed, needs, day).sum()
    == max(shortfalls(a, needs, day).sum() - extra_a, shortfalls(b, needs, day).sum() - extra_b)

  if needs.get(day) is some(need) {
    next_morning(mixed, a, day, need, needs.size)
    next_morning(a, a, day, need, needs.size)
    next_morning(b, a, day, need, needs.size)
    unmet = max(need - on_hand(mixed, day), 0)
    lacks_as_the_worse(
      after_draw(mixed, day, need),
      after_draw(a, day, need),
      after_draw(b, day, need),
      extra_a + unmet - max(need - on_hand(a, day), 0),
      extra_b + unmet - max(need - on_hand(b, day), 0),
      needs,
      day + 1,
    )
  }
}

// Lending costs nothing up to some number of units, and one unmet unit for each beyond it.
proof fn spare_units(batches: [Batch], needs: [Units], today: Int, count: Int, tried: Int) {
  require is_by_expiry(batches), today >= 0, 0 <= count <= tried <= on_hand(batches, today)

  spec too_many = shortfalls(after_draw(batches, today, tried), needs, today + 1).sum()
    - shortfalls(batches, needs, today + 1).sum()
  claim can_spare(batches, needs, today, count) == (count <= tried - too_many)

  (lent, trial) = (after_draw(batches, today, count), after_draw(batches, today, tried))
  next_morning(batches, batches, today, count, needs.size)
  next_morning(batches, batches, today, tried, needs.size)

  lacks_as_the_worse(lent, batches, trial, 0, tried - count, needs, today + 1)
  less_is_no_better(lent, batches, needs, today + 1)
}
