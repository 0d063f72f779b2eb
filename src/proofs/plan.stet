// Why an order for the total that's lacking is just enough.
//
// New stock is used last, so the old stock is used as it would have been, and the new fills its
// gaps.
part of plan

proof fn draw_in_turn(first: [Batch], second: [Batch], day: Int, wanted: Int) {
  claim after_draw(first + second, day, wanted)
    == after_draw(first, day, wanted)
      + after_draw(second, day, max(wanted - on_hand(first, day), 0))

  if second.size > 0 { draw_in_turn(first, second[..second.size - 1], day, wanted) }
}

spec fn is_new(batches: [Batch], arrives: Int) -> Bool {
  every batch in batches {
    batch.arrives == arrives and batch.expires == shelf.no_expiry
  }
}

proof fn draw_from_new(new: [Batch], arrives: Int, day: Int, wanted: Int) {
  require is_new(new, arrives), day <= shelf.no_expiry, wanted >= 0

  spec total = new.sum(batch => batch.left)
  claim is_new(after_draw(new, day, wanted), arrives)
  claim on_hand(new, day) == if day < arrives { 0 } else { total }
  claim after_draw(new, day, wanted).sum(batch => batch.left)
    == total - min(wanted, on_hand(new, day))

  if new.size > 0 { draw_from_new(new[..new.size - 1], arrives, day, wanted) }
}

proof fn none_is_negative(stock: [Batch], needs: [Units], day: Int) {
  decreases needs.size - day
  claim every missing in shortfalls(stock, needs, day) { missing >= 0 }

  if needs.get(day) is some(need) {
    none_is_negative(after_draw(stock, day, need), needs, day + 1)
  }
}

proof fn new_stock_fills_gaps(
  stock: [Batch],
  new: [Batch],
  arrives: Int,
  needs: [Units],
  day: Int,
) {
  require is_new(new, arrives), needs.size <= shelf.no_expiry
  require every later, missing in shortfalls(stock, needs, day) {
    missing == 0 or arrives <= day + later
  }

  decreases needs.size - day
  claim shortfalls(stock + new, needs, day).sum()
    == max(shortfalls(stock, needs, day).sum() - new.sum(batch => batch.left), 0)

  if needs.get(day) is some(need) {
    (rest, unmet) = (after_draw(stock, day, need), max(need - on_hand(stock, day), 0))
    draw_in_turn(stock, new, day, need)
    draw_from_new(new, arrives, day, unmet)
    none_is_negative(rest, needs, day + 1)
    new_stock_fills_gaps(rest, after_draw(new, day, unmet), arrives, needs, day + 1)
  }
}

proof fn enough_packs(stock: [Batch], needs: [Units], order: NewOrder, count: Int) {
  require count >= 0, needs.size <= shelf.no_expiry
  require every day, missing in shortfalls(stock, needs, 0) {
    missing == 0 or order.needed_by <= day
  }

  claim is_enough(stock + new_stock(order, count), needs)
    == (count * order.pack_size >= shortfalls(stock, needs, 0).sum())

  prove new_stock(order, count).sum(batch => batch.left) == count * order.pack_size

  new_stock_fills_gaps(stock, new_stock(order, count), order.needed_by, needs, 0)
  none_is_negative(stock + new_stock(order, count), needs, 0)
}
