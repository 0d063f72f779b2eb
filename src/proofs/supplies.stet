// What the steps of `combine` rely on.
part of supplies

spec fn is_rest_of_line(
  line: Line,
  parts: [Incoming],
  own_receipts: [Receipt],
  packs: Packs,
  today: Date,
) -> Bool {
  order_line = counted_line(line, own_receipts, packs, today)
  received = sum_of(own_receipts, packs)
  parts.sum(part => part.units) == max(max(order_line.ordered, order_line.delivered) - received, 0)
    and (every day: Size {
      orders.due_by(parts, day) == orders.still_due_by(order_line, received, day)
    })
    and every day: Size {
      every expires: Day {
        orders.due_on_and_good(parts, day, expires)
            <= unbooked_on(line, own_receipts, packs, today, day, expires)
          and orders.due_by_and_good(parts, day, expires)
            <= orders.surely_unreceived(order_line, received, day, expires)
      }
    }
}

proof fn rests_join(
  lines: [Line],
  parts: [Incoming],
  line: Line,
  more: [Incoming],
  receipts: [Receipt],
  packs: Packs,
  today: Date,
) {
  require is_rest_of(lines, parts, receipts, packs, today),
    is_rest_of_line(line, more, receipts_for(line, receipts), packs, today)
  claim is_rest_of(lines + [line], parts + more, receipts, packs, today)
}
