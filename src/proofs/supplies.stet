// The terms in the claims on `combine`, and what its steps rely on.
part of supplies

spec fn packs_of(item: Item) -> Packs { Packs { per_box: item.per_box, per_case: item.per_case } }

spec fn is_substitute(item: Item, other: Item) -> Bool {
  any code in item.substitutes { has_code(other, code) }
}

spec fn has_one_owner_at_most(items: [Item], code: Text) -> Bool {
  every item in items {
    every other in items {
      if has_code(item, code) and has_code(other, code) { item.code == other.code }
    }
  }
}

spec fn are_lots_of(item: Item, batches: [Batch], lots: [Lot], today: Date) -> Bool {
  batches == lots.filter(lot => has_code(item, lot.item)).map(lot => Batch {
    left: counted(packs_of(item), lot.quantity, lot.unit),
    arrives: 0,
    expires: last_good_day(lot.expires, today),
  })
}

// All of a line's own receipts, and no others.
spec fn receipts_for(line: Line, receipts: [Receipt]) -> [Receipt] {
  receipts.filter(receipt => receipt.order == line.order and receipt.line == line.line)
}

// What `is_rest_of_one_line` says of one line's parts, this says of the sum over several lines.
spec fn is_rest_of_all_lines(
  lines: [Line],
  parts: [Incoming],
  receipts: [Receipt],
  packs: Packs,
  today: Date,
) -> Bool {
  opaque

  parts.sum(part => part.units)
      == lines.sum(line => total_to_come(line, receipts_for(line, receipts), packs, today))
    and (every day: Size {
      orders.due_by(parts, day)
        == lines.sum(line => exactly_due_by(line, receipts_for(line, receipts), packs, today, day))
    })
    and every day: Size {
      every until: Day {
        orders.due_on_and_good(parts, day, until) <= lines.sum(
          line => at_most_due_on(line, receipts_for(line, receipts), packs, today, day, until)
        )
          and orders.due_by_and_good(parts, day, until) <= lines.sum(
            line => at_most_due_by(line, receipts_for(line, receipts), packs, today, day, until)
          )
      }
    }
}

spec fn is_incoming_of(
  item: Item,
  parts: [Incoming],
  lines: [Line],
  receipts: [Receipt],
  today: Date,
) -> Bool {
  is_rest_of_all_lines(
    lines.filter(line => has_code(item, line.item)),
    parts,
    receipts,
    packs_of(item),
    today,
  )
}

proof fn rests_join(
  lines: [Line],
  parts: [Incoming],
  line: Line,
  more: [Incoming],
  receipts: [Receipt],
  packs: Packs,
  today: Date,
) {
  require is_rest_of_all_lines(lines, parts, receipts, packs, today),
    is_rest_of_one_line(line, more, receipts_for(line, receipts), packs, today)
  claim is_rest_of_all_lines(lines + [line], parts + more, receipts, packs, today)
}
