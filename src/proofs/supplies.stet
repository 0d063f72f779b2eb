// What the steps of `combine` rely on.
part of supplies

proof fn rests_join(
  lines: [Line],
  parts: [Incoming],
  line: Line,
  more: [Incoming],
  receipts: [Receipt],
  packs: Packs,
  today: Date,
) {
  require is_rest_of(lines, parts, receipts, packs, today),
    is_rest_of_one_line(line, more, receipts_for(line, receipts), packs, today)
  claim is_rest_of(lines + [line], parts + more, receipts, packs, today)
}
