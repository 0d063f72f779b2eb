// Works out what to chase and what to order, so that a supply's own stock meets all of its needs.
import ./forecast { Supply }
import ./units { PackSize, Unit }

// `count` is in `unit`, which holds `pack_size` single items.
pub data NewOrder { needed_by: Size, count: Int, unit: Unit, pack_size: PackSize }

// Returns one order for all that the supply lacks, if it lacks anything.
fn new_order(supply: Supply) -> NewOrder? {
  short = supply.short_alone()
  needed_by = try short.find_where(missing => missing > 0)
  (unit, pack_size) = supply.packs.for_ordering()
  NewOrder { needed_by, count: short.sum().ceil_div(pack_size), unit, pack_size }
}
