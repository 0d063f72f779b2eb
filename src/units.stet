// Turns cases and boxes into single items, which is all that the rest of the program counts.
import json { Json }

// A number of single items. The limit is far above any storeroom's, and keeps sums from
// overflowing.
pub type Units = Int where 0 <= it <= 1_000_000_000_000

pub type PackSize = Units where it >= 1
pub type Unit = each | box | case
pub Unit is Json

// How many single items a supply's box and case hold, if it comes in them.
pub data Packs { per_box: PackSize? = none, per_case: PackSize? = none }

pub type CountError = no_pack_size(Unit) | too_many

// A record that can't be counted. `label` names it for the storekeeper.
pub data BadRecord { label: Text, reason: CountError }

pub fn Packs.singles(self, quantity: Units, unit: Unit) -> Units {
  // A pack's size is never guessed.
  claim if succeeds {
    match unit {
      :each => result == quantity
      :box => @per_box is some(size) and result == quantity * size
      :case => @per_case is some(size) and result == quantity * size
    }
  }

  known_size: PackSize? = match unit {
    :each => 1
    :box => @per_box
    :case => @per_case
  }

  pack_size = known_size else fail CountError.no_pack_size(unit)
  product = quantity.checked_mul(pack_size) else fail CountError.too_many
  Units.of(product) else fail CountError.too_many
}

// Returns the unit that a new order is made in, and how many single items that holds.
pub fn Packs.for_ordering(self) -> (Unit, PackSize) {
  if @per_case is some(size) { return (:case, size) }
  if @per_box is some(size) { return (:box, size) }
  (:each, 1)
}

pub fn add(a: Units, b: Units) -> Units { Units.of(a + b) else fail CountError.too_many }

// What the claims mean by a record's quantity. One whose pack has no size, or that's over the
// limit, is refused before this matters.
pub spec fn counted(packs: Packs, quantity: Units, unit: Unit) -> Units {
  as_units(match unit {
    :each => quantity
    :box => quantity * (packs.per_box else 0)
    :case => quantity * (packs.per_case else 0)
  })
}

pub spec fn as_units(count: Int) -> Units {
  if 0 <= count <= 1_000_000_000_000 { count } else { 0 }
}
