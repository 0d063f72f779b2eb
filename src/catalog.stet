// Finds the item that a record is for, by its present code or any of its old ones.
import ./storeroom { Item }

// A record carries `code`, and the items whose present codes are `first` and `second` both have it.
pub data SharedCode { code: Text, first: Text, second: Text }

// `positions` are those of the items that it was made from.
pub type Catalog {
  pub readonly positions: Map<Text, Size> = Map(),
  pub readonly shared_codes: Map<Text, SharedCode> = Map(),
  pub readonly unknown_codes: Set<Text> = Set(),
}

pub spec fn has_code(item: Item, code: Text) -> Bool {
  code == item.code or item.old_codes.has(code)
}

// Each of an item's codes leads to that item, unless it's marked as shared.
pub spec fn is_index_of(
  items: [Item],
  positions: Map<Text, Size>,
  shared_codes: Map<Text, SharedCode>,
) -> Bool {
  (every at, item in items {
    every code: Text {
      if has_code(item, code) {
        positions.get(code) == at or (positions.has(code) and shared_codes.has(code))
      }
    }
  }) and every code, at in positions { at < items.size and has_code(items[at], code) }
}

pub fn Catalog.new(items: [Item]) -> Catalog {
  claim is_index_of(items, result.positions, result.shared_codes)

  var catalog = Catalog {}
  for at, item in items {
    invariant is_index_of(items[..at], catalog.positions, catalog.shared_codes)

    for code in item.codes() {
      if catalog.positions.get(code) is some(other) and other != at {
        catalog.shared_codes[code] = SharedCode {
          code,
          first: items[other].code,
          second: item.code,
        }
      }

      catalog.positions[code] = at
    }
  }

  catalog
}

// A code that no item has is added to `unknown_codes`, and one that two items have is an error.
pub fn Catalog.find(edit self, code: Str) -> Size? {
  // Giving a record to both items would count it twice, and a guess could give a false all-clear.
  if @shared_codes.get(code) is some(clash) { fail clash }
  if not @positions.has(code) { @unknown_codes.add(code) }
  @positions.get(code)
}

pub fn Catalog.find_all(edit self, codes: [Text]) -> List<Size> {
  claim identical(@positions, old @positions) and identical(@shared_codes, old @shared_codes)
  claim if succeeds {
    every at in result {
      any code in codes { @positions.get(code) == at }
    }
  }

  claim if succeeds {
    every code in codes {
      not @shared_codes.has(code) and if @positions.get(code) is some(at) { result.has(at) }
    }
  }

  var found = List<Size>()
  for code in codes {
    if @find(code) is some(at) { found.push(at) }
  }

  found
}
