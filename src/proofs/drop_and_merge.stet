// Lemmas for what a drop or a merge leaves in the catalog (R9 to R11).

part of catalog

// Removing names one at a time is the same as removing them all at once.
proof fn filters_combine(indexes: [Index], names: [Text], at: Int) {
  require 0 <= at < names.size
  claim identical(
    indexes
      .filter(index => not names[..at].has(index.name))
      .filter(index => index.name != names[at]),
    indexes.filter(index => not names[..at + 1].has(index.name)),
  )

  if indexes.size > 0 { filters_combine(indexes[..indexes.size - 1], names, at) }
}

// Whatever covers these indexes also covers all that they did.
proof fn cover_passes_on(before: [Index], after: [Index]) {
  require every index in before { is_covered(index, after) }
  claim keeps_cover(before, after)
}

spec fn fault_of_served(b: Index, indexes: [Index]) -> Fault? {
  if b.is_pinned { return :pinned }
  if b.is_unique and not any other in indexes { other.name != b.name and enforces(other, b) } {
    return :unique
  }

  none
}

// The number of included columns is all that widening can take past a form or a limit.
proof fn widening_stays_valid(wider: Index, a: Index, b: Index) {
  require is_valid(a), is_valid(b), is_widened(wider, a, b), wider.included.size <= 64
  claim is_valid(wider)
}

// The wider index takes over from both of the others, and the rest stay as they were.
proof fn merging_loses_nothing(before: [Index], a: Index, b: Index, wider: Index) {
  spec after = replaced(before, wider).filter(index => index.name != b.name)

  require a.name != b.name, any index in before { identical(index, a) }
  require every index in before {
    (if index.name == a.name { identical(index, a) })
      and if index.name == b.name { identical(index, b) }
  }

  require is_otherwise_same(wider, a), serves(wider, a), serves(wider, b), not b.is_pinned
  require not b.is_unique or any other in before { other.name != b.name and enforces(other, b) }

  claim any kept in after { identical(kept, wider) }
  claim every kept in after { kept.name != a.name or identical(kept, wider) }
  claim every index in before { is_covered(index, after) }
  claim every index in before {
    if index.is_pinned { is_kept(index, after) }
  }

  prove any kept in after { identical(kept, wider) }
  prove every index in before {
    index.name == a.name or index.name == b.name or any kept in after { identical(kept, index) }
  }
}
