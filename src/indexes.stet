// Indexes, when one can stand in for another (R3 and R4), and how one takes in another (R10). As in
// the spec, a is always the index that stands in, and b the one that it stands in for.

import ./predicates { Predicate, Row, entails, implies, satisfies }

pub type Direction = ascending | descending
pub data Key { column: Text, direction: Direction = :ascending }

pub data Index {
  name: Text,
  table: Text,
  keys: List<Key>,
  included: Set<Text> = Set(),  // Columns that are stored beside the keys, and give no order.
  is_unique: Bool = false,
  is_pinned: Bool = false,
  predicate: Predicate = Predicate(),
}

// A test of R3 or R4 that a pair of indexes fails.
pub type Mismatch = table | plain | columns | direction | include | predicate

// R3
pub spec fn serves(a: Index, b: Index) -> Bool {
  a.table == b.table
    and starts_with_columns_of(a, b)
    and scans_in_order_of(a, b)
    and holds_included_of(a, b)
    and entails(b.predicate, a.predicate)
}

spec fn starts_with_columns_of(a: Index, b: Index) -> Bool {
  b.keys.size <= a.keys.size and every i in 0..b.keys.size { a.keys[i].column == b.keys[i].column }
}

spec fn scans_in_order_of(a: Index, b: Index) -> Bool {
  b.keys.size <= a.keys.size
    and ((every i in 0..b.keys.size { a.keys[i].direction == b.keys[i].direction })
      or (every i in 0..b.keys.size { a.keys[i].direction != b.keys[i].direction }))
}

spec fn holds_included_of(a: Index, b: Index) -> Bool {
  every column in b.included { holds(a, column) }
}

pub spec fn holds(index: Index, column: Text) -> Bool {
  index.included.has(column) or any key in index.keys { key.column == column }
}

// A query that b could answer without reading its table can be answered by a in the same way.
pub spec fn holds_all_of(a: Index, b: Index) -> Bool {
  every column: Text {
    if holds(b, column) { holds(a, column) }
  }
}

pub spec fn why_not_serves(a: Index, b: Index) -> Mismatch? {
  if a.table != b.table { return :table }
  if not starts_with_columns_of(a, b) { return :columns }
  if not scans_in_order_of(a, b) { return :direction }
  if not holds_included_of(a, b) { return :include }
  if not entails(b.predicate, a.predicate) { return :predicate }
  none
}

// R4, which only has a meaning if b is unique.
pub spec fn enforces(a: Index, b: Index) -> Bool {
  a.table == b.table
    and a.is_unique
    and has_only_columns_of(a, b)
    and entails(b.predicate, a.predicate)
}

spec fn has_only_columns_of(a: Index, b: Index) -> Bool {
  every key in a.keys {
    any other in b.keys { other.column == key.column }
  }
}

pub spec fn why_not_enforces(a: Index, b: Index) -> Mismatch? {
  if a.table != b.table { return :table }
  if not a.is_unique { return :plain }
  if not has_only_columns_of(a, b) { return :columns }
  if not entails(b.predicate, a.predicate) { return :predicate }
  none
}

fn Index.has_key(self, column: Str) -> Bool { @keys.any(key => key.column == column) }

// Returns the first test of R3 that fails, or none if a serves b.
pub fn path_mismatch(a: Index, b: Index) -> Mismatch? {
  claim (result is none) == serves(a, b)
  claim result == why_not_serves(a, b)

  if a.table != b.table { return :table }
  if b.keys.size > a.keys.size { return :columns }
  var has_same = false, has_opposite = false
  for at, key in b.keys {
    invariant has_same == any i in 0..at { a.keys[i].direction == b.keys[i].direction }
    invariant has_opposite == any i in 0..at { a.keys[i].direction != b.keys[i].direction }

    if a.keys[at].column != key.column { return :columns }
    if a.keys[at].direction == key.direction { has_same = true } else { has_opposite = true }
  }

  if has_same and has_opposite { return :direction }
  if not b.included.all(column => a.included.has(column) or a.has_key(column)) { return :include }
  if not implies(b.predicate, a.predicate) { return :predicate }
  none
}

// Returns the first test of R4 that fails, or none if a enforces b.
pub fn unique_mismatch(a: Index, b: Index) -> Mismatch? {
  claim (result is none) == enforces(a, b)
  claim result == why_not_enforces(a, b)

  if a.table != b.table { return :table }
  if not a.is_unique { return :plain }
  if not a.keys.all(key => b.has_key(key.column)) { return :columns }
  if not implies(b.predicate, a.predicate) { return :predicate }
  none
}

// Whatever stands in for an index also stands in for all that the index stood in for. This is why a
// later drop can't undo the safety of an earlier one.
pub proof fn serving_is_transitive(a: Index, b: Index, c: Index) {
  claim if serves(a, b) and serves(b, c) { serves(a, c) }
}

pub proof fn enforcing_is_transitive(a: Index, b: Index, c: Index) {
  claim if enforces(a, b) and enforces(b, c) { enforces(a, c) }
}

// So wherever an index is proved to be served, as after a drop, it hasn't lost a column either.
pub proof fn server_holds_every_column(a: Index, b: Index) {
  claim if serves(a, b) { holds_all_of(a, b) }
}

// R1: the index doesn't let its table hold both of these rows.
pub spec fn forbids(index: Index, first: Row, second: Row) -> Bool {
  index.is_unique
    and satisfies(first, index.predicate.conditions)
    and satisfies(second, index.predicate.conditions)
    and every key in index.keys {
      first.cell(key.column) is not :null and first.cell(key.column) == second.cell(key.column)
    }
}

// Relying on an enforcer never lets in a pair of rows that the enforced index kept out.
pub proof fn enforcer_admits_no_duplicates(a: Index, b: Index, first: Row, second: Row) {
  claim if enforces(a, b) and forbids(b, first, second) { forbids(a, first, second) }
}

// The rest of this file is about merging b into a.

// R11: the first test of R3, apart from `include`, that a fails for b.
pub spec fn why_unfit(a: Index, b: Index) -> Mismatch? {
  if a.table != b.table { return :table }
  if not starts_with_columns_of(a, b) { return :columns }
  if not scans_in_order_of(a, b) { return :direction }
  if not entails(b.predicate, a.predicate) { return :predicate }
  none
}

// The two differ in their included columns at most.
pub spec fn is_otherwise_same(a: Index, b: Index) -> Bool {
  a.name == b.name
    and a.table == b.table
    and identical(a.keys, b.keys)
    and a.is_unique == b.is_unique
    and a.is_pinned == b.is_pinned
    and identical(a.predicate, b.predicate)
}

// R10
pub spec fn is_widened(wider: Index, a: Index, b: Index) -> Bool {
  is_otherwise_same(wider, a) and every column: Text {
    wider.included.has(column)
      == (a.included.has(column) or (b.included.has(column) and not holds(a, column)))
  }
}

// P7
pub spec fn holds_just_both(wider: Index, a: Index, b: Index) -> Bool {
  every column: Text {
    holds(wider, column) == (holds(a, column) or holds(b, column))
  }
}

// How many columns a gains from b.
pub spec fn gain(a: Index, b: Index) -> Int {
  b.included.keys().count(column => not holds(a, column))
}

// Returns a, with each included column of b that it doesn't hold yet.
pub fn widened(take a: Index, b: Index) -> Index {
  claim is_widened(result, old a, b)
  claim result.included.size == (old a).included.size + gain(old a, b)
  claim why_not_serves(result, b) == why_unfit(old a, b)
  claim serves(result, old a)
  claim if why_unfit(old a, b) is none { holds_just_both(result, old a, b) }

  columns = b.included.keys()
  for at, column in columns {
    invariant a.included.size
      == (old a).included.size + columns[..at].count(done => not holds(old a, done))
    invariant every other: Text {
      a.included.has(other)
        == ((old a).included.has(other) or (columns[..at].has(other) and not holds(old a, other)))
    }

    if not a.has_key(column) { a.included.add(column) }
  }

  a
}
