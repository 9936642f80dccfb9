// The spec's rules for a catalog, which the claims of its operations refer to. They see it as a
// plain list of indexes, and none of them ever runs.

part of catalog

// Adding an index.

spec fn is_valid(index: Index) -> Bool {
  is_well_formed(index) and is_within_limits(index) and is_satisfiable(index.predicate)
}

// The first of the spec's failures that applies to adding this index, if any does.
pub spec fn why_refused(index: Index, indexes: [Index]) -> Problem? {
  if not is_well_formed(index) { return :malformed }
  if not is_within_limits(index) { return :limit }
  if indexes.count(other => other.table == index.table) >= 1000 { return :limit }
  if any other in indexes { other.name == index.name } { return :duplicate }
  if not is_satisfiable(index.predicate) { return :contradiction }
  none
}

// Looking up names.

pub spec fn Catalog.has(self, name: Str) -> Bool {
  any index in @indexes() { index.name == name }
}

pub spec fn Catalog.knows(self, names: [Text]) -> Bool {
  every name in names { @has(name) }
}

// The first of the spec's failures that applies to some names that aren't all in the catalog.
pub spec fn why_not_found(names: [Str]) -> Problem {
  if any name in names { not has_name_form(name) } { return :malformed }
  if any name in names { name.size > 128 } { return :limit }
  :unknown
}

// Comparing two indexes.

// Each answer is yes exactly when a serves or enforces b, and otherwise names the first failed
// test.
pub spec fn compares(coverage: Coverage, a: Index, b: Index) -> Bool {
  coverage is :compared(path, uniqueness)
    and (path is :yes) == serves(a, b)
    and (if path is :no(test) { why_not_serves(a, b) == test })
    and (uniqueness is not none) == b.is_unique
    and (uniqueness is some(:yes)) == (b.is_unique and enforces(a, b))
    and (if uniqueness is some(:no(failed)) { why_not_enforces(a, b) == failed })
}

// Checking a set.

// R5 and R6
pub spec fn is_safe(indexes: [Index], names: [Text]) -> Bool {
  every member in indexes {
    if names.has(member.name) {
      not member.is_pinned
        and (any other in indexes { not names.has(other.name) and serves(other, member) })
        and (not member.is_unique
          or any other in indexes { not names.has(other.name) and enforces(other, member) })
    }
  }
}

// R6: the first reason, if any, that keeps a member of this set from going.
pub spec fn fault_of(member: Index, indexes: [Index], names: [Text]) -> Fault? {
  if member.is_pinned { return :pinned }
  if not any other in indexes { not names.has(other.name) and serves(other, member) } {
    return :path
  }

  if member.is_unique
      and not any other in indexes { not names.has(other.name) and enforces(other, member) } {
    return :unique
  }

  none
}

// R6: this is the first member in catalog order that has a fault, and this is its fault.
pub spec fn is_first_fault(name: Text, fault: Fault, indexes: [Index], names: [Text]) -> Bool {
  indexes.first_where(
    index => names.has(index.name) and fault_of(index, indexes, names) is not none
  ) is some(member)
    and member.name == name
    and fault_of(member, indexes, names) == fault
}

// Planning.

// R7: the set once the indexes from the last back to `at` have been visited, in catalog order.
pub spec fn chosen(indexes: [Index], at: Int) -> [Text] {
  decreases indexes.size - at

  if not (0 <= at < indexes.size) { return [] }
  later = chosen(indexes, at + 1)
  enlarged = [indexes[at].name] + later
  if is_safe(indexes, enlarged) { enlarged } else { later }
}

spec fn takes_over(other: Index, duty: Duty, member: Index) -> Bool {
  if duty is :serve { serves(other, member) } else { enforces(other, member) }
}

// The first index outside the named set that takes over this duty from the member.
spec fn first_stand_in_index(duty: Duty, member: Index, indexes: [Index], names: [Text]) -> Index? {
  indexes.first_where(other => not names.has(other.name) and takes_over(other, duty, member))
}

// R8: the removal names the first kept index that serves the member and, just if that's unique, the
// first that enforces it.
pub spec fn cites_first_server_and_enforcer(
  removal: Removal,
  member: Index,
  indexes: [Index],
  names: [Text],
) -> Bool {
  first_stand_in_index(:serve, member, indexes, names)?.name == removal.served_by
    and removal.enforced_by
      == if member.is_unique {
        first_stand_in_index(:enforce, member, indexes, names)?.name
      } else {
        none
      }
}

// Someone who drops the member on the strength of these names still has its path and its
// constraint.
pub spec fn can_be_trusted(
  removal: Removal,
  member: Index,
  indexes: [Index],
  names: [Text],
) -> Bool {
  not names.has(removal.served_by)
    and (any other in indexes { other.name == removal.served_by and serves(other, member) })
    and if member.is_unique {
      removal.enforced_by is some(name)
        and not names.has(name)
        and any other in indexes { other.name == name and enforces(other, member) }
    }
}

// Merging.

// R11: the outcome of merging b into a, when they're two of these indexes.
pub spec fn is_outcome_of_merge(
  outcome: MergeOutcome,
  a: Index,
  b: Index,
  indexes: [Index],
) -> Bool {
  if why_unfit(a, b) is some(test) { return outcome == :unfit(test) }
  if a.included.size + gain(a, b) > 64 { return outcome is :failed(:limit) }
  if b.is_pinned { return outcome is :unsafe(:pinned) }
  if b.is_unique and not any other in indexes { other.name != b.name and enforces(other, b) } {
    return outcome is :unsafe(:unique)
  }

  outcome is :merged(gained) and gained == gain(a, b)
}

// The same indexes, with this one in place of its namesake.
pub spec fn replaced(indexes: [Index], new: Index) -> [Index] {
  indexes.map(index => if index.name == new.name { new } else { index })
}

// What no operation may lose.

// One of these indexes serves this one and, if it's unique, one enforces it.
pub spec fn is_covered(index: Index, indexes: [Index]) -> Bool {
  (any other in indexes { serves(other, index) })
    and (not index.is_unique or any other in indexes { enforces(other, index) })
}

// No path or constraint is lost, even that of an index which was dropped long ago.
pub spec fn keeps_cover(before: [Index], after: [Index]) -> Bool {
  every index: Index {
    if is_covered(index, before) { is_covered(index, after) }
  }
}

// The pinned index is among these, and at most has gained included columns.
pub spec fn is_kept(pinned: Index, indexes: [Index]) -> Bool {
  any kept in indexes {
    is_otherwise_same(kept, pinned) and holds_all_of(kept, pinned)
  }
}
