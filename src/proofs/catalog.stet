part of catalog

spec fn filled(slots: [Index?]) -> [Index] {
  if slots.size == 0 { return [] }
  before = filled(slots[..slots.size - 1])
  if slots[slots.size - 1] is some(index) { before + [index] } else { before }
}

// Each name leads to its index, and each index is found by its name. So no two share a name.
spec fn has_true_names(slots: [Index?], slot_by_name: Map<Text, Size>) -> Bool {
  (every name, at in slot_by_name {
    at < slots.size and slots[at] is some(index) and index.name == name
  })
    and every at, slot in slots {
      if slot is some(index) { slot_by_name.get(index.name) == at }
    }
}

// A table lists only filled slots, and each index is listed under its table.
spec fn has_true_tables(slots: [Index?], slots_by_table: Map<Text, List<Size>>) -> Bool {
  (every name, listed in slots_by_table {
    every at in listed {
      at < slots.size and slots[at] is some(index) and index.table == name
    }
  })
    and every at, slot in slots {
      if slot is some(index) {
        slots_by_table.get(index.table) is some(listed) and listed.has(at)
      }
    }
}

spec fn is_in_catalog_order(listed: [Size]) -> Bool {
  every later in 0..listed.size {
    every earlier in 0..later { listed[earlier] < listed[later] }
  }
}

proof fn filled_has_just_the_slots(slots: [Index?]) {
  claim every slot in slots {
    if slot is some(index) {
      any other in filled(slots) { identical(other, index) }
    }
  }

  claim every index in filled(slots) {
    any slot in slots { identical(slot, some(index)) }
  }
}

proof fn filled_keeps_counts(slots: [Index?], table: Text) {
  claim filled(slots).count(index => index.table == table)
    == slots.count(slot => is_on(slot, table))
}

// A table's list is as long as the table has indexes.
proof fn listed_counts_table(slots: [Index?], listed: [Size], table: Text) {
  require is_in_catalog_order(listed), every at in listed { at < slots.size }
  require every at, slot in slots {
    listed.has(at) == (slot is some(index) and index.table == table)
  }

  claim listed.size == filled(slots).count(index => index.table == table)

  if slots.size > 0 {
    last = slots.size - 1
    if listed.has(last) {
      listed_counts_table(slots[..last], listed[..listed.size - 1], table)
    } else {
      listed_counts_table(slots[..last], listed, table)
    }
  }
}

// What comes first among the slots comes first in the catalog.
proof fn first_by_slots(slots: [Index?], at: Int, is_wanted: fn(Index) -> Bool) {
  require 0 <= at < slots.size, slots[at] is some(index) and is_wanted(index)
  require every earlier in 0..at {
    if slots[earlier] is some(index) { not is_wanted(index) }
  }

  claim identical(filled(slots).first_where(is_wanted), slots[at])

  rest = slots[..slots.size - 1]
  if at < rest.size { first_by_slots(rest, at, is_wanted) } else { filled_has_just_the_slots(rest) }
}

// The code works on sets of slots, and the promises speak of names. What follows says R6 for slots,
// and shows that the two agree.

spec fn are_named(slots: [Index?], members: Set<Size>, names: [Text]) -> Bool {
  (every at in members { at < slots.size and slots[at] is not none }) and every at, slot in slots {
    if slot is some(index) { members.has(at) == names.has(index.name) }
  }
}

spec fn stands_in(slots: [Index?], at: Int, duty: Duty, member: Index, members: Set<Size>) -> Bool {
  0 <= at < slots.size
    and not members.has(at)
    and slots[at] is some(other)
    and takes_over(other, duty, member)
}

spec fn is_first_stand_in(
  slots: [Index?],
  at: Int,
  duty: Duty,
  member: Index,
  members: Set<Size>,
) -> Bool {
  stands_in(slots, at, duty, member, members)
    and every earlier in 0..at { not stands_in(slots, earlier, duty, member, members) }
}

spec fn has_stand_in(slots: [Index?], duty: Duty, member: Index, members: Set<Size>) -> Bool {
  any at in 0..slots.size { stands_in(slots, at, duty, member, members) }
}

spec fn can_go(slots: [Index?], member: Index, members: Set<Size>) -> Bool {
  not member.is_pinned
    and has_stand_in(slots, :serve, member, members)
    and (not member.is_unique or has_stand_in(slots, :enforce, member, members))
}

spec fn all_can_go(slots: [Index?], members: Set<Size>) -> Bool {
  every at, slot in slots {
    if members.has(at) and slot is some(member) { can_go(slots, member, members) }
  }
}

proof fn safe_by_slots(slots: [Index?], members: Set<Size>, names: [Text]) {
  require are_named(slots, members, names)
  claim is_safe(filled(slots), names) == all_can_go(slots, members)

  filled_has_just_the_slots(slots)
}

spec fn fault_by_slots(slots: [Index?], member: Index, members: Set<Size>) -> Fault? {
  if member.is_pinned { return :pinned }
  if not has_stand_in(slots, :serve, member, members) { return :path }
  if member.is_unique and not has_stand_in(slots, :enforce, member, members) { return :unique }
  none
}

proof fn faults_agree(slots: [Index?], members: Set<Size>, names: [Text], member: Index) {
  require are_named(slots, members, names)
  claim fault_of(member, filled(slots), names) == fault_by_slots(slots, member, members)

  filled_has_just_the_slots(slots)
}

proof fn first_fault_by_slots(
  slots: [Index?],
  members: Set<Size>,
  names: [Text],
  at: Size,
  fault: Fault,
) {
  require are_named(slots, members, names), members.has(at)
  require slots[at] is some(member) and fault_by_slots(slots, member, members) == fault
  require every earlier in 0..at {
    if members.has(earlier) and slots[earlier] is some(member) { can_go(slots, member, members) }
  }

  claim slots[at] is some(member) and is_first_fault(member.name, fault, filled(slots), names)

  indexes = filled(slots)
  prove every slot in slots {
    if slot is some(member) {
      fault_of(member, indexes, names) == fault_by_slots(slots, member, members)
    }
  } by {
    if slot is some(member) { faults_agree(slots, members, names, member) }
  }

  first_by_slots(
    slots,
    at,
    index => names.has(index.name) and fault_of(index, indexes, names) is not none,
  )
}

// Emptying the only slot that has a name takes just that index out of the list.
proof fn emptying_filters(slots: [Index?], at: Int, name: Text) {
  require 0 <= at < slots.size, slots[at] is not none
  require every i, slot in slots {
    if slot is some(index) { (index.name == name) == (i == at) }
  }

  claim identical(
    filled(slots.with_item_at(at, none)),
    filled(slots).filter(index => index.name != name),
  )
  claim filled(slots.with_item_at(at, none)).size == filled(slots).size - 1

  rest = slots[..slots.size - 1]
  if at < rest.size { emptying_filters(rest, at, name) } else { filled_has_just_the_slots(rest) }
}

// Refilling the only slot that has a name changes just that index in the list.
proof fn filling_replaces(slots: [Index?], at: Int, new: Index) {
  require 0 <= at < slots.size, slots[at] is not none
  require every i, slot in slots {
    if slot is some(index) { (index.name == new.name) == (i == at) }
  }

  claim identical(filled(slots.with_item_at(at, some(new))), replaced(filled(slots), new))

  rest = slots[..slots.size - 1]
  if at < rest.size { filling_replaces(rest, at, new) } else { filled_has_just_the_slots(rest) }
}

// Removing names one at a time is the same as removing them all at once.
proof fn filters_combine(indexes: [Index], names: [Text], at: Int) {
  require 0 <= at < names.size
  claim identical(
    indexes
      .filter(index => not names[..at].has(index.name))
      .filter(index => index.name != names[at]),
    indexes.filter(index => not names[..at + 1].has(index.name)),
  )

  if indexes.size > 0 { filters_combine(indexes[..indexes.size - 1], names, at) }
}

// Whatever covers these indexes also covers all that they did.
proof fn cover_passes_on(before: [Index], after: [Index]) {
  require every index in before { is_covered(index, after) }
  claim keeps_cover(before, after)
}

spec fn fault_of_served(b: Index, indexes: [Index]) -> Fault? {
  if b.is_pinned { return :pinned }
  if b.is_unique and not any other in indexes { other.name != b.name and enforces(other, b) } {
    return :unique
  }

  none
}

// The number of included columns is all that widening can take past a form or a limit.
proof fn widening_stays_valid(wider: Index, a: Index, b: Index) {
  require is_valid(a), is_valid(b), is_widened(wider, a, b), wider.included.size <= 64
  claim is_valid(wider)
}

// The wider index takes over from both of the others, and the rest stay as they were.
proof fn merging_loses_nothing(before: [Index], a: Index, b: Index, wider: Index) {
  spec after = replaced(before, wider).filter(index => index.name != b.name)

  require a.name != b.name, any index in before { identical(index, a) }
  require every index in before {
    (if index.name == a.name { identical(index, a) })
      and if index.name == b.name { identical(index, b) }
  }

  require is_otherwise_same(wider, a), serves(wider, a), serves(wider, b), not b.is_pinned
  require not b.is_unique or any other in before { other.name != b.name and enforces(other, b) }

  claim any kept in after { identical(kept, wider) }
  claim every kept in after { kept.name != a.name or identical(kept, wider) }
  claim every index in before { is_covered(index, after) }
  claim every index in before {
    if index.is_pinned { is_kept(index, after) }
  }

  prove any kept in after { identical(kept, wider) }
  prove every index in before {
    index.name == a.name or index.name == b.name or any kept in after { identical(kept, index) }
  }
}

proof fn safe_set_is_covered(indexes: [Index], names: [Text]) {
  require is_safe(indexes, names)
  claim every index in indexes {
    is_covered(index, indexes.filter(other => not names.has(other.name)))
  }
}

// An index that can go after a safe drop could have gone with it.
proof fn safe_in_turn(indexes: [Index], first: [Text], second: [Text], name: Text) {
  require is_safe(indexes, first), second.has(name)
  require is_safe(indexes.filter(index => not first.has(index.name)), second)
  claim is_safe(indexes, first + [name])

  left = indexes.filter(index => not first.has(index.name))
  last = left.filter(index => not second.has(index.name))
  safe_set_is_covered(left, second)
  cover_passes_on(left, last)
  prove every index in indexes { is_covered(index, last) }
  prove every index in last {
    not (first + [name]).has(index.name) and any other in indexes { identical(other, index) }
  }
}

// When R7 visits slot `at`, the set has only that slot and the members after it.
spec fn has_stand_in_at_visit(
  slots: [Index?],
  duty: Duty,
  at: Int,
  member: Index,
  members: Set<Size>,
) -> Bool {
  any i, slot in slots {
    (i < at or (i > at and not members.has(i)))
      and slot is some(other)
      and takes_over(other, duty, member)
  }
}

// The index in this slot, if any, has a fault of its own when R7 visits it.
spec fn must_stay(slots: [Index?], at: Int, members: Set<Size>) -> Bool {
  if 0 <= at < slots.size and slots[at] is some(index) {
    index.is_pinned
      or not has_stand_in_at_visit(slots, :serve, at, index, members)
      or (index.is_unique and not has_stand_in_at_visit(slots, :enforce, at, index, members))
  }
}

// Earlier members that are on other tables make no difference to a visit.
proof fn faulty_must_stay(slots: [Index?], before: Set<Size>, after: Set<Size>, at: Size) {
  require at < slots.size
  require every i in 0..slots.size { after.has(i) == (before.has(i) or i == at) }
  require every i in 0..at {
    if before.has(i) and slots[i] is some(other) and slots[at] is some(index) {
      other.table != index.table
    }
  }

  claim if slots[at] is some(index) and not can_go(slots, index, after) {
    must_stay(slots, at, before)
  }
}

// An index that has to stay still does once the set has grown.
proof fn staying_lasts(slots: [Index?], before: Set<Size>, after: Set<Size>) {
  require every at in before { after.has(at) }
  claim every at in 0..slots.size {
    if must_stay(slots, at, before) { must_stay(slots, at, after) }
  }
}

// The names of the members in these slots, in order.
spec fn member_names(slots: [Index?], members: Set<Size>, start: Int, end: Int) -> [Text] {
  decreases end - start

  if end <= start {
    []
  } else {
    member_names(slots, members, start, end - 1) + member_name(slots, members, end - 1)
  }
}

spec fn member_name(slots: [Index?], members: Set<Size>, at: Int) -> [Text] {
  if 0 <= at < slots.size and members.has(at) and slots[at] is some(index) {
    [index.name]
  } else {
    []
  }
}

// A plan lists its names from the front, and R7 gathers them from the back.
proof fn member_names_from_back(slots: [Index?], members: Set<Size>, start: Int, end: Int) {
  require start < end
  decreases end - start
  claim member_names(slots, members, start, end)
    == member_name(slots, members, start) + member_names(slots, members, start + 1, end)

  if start < end - 1 { member_names_from_back(slots, members, start, end - 1) }
}

proof fn chosen_by_slots(
  slots: [Index?],
  slot_by_name: Map<Text, Size>,
  members: Set<Size>,
  at: Int,
) {
  require has_true_names(slots, slot_by_name), all_can_go(slots, members), 0 <= at <= slots.size
  require every i in 0..slots.size { members.has(i) or must_stay(slots, i, members) }
  decreases slots.size - at
  claim chosen(filled(slots), filled(slots[..at]).size)
    == member_names(slots, members, at, slots.size)

  if at < slots.size {
    chosen_by_slots(slots, slot_by_name, members, at + 1)
    position_in_filled(slots, at)
    later = member_names(slots, members, at + 1, slots.size)
    member_names_are_exact(slots, slot_by_name, members, at + 1, slots.size)
    member_names_from_back(slots, members, at, slots.size)
    if slots[at] is some(index) {
      visit_by_slots(slots, members, at, index, [index.name] + later)
    }
  }
}

proof fn member_names_are_exact(
  slots: [Index?],
  slot_by_name: Map<Text, Size>,
  members: Set<Size>,
  start: Int,
  end: Int,
) {
  require has_true_names(slots, slot_by_name), 0 <= start <= end <= slots.size
  decreases end - start
  claim every at, slot in slots {
    if slot is some(index) {
      member_names(slots, members, start, end).has(index.name)
        == (start <= at < end and members.has(at))
    }
  }

  if start < end {
    member_names_are_exact(slots, slot_by_name, members, start, end - 1)
  }
}

proof fn position_in_filled(slots: [Index?], at: Int) {
  require 0 <= at < slots.size
  claim filled(slots[..at + 1]).size == filled(slots[..at]).size + Int(slots[at] is not none)
  claim if slots[at] is not none {
    identical(filled(slots).get(filled(slots[..at]).size), slots[at])
  }

  if at < slots.size - 1 { position_in_filled(slots[..slots.size - 1], at) }
}

// R7's test of one index agrees with whether it's a member.
proof fn visit_by_slots(
  slots: [Index?],
  members: Set<Size>,
  at: Int,
  index: Index,
  enlarged: [Text],
) {
  require 0 <= at < slots.size, identical(slots[at], some(index))
  require all_can_go(slots, members), members.has(at) or must_stay(slots, at, members)
  require every i, slot in slots {
    if slot is some(other) {
      enlarged.has(other.name) == (i == at or (i > at and members.has(i)))
    }
  }

  claim is_safe(filled(slots), enlarged) == members.has(at)

  filled_has_just_the_slots(slots)
}

// A safe set stays safe when it gains a member that can go itself.
proof fn stand_ins_take_over(slots: [Index?], before: Set<Size>, after: Set<Size>, at: Size) {
  require at < slots.size, all_can_go(slots, before)
  require every i in 0..slots.size { after.has(i) == (before.has(i) or i == at) }
  claim if slots[at] is some(index) and can_go(slots, index, after) { all_can_go(slots, after) }
}

spec fn names_first_stand_in(
  slots: [Index?],
  name: Text,
  duty: Duty,
  member: Index,
  members: Set<Size>,
) -> Bool {
  any at, slot in slots {
    is_first_stand_in(slots, at, duty, member, members)
      and slot is some(other)
      and other.name == name
  }
}

// The removal is the one that R8 gives for the member in this slot.
spec fn describes(slots: [Index?], members: Set<Size>, at: Int, removal: Removal) -> Bool {
  0 <= at < slots.size
    and members.has(at)
    and slots[at] is some(member)
    and member.name == removal.name
    and names_first_stand_in(slots, removal.served_by, :serve, member, members)
    and (removal.enforced_by is not none) == member.is_unique
    and if removal.enforced_by is some(name) {
      names_first_stand_in(slots, name, :enforce, member, members)
    }
}

proof fn first_stand_ins_agree(
  slots: [Index?],
  members: Set<Size>,
  names: [Text],
  duty: Duty,
  member: Index,
  name: Text,
) {
  require are_named(slots, members, names), names_first_stand_in(slots, name, duty, member, members)
  claim first_stand_in(duty, member, filled(slots), names)?.name == name

  prove every at in 0..slots.size {
    if is_first_stand_in(slots, at, duty, member, members) {
      identical(first_stand_in(duty, member, filled(slots), names), slots[at])
    }
  } by {
    first_by_slots(
      slots,
      at,
      other => not names.has(other.name) and takes_over(other, duty, member),
    )
  }
}

proof fn removal_by_slots(
  slots: [Index?],
  members: Set<Size>,
  names: [Text],
  at: Int,
  removal: Removal,
) {
  require are_named(slots, members, names), describes(slots, members, at, removal)
  claim slots[at] is some(member)
    and names_first_stand_ins(removal, member, filled(slots), names)
    and can_be_trusted(removal, member, filled(slots), names)

  if slots[at] is some(member) {
    first_stand_ins_agree(slots, members, names, :serve, member, removal.served_by)
    if removal.enforced_by is some(name) {
      first_stand_ins_agree(slots, members, names, :enforce, member, name)
    }
  }
}

proof fn stand_ins_by_slots(
  slots: [Index?],
  slot_by_name: Map<Text, Size>,
  members: Set<Size>,
  removals: [Removal],
  names: [Text],
) {
  require has_true_names(slots, slot_by_name), are_named(slots, members, names)
  require every removal in removals {
    any at in 0..slots.size { describes(slots, members, at, removal) }
  }

  claim every removal in removals {
    every member in filled(slots) {
      if member.name == removal.name {
        names_first_stand_ins(removal, member, filled(slots), names)
          and can_be_trusted(removal, member, filled(slots), names)
      }
    }
  } by {
    filled_has_just_the_slots(slots)
    if slot_by_name.get(removal.name) is some(at) {
      removal_by_slots(slots, members, names, at, removal)
    }
  }
}

// The names are those of the members that come before slot `end`.
spec fn lists_members(slots: [Index?], members: Set<Size>, end: Int, names: [Text]) -> Bool {
  (every name in names {
    any slot in slots { slot is some(index) and index.name == name }
  })
    and every at, slot in slots {
      if slot is some(index) { names.has(index.name) == (at < end and members.has(at)) }
    }
}

proof fn plan_by_slots(slots: [Index?], members: Set<Size>, names: [Text]) {
  require are_named(slots, members, names), all_can_go(slots, members)
  require lists_members(slots, members, slots.size, names)
  require every at in 0..slots.size { members.has(at) or must_stay(slots, at, members) }
  claim every name in names {
    any index in filled(slots) { index.name == name }
  }

  claim is_safe(filled(slots), names)
  claim every kept in filled(slots) {
    if not names.has(kept.name) { not is_safe(filled(slots), names + [kept.name]) }
  }

  filled_has_just_the_slots(slots)
  safe_by_slots(slots, members, names)
}
