// Lemmas for a plan.

part of catalog

// P3: the set is safe, and no kept index could join it.

// When R7 visits slot `at`, the set has only that slot and the members after it.
spec fn has_stand_in_at_visit(
  slots: [Index?],
  duty: Duty,
  at: Int,
  member: Index,
  members: Set<Size>,
) -> Bool {
  any i, slot in slots {
    (i < at or (i > at and not members.has(i)))
      and slot is some(other)
      and takes_over(other, duty, member)
  }
}

// The index in this slot, if any, has a fault of its own when R7 visits it.
spec fn must_stay(slots: [Index?], at: Int, members: Set<Size>) -> Bool {
  if 0 <= at < slots.size and slots[at] is some(index) {
    index.is_pinned
      or not has_stand_in_at_visit(slots, :serve, at, index, members)
      or (index.is_unique and not has_stand_in_at_visit(slots, :enforce, at, index, members))
  }
}

// A safe set stays safe when it gains a member that can go itself.
proof fn stand_ins_take_over(slots: [Index?], before: Set<Size>, after: Set<Size>, at: Size) {
  require at < slots.size, all_can_go(slots, before)
  require every i in 0..slots.size { after.has(i) == (before.has(i) or i == at) }
  claim if slots[at] is some(index) and can_go(slots, index, after) { all_can_go(slots, after) }
}

// Earlier members that are on other tables make no difference to a visit.
proof fn faulty_must_stay(slots: [Index?], before: Set<Size>, after: Set<Size>, at: Size) {
  require at < slots.size
  require every i in 0..slots.size { after.has(i) == (before.has(i) or i == at) }
  require every i in 0..at {
    if before.has(i) and slots[i] is some(other) and slots[at] is some(index) {
      other.table != index.table
    }
  }

  claim if slots[at] is some(index) and not can_go(slots, index, after) {
    must_stay(slots, at, before)
  }
}

// An index that has to stay still does once the set has grown.
proof fn staying_lasts(slots: [Index?], before: Set<Size>, after: Set<Size>) {
  require every at in before { after.has(at) }
  claim every at in 0..slots.size {
    if must_stay(slots, at, before) { must_stay(slots, at, after) }
  }
}

// The names are those of the members that come before slot `end`.
spec fn lists_members(slots: [Index?], members: Set<Size>, end: Int, names: [Text]) -> Bool {
  (every name in names {
    any slot in slots { slot is some(index) and index.name == name }
  })
    and every at, slot in slots {
      if slot is some(index) { names.has(index.name) == (at < end and members.has(at)) }
    }
}

proof fn plan_by_slots(slots: [Index?], members: Set<Size>, names: [Text]) {
  require are_named(slots, members, names), all_can_go(slots, members)
  require lists_members(slots, members, slots.size, names)
  require every at in 0..slots.size { members.has(at) or must_stay(slots, at, members) }
  claim every name in names {
    any index in filled(slots) { index.name == name }
  }

  claim is_safe(filled(slots), names)
  claim every kept in filled(slots) {
    if not names.has(kept.name) { not is_safe(filled(slots), names + [kept.name]) }
  }

  filled_has_just_the_slots(slots)
  safe_by_slots(slots, members, names)
}

// R7: it's the set that the spec chooses.

// The names of the members in these slots, in order.
spec fn member_names(slots: [Index?], members: Set<Size>, start: Int, end: Int) -> [Text] {
  decreases end - start

  if end <= start {
    []
  } else {
    member_names(slots, members, start, end - 1) + member_name(slots, members, end - 1)
  }
}

spec fn member_name(slots: [Index?], members: Set<Size>, at: Int) -> [Text] {
  if 0 <= at < slots.size and members.has(at) and slots[at] is some(index) {
    [index.name]
  } else {
    []
  }
}

// A plan lists its names from the front, and R7 gathers them from the back.
proof fn member_names_from_back(slots: [Index?], members: Set<Size>, start: Int, end: Int) {
  require start < end
  decreases end - start
  claim member_names(slots, members, start, end)
    == member_name(slots, members, start) + member_names(slots, members, start + 1, end)

  if start < end - 1 { member_names_from_back(slots, members, start, end - 1) }
}

proof fn member_names_are_exact(
  slots: [Index?],
  slot_by_name: Map<Text, Size>,
  members: Set<Size>,
  start: Int,
  end: Int,
) {
  require has_true_names(slots, slot_by_name), 0 <= start <= end <= slots.size
  decreases end - start
  claim every at, slot in slots {
    if slot is some(index) {
      member_names(slots, members, start, end).has(index.name)
        == (start <= at < end and members.has(at))
    }
  }

  if start < end {
    member_names_are_exact(slots, slot_by_name, members, start, end - 1)
  }
}

// R7's test of one index agrees with whether it's a member.
proof fn visit_by_slots(
  slots: [Index?],
  members: Set<Size>,
  at: Int,
  index: Index,
  enlarged: [Text],
) {
  require 0 <= at < slots.size, identical(slots[at], some(index))
  require all_can_go(slots, members), members.has(at) or must_stay(slots, at, members)
  require every i, slot in slots {
    if slot is some(other) {
      enlarged.has(other.name) == (i == at or (i > at and members.has(i)))
    }
  }

  claim is_safe(filled(slots), enlarged) == members.has(at)

  filled_has_just_the_slots(slots)
}

proof fn chosen_by_slots(
  slots: [Index?],
  slot_by_name: Map<Text, Size>,
  members: Set<Size>,
  at: Int,
) {
  require has_true_names(slots, slot_by_name), all_can_go(slots, members), 0 <= at <= slots.size
  require every i in 0..slots.size { members.has(i) or must_stay(slots, i, members) }
  decreases slots.size - at
  claim chosen(filled(slots), filled(slots[..at]).size)
    == member_names(slots, members, at, slots.size)

  if at < slots.size {
    chosen_by_slots(slots, slot_by_name, members, at + 1)
    position_in_filled(slots, at)
    later = member_names(slots, members, at + 1, slots.size)
    member_names_are_exact(slots, slot_by_name, members, at + 1, slots.size)
    member_names_from_back(slots, members, at, slots.size)
    if slots[at] is some(index) {
      visit_by_slots(slots, members, at, index, [index.name] + later)
    }
  }
}

// R8: each removal names the right stand-ins.

// The removal is the one that R8 gives for the member in this slot.
spec fn is_removal_for_slot(
  slots: [Index?],
  members: Set<Size>,
  at: Int,
  removal: Removal,
) -> Bool {
  0 <= at < slots.size
    and members.has(at)
    and slots[at] is some(member)
    and member.name == removal.name
    and is_name_of_first_stand_in(slots, removal.served_by, :serve, member, members)
    and (removal.enforced_by is not none) == member.is_unique
    and if removal.enforced_by is some(name) {
      is_name_of_first_stand_in(slots, name, :enforce, member, members)
    }
}

proof fn first_stand_ins_agree(
  slots: [Index?],
  members: Set<Size>,
  names: [Text],
  duty: Duty,
  member: Index,
  name: Text,
) {
  require are_named(slots, members, names),
    is_name_of_first_stand_in(slots, name, duty, member, members)
  claim first_stand_in_index(duty, member, filled(slots), names)?.name == name

  prove every at in 0..slots.size {
    if is_slot_of_first_stand_in(slots, at, duty, member, members) {
      identical(first_stand_in_index(duty, member, filled(slots), names), slots[at])
    }
  } by {
    first_by_slots(
      slots,
      at,
      other => not names.has(other.name) and takes_over(other, duty, member),
    )
  }
}

proof fn one_removal_is_right(
  slots: [Index?],
  members: Set<Size>,
  names: [Text],
  at: Int,
  removal: Removal,
) {
  require are_named(slots, members, names), is_removal_for_slot(slots, members, at, removal)
  claim slots[at] is some(member)
    and cites_first_server_and_enforcer(removal, member, filled(slots), names)
    and can_be_trusted(removal, member, filled(slots), names)

  if slots[at] is some(member) {
    first_stand_ins_agree(slots, members, names, :serve, member, removal.served_by)
    if removal.enforced_by is some(name) {
      first_stand_ins_agree(slots, members, names, :enforce, member, name)
    }
  }
}

proof fn every_removal_is_right(
  slots: [Index?],
  slot_by_name: Map<Text, Size>,
  members: Set<Size>,
  removals: [Removal],
  names: [Text],
) {
  require has_true_names(slots, slot_by_name), are_named(slots, members, names)
  require every removal in removals {
    any at in 0..slots.size { is_removal_for_slot(slots, members, at, removal) }
  }

  claim every removal in removals {
    every member in filled(slots) {
      if member.name == removal.name {
        cites_first_server_and_enforcer(removal, member, filled(slots), names)
          and can_be_trusted(removal, member, filled(slots), names)
      }
    }
  } by {
    filled_has_just_the_slots(slots)
    if slot_by_name.get(removal.name) is some(at) {
      one_removal_is_right(slots, members, names, at, removal)
    }
  }
}

// A second plan finds nothing more.

proof fn safe_set_is_covered(indexes: [Index], names: [Text]) {
  require is_safe(indexes, names)
  claim every index in indexes {
    is_covered(index, indexes.filter(other => not names.has(other.name)))
  }
}

// An index that can go after a safe drop could have gone with it.
proof fn safe_in_turn(indexes: [Index], first: [Text], second: [Text], name: Text) {
  require is_safe(indexes, first), second.has(name)
  require is_safe(indexes.filter(index => not first.has(index.name)), second)
  claim is_safe(indexes, first + [name])

  left = indexes.filter(index => not first.has(index.name))
  last = left.filter(index => not second.has(index.name))
  safe_set_is_covered(left, second)
  cover_passes_on(left, last)
  prove every index in indexes { is_covered(index, last) }
  prove every index in last {
    not (first + [name]).has(index.name) and any other in indexes { identical(other, index) }
  }
}
