// The code works on sets of slots, and the promises speak of names. This file says R6 for slots,
// and shows that the two agree.

part of catalog

spec fn are_named(slots: [Index?], members: Set<Size>, names: [Text]) -> Bool {
  (every at in members { at < slots.size and slots[at] is not none }) and every at, slot in slots {
    if slot is some(index) { members.has(at) == names.has(index.name) }
  }
}

spec fn is_slot_of_stand_in(
  slots: [Index?],
  at: Int,
  duty: Duty,
  member: Index,
  members: Set<Size>,
) -> Bool {
  0 <= at < slots.size
    and not members.has(at)
    and slots[at] is some(other)
    and takes_over(other, duty, member)
}

spec fn is_slot_of_first_stand_in(
  slots: [Index?],
  at: Int,
  duty: Duty,
  member: Index,
  members: Set<Size>,
) -> Bool {
  is_slot_of_stand_in(slots, at, duty, member, members) and every earlier in 0..at {
    not is_slot_of_stand_in(slots, earlier, duty, member, members)
  }
}

spec fn is_name_of_first_stand_in(
  slots: [Index?],
  name: Text,
  duty: Duty,
  member: Index,
  members: Set<Size>,
) -> Bool {
  any at, slot in slots {
    is_slot_of_first_stand_in(slots, at, duty, member, members)
      and slot is some(other)
      and other.name == name
  }
}

spec fn has_stand_in(slots: [Index?], duty: Duty, member: Index, members: Set<Size>) -> Bool {
  any at in 0..slots.size { is_slot_of_stand_in(slots, at, duty, member, members) }
}

spec fn can_go(slots: [Index?], member: Index, members: Set<Size>) -> Bool {
  not member.is_pinned
    and has_stand_in(slots, :serve, member, members)
    and (not member.is_unique or has_stand_in(slots, :enforce, member, members))
}

spec fn all_can_go(slots: [Index?], members: Set<Size>) -> Bool {
  every at, slot in slots {
    if members.has(at) and slot is some(member) { can_go(slots, member, members) }
  }
}

proof fn safe_by_slots(slots: [Index?], members: Set<Size>, names: [Text]) {
  require are_named(slots, members, names)
  claim is_safe(filled(slots), names) == all_can_go(slots, members)

  filled_has_just_the_slots(slots)
}

spec fn fault_by_slots(slots: [Index?], member: Index, members: Set<Size>) -> Fault? {
  if member.is_pinned { return :pinned }
  if not has_stand_in(slots, :serve, member, members) { return :path }
  if member.is_unique and not has_stand_in(slots, :enforce, member, members) { return :unique }
  none
}

proof fn faults_agree(slots: [Index?], members: Set<Size>, names: [Text], member: Index) {
  require are_named(slots, members, names)
  claim fault_of(member, filled(slots), names) == fault_by_slots(slots, member, members)

  filled_has_just_the_slots(slots)
}

proof fn first_fault_by_slots(
  slots: [Index?],
  members: Set<Size>,
  names: [Text],
  at: Size,
  fault: Fault,
) {
  require are_named(slots, members, names), members.has(at)
  require slots[at] is some(member) and fault_by_slots(slots, member, members) == fault
  require every earlier in 0..at {
    if members.has(earlier) and slots[earlier] is some(member) { can_go(slots, member, members) }
  }

  claim slots[at] is some(member) and is_first_fault(member.name, fault, filled(slots), names)

  indexes = filled(slots)
  prove every slot in slots {
    if slot is some(member) {
      fault_of(member, indexes, names) == fault_by_slots(slots, member, members)
    }
  } by {
    if slot is some(member) { faults_agree(slots, members, names, member) }
  }

  first_by_slots(
    slots,
    at,
    index => names.has(index.name) and fault_of(index, indexes, names) is not none,
  )
}
