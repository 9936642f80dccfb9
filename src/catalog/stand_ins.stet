// Finds which indexes can go, and which stand in for them (R6 to R8). Throughout, `members` holds
// the slots of a set that would be removed together.

part of catalog

type Duty = serve | enforce

// Returns the slot of the first index outside the set that can take over this duty from a member.
fn Catalog.stand_in_slot(self, duty: Duty, member: Index, members: Set<Size>) -> Size? {
  claim (result is not none) == has_stand_in(@slots, duty, member, members)
  claim if result is some(slot) {
    is_slot_of_first_stand_in(@slots, slot, duty, member, members)
  }

  candidates = try @slots_by_table.get(member.table)
  for at, slot in candidates {
    invariant every done in candidates[..at] {
      not is_slot_of_stand_in(@slots, done, duty, member, members)
    }

    if members.has(slot) { continue }
    mismatch = match duty {
      :serve => path_mismatch(@index_at(slot), member)
      :enforce => unique_mismatch(@index_at(slot), member)
    }

    if mismatch is none { return slot }
  }

  none
}

fn Catalog.stand_in_name(self, duty: Duty, member: Index, members: Set<Size>) -> Text {
  proved require has_stand_in(@slots, duty, member, members)
  claim is_name_of_first_stand_in(@slots, result, duty, member, members)

  slot = @stand_in_slot(duty, member, members) else panic("a safe set's members have stand-ins")
  @index_at(slot).name
}

// R6: the first reason that an index can't go, given which of its duties another would take over.
fn removal_fault(index: Index, is_taken_over: fn(Duty) -> Bool) -> Fault? {
  if index.is_pinned { return :pinned }
  if not is_taken_over(:serve) { return :path }
  if index.is_unique and not is_taken_over(:enforce) { return :unique }
  none
}

// Returns the first reason of R6 that keeps this member from going with the others.
fn Catalog.fault(self, member: Index, members: Set<Size>) -> Fault? {
  claim (result is none) == can_go(@slots, member, members)
  claim result == fault_by_slots(@slots, member, members)

  removal_fault(member, duty => @stand_in_slot(duty, member, members) is not none)
}

// The same for an index that goes alone and is known to be served, as b is in a merge.
fn Catalog.fault_once_served(self, slot: Size) -> Fault? {
  proved require slot < @slots.size and @slots[slot] is not none
  claim result == fault_of_served(@index_at(slot), @indexes())

  proof filled_has_just_the_slots(@slots)
  index = @index_at(slot)
  removal_fault(
    index,
    duty => duty is :serve or @stand_in_slot(duty, index, Set.of([slot])) is not none,
  )
}

// Returns the slots that R7 puts in the set.
fn Catalog.removable(self) -> Set<Size> {
  claim every at in result { at < @slots.size and @slots[at] is not none }
  claim all_can_go(@slots, result)
  claim every at in 0..@slots.size { result.has(at) or must_stay(@slots, at, result) }

  // Tables don't affect each other, so each is finished in turn, as in `grouped_by_table`.
  var members = Set<Size>()
  for table, _ in @slots_by_table {
    invariant every at in members {
      at < @slots.size and @slots[at] is some(index) and not _rest.has(index.table)
    }

    invariant all_can_go(@slots, members)
    invariant every at, slot in @slots {
      if slot is some(index) and not _rest.has(index.table) {
        members.has(at) or must_stay(@slots, at, members)
      }
    }

    @add_removable(table, edit members)
  }

  members
}

// Visits one table's indexes, from last to first. It only has to ask whether the newcomer can go:
// serving and enforcing are transitive, so its stand-ins can take over any member that relied on
// it.
fn Catalog.add_removable(self, table: Text, edit members: Set<Size>) {
  proved require @slots_by_table.has(table), all_can_go(@slots, members)
  proved require every at in members {
    at < @slots.size and @slots[at] is some(index) and index.table != table
  }

  claim all_can_go(@slots, members)
  claim every at in old members { members.has(at) }
  claim every at in members { (old members).has(at) or @slots_by_table[table].has(at) }
  claim every at in @slots_by_table[table] { members.has(at) or must_stay(@slots, at, members) }

  listed = @slots_by_table[table]
  for at, slot in reverse listed {
    invariant all_can_go(@slots, members)
    invariant every member in old members { members.has(member) }
    invariant every member in members { (old members).has(member) or listed[at..].has(member) }
    invariant every done in listed[at..] { members.has(done) or must_stay(@slots, done, members) }

    spec before = members
    prove every member in members {
      member > slot or (@slots[member] is some(index) and index.table != table)
    }

    members.add(slot)
    proof stand_ins_take_over(@slots, before, members, slot)
    proof faulty_must_stay(@slots, before, members, slot)
    if @fault(@index_at(slot), members) is not none { members.swap_remove(slot) }
    proof staying_lasts(@slots, before, members)
  }
}

// Finds each member's stand-ins (R8).
fn Catalog.removals_by_slot(self, members: Set<Size>) -> Map<Size, Removal> {
  proved require every slot in members { slot < @slots.size and @slots[slot] is not none }
  proved require all_can_go(@slots, members)
  claim every slot in members { result.has(slot) }
  claim every slot, removal in result { is_removal_for_slot(@slots, members, slot, removal) }

  var found = Map<Size, Removal>()
  for slot in @grouped_by_table(members) {
    member = @index_at(slot)
    found[slot] = Removal {
      name: member.name,
      served_by: @stand_in_name(:serve, member, members),
      enforced_by: if member.is_unique { @stand_in_name(:enforce, member, members) } else { none },
    }
  }

  found
}
