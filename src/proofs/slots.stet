// What keeps the lookup tables true, and how the slots relate to the list that the spec sees.

part of catalog

spec fn filled(slots: [Index?]) -> [Index] {
  if slots.size == 0 { return [] }
  before = filled(slots[..slots.size - 1])
  if slots[slots.size - 1] is some(index) { before + [index] } else { before }
}

// Each name leads to its index, and each index is found by its name. So no two share a name.
spec fn has_true_names(slots: [Index?], slot_by_name: Map<Text, Size>) -> Bool {
  (every name, at in slot_by_name {
    at < slots.size and slots[at] is some(index) and index.name == name
  })
    and every at, slot in slots {
      if slot is some(index) { slot_by_name.get(index.name) == at }
    }
}

// A table lists only filled slots, and each index is listed under its table.
spec fn has_true_tables(slots: [Index?], slots_by_table: Map<Text, List<Size>>) -> Bool {
  (every name, listed in slots_by_table {
    every at in listed {
      at < slots.size and slots[at] is some(index) and index.table == name
    }
  })
    and every at, slot in slots {
      if slot is some(index) {
        slots_by_table.get(index.table) is some(listed) and listed.has(at)
      }
    }
}

spec fn is_in_catalog_order(listed: [Size]) -> Bool {
  every later in 0..listed.size {
    every earlier in 0..later { listed[earlier] < listed[later] }
  }
}

proof fn filled_has_just_the_slots(slots: [Index?]) {
  claim every slot in slots {
    if slot is some(index) {
      any other in filled(slots) { identical(other, index) }
    }
  }

  claim every index in filled(slots) {
    any slot in slots { identical(slot, some(index)) }
  }
}

proof fn filled_keeps_counts(slots: [Index?], table: Text) {
  claim filled(slots).count(index => index.table == table)
    == slots.count(slot => is_on(slot, table))
}

// A table's list is as long as the table has indexes.
proof fn listed_counts_table(slots: [Index?], listed: [Size], table: Text) {
  require is_in_catalog_order(listed), every at in listed { at < slots.size }
  require every at, slot in slots {
    listed.has(at) == (slot is some(index) and index.table == table)
  }

  claim listed.size == filled(slots).count(index => index.table == table)

  if slots.size > 0 {
    last = slots.size - 1
    if listed.has(last) {
      listed_counts_table(slots[..last], listed[..listed.size - 1], table)
    } else {
      listed_counts_table(slots[..last], listed, table)
    }
  }
}

// What comes first among the slots comes first in the catalog.
proof fn first_by_slots(slots: [Index?], at: Int, is_wanted: fn(Index) -> Bool) {
  require 0 <= at < slots.size, slots[at] is some(index) and is_wanted(index)
  require every earlier in 0..at {
    if slots[earlier] is some(index) { not is_wanted(index) }
  }

  claim identical(filled(slots).first_where(is_wanted), slots[at])

  rest = slots[..slots.size - 1]
  if at < rest.size { first_by_slots(rest, at, is_wanted) } else { filled_has_just_the_slots(rest) }
}

proof fn position_in_filled(slots: [Index?], at: Int) {
  require 0 <= at < slots.size
  claim filled(slots[..at + 1]).size == filled(slots[..at]).size + Int(slots[at] is not none)
  claim if slots[at] is not none {
    identical(filled(slots).get(filled(slots[..at]).size), slots[at])
  }

  if at < slots.size - 1 { position_in_filled(slots[..slots.size - 1], at) }
}

// Emptying the only slot that has a name takes just that index out of the list.
proof fn emptying_filters(slots: [Index?], at: Int, name: Text) {
  require 0 <= at < slots.size, slots[at] is not none
  require every i, slot in slots {
    if slot is some(index) { (index.name == name) == (i == at) }
  }

  claim identical(
    filled(slots.with_item_at(at, none)),
    filled(slots).filter(index => index.name != name),
  )
  claim filled(slots.with_item_at(at, none)).size == filled(slots).size - 1

  rest = slots[..slots.size - 1]
  if at < rest.size { emptying_filters(rest, at, name) } else { filled_has_just_the_slots(rest) }
}

// Refilling the only slot that has a name changes just that index in the list.
proof fn filling_replaces(slots: [Index?], at: Int, new: Index) {
  require 0 <= at < slots.size, slots[at] is not none
  require every i, slot in slots {
    if slot is some(index) { (index.name == new.name) == (i == at) }
  }

  claim identical(filled(slots.with_item_at(at, some(new))), replaced(filled(slots), new))

  rest = slots[..slots.size - 1]
  if at < rest.size { filling_replaces(rest, at, new) } else { filled_has_just_the_slots(rest) }
}
