part of catalog

spec fn filled(slots: [Index?]) -> [Index] {
  if slots.size == 0 { return [] }
  before = filled(slots[..slots.size - 1])
  if slots[slots.size - 1] is some(index) { before + [index] } else { before }
}

// Each name leads to its index, and each index is found by its name. So no two share a name.
spec fn has_true_names(slots: [Index?], slot_by_name: Map<Text, Size>) -> Bool {
  (every name, at in slot_by_name {
    at < slots.size and slots[at] is some(index) and index.name == name
  })
    and every at, slot in slots {
      if slot is some(index) { slot_by_name.get(index.name) == at }
    }
}

// A table lists only filled slots, and each index is listed under its table.
spec fn has_true_tables(slots: [Index?], slots_by_table: Map<Text, List<Size>>) -> Bool {
  (every name, listed in slots_by_table {
    every at in listed {
      at < slots.size and slots[at] is some(index) and index.table == name
    }
  })
    and every at, slot in slots {
      if slot is some(index) {
        slots_by_table.get(index.table) is some(listed) and listed.has(at)
      }
    }
}
