// How a catalog is stored. Only the functions here change its fields.

part of catalog

// Indexes sit in numbered slots, in catalog order. Since an index only ever stands in for one on
// its own table, no search has to look beyond that table's slots.
pub type Catalog {
  slots: List<Index?> = [],  // A removal leaves an empty slot, so that the others needn't move.
  slot_by_name: Map<Text, Size> = Map(),
  slots_by_table: Map<Text, List<Size>> = Map(),
}
  claim has_true_names(@slots, @slot_by_name)
  claim has_true_tables(@slots, @slots_by_table)
  claim every _, listed in @slots_by_table { is_in_catalog_order(listed) }
  // Whichever operations built it, a catalog has no invalid index and no overfull table.
  claim every slot in @slots {
    if slot is some(index) { is_valid(index) }
  }
  claim every table: Text { @slots.count(slot => is_on(slot, table)) <= 1000 }

spec fn is_on(slot: Index?, table: Text) -> Bool { slot is some(index) and index.table == table }

pub fn Catalog.new() -> Catalog {
  claim result.indexes() == []

  Catalog {}
}

// The catalog as the spec sees it. The claims of the operations are all stated in these terms.
pub spec fn Catalog.indexes(self) -> [Index] { filled(@slots) }

fn Catalog.index_at(self, slot: Size) -> read Index {
  proved require slot < @slots.size and @slots[slot] is not none

  @slots[slot] else panic("the lookup tables only refer to filled slots")
}

// Returns none if either name is unknown.
fn Catalog.slots_of_pair(self, a_name: Str, b_name: Str) -> (Size, Size)? {
  (try @slot_by_name.get(a_name), try @slot_by_name.get(b_name))
}

// Returns none if any of the names is unknown.
fn Catalog.slots_named(self, names: [Text]) -> Set<Size>? {
  claim (result is not none) == @knows(names)
  claim if result is some(members) { are_named(@slots, members, names) }

  proof filled_has_just_the_slots(@slots)
  var members = Set<Size>()
  for at, name in names {
    invariant are_named(@slots, members, names[..at])

    members.add(try @slot_by_name.get(name))
  }

  members
}

// Each search for a stand-in reads a whole table. Finishing one table before starting the next
// keeps it in the processor's cache, which is several times as fast as catalog order when tables
// interleave.
fn Catalog.grouped_by_table(self, members: Set<Size>) -> List<Size> {
  proved require every slot in members { slot < @slots.size and @slots[slot] is not none }
  claim every slot in result { members.has(slot) }
  claim every slot in members { result.has(slot) }

  members.keys().sorted_by(slot => @index_at(slot).table[..])
}

fn Catalog.push(edit self, take index: Index) {
  proved require not @slot_by_name.has(index.name), is_valid(index)
  proved require @slots.count(slot => is_on(slot, index.table)) < 1000
  claim identical(@slots, old @slots + [some(index)])

  @slot_by_name[index.name] = @slots.size
  @slots_by_table.get_or_insert(index.table, []).push(@slots.size)
  @slots.push(index)
}

fn Catalog.put(edit self, slot: Size, take index: Index) {
  proved require slot < @slots.size, is_valid(index)
  proved require @slots[slot] is some(other)
    and other.name == index.name
    and other.table == index.table
  claim identical(@indexes(), replaced((old self).indexes(), index))

  proof filling_replaces(@slots, slot, index)
  @slots[slot] = index
}

// Returns false if there's no such index.
fn Catalog.remove(edit self, name: Text) -> Bool {
  claim identical(@indexes(), (old self).indexes().filter(index => index.name != name))
  claim @indexes().size == (old self).indexes().size - Int(result)

  proof filled_has_just_the_slots(@slots)
  slot = @slot_by_name.swap_remove(name) else return false
  proof emptying_filters(@slots, slot, name)
  index = @slots[slot].take() else panic("the lookup tables only refer to filled slots")
  @slots_by_table[index.table].retain(other => other != slot)
  true
}

fn compacted_if_sparse(take catalog: Catalog) -> Catalog {
  claim identical(result.indexes(), (old catalog).indexes())

  // Waiting until most slots are empty keeps the cost of this constant for each index removed.
  if catalog.slots.size <= 2 * catalog.slot_by_name.size { return catalog }

  spec slots = catalog.slots
  var compact = Catalog()
  for at, slot in take catalog.slots {
    invariant identical(compact.indexes(), filled(slots[..at]))
    invariant every name, _ in compact.slot_by_name {
      any i in 0..at { slots[i] is some(index) and index.name == name }
    }

    invariant every table: Text {
      compact.slots.count(each => is_on(each, table))
        == slots[..at].count(each => is_on(each, table))
    }

    if take slot is some(index) { compact.push(index) }
  }

  compact
}

// Empty slots are only what's left of earlier removals, so they don't count.
Catalog is Equal {
  fn equals(self, other: Self) -> Bool { @in_order() == other.in_order() }
}

fn Catalog.in_order(self) -> List<Index> {
  claim identical(result, @indexes())

  var all = List<Index>()
  for slot in @slots {
    if slot is some(index) { all.push(index) }
  }

  all
}

// How a catalog came by its indexes makes no difference to a caller who compares it.
pub proof fn equality_is_by_indexes(a: Catalog, b: Catalog) {
  spec first = a.indexes()
  spec second = b.indexes()

  claim (a == b)
    == (first.size == second.size and every i in 0..first.size { first[i] == second[i] })
}
