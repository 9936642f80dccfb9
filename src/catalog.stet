// The library's seven operations on a catalog, in the spec's order. Each is pure. One that changes
// a catalog takes it and returns the next, which copies nothing unless the caller keeps the old one
// too.

import ./indexes {
  Index, Mismatch, enforces, path_mismatch, serves, unique_mismatch, why_not_enforces,
  why_not_serves, widened, why_unfit, is_widened, is_otherwise_same, gain, holds_just_both,
  holds_all_of,
}
import ./predicates { is_satisfiable }
import ./problems { Problem, has_name_form, is_well_formed, is_within_limits }

part catalog/rules, catalog/slots, catalog/stand_ins
part proofs/check, proofs/drop_and_merge, proofs/plan, proofs/slots

// Returns the catalog with the index at its end, or else the same catalog and what's wrong.
pub fn add(take catalog: Catalog, take index: Index) -> (Catalog, Problem?) {
  claim terminates
  claim result.1 == why_refused(index, (old catalog).indexes())
  claim if result.1 is none {
    identical(result.0.indexes(), (old catalog).indexes() + [index])
  } else {
    identical(result.0, old catalog)
  }

  if catalog.refusal(index) is some(problem) { return (catalog, problem) }
  proof filled_keeps_counts(catalog.slots, index.table)
  catalog.push(index)
  (catalog, none)
}

fn Catalog.refusal(self, index: Index) -> Problem? {
  claim if result is none { not @slot_by_name.has(index.name) }
  claim result == why_refused(index, @indexes())

  proof filled_has_just_the_slots(@slots)
  proof listed_counts_table(@slots, @slots_by_table.get(index.table) else [], index.table)
  proof predicates.contradiction_is_exact(index.predicate)
  if problems.in_index(index) is some(problem) { return problem }
  if @slots_by_table.get(index.table) is some(slots)
      and slots.size >= problems.max_indexes_per_table {
    return :limit
  }

  if @slot_by_name.has(index.name) { return :duplicate }
  if index.predicate.is_contradiction { return :contradiction }
  none
}

pub type Answer = yes | no(Mismatch)

// There's no answer about uniqueness if b isn't unique.
pub type Coverage = compared(path: Answer, uniqueness: Answer?) | failed(Problem)

// Says whether index a serves and enforces index b.
pub fn covers(catalog: Catalog, a_name: Str, b_name: Str) -> Coverage {
  claim terminates
  claim (result is :failed(_)) == not (catalog.has(a_name) and catalog.has(b_name))
  claim if result is :failed(problem) { problem == why_not_found([a_name, b_name]) }
  claim every a in catalog.indexes() {
    every b in catalog.indexes() {
      if a.name == a_name and b.name == b_name { compares(result, a, b) }
    }
  }

  proof filled_has_just_the_slots(catalog.slots)
  (a_slot, b_slot) =
    catalog.slots_of_pair(a_name, b_name) else return :failed(lookup_problem([a_name, b_name]))

  (a, b) = (catalog.index_at(a_slot), catalog.index_at(b_slot))
  :compared(
    answer(path_mismatch(a, b)),
    if b.is_unique { answer(unique_mismatch(a, b)) } else { none },
  )
}

fn answer(mismatch: Mismatch?) -> Answer {
  if mismatch is some(test) { :no(test) } else { :yes }
}

// An index to remove, and the kept ones that take over from it. Only a unique one has an enforcer.
pub data Removal { name: Text, served_by: Text, enforced_by: Text? = none }

// The removals are in catalog order. `kept` counts the other indexes.
pub data Plan { removals: List<Removal>, kept: Size }

// The set that's proposed, ready for check or drop.
pub fn Plan.names(self) -> List<Text> { @removals.map(removal => removal.name) }

// Proposes as many removals as are safe together, and prefers to keep earlier indexes (R7 and R8).
pub fn plan(catalog: Catalog) -> Plan {
  spec names = result.removals.map(removal => removal.name)

  claim terminates

  // P3
  claim catalog.knows(names) and is_safe(catalog.indexes(), names)
  claim every index in catalog.indexes() {
    if not names.has(index.name) { not is_safe(catalog.indexes(), names + [index.name]) }
  }

  // R7
  claim names == chosen(catalog.indexes(), 0)

  // R8
  claim every removal in result.removals {
    every member in catalog.indexes() {
      if member.name == removal.name {
        cites_first_server_and_enforcer(removal, member, catalog.indexes(), names)
          and can_be_trusted(removal, member, catalog.indexes(), names)
      }
    }
  }

  claim result.kept + result.removals.size == catalog.indexes().size

  members = catalog.removable()
  found = catalog.removals_by_slot(members)
  var removals = List<Removal>(), kept: Size = 0
  for at, slot in catalog.slots {
    invariant lists_members(catalog.slots, members, at, removals.map(removal => removal.name))
    invariant removals.map(removal => removal.name) == member_names(catalog.slots, members, 0, at)
    invariant kept + removals.size == filled(catalog.slots[..at]).size

    if found.get(at) is some(removal) {
      removals.push(removal)
    } else if slot is not none {
      kept += 1
    }
  }

  proof plan_by_slots(catalog.slots, members, removals.map(removal => removal.name))
  proof every_removal_is_right(
    catalog.slots,
    catalog.slot_by_name,
    members,
    removals,
    removals.map(removal => removal.name),
  )
  proof chosen_by_slots(catalog.slots, catalog.slot_by_name, members, 0)
  Plan { removals, kept }
}

// A whole plan can be dropped at once, and then a second plan finds nothing more.
pub proof fn one_plan_is_enough(catalog: Catalog) {
  spec names = plan(catalog).names()
  spec dropped = drop(catalog, names)
  spec again = plan(dropped.0).removals.map(removal => removal.name)

  claim dropped.1 is :dropped(_) and again.size == 0

  if again.first() is some(name) { safe_in_turn(catalog.indexes(), names, again, name) }
}

// Why a member of a set can't be removed.
pub type Fault = pinned | path | unique
pub type Verdict = safe | unsafe(name: Text, fault: Fault) | failed(Problem)

// Says whether the named indexes can all be removed together. Repeated names count once.
pub fn check(catalog: Catalog, names: [Text]) -> Verdict {
  claim terminates
  claim (result is :failed(_)) == not catalog.knows(names)
  claim if result is :failed(problem) { problem == why_not_found(names.map(name => name[..])) }

  // P2
  claim (result is :safe) == (catalog.knows(names) and is_safe(catalog.indexes(), names))
  claim if result is :unsafe(name, fault) { is_first_fault(name, fault, catalog.indexes(), names) }

  members =
    catalog.slots_named(names) else return :failed(lookup_problem(names.map(name => name[..])))
  proof safe_by_slots(catalog.slots, members, names)
  var earliest: (Size, Fault)? = none
  order = catalog.grouped_by_table(members)
  for at, slot in order {
    invariant (earliest is none)
      == every done in order[..at] { can_go(catalog.slots, catalog.index_at(done), members) }
    invariant if earliest is some((faulty, fault)) {
      members.has(faulty)
        and fault_by_slots(catalog.slots, catalog.index_at(faulty), members) == fault
        and every done in order[..at] {
          done >= faulty or can_go(catalog.slots, catalog.index_at(done), members)
        }
    }

    if earliest is some((faulty, _)) and faulty < slot { continue }
    if catalog.fault(catalog.index_at(slot), members) is some(fault) { earliest = (slot, fault) }
  }

  (slot, fault) = earliest else return :safe
  proof first_fault_by_slots(catalog.slots, members, names, slot, fault)
  :unsafe(catalog.index_at(slot).name, fault)
}

pub type DropOutcome = dropped(count: Size) | unsafe(name: Text, fault: Fault) | failed(Problem)

// Returns the catalog without the named indexes if check finds that safe, or else the same catalog.
pub fn drop(take catalog: Catalog, names: [Text]) -> (Catalog, DropOutcome) {
  spec before = (old catalog).indexes()
  spec after = result.0.indexes()

  claim terminates

  // P4
  claim if (old catalog).knows(names) and is_safe(before, names) {
    identical(after, before.filter(index => not names.has(index.name)))
      and result.1 is :dropped(count)
      and count == before.size - after.size
  } else {
    identical(result.0, old catalog) and result.1 is not :dropped(_)
  }

  // A refusal is the one that check gives.
  claim (result.1 is :failed(_)) == not (old catalog).knows(names)
  claim if result.1 is :failed(problem) { problem == why_not_found(names.map(name => name[..])) }
  claim if result.1 is :unsafe(name, fault) { is_first_fault(name, fault, before, names) }

  // Whatever is asked for, no access path, uniqueness constraint or pinned index is lost.
  claim every index in before { is_covered(index, after) }
  claim keeps_cover(before, after) by { cover_passes_on(before, after) }
  claim every index in before {
    if index.is_pinned {
      any kept in after { identical(kept, index) }
    }
  }

  match check(catalog, names) {
    :safe => {}
    :unsafe(name, fault) => return (catalog, :unsafe(name, fault))
    :failed(problem) => return (catalog, :failed(problem))
  }

  var count: Size = 0
  for at, name in names {
    invariant identical(catalog.indexes(), before.filter(index => not names[..at].has(index.name)))

    proof filters_combine(before, names, at)
    if catalog.remove(name) { count += 1 }
  }

  (compacted_if_sparse(catalog), :dropped(count))
}

// A merge is `unfit` if a fails a test of R3 for b, and `unsafe` if they fit but b has to stay.
pub type MergeOutcome = merged(gained: Size) | unfit(Mismatch) | unsafe(Fault) | failed(Problem)

// Returns the catalog in which index a has taken in index b (R10), or else the same catalog and why
// not (R11).
pub fn merge(take catalog: Catalog, a_name: Str, b_name: Str) -> (Catalog, MergeOutcome) {
  spec before = (old catalog).indexes()
  spec after = result.0.indexes()

  claim terminates
  claim if a_name == b_name {
    result.1 is :failed(:malformed)
  } else if not ((old catalog).has(a_name) and (old catalog).has(b_name)) {
    result.1 == :failed(why_not_found([a_name, b_name]))
  }

  // R11
  claim every a in before {
    every b in before {
      if a.name == a_name and b.name == b_name and a_name != b_name {
        is_outcome_of_merge(result.1, a, b, before)
      }
    }
  }

  // R10 and P7
  claim if result.1 is :merged(_) {
    any wider in after {
      wider.name == a_name
        and identical(after, replaced(before, wider).filter(index => index.name != b_name))
    }
  }

  claim every wider in after {
    every a in before {
      every b in before {
        if result.1 is :merged(_)
            and wider.name == a_name
            and a.name == a_name
            and b.name == b_name {
          is_widened(wider, a, b) and holds_just_both(wider, a, b)
        }
      }
    }
  }

  claim result.1 is :merged(_) or identical(result.0, old catalog)

  // Whatever is asked for, no access path, uniqueness constraint or pinned index is lost.
  claim every index in before { is_covered(index, after) }
  claim keeps_cover(before, after) by { cover_passes_on(before, after) }
  claim every index in before {
    if index.is_pinned { is_kept(index, after) }
  }

  proof filled_has_just_the_slots(catalog.slots)
  if a_name == b_name { return (catalog, :failed(:malformed)) }
  (a_slot, b_slot) = catalog.slots_of_pair(a_name, b_name)
    else return (catalog, :failed(lookup_problem([a_name, b_name])))

  // Once it's widened, a can't fail R3's test of included columns.
  (a, b) = (catalog.index_at(a_slot), catalog.index_at(b_slot))
  wider = widened(a, b)
  if path_mismatch(wider, b) is some(test) { return (catalog, :unfit(test)) }
  if wider.included.size > problems.max_included { return (catalog, :failed(:limit)) }
  if catalog.fault_once_served(b_slot) is some(fault) { return (catalog, :unsafe(fault)) }

  prove every index in before {
    (if index.name == a_name { identical(index, a) })
      and if index.name == b_name { identical(index, b) }
  }

  proof widening_stays_valid(wider, a, b)
  proof merging_loses_nothing(before, a, b, wider)
  gained = wider.included.size - a.included.size
  catalog.put(a_slot, wider)
  _ = catalog.remove(b_name)
  (compacted_if_sparse(catalog), :merged(gained))
}

// Returns the names in catalog order.
pub fn list(catalog: Catalog) -> List<Text> {
  claim terminates
  claim result == catalog.indexes().map(index => index.name)

  var names = List<Text>()
  for slot in catalog.slots {
    if slot is some(index) { names.push(index.name) }
  }

  names
}

// The names in a catalog are all valid, so forms only need checking once a lookup has failed.
fn lookup_problem(names: [Str]) -> Problem { problems.in_names(names) else :unknown }
