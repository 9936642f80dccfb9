// Short ways to write indexes in tests.

import ./indexes { Index, Key }
import ./predicates { Condition, Predicate, Value }

// An index on table t. Its keys are written as in "x -y", where y is descending.
pub fn plain(name: Str, keys: Str) -> Index {
  Index {
    name,
    table: "t",
    keys: keys.words().map(word => Key {
      column: word.trim_prefix("-"),
      direction: if word.starts_with("-") { :descending } else { :ascending },
    }),
  }
}

pub fn unique_on(name: Str, keys: Str) -> Index { Index { ..plain(name, keys), is_unique: true } }

// The same index, on only the rows in which n is above the bound.
pub fn above(bound: Int, take index: Index) -> Index {
  Index {
    ..index,
    predicate: Predicate([Condition { column: "n", test: :compare(:above, bound) }]),
  }
}

// The same index, with included columns that are written as in "y z".
pub fn including(columns: Str, take index: Index) -> Index {
  Index { ..index, included: Set.of(columns.words().map(word => "{word}")) }
}

pub fn numbers(all: [Int]) -> List<Value> { all.map(n => Value.number(n)) }
pub fn booleans(all: [Bool]) -> List<Value> { all.map(flag => Value.boolean(flag)) }
pub fn texts(all: [Str]) -> List<Value> { all.map(text => Value.text(text)) }
