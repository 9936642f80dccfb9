// The predicates of partial indexes, and when one implies another (R1 and R2).

part proofs/predicates

pub table Operator | symbol: Str {
  equal            | "="
  below            | "<"
  at_most          | "<="
  above            | ">"
  at_least         | ">="
}

pub type Test = compare(Operator, Int) | is_null | is_not_null
pub data Condition { column: Text, test: Test }

// A cell is null or an integer of any size. A column that a row leaves out is null.
pub spec type Cell = null | number(Int)
pub spec data Row { cells: SpecMap<Text, Cell> }

pub spec fn Row.cell(self, column: Text) -> Cell { @cells.get(column) else :null }

pub spec fn passes(cell: Cell, test: Test) -> Bool {
  match test {
    :is_null => cell is :null
    :is_not_null => cell is not :null
    :compare(:equal, bound) => cell is :number(n) and n == bound
    :compare(:below, bound) => cell is :number(n) and n < bound
    :compare(:at_most, bound) => cell is :number(n) and n <= bound
    :compare(:above, bound) => cell is :number(n) and n > bound
    :compare(:at_least, bound) => cell is :number(n) and n >= bound
  }
}

pub spec fn satisfies(row: Row, conditions: [Condition]) -> Bool {
  every condition in conditions { passes(row.cell(condition.column), condition.test) }
}

pub spec fn is_satisfiable(predicate: Predicate) -> Bool {
  any row: Row { satisfies(row, predicate.conditions) }
}

pub spec fn entails(first: Predicate, second: Predicate) -> Bool {
  every row: Row {
    if satisfies(row, first.conditions) { satisfies(row, second.conditions) }
  }
}

// What one or more tests allow in a column. Bounds are inclusive, and none means unbounded. They're
// wider than an Int because `> n` starts at n + 1.
type Range = nothing | null | numbers(low: i128?, high: i128?)

spec fn admits(range: Range, cell: Cell) -> Bool {
  match range {
    :nothing => false
    :null => cell is :null
    :numbers(low, high) =>
      cell is :number(n) and (if low is some(a) { a <= n }) and (if high is some(b) { n <= b })
  }
}

fn range_of(test: Test) -> Range {
  claim every cell: Cell { admits(result, cell) == passes(cell, test) }

  match test {
    :is_null => :null
    :is_not_null => :numbers(none, none)
    :compare(:equal, bound) => :numbers(i128(bound), i128(bound))
    :compare(:below, bound) => :numbers(none, i128(bound) - 1)
    :compare(:at_most, bound) => :numbers(none, i128(bound))
    :compare(:above, bound) => :numbers(i128(bound) + 1, none)
    :compare(:at_least, bound) => :numbers(i128(bound), none)
  }
}

fn Range.intersection(self, other: Range) -> Range {
  claim every cell: Cell {
    admits(result, cell) == (admits(self, cell) and admits(other, cell))
  }

  match (self, other) {
    (:null, :null) => :null
    (:numbers(low, high), :numbers(other_low, other_high)) => :numbers(
      if low is some(a) and other_low is some(b) { max(a, b) } else { low else other_low },
      if high is some(a) and other_high is some(b) { min(a, b) } else { high else other_high },
    )
    else => :nothing
  }
}

fn Range.is_empty(self) -> Bool {
  claim result == not admits(self, sample(self))
  claim if result {
    every cell: Cell { not admits(self, cell) }
  }

  self is :nothing or (self is :numbers(some(low), some(high)) and low > high)
}

// The answer is only exact for a range that isn't empty.
fn Range.is_within(self, other: Range) -> Bool {
  claim if result {
    every cell: Cell {
      if admits(self, cell) { admits(other, cell) }
    }
  }

  match (self, other) {
    (:null, :null) => true
    (:numbers(low, high), :numbers(other_low, other_high)) => (other_low is none
        or (low is some(a) and other_low is some(b) and b <= a))
      and (other_high is none or (high is some(c) and other_high is some(d) and c <= d))
    else => false
  }
}

// A list of conditions that must all hold. What they allow in each column is worked out once, since
// a plan compares each predicate with up to a thousand others.
pub type Predicate {
  pub readonly conditions: List<Condition>,
  ranges: Map<Text, Range>,
  pub readonly is_contradiction: Bool,
}
  claim summarizes(@ranges, @conditions)
  claim @is_contradiction == any _, range in @ranges { range.is_empty() }

pub fn Predicate.new(take conditions: List<Condition> = []) -> Predicate {
  claim result.conditions == conditions

  var ranges = Map<Text, Range>()
  for at, condition in conditions {
    invariant summarizes(ranges, conditions[..at])

    allowed = range_of(condition.test)
    ranges[condition.column] = if ranges.get(condition.column) is some(range) {
      range.intersection(allowed)
    } else {
      allowed
    }
  }

  is_contradiction = ranges.any((_, range) => range.is_empty())
  Predicate { conditions, ranges, is_contradiction }
}

pub fn implies(first: Predicate, second: Predicate) -> Bool {
  claim terminates

  // P1
  claim result == entails(first, second)

  if first.is_contradiction { return true }

  // Columns are independent, so each is judged alone. No range allows all that a free column does.
  for column, needed in second.ranges {
    if not (first.ranges.get(column) is some(allowed) and allowed.is_within(needed)) {
      proof has_counterexample(first, second, column)
      return false
    }
  }

  true
}

// A predicate is marked as a contradiction exactly when no row can satisfy it.
pub proof fn contradiction_is_exact(predicate: Predicate) {
  claim predicate.is_contradiction == every row: Row { not satisfies(row, predicate.conditions) }

  samples = sample_row(predicate.ranges, predicate.ranges.keys())
  prove if not predicate.is_contradiction { satisfies(samples, predicate.conditions) }
}
