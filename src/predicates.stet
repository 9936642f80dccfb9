// The predicates of partial indexes, and when one implies another (R1 and R2).

part proofs/predicates

pub table Operator | symbol: Str {
  equal            | "="
  below            | "<"
  at_most          | "<="
  above            | ">"
  at_least         | ">="
}

pub type Value = number(Int) | boolean(Bool) | text(Text)

// Only an integer can be in a `compare`. So `= v` with a boolean or a text is held as `in (v)`, and
// `<> v` is always held as `not in (v)`.
pub type Test =
  | compare(Operator, Int)
  | one_of(List<Value>)
  | none_of(List<Value>)
  | is_null
  | is_not_null

pub data Condition { column: Text, test: Test }

// A cell's integer or text has any size. A column that a row leaves out is null.
pub spec type Cell = null | number(Int) | boolean(Bool) | text([u8])
pub spec data Row { cells: SpecMap<Text, Cell> }

pub spec fn Row.cell(self, column: Text) -> Cell { @cells.get(column) else :null }

spec fn is_equal_to(cell: Cell, value: Value) -> Bool {
  match value {
    :number(other) => cell is :number(n) and n == other
    :boolean(other) => cell is :boolean(flag) and flag == other
    :text(other) => cell is :text(bytes) and bytes == other.bytes
  }
}

// A cell of another kind is neither equal nor unequal to the value.
spec fn is_unequal_to(cell: Cell, value: Value) -> Bool {
  match value {
    :number(other) => cell is :number(n) and n != other
    :boolean(other) => cell is :boolean(flag) and flag != other
    :text(other) => cell is :text(bytes) and bytes != other.bytes
  }
}

pub spec fn passes(cell: Cell, test: Test) -> Bool {
  match test {
    :is_null => cell is :null
    :is_not_null => cell is not :null
    :compare(:equal, bound) => cell is :number(n) and n == bound
    :compare(:below, bound) => cell is :number(n) and n < bound
    :compare(:at_most, bound) => cell is :number(n) and n <= bound
    :compare(:above, bound) => cell is :number(n) and n > bound
    :compare(:at_least, bound) => cell is :number(n) and n >= bound
    :one_of(values) => any value in values { is_equal_to(cell, value) }
    :none_of(values) => cell is not :null and every value in values { is_unequal_to(cell, value) }
  }
}

pub spec fn satisfies(row: Row, conditions: [Condition]) -> Bool {
  every condition in conditions { passes(row.cell(condition.column), condition.test) }
}

pub spec fn is_satisfiable(predicate: Predicate) -> Bool {
  any row: Row { satisfies(row, predicate.conditions) }
}

pub spec fn entails(first: Predicate, second: Predicate) -> Bool {
  every row: Row {
    if satisfies(row, first.conditions) { satisfies(row, second.conditions) }
  }
}

// What one or more tests allow in a column.
type Range = nothing | null | not_null | only(Set<Value>) | numbers(Span) | texts_except(Set<Text>)

// These mark an end that has no bound. A plan compares them faster than it would optionals.
const no_low = i128.min_value()
const no_high = i128.max_value()

// The integers from low to high, apart from the holes. Bounds are inclusive. They're wider than an
// Int because `> n` starts at n + 1.
type Span { low: i128 = no_low, high: i128 = no_high, holes: Set<Int> = Set() }
  claim @low != no_high and @high != no_low
  // No bound is on a hole, so `n >= 0 and n <> 0` has the same bounds as `n > 0`.
  claim every hole in @holes { @low != hole and @high != hole }

spec fn Span.admits(self, n: Int) -> Bool {
  (@low == no_low or @low <= n)
    and (@high == no_high or n <= @high)
    and every hole in @holes { hole != n }
}

spec fn admits(range: Range, cell: Cell) -> Bool {
  match range {
    :nothing => false
    :null => cell is :null
    :not_null => cell is not :null
    :only(values) => any value in values { is_equal_to(cell, value) }
    :numbers(span) => cell is :number(n) and span.admits(n)
    :texts_except(texts) => cell is :text(bytes) and every text in texts { text.bytes != bytes }
  }
}

fn range_of(test: Test) -> Range {
  claim every cell: Cell { admits(result, cell) == passes(cell, test) }

  match test {
    :is_null => :null
    :is_not_null => :not_null
    :compare(:equal, bound) => :numbers(Span { low: i128(bound), high: i128(bound) })
    :compare(:below, bound) => :numbers(Span { high: i128(bound) - 1 })
    :compare(:at_most, bound) => :numbers(Span { high: i128(bound) })
    :compare(:above, bound) => :numbers(Span { low: i128(bound) + 1 })
    :compare(:at_least, bound) => :numbers(Span { low: i128(bound) })
    :one_of(values) => :only(Set.of(values))
    :none_of(values) => {
      var range = Range.not_null
      for value in values { range = range.intersection(other_than(value)) }
      range
    }
  }
}

fn other_than(value: Value) -> Range {
  claim every cell: Cell { admits(result, cell) == is_unequal_to(cell, value) }

  match value {
    :number(n) => :numbers(Span { holes: Set.of([n]) })
    :boolean(flag) => :only(Set.of([Value.boolean(not flag)]))
    :text(text) => :texts_except(Set.of([text]))
  }
}

// It takes self so as not to copy what's excluded so far, since a line may have any length.
fn Range.intersection(take self, take other: Range) -> Range {
  claim every cell: Cell {
    admits(result, cell) == (admits(old self, cell) and admits(old other, cell))
  }

  match take (self, other) {
    (:null, :null) => :null
    (:null, _) | (_, :null) => :nothing
    (:not_null, range) | (range, :not_null) => range
    (:only(values), range) | (range, :only(values)) =>
      :only(values.filter(value => range.has(value)))
    (:numbers(span), :numbers(other_span)) => :numbers(span.intersection(other_span))
    (:texts_except(texts), :texts_except(more)) => :texts_except(texts.union(more))
    else => :nothing
  }
}

fn Range.has(self, value: Value) -> Bool {
  match self {
    :nothing | :null => false
    :not_null => true
    :only(values) => values.has(value)
    :numbers(span) => value is :number(n) and span.has(n)
    :texts_except(texts) => value is :text(text) and not texts.has(text)
  }
}

fn Range.is_empty(self) -> Bool {
  claim result == not admits(self, sample(self))
  claim if result {
    every cell: Cell { not admits(self, cell) }
  }

  match self {
    :nothing => true
    :null | :not_null | :texts_except(_) => false
    :only(values) => values.is_empty()
    :numbers(span) => span.low > span.high
  }
}

// The answer is only exact for a range that isn't empty.
fn Range.is_within(self, other: Range) -> Bool {
  claim if result {
    every cell: Cell {
      if admits(self, cell) { admits(other, cell) }
    }
  }

  match (self, other) {
    (:numbers(span), :numbers(other_span)) => span.is_within(other_span)
    (:null, _) => other is :null
    (_, :not_null) => true
    (:only(values), _) => values.all(value => other.has(value))
    (:numbers(span), :only(values)) => span.is_among(values)
    (:texts_except(texts), :texts_except(other_texts)) => texts.has_all(other_texts)
    else => false
  }
}

fn Span.intersection(take self, other: Span) -> Span {
  holes = (take @holes).union(other.holes)
  low = up_from(max(@low, other.low), holes)
  high = down_from(min(@high, other.high), holes)
  Span { low, high, holes }
}

// These two return the nearest integer that isn't a hole, which may be the start itself.
fn up_from(start: i128, holes: Set<Int>) -> i128 {
  var bound = start
  while Int.of(bound) is some(n) and holes.has(n) { bound += 1 }
  bound
}

fn down_from(start: i128, holes: Set<Int>) -> i128 {
  var bound = start
  while Int.of(bound) is some(n) and holes.has(n) { bound -= 1 }
  bound
}

fn Span.has(self, n: Int) -> Bool { @low <= n <= @high and not @holes.has(n) }

fn Span.is_within(self, other: Span) -> Bool {
  // Most spans have no holes, and asking that first is measurably faster.
  other.low <= @low
    and @high <= other.high
    and (other.holes.is_empty() or not other.holes.any(hole => @has(hole)))
}

// However wide the span is, each step but the last uses up a hole or a value.
fn Span.is_among(self, values: Set<Value>) -> Bool {
  claim result
    == (Int.min_value() <= @low <= Int.max_value()
      and Int.min_value() <= @high <= Int.max_value()
      and every n: Int {
        if @admits(n) { values.has(:number(n)) }
      })

  (some(first), some(last)) = (Int.of(@low), Int.of(@high)) else return false
  for n in first..=last {
    if not (values.has(:number(n)) or @holes.has(n)) { return false }
  }

  true
}

// A list of conditions that must all hold. What they allow in each column is worked out once, since
// a plan compares each predicate with up to a thousand others.
pub type Predicate {
  pub readonly conditions: List<Condition>,
  ranges: Map<Text, Range>,
  pub readonly is_contradiction: Bool,
}
  claim summarizes(@ranges, @conditions)
  claim @is_contradiction == any _, range in @ranges { range.is_empty() }

pub fn Predicate.new(take conditions: List<Condition> = []) -> Predicate {
  claim result.conditions == conditions

  var ranges = Map<Text, Range>()
  for at, condition in conditions {
    invariant summarizes(ranges, conditions[..at])

    allowed = range_of(condition.test)
    if edit ranges.get(condition.column) is some(range) {
      range = replace(edit range, :nothing).intersection(allowed)
    } else {
      ranges[condition.column] = allowed
    }
  }

  is_contradiction = ranges.any((_, range) => range.is_empty())
  Predicate { conditions, ranges, is_contradiction }
}

pub fn implies(first: Predicate, second: Predicate) -> Bool {
  claim terminates

  // P1
  claim result == entails(first, second)

  if first.is_contradiction { return true }

  // Columns are independent, so each is judged alone. No range allows all that a free column does.
  for column, needed in second.ranges {
    if not (first.ranges.get(column) is some(allowed) and allowed.is_within(needed)) {
      proof has_counterexample(first, second, column)
      return false
    }
  }

  true
}

// A predicate is marked as a contradiction exactly when no row can satisfy it.
pub proof fn contradiction_is_exact(predicate: Predicate) {
  claim predicate.is_contradiction == every row: Row { not satisfies(row, predicate.conditions) }

  samples = sample_row(predicate.ranges, predicate.ranges.keys())
  prove if not predicate.is_contradiction { satisfies(samples, predicate.conditions) }
}
