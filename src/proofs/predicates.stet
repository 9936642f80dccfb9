part of predicates

// The ranges allow just the rows that meet the conditions.
spec fn summarizes(ranges: Map<Text, Range>, conditions: [Condition]) -> Bool {
  every row: Row { satisfies(row, conditions) == fits(row, ranges) }
}

spec fn fits(row: Row, ranges: Map<Text, Range>) -> Bool {
  every column, range in ranges { admits(range, row.cell(column)) }
}

spec fn cell_of(value: Value) -> Cell {
  match value {
    :number(n) => :number(n)
    :boolean(flag) => :boolean(flag)
    :text(text) => :text(text.bytes)
  }
}

// It's longer than any text that a condition can hold.
spec fn long_text() -> Cell { :text(repeated_byte('a', 1 << 57)) }

// A cell that's in the range, if any is.
spec fn sample(range: Range) -> Cell {
  match range {
    :nothing | :null => :null
    :not_null => :number(0)
    :only(values) => if values.keys().first() is some(value) { cell_of(value) } else { :null }
    :numbers(span) => :number(low_end(span, 0))
    :texts_except(_) => long_text()
  }
}

// The span's least integer. If it has none, one of them that's below the limit and below every Int.
spec fn low_end(span: Span, limit: Int) -> Int {
  if span.low != no_low { return span.low }
  min(min(limit, Int.min_value()), span.high) - 1
}

spec fn high_end(span: Span, limit: Int) -> Int {
  if span.high != no_high { return span.high }
  max(max(limit, Int.max_value()), span.low) + 1
}

// A row with a sample of its range in each of these columns.
spec fn sample_row(ranges: Map<Text, Range>, columns: [Text]) -> Row {
  claim every column in columns {
    if ranges.get(column) is some(range) { result.cell(column) == sample(range) }
  }

  last = columns.last() else return Row { cells: SpecMap<Text, Cell>() }
  rest = sample_row(ranges, columns[..columns.size - 1])
  Row { cells: rest.cells.with_entry(last, sample(ranges.get(last) else :null)) }
}

// A cell that's allowed but isn't in the range that's needed, if any is. None allows every cell.
spec fn escape(allowed: Range?, needed: Range) -> Cell {
  range = allowed else return if needed is :null { :number(0) } else { :null }
  match (range, needed) {
    (:not_null, :only(_) | :numbers(_)) => long_text()
    (:only(values), _) =>
      cell_of(values.keys().first_where(value => not needed.has(value)) else :number(0))
    (:numbers(span), :numbers(other)) => {
      if span.low < other.low { return :number(low_end(span, other.low)) }
      if span.high > other.high { return :number(high_end(span, other.high)) }
      :number(other.holes.keys().first_where(hole => span.has(hole)) else 0)
    }
    (:numbers(span), :only(values)) => {
      if span.low < Int.min_value() { return :number(low_end(span, 0)) }
      if span.high > Int.max_value() { return :number(high_end(span, 0)) }
      :number(first_unlisted(span, values, span.low))
    }
    (:texts_except(texts), :texts_except(others)) =>
      :text((others.keys().first_where(text => not texts.has(text)) else "").bytes)
    else => sample(range)
  }
}

// The span's first integer from the start on that isn't among the values, or else one past its end.
spec fn first_unlisted(span: Span, values: Set<Value>, start: Int) -> Int {
  decreases span.high + 1 - start
  claim result > span.high or is_unlisted(result, span, values)
  claim every n: Int {
    if start <= n < result and span.admits(n) { values.has(:number(n)) }
  }

  if start > span.high or is_unlisted(start, span, values) {
    start
  } else {
    first_unlisted(span, values, start + 1)
  }
}

spec fn is_unlisted(n: Int, span: Span, values: Set<Value>) -> Bool {
  span.admits(n) and not any value in values { is_equal_to(:number(n), value) }
}

proof fn escape_is_found(range: Range, needed: Range) {
  require not range.is_empty(), not range.is_within(needed)
  claim admits(range, escape(range, needed)) and not admits(needed, escape(range, needed))
}

// If one column's range isn't within the other's, some row satisfies only the first predicate.
proof fn has_counterexample(first: Predicate, second: Predicate, column: Text) {
  require not first.is_contradiction, second.ranges.has(column)
  require not (first.ranges.get(column) is some(allowed)
    and allowed.is_within(second.ranges[column]))
  claim not entails(first, second)

  if first.ranges.get(column) is some(range) { escape_is_found(range, second.ranges[column]) }
  cell = escape(first.ranges.get(column), second.ranges[column])
  prove not admits(second.ranges[column], cell)
  prove if first.ranges.get(column) is some(allowed) { admits(allowed, cell) }
  samples = sample_row(first.ranges, first.ranges.keys())
  prove fits(samples, first.ranges)
  row = Row { cells: samples.cells.with_entry(column, cell) }
  prove fits(row, first.ranges)

  // This row is the counterexample.
  prove satisfies(row, first.conditions) and not satisfies(row, second.conditions)
}
