part of predicates

// The ranges name just the columns that have conditions, and allow just the rows that meet them.
spec fn summarizes(ranges: Map<Text, Range>, conditions: [Condition]) -> Bool {
  every row: Row { satisfies(row, conditions) == fits(row, ranges) }
}

spec fn fits(row: Row, ranges: Map<Text, Range>) -> Bool {
  every column, range in ranges { admits(range, row.cell(column)) }
}

spec fn cell_of(value: Value) -> Cell {
  match value {
    :number(n) => :number(n)
    :boolean(flag) => :boolean(flag)
    :text(text) => :text(text.bytes)
  }
}

// A cell that's in the range, if any is.
spec fn sample(range: Range) -> Cell {
  match range {
    :nothing | :null => :null
    :not_null => :number(0)
    :only(values) => if values.keys().first() is some(value) { cell_of(value) } else { :null }
    :numbers(span) => :number(low_end(span, 0))
    :texts_except(_) => :text(repeated_byte('a', 1 << 57))
  }
}

// The span's least integer. If it has none, one of them that's below the limit and below every Int.
spec fn low_end(span: Span, limit: Int) -> Int {
  if span.low != no_low { return span.low }
  min(min(limit, Int.min_value()), span.high) - 1
}

spec fn high_end(span: Span, limit: Int) -> Int {
  if span.high != no_high { return span.high }
  max(max(limit, Int.max_value()), span.low) + 1
}

// A row with a sample of its range in each of these columns.
spec fn sample_row(ranges: Map<Text, Range>, columns: [Text]) -> Row {
  claim every column in columns {
    if ranges.get(column) is some(range) { result.cell(column) == sample(range) }
  }

  last = columns.last() else return Row { cells: SpecMap<Text, Cell>() }
  rest = sample_row(ranges, columns[..columns.size - 1])
  Row { cells: rest.cells.with_entry(last, sample(ranges.get(last) else :null)) }
}

// A cell that's allowed but isn't in the range that's needed, if any is. None allows every cell.
spec fn escape(allowed: Range?, needed: Range) -> Cell {
  range = allowed else return if needed is :null { :number(0) } else { :null }
  candidates(range, needed).first_where(cell => admits(range, cell) and not admits(needed, cell))
    else :null
}

// If a range isn't within another, one of these cells shows it.
spec fn candidates(range: Range, needed: Range) -> [Cell] {
  match (range, needed) {
    (:not_null, _) => [:number(0), :text(repeated_byte('a', 1 << 57))]
    (:only(values), _) => values.keys().map(value => cell_of(value))
    (:numbers(span), :numbers(other)) => [
      Cell.number(low_end(span, other.low)),
      Cell.number(high_end(span, other.high)),
    ] + other.holes.keys().map(hole => Cell.number(hole))
    (:numbers(span), :only(_)) =>
      range_list(low_end(span, 0), high_end(span, 0) + 1).map(n => Cell.number(n))
    (:texts_except(_), :texts_except(texts)) => texts.keys().map(text => Cell.text(text.bytes))
    else => [sample(range)]
  }
}

// If one column's range isn't within the other's, some row satisfies only the first predicate.
proof fn has_counterexample(first: Predicate, second: Predicate, column: Text) {
  require not first.is_contradiction, second.ranges.has(column)
  require not (first.ranges.get(column) is some(allowed)
    and allowed.is_within(second.ranges[column]))
  claim not entails(first, second)

  cell = escape(first.ranges.get(column), second.ranges[column])
  prove not admits(second.ranges[column], cell)
  prove if first.ranges.get(column) is some(allowed) { admits(allowed, cell) }
  samples = sample_row(first.ranges, first.ranges.keys())
  prove fits(samples, first.ranges)
  row = Row { cells: samples.cells.with_entry(column, cell) }
  prove fits(row, first.ranges)

  // This row is the counterexample.
  prove satisfies(row, first.conditions) and not satisfies(row, second.conditions)
}
