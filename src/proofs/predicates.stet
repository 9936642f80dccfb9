part of predicates

// The ranges name just the columns that have conditions, and allow just the rows that meet them.
spec fn summarizes(ranges: Map<Text, Range>, conditions: [Condition]) -> Bool {
  every row: Row { satisfies(row, conditions) == fits(row, ranges) }
}

spec fn fits(row: Row, ranges: Map<Text, Range>) -> Bool {
  every column, range in ranges { admits(range, row.cell(column)) }
}

// A cell that's in the range, if any is.
spec fn sample(range: Range) -> Cell {
  match range {
    :numbers(some(low), _) => :number(low)
    :numbers(none, some(high)) => :number(high)
    :numbers(none, none) => :number(0)
    else => :null
  }
}

// A row with a sample of its range in each of these columns.
spec fn sample_row(ranges: Map<Text, Range>, columns: [Text]) -> Row {
  claim every column in columns {
    if ranges.get(column) is some(range) { result.cell(column) == sample(range) }
  }

  last = columns.last() else return Row { cells: SpecMap<Text, Cell>() }
  rest = sample_row(ranges, columns[..columns.size - 1])
  Row { cells: rest.cells.with_entry(last, sample(ranges.get(last) else :null)) }
}

// A cell that's allowed but isn't in the range that's needed, if any is. None allows every cell.
spec fn escape(allowed: Range?, needed: Range) -> Cell {
  range = allowed else return if needed is :null { :number(0) } else { :null }
  match (range, needed) {
    (:numbers(low, high), :numbers(needed_low, needed_high)) => {
      if needed_low is some(floor) and (if low is some(a) { a < floor }) {
        if high is some(b) and b < floor { return :number(b) }
        return :number(floor - 1)
      }

      ceiling = needed_high else return sample(range)
      if low is some(a) and a > ceiling { :number(a) } else { :number(ceiling + 1) }
    }
    else => sample(range)
  }
}

// If one column's range isn't within the other's, some row satisfies only the first predicate.
proof fn has_counterexample(first: Predicate, second: Predicate, column: Text) {
  require not first.is_contradiction, second.ranges.has(column)
  require not (first.ranges.get(column) is some(allowed)
    and allowed.is_within(second.ranges[column]))
  claim not entails(first, second)

  cell = escape(first.ranges.get(column), second.ranges[column])
  prove not admits(second.ranges[column], cell)
  prove if first.ranges.get(column) is some(allowed) { admits(allowed, cell) }
  samples = sample_row(first.ranges, first.ranges.keys())
  prove fits(samples, first.ranges)
  row = Row { cells: samples.cells.with_entry(column, cell) }
  prove fits(row, first.ranges)

  // This row is the counterexample.
  prove satisfies(row, first.conditions) and not satisfies(row, second.conditions)
}
