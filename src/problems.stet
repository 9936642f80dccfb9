// Why an operation fails, and the forms and limits that its input has to meet.

import ./indexes { Index, Key }
import ./predicates { Test, Value }

// The earliest that applies is the one reported. Only the driver's lines can be `missing` a word.
pub type Problem = missing | malformed | limit | duplicate | contradiction | unknown

const max_name_size = 128
const max_keys = 32
pub const max_included = 64
const max_conditions = 32
pub const max_list_size = 32
const max_text_size = 128
pub const max_digits = 18
pub const max_indexes_per_table = 1000
const max_bound = Int(10).pow(max_digits) - 1

const name_characters = ascii_set_where(c => c is 'a'..='z' | 'A'..='Z' | '0'..='9' | '_' | '.')
const control_characters = ascii_set_where(c => c is 0..=0x1f | 0x7f)

// The spec's forms and limits. They write out its numbers, so that a slip in a constant is caught.

spec fn can_start_name(c: u8) -> Bool { 'a' <= c <= 'z' or 'A' <= c <= 'Z' or c == '_' }

pub spec fn has_name_form(word: [u8]) -> Bool {
  word.size > 0
    and can_start_name(word[0])
    and every c in word { can_start_name(c) or '0' <= c <= '9' or c == '.' }
}

spec fn has_text_form(text: [u8]) -> Bool {
  every c in text { c >= ' ' and c != 127 }
}

spec fn has_list_form(values: [Value]) -> Bool {
  values.size > 0
    and ((every value in values { value is :number(_) })
      or (every value in values { value is :boolean(_) })
      or every value in values { value is :text(text) and has_text_form(text) })
}

spec fn has_test_form(test: Test) -> Bool {
  if test is :one_of(values) | :none_of(values) { has_list_form(values) }
}

spec fn has_at_most_18_digits(n: Int) -> Bool {
  -999_999_999_999_999_999 <= n <= 999_999_999_999_999_999
}

spec fn is_test_within_limits(test: Test) -> Bool {
  match test {
    :is_null | :is_not_null => true
    :compare(_, n) => has_at_most_18_digits(n)
    :one_of(values) | :none_of(values) => values.size <= 32 and every value in values {
      (if value is :number(n) { has_at_most_18_digits(n) })
        and if value is :text(text) { text.size <= 128 }
    }
  }
}

pub spec fn is_well_formed(index: Index) -> Bool {
  has_name_form(index.name)
    and has_name_form(index.table)
    and index.keys.size > 0
    and index.keys.all_distinct(key => key.column)
    and (every key in index.keys { has_name_form(key.column) })
    and (every key in index.keys { not index.included.has(key.column) })
    and (every column in index.included { has_name_form(column) })
    and every condition in index.predicate.conditions {
      has_name_form(condition.column) and has_test_form(condition.test)
    }
}

pub spec fn is_within_limits(index: Index) -> Bool {
  index.name.size <= 128
    and index.table.size <= 128
    and index.keys.size <= 32
    and index.included.size <= 64
    and index.predicate.conditions.size <= 32
    and (every key in index.keys { key.column.size <= 128 })
    and (every column in index.included { column.size <= 128 })
    and every condition in index.predicate.conditions {
      condition.column.size <= 128 and is_test_within_limits(condition.test)
    }
}

// Whether this has the form of a name. It may still be too long.
pub fn is_name(word: [u8]) -> Bool {
  claim result == has_name_form(word)

  word.first() is some('a'..='z' | 'A'..='Z' | '_') and word.skip(1, name_characters) == word.size
}

pub fn repeats_a_column(keys: [Key]) -> Bool {
  claim result == not keys.all_distinct(key => key.column)

  Set.of(keys.map(key => key.column[..])).size < keys.size
}

// Whether this has the form of a text. It may still be too long.
pub fn is_text(text: Str) -> Bool {
  claim result == has_text_form(text)

  text.find_in(control_characters) is none
}

// Whether these values can make a list. It may still be past a limit.
pub fn is_list(values: [Value]) -> Bool {
  claim result == has_list_form(values)

  first = values.first() else return false
  values.all(value => match value {
    :number(_) => first is :number(_)
    :boolean(_) => first is :boolean(_)
    :text(text) => first is :text(_) and is_text(text)
  })
}

fn is_malformed(test: Test) -> Bool {
  claim result == not has_test_form(test)

  test is :one_of(values) | :none_of(values) and not is_list(values)
}

fn is_past_a_limit(test: Test) -> Bool {
  claim result == not is_test_within_limits(test)

  match test {
    :is_null | :is_not_null => false
    :compare(_, n) => is_too_long(:number(n))
    :one_of(values) | :none_of(values) => values.size > max_list_size or values.any(is_too_long)
  }
}

fn is_too_long(value: Value) -> Bool {
  match value {
    :number(n) => not (-max_bound <= n <= max_bound)
    :boolean(_) => false
    :text(text) => text.size > max_text_size
  }
}

// Returns what's wrong with the form or the size of these names, if anything.
pub fn in_names(names: [Str]) -> Problem? {
  claim result
    == if any name in names { not has_name_form(name) } {
      :malformed
    } else if any name in names { name.size > 128 } {
      :limit
    } else {
      none
    }

  if not names.all(name => is_name(name)) { return :malformed }
  if names.any(name => name.size > max_name_size) { return :limit }
  none
}

// Returns what's wrong with the form or the size of an index, if anything.
pub fn in_index(index: Index) -> Problem? {
  claim result
    == if not is_well_formed(index) {
      :malformed
    } else if not is_within_limits(index) {
      :limit
    } else {
      none
    }

  if index.keys.is_empty() or repeats_a_column(index.keys) { return :malformed }
  if index.keys.any(key => index.included.has(key.column)) { return :malformed }

  conditions = index.predicate.conditions
  if conditions.any(condition => is_malformed(condition.test)) { return :malformed }

  var names: List<Str> = index.keys.map(key => key.column[..])
  names.push(index.name)
  names.push(index.table)
  for column in index.included { names.push(column) }
  for condition in conditions { names.push(condition.column) }
  if in_names(names) is some(problem) { return problem }

  is_too_large = index.keys.size > max_keys
    or index.included.size > max_included
    or conditions.size > max_conditions
    or conditions.any(condition => is_past_a_limit(condition.test))
  if is_too_large { :limit } else { none }
}
