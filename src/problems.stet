// Why an operation fails, and the forms and limits that its input has to meet.

import ./indexes { Index, Key }

// The earliest that applies is the one reported. Only the driver's lines can be `missing` a word.
pub type Problem = missing | malformed | limit | duplicate | contradiction | unknown

const max_name_size = 128
const max_keys = 32
const max_conditions = 32
pub const max_digits = 18
pub const max_indexes_per_table = 1000
const max_bound = Int(10).pow(max_digits) - 1

const name_characters = ascii_set_where(c => c is 'a'..='z' | 'A'..='Z' | '0'..='9' | '_' | '.')

// Whether this has the form of a name. It may still be too long.
pub fn is_name(word: [u8]) -> Bool {
  word.first() is some('a'..='z' | 'A'..='Z' | '_') and word.skip(1, name_characters) == word.size
}

pub fn repeats_a_column(keys: [Key]) -> Bool {
  Set.of(keys.map(key => key.column[..])).size < keys.size
}

// Returns what's wrong with the form or the size of these names, if anything.
pub fn in_names(names: [Str]) -> Problem? {
  if not names.all(name => is_name(name)) { return :malformed }
  if names.any(name => name.size > max_name_size) { return :limit }
  none
}

// Returns what's wrong with the form or the size of an index, if anything.
pub fn in_index(index: Index) -> Problem? {
  if index.keys.is_empty() or repeats_a_column(index.keys) { return :malformed }

  conditions = index.predicate.conditions
  var names: List<Str> = index.keys.map(key => key.column[..])
  names.push(index.name)
  names.push(index.table)
  for condition in conditions { names.push(condition.column) }
  if in_names(names) is some(problem) { return problem }

  is_too_large = index.keys.size > max_keys
    or conditions.size > max_conditions
    or conditions.any(
      condition => condition.test is :compare(_, n) and not (-max_bound <= n <= max_bound)
    )
  if is_too_large { :limit } else { none }
}
