// Reads the driver's lines. Words are judged from the left, so that the first fault met wins.

import ./indexes { Index, Key }
import ./predicates { Condition, Operator, Predicate, Test }
import ./problems { Problem }

pub type Operation =
  | add(Index)
  | covers(Str, Str)
  | plan
  | check(List<Text>)
  | drop(List<Text>)
  | list

const blanks = ascii_set(" \t")

// The part of a line that's still to be read.
type Words { rest: Str }

fn Words.peek(self) -> Str? {
  start = @rest.skip(0, blanks)
  word = @rest[start..]
  if word.is_empty() { none } else { word[..word.find_in(blanks) else word.size] }
}

fn Words.next(edit self) -> Str {
  word = @peek() else fail Problem.missing
  @rest = @rest[@rest.skip(0, blanks) + word.size..]
  word
}

// Reads the next word only if it's this keyword.
fn Words.accept(edit self, keyword: Str) -> Bool { @peek() == keyword and @next() == keyword }

fn Words.name(edit self) -> Str { as_name(@next()) }

// Reads the rest of the line, as one name or more.
fn Words.names(edit self) -> List<Text> {
  var names: List<Text> = [@name()]
  while @peek() is not none { names.push(@name()) }
  names
}

fn Words.end(self) {
  if @peek() is not none { fail Problem.malformed }
}

fn as_name(word: Str) -> Str {
  if not problems.is_name(word) { fail Problem.malformed }
  word
}

// Returns none for a blank line or a comment.
pub fn parse(line: Str) -> Operation? {
  var words = Words { rest: line }
  if (try words.peek()).starts_with("#") { return none }
  operation: Operation = match words.next() {
    "index" => :add(parse_index(edit words))
    "covers" => :covers(words.name(), words.name())
    "plan" => :plan
    "check" => :check(words.names())
    "drop" => :drop(words.names())
    "list" => :list
    else => fail Problem.malformed
  }

  words.end()
  operation
}

fn parse_index(edit words: Words) -> Index {
  name = words.name()
  table = words.name()
  keys = parse_keys(words.next())
  included = if words.accept("include") { parse_included(words.next(), keys) } else { Set<Text>() }
  is_unique = words.accept("unique")
  is_pinned = words.accept("pinned")
  var tests = List<(Str, Test?)>()
  while words.accept(if tests.is_empty() { "where" } else { "and" }) {
    tests.push((words.name(), parse_test(edit words)))
  }

  // A number with too many digits is only reported once the whole line is known to be well formed.
  words.end()
  conditions =
    tests.map(((column, test)) => Condition { column, test: test else fail Problem.limit })
  Index { name, table, keys, included, is_unique, is_pinned, predicate: Predicate(conditions) }
}

fn parse_keys(word: Str) -> List<Key> {
  keys = word.split(',').map(item => {
    (column, suffix) = item.cut(':')
    Key {
      column: as_name(column),
      direction: match suffix else "asc" {
        "asc" => :ascending
        "desc" => :descending
        else => fail Problem.malformed
      },
    }
  })

  if problems.repeats_a_column(keys) { fail Problem.malformed }
  keys
}

fn parse_included(word: Str, keys: [Key]) -> Set<Text> {
  var included = Set<Text>()
  for item in word.split(',') {
    if not included.add(as_name(item)) { fail Problem.malformed }
  }

  if keys.any(key => included.has(key.column)) { fail Problem.malformed }
  included
}

// Returns none if the test is well formed, but its number has too many digits.
fn parse_test(edit words: Words) -> Test? {
  if words.accept("is") {
    is_negated = words.accept("not")
    if words.next() != "null" { fail Problem.malformed }
    return if is_negated { :is_not_null } else { :is_null }
  }

  symbol = words.next()
  operator = Operator.all.first_where(each => each.symbol == symbol) else fail Problem.malformed
  number = words.next()
  digits = number.trim_prefix("-")
  if digits.is_empty() or not digits.bytes.all(byte => byte.is_digit()) { fail Problem.malformed }
  if digits.size > problems.max_digits { return none }
  proof digits_are_bounded(digits)
  :compare(operator, number.to_int() else panic("18 digits fit in an Int"))
}

proof fn digits_are_bounded(digits: [u8]) {
  require every c in digits { '0' <= c <= '9' }
  claim value_of_digits(digits, 10) < pow10(digits.size)

  if digits.size > 0 { digits_are_bounded(digits[..digits.size - 1]) }
}
