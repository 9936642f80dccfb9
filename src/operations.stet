// Reads the driver's lines. Words are judged from the left, so that the first fault met wins.

import ./indexes { Index, Key }
import ./predicates { Condition, Operator, Predicate, Test, Value }
import ./problems { Problem }

pub type Operation =
  | add(Index)
  | covers(Str, Str)
  | plan
  | check(List<Text>)
  | drop(List<Text>)
  | merge(Str, Str)
  | list

const blanks = ascii_set(" \t")
const value_ends = ascii_set(" \t,)")

// The part of a line that's still to be read. A word that's past a limit is only noted, since the
// rest of the line may yet be missing a word or be malformed.
type Words { rest: Str, is_past_limit: Bool = false }

fn Words.skip_blanks(edit self) { @rest = @rest[@rest.skip(0, blanks)..] }

// Moves to the start of the next word, and returns it without reading past it.
fn Words.peek(edit self) -> Str? {
  @skip_blanks()
  if @rest.is_empty() { none } else { @rest[..@rest.find_in(blanks) else @rest.size] }
}

fn Words.next(edit self) -> Str {
  word = @peek() else fail Problem.missing
  @rest = @rest[word.size..]
  word
}

// Reads the next word only if it's this keyword.
fn Words.accept(edit self, keyword: Str) -> Bool {
  word = @peek() else return false
  if word != keyword { return false }
  @rest = @rest[word.size..]
  true
}

// Reads this mark only if it comes next, with no blank before it.
fn Words.accept_mark(edit self, mark: Str) -> Bool {
  @rest = @rest.strip_prefix(mark) else return false
  true
}

// A word that may hold blanks is read a piece at a time, between these two calls.
fn Words.start_word(edit self) {
  @skip_blanks()
  if @rest.is_empty() { fail Problem.missing }
}

fn Words.end_word(self) {
  if @rest.get(0) is some(byte) and not blanks.has(byte) { fail Problem.malformed }
}

fn Words.name(edit self) -> Str { as_name(@next()) }

// Reads the rest of the line, as one name or more.
fn Words.names(edit self) -> List<Text> {
  var names: List<Text> = [@name()]
  while @peek() is not none { names.push(@name()) }
  names
}

fn Words.end(edit self) {
  if @peek() is not none { fail Problem.malformed }
  if @is_past_limit { fail Problem.limit }
}

fn as_name(word: Str) -> Str {
  if not problems.is_name(word) { fail Problem.malformed }
  word
}

// Returns none for a blank line or a comment.
pub fn parse(line: [u8]) -> Operation? {
  // A comment may hold any bytes, so it has to be found before the line is read as UTF-8.
  first_byte = line.get(line.skip(0, blanks))
  if first_byte is none | some('#') { return none }

  // Bad bytes spoil the word that they're in. Replacing them would make different texts equal.
  var words = Words { rest: line.utf8() else fail Problem.malformed }
  operation: Operation = match words.next() {
    "index" => :add(parse_index(edit words))
    "covers" => :covers(words.name(), words.name())
    "plan" => :plan
    "check" => :check(words.names())
    "drop" => :drop(words.names())
    "merge" => :merge(words.name(), words.name())
    "list" => :list
    else => fail Problem.malformed
  }

  words.end()
  operation
}

fn parse_index(edit words: Words) -> Index {
  name = words.name()
  table = words.name()
  keys = parse_keys(words.next())
  included = if words.accept("include") { parse_included(words.next(), keys) } else { Set<Text>() }
  is_unique = words.accept("unique")
  is_pinned = words.accept("pinned")
  conditions = if words.accept("where") { parse_conditions(edit words) } else { List<Condition>() }

  // A list that's too long has to be refused first, or each later condition would go through it.
  words.end()
  Index { name, table, keys, included, is_unique, is_pinned, predicate: Predicate(conditions) }
}

fn parse_keys(word: Str) -> List<Key> {
  keys = word.split(',').map(item => {
    (column, suffix) = item.cut(':')
    Key {
      column: as_name(column),
      direction: match suffix else "asc" {
        "asc" => :ascending
        "desc" => :descending
        else => fail Problem.malformed
      },
    }
  })

  if problems.repeats_a_column(keys) { fail Problem.malformed }
  keys
}

fn parse_included(word: Str, keys: [Key]) -> Set<Text> {
  var included = Set<Text>()
  for item in word.split(',') {
    if not included.add(as_name(item)) { fail Problem.malformed }
  }

  if keys.any(key => included.has(key.column)) { fail Problem.malformed }
  included
}

fn parse_conditions(edit words: Words) -> List<Condition> {
  var conditions = List<Condition>()
  loop {
    conditions.push(Condition { column: words.name(), test: parse_test(edit words) })
    if not words.accept("and") { return conditions }
  }
}

fn parse_test(edit words: Words) -> Test {
  if words.accept("is") {
    is_negated = words.accept("not")
    if words.next() != "null" { fail Problem.malformed }
    return if is_negated { :is_not_null } else { :is_null }
  }

  match words.next() {
    "in" => :one_of(parse_list(edit words))
    "not" => {
      if words.next() != "in" { fail Problem.malformed }
      :none_of(parse_list(edit words))
    }
    "<>" => :none_of([parse_lone_value(edit words)])
    symbol => {
      operator = Operator.all.first_where(each => each.symbol == symbol) else fail Problem.malformed
      match parse_lone_value(edit words) {
        :number(n) => :compare(operator, n)
        value if operator is :equal => :one_of([value])
        else => fail Problem.malformed
      }
    }
  }
}

fn parse_list(edit words: Words) -> List<Value> {
  words.start_word()
  if not words.accept_mark("(") { fail Problem.malformed }

  var values = List<Value>()
  loop {
    words.skip_blanks()
    values.push(parse_value(edit words))
    words.skip_blanks()
    if not words.accept_mark(",") { break }
  }

  if not (words.accept_mark(")") and problems.is_list(values)) { fail Problem.malformed }
  if values.size > problems.max_list_size { words.is_past_limit = true }
  words.end_word()
  values
}

fn parse_lone_value(edit words: Words) -> Value {
  words.start_word()
  value = parse_value(edit words)
  words.end_word()
  value
}

fn parse_value(edit words: Words) -> Value {
  if words.accept_mark("'") { return :text(parse_text(edit words)) }

  written = words.rest[..words.rest.find_in(value_ends) else words.rest.size]
  words.rest = words.rest[written.size..]
  if written is "true" | "false" { return :boolean(written == "true") }

  digits = written.trim_prefix("-")
  if digits.is_empty() or not digits.bytes.all(byte => byte.is_digit()) { fail Problem.malformed }
  if digits.size > problems.max_digits {
    words.is_past_limit = true
    return :number(0)  // The line will fail, so only this value's kind matters.
  }

  proof digits_are_bounded(digits)
  :number(written.to_int() else panic("18 digits fit in an Int"))
}

// Reads the rest of a text, after its opening quote.
fn parse_text(edit words: Words) -> Text {
  var text = ""
  loop {
    (piece, rest) = words.rest.cut('\'')
    words.rest = rest else fail Problem.malformed
    if not problems.is_text(piece) { fail Problem.malformed }
    text.add(piece)
    if not words.accept_mark("'") { return text }
    text.add("'")
  }
}

proof fn digits_are_bounded(digits: [u8]) {
  require every c in digits { '0' <= c <= '9' }
  claim value_of_digits(digits, 10) < pow10(digits.size)

  if digits.size > 0 { digits_are_bounded(digits[..digits.size - 1]) }
}
