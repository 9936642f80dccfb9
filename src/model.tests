// A slow, plain model of the driver, written from the spec. It shares no code with the program.

// The kind is "integer", "boolean" or "text". A boolean's number is 0 or 1.
pub data Value { kind: Text, number: Int = 0, text: Text = "" }
pub data Condition { column: Text, operator: Text, values: List<Value> = [] }

pub data Index {
  name: Text,
  table: Text,
  columns: List<Text> = [],
  descending: List<Bool> = [],
  included: List<Text> = [],
  is_unique: Bool = false,
  is_pinned: Bool = false,
  conditions: List<Condition> = [],
}

pub data Model {
  indexes: List<Index> = [],
  accepted: List<Index> = [],  // Every index that was ever added.
  stdout: Text = "",
  stderr: Text = "",
}

type Failed { code: Text }
type Row = Map<Text, Value>  // A column that's absent is null.

fn satisfies(row: Row, conditions: [Condition]) -> Bool {
  conditions.all(condition => {
    cell = row.get(condition.column) else return condition.operator == "null"
    if condition.values.any(value => value.kind != cell.kind) { return false }
    match condition.operator[..] {
      "=" | "in" => condition.values.has(cell)
      "<>" | "not in" => not condition.values.has(cell)
      "<" => cell.number < condition.values[0].number
      "<=" => cell.number <= condition.values[0].number
      ">" => cell.number > condition.values[0].number
      ">=" => cell.number >= condition.values[0].number
      else => condition.operator == "not null"
    }
  })
}

// Some values of each kind, and those at or beside one that the conditions mention.
fn telling_values(conditions: [Condition]) -> List<Value> {
  var values: List<Value> = [
    Value { kind: "integer" },
    Value { kind: "boolean" },
    Value { kind: "boolean", number: 1 },
  ]
  var longest = Value { kind: "text", text: "!" }
  for value in conditions.flat_map(condition => condition.values) {
    values.push_unique(value)
    longest.text += value.text
    if value.kind == "integer" {
      for step in -1..=1 {
        values.push_unique(Value { ..value, number: value.number + step })
      }
    }
  }

  values + [longest]
}

// Every row whose values are null or telling.
fn telling_rows(conditions: [Condition]) -> List<Row> {
  var rows: List<Row> = [Map()]
  for column, group in conditions.group_by(condition => condition.column) {
    values = telling_values(group)
    for row in copy rows {
      for value in values {
        var longer = copy row
        longer[column] = value
        rows.push(longer)
      }
    }
  }

  rows
}

fn implies(p: [Condition], q: [Condition]) -> Bool {
  telling_rows(p + q).all(row => not satisfies(row, p) or satisfies(row, q))
}

pub fn serves(a: Index, b: Index) -> Str {
  directions = a.descending.first_items(b.columns.size)
  if a.table != b.table { return "no:table" }
  if a.columns.first_items(b.columns.size) != b.columns { return "no:columns" }
  if directions != b.descending and directions.map(each => not each) != b.descending {
    return "no:direction"
  }

  if not b.included.all(column => (a.columns + a.included).has(column)) { return "no:include" }
  if implies(b.conditions, a.conditions) { "yes" } else { "no:predicate" }
}

pub fn enforces(a: Index, b: Index) -> Str {
  if a.table != b.table { return "no:table" }
  if not a.is_unique { return "no:plain" }
  if not a.columns.all(column => b.columns.has(column)) { return "no:columns" }
  if implies(b.conditions, a.conditions) { "yes" } else { "no:predicate" }
}

fn Model.outside(self, set: [Text]) -> List<Index> {
  @indexes.filter(index => not set.has(index.name))
}

fn Model.check(self, set: [Text]) -> Text {
  others = @outside(set)
  for member in @indexes.filter(index => set.has(index.name)) {
    if member.is_pinned { return "unsafe {member.name} pinned" }
    if not others.any(other => serves(other, member) == "yes") {
      return "unsafe {member.name} path"
    }

    if member.is_unique and not others.any(other => enforces(other, member) == "yes") {
      return "unsafe {member.name} unique"
    }
  }

  "safe"
}

fn Model.plan(self) -> Text {
  var set = List<Text>(), text = ""
  for index in reverse @indexes {
    if @check(set + [index.name]) == "safe" { set.push(index.name) }
  }

  kept = @outside(set)
  for b in @indexes.filter(index => set.has(index.name)) {
    text += "remove {b.name} path={kept.filter(a => serves(a, b) == "yes")[0].name}"
    if b.is_unique {
      text += " unique={kept.filter(a => enforces(a, b) == "yes")[0].name}"
    }

    text += "\n"
  }

  "{text}kept {kept.size} removed {set.size}"
}

// The words of a line that are still unread, and whether one that was read is past a limit.
type Line { words: List<Text>, is_past_limit: Bool = false }

fn demand(is_met: Bool, code: Str) {
  if not is_met { fail Failed { code } }
}

fn Line.word(edit self) -> Text {
  demand(not @words.is_empty(), "missing")
  @words.remove(0)
}

fn Line.skips(edit self, word: Str) -> Bool {
  @words.size > 0 and @words[0] == word and @word() == word
}

fn Line.as_name(edit self, word: Str) -> Text {
  demand(word.size > 0 and (word[0].is_letter() or word[0] == '_'), "malformed")
  demand(word.bytes.all(c => c.is_letter() or c.is_digit() or c == '_' or c == '.'), "malformed")
  if word.size > 128 { @is_past_limit = true }
  word
}

fn Line.name(edit self) -> Text { @as_name(@word()) }

fn Line.finish(self) {
  demand(@words.is_empty(), "malformed")
  demand(not @is_past_limit, "limit")
}

fn Line.condition(edit self) -> Condition {
  column = @name()
  operator = if @skips("not") { "not {@word()}" } else { @word() }
  if operator == "is" {
    kind = if @skips("not") { "not {@word()}" } else { @word() }
    demand(kind == "null" or kind == "not null", "malformed")
    return Condition { column, operator: kind }
  }

  if operator == "in" or operator == "not in" {
    return Condition { column, operator, values: @list() }
  }

  demand(["=", "<>", "<", "<=", ">", ">="].has(operator), "malformed")
  value = @as_value(@word())
  demand(value.kind == "integer" or operator == "=" or operator == "<>", "malformed")
  Condition { column, operator, values: [value] }
}

fn Line.list(edit self) -> List<Value> {
  word = @word()
  demand(word.starts_with("(") and word.ends_with(")"), "malformed")
  values = pieces(word[1..word.size - 1], [',']).map(item => @as_value(item.trim_chars(blanks)))
  demand(values.all(value => value.kind == values[0].kind), "malformed")
  if values.size > 32 { @is_past_limit = true }
  values
}

fn Line.as_value(edit self, word: Str) -> Value {
  if word == "true" or word == "false" {
    return Value { kind: "boolean", number: Int(word == "true") }
  }

  if word.size >= 2 and word.starts_with("'") and word.ends_with("'") {
    inside = word[1..word.size - 1]
    demand(not inside.replace("''", "").contains("'"), "malformed")
    demand(inside.bytes.all(c => c > 31 and c != 127), "malformed")
    text = inside.replace("''", "'")
    if text.size > 128 { @is_past_limit = true }
    return Value { kind: "text", text }
  }

  digits = word.strip_prefix("-") else word
  demand(digits.size > 0 and digits.bytes.all(c => c.is_digit()), "malformed")
  if digits.size > 18 { @is_past_limit = true }
  Value { kind: "integer", number: word.to_int() else 0 }
}

fn Line.index(edit self) -> Index {
  var index = Index { name: @name(), table: @name() }
  keys = @word()
  for item in keys.split(',') {
    column = @as_name(item.strip_suffix(":asc") else item.strip_suffix(":desc") else item)
    demand(not index.columns.has(column), "malformed")
    index.columns.push(column)
    index.descending.push(item.ends_with(":desc"))
  }

  if @skips("include") {
    items = @word()
    for item in items.split(',') {
      column = @as_name(item)
      demand(not (index.columns + index.included).has(column), "malformed")
      index.included.push(column)
    }
  }

  index.is_unique = @skips("unique")
  index.is_pinned = @skips("pinned")
  if @skips("where") {
    index.conditions.push(@condition())
    while @skips("and") { index.conditions.push(@condition()) }
  }

  @finish()
  index
}

fn Model.named(self, name: Str) -> Index {
  @indexes.first_where(index => index.name == name) else fail Failed { code: "unknown" }
}

fn Model.add(edit self, index: Index) {
  demand(index.columns.size <= 32 and index.conditions.size <= 32, "limit")
  demand(index.included.size <= 64, "limit")
  demand(@indexes.count(other => other.table == index.table) < 1000, "limit")
  demand(@indexes.all(other => other.name != index.name), "duplicate")
  demand(
    telling_rows(index.conditions).any(row => satisfies(row, index.conditions)),
    "contradiction",
  )
  @indexes.push(index)
  @accepted.push(index)
}

fn Model.merge(edit self, a: Index, b: Index) -> Text {
  if serves(a, Index { ..b, included: [] }).strip_prefix("no:") is some(reason) {
    return "unsafe {b.name} {reason}"
  }

  gained = b.included.filter(column => not (a.columns + a.included).has(column))
  demand(a.included.size + gained.size <= 64, "limit")
  wider = Index { ..a, included: a.included + gained }
  after = Model { indexes: @indexes.map(index => if index.name == a.name { wider } else { index }) }
  verdict = after.check([b.name])
  if verdict != "safe" { return verdict }
  @indexes = after.outside([b.name])
  "merged {gained.size}"
}

fn Model.answer(edit self, take line: Line) -> Text {
  operation = line.word()
  match operation[..] {
    "index" => {
      @add(line.index())
      "ok"
    }
    "covers" => {
      names = [line.name(), line.name()]
      line.finish()
      (a, b) = (@named(names[0]), @named(names[1]))
      "path={serves(a, b)} unique={if b.is_unique { enforces(a, b) } else { "none" }}"
    }
    "merge" => {
      names = [line.name(), line.name()]
      demand(names[0] != names[1], "malformed")
      line.finish()
      @merge(@named(names[0]), @named(names[1]))
    }
    "plan" | "list" => {
      line.finish()
      if operation == "plan" {
        @plan()
      } else {
        "indexes" + @indexes.map(index => " {index.name}").join("")
      }
    }
    "check" | "drop" => {
      var set: List<Text> = [line.name()]
      while not line.words.is_empty() { set.push_unique(line.name()) }
      line.finish()
      for name in set { _ = @named(name) }
      verdict = @check(set)
      if operation == "check" or verdict != "safe" { return verdict }
      @indexes = @outside(set)
      "dropped {set.size}"
    }
    else => fail Failed { code: "malformed" }
  }
}

const blanks = ascii_set(" \t")

// Cuts the text at each separator that's outside quotes and parentheses.
fn pieces(text: Str, separators: [Char]) -> List<Text> {
  var all: List<Text> = [""], is_in_text = false, is_in_list = false
  for c in text.chars {
    if c == '\'' { is_in_text = not is_in_text }
    if c is '(' | ')' and not is_in_text { is_in_list = c == '(' }
    if separators.has(c) and not is_in_text and not is_in_list {
      all.push("")
    } else {
      all[all.size - 1].push_char(c)
    }
  }

  all
}

// A byte that isn't part of a character becomes a NUL, which no word may hold.
fn decoded(input: [u8]) -> Text {
  var text = ""
  while text.size < input.size {
    text.push_char(if input.decode_char(text.size) is some((c, _)) { c } else { Char(u8(0)) })
  }

  text
}

pub fn run(input: [u8]) -> Model {
  var model = Model {}
  text = decoded(input).replace("\r\n", "\n")
  for at, line in text.split('\n').list() {
    words = pieces(line, [' ', '\t']).filter(word => word != "")
    if words.is_empty() or words[0].starts_with("#") { continue }
    answer = model.answer(Line { words }) catch failure {
      model.stderr += "line {at + 1}: {failure.code}\n"
      "error {failure.code}"
    }

    model.stdout += "{answer}\n"
  }

  model
}
