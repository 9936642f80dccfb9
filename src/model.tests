// A slow, plain model of the driver, written from the spec. It shares no code with the program.

pub data Condition { column: Text, operator: Text, number: Int = 0 }

pub data Index {
  name: Text,
  table: Text,
  columns: List<Text> = [],
  descending: List<Bool> = [],
  included: List<Text> = [],
  is_unique: Bool = false,
  is_pinned: Bool = false,
  conditions: List<Condition> = [],
}

pub data Model {
  indexes: List<Index> = [],
  accepted: List<Index> = [],  // Every index that was ever added.
  stdout: Text = "",
  stderr: Text = "",
}

type Failed { code: Text }
type Row = Map<Text, Int>  // A column that's absent is null.

fn satisfies(row: Row, conditions: [Condition]) -> Bool {
  conditions.all(condition => {
    value = row.get(condition.column) else return condition.operator == "null"
    match condition.operator[..] {
      "=" => value == condition.number
      "<" => value < condition.number
      "<=" => value <= condition.number
      ">" => value > condition.number
      ">=" => value >= condition.number
      else => condition.operator == "not null"
    }
  })
}

// Every row whose values are null, or at or beside a number that the conditions mention.
fn telling_rows(conditions: [Condition]) -> List<Row> {
  var rows: List<Row> = [Map()]
  for column, group in conditions.group_by(condition => condition.column) {
    values = Set.of(group.flat_map(each => [each.number - 1, each.number, each.number + 1]))
    for row in copy rows {
      for value in values {
        var longer = copy row
        longer[column] = value
        rows.push(longer)
      }
    }
  }

  rows
}

fn implies(p: [Condition], q: [Condition]) -> Bool {
  telling_rows(p + q).all(row => not satisfies(row, p) or satisfies(row, q))
}

pub fn serves(a: Index, b: Index) -> Str {
  directions = a.descending.first_items(b.columns.size)
  if a.table != b.table { return "no:table" }
  if a.columns.first_items(b.columns.size) != b.columns { return "no:columns" }
  if directions != b.descending and directions.map(each => not each) != b.descending {
    return "no:direction"
  }

  if not b.included.all(column => (a.columns + a.included).has(column)) { return "no:include" }
  if implies(b.conditions, a.conditions) { "yes" } else { "no:predicate" }
}

pub fn enforces(a: Index, b: Index) -> Str {
  if a.table != b.table { return "no:table" }
  if not a.is_unique { return "no:plain" }
  if not a.columns.all(column => b.columns.has(column)) { return "no:columns" }
  if implies(b.conditions, a.conditions) { "yes" } else { "no:predicate" }
}

fn Model.outside(self, set: [Text]) -> List<Index> {
  @indexes.filter(index => not set.has(index.name))
}

fn Model.check(self, set: [Text]) -> Text {
  others = @outside(set)
  for member in @indexes.filter(index => set.has(index.name)) {
    if member.is_pinned { return "unsafe {member.name} pinned" }
    if not others.any(other => serves(other, member) == "yes") {
      return "unsafe {member.name} path"
    }

    if member.is_unique and not others.any(other => enforces(other, member) == "yes") {
      return "unsafe {member.name} unique"
    }
  }

  "safe"
}

fn Model.plan(self) -> Text {
  var set = List<Text>(), text = ""
  for index in reverse @indexes {
    if @check(set + [index.name]) == "safe" { set.push(index.name) }
  }

  kept = @outside(set)
  for b in @indexes.filter(index => set.has(index.name)) {
    text += "remove {b.name} path={kept.filter(a => serves(a, b) == "yes")[0].name}"
    if b.is_unique {
      text += " unique={kept.filter(a => enforces(a, b) == "yes")[0].name}"
    }

    text += "\n"
  }

  "{text}kept {kept.size} removed {set.size}"
}

// The words of a line that are still unread, and whether one that was read is past a limit.
type Line { words: List<Text>, is_past_limit: Bool = false }

fn demand(is_met: Bool, code: Str) {
  if not is_met { fail Failed { code } }
}

fn Line.word(edit self) -> Text {
  demand(not @words.is_empty(), "missing")
  @words.remove(0)
}

fn Line.skips(edit self, word: Str) -> Bool {
  @words.size > 0 and @words[0] == word and @word() == word
}

fn Line.as_name(edit self, word: Str) -> Text {
  demand(word.size > 0 and (word[0].is_letter() or word[0] == '_'), "malformed")
  demand(word.bytes.all(c => c.is_letter() or c.is_digit() or c == '_' or c == '.'), "malformed")
  if word.size > 128 { @is_past_limit = true }
  word
}

fn Line.name(edit self) -> Text { @as_name(@word()) }

fn Line.finish(self) {
  demand(@words.is_empty(), "malformed")
  demand(not @is_past_limit, "limit")
}

fn Line.condition(edit self) -> Condition {
  column = @name()
  operator = @word()
  if operator == "is" {
    kind = if @skips("not") { "not {@word()}" } else { @word() }
    demand(kind == "null" or kind == "not null", "malformed")
    return Condition { column, operator: kind }
  }

  demand(["=", "<", "<=", ">", ">="].has(operator), "malformed")
  word = @word()
  digits = word.strip_prefix("-") else word
  demand(digits.size > 0 and digits.bytes.all(c => c.is_digit()), "malformed")
  if digits.size > 18 { @is_past_limit = true }
  Condition { column, operator, number: word.to_int() else 0 }
}

fn Line.index(edit self) -> Index {
  var index = Index { name: @name(), table: @name() }
  keys = @word()
  for item in keys.split(',') {
    column = @as_name(item.strip_suffix(":asc") else item.strip_suffix(":desc") else item)
    demand(not index.columns.has(column), "malformed")
    index.columns.push(column)
    index.descending.push(item.ends_with(":desc"))
  }

  if @skips("include") {
    items = @word()
    for item in items.split(',') {
      column = @as_name(item)
      demand(not (index.columns + index.included).has(column), "malformed")
      index.included.push(column)
    }
  }

  index.is_unique = @skips("unique")
  index.is_pinned = @skips("pinned")
  if @skips("where") {
    index.conditions.push(@condition())
    while @skips("and") { index.conditions.push(@condition()) }
  }

  @finish()
  index
}

fn Model.named(self, name: Str) -> Index {
  @indexes.first_where(index => index.name == name) else fail Failed { code: "unknown" }
}

fn Model.add(edit self, index: Index) {
  demand(index.columns.size <= 32 and index.conditions.size <= 32, "limit")
  demand(index.included.size <= 64, "limit")
  demand(@indexes.count(other => other.table == index.table) < 1000, "limit")
  demand(@indexes.all(other => other.name != index.name), "duplicate")
  demand(
    telling_rows(index.conditions).any(row => satisfies(row, index.conditions)),
    "contradiction",
  )
  @indexes.push(index)
  @accepted.push(index)
}

fn Model.answer(edit self, take line: Line) -> Text {
  operation = line.word()
  match operation[..] {
    "index" => {
      @add(line.index())
      "ok"
    }
    "covers" => {
      names = [line.name(), line.name()]
      line.finish()
      (a, b) = (@named(names[0]), @named(names[1]))
      "path={serves(a, b)} unique={if b.is_unique { enforces(a, b) } else { "none" }}"
    }
    "plan" | "list" => {
      line.finish()
      if operation == "plan" {
        @plan()
      } else {
        "indexes" + @indexes.map(index => " {index.name}").join("")
      }
    }
    "check" | "drop" => {
      var set: List<Text> = [line.name()]
      while not line.words.is_empty() { set.push_unique(line.name()) }
      line.finish()
      for name in set { _ = @named(name) }
      verdict = @check(set)
      if operation == "check" or verdict != "safe" { return verdict }
      @indexes = @outside(set)
      "dropped {set.size}"
    }
    else => fail Failed { code: "malformed" }
  }
}

pub fn run(input: [u8]) -> Model {
  var model = Model {}
  text = input.utf8_lossy().replace("\r\n", "\n").replace("\t", " ")
  for at, line in text.split('\n').list() {
    words: List<Text> = line.split(' ').filter(word => word != "").map(word => "{word}")
    if words.is_empty() or words[0].starts_with("#") { continue }
    answer = model.answer(Line { words }) catch failure {
      model.stderr += "line {at + 1}: {failure.code}\n"
      "error {failure.code}"
    }

    model.stdout += "{answer}\n"
  }

  model
}
