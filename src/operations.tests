import ./samples { above, booleans, including, numbers, plain, texts, unique_on }

test "an index is read with each of its parts" {
  expect parse("index a t x") == Operation.add(plain("a", "x"))
  expect parse(" index\ta  t x:desc,y:asc,z \t") == Operation.add(plain("a", "-x y z"))
  expect parse("index a t x unique pinned where n > -007")
    == Operation.add(above(-7, Index { ..unique_on("a", "x"), is_pinned: true }))
}

test "each kind of condition is read, and keywords aren't reserved" {
  line = "index where unique pinned where is is null and and is not null and not <= -0 and null = 1"
  some(:add(index)) = parse(line) else panic("it's an index")
  expect index.name == "where" and index.table == "unique" and not index.is_pinned
  expect index.predicate.conditions == [
    Condition { column: "is", test: :is_null },
    Condition { column: "and", test: :is_not_null },
    Condition { column: "not", test: :compare(:at_most, 0) },
    Condition { column: "null", test: :compare(:equal, 1) },
  ]
}

test "blank lines and comments are skipped" {
  expect parse(each("", " \t ", "#", "\t#list é")) is none
}

test "a line that ends too soon is missing a word" {
  expect parse(each("index", "index a", "index a t ", "covers", "covers a")) fails :missing
  expect parse(each("merge", "merge a")) fails :missing
  ending = each("", "n", "n <", "n is", "n is not", "n is null and")
  expect parse("index a t x where {ending}") fails :missing
}

test "an unknown operation, or a word that's surplus or has the wrong form, is malformed" {
  expect parse(
    each("List", "list #", "list\r", "covers 1", "covers a b c", "index a 1", "merge a b c")
  ) fails :malformed
}

test "malformed keys" {
  keys = each(",", "x,", ",x", "x,,y", "x:", ":asc", "x:ASC", "x:asc:asc", "x,x:desc")
  expect parse("index a t {keys} where") fails :malformed
}

test "included columns come straight after the keys, in any order" {
  expect parse("index a t x include {each("y,z", "z,y")} unique")
    == Operation.add(including("y z", unique_on("a", "x")))
  expect parse("index a t include include unique")
    == Operation.add(including("unique", plain("a", "include")))
  expect parse("index a t x include") fails :missing
  expect parse("index a t x {each("unique", "pinned", "include z")} include y") fails :malformed
}

test "malformed included columns" {
  columns = each(",", "y,", ",y", "y,,z", "y,z,y", "y,x", "y:asc", "y:desc", "1", "(y)")
  expect parse("index a t x:desc include {columns} where") fails :malformed
}

test "an index's parts come once each, and in order" {
  ending =
    each("pinned unique", "unique unique", "and n = 1", "where n = 1 unique", "where n = 1 where")
  expect parse("index a t x {ending}") fails :malformed
}

test "malformed conditions" {
  condition =
    each("1", "n !=", "n=1", "n = -", "n = +1", "n = --1", "n = 1_0", "n is 1", "n is not not")
  expect parse("index a t x where {condition}") fails :malformed
}

test "digits are counted as written, once the line is known to be well formed" {
  zeros = "0".repeat(18)
  expect parse("index a t x where n > -{zeros}") == Operation.add(above(0, plain("a", "x")))
  expect parse("index a t x where n > {zeros}1") fails :limit
  expect parse("index a t x where n > {zeros}1 and") fails :missing
  expect parse("index a t x where n > {zeros}1 or") fails :malformed
}

fn read_test(text: Str) -> Test {
  some(:add(index)) = parse("index a t x where n {text}") else panic("it's an index")
  index.predicate.conditions[0].test
}

test "blanks around a list's values are optional" {
  list = each("(1,-2,01)", "( 1 , -2 , 01 )", "\t(1,\t-2  ,01\t)\t")
  expect read_test("in {list}") == :one_of(numbers([1, -2, 1]))
  expect read_test("not in {list} and m = 1") == :none_of(numbers([1, -2, 1]))
}

test "a list is missing only if the line ends before it starts" {
  expect read_test(each("in", "in ", "not", "not in", "<>")) fails :missing
  expect read_test(each("in (", "in (1", "in (1,", "in (1, ")) fails :malformed
}

test "malformed lists and values" {
  list = each(
    "1",
    ")",
    "()",
    "( )",
    "(,1)",
    "(1,)",
    "(1,,2)",
    "(1 2)",
    "((1))",
    "(1))",
    "(1)and",
    "(null)",
    "(1, true)",
  )
  expect read_test("in {list}") fails :malformed
  expect read_test(
    each("in(1)", "not (1)", "= (1)", "= 1,", "= 1)", "<> null", "= TRUE", "< true")
  ) fails :malformed
}

test "a list's values are counted as written, once the line is known to be well formed" {
  full = "true,".repeat(31) + "true"
  expect read_test("in ({full})") == :one_of(booleans(List.filled(32, true)))
  too_large = each("{full},true", "0".repeat(19))
  expect read_test("in ({too_large})") fails :limit
  expect read_test("in ({too_large}) and") fails :missing
  expect read_test("in ({too_large}, 1, true) and") fails :malformed
}

test "only a lone quote ends a text" {
  expect read_test("in ('','''', '''''a''', ' ) , ( ', '\\', 'true')")
    == :one_of(texts(["", "'", "''a'", " ) , ( ", "\\", "true"]))
}

test "malformed texts" {
  text = each("'", "'a", "'''", "'a''", "a'", "'a'b'", "'a' 'b'", "'a'1", "1'a'", "\"a\"")
  expect read_test(each("= {text} and", "in ({text}) and")) fails :malformed
}

test "of the first 256 characters, a text refuses just ASCII's control characters" {
  code = each(0..256)
  text = "'{"{Char(u8(code))}".repeat(2)}'"
  if code < 32 or code == 127 {
    expect read_test("= {text} and") fails :malformed
  } else {
    expect read_test("= {text} and") fails :missing
  }
}

// Among these are keywords, and names that differ only in case.
const spellings: List<Text> = [
  "x", "X", "_", "a.B_9", "is", "null", "and", "where", "unique", "desc",
]

type Name = Int where 0 <= it < 10
type Bound = Int where -999_999_999_999_999_999 <= it <= 999_999_999_999_999_999

fn is_control(byte: u8) -> Bool { byte < ' ' or byte == 127 }

type Control = u8 where is_control(it)
type Printable = Text where not it.bytes.any(is_control)
type WrittenValue = number(Bound) | boolean(Bool) | text(Printable)
type LaterValues = List<WrittenValue> where it.size <= 31

// A list has values of one kind, so the later ones that aren't of the first's kind are left out.
type WrittenList { first: WrittenValue, later: LaterValues, has_blanks: Bool }

type WrittenTest =
  | equal(WrittenValue)
  | unequal(WrittenValue)
  | below(Bound)
  | at_most(Bound)
  | above(Bound)
  | at_least(Bound)
  | one_of(WrittenList)
  | none_of(WrittenList)
  | null
  | not_null

fn quoted(text: Str) -> Text { "'{text.replace("'", "''")}'" }

fn WrittenValue.text_and_meaning(self) -> (Text, Value) {
  match self {
    :number(n) => ("{n}", :number(n))
    :boolean(flag) => ("{flag}", :boolean(flag))
    :text(text) => (quoted(text), :text(text))
  }
}

fn WrittenValue.has_kind_of(self, other: WrittenValue) -> Bool {
  (self, other) is (:number(_), :number(_)) | (:boolean(_), :boolean(_)) | (:text(_), :text(_))
}

fn WrittenList.text_and_meaning(self) -> (Text, List<Value>) {
  written = [@first] + @later.filter(value => value.has_kind_of(@first))
  items = written.map(value => value.text_and_meaning())
  blank = if @has_blanks { " " } else { "" }
  inside = items.map(((text, _)) => "{blank}{text}{blank}").join(",")
  ("({inside})", items.map(((_, value)) => value))
}

fn WrittenTest.text_and_meaning(self) -> (Text, Test) {
  match self {
    :equal(written) => {
      (text, value) = written.text_and_meaning()
      ("= {text}", if value is :number(n) { :compare(:equal, n) } else { :one_of([value]) })
    }
    :unequal(written) => {
      (text, value) = written.text_and_meaning()
      ("<> {text}", :none_of([value]))
    }
    :below(n) => ("< {n}", :compare(:below, n))
    :at_most(n) => ("<= {n}", :compare(:at_most, n))
    :above(n) => ("> {n}", :compare(:above, n))
    :at_least(n) => (">= {n}", :compare(:at_least, n))
    :one_of(list) => {
      (text, values) = list.text_and_meaning()
      ("in {text}", :one_of(values))
    }
    :none_of(list) => {
      (text, values) = list.text_and_meaning()
      ("not in {text}", :none_of(values))
    }
    :null => ("is null", :is_null)
    :not_null => ("is not null", :is_not_null)
  }
}

test "a value that's written out reads back exactly, alone or in a list" (value: WrittenValue) {
  all: List<WrittenTest> = [
    :equal(value),
    :unequal(value),
    :one_of(WrittenList { first: value, later: [value], has_blanks: false }),
    :none_of(WrittenList { first: value, later: [], has_blanks: true }),
  ]
  for written in all {
    (text, test) = written.text_and_meaning()
    expect read_test(text) == test
    expect read_test("{text} and m {text}") == test
  }
}

test "a control character anywhere in a text is malformed" (start: Text, byte: Control, end: Text) {
  expect read_test("= " + quoted("{start}{Char(byte)}{end}")) fails :malformed
}

test "an index that's written out reads back exactly" (
  name: Name,
  table: Name,
  keys: List<(Name, Bool)>,
  included: List<Name>,
  is_unique: Bool,
  is_pinned: Bool,
  tests: List<(Name, WrittenTest)>,
) {
  var index = Index {
    name: spellings[name],
    table: spellings[table],
    keys: [Key { column: "K" }],
    is_unique,
    is_pinned,
  }

  var line = "index {index.name} {index.table} K", conditions = List<Condition>()
  for at, (stem, is_descending) in keys {
    column = "{spellings[stem]}{at}"
    line += if is_descending { ",{column}:desc" } else { ",{column}" }
    index.keys.push(Key { column, direction: if is_descending { :descending } else { :ascending } })
  }

  index.included = Set.of(included.map(column => spellings[column]))
  if not included.is_empty() { line += " include {index.included.keys().join(",")}" }
  if is_unique { line += " unique" }
  if is_pinned { line += " pinned" }
  for at, (column, written) in tests {
    (text, test) = written.text_and_meaning()
    line += " {if at == 0 { "where" } else { "and" }} {spellings[column]} {text}"
    conditions.push(Condition { column: spellings[column], test })
  }

  index.predicate = Predicate(conditions)
  expect parse(line) == Operation.add(index)
}
