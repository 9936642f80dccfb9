import ./samples { above, plain, unique_on }

test "an index is read with each of its parts" {
  expect parse("index a t x") == Operation.add(plain("a", "x"))
  expect parse(" index\ta  t x:desc,y:asc,z \t") == Operation.add(plain("a", "-x y z"))
  expect parse("index a t x unique pinned where n > -007")
    == Operation.add(above(-7, Index { ..unique_on("a", "x"), is_pinned: true }))
}

test "each kind of condition is read, and keywords aren't reserved" {
  line = "index where unique pinned where is is null and and is not null and not <= -0 and null = 1"
  some(:add(index)) = parse(line) else panic("it's an index")
  expect index.name == "where" and index.table == "unique" and not index.is_pinned
  expect index.predicate.conditions == [
    Condition { column: "is", test: :is_null },
    Condition { column: "and", test: :is_not_null },
    Condition { column: "not", test: :compare(:at_most, 0) },
    Condition { column: "null", test: :compare(:equal, 1) },
  ]
}

test "blank lines and comments are skipped" {
  expect parse(each("", " \t ", "#", "\t#list é")) is none
}

test "a line that ends too soon is missing a word" {
  expect parse(each("index", "index a", "index a t ", "covers", "covers a")) fails :missing
  ending = each("", "n", "n <", "n is", "n is not", "n is null and")
  expect parse("index a t x where {ending}") fails :missing
}

test "an unknown operation, or a word that's surplus or has the wrong form, is malformed" {
  expect parse(
    each("List", "list #", "list\r", "covers 1", "covers a b c", "index a 1")
  ) fails :malformed
}

test "malformed keys" {
  keys = each(",", "x,", ",x", "x,,y", "x:", ":asc", "x:ASC", "x:asc:asc", "x,x:desc")
  expect parse("index a t {keys} where") fails :malformed
}

test "an index's parts come once each, and in order" {
  ending =
    each("pinned unique", "unique unique", "and n = 1", "where n = 1 unique", "where n = 1 where")
  expect parse("index a t x {ending}") fails :malformed
}

test "malformed conditions" {
  condition =
    each("1", "n !=", "n=1", "n = -", "n = +1", "n = --1", "n = 1_0", "n is 1", "n is not not")
  expect parse("index a t x where {condition}") fails :malformed
}

test "digits are counted as written, once the line is known to be well formed" {
  zeros = "0".repeat(18)
  expect parse("index a t x where n > -{zeros}") == Operation.add(above(0, plain("a", "x")))
  expect parse("index a t x where n > {zeros}1") fails :limit
  expect parse("index a t x where n > {zeros}1 and") fails :missing
  expect parse("index a t x where n > {zeros}1 or") fails :malformed
}
