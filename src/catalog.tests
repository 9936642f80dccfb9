import ./indexes { Key }
import ./predicates { Condition, Predicate, Test, Value }
import ./samples { above, booleans, including, numbers, plain, texts, unique_on }

fn catalog_of(all: [Index]) -> Catalog {
  var catalog = Catalog()
  for index in all {
    (next, problem) = add(catalog, index)
    expect problem is none
    catalog = next
  }

  catalog
}

// Table t with 1,000 indexes on x, named i0 to i999.
fn full_table() -> Catalog { catalog_of(List.filled_by(1000, i => plain("i{i}", "x"))) }

fn columns(count: Size) -> Text { List.filled_by(count, i => "c{i}").join(" ") }

fn problem_adding(index: Index) -> Problem? { add(catalog_of([plain("taken", "x")]), index).1 }

fn with_conditions(take conditions: List<Condition>, take index: Index) -> Index {
  Index { ..index, predicate: Predicate(conditions) }
}

fn contradictory(take index: Index) -> Index {
  with_conditions(
    [Condition { column: "n", test: :is_null }] + above(0, index).predicate.conditions,
    index,
  )
}

test "indexes are listed in order of addition, whatever their tables" {
  catalog = catalog_of([plain("z", "x"), Index { ..plain("a", "x"), table: "u" }, plain("Z", "x")])
  expect list(catalog) == ["z", "a", "Z"]
  expect list(add(catalog, plain("b", "x")).0) == ["z", "a", "Z", "b"]
  expect list(catalog) == ["z", "a", "Z"]
}

test "a name of the wrong form is malformed wherever it is" {
  name = each("", "1a", ".a", "a-b", "a b", "é")
  good = plain("a", "x")
  expect problem_adding(Index { ..good, name }) == :malformed
  expect problem_adding(Index { ..good, table: name }) == :malformed
  expect problem_adding(Index { ..good, keys: [Key { column: name }] }) == :malformed
  expect problem_adding(Index { ..good, included: Set.of(["{name}"]) }) == :malformed
  expect problem_adding(with_conditions([Condition { column: name, test: :is_null }], good))
    == :malformed
  expect covers(catalog_of([good]), "a", name) == :failed(:malformed)
}

test "keys can't be absent or repeated" {
  expect problem_adding(plain("a", each("", "x x", "x y -x"))) == :malformed
}

test "a key can't also be included" {
  expect problem_adding(including("z y", plain("a", "x -y"))) == :malformed
}

test "each limit can be reached, but not passed" {
  excess = each(0, 1)
  expected: Problem? = if excess == 0 { none } else { :limit }
  name = "n".repeat(128 + excess)
  good = plain("_a.1", "x")
  on_name = Condition { column: name, test: :is_null }
  on_n = Condition { column: "n", test: :is_null }
  expect problem_adding(Index { ..good, name }) == expected
  expect problem_adding(Index { ..good, table: name }) == expected
  expect problem_adding(plain("a", name)) == expected
  expect problem_adding(including(name, good)) == expected
  expect problem_adding(including(columns(64 + excess), good)) == expected
  expect problem_adding(with_conditions([on_name], good)) == expected
  expect problem_adding(plain("a", columns(32 + excess))) == expected
  expect problem_adding(with_conditions(List.filled(32 + excess, on_n), good)) == expected
  expect problem_adding(above(999_999_999_999_999_999 + excess, good)) == expected
  expect problem_adding(above(-999_999_999_999_999_999 - excess, good)) == expected
  expect covers(Catalog(), "a", name) == :failed(expected else :unknown)
}

fn problem_with_list(values: List<Value>, index: Index) -> Problem? {
  test = each(Test.one_of(values), Test.none_of(values))
  problem_adding(with_conditions([Condition { column: "n", test }], index))
}

test "a list that the driver couldn't read is malformed, even on an index that's past a limit" {
  values = each(
    numbers([]),
    numbers([1]) + texts(["1"]),
    booleans([true]) + numbers([Int.max_value()]),
    texts(["a", "a\tb"]),
    texts(["\n"]),
    texts(["{Char(u8(127))}"]),
  )
  expect problem_with_list(values, plain("a".repeat(each(1, 129)), "x")) == :malformed
}

test "each limit on a list and its values can be reached, but not passed" {
  excess = each(0, 1)
  values = each(
    numbers(List.filled(32 + excess, 7)),
    numbers([0, 999_999_999_999_999_999 + excess]),
    numbers([-999_999_999_999_999_999 - excess]),
    texts(["", "é".repeat(64) + "'".repeat(excess)]),
  )
  expected: Problem? = if excess == 0 { none } else { :limit }
  expect problem_with_list(values, plain("a", "x")) == expected
}

test "a table holds 1,000 indexes" {
  full = full_table()
  expect add(full, plain("extra", "x")).1 == :limit
  expect add(full, plain("i0", "x")).1 == :limit
  expect add(full, Index { ..plain("extra", "x"), table: "u" }).1 is none
}

test "the first problem that applies is the one that's reported" {
  long = "n".repeat(129)
  expect problem_adding(contradictory(plain("taken", "{long} 1"))) == :malformed
  expect problem_adding(contradictory(plain("taken", long))) == :limit
  expect problem_adding(contradictory(Index { ..plain("taken", "x"), table: "u" })) == :duplicate
  expect problem_adding(contradictory(plain("free", "x"))) == :contradiction
}

test "covers answers about uniqueness only for a unique index" {
  catalog = catalog_of([unique_on("u", "a"), unique_on("v", "a b"), plain("w", "a b c")])
  expect covers(catalog, "w", "v") == :compared(:yes, :no(:plain))
  expect covers(catalog, "u", "v") == :compared(:no(:columns), :yes)
  expect covers(catalog, "u", "u") == :compared(:yes, :yes)
  expect covers(catalog, "v", "w") == :compared(:no(:columns), none)
  expect covers(catalog, "v", "W") == :failed(:unknown)
}

test "twins can go one at a time, but not together" {
  catalog = catalog_of([unique_on("a", "x"), unique_on("b", "x"), plain("c", "x y")])
  expect check(catalog, ["a"]) == :safe and check(catalog, ["b", "b"]) == :safe
  expect check(catalog, ["b", "a"]) == :unsafe("a", :unique)
  expect check(catalog, []) == :safe
}

test "check reports the earliest member with a fault, and its first reason" {
  pinned = Index { ..unique_on("d", "w"), is_pinned: true }
  catalog = catalog_of([plain("a", "x"), plain("b", "x"), unique_on("c", "y"), pinned])
  expect check(catalog, ["d", "c", "a"]) == :unsafe("c", :path)
  expect check(catalog, ["d", "a"]) == :unsafe("d", :pinned)
}

test "a bad name fails a check, even if the rest is unsafe" {
  catalog = catalog_of([plain("a", "x")])
  long = "n".repeat(129)
  expect check(catalog, ["a", "b"]) == :failed(:unknown)
  expect check(catalog, ["a", "b", long]) == :failed(:limit)
  expect check(catalog, ["a", "b", long, "1"]) == :failed(:malformed)
}

test "a drop removes the whole set or nothing" {
  catalog = catalog_of([plain("a", "x"), plain("b", "x"), plain("c", "y"), plain("d", "x")])
  (smaller, outcome) = drop(catalog, ["d", "a", "d"])
  expect outcome == :dropped(2) and list(smaller) == ["b", "c"]
  expect drop(catalog, ["a", "c"]) == (catalog, DropOutcome.unsafe("c", :path))
  expect drop(catalog, ["a", "e"]) == (catalog, DropOutcome.failed(:unknown))
  expect drop(catalog, []) == (catalog, DropOutcome.dropped(0))
}

test "a drop frees its name, and its place on a full table" {
  full = full_table()
  (refilled, problem) = add(drop(full, ["i0"]).0, plain("i0", "y"))
  expect problem is none and list(refilled) == list(full)[1..] + ["i0"]
  expect add(refilled, plain("extra", "x")).1 == :limit
}

test "adding and dropping over and over doesn't pile up empty slots" {
  var catalog = catalog_of([plain("i0", "x"), plain("other", "y")])
  for i in 1..=50 {
    catalog = drop(add(catalog, plain("i{i}", "x")).0, ["i{i - 1}"]).0
    expect list(catalog) == ["other", "i{i}"] and catalog.slots.size <= 4
  }
}

test "the path and the constraint may pass to different indexes" {
  catalog = catalog_of([unique_on("u1", "a"), unique_on("u2", "a b"), plain("w", "a b c")])
  expect plan(catalog)
    == Plan { removals: [Removal { name: "u2", served_by: "w", enforced_by: "u1" }], kept: 2 }
}

test "of identical indexes the earliest stays, unless a pinned one has to" {
  twins = [plain("a", "x"), plain("b", "x"), plain("c", "x")]
  expect plan(catalog_of(twins)).names() == ["b", "c"]
  expect plan(catalog_of(twins + [Index { ..plain("d", "x"), is_pinned: true }])).names()
    == ["a", "b", "c"]
}

test "a plan names stand-ins that it keeps, and leaves nothing more to remove" {
  catalog = catalog_of([plain("a", "x"), plain("b", "x y"), plain("c", "x y z"), plain("d", "x w")])
  proposed = plan(catalog)
  expect proposed.removals
    == [Removal { name: "a", served_by: "c" }, Removal { name: "b", served_by: "c" }]
  expect plan(drop(catalog, proposed.names()).0) == Plan { removals: [], kept: 2 }
}

test "two predicates aren't merged to cover a third" {
  halves = [Test.is_null, Test.is_not_null].map(
    test => with_conditions(
      [Condition { column: "n", test }],
      plain(if test is :is_null { "null" } else { "set" }, "x y"),
    )
  )
  expect plan(catalog_of(halves + [plain("whole", "x")])).removals == []
}

test "an index that's added and then dropped leaves an equal catalog" {
  before = catalog_of([plain("a", "x"), plain("b", "y")])
  (after, outcome) = drop(add(before, plain("c", "x")).0, ["c"])
  expect outcome == :dropped(1) and after == before
}

test "catalogs are equal just when they have the same indexes in the same order" {
  (a, b) = (plain("a", "x"), plain("b", "y"))
  spare = plain("spare", "x")
  all = each([spare, a, b], [a, spare, b], [a, b, spare])
  rest = drop(catalog_of(all), ["spare"]).0
  expect rest == catalog_of([a, b]) and catalog_of([a, b]) == rest
  expect rest != catalog_of(all) and rest != catalog_of([a]) and rest != catalog_of([b, a])
  expect rest != catalog_of([a, Index { ..b, is_pinned: true }])
  expect rest != catalog_of([a, above(0, b)])
}

test "a merge widens the first index where it stands, and changes nothing else about it" {
  a = Index { ..above(0, including("p", unique_on("a", "x -y"))), is_pinned: true }
  b = above(5, including("y p q r", plain("b", "-x")))
  (c, d) = (plain("c", "x"), plain("d", "z"))
  catalog = catalog_of(each([b, c, a, d], [c, a, d, b]))
  expect merge(catalog, "a", "b")
    == (catalog_of([c, including("p q r", a), d]), MergeOutcome.merged(2))
}

test "a merge may gain nothing" {
  a = including("p", plain("a", "x y"))
  catalog = catalog_of([a, including(each("", "y", "p"), plain("b", "x"))])
  expect merge(catalog, "a", "b") == (catalog_of([a]), MergeOutcome.merged(0))
}

// Also checks that the catalog is unchanged.
fn refusal_of(all: [Index], a: Str = "a", b: Str = "b") -> MergeOutcome {
  (after, outcome) = merge(catalog_of(all), a, b)
  expect after == catalog_of(all)
  outcome
}

test "a merge is refused for the first reason that applies" {
  full = including(columns(64), plain("a", "x y"))
  b = including("q", unique_on("b", "x y"))
  pinned = Index { ..b, is_pinned: true }
  expect refusal_of([Index { ..above(0, plain("a", "w")), table: "u" }, pinned]) == :unfit(:table)
  expect refusal_of([above(0, including("y", plain("a", "x"))), pinned]) == :unfit(:columns)
  expect refusal_of([above(0, plain("a", "x -y")), pinned]) == :unfit(:direction)
  expect refusal_of([above(0, full), pinned]) == :unfit(:predicate)
  expect refusal_of([full, pinned]) == :failed(:limit)
  expect refusal_of([plain("a", "x y"), pinned]) == :unsafe(:pinned)
  expect refusal_of([plain("a", "x y"), b]) == :unsafe(:unique)
}

test "only the columns that a merge gains count toward the limit" {
  a = including(columns(63), plain("a", "x y"))
  expect merge(catalog_of([a, including("y c0 p", plain("b", "x"))]), "a", "b").1 == :merged(1)
  expect refusal_of([a, including("p q", plain("b", "x"))]) == :failed(:limit)
}

test "a unique index is merged away only if one that stays enforces it" {
  b = including("q", unique_on("b", "x y"))
  weaker = each(plain("a", "x y"), unique_on("a", "x y z"))
  expect refusal_of([weaker, b, above(0, unique_on("c", "x"))]) == :unsafe(:unique)
  expect merge(catalog_of([weaker, b, unique_on("c", "y")]), "a", "b").1 == :merged(1)
  expect merge(catalog_of([unique_on("a", "x y"), b]), "a", "b").1 == :merged(1)
}

test "a merge needs two different names that are known" {
  all = [plain("a", "x"), plain("b", "x")]
  long = "n".repeat(129)
  twice = each("a", "zz", long[..])
  expect refusal_of(all, twice, twice) == :failed(:malformed)
  expect refusal_of(all, long, "9b") == :failed(:malformed)
  expect refusal_of(all, "zz", long) == :failed(:limit)
  expect refusal_of(all, "a", "zz") == :failed(:unknown)
  expect refusal_of(all, "zz", "b") == :failed(:unknown)
}

test "a merge frees the second name, and its place on a full table" {
  full = full_table()
  (refilled, problem) = add(merge(full, "i1", "i0").0, plain("i0", "y"))
  expect problem is none and list(refilled) == list(full)[1..] + ["i0"]
  expect add(refilled, plain("extra", "x")).1 == :limit
}

test "adding and merging over and over doesn't pile up empty slots" {
  var catalog = catalog_of([plain("a", "x")])
  for i in 0..50 {
    catalog = merge(add(catalog, including("c{i}", plain("b", "x"))).0, "a", "b").0
    expect catalog == catalog_of([including(columns(i + 1), plain("a", "x"))])
    expect catalog.slots.size <= 2
  }
}
