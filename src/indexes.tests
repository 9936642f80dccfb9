import ./samples { above, including, plain, unique_on }

test "an index serves its prefixes, scanned forward or backward" {
  wide = plain("wide", "x -y")
  expect path_mismatch(wide, plain("b", each("x", "-x", "x -y", "-x y"))) is none
  expect path_mismatch(wide, plain("b", each("x y", "-x -y"))) == :direction
  expect path_mismatch(wide, plain("b", each("y", "-y x", "x -y z", "X"))) == :columns
}

test "an index only stands in for one whose rows it all has" {
  (narrow, broad) = (above(9, unique_on("narrow", "x")), above(0, unique_on("broad", "x")))
  expect path_mismatch(broad, narrow) is none and unique_mismatch(broad, narrow) is none
  expect path_mismatch(narrow, broad) == :predicate
  expect unique_mismatch(narrow, broad) == :predicate
}

test "a unique index enforces one that has all of its columns, in any order and direction" {
  pair = unique_on("pair", "x y")
  expect unique_mismatch(pair, unique_on("b", each("x y", "y -x", "z y x"))) is none
  expect unique_mismatch(pair, unique_on("b", each("x", "x z"))) == :columns
}

test "the first test that fails is the one that's reported" {
  b = unique_on("b", "x y z")
  elsewhere = Index { ..above(0, plain("a", "w")), table: "u" }
  expect path_mismatch(elsewhere, b) == :table and unique_mismatch(elsewhere, b) == :table
  expect path_mismatch(above(0, plain("a", "x -y w")), b) == :columns
  expect path_mismatch(above(0, plain("a", "x -y z")), b) == :direction
  expect path_mismatch(plain("a", "x -y z"), including("w", b)) == :direction
  expect path_mismatch(above(0, plain("a", "x y z")), including("w", b)) == :include
  expect unique_mismatch(above(0, plain("a", "w")), b) == :plain
  expect unique_mismatch(above(0, unique_on("a", "w")), b) == :columns
}

test "an included column has to be held, as a key or as an included column" {
  b = including("y z", plain("b", "x"))
  expect path_mismatch(including("w z y", plain("a", "x")), b) is none
  expect path_mismatch(including("y", plain("a", "x w -z")), b) is none
  expect path_mismatch(including(each("", "y", "y Z"), plain("a", "x w")), b) == :include
}

test "an included column never counts as a key" {
  (covering, pair) = (including("y", unique_on("covering", "x")), unique_on("pair", "x y"))
  expect path_mismatch(covering, pair) == :columns
  expect unique_mismatch(pair, covering) == :columns
  expect unique_mismatch(covering, including("z", unique_on("b", "x"))) is none
}
