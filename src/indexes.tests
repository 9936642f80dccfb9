import ./samples { above, plain, unique_on }

test "an index serves its prefixes, scanned forward or backward" {
  wide = plain("wide", "x -y")
  expect path_mismatch(wide, plain("b", each("x", "-x", "x -y", "-x y"))) is none
  expect path_mismatch(wide, plain("b", each("x y", "-x -y"))) == :direction
  expect path_mismatch(wide, plain("b", each("y", "-y x", "x -y z", "X"))) == :columns
}

test "an index only stands in for one whose rows it all has" {
  (narrow, broad) = (above(9, unique_on("narrow", "x")), above(0, unique_on("broad", "x")))
  expect path_mismatch(broad, narrow) is none and unique_mismatch(broad, narrow) is none
  expect path_mismatch(narrow, broad) == :predicate
  expect unique_mismatch(narrow, broad) == :predicate
}

test "a unique index enforces one that has all of its columns, in any order and direction" {
  pair = unique_on("pair", "x y")
  expect unique_mismatch(pair, unique_on("b", each("x y", "y -x", "z y x"))) is none
  expect unique_mismatch(pair, unique_on("b", each("x", "x z"))) == :columns
}

test "the first test that fails is the one that's reported" {
  b = unique_on("b", "x y z")
  elsewhere = Index { ..above(0, plain("a", "w")), table: "u" }
  expect path_mismatch(elsewhere, b) == :table and unique_mismatch(elsewhere, b) == :table
  expect path_mismatch(above(0, plain("a", "x -y w")), b) == :columns
  expect path_mismatch(above(0, plain("a", "x -y z")), b) == :direction
  expect unique_mismatch(above(0, plain("a", "w")), b) == :plain
  expect unique_mismatch(above(0, unique_on("a", "w")), b) == :columns
}
