# Redundant index analyzer

A library that finds ordered database indexes made redundant by others, and a driver for it. It
proposes and checks removals as a set, so that dropping them together loses no access path and no
uniqueness constraint. It only reads descriptions, and never contacts a database. SPEC.md has the
exact rules, and NOTES.md the choices made where it's silent.

## The driver
`stet build` writes tmp/main, which reads one operation a line: `index`, `covers`, `plan`, `check`,
`drop` or `list`.

    $ printf '%s\n' 'index u1 t a unique' 'index u2 t a,b unique' 'index w t a,b,c' plan | tmp/main
    ok
    ok
    ok
    remove u2 path=w unique=u1
    kept 2 removed 1

A plan compares each pair of indexes on a table. A full table of 1,000 takes 0.02 to 0.2 s, or
about 2 s if every name, key list and predicate is as long as it may be.

## The library
src/catalog.stet has `add`, `covers`, `plan`, `check`, `drop` and `list`, and src/predicates.stet
has `implies`. They are pure, and return their errors as values. From a file in src/:

```stet
import ./catalog { Catalog, add, drop, list, plan }
import ./indexes { Index, Key }

test "an index on (x) is redundant beside one on (x, y)" {
  (x, y) = (Key { column: "x" }, Key { column: "y" })
  (one, _) = add(Catalog(), Index { name: "narrow", table: "t", keys: [x] })
  (two, problem) = add(one, Index { name: "wide", table: "t", keys: [x, y] })
  expect problem is none

  (tidy, outcome) = drop(two, plan(two).names())
  expect outcome == :dropped(1) and list(tidy) == ["wide"]
}
```

## What's proved
These hold for every call that returns, given the claims of Stet's own library.
- **P1.** `implies` is true exactly when every row that satisfies the first predicate satisfies the
  second, with nulls and integers of any size. A predicate is marked as a contradiction exactly when
  no row satisfies it.
- **P2.** `check` answers safe exactly when all the names are known, no member is pinned, and
  non-members serve every member and enforce every unique one.
- **P3.** The set that `plan` gives is safe, and becomes unsafe if any one kept index joins it.
- **P4.** `drop` removes exactly the named indexes, keeps the order of the rest and counts them
  rightly, if all are known and the set is safe. Otherwise the catalog is unchanged.
- After any one `drop`, each index from before it is still served and, if unique, enforced, and each
  pinned one is still there. Serving and enforcing are transitive.
- An index that enforces another forbids every pair of rows that the other forbids.
- `add` either puts the index at the end or changes nothing, and `list` gives the names in order.

No index or sum in the program's own code can go out of range. Four `panic` calls state assumptions,
such as that 18 digits fit in an Int. The compiler holds the driver to its arguments and standard
streams, and the library to no outside access at all.

## What's only tested
- **P5** over whole sessions, and **P6**: the driver is compared with a plain model
  (src/model.tests) on random and damaged input.
- Reading lines and printing answers, which indexes `add` refuses, which error is reported, and the
  answers of `covers`.
- Which member and reason an unsafe answer names, which of the possible plans is chosen (R7), and a
  plan's order, its count of kept indexes and the stand-ins that it names (R8).
- The largest inputs, which test/largest.py runs through the built driver.
