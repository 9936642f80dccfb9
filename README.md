# Redundant index analyzer

A library that finds ordered database indexes made redundant by others, and a driver for it. It
proposes and checks removals as a set, so that dropping them together loses no access path and no
uniqueness constraint. It only reads descriptions, and never contacts a database. SPEC.md has the
exact rules, and NOTES.md the choices made where it's silent.

## The driver
`stet build` writes tmp/main, which reads one operation a line: `index`, `covers`, `plan`, `check`,
`drop`, `merge` or `list`.

    $ printf '%s\n' 'index u1 t a unique' 'index u2 t a,b unique' 'index w t a,b,c' plan | tmp/main
    ok
    ok
    ok
    remove u2 path=w unique=u1
    kept 2 removed 1

An index may be partial, and may include columns beside its keys:

    index live orders cust include total,due where status in ('open', 'on hold') and active = true

`merge A B` gives A the included columns of B that it lacks, removes B, and prints how many columns A
gained. Apart from those columns, A has to serve B already. Like `drop`, it won't remove a B that's
pinned, or that's unique with no other index to enforce it. A plan never proposes a merge.

**Collations are ignored.** Texts are equal only byte for byte. If your database takes `'Void'` or
`'void '` to equal `'void'`, a plan can remove an index that you need: here `status = 'Void'` implies
`status <> 'void'`, and there it doesn't. So spell each such value the same way in every index.

A plan compares each pair of indexes on a table. A full table of 1,000 small ones takes 0.02 to
0.2 s. With 32 keys and 32 conditions each it can take 2 s, or 5 s if every name is also as long as
it may be. Lists cost more if the indexes differ only in their last values: with 32 lists of 32
each, about 25 s for integers, and 90 s for texts of 128 bytes. With 64 included columns of the
longest names, those take up to 5 s more. Merging a unique index searches its table for an enforcer,
which takes up to 0.1 s on the worst of those tables.

## The library
src/catalog.stet has `add`, `covers`, `plan`, `check`, `drop`, `merge` and `list`, and
src/predicates.stet has `implies`. They are pure, and return their errors as values. From a file in
src/:

```stet
import ./catalog { Catalog, add, drop, list, plan }
import ./indexes { Index, Key }

test "an index on (x) is redundant beside one on (x, y)" {
  (x, y) = (Key { column: "x" }, Key { column: "y" })
  (one, _) = add(Catalog(), Index { name: "narrow", table: "t", keys: [x] })
  (two, problem) = add(one, Index { name: "wide", table: "t", keys: [x, y] })
  expect problem is none

  (tidy, outcome) = drop(two, plan(two).names())
  expect outcome == :dropped(1) and list(tidy) == ["wide"]
}
```

## What's proved
The proofs assume the claims of Stet's own library, and that memory doesn't run out. They hold the
code to `spec` functions that restate SPEC.md, so whether those say what it means is for a reader to
judge. `stet prove --list-claims` lists the claims. Labels such as P1 and R3 are SPEC.md's.

One index *serves* another if it can be scanned in its place (R3), and *enforces* it if it keeps its
uniqueness constraint (R4). All that's proved about them takes numbers to be integers, and texts to
be equal only byte for byte. **So it doesn't hold for a column with fractions**, or with a collation
as above. Here `price > 0` implies `price >= 1`, so a plan can remove the only index that has a row
whose price is 0.50.

Of the library, for every input:
- **`implies` (P1)** is true exactly when every row that satisfies the first predicate satisfies the
  second, for any mix of conditions, with nulls, booleans, and integers and texts of any size.
- **`add`** puts the index at the end exactly when it's well formed, is within the limits, has room
  on its table, has a new name and can be satisfied by some row. Otherwise it changes nothing, and
  gives the first error that applies. No catalog ever holds a malformed, oversized or contradictory
  index, two indexes of one name, or over 1,000 on a table.
- **`covers`** says yes exactly when one index serves or enforces the other, and otherwise names the
  first test of R3 or R4 that fails. It answers about uniqueness just for a unique index.
- **`check` (P2)** answers safe exactly when every named index is known, isn't pinned, is served by
  one that would stay and, if unique, is enforced by one. An unsafe answer names the first of them in
  catalog order that can't go, and its first reason (R6).
- **`plan` (P3)** gives a set that's safe, and becomes unsafe if any one kept index joins it. It's
  the set that R7 chooses, in catalog order, with the right count of kept indexes. For each
  removal it names the first kept index that serves it and, if it's unique, the first that enforces
  it (R8). Dropping a whole plan succeeds, and a second plan then removes nothing.
- **`drop` (P4)** removes exactly the named indexes, keeps the order of the rest and counts them
  rightly, if all are known and the set is safe. Otherwise the catalog is unchanged, and the answer
  is the one that `check` gives. No drop loses a path, a constraint or a pinned index.
- **`merge` (P7)** succeeds exactly when the names are different and known, the two fit, A would have
  at most 64 included columns, and B is neither pinned nor unique with no other enforcer. Then A
  holds every column that either held and no other, the count of gained columns is right, and B is
  gone. Nothing else changes, in A, in the other indexes or in their order. Otherwise the catalog is
  unchanged, and the answer is the first error or reason that applies (R11). No merge loses a path,
  a constraint or a pinned index.
- **`list`** gives the names in catalog order.
- Two catalogs are equal (`==`) exactly when they hold equal indexes in the same order.
- `covers`, `check` and `drop` fail exactly when a name isn't in the catalog, with the first of
  `malformed`, `limit` and `unknown` that applies.
- An index that serves another holds all of its key and included columns. So whatever is said here
  to be served, as after a drop or a merge, has lost no column.
- If A serves B and B serves C, then A serves C, and likewise for enforcing. An index that enforces
  another forbids every pair of rows that the other forbids.
- Each of the eight functions comes to an end. That building a `Predicate` to pass them does too is
  only tested. How long anything takes isn't proved.

Of the driver, for every session:
- **P5.** After each line, every index that `add` has accepted is served by one in the catalog and,
  if unique, enforced by one. No line loses a pinned index, and only a merge changes one, in its
  included columns alone and without losing any. A line that fails leaves the catalog as it was.
- If it exits with 0 or 1, everything that it printed was written to standard output.
- Neither the driver nor the library panics: no index or sum goes out of range, and none of the four
  `panic` calls can be reached.

The compiler also holds the driver to its arguments and standard streams, and the library to no
outside access at all.

## What's only tested
The proofs are about values, and stop short of the text on either side. So P5 is proved of the
indexes as the driver read them, and these are only tested:
- That a line is read as it was written, and which error a badly written one gets.
- That the driver's reader refuses no index that `add` would accept.
- That the driver makes the call that the line asks for, prints that call's answer and keeps the
  catalog that it returns.
- Line numbers, exit codes and the usage error.
- **P6**, apart from panics. The driver is compared with a plain model (src/model.tests) on random
  sessions, on damaged ones, and on sample lines with each word replaced in turn. P5 is tested from
  the driver's text too.
- The largest inputs (test/largest.py). Input that's unreadable or split between reads, and the
  message for lost output (test/streams.py). Both run the built driver.
