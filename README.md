# Redundant index analyzer

Every index on a table takes up space and slows down writes. This program finds the ordered indexes
that others have made redundant. It proposes and checks removals as a set, so that dropping them
together loses no access path and no uniqueness constraint. It only reads the descriptions that you
give it, and never contacts a database.

It's a library with a command-line driver. SPEC.md has the exact rules, under labels such as R3 and
P1, and NOTES.md has the choices that were made where SPEC.md is silent.

## Finding redundant indexes
Run `stet build`, which writes the driver to tmp/main. The driver starts with an empty list of
indexes, called the catalog, and reads one operation a line from standard input. This example
describes five indexes on a table of orders, and asks for a plan. It then drops the two that the
plan proposes, and merges a partial index into another.

```sh
tmp/main <<'END'
index orders.pk orders id unique pinned
index orders.by_id orders id:desc unique
index orders.by_customer orders customer
index orders.history orders customer,placed:desc include total
index orders.open orders customer include due where status in ('open', 'on hold')
plan
drop orders.by_id orders.by_customer
merge orders.history orders.open
list
END
```

It prints `ok` for each index, and then the other answers:

```text
ok
ok
ok
ok
ok
remove orders.by_id path=orders.pk unique=orders.pk
remove orders.by_customer path=orders.history
kept 3 removed 2
dropped 2
merged 1
indexes orders.pk orders.history
```

Read the [cautions](#cautions) before you make such changes in a real database.

### Describing an index

    index NAME TABLE KEYS [include COLS] [unique] [pinned] [where COND [and COND]...]

The parts come in that order, and those in brackets are optional.
- KEYS lists the key columns, joined by commas with no spaces. A key is ascending unless it ends in
  `:desc`.
- COLS lists the columns that are stored beside the keys, also joined by commas.
- `unique` marks a unique index, and `pinned` marks one that must never be removed.
- `where` makes a partial index, which has only the rows that meet all of its conditions. A COND is
  `COL = VALUE`, `COL <> VALUE`, `COL in (VALUE, ...)`, `COL not in (VALUE, ...)`, `COL is null` or
  `COL is not null`. It may also compare a column with an integer by `<`, `<=`, `>` or `>=`.
- A VALUE is an integer, `true`, `false` or a text in single quotes.

### Reading a plan
One index *serves* another if it can be scanned in its place (R3), and *enforces* it if it keeps its
uniqueness constraint (R4).

The line `remove B path=A unique=U` says that B can go, because A serves it and U enforces it. The
`unique=` part is only there if B is unique. The plan keeps both A and U, so all of its removals can
be made together. Its last line counts the indexes that it keeps and removes. A plan itself changes
nothing.

### The other operations
- `check NAME...` prints `safe` if the named indexes can all go together. Otherwise it prints
  `unsafe`, the name of one that has to stay, and the reason. That is `pinned`, or `path` if nothing
  left would serve it, or `unique` if nothing left would enforce it.
- `drop NAME...` removes the named indexes from the catalog if that's safe, and prints how many
  went. Otherwise it removes none, and answers as `check` does.
- `merge A B` gives A the included columns of B that it lacks, removes B, and prints how many
  columns A gained. In the example, `orders.history` gains `due`. Apart from those columns, A has to
  serve B already. A merge never removes a pinned B, or a unique B that nothing else enforces, but
  it may widen a pinned A. A plan never proposes a merge.
- `covers A B` says whether A serves and enforces B, and if it doesn't, why not.
- `list` prints the names in the catalog, in the order in which they were added.

A line that fails changes nothing. The driver prints `error` and a code, gives the line's number on
standard error, and goes on. It exits with 1 if any line failed, and with 0 if all went well. An
`unsafe` answer isn't a failure.

## Cautions
The program knows only what you tell it. In each of these cases a plan can cost you an index that
you need, and the proofs don't prevent that.

- **Numbers are taken to be integers.** Here `price > 0` implies `price >= 1`. So if a column has
  fractions, a plan can remove the only index that has a row whose price is 0.50.
- **Texts are equal only byte for byte.** Collations are ignored, so here `status = 'Void'` implies
  `status <> 'void'`, which is false in a database that ignores case. The same goes for trailing
  spaces, and for dates: `'2027-01-06'` and `'2027-1-6'` count as different. Spell each value one
  way in every index.
- **An index's name is unique across all tables, and answers name no table.** A second index named
  `idx` gets `error duplicate`, even on another table, and later answers about `idx` mean the first.
  Where your database reuses names, write them as `orders.idx` and `users.idx`.
- **A plan knows only the indexes that were accepted, as they were read.** So check that the exit
  code is 0 before you act on it. Also check that the input wasn't cut short, which may give no
  error. If `index c t x,y unique` is cut after `x,y`, it adds an index that isn't unique.

## How long it takes
A plan compares each pair of indexes on a table. A full table of 1,000 small ones takes 0.02 to
0.2 s. With 32 keys and 32 conditions each it can take 2 s, or 5 s if every name is also as long as
it may be. Lists cost more if the indexes differ only in their last values. With 32 lists of 32
each, a plan takes about 25 s for integers, and 90 s for texts of 128 bytes. With 64 included
columns of the longest names, those take up to 5 s more. Merging a unique index searches its table
for an enforcer, which takes up to 0.1 s on the worst of those tables.

## Using the library
src/catalog.stet has `add`, `covers`, `plan`, `check`, `drop`, `merge` and `list`, and
src/predicates.stet has `implies`. They are pure, and return their errors as values. A file in src/
can call them like this:

```stet
import ./catalog { Catalog, add, drop, list, plan }
import ./indexes { Index, Key }

test "an index on (x) is redundant beside one on (x, y)" {
  (x, y) = (Key { column: "x" }, Key { column: "y" })
  (one, _) = add(Catalog(), Index { name: "narrow", table: "t", keys: [x] })
  (two, problem) = add(one, Index { name: "wide", table: "t", keys: [x, y] })
  expect problem is none

  (tidy, outcome) = drop(two, plan(two).names())
  expect outcome == :dropped(1) and list(tidy) == ["wide"]
}
```

## What's proved
`stet prove --thorough` checks the proofs, and `stet prove --list-claims` lists what they claim.
They assume the claims of Stet's own library, and that memory doesn't run out. They hold the code to
`spec` functions that restate SPEC.md, so whether those say what it means is for a reader to judge.
They are about rows as SPEC.md defines them, so the cautions above apply to all of them.

These are proved of the library, for every input:
- **`implies` (P1)** is true exactly when every row that satisfies the first predicate satisfies the
  second, for any mix of conditions, with nulls, booleans, and integers and texts of any size.
- **`add`** puts the index at the end exactly when it's well formed, is within the limits, has room
  on its table, has a new name and can be satisfied by some row. Otherwise it changes nothing, and
  gives the first error that applies. No catalog ever holds a malformed, oversized or contradictory
  index, two indexes of one name, or over 1,000 on a table.
- **`covers`** says yes exactly when one index serves or enforces the other, and otherwise names the
  first test of R3 or R4 that fails. It answers about uniqueness just for a unique index.
- **`check` (P2)** answers safe exactly when every named index is known, isn't pinned, is served by
  one that would stay and, if unique, is enforced by one. An unsafe answer names the first of them in
  catalog order that can't go, and its first reason (R6).
- **`plan` (P3)** gives a set that's safe, and becomes unsafe if any one kept index joins it. It's
  the set that R7 chooses, in catalog order, with the right count of kept indexes. For each
  removal it names the first kept index that serves it and, if it's unique, the first that enforces
  it (R8). Dropping a whole plan succeeds, and a second plan then removes nothing.
- **`drop` (P4)** removes exactly the named indexes, keeps the order of the rest and counts them
  rightly, if all are known and the set is safe. Otherwise the catalog is unchanged, and the answer
  is the one that `check` gives. No drop loses a path, a constraint or a pinned index.
- **`merge` (P7)** succeeds exactly when the names are different and known, the two fit, A would have
  at most 64 included columns, and B is neither pinned nor unique with no other enforcer. Then A
  holds every column that either held and no other, the count of gained columns is right, and B is
  gone. Nothing else changes, in A, in the other indexes or in their order. Otherwise the catalog is
  unchanged, and the answer is the first error or reason that applies (R11). No merge loses a path,
  a constraint or a pinned index.
- **`list`** gives the names in catalog order.
- Two catalogs are equal (`==`) exactly when they hold equal indexes in the same order.
- `covers`, `check` and `drop` fail exactly when a name isn't in the catalog, with the first of
  `malformed`, `limit` and `unknown` that applies.
- An index that serves another holds all of its key and included columns. So whatever is said here
  to be served, as after a drop or a merge, has lost no column.
- If A serves B and B serves C, then A serves C, and likewise for enforcing. An index that enforces
  another forbids every pair of rows that the other forbids.
- Each of the eight functions comes to an end. That building a `Predicate` to pass them does too is
  only tested. How long anything takes isn't proved.

These are proved of the driver, for every session:
- **P5.** After each line, every index that `add` has accepted is served by one in the catalog and,
  if unique, enforced by one. No line loses a pinned index, and only a merge changes one, in its
  included columns alone and without losing any. A line that fails leaves the catalog as it was.
- If it exits with 0 or 1, everything that it printed was written to standard output.
- Neither the driver nor the library panics: no index or sum goes out of range, and none of the four
  `panic` calls can be reached.

The compiler also holds the driver to its arguments and standard streams, and the library to no
outside access at all.

## What's only tested
`stet test --thorough --scripts` runs all the tests. The proofs are about values, and stop short of
the text on either side. So P5 is proved of the indexes as the driver read them, and these are only
tested:
- A line is read as it was written, and a badly written one gets the right error.
- The driver's reader refuses no index that `add` would accept.
- The driver makes the call that the line asks for, prints that call's answer and keeps the catalog
  that it returns.
- Line numbers, exit codes and the usage error are right.
- The driver agrees with a plain model of the spec (**P6**). The two are compared on random
  sessions, on damaged ones, and on sample lines with each word replaced in turn. P5 is tested from
  the driver's text too (src/against_model.tests).
- The built driver handles the largest inputs (test/largest.py). It also handles input that's
  unreadable or split between reads, and reports lost output (test/streams.py).
