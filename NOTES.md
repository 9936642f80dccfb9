# Notes

## Rules that must always hold
1. A drop or a merge never costs me an access path, a covering index or a uniqueness constraint.
   Every index that I ever added is served by one that's left and holds all of its key and included
   columns. If it was unique, it's also enforced by one that's left.
2. An index that I pinned is never proposed for removal, and never dropped or merged away, though a
   merge may widen it.
3. One predicate is said to imply another exactly when that's so for every row, nulls included,
   whatever conditions they mix.
4. I can drop a whole plan at once, and then there's nothing more that could go.
5. A drop removes just the indexes that I named, and keeps the order of the rest.
6. Once B is merged into A, A holds every column that either index held, and no other.
7. An operation that fails or is unsafe changes nothing.
8. No input crashes the driver, and a bad line doesn't stop the lines after it.

## Other rules
- A comment may hold any bytes, even ones that aren't UTF-8. In any other line those are malformed.
- In the library, `==` on indexes compares conditions as they were written, so `n > 5` differs from
  `n >= 6`. To compare their meanings, call `implies` both ways. But `<>`, and `=` with a boolean or
  a text, are held as lists of one value, and included columns are a set.
- `implies` also answers for lists that `add` refuses as malformed. `in` then holds if `=` holds for
  any of the values, and `not in` if the column isn't null and `<>` holds for them all.
- If standard input can't be read, the driver says so on standard error and exits with 1.
- If standard output can't be written, as on a full disk, it says so when the input ends, and exits
  with 101 whatever else failed. A closed pipe ends it at once, quietly, with 141.
