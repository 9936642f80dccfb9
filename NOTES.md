# Notes

## Open questions about the spec
- Should `merge A B` ever remove a B that's pinned, or that's unique with no other index to enforce
  it? The ticket merges any two that fit, but that would break rules 2 and 3 below, and P5, which it
  doesn't mention. So for now those merges answer `unsafe B pinned` or `unsafe B unique`, as `drop`
  would, and change nothing. The ticket's own refusals come first (R11). A pinned A may be widened.

## Rules that must always hold
1. A drop or a merge never costs me an access path or a covering index: every index that I ever
   added is served by one that's left and holds all of its key and included columns.
2. A drop or a merge never costs me a uniqueness constraint: every unique index that I ever added is
   enforced by one that's left.
3. An index that I pinned is never proposed for removal, and never dropped or merged away.
4. One predicate is said to imply another exactly when that's so for every row, nulls included,
   whatever conditions they mix.
5. I can drop a whole plan at once, and then there's nothing more that could go.
6. A drop removes just the indexes that I named and keeps the order of the rest. An operation that
   fails or is unsafe changes nothing.
7. No input crashes the driver, and a bad line doesn't stop the lines after it.
8. Input that gave no error before there were lists, booleans, texts and included columns gives the
   same answers.
9. After `merge A B`, A holds every column that either index held, and no other.
10. A merge that doesn't print `merged` changes nothing.

## Other rules
- Only a CR that's directly before an LF is part of a line's end. Any other CR, like a form feed, is
  part of a word, and so makes it malformed. So does a byte-order mark, except inside a text.
- A comment may hold any bytes, even ones that aren't UTF-8. In any other line those are malformed.
- The control characters that a text can't hold are U+0000 to U+001F and U+007F. A backslash in a
  text is an ordinary character.
- In the library, `==` on indexes compares conditions as they were written, so `n > 5` differs from
  `n >= 6`. To compare their meanings, call `implies` both ways. But `<>`, and `=` with a boolean or
  a text, are held as lists of one value, and included columns are a set.
- `implies` also answers for lists that `add` refuses as malformed. `in` then holds if `=` holds for
  any of the values, and `not in` if the column isn't null and `<>` holds for them all.
- If standard input can't be read, the driver says so on standard error and exits with 1.
- If standard output can't be written, as on a full disk, it says so when the input ends, and exits
  with 101 whatever else failed. A closed pipe ends it at once, quietly, with 141.
