# Notes

## Open questions about the spec
- Does the 128-character limit apply to a name that's only looked up? We take it that it does, so
  `covers`, `check` and `drop` answer `limit` for such a name, and not `unknown`.
- Is a duplicate name on a full table `limit` or `duplicate`? We answer `limit`, the earlier code.
- Who calls the library? Today only Stet code in this project can, since `stet add` finds no package
  here. It could be made a package, or be exported to other languages.
- Should a byte-order mark at the start, or lines that end in a lone CR, be accepted? We take it
  that they shouldn't. So the mark makes line 1 malformed, and a CR-only file is one line, which is
  skipped with no error if it starts with `#`.

## Rules that must always hold
1. A drop never costs me an access path: every index that I ever added is served by one that's left.
2. A drop never costs me a uniqueness constraint: every unique index that I ever added is enforced
   by one that's left.
3. An index that I pinned is never proposed for removal, and never dropped.
4. One predicate is said to imply another exactly when that's so for every row, nulls included.
5. I can drop a whole plan at once, and then there's nothing more that could go.
6. A drop removes just the indexes that I named and keeps the order of the rest. An operation that
   fails or is unsafe changes nothing.
7. No input crashes the driver, and a bad line doesn't stop the lines after it.

## Other rules
- Only a CR that's directly before an LF is part of a line's end. Any other CR, like a form feed or
  a byte-order mark, is part of a word, and so makes it malformed.
- A comment may hold any bytes, even ones that aren't UTF-8.
- In the library, `==` on indexes compares conditions as they were written, so `n > 5` differs from
  `n >= 6`. To compare their meanings, call `implies` both ways.
- If standard input can't be read, the driver says so on standard error and exits with 1.
- If standard output can't be written, as on a full disk, it says so when the input ends, and exits
  with 101 whatever else failed. A closed pipe ends it at once, quietly, with 141.
