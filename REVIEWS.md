# Reviews

## 2027-01-06, after `merge` was added
**No bug found.**

### What I tried
- 10,000 random sessions of 120 lines, against a model that I wrote from SPEC.md. They had damaged
  lines, keywords as names, odd texts, bytes that aren't UTF-8, CRs, byte-order marks, values at
  their limits, and 10,000 merges that succeeded. Output, errors and exit codes all agreed.
- Odd arguments, a caller that waits for each answer, slow and non-blocking pipes, closed and full
  streams, input cut short, the driver piped into itself, and a comment of 4.5 GB.
- 500 full tables, planned and then merged to one index each (6 s), and lines of 300,000 conditions
  or more.
- The library, from a test: README's example, a merged catalog against the same one typed out, the
  old catalog after a merge, empty sets and lists, an Int's largest value, and lists of 100,000.

### For the owner to decide
Each of these is what SPEC.md or README.md says, so none counts as a bug. Each could hurt a user.
1. **A column with fractions can cost a uniqueness constraint.** With
   `index a t x unique where price >= 1` and `index b t x unique where price > 0`, the plan is
   `remove b path=a unique=a`. R1 has only integers, but a real row with a price of 0.50 is in b
   alone. Nothing in those lines tells the program that the column isn't an integer.
2. **So can a collation.** With `index a t x unique where s <> 'void'` and
   `index b t x unique where s = 'Void'`, the plan is `remove b path=a unique=a`. In a database that
   ignores case, a has none of b's rows. README.md warns of this, but the output doesn't.
3. **Input that's cut short can pass for whole**, since the last line may lack an end. A last line
   `index c t x,y unique` that's cut after `x,y` answers `ok`, and adds an index that isn't unique.
4. **`merge` refuses more than its ticket does** (the question in NOTES.md). With
   `index a t x include p` and `index b t x include q unique`, `merge a b` answers `unsafe b unique`,
   where the ticket gives `merged 1`. A pinned B is refused too, but a pinned A is widened. I'd keep
   the refusals, since without them the merge would lose b's constraint or its pin.
5. **The worst table is slow**, as README.md says. With 999 unique indexes, each with 32 lists of 32
   texts of 128 bytes that differ only in the last, a plan took 67 s, and a merge 0.07 s. I don't
   think that a real user has such a table.

## 2027-01-06, a second look at the same code
**No bug found.**

### What I tried
- The earlier tickets against SPEC.md, and the 26 given cases through the built driver.
- Rule 8 of NOTES.md: 4,000 sessions, with the newer keywords as names, through this build and the
  ones from before lists and before `merge`. Output, errors and exit codes were the same.
- SQLite as the judge, on 1,500 random schemas with 533 merges and 1,658 planned removals. It refused
  the same inserts with the indexes that were left, and each stand-in had all the removed one's rows.
  Once the program refused a merge that those rows allowed, as R1 says it must: `f is not null`
  doesn't imply `f in (true, false)`.
- Every value or list of up to 5 to 7 pieces, from quotes, parentheses, commas, blanks, `1`, `-` and
  `true` (7 million lines), against SPEC.md's grammar. Every Unicode character, as a text.
- A terminal, both streams in one file, an empty environment, signals, and a stop in mid-line.
- A million adds and merges (2 s, and 13 MB, as for a tenth as many), 200,000 indexes on 1,024
  interleaved tables (0.8 s), and a plan of 100 full tables with an index for each tenant (10 s).
  README.md's times for a plan of small indexes, and of 32 long keys and conditions, held.
- The library, from a program: 50,000 adds and 45,000 single drops (under 0.1 s), an Int's smallest
  value, and texts and lists that the driver refuses. A caller can't edit a `Predicate`'s conditions.

### For the owner to decide
Both are what SPEC.md says, so neither counts as a bug. The five above still stand.
1. **Dates have the same risk as collations**, since they can only be given as texts. With
   `index a t x unique where d <> '2027-01-06'` and `index b t x unique where d = '2027-1-6'`, the
   plan is `remove b path=a unique=a`. In a column of dates, a has none of b's rows. README.md's
   advice to spell each value one way would prevent this, but it speaks only of collations.
2. **A name that's used on two tables can be misread.** Some databases allow that. After
   `index idx orders x` and `index w orders x,y`, the line `index idx users email unique` gets
   `error duplicate`. Then `check idx` is `safe` and the plan is `remove idx path=w`. Both mean the
   index on orders, but name no table, so someone who missed the error could drop the one on users.
