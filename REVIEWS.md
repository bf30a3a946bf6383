# Reviews

## 2027-01-07, at 598c5d4

No bug was found.

### What was tried
- Some 40,000 random firmwares with starting values, marks, calls and runs of skips, on chips with
  and without shared bytes. Each was held to an interpreter and a path follower written for this
  review: output and faults, the bank at each access, needless switches, the startup code and its
  `load 0`, the warning's lines, and whether a refusal for lack of room is true. A quarter were also
  built at the edge of `--words`, and another quarter with values of zero and with none. All agreed.
- About 80 odd texts: quoted spaces and semicolons, huge numbers, `shared` as a name, stray line
  breaks and byte-order marks. Each was read rightly or refused at its line.
- An image that's the firmware by a link or another path, a folder, a pipe, a full disk, an image
  cut short, and each kind of file given as the other. Nothing was lost.
- 19 shapes of very large firmware, on the largest chip, four at a time. The slowest took 7 s.
- Some 4,000 firmwares with a known good placement, and 1,500 sets of arrays that are known to fit.
  The misses are below. No refusal said that there's no fit when there was one.

### Known gaps that could hurt, for the owner to decide
NOTES.md allows all of these, and the owner has accepted the first three before.

1. **X past an array's end changes another variable, with no warning.** This prints 7, not 200:
   `var log[2]`, `var limit = 200`, `index 2`, `load 7`, `store log[x]`, `load limit`, `out`,
   `halt`.
2. **Arrays that fit can be refused.** With `--banks 8 --bank-size 128`, `build` gives up on arrays
   of these sizes, declared largest first, though each group fits a bank and 19 bytes are spare:
   47 29 28 24, 37 33 30 26, 37 31 29 28, 37 32 30 28, 35 30 29 27, 38 32 31 24, 37 34 28 27,
   37 31 31 28. It gave up on 75 of the 1,500 sets, which were made to be hard, after up to 10 s.
   Declaring them a group at a time would fit, but the message doesn't suggest that.
3. **Code that fits can be refused.** Two tasks that each fill a bank of 256 bytes, with three
   64-byte arrays apiece, got 20 switches where 1 would do. With `--words 128`, which is enough,
   that's "the code needs 147 words". Of 1,100 firmwares in that batch, only 4 did worse than a bank
   for each task.
4. **Variables that are worth sharing can be missed.** Eight tasks that call a routine with 12
   variables, on a chip with 12 shared bytes, took 935 words, and 917 with those 12 marked. That
   happened in 4 of 160 firmwares. In 2 of the 160, more shared bytes cost words, at most 3.

### Small things
- `var a=3`, `var a[2]=3` and `var a = 3 shared` are likely slips, but don't get the message that
  shows a `var` line's form. They get "`a=3` can't be a name", "expected ] at the end of `a[2]=3`"
  and "`shared` isn't declared".
- "The image would replace the firmware" exits with 1, and the tests expect that. README.md gives 2
  for a bad option or file.
