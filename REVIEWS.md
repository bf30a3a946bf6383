# Reviews

## 2027-01-07, at 598c5d4

No bug was found.

### What was tried
- Some 40,000 random firmwares with starting values, marks, calls and runs of skips, on chips with
  and without shared bytes. Each was held to an interpreter and a path follower written for this
  review: output and faults, the bank at each access, needless switches, the startup code and its
  `load 0`, the warning's lines, and whether a refusal for lack of room is true. A quarter were also
  built at the edge of `--words`, and another quarter with values of zero and with none. All agreed.
- About 80 odd texts: quoted spaces and semicolons, huge numbers, `shared` as a name, stray line
  breaks and byte-order marks. Each was read rightly or refused at its line.
- An image that's the firmware by a link or another path, a folder, a pipe, a full disk, an image
  cut short, and each kind of file given as the other. Nothing was lost.
- 19 shapes of very large firmware, on the largest chip, four at a time. The slowest took 7 s.
- Some 4,000 firmwares with a known good placement, and 1,500 sets of arrays that are known to fit.
  The misses are below. No refusal said that there's no fit when there was one.

### Known gaps that could hurt, for the owner to decide
NOTES.md allows all of these, and the owner has accepted the first three before.

1. **X past an array's end changes another variable, with no warning.** This prints 7, not 200:
   `var log[2]`, `var limit = 200`, `index 2`, `load 7`, `store log[x]`, `load limit`, `out`,
   `halt`.
2. **Arrays that fit can be refused.** With `--banks 8 --bank-size 128`, `build` gives up on arrays
   of these sizes, declared largest first, though each group fits a bank and 19 bytes are spare:
   47 29 28 24, 37 33 30 26, 37 31 29 28, 37 32 30 28, 35 30 29 27, 38 32 31 24, 37 34 28 27,
   37 31 31 28. It gave up on 75 of the 1,500 sets, which were made to be hard, after up to 10 s.
   Declaring them a group at a time would fit, but the message doesn't suggest that.
3. **Code that fits can be refused.** Two tasks that each fill a bank of 256 bytes, with three
   64-byte arrays apiece, got 20 switches where 1 would do. With `--words 128`, which is enough,
   that's "the code needs 147 words". Of 1,100 firmwares in that batch, only 4 did worse than a bank
   for each task.
4. **Variables that are worth sharing can be missed.** Eight tasks that call a routine with 12
   variables, on a chip with 12 shared bytes, took 935 words, and 917 with those 12 marked. That
   happened in 4 of 160 firmwares. In 2 of the 160, more shared bytes cost words, at most 3.

### Small things
- `var a=3`, `var a[2]=3` and `var a = 3 shared` are likely slips, but don't get the message that
  shows a `var` line's form. They get "`a=3` can't be a name", "expected ] at the end of `a[2]=3`"
  and "`shared` isn't declared".
- "The image would replace the firmware" exits with 1, and the tests expect that. README.md gives 2
  for a bad option or file.

## 2027-01-07, at 4ccbf23

One bug was found. No image was wrong, and no data was lost.

### The bug: arrays that fit easily are refused
The input is 24 arrays, which take 1,713 of the chip's 2,048 bytes:

    i=0
    for size in 96 96 74 74 73 73 72 72 71 71 70 70 69 69 68 68 67 67 66 66 66 65 65 65; do
      echo "var v$((i += 1))[$size]"
    done > tmp/arrays.mite
    echo halt >> tmp/arrays.mite
    tmp/main build tmp/arrays.mite -o tmp/arrays.bin --banks 8 --bank-size 256

**The right answer** is an image. Any three arrays to a bank will do, so long as the two of 96 bytes
are apart, and that leaves at least 12 bytes spare in every bank. NOTES.md lets the search give up
"if large arrays fill nearly every byte", and that's the case that the owner accepted. Here a sixth
of the chip is free. README.md does warn that firmware which would fit can be refused, but it gives
no hint that such an easy fit can be.

**What it did:** after about 4 s it exited with 1, and said "gave up on fitting the arrays in 8
banks of 256 bytes, though there may be a way". With the second line moved below the fourth, it
builds at once.

That input was made for the purpose, but random ones do it too. Of some 10,400 sets of arrays that
were known to fit with room to spare, it gave up on 157, all on chips of 6 or 8 banks. One, for the
same chip, has 188 bytes spare: 216 208 72 72 69 68 66 65 64 63 62 62 60 59 58 58 57 57 55 55 54 53
52 52 52 51. Dealing the last 24 into six banks at random fits more than half the time.

### A gap that's wider than NOTES.md says, for the owner to decide
**A chip that's mostly empty can get over twice the switches that it needs.** NOTES.md allows a
miss, but only speaks of "many more switches" where arrays fill nearly every byte. This uses 46 of
the default chip's 128 bytes:

    printf 'var %s\n' 'a[8]' 'b[2]' 'c[6]' 'd[4]' 'e[8]' 'f[2]' 'g[6]' 'h[10]' > tmp/copies.mite
    printf '%s %s %s\n' d e 4 g e 6 a c 6 d a 4 d c 4 e g 6 d h 4 c g 6 | awk '
      { for (i = 0; i < $3; i++) print "load " $1 "[" i "]\nstore " $2 "[" i "]" }
      END { print "halt" }' >> tmp/copies.mite
    tmp/main build tmp/copies.mite -o tmp/copies.bin

It gets 21 switches and 102 words, so `--words 96` refuses it. With `--banks 2` it gets 8 and 89,
which is the best. That case was searched for, and misses are rare:
- Of some 53,000 such firmwares with 5 to 10 arrays, on a chip at most three quarters full, 1% did
  worse than the best placement, by up to 20 words.
- Of 1,880 larger ones, 173 got longer on a chip with more banks or larger ones, and 27 by more than
  5 words. The worst had 50 switches on 4 banks of 160 bytes, and 121 on 8, which were 30% full.

### What else was tried, with nothing found
- Rules 9 and 12, against `banker` as it was built before each of the last three features. For 3,000
  random firmwares, the exit codes, images, listings and reports were the same, byte for byte.
- The report for 2,867 firmwares, against a count written for this review: all three rows, the words
  saved, the percentage, each bank's bytes, and the listing's words against the image.
- `run` on a terminal, a pipe and a file: a prompt before `in`, output before an endless loop,
  Ctrl-C, input that's partly read, closed or its own output, 5 MB of input, and `--max-steps`.
- Firmware and images on standard input or a pipe, closed outputs, and 14 builds to one image at
  once.
- 40,000 firmwares with stray bytes or characters, and 10,000 odd images. None hung or panicked.
- 19 more shapes of very large firmware, meant to slow the analysis. The slowest took 7 s.

### Small things
- The report writes its two counts differently, as in "saved 1200 of 2,401 words".
- `top: var b` is refused with "`b` isn't declared", though the label is the mistake.
