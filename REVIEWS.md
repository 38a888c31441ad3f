# Reviews

## 2027-01-06, at 78acf9a
Two small bugs, and some gaps for the owner to decide. The layout is examples/caribou.layout, with any
changes that are named.

### Bugs
1. **`--no-duplicates` keeps two rows at exactly the same time, if a time's step isn't a whole number of
   nanoseconds.**
   - Input: both `scale 60` changed to `scale 1/1024` (or `1/3`), `--no-duplicates`, and these lines:

         47010020099F0A031CA4E04AC5   # anchor 1, at step 1025
         8701040100A00A4555           # an offset from it, 1025 steps later
         47020040119F0B931CA54478F5   # anchor 2, at step 2050

   - Right answer: two rows, and `withheld step collar=7 anchor=1 index=0: same time as fix collar=7
     number=2`, as with `scale 1/1000`. Both are at step 2050, so rule 13 in NOTES.md applies. The open
     question there is about times that differ, and these don't.
   - What it did: `3 placed, 0 withheld` and exit code 0, with two rows that begin
     `7,2026-01-01T00:00:02.001Z,68.001,-148.999`.
2. **A deployments file is refused for a no-break space outside a cell's quotes.**
   - Input: `printf 'animal,collar,start,end\n"Ada"\302\240,7,2026-01-01T00:00:00Z,\n' > d.csv`, given to
     `--deployments` with examples/caribou.txt.
   - Right answer: Ada's two rows, as with a plain space. NOTES.md says that the ignored spaces "may be
     inside or outside its quotes, and include no-break spaces".
   - What it did: exit code 2, with `d.csv:2: there's text after a cell's closing quote`. With one before
     the opening quote too, it says `an unquoted cell contains a quote`.

### For the owner to decide
Each of these was seen. Most follow from a rule in README.md or NOTES.md, but could hurt a user.

1. **Should a tie between two rounds show reuse?** With no `window` line, a year of daily anchors from 12
   collars, with no damage, each message heard once and a tenth missed, gave 113 false rows in 9,138 and
   no warning. With three copies each it gave 74. The two rounds of an anchor tie, even though every copy
   passes the CRC. A season that only just wraps (260 days, 1% of bits flipped) gave 20, also unwarned.
2. **Should an offset take an anchor that was heard months before it?** With no `window` line, or with
   `window 300d`, this offset is placed on January 1, with no warning:

       2026-01-01T00:00:00Z 47010000019F0A031CA4E0A200
       2026-09-14T02:00:00Z 8701007800A00A7D51

3. **Should a wide tie be believed because one copy is near its answer?** These give a `broke tie` row at
   longitude -148.8115 under the 16-bit CRC. The collar sent -149.0036, which is 8 km away:

       47D90000019F0A031CA4E0EAF3
       87D933C0FAEF5D0C93   # 87D933C0FEEFDC0C93, with 3 bits flipped
       87D933C0FE80410033   # an offset of anchor 216, with 1 bit flipped

   With `--no-duplicates`, that row then displaces a whole copy of a true repeat (`87D943C0FEEFDC1115`),
   since it has two copies. In seasons with 0 to 5 copies of each message, this many rows were false:

   | Bits flipped | 16-bit CRC | 8-bit CRC | 8-bit sum | No checksum |
   |-|-|-|-|-|
   | 1% | 0 of 30,966 | 1 of 31,877 | 7 of 23,241 | 241 of 15,956 |
   | 3% | 5 of 10,929 | 89 of 11,575 | 77 of 7,043 | 720 of 3,895 |

4. **Should damage count as reuse under an 8-bit CRC?** With 15 to 24 copies of each message, 3% of bits
   flipped and no number reused, all four collars got the warning, and 986 of 6,000 positions were
   placed. `window none` gave 5,747. README.md only warns of this for weak checksums, and this is "strong".
5. **Are these false rows acceptable without a checksum?** None has a warning.
   - Two rounds of an anchor that are within 3 bits vote as one. With the anchor's time in hours
     (`scale 3600`), three of `47010000219F0A031CA4E0` absorb two of `47010020219F0A031CA4E0`, and the later
     round's offset (two of `8701007800A00A`) is dated six weeks early. README.md promised that both rounds
     are lost, while NOTES.md gives the limit of 3 bits.
   - One copy each of three rounds blends into a time and place that none of them has.
   - Two copies with the same bit of the collar flipped give a row for another animal, beside two true
     copies. So do three beside eleven.
   - One damaged copy confirms itself if it's passed twice with no time, or with the same time, once padded
     to a digit and once to a byte.
6. **Smaller things:**
   - A line of zeros passes a CRC with no `init`. If its kind has no `=` field, that places animal 0 at 0,0.
   - Two equal damaged copies outvote a whole one that passes a 16-bit CRC, and the message is lost.
   - An anchor whose only copy was taken for a stray is said to have "never arrived".
   - With `scale 0.0001` seconds, `--no-duplicates` prints two rows with one time (NOTES.md's open question).
   - If `--deployments` is given twice, the first file is silently ignored.
   - `Zoë` spelled with and without a combining mark is two animals, and no overlap is seen between them.
   - A name such as `=1+1` goes into the CSV as it is, where a spreadsheet may run it.

### Also tried, with no bug found
- 1,500 drawn inputs against a separate model of `--no-duplicates`, with and without deployments and a
  window, and with repeated, untimed and shuffled lines. The rows, duplicates' entries and counts agreed.
- About 39,000 pairs of rounds of a moving animal's anchor, each recoverable alone. All were lost, as promised.
- Deployments with stray quotes, cells of several lines, touching ends, zones and the years 0 and 9999.
- Lines cut short, links, pipes, a full disk, a byte-order mark, and the program's output as its input.
- A million lines that end with CR, 200,000 noisy copies of one message, 300,000 lines of noise and a line
  of 20 MB each took under 2 s. With no window, time grows as the square of the recovered anchors that
  share a number, but 20,000 on 16 numbers, with 100,000 offsets, took only 4 s.
