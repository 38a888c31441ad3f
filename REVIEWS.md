# Reviews
Each review describes the commit that it names. The four bugs in the first two have since been fixed, and
a window that's too long now gets a warning. README.md and NOTES.md say what holds today.

## 2027-01-06, at 78acf9a
Two small bugs, and some gaps for the owner to decide. The layout is examples/caribou.layout, with any
changes that are named.

### Bugs
1. **`--no-duplicates` keeps two rows at exactly the same time, if a time's step isn't a whole number of
   nanoseconds.**
   - Input: both `scale 60` changed to `scale 1/1024` (or `1/3`), `--no-duplicates`, and these lines:

         47010020099F0A031CA4E04AC5   # anchor 1, at step 1025
         8701040100A00A4555           # an offset from it, 1025 steps later
         47020040119F0B931CA54478F5   # anchor 2, at step 2050

   - Right answer: two rows, and `withheld step collar=7 anchor=1 index=0: same time as fix collar=7
     number=2`, as with `scale 1/1000`. Both are at step 2050, so rule 13 in NOTES.md applies. The open
     question there is about times that differ, and these don't.
   - What it did: `3 placed, 0 withheld` and exit code 0, with two rows that begin
     `7,2026-01-01T00:00:02.001Z,68.001,-148.999`.
2. **A deployments file is refused for a no-break space outside a cell's quotes.**
   - Input: `printf 'animal,collar,start,end\n"Ada"\302\240,7,2026-01-01T00:00:00Z,\n' > d.csv`, given to
     `--deployments` with examples/caribou.txt.
   - Right answer: Ada's two rows, as with a plain space. NOTES.md says that the ignored spaces "may be
     inside or outside its quotes, and include no-break spaces".
   - What it did: exit code 2, with `d.csv:2: there's text after a cell's closing quote`. With one before
     the opening quote too, it says `an unquoted cell contains a quote`.

### For the owner to decide
Each of these was seen. Most follow from a rule in README.md or NOTES.md, but could hurt a user.

1. **Should a tie between two rounds show reuse?** With no `window` line, a year of daily anchors from 12
   collars, with no damage, each message heard once and a tenth missed, gave 113 false rows in 9,138 and
   no warning. With three copies each it gave 74. The two rounds of an anchor tie, even though every copy
   passes the CRC. A season that only just wraps (260 days, 1% of bits flipped) gave 20, also unwarned.
2. **Should an offset take an anchor that was heard months before it?** With no `window` line, or with
   `window 300d`, this offset is placed on January 1, with no warning:

       2026-01-01T00:00:00Z 47010000019F0A031CA4E0A200
       2026-09-14T02:00:00Z 8701007800A00A7D51

3. **Should a wide tie be believed because one copy is near its answer?** These give a `broke tie` row at
   longitude -148.8115 under the 16-bit CRC. The collar sent -149.0036, which is 8 km away:

       47D90000019F0A031CA4E0EAF3
       87D933C0FAEF5D0C93   # 87D933C0FEEFDC0C93, with 3 bits flipped
       87D933C0FE80410033   # an offset of anchor 216, with 1 bit flipped

   With `--no-duplicates`, that row then displaces a whole copy of a true repeat (`87D943C0FEEFDC1115`),
   since it has two copies. In seasons with 0 to 5 copies of each message, this many rows were false:

   | Bits flipped | 16-bit CRC | 8-bit CRC | 8-bit sum | No checksum |
   |-|-|-|-|-|
   | 1% | 0 of 30,966 | 1 of 31,877 | 7 of 23,241 | 241 of 15,956 |
   | 3% | 5 of 10,929 | 89 of 11,575 | 77 of 7,043 | 720 of 3,895 |

4. **Should damage count as reuse under an 8-bit CRC?** With 15 to 24 copies of each message, 3% of bits
   flipped and no number reused, all four collars got the warning, and 986 of 6,000 positions were
   placed. `window none` gave 5,747. README.md only warns of this for weak checksums, and this is "strong".
5. **Are these false rows acceptable without a checksum?** None has a warning.
   - Two rounds of an anchor that are within 3 bits vote as one. With the anchor's time in hours
     (`scale 3600`), three of `47010000219F0A031CA4E0` absorb two of `47010020219F0A031CA4E0`, and the later
     round's offset (two of `8701007800A00A`) is dated six weeks early. README.md promised that both rounds
     are lost, while NOTES.md gives the limit of 3 bits.
   - One copy each of three rounds blends into a time and place that none of them has.
   - Two copies with the same bit of the collar flipped give a row for another animal, beside two true
     copies. So do three beside eleven.
   - One damaged copy confirms itself if it's passed twice with no time, or with the same time, once padded
     to a digit and once to a byte.
6. **Smaller things:**
   - A line of zeros passes a CRC with no `init`. If its kind has no `=` field, that places animal 0 at 0,0.
   - Two equal damaged copies outvote a whole one that passes a 16-bit CRC, and the message is lost.
   - An anchor whose only copy was taken for a stray is said to have "never arrived".
   - With `scale 0.0001` seconds, `--no-duplicates` prints two rows with one time (NOTES.md's open question).
   - If `--deployments` is given twice, the first file is silently ignored.
   - `Zoë` spelled with and without a combining mark is two animals, and no overlap is seen between them.
   - A name such as `=1+1` goes into the CSV as it is, where a spreadsheet may run it.

### Also tried, with no bug found
- 1,500 drawn inputs against a separate model of `--no-duplicates`, with and without deployments and a
  window, and with repeated, untimed and shuffled lines. The rows, duplicates' entries and counts agreed.
- About 39,000 pairs of rounds of a moving animal's anchor, each recoverable alone. All were lost, as promised.
- Deployments with stray quotes, cells of several lines, touching ends, zones and the years 0 and 9999.
- Lines cut short, links, pipes, a full disk, a byte-order mark, and the program's output as its input.
- A million lines that end with CR, 200,000 noisy copies of one message, 300,000 lines of noise and a line
  of 20 MB each took under 2 s. With no window, time grows as the square of the recovered anchors that
  share a number, but 20,000 on 16 numbers, with 100,000 offsets, took only 4 s.

## 2027-01-07, at 2e1be4f
Two more bugs, and more gaps for the owner to decide. The code hasn't changed since the review above, so
its findings still stand. This one looked at layouts, `min-copies`, windows, resting animals and long
messages. The layout is examples/caribou.layout, with any changes that are named.

### Bugs
1. **One round of an anchor can outvote another, and take its offsets without warning.**
   - Input: `min-copies 1` at the top, `over number..lon` added to the anchor's checksum, and these
     undamaged lines:

         47010000019F0A031CA4E0FA5E   # anchor 1 on January 1, at 68, -149
         47010000019F0A031CA4E0FA5E
         47012D0001A831C325CCA0269A   # anchor 1 on September 14, at 69.5, -143
         8701007800A00A7D51           # an offset from the September one

   - Right answer: the anchor is lost and the offset withheld. The last two lines alone give two rows on
     September 14, and README.md says that "two rounds of one anchor are both lost if they differ in over
     3 bits, and each was heard well enough to be recovered alone". NOTES.md's limits for an outvoted
     version allow what happens, so the two files disagree, but rule 4 is on README.md's side.
   - What it did: it placed the offset at `2026-01-01T02:00:00Z,68.001,-148.999`, eight months and about
     300 km out. The anchor's row says `3,passed`, and the account has `0 lost` and `0 withheld`.
   - With `min-copies 1`, it also happens with parity or no checksum. With none, one round survived in
     1,011 of 8,351 drawn pairs of a moving animal's rounds, each recoverable alone.
   - It happens without `min-copies 1` too, if the animal is at rest (417 of 7,169 pairs with no checksum,
     and 101 of 8,250 with parity). With both `checksum` lines removed, these lines give the offset
     January 1. Without the first, they give it September 14. The rounds differ in 4 bits:

         47010000019F0A031CA4E0   # January 1: give this line four times
         47012D00019F0A031CA4E0   # September 14
         47010D00019F0A031CA4E0   # the same, with 1 bit flipped
         47012500019F0A031CA4E0   # and with another flipped
         8701007800A00A           # an offset from the September one: give this line twice

2. **Tied votes on long messages take minutes.**
   - Input: 41 lines from `field more0 64` to `field more40 64` after the offset's `east`, which makes it
     337 bytes (an Iridium message can have 340), and the 20,480 lines that this prints. They are 40
     collars whose numbers came round twice, with each message heard once:

         import binascii, random
         for collar in range(40):
             for number in list(range(256)) * 2:
                 m = bytes([0x80 + collar, number, 0]) + random.randbytes(332)
                 print((m + binascii.crc_hqx(m, 0xffff).to_bytes(2, "big")).hex())

   - Right answer: 10,240 lost messages, in a second or so. With `* 3` there are more lines and no ties,
     and that takes 1 s.
   - What it did: it gave that answer after 186 s. No reuse is needed: 1,000 messages of that size, each
     with one whole copy and one that had dropped a bit, took 9 s, against 0.1 s with two whole copies.
     Messages of 32 bytes are fine (under 2 s for 10,240 ties).

### For the owner to decide
Each of these was seen, and follows from README.md or NOTES.md.

1. **Should a window that's plainly too long give a warning?** Any `window` line turns off the check for
   reuse. With hourly anchors from 12 collars for 29 days, no damage and `window 30d`, 448 of 1,468 rows
   were false. 1,189 anchors were lost as "two different messages", but there was no warning. With no
   `window` line, the same input gave 12 warnings and no false row. `window 5d` gave 29,646 true rows.
2. **Should a lone copy that fails its CRC block a sound anchor's offsets?** It does if the `from` field
   isn't among the anchor's identifying ones, and then more copies give fewer rows. With `identify minutes`
   on the anchor and 1% of bits flipped, 5 copies of each message placed 12,603 of 14,400 positions, and
   20 copies placed 8,636. With `identify number`, they placed 14,242 and 14,400. Here the offset "could be
   any of several messages":

       4701002D019F0A031CA4E08F0C   # give this line five times
       4701082F019F0A031CA4E08F0C   # the same, with 2 bits of its time flipped
       8701007800A00A7D51

3. **Should an anchor be believed if its time is years from when it was heard?** The example's `minutes`
   runs out in December 2029, and README.md only warns that numbers wrap. Even with `window 5d`,
   `2030-03-01T00:10:00Z 47010B30019F0A031CA4E0E067` is placed on 2026-03-05, with no warning.
4. **Should resting animals lose undamaged messages as strays?** With no checksum, if collar 6's offset
   `86010078000000` is heard three times and collar 7's `87010078000000` twice, collar 7's is called a
   stray. Twelve collars that never moved, with 2 or 3 whole copies of each message, kept 8,490 of 14,400
   positions. An 8-bit sum kept them all.
5. **Smaller things:**
   - With a window, a stray's entry can name a message, with its `heard` time, that's nowhere else in the
     output. That was so for 73 of 13,195 strays, in a season whose window was as long as is allowed.
   - `plus 11644473600` is refused as not "a number of up to 9 places", when it's really too large.
   - A layout is refused if even a comment isn't UTF-8, as with a Windows `°`, and no line is named.

### Also tried, with no bug found
- 3,000 drawn layouts against a separate model, which agreed on all 69,972 positions. They had fields of up
  to 64 bits with every sign, negative scales, `plus`, `missing` and flags, two kinds of anchor, offsets
  with several positions, and random padding. Their checksums had every method and option, widths of 1 to
  64 and any place in the message, and ties were checked by trying every answer.
- 40,000 layouts with words changed or lines dropped or repeated. Each was refused or ran, with no panic.
- Odd spellings of scales, epochs, windows and times, such as leap seconds and the years 0 and 9999.
- Seasons of 86,400 positions whose numbers came round just after twice the window. None had a false row
  without damage, nor under the 16-bit CRC with up to 1% of bits flipped.
- The pairs of rounds in bug 1, under an 8-bit sum and CRCs of 8 and 16 bits that cover every field, at
  rest or moving, with or without `min-copies 1`. Both rounds were always lost.
