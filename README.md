# Collar message reassembler

`collar` is a command for wildlife biologists. It turns the bit-packed messages that tracking collars send
into a *track*, which lists each animal's positions in time order. It also writes an *account* of whatever
it couldn't recover, and why.

A collar sends each message several times, and many copies arrive with flipped bits. Each copy that was
received is a *reception*. The program groups the copies of a message by its *identifying* fields, such as
the collar's number and the message's number, and settles them by a vote on each bit. If an identifying
bit is flipped, the copy lands in the wrong group. Such a copy is a *stray*, and the program sets aside
those that it can recognize.

To save space, only some messages hold a full position with its time. These are *anchors*. The others are
*offsets*, which say how far the animal has moved since a particular anchor. If that anchor is missing,
the offset is *withheld*: it's left out of the track, and the account gives the reason. Anchors' numbers
start over when they run out, and each pass through them is a *round*.

## Try it
You need a *layout*, which is a file that you write to [describe your collars' messages](#the-layout), and
the [receptions](#receptions). There is one of each in examples/. From the top of this project, run:

    stet build -o tmp/collar
    tmp/collar examples/caribou.layout examples/caribou.txt

The track goes to standard output as CSV, by animal and then by time. Add `> track.csv` to save it.

    animal,time,latitude,longitude,message,anchor,copies,checksum
    7,2026-05-01T06:00:00Z,68.12345,-149.54321,fix collar=7 number=1,,3,passed
    7,2026-05-01T08:00:00Z,68.12695,-149.55441,step collar=7 anchor=1 index=0,fix collar=7 number=1,2,broke tie
    12,2026-05-01T06:30:00Z,67.9011,-150.20455,fix collar=12 number=40,,1,passed

This layout calls its anchors `fix` and its offsets `step`. Each row names the message that it came from,
that message's anchor if it's an offset, and how many copies voted. The `checksum` column is `passed`,
`broke tie` if the checksum settled a tied vote, or `none`.

The account goes to standard error. Add `2> account.txt` to save it.

    lost fix collar=7 number=2 (1 copy): it fails its checksum
    withheld step collar=7 anchor=2 index=0: its anchor (fix collar=7 number=2) couldn't be recovered
    withheld step collar=7 anchor=3 index=0: its anchor (fix collar=7 number=3) never arrived
    stray 43011523419FCAE71BD0AF6D46: probably a damaged copy of fix collar=7 number=1
    receptions: 9 voted, 1 stray, 0 unrecognized, 0 unreadable
    messages: 5 recovered, 1 lost
    positions: 3 placed, 2 withheld

You can name several files of receptions after the layout. If you name none, the program reads standard
input. Lost messages are routine, so the exit code is still 0. It's 1 if some lines weren't receptions at
all (the rest are decoded), 2 for a bad layout, command line or file, and 3 if the output couldn't be written.

An "animal" here is really a collar's number. To get tracks by the animals' names, and leave out the
times when a collar wasn't worn, add [deployments](#deployments). To get just one row for each animal
and time, add [`--no-duplicates`](#duplicates).

## Before you trust a track
A track can have false rows, which put an animal where it never was, and the account doesn't always warn
of them. These are the known limits.

### Damage can get past the vote
In simulated seasons with the example's fields and 0 to 5 copies of each message, this many rows were false:

| Bits flipped | 16-bit CRC | 8-bit CRC | 8-bit sum | No checksum |
|-|-|-|-|-|
| 1% | 0 of 30,966 | 1 of 31,877 | 7 of 23,241 | 241 of 15,956 |
| 3% | 5 of 10,929 | 89 of 11,575 | 77 of 7,043 | 720 of 3,895 |

A checksum is *strong* if it's a CRC of 8 bits or more that covers all the fields, and catches any two
flipped bits up to 64 apart, as nearly all standard ones do. A sum or an xor never is, since two flipped
bits often cancel in it.

- Without a strong checksum, a message needs two copies. The setting `min-copies 1` gives more positions,
  and more false ones.
- Without any checksum, nothing can show that most copies had the same bit flipped. `min-copies 1` then
  also lets a lone damaged copy pass for another animal's message or another anchor.
- Without a strong checksum, strays can pose as a message that never arrived. That can happen if they share
  their other damage, or if the message that they came from was lost or has too few copies.
- Receptions with no time each count, so don't pass those twice. One damaged copy could then confirm itself.

### Numbers and times can wrap
- **The example's anchor numbers run out after 256 anchors.** If your data may cover more than one round,
  give the layout a [`window`](#when-numbers-are-reused), which is a length of time that keeps rounds apart,
  and give each reception its time. Or else decode it in stretches that are shorter than a round.
- A collar whose numbers restart on refitting needs a window too. Deployments don't keep two rounds apart,
  so without one an offset could take an anchor from the collar's time on another animal.
- **Reuse of numbers that shows in fewer than three anchors goes unnoticed,** with or without a window. An
  offset whose own anchor was never heard, or was heard too badly, is then given another round's. Rounds
  that are lost for another reason, such as a tied vote, don't show reuse.
- A window that's too long only gets a warning, and the track may have false rows. No warning doesn't mean
  that it's short enough. Rounds that are heard more than a window apart show nothing, though an offset
  can take the wrong one if they are within two.
- One round of an anchor can outvote another, and take its offsets without a warning. That can happen under
  a checksum of fewer than 8 bits or none, or if the two differ mostly outside the checksum and its fields.
  It can also happen if they differ in 3 bits or fewer, or if the loser's copies are damaged or taken for strays.
- Without a checksum, one copy each of three rounds gives a blend of them, where the animal never was.
- **A time field that wraps goes unnoticed.** The example's runs out in December 2029.

### Good positions can be left out
- Heavy damage can mimic reuse, most of all under a checksum of 8 bits or fewer. With no `window` line, that
  withholds the collar's offsets, and with a window that's right it can still bring a warning. If you know
  that numbers are never reused, say `window none`.
- One badly damaged copy that happens to pass an 8-bit checksum can cost a message its vote, however many
  good copies there are.
- If a checksum leaves out the animal's field, a copy with a damaged collar number can cost another collar
  a message, and can mimic reuse. In one season with 1% of bits flipped, about 100 messages were lost as
  "two different messages", and one collar got the warning, though no number was reused.
- An offset finds its anchor by the field that the layout's `from` line names. If that field isn't among the
  anchor's identifying ones, damaged copies can block its offsets. More copies can then give fewer rows.
- A resting animal's messages are much alike, so without a checksum, some can be taken for strays of others.

## Receptions
Each line is one received copy in hex, with or without spaces, padded at its end to a whole digit or
byte. It may begin with the time it was heard, as in `2026-05-01T06:12:00Z 47 01 15 …`. In receptions
and layouts, `#` begins a comment, and a line ends with LF, CR LF or CR.

Downloads may overlap. Lines with the same time and the same hex digits are one reception, however the
time, case or spacing is written, in one file or several, and with or without a window. The extra lines
have no vote and no entry. If there are any, the first line of the totals ends with their count, as in
`0 unreadable, 2 repeated`. Lines with no time are never taken for repeats.

## The layout
This is examples/caribou.layout:

    epoch 2026-01-01T00:00:00Z   # an anchor's time counts from here

    anchor fix
      field type     2 = 1
      field collar   6
      field number   8
      field minutes 21 scale 60
      field lat     25 signed scale 0.00001
      field lon     26 signed scale 0.00001
      checksum crc  16 poly 0x1021 init 0xffff
      animal collar
      identify number
      position minutes lat lon

    offset step
      field type     2 = 2
      field collar   6
      field anchor   8
      field index    4
      field minutes 12 scale 60
      field north   12 signed scale 0.0001
      field east    12 signed scale 0.0001
      checksum crc  16 poly 0x1021 init 0xffff
      animal collar
      identify anchor index
      from fix number=anchor
      position minutes north east

Settings go at the top, and all are optional.

| Setting | Meaning |
|-|-|
| `epoch TIME` | Where anchors' times count from. The default is the start of 1970. |
| `window 5d` | Keeps the rounds of a number apart, as [described below](#when-numbers-are-reused). |
| `window none` | Declares that numbers are never reused. It needs no times. |
| `min-copies N` | How many copies a message needs. The default is 1 with a [strong checksum](#damage-can-get-past-the-vote), and otherwise 2. |

Each kind of message begins with `anchor NAME`, `offset NAME`, or `other NAME` if it has no position.
Its `field` and `checksum` lines lay out its bits in order, highest bit first.

| Line | Meaning |
|-|-|
| `field NAME WIDTH` | A number of 1 to 64 bits. Its value is the number × `scale` + `plus`. |
| `checksum METHOD WIDTH` | Optional. The method is `crc`, `sum` or `xor`. Even parity is `checksum xor 1`. |
| `animal FIELD` | The field that says whose track this is. It can't have a `scale` or a `plus`. |
| `identify FIELD...` | The fields that identify repeats. The animal and any `=` fields always do too. |
| `position TIME LAT LON` | Fields whose values are seconds, degrees north and degrees east. An offset's are added to its anchor's. An offset may have several of these lines, and each counts from the anchor. |
| `from ANCHOR ITS=OWN...` | For an offset: its anchor is the message of that kind, from the same animal, whose field `ITS` equals the offset's field `OWN`. The two need the same width, sign and scale. |

| Option | Meaning |
|-|-|
| `unsigned`, `signed`, `sign-magnitude` | A field's sign. `signed` is two's complement, and `unsigned` is the default. |
| `scale 0.00001`, `scale 180/8388608`, `plus -90` | Its scale and its bias. |
| `= 2` | It always holds this. Kinds are told apart by such fields, or by their lengths. |
| `missing 0x800` | These bits mean that the collar got no fix. On a field that's in no `position` line, such as a flag, that goes for the whole message. |
| `poly 0x1021`, `reflect` | A CRC's polynomial, as catalogs give it, and whether its input and output are reflected. |
| `word 8` | The size of the words that `sum` or `xor` combines. The default is the checksum's width. |
| `init 0xffff`, `xorout 0xffff` | What a checksum starts from, and what its result is XORed with. |
| `over FIRST..LAST` | The fields that a checksum covers. The default is all of them. |

## Deployments
`--deployments FILE` says which animal wore each collar, and when. This is examples/deployments.csv:

    animal,collar,start,end,notes
    Ada,12,2026-03-14T19:00:00Z,2026-05-01T07:00:00Z,
    Ada,7,2026-05-01T07:00:00Z,,"recaptured, and given a new collar"
    Bo,12,2026-05-20T18:30:00Z,,

With it, Ada's track follows her from one collar to the next:

    tmp/collar --deployments examples/deployments.csv examples/caribou.layout examples/caribou.txt

    animal,time,latitude,longitude,message,anchor,copies,checksum
    Ada,2026-05-01T06:30:00Z,67.9011,-150.20455,fix collar=12 number=40,,1,passed
    Ada,2026-05-01T08:00:00Z,68.12695,-149.55441,step collar=7 anchor=1 index=0,fix collar=7 number=1,2,broke tie

The account gains these lines. Each deployment has one, after the entries and before any warnings, with
the times of its first and last positions, so that a silent collar stands out.

    withheld fix collar=7 number=1: collar 7 wasn't on an animal at 2026-05-01T06:00:00Z
    deployment Ada (collar 12): 1 placed, 2026-05-01T06:30:00Z to 2026-05-01T06:30:00Z
    deployment Ada (collar 7): 1 placed, 2026-05-01T08:00:00Z to 2026-05-01T08:00:00Z
    deployment Bo (collar 12): 0 placed

The file is CSV in UTF-8, as a spreadsheet saves it, and has no comments. Spaces at a cell's ends are
ignored, and so are empty rows. The header names these columns, in any order, and others are ignored:

| Column | Meaning |
|-|-|
| `animal` | A name, which isn't empty and has no control characters. |
| `collar` | The whole number, in decimal, that the layout's `animal` field holds. |
| `start` | When the deployment begins, written as in receptions. |
| `end` | The first moment that isn't part of it, or empty if the collar is still worn. |

A collar or an animal may have many rows, but no two of them may share a moment. Such an overlap, an end
that isn't after its start, or any other mistake ends the run with exit code 2 and no track. The message
gives the file and the line, or both lines of an overlap.

Messages are still voted on, and anchors found, by collar. Then each position that would be placed goes
to the deployment of its collar that holds its own exact time, whenever it was heard. Each of an offset's
positions is judged separately, and its anchor may lie outside the deployment. A position in no
deployment is withheld, and if no row has its collar, the reason is `collar 9 has no deployment`. Rows go
by name, compared by code point (so `F10` is before `F9`), and then by time.

[Reuse](#when-numbers-are-reused) is still judged over all of a collar's anchors, and its warning then
begins `warning: collar 7`.

## Duplicates
Many collars repeat a position in their next message, and by default it's then listed twice. With
`--no-duplicates`, positions whose rows would show the same animal and time are duplicates, even if their
places differ or they are from two deployments. Just one of them is kept, with its row unchanged:

1. An anchor's position beats an offset's.
2. Then the message with more `copies` wins.
3. Then the message that came in first wins, going by the time on its earliest copy's line, with or
   without a window. A message with a timed copy beats one with none. **The order of the lines never
   counts,** so if times don't settle it, the kind that's earlier in the layout wins, and then the lower
   numbers in the message's name, from left to right.
4. Within one message, the earlier `position` line wins.

Each of the others is withheld, and counted so in the totals. Its entry names the one that was kept:

    withheld step collar=7 anchor=1 index=5: same time as fix collar=7 number=2
    withheld step collar=7 anchor=1 index=0, position 2: same time as step collar=7 anchor=1 index=1, position 1

A position that's withheld for another reason, such as being in no deployment, keeps that reason and
displaces nothing. An anchor that loses its row still places its offsets. With `--deployments`, each
deployment's line counts only the rows that are kept.

Rows show times rounded down to the millisecond, and being earlier within one gives no advantage.
Deployments still go by a position's exact time.

## How copies are settled
1. Copies are grouped only if all their identifying bits agree.
2. Each bit goes to the majority. A tie is broken only if exactly one way to fill the tied bits passes
   the checksum, whether or not that version arrived. The result has to have `min-copies` copies and pass
   the checksum. If it fails, the message is lost, even if an outvoted copy would have passed.
3. A copy that closely resembles another vote's winner, and doesn't fit its own group as well, is taken
   for a stray. It loses its vote, and its group votes again.
4. A message is also lost if its copies look like different messages. That's so if the vote overruled a
   message of its own, was tipped by copies unlike the rest or mixed two rounds of a number, or if a tie
   was so wide that the checksum's answer may be chance.

Whatever `min-copies` says, one outvoted copy is a message of its own if it passes a checksum of 8 bits or
more, and over 3 of the bits in which it differs from the winner are in that checksum or the fields that
it covers. Otherwise it takes at least two copies that are over 3 bits from the winner. Both messages are
then lost, however large the majority. NOTES.md has the other details of steps 3 and 4.

## When numbers are reused
If anchor numbers wrap within your data, give a `window`: a length of time within which all the copies
of an anchor and of its offsets are heard. A number mustn't come round again until more than twice that
has passed, and every reception then needs its time. An offset only takes an anchor if their copies,
apart from any that look like strays, were all heard within the window of each other.

**With no `window` line, the program looks for reuse.** An anchor *shows reuse* if it's lost because
two different messages have its identity. So does each of two or more recovered anchors, of one kind and
animal, that agree in all the fields by which a `from` line names them. If three or more of an animal's
anchors of one kind show reuse, no offset takes any of them. The offsets are withheld, since their
anchor "may be from another round of its number", and recovered anchors are still placed. The exit code
doesn't change, and just before the totals the account says:

    warning: animal 7 seems to reuse the numbers of fix (see window)

**With a window, reuse only gets a warning.** The anchors are counted in the same way, except that two
recovered ones only count if their middle copies were heard within the window of each other. The track,
the other entries, the totals and the exit code don't change:

    warning: animal 7 seems to reuse the numbers of fix within the window (try a shorter one)

**With `window none`, the program doesn't look for reuse,** so it never warns. It needs no times, and
otherwise acts as it does with no `window` line.

The check can [miss reuse](#numbers-and-times-can-wrap), and damage can [mimic it](#good-positions-can-be-left-out).

## What's proved and what's tested
A rule that's *proved* has been checked by Stet's prover for every input on which the program finishes.
One that's only *tested* has been tried on examples and simulated seasons. To check both kinds, run
`stet prove --thorough` and then `stet test --thorough --scripts`.

The proofs cover three steps: decoding (src/decoding.stet), listing the positions by collar or by
deployment (src/histories.stet and src/wearers.stet) and withholding duplicates (src/duplicates.stet).
Unless a rule says otherwise, reading the files, handing each step's result to the next, and printing
are only tested. **No proof says that a row is where the animal really was,** since damage or a reused
number can make one message look like another.

**These are proved of the input as a whole, with or without the options:**
- The order of the lines never changes the track or the account. This one covers the printed text.
- The printed track doesn't depend on how often a time and its digits were read, so passing timed
  receptions twice can't change it. That each spelling of them is read alike is only tested.
- Every line that isn't blank or a comment is counted, and only a timed line that has another's time
  and digits is counted as repeated. Each reception votes in one message, is a stray, or is
  unrecognized, and it's only unrecognized if no kind has its length and `=` fields.

**These are proved of each message, once strays are set aside (which copies are strays is only tested):**
- Its copies agree on every identifying bit. Copies that agree so vote together, unless they were heard
  more than a window apart.
- If it's recovered, it has at least `min-copies` copies, no majority of them is overruled on any bit,
  and it passes its checksum. For a broken tie, that last rule is checked on every call, and the program
  stops if it fails.
- A tie is never broken without a checksum, nor if a second way to fill the tied bits would pass. That
  holds for every method and width.
- It's never recovered if one of its copies passes a checksum of 8 bits or more, and differs from the
  winner in over 3 of the bits that are in that checksum or its fields.
- It's only lost if its vote is tied or fails the checksum, if it has too few copies, or if some copy
  is more than 3 bits from the winner.

**These are proved of the track, before any deployments are applied or duplicates withheld:**
- Positions are listed by animal and then by time.
- An anchor's time and place are what its fields hold, by their sign, scale and bias, counted from the
  epoch. An offset's are its anchor's plus its own fields. Each field is first rounded to a billionth of
  a second or a degree. Every copy of both messages names the track's animal.
- An offset's anchor was recovered, and is the only one, recovered or lost, that matches the `from` line
  and counts as heard within any window. It may still be from [another round](#when-numbers-are-reused)
  of its number.
- With a window, each of that anchor's copies was heard within the window of each of the offset's. If a
  message has copies within 3 bits of it, only those count here.
- With no `window` line, no offset is placed on an animal's anchors of a kind if three or more of them
  show reuse. With one, no offset is withheld for that.
- Just the animals and kinds with three or more such anchors are listed for a warning, with or without a
  window, and none are under `window none`. Whether a vote shows two different messages is only tested.
- Each position of each recovered message is placed or withheld, just once, and the reason for
  withholding it is true. So whatever can be placed is. But an anchor also counts as "never arrived" if
  all its copies were taken for strays, and as "couldn't be recovered" if it had no usable fix.

**These are proved of deployments, before any duplicates are withheld:**
- They are refused as overlapping if, and only if, two with the same collar or animal share a moment.
  That the error gives the right lines is only tested.
- A position is only listed under the animal that wore its collar at that time.
- Each position that would be placed is listed once, unchanged, if it's in a deployment. Otherwise it's
  withheld, for a reason that's true. No other position is listed.
- Positions are listed by name and then by time.
- The order of the deployments never changes the track or the account. This one covers the printed text.

**These are proved of `--no-duplicates`, with or without deployments:**
- No animal has two positions listed in the same millisecond, even from different deployments, and the
  track stays in order. That rows print just that millisecond is only tested.
- Each animal and millisecond keeps one of its positions, unchanged, and none of the others beats it by
  the [four rules](#duplicates). That a tie in rule 3 goes by name, within one kind, is only tested.
- Each of the others is withheld just once, in favor of the one that was kept for its animal and time.

**These are only tested:**
- That no duplicate is withheld without `--no-duplicates`.
- That a copy's time is the one on its line. The rules for windows and for duplicates both rely on it.
- Reading layouts, deployments files, times and hex, however they are written, and printing the rows,
  entries, deployments' lines, warnings and totals. That a layout's animal field is among its identifying
  bits is checked as it's read.
- That the checksums are the standard ones (against published check values), and that a tie which has
  one answer does get broken (against trying every answer, up to 17 tied bits with the layout above,
  and against counting the answers to wider ties under a sum).
- Which copies are strays, that a long gap starts a new message, that a message counts as heard at its
  middle copy, and the other limits for losing a message whose copies look like different ones.
  The claims would still hold if every copy were called a stray, or a vote missed a reused number that
  no single copy's checksum shows.
- That the track is where the animal really went. The tests simulate seasons with windows, every kind of
  message, and damaged identifying bits under CRCs of 16, 8 and 4 bits, an 8-bit sum or xor, parity or
  no checksum. None of 350 seasons with light damage and many strays has a false position. Random damage
  does give some, and heavy damage gives a few even under a 16-bit CRC.
  [The table above](#damage-can-get-past-the-vote) has the counts.
- Speed. A season of a million receptions takes seconds, with or without 53,760 deployments. So does one
  with over half a million duplicates, and so do ten thousand tied votes on messages of 341 bytes.
