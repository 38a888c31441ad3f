# Notes

## Open questions about the spec
None.

## Rules that must always hold
1. Each bit of a recovered message is the one that most of its copies have.
2. A tied vote is never guessed. It stays unresolved unless the checksum picks out one answer.
3. A message that fails its checksum never gives a position.
4. An offset is only ever added to its own anchor. If that is missing, lost or in doubt, the offset
   is withheld with a reason. With no `window` line, anchors that seem reused are in doubt. With a
   window they get a warning, which never changes the track.
5. The order of the receptions, or of the rows in a valid deployments file, never changes the output.
6. Passing timed receptions twice never changes the track.
7. Each animal's track is in time order.
8. Nothing vanishes: every line is counted, and whatever isn't in a track is in the account.
9. Deployments never move, invent or lose a position. Each one that's placed without them is either
   withheld with a reason, or listed once, at the same time and place, under the animal that wore its
   collar at that time.
10. With `--no-duplicates`, each animal and time that's shown without it keeps exactly one of its rows.

## Other rules

### Reading receptions and layouts
- Repeats are found by their times to the nanosecond, and by all their digits, with any padding. An
  unreadable line is never a repeat.
- A layout has to be UTF-8, even in its comments.

### Votes that aren't believed
- A tie's answer isn't believed if there are 7 or more tied bits, which leave under 8 bits of the
  checksum to spare, and no copy is within 3 bits of it.
- An outvoted version is a message of its own if it's more than 3 bits from the winner, passes any
  checksum, and arrived identically twice.
- So is the result of a vote among the copies that are over 3 bits from the winner, or among those of
  them within 6 bits of the farthest, if two copies are within 3 bits of it and the winner isn't.
- A message is lost if its copies were heard over more than a window, and two or more of them are over
  3 bits from the winner, since a stray may have joined two rounds of its number.
- Without a strong checksum, a message is lost if its vote was tipped: some copies, but not most, differ
  from the winner in over 6 bits and over an eighth of its bits, and without those copies some bit
  would lose its majority.
- Copies that are all far from their vote's winner are still one message, unless a rule above applies.

### Strays
A copy's *host* is the message in whose vote it was filed, and its *original* is the message that it's a
stray of. It never votes in its original. Strays are looked for again once they have lost their votes,
until no more are found, up to 20 times. A message's copies include any strays that haven't yet been set
aside. src/originals.stet applies these rules, under the same names:

- **Originals.** An original has a strong checksum or at least two copies. It was recovered, or lost only
  because it had a rival, joined two rounds or was tipped.
- **Resemblance.** A stray is within 3 bits of its original, just one of them an identifying bit, and was
  heard within any window of it. A copy with two identifying bits flipped usually shows up as a lost message.
- **Sound copies.** A copy that passes a strong checksum is never a stray.
- **At home.** A copy stays if it's just as near to its host's winner, if the host could be an original.
  In any other host, it stays if it's just as near to a different version there.
- **Echoes.** A host that equals an original with more copies in all but one identifying bit is taken for
  strays of it, and none of its copies is at home. Tied bits aren't compared. If the host has a strong
  checksum, that only happens if its tie was broken.
- **Four times.** A host with three or more copies and no strong checksum is only taken as a whole, as an
  echo or otherwise, by an original that has at least four times as many. That covers lost messages too.
  So three equal copies that fail a weak checksum are listed as lost, unless what they resemble has twelve.
- **Outnumbering.** The copies in one vote aren't strays of an original that they outnumber, unless its
  checksum is strong.

### Windows
- With a window, a gap longer than the window starts a new message, and a message counts as heard when
  its middle copy was. The gaps are measured again once strays are set aside. Without a window, the times
  of receptions only serve to find repeats and to choose among duplicates.
- If some copies are within 3 bits of a recovered message, the times of the others don't count, either
  for its middle copy or for whether an offset and its anchor were heard within one window.

### Anchors and positions
- An anchor that was lost still makes an offset ambiguous, if any of its copies has the offset's number.
- The reason that an anchor "couldn't be recovered" comes before "may be from another round".
- An anchor counts once as showing reuse, whichever `from` lines name it, and even if it has no usable
  fix. An animal's warnings are in the layout's order, and are given even if no offset was withheld.
- Longitude wraps into -180 up to 180. A latitude beyond a pole, a longitude field beyond ±360, or a
  time outside the years 0 to 9999 is withheld, and so are the offsets of such an anchor.

### Deployments
- A deployment is accepted even if the layout's `animal` field can't hold its collar, such as 99 in 6
  bits. Its line in the account says `0 placed`.
- A deployment's times count to the nanosecond. As in receptions, a time has no space in it.
- A collar's number may have leading zeros and a sign, since the `animal` field may be signed.
- The names of columns and animals are compared exactly, so `Ada` and `ada` are two animals.
- The spaces that are ignored at a cell's ends may be inside or outside its quotes, and include no-break
  spaces. A tab in a name is a control character, even at its end.
- A deployments file's lines may end with CR alone. A row that spans lines is known by its first. Only
  one mistake is reported, and overlaps are looked for last.
- If `--deployments` is given twice, only the last file is used.

### Duplicates
- A message's first copy is the earliest, to the nanosecond, of the timed ones that `copies` counts. So a
  damaged copy that voted can be the first, and a stray can't.

### The output
- Degrees are printed to at most 9 places, and times in UTC.
- An animal's name is printed as it is, even `=1+1`. It's quoted only if it holds a comma or a quote.
- A message's name gives its fields' numbers as they were sent, before any `scale` or `plus`.
- The account names things by their contents and never by line number, which depends on the order.
- Positions that are in no deployment are listed after the other withheld ones, by collar and then time.
  Only duplicates come later. They are in the track's order, and at one time the runner-up is first.
