# Notes

## Open questions about the spec
None.

## Rules that must always hold
1. Each bit of a recovered message is the one that most of its copies have.
2. A tied vote is never guessed. It stays unresolved unless the checksum picks out one answer.
3. A message that fails its checksum never gives a position.
4. An offset is only ever added to its own anchor. If that is missing, lost or in doubt, the offset
   is withheld with a reason.
5. The order of the input never changes the output.
6. Each animal's track is in time order.
7. Nothing vanishes: every line is counted, and whatever isn't in a track is in the account.
8. With no `window` line, no offset is placed on anchors that seem reused. With a window they get a
   warning, which never changes the track.
9. Passing timed receptions twice never changes the track.
10. With deployments, a position is only ever listed under the animal that wore its collar at that time.
11. Deployments never move, invent or lose a position. Each one that's placed without them is either
    listed once, at the same time and place, or withheld with a reason.
12. The order of the rows in a valid deployments file never changes the output.
13. With `--no-duplicates`, no two rows show the same animal and time.
14. Each animal and time that's shown without `--no-duplicates` keeps one of its rows with it.

## Other rules
The owner has decided these:
- Every way of filling a tie's bits counts as an answer, and not just the copies that arrived. The tie
  is broken only if exactly one of them passes the checksum.
- Such an answer isn't believed if there are 7 or more tied bits, which leave under 8 bits of the
  checksum to spare, and no copy is within 3 bits of it.
- A checksum never overrules a majority. A message whose vote fails its checksum is lost, even if an
  outvoted copy would have passed.
- If the vote overrules what looks like a message of its own, both are lost, however large the majority.
  One badly damaged copy that passes an 8-bit checksum can do that, even if that leaves out some fields.
- Without a strong checksum (README.md), strays may pose as a message that never arrived: if they share
  their other damage, if their original has too few copies to claim them (see below), or if it was lost.
- Copies that are all far from their vote's winner are still one message. So without a checksum, one
  copy each of three rounds of a number gives a blend, where the animal never was.
- By default, a lone copy isn't believed on a sum or an xor.
- The four-times rule for strays covers lost messages too. So three equal copies that fail a weak
  checksum are listed as a lost message, unless what they resemble has twelve.
- A deployment is accepted even if the layout's `animal` field can't hold its collar, such as 99 in 6
  bits. Its line in the account says `0 placed`.
- For `--no-duplicates`, which message "came in first" goes by the times on the lines, with or without a
  window, and never by their order. A message with a timed copy beats one with none. If that doesn't
  settle it, the kind that's earlier in the layout wins, and then the lower numbers in the message's name,
  from left to right.

And these are the builder's choices:
- An outvoted version is a message of its own if it's more than 3 bits from the winner, passes any
  checksum, and arrived identically twice. README.md says when once is enough.
- So is the result of a vote among the copies that are over 3 bits from the winner, or among those of
  them within 6 bits of the farthest, if two copies are within 3 bits of it and the winner isn't.
- A stray never votes in the message that it resembles. A copy that passes a strong checksum is never a
  stray. A copy with two identifying bits flipped isn't recognized as one, and usually shows up as a
  lost message.
- Without such a checksum, a message that equals one with more copies in all but one identifying bit
  is taken for strays of it. If it has three or more copies, the other needs four times as many. Tied
  bits aren't compared. Under a strong checksum, that only happens to a message whose tie was broken,
  and the other then needs just one copy more.
- For that rule, the checksum that matters is the message's own, and both messages' copies include any
  strays that haven't yet been set aside.
- Without a strong checksum, the copies in one vote aren't strays of a message that they outnumber.
- Without such a checksum, a message is lost if its vote was tipped: some copies, but not most, differ
  from the winner in over 6 bits and over an eighth of its bits, and without those copies some bit
  would lose its majority.
- Strays are looked for again once they have lost their votes, until no more are found, up to 20 times.
- An offset's reason says that its anchor "couldn't be recovered" if that had no usable fix, too. That
  reason also comes before "may be from another round".
- An anchor counts once as showing reuse, whichever `from` lines name it, and even if it has no usable
  fix. An animal's warnings are in the layout's order, and are given even if no offset was withheld.
- An anchor that was lost still makes an offset ambiguous, if any of its copies has the offset's number.
- With a window, a gap longer than the window starts a new message, and a message counts as heard when
  its middle copy was. Without one, the times of receptions only serve to find repeats and to
  choose among duplicates. The gaps are measured again once strays are set aside.
- If some copies are within 3 bits of a recovered message, the times of the others don't count, either
  for its middle copy or for whether an offset and its anchor were heard within one window.
- A message is lost if its copies were heard over more than a window, and two or more of them are over
  3 bits from the winner, since a stray may have joined two rounds of its number.
- Repeats are found by their times to the nanosecond, and by all their digits, with any padding. An
  unreadable line is never a repeat.
- Longitude wraps into -180 up to 180. A latitude beyond a pole, a longitude field beyond ±360, or a
  time outside the years 0 to 9999 is withheld, and so are the offsets of such an anchor.
- Degrees are printed to at most 9 places, and times in UTC, rounded down to the millisecond.
- Without `--no-duplicates`, two positions of one animal at the same time are both printed.
- Among duplicates, a message's first copy is the earliest, to the nanosecond, of the timed ones that
  `copies` counts. So a damaged copy that voted can be the first, and a stray can't.
- A message's name gives its fields' numbers as they were sent, before any `scale` or `plus`.
- The account names things by their contents and never by line number, which depends on the order.
- Positions that are in no deployment are listed after the other withheld ones, by collar and then time.
  Only duplicates come later. They are in the track's order, and at one time the runner-up is first.
- A deployment's times count to the nanosecond. As in receptions, a time has no space in it.
- A collar's number may have leading zeros and a sign, since the `animal` field may be signed.
- The names of columns and animals are compared exactly, so `Ada` and `ada` are two animals.
- The spaces that are ignored at a cell's ends may be inside or outside its quotes, and include no-break
  spaces. A tab in a name is a control character, even at its end.
- A deployments file's lines may end with CR alone. A row that spans lines is known by its first. Only
  one mistake is reported, and overlaps are looked for last.
