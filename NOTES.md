# Notes

## Open questions about the spec
- **What is "one answer" to a tie?** Every way of filling the tied bits counts as an answer, and not
  just the copies that arrived. The tie is broken only if exactly one of them passes the checksum.
- **Is every tie that the checksum breaks to be believed?** All but one kind: 7 or more tied bits,
  which leave under 8 bits of the checksum to spare, and no copy within 3 bits of the answer. In
  simulation such answers were often wrong, so those receptions are not taken for copies.
- **May a checksum overrule a majority?** The spec only lets it break ties. So a message whose vote
  fails its checksum is lost, even if an outvoted copy would have passed.
- **Are two sound messages with one identity "copies"?** Not here. If the vote overrules what looks
  like a message of its own, both are lost, so that neither gets the other's offsets. One badly damaged
  copy can pass an 8-bit checksum and do that. With 100 copies each and 2% of bits flipped, it cost 4% of
  messages under an 8-bit CRC and 20% under `xor 8`. The alternative is to let a large majority win.
- **May two strays pose as a message that never arrived?** Without a strong checksum (README.md),
  they can: if they share their other damage, if their original has no more copies than they do, or if
  it was lost. They are then taken for a real message. A higher `min-copies` helps. The alternative is
  to drop both of two look-alikes, which would cost a resting animal more of its track.
- **Are copies that are all far from their vote's winner one message?** Here they are, since heavy
  damage looks like that. So without a checksum, one copy each of three rounds of a number gives a
  blend, where the animal never was. The alternative is to need a copy near the winner.
- **Should a lone copy be believed on a sum or an xor?** Not by default. In a simulated season with 1%
  of bits flipped and 1 to 6 copies, `min-copies 1` placed a quarter more positions under `xor 8`, but
  0.6% of all positions were then false, against 0.1%.

## Rules that must always hold
1. Each bit of a recovered message is the one that most of its copies have.
2. A tied vote is never guessed. It stays unresolved unless the checksum picks out one answer.
3. A message that fails its checksum never gives a position.
4. An offset is only ever added to its own anchor. If that is missing, lost or in doubt, the offset
   is withheld with a reason.
5. The order of the input never changes the output.
6. Each animal's track is in time order.
7. Nothing vanishes: every line is counted, and whatever isn't in a track is in the account.
8. With no `window` line, no offset is placed on anchors that seem reused.
9. Passing timed receptions twice never changes the track.

## Other rules
- An outvoted version is a message of its own if it's more than 3 bits from the winner, passes any
  checksum, and arrived identically twice. Once is enough if a checksum of 8 bits or more covers it all.
- So is the result of a vote among the copies that are over 3 bits from the winner, or among those of
  them within 6 bits of the farthest, if two copies are within 3 bits of it and the winner isn't.
- A stray never votes in the message that it resembles. A copy that passes a strong checksum is never a
  stray. A copy with two identifying bits flipped isn't recognized as one, and usually shows up as a
  lost message.
- Without such a checksum, a message that equals one with more copies in all but one identifying bit
  is taken for strays of it. If it has three or more copies, the other needs four times as many. Tied
  bits aren't compared. Under such a checksum, it only goes if its tie was broken, and any more copies do.
- A lost message with three or more copies has that protection too. The checksum that matters is the
  message's own, and both messages' copies include any strays that haven't yet been set aside.
- Without such a checksum, the copies in one vote aren't strays of a message that they outnumber.
- Without such a checksum, a message is lost if its vote was tipped: some copies, but not most, differ
  from the winner in over 6 bits and over an eighth of its bits, and without those copies some bit
  would lose its majority.
- Strays are looked for again once they have lost their votes, until no more are found, up to 20 times.
- An offset's reason says that its anchor "couldn't be recovered" if that had no usable fix, too. That
  reason also comes before "may be from another round".
- An anchor counts once as showing reuse, whichever `from` lines name it, and even if it has no usable
  fix. An animal's warnings are in the layout's order, and are given even if no offset was withheld.
- An anchor that was lost still makes an offset ambiguous, if any of its copies has the offset's number.
- With a window, a gap longer than the window starts a new message, and a message counts as heard when
  its middle copy was. Without one, the times of receptions only serve to find repeats. The gaps are
  measured again once strays are set aside.
- If some copies are within 3 bits of a recovered message, the times of the others don't count, either
  for its middle copy or for whether an offset and its anchor were heard within one window.
- A message is lost if its copies were heard over more than a window, and two or more of them are over
  3 bits from the winner, since a stray may have joined two rounds of its number.
- Repeats are found by their times to the nanosecond, and by all their digits, with any padding. An
  unreadable line is never a repeat.
- Longitude wraps into -180 up to 180. A latitude beyond a pole, a longitude field beyond ±360, or a
  time outside the years 0 to 9999 is withheld, and so are the offsets of such an anchor.
- Degrees are printed to at most 9 places, and times in UTC, rounded down to the millisecond.
- Two positions of one animal at the same time are both printed.
- A message's name gives its fields' numbers as they were sent, before any `scale` or `plus`.
- The account names things by their contents and never by line number, which depends on the order.
