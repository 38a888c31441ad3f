# Notes

## Open questions about the spec
- **What is "one answer" to a tie?** Every way of filling the tied bits counts as an answer, and not
  just the copies that arrived. The tie is broken only if exactly one of them passes the checksum.
- **Is every tie that the checksum breaks to be believed?** All but one kind: 7 or more tied bits,
  which leave under 8 bits of the checksum to spare, and no copy within 3 bits of the answer. In
  simulation such answers were often wrong, so those receptions are not taken for copies.
- **May a checksum overrule a majority?** The spec only lets it break ties. So a message whose vote
  fails its checksum is lost, even if an outvoted copy would have passed.
- **Are two sound messages with one identity "copies"?** Not here. If the vote overrules what looks
  like a message of its own, both are lost, so that neither gets the other's offsets.
- **May a collar reuse an anchor's number?** The spec doesn't say, but counters wrap. A layout's
  `window` tells the rounds apart by when they were heard. Without one, a number is taken to be used
  once, and a round whose anchor was never heard can't be detected.

## Rules that must always hold
1. Each bit of a recovered message is the one that most of its copies have.
2. A tied vote is never guessed. It stays unresolved unless the checksum picks out one answer.
3. A message that fails its checksum never gives a position.
4. An offset is only ever added to its own anchor. If that is missing, lost or in doubt, the offset
   is withheld with a reason.
5. The order of the input never changes the output.
6. Each animal's track is in time order.
7. Nothing vanishes: every reception is counted, and whatever isn't in a track is in the account.
