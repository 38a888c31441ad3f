// Sets aside the copies whose identifying bits were damaged.
//
// Such a copy is filed under a message that it isn't. There it can spoil the vote, or pose as a
// message that never arrived. It's recognized by how closely it resembles a message that was
// recovered without it. It's never given a vote in that message, so a mistake here can cost a copy
// its vote, but can't add a wrong one. originals.stet has the rules for which copies are strays.
import ./layout { Layout }
import ./messages {
  Gathered, Message, Title, are_all_apart, are_apart, is_made_from, how_many, how_many_voted,
  is_voted,
}
import ./originals { Originals }
import ./receptions { Reception }

pub data Stray { reception: Reception, original: Title }

pub data Sifted {
  messages: List<Message> = [],
  strays: List<Stray> = [],
  unrecognized: List<Reception> = [],
}

// How often a reception appears, whether it voted, strayed or wasn't recognized. For none, it's how
// many receptions there are.
pub spec fn Sifted.counted(self, which: Reception?) -> Int {
  how_many_voted(@messages, which)
    + @strays.count(stray => which is none or which == stray.reception)
    + how_many(@unrecognized, which)
}

// Noisy seasons need just a few passes. The limit keeps a contrived chain of strays from taking
// time that grows as the square of its length.
const max_passes = 20

// It looks until it finds no more. A message that is rid of its strays may be confirmed at last,
// and so give its own strays away, or turn out to be an echo itself.
pub fn set_aside(layout: Layout, take gathered: Gathered) -> Sifted {
  proved require every message in gathered.messages { is_voted(layout, message) }
  proved require are_all_apart(layout, gathered.messages)
  claim every message in result.messages { is_voted(layout, message) }
  claim are_all_apart(layout, result.messages)
  claim every one in result.unrecognized { (old gathered.unrecognized).has(one) }
  claim every which: Reception? {
    result.counted(which)
      == how_many_voted(old gathered.messages, which) + how_many(old gathered.unrecognized, which)
  }

  var sifted = Sifted { messages: gathered.messages, unrecognized: gathered.unrecognized }
  for _ in 0..max_passes {
    already_found = sifted.strays.size
    sifted = sift_once(layout, sifted)
    if sifted.strays.size == already_found { break }
  }

  sifted
}

fn sift_once(layout: Layout, take before: Sifted) -> Sifted {
  proved require every message in before.messages { is_voted(layout, message) }
  proved require are_all_apart(layout, before.messages)
  claim every message in result.messages { is_voted(layout, message) }
  claim are_all_apart(layout, result.messages)
  claim every one in result.unrecognized { (old before.unrecognized).has(one) }
  claim every which: Reception? { result.counted(which) == (old before).counted(which) }

  confirmed = originals.find(layout, before.messages)
  var sifted = Sifted { strays: take before.strays }
  for done, message in take before.messages {
    invariant every other in sifted.messages {
      every later in done..(old before).messages.size {
        are_apart(layout, other, (old before).messages[later])
      }
    }

    invariant every which: Reception? {
      sifted.counted(which)
        == (old before).strays.count(stray => which is none or which == stray.reception)
          + how_many_voted((old before).messages[..done], which)
    }

    sifted.add(layout, confirmed, message)
  }

  for done, reception in take before.unrecognized {
    invariant every which: Reception? {
      sifted.counted(which) + how_many((old before).unrecognized, which)
        == (old before).counted(which) + how_many((old before).unrecognized[..done], which)
    }

    if originals.resembled(layout, confirmed, reception.bits, reception.heard()) is some(original) {
      sifted.strays.push(Stray { reception, original: original.title })
    } else {
      sifted.unrecognized.push(reception)
    }
  }

  sifted
}

// Adds the message without its strays, and takes its vote again if it had any.
fn Sifted.add(edit self, layout: Layout, confirmed: Originals, take message: Message) {
  proved require is_voted(layout, message)
  proved require every other in @messages { is_voted(layout, other) }
  proved require are_all_apart(layout, @messages)
  proved require every other in @messages { are_apart(layout, other, message) }
  claim every other in @messages { is_voted(layout, other) }
  claim are_all_apart(layout, @messages)
  claim every other in @messages {
    (old @messages).has(other) or is_made_from(other, old message.kind, old message.copies)
  }

  claim every which: Reception? {
    @counted(which) == (old self).counted(which) + how_many(old message.copies, which)
  }

  original_of = originals.of_each_copy(layout, confirmed, message)
  if original_of.all(original => original is none) {
    @messages.push(message)
    return
  }

  var kept = List<Reception>()
  for index, reception in message.copies {
    invariant @messages == old @messages and every one in kept { message.copies.has(one) }
    invariant every which: Reception? {
      @counted(which) + how_many(kept, which)
        == (old self).counted(which) + how_many(message.copies[..index], which)
    }

    if original_of[index] is some(original) {
      @strays.push(Stray { reception, original })
    } else {
      kept.push(reception)
    }
  }

  // A stray may have been all that joined two rounds of a number.
  revoted = messages.vote_on(layout, message.kind, kept)
  prove every new in revoted { is_made_from(new, message.kind, message.copies) }
  proof messages.still_apart(layout, @messages, revoted)
  @messages.append(revoted)
}
