// Gathers the copies of each message, and decides which messages were recovered.
import ./bits { Bits, number_at }
import ./checksum { Checksum, holds, is_long_crc }
import ./field { number_in }
import ./hearing { Hearing }
import ./layout { Kind, Layout, Window, heard_together, within_window }
import ./receptions { Reception }
import ./vote

part message_rules, proofs/messages

// Two strings of bits that differ in no more places than this are taken for one message and a
// damaged copy of it, when there is reason to ask.
pub const light_damage = 3

pub data Message {
  kind: Size,               // its index in the layout
  name: List<i128>,         // what the kind's naming fields hold
  copies: List<Reception>,  // with a window, in the order in which they were heard
  outcome: Outcome,
  hearing: Hearing?,  // none unless there's a window
}

// What a message is called in the output.
pub data Title { kind: Size, name: List<i128>, heard: Moment? }

pub type Outcome = recovered(Recovered) | lost(Loss)

pub data Recovered { bits: Bits, broken_ties: Size }

pub type Loss =
  | tied(ties: Size)
  | fails_checksum
  | too_few_copies(needed: Int)
  | too_unlike(ties: Size)
  | reused_identity(winner: Bits)
  | tipped(winner: Bits)

pub data Gathered {
  messages: List<Message> = [],
  unrecognized: List<Reception> = [],  // those that match no kind
}

// Copies are only grouped if every identifying bit agrees.
pub fn gather(layout: Layout, take received: List<Reception>) -> Gathered {
  claim every message in result.messages { is_voted(layout, message) }
  claim are_all_apart(layout, result.messages)
  claim are_of_no_kind(layout, result.unrecognized)
  claim every which: Reception? {
    how_many_voted(result.messages, which) + how_many(result.unrecognized, which)
      == how_many(old received, which)
  }

  var gathered = Gathered {}, groups = Map<(Size, Bits), List<Reception>>()
  for done, reception in take received {
    invariant every which: Reception? {
      groups.values().sum(copies => how_many(copies, which))
          + how_many(gathered.unrecognized, which)
        == how_many((old received)[..done], which)
    }

    invariant every key, copies in groups {
      key.0 < layout.kinds.size
        and every one in copies { is_filed_under(layout.kinds[key.0], one.bits, key.1) }
    }

    if layout.kinds.find_where(kind => kind.matches(reception.bits)) is some(index) {
      identity = layout.kinds[index].identity(reception.bits)
      groups.get_or_insert((index, identity), []).push(reception)
    } else {
      gathered.unrecognized.push(reception)
    }
  }

  spec filed = groups.entry_list()
  spec var taken = 0
  for (index, _), copies in take groups {
    invariant are_all_apart(layout, gathered.messages)
    invariant every message in gathered.messages {
      any entry in filed[..taken] { is_made_from(message, entry.key.0, entry.value) }
    }

    invariant every which: Reception? {
      how_many_voted(gathered.messages, which)
        == filed[..taken].sum(entry => how_many(entry.value, which))
    }

    invariant every message in gathered.messages { is_voted(layout, message) }

    prove every at in 0..taken { filed[at].key != filed[taken].key }
    prove every at in 0..taken {
      if filed[at].key.0 == index {
        every one in filed[at].value {
          every other in copies { not have_one_identity(layout.kinds[index], one, other) }
        }
      }
    } by {
      if filed[at].key.0 == index {
        identities_differ(
          layout.kinds[index],
          filed[at].value,
          filed[at].key.1,
          copies,
          filed[taken].key.1,
        )
      }
    }

    voted = vote_on(layout, index, copies)
    proof still_apart(layout, gathered.messages, voted)
    gathered.messages.append(voted)
    spec taken += 1
  }

  gathered.messages.sort_by(message => (message.name[0], message.kind, message.name[..]))
  gathered
}

// Returns the messages that some copies with one identity make up.
pub fn vote_on(layout: Layout, kind: Size, take copies: List<Reception>) -> List<Message> {
  proved require kind < layout.kinds.size and are_copies(layout.kinds[kind], copies)
  claim every message in result {
    is_voted(layout, message) and is_made_from(message, kind, old copies)
  }

  claim are_all_apart(layout, result)
  claim every which: Reception? { how_many_voted(result, which) == how_many(old copies, which) }

  runs = split_at_gaps(copies, layout.window)
  spec all_runs = runs
  var found = List<Message>()
  for done, run in take runs {
    invariant found.size == done
      and every i in 0..done { found[i].copies == all_runs[i] and found[i].kind == kind }

    found.push(Message.of(layout, kind, run))
  }

  found
}

// A number that is heard again after a silence longer than the window belongs to a new message.
fn split_at_gaps(take copies: List<Reception>, window: Window) -> List<List<Reception>> {
  claim every run in result {
    not run.is_empty() and every one in run { (old copies).has(one) }
  }

  claim every which: Reception? {
    result.sum(run => how_many(run, which)) == how_many(old copies, which)
  }

  claim are_parted(result, window)

  if copies.is_empty() { return [] }
  if not window.needs_times() { return [copies] }

  copies.sort_by(
    reception => (reception.heard() is not none, reception.heard() else Moment.epoch())
  )
  var runs = List<List<Reception>>(), previous: Moment? = none
  spec in_order = copies
  for done, reception in take copies {
    // The runs so far are more than a window apart.
    invariant are_parted(runs, window)
    invariant runs.is_empty() == (done == 0)
      and (done == 0 or previous == in_order[done - 1].heard())
    invariant every run in runs {
      every one in run { is_no_later(one.heard(), previous) }
    }

    invariant every i in 0..runs.size - 1 {
      every one in runs[i] { not heard_together(one.heard(), previous, window) }
    }

    invariant every which: Reception? {
      runs.sum(run => how_many(run, which)) == how_many(in_order[..done], which)
    }

    if runs.is_empty() or not within_window(window, previous, reception.heard()) { runs.push([]) }
    previous = reception.heard()
    runs[runs.size - 1].push(reception)
  }

  runs
}

fn Message.of(layout: Layout, index: Size, take copies: List<Reception>) -> Message {
  proved require index < layout.kinds.size and are_copies(layout.kinds[index], copies)
  claim is_voted(layout, result) and result.kind == index and result.copies == old copies

  kind = layout.kinds[index]
  name = kind.naming.map(field => field.count(copies[0].bits))
  unpadded: List<Bits> = copies.map(reception => copy reception.bits[..kind.size])

  // The vote is given the same bits that the claim reads.
  prove unpadded == without_padding(kind, copies)
  is_drawn_out =
    not within_window(layout.window, copies[0].heard(), copies[copies.size - 1].heard())
  outcome = decide(kind, unpadded, layout.min_copies else kind.copies_to_confirm(), is_drawn_out)
  Message {
    kind: index,
    name,
    hearing: hearing_of(copies, outcome, layout.window),
    copies,
    outcome,
  }
}

// A stray that wasn't recognized may be from another round of the number. So if some copies are
// close to what was recovered, the times of the others don't count.
fn hearing_of(copies: [Reception], outcome: Outcome, window: Window) -> Hearing? {
  claim is_hearing_of(result, copies, outcome, window)

  if not window.needs_times() { return none }
  has_close = copies.any(one => outcome.is_close_to(one))
  Hearing.of(copies.filter_map(one => if not has_close or outcome.is_close_to(one) {
    one.heard()
  } else {
    none
  }))
}

fn Outcome.is_close_to(self, one: Reception) -> Bool {
  claim result == is_near(self, one)

  self is :recovered(recovered) and bits.distance(recovered.bits, one.bits) <= light_damage
}

// What the layout's `animal` field holds. Only deployments say which animal wore the collar.
pub fn Message.collar(self) -> i128 { @name[0] }

pub fn Message.heard(self) -> Moment? { @hearing?.middle }

pub fn Message.title(self) -> Title { Title { kind: @kind, name: @name, heard: @heard() } }

fn decide(kind: Kind, copies: [Bits], min_copies: Int, is_drawn_out: Bool) -> Outcome {
  claim is_outcome_of(result, kind, copies, min_copies)

  match vote.settle(copies, kind.size, kind.checksum) {
    :tied(ties) => :lost(:tied(ties))
    :fails_checksum => :lost(:fails_checksum)
    :settled(_, _) if copies.size < min_copies => :lost(:too_few_copies(min_copies))
    :settled(bits, _) if has_rival(kind, copies, bits) => :lost(:reused_identity(bits))
    :settled(bits, _) if is_drawn_out and has_outsiders(copies, bits) =>
      :lost(:reused_identity(bits))
    :settled(bits, _) if was_tipped(kind, copies, bits) => :lost(:tipped(bits))
    :settled(bits, ties) if is_coincidence(kind, copies, bits, ties) => :lost(:too_unlike(ties))
    :settled(bits, broken_ties) => :recovered(Recovered { bits, broken_ties })
  }
}

// Whether the vote overruled what looks like a sound message of its own, as it does when a collar's
// counter comes round again. The winner would then be given the other message's offsets.
fn has_rival(kind: Kind, copies: [Bits], winner: Bits) -> Bool {
  claim if result {
    any version in copies { bits.differences(winner, version) > 3 }
  }

  claim if kind.checksum is some(rule) and not result {
    every version in copies { not is_own_message(rule, version, winner) }
  }

  outsiders = copies.filter(version => bits.distance(winner, version) > light_damage)
  if kind.checksum is some(rule) and outsiders.any(version => vouches_for(rule, version, winner)) {
    return true
  }

  var counts = Map<Bits, Int>()
  for version in outsiders { counts.increment(version) }
  if counts.any((version, count) => count >= 2 and kind.passes_checksum(version)) { return true }

  // None of its copies has to be whole. If the winner is a mix of two messages, the outsiders have
  // copies of both, so those that are like the farthest one also get a vote to themselves.
  farthest = outsiders.max_by(version => bits.distance(winner, version)) else return false
  alike = outsiders.filter(version => bits.distance(farthest, version) <= 2 * light_damage)
  agree_on_another(kind, outsiders, winner) or agree_on_another(kind, alike, winner)
}

// Whether the checksum shows that one copy isn't just the winner with damage. It can't tell for the
// bits that it leaves out.
fn vouches_for(rule: Checksum, version: Bits, winner: Bits) -> Bool {
  claim result == is_own_message(rule, version, winner)

  if rule.stored.width < 8 or not rule.passes(version) { return false }
  covered = Set.of(rule.covered)
  var differences = 0
  for position, bit in winner {
    is_checked = covered.has(position) or rule.stored.start <= position < rule.stored.end()
    differences += Int(is_checked and bit != version[position])
  }

  differences > light_damage
}

// Whether these copies' own vote gives a message that two of them are close to, and the winner
// isn't.
fn agree_on_another(kind: Kind, copies: [Bits], winner: Bits) -> Bool {
  if copies.size < 2 { return false }
  :settled(rival, _) = vote.settle(copies, kind.size, kind.checksum) else return false
  bits.distance(winner, rival) > light_damage
    and copies.count(version => bits.distance(rival, version) <= light_damage) >= 2
}

// A message's own copies are all heard within a window. If they took longer, a stray may have
// joined two rounds of a number, and the loser's copies and that stray are then both far from the
// winner.
fn has_outsiders(copies: [Bits], winner: Bits) -> Bool {
  copies.count(version => bits.distance(winner, version) > light_damage) >= 2
}

// Whether some bit was decided by a minority of copies that look nothing like the winner. Two
// strays that weren't recognized can side with one damaged copy, and a weak checksum often misses
// that.
fn was_tipped(kind: Kind, copies: [Bits], winner: Bits) -> Bool {
  if kind.is_self_checking() { return false }
  limit = max(2 * light_damage, winner.size / 8)
  foreign = copies.count(version => bits.distance(winner, version) > limit)
  if foreign == 0 or 2 * foreign > copies.size { return false }

  alike = copies.filter(version => bits.distance(winner, version) <= limit)
  for position, bit in winner {
    if 2 * alike.count(version => version[position] == bit) <= alike.size { return true }
  }

  false
}

// Whether a broken tie is likely to be a mix of different messages. Each tied bit uses up one bit
// of the checksum, so with 16 of them a 16-bit CRC finds an answer in any two receptions. When the
// ties are many and leave less than a byte of it, the answer also has to be close to something that
// arrived.
fn is_coincidence(kind: Kind, copies: [Bits], answer: Bits, ties: Size) -> Bool {
  checksum = kind.checksum else return false
  ties > 2 * light_damage
    and checksum.stored.width - ties < 8
    and copies.all(version => bits.distance(answer, version) > light_damage)
}
