// Gathers the copies of each message, and has their vote judged.
import ./bits { Bits, number_at }
import ./checksum { is_long_crc }
import ./field { number_in }
import ./hearing { Hearing }
import ./judging { Outcome, is_outcome_of, light_damage }
import ./layout { Kind, Layout, Window, heard_together, within_window }
import ./receptions { Reception }

part message_rules, proofs/messages

pub data Message {
  kind: Size,               // its index in the layout
  name: List<i128>,         // what the kind's naming fields hold
  copies: List<Reception>,  // with a window, in the order in which they were heard
  outcome: Outcome,
  hearing: Hearing?,  // none unless there's a window
}

// What a message is called in the output.
pub data Title { kind: Size, name: List<i128>, heard: Moment? }

pub data Gathered {
  messages: List<Message> = [],
  unrecognized: List<Reception> = [],  // those that match no kind
}

// Copies are only grouped if every identifying bit agrees.
pub fn gather(layout: Layout, take received: List<Reception>) -> Gathered {
  claim every message in result.messages { is_voted(layout, message) }
  claim are_all_apart(layout, result.messages)
  claim are_of_no_kind(layout, result.unrecognized)
  claim every which: Reception? {
    how_many_voted(result.messages, which) + how_many(result.unrecognized, which)
      == how_many(old received, which)
  }

  var gathered = Gathered {}, groups = Map<(Size, Bits), List<Reception>>()
  for done, reception in take received {
    invariant every which: Reception? {
      groups.values().sum(copies => how_many(copies, which))
          + how_many(gathered.unrecognized, which)
        == how_many((old received)[..done], which)
    }

    invariant every key, copies in groups {
      key.0 < layout.kinds.size
        and every one in copies { is_filed_under(layout.kinds[key.0], one.bits, key.1) }
    }

    if layout.kinds.find_where(kind => kind.matches(reception.bits)) is some(index) {
      identity = layout.kinds[index].identity(reception.bits)
      groups.get_or_insert((index, identity), []).push(reception)
    } else {
      gathered.unrecognized.push(reception)
    }
  }

  spec filed = groups.entry_list()
  spec var taken = 0
  for (index, _), copies in take groups {
    invariant are_all_apart(layout, gathered.messages)
    invariant every message in gathered.messages {
      any entry in filed[..taken] { is_made_from(message, entry.key.0, entry.value) }
    }

    invariant every which: Reception? {
      how_many_voted(gathered.messages, which)
        == filed[..taken].sum(entry => how_many(entry.value, which))
    }

    invariant every message in gathered.messages { is_voted(layout, message) }

    prove every at in 0..taken { filed[at].key != filed[taken].key }
    prove every at in 0..taken {
      if filed[at].key.0 == index {
        every one in filed[at].value {
          every other in copies { not have_one_identity(layout.kinds[index], one, other) }
        }
      }
    } by {
      if filed[at].key.0 == index {
        identities_differ(
          layout.kinds[index],
          filed[at].value,
          filed[at].key.1,
          copies,
          filed[taken].key.1,
        )
      }
    }

    voted = vote_on(layout, index, copies)
    proof still_apart(layout, gathered.messages, voted)
    gathered.messages.append(voted)
    spec taken += 1
  }

  gathered.messages.sort_by(message => (message.name[0], message.kind, message.name[..]))
  gathered
}

// Returns the messages that some copies with one identity make up.
pub fn vote_on(layout: Layout, kind: Size, take copies: List<Reception>) -> List<Message> {
  proved require kind < layout.kinds.size and are_copies(layout.kinds[kind], copies)
  claim every message in result {
    is_voted(layout, message) and is_made_from(message, kind, old copies)
  }

  claim are_all_apart(layout, result)
  claim every which: Reception? { how_many_voted(result, which) == how_many(old copies, which) }

  runs = split_at_gaps(copies, layout.window)
  spec all_runs = runs
  var found = List<Message>()
  for done, run in take runs {
    invariant found.size == done
      and every i in 0..done { found[i].copies == all_runs[i] and found[i].kind == kind }

    found.push(Message.of(layout, kind, run))
  }

  found
}

// A number that is heard again after a silence longer than the window belongs to a new message.
fn split_at_gaps(take copies: List<Reception>, window: Window) -> List<List<Reception>> {
  claim every run in result {
    not run.is_empty() and every one in run { (old copies).has(one) }
  }

  claim every which: Reception? {
    result.sum(run => how_many(run, which)) == how_many(old copies, which)
  }

  claim are_parted(result, window)

  if copies.is_empty() { return [] }
  if not window.needs_times() { return [copies] }

  copies.sort_by(
    reception => (reception.heard() is not none, reception.heard() else Moment.epoch())
  )
  var runs = List<List<Reception>>(), previous: Moment? = none
  spec in_order = copies
  for done, reception in take copies {
    // The runs so far are more than a window apart.
    invariant are_parted(runs, window)
    invariant runs.is_empty() == (done == 0)
      and (done == 0 or previous == in_order[done - 1].heard())
    invariant every run in runs {
      every one in run { is_no_later(one.heard(), previous) }
    }

    invariant every i in 0..runs.size - 1 {
      every one in runs[i] { not heard_together(one.heard(), previous, window) }
    }

    invariant every which: Reception? {
      runs.sum(run => how_many(run, which)) == how_many(in_order[..done], which)
    }

    if runs.is_empty() or not within_window(window, previous, reception.heard()) { runs.push([]) }
    previous = reception.heard()
    runs[runs.size - 1].push(reception)
  }

  runs
}

fn Message.of(layout: Layout, index: Size, take copies: List<Reception>) -> Message {
  proved require index < layout.kinds.size and are_copies(layout.kinds[index], copies)
  claim is_voted(layout, result) and result.kind == index and result.copies == old copies

  kind = layout.kinds[index]
  name = kind.naming.map(field => field.count(copies[0].bits))
  unpadded: List<Bits> = copies.map(reception => copy reception.bits[..kind.size])

  // The vote is given the same bits that the claim reads.
  prove unpadded == without_padding(kind, copies)
  is_drawn_out =
    not within_window(layout.window, copies[0].heard(), copies[copies.size - 1].heard())
  outcome =
    judging.decide(kind, unpadded, layout.min_copies else kind.copies_to_confirm(), is_drawn_out)
  Message {
    kind: index,
    name,
    hearing: hearing_of(copies, outcome, layout.window),
    copies,
    outcome,
  }
}

// A stray that wasn't recognized may be from another round of the number. So if some copies are
// close to what was recovered, the times of the others don't count.
fn hearing_of(copies: [Reception], outcome: Outcome, window: Window) -> Hearing? {
  claim is_hearing_of(result, copies, outcome, window)

  if not window.needs_times() { return none }
  has_close = copies.any(one => is_close(outcome, one))
  Hearing.of(copies.filter_map(one => if not has_close or is_close(outcome, one) {
    one.heard()
  } else {
    none
  }))
}

fn is_close(outcome: Outcome, one: Reception) -> Bool {
  claim result == is_near(outcome, one)

  outcome is :recovered(recovered) and bits.distance(recovered.bits, one.bits) <= light_damage
}

// What the layout's `animal` field holds. Only deployments say which animal wore the collar.
pub fn Message.collar(self) -> i128 { @name[0] }

pub fn Message.heard(self) -> Moment? { @hearing?.middle }

pub fn Message.title(self) -> Title { Title { kind: @kind, name: @name, heard: @heard() } }
