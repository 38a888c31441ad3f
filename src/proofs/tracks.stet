// Terms for the proof that every anchor that an offset could mean is found.
part of tracks

spec fn has_key(anchor: Message, link: Link, key: AnchorKey) -> Bool {
  anchor.name.first() == key.collar and has_numbers(anchor, link, key.values)
}

spec fn describes(candidate: Candidate, layout: Layout, messages: [Message], link: Link) -> Bool {
  anchor = messages.get(candidate.message) else return false
  has_key(anchor, link, candidate.key)
    and candidate.hearing == anchor.hearing
    and match candidate.position {
      some(known) => anchor_place(layout, anchor) == known.place()
      none => anchor_place(layout, anchor) is none
    }
}

// Under each key is every anchor that has it, in time order, and nothing else.
spec fn is_index(by_key: ByKey, layout: Layout, messages: [Message], link: Link) -> Bool {
  every key: AnchorKey {
    are_candidates(by_key.get(key) else [], key, layout, messages, link)
  }
}

spec fn are_candidates(
  found: [Candidate],
  key: AnchorKey,
  layout: Layout,
  messages: [Message],
  link: Link,
) -> Bool {
  is_by_time(found, candidate => candidate.hearing?.middle)
    and (every candidate in found {
      candidate.key == key and describes(candidate, layout, messages, link)
    })
    and every index in 0..messages.size {
      if has_key(messages[index], link, key) {
        any candidate in found { candidate.message == index }
      }
    }
}
