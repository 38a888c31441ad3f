// Terms and lemmas for the proofs about grouping copies.
part of messages

spec fn is_filed_under(kind: Kind, bits: [Bool], identity: [Bool]) -> Bool {
  is_of_kind(kind, bits)
    and identity.size == kind.identifying.size
    and every at, position in kind.identifying { bits.get(position) == identity[at] }
}

proof fn identities_differ(
  kind: Kind,
  first: [Reception],
  first_identity: [Bool],
  second: [Reception],
  second_identity: [Bool],
) {
  require every one in first { is_filed_under(kind, one.bits, first_identity) }
  require every other in second { is_filed_under(kind, other.bits, second_identity) }
  require first_identity != second_identity
  claim every one in first {
    every other in second { not have_one_identity(kind, one, other) }
  }
}

pub proof fn still_apart(layout: Layout, earlier: [Message], later: [Message]) {
  require are_all_apart(layout, earlier), are_all_apart(layout, later)
  require every other in later { other.kind < layout.kinds.size }
  require every one in earlier {
    every other in later { are_apart(layout, one, other) }
  }

  claim are_all_apart(layout, earlier + later)
}

spec fn are_parted(runs: [List<Reception>], window: Window) -> Bool {
  every j in 0..runs.size {
    every i in 0..j {
      every one in runs[i] {
        every other in runs[j] { not heard_together(one.heard(), other.heard(), window) }
      }
    }
  }
}

// Whether something heard at `first` is sorted no later than something heard at `second`.
spec fn is_no_later(first: Moment?, second: Moment?) -> Bool {
  first is none or (first is some(a) and second is some(b) and a <= b)
}
