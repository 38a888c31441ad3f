// A term for the proof that sorting by rank puts each animal and time's best position first.
part of duplicates

spec fn may_precede(messages: [Message], one: Point, other: Point) -> Bool {
  is_in_order(one, other) and not (are_duplicates(one, other) and beats(messages, other, one))
}
