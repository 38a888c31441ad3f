// Notices when a collar's anchor numbers have wrapped, though the layout has no `window` line.
//
// An offset whose own anchor was never heard would then take another round's, and nothing about
// those two messages shows it. So the evidence is taken from all of the animal's anchors.
import ./field { number_in }
import ./layout { Layout, Link }
import ./messages { Message }

// Whether the layout says nothing about reuse, and three of the animal's anchors of the kind show
// it.
pub spec fn seems_reused(layout: Layout, messages: [Message], animal: Int, kind: Int) -> Bool {
  not layout.has_window_line
    and messages.count(
      one => one.name.first() == animal and one.kind == kind and shows_reuse(layout, messages, one)
    ) >= 3
}

spec fn shows_reuse(layout: Layout, messages: [Message], anchor: Message) -> Bool {
  kind = layout.kinds.get(anchor.kind) else return false
  kind.role is :anchor(_)
    and (anchor.outcome is :lost(:reused_identity(_)) or any offset in layout.kinds {
      offset.role is :offset(link, _)
        and messages.count(other => are_named_alike(link, anchor, other)) >= 2
    })
}

// Whether both are recovered anchors of one animal, which the `from` line can't tell apart.
spec fn are_named_alike(link: Link, one: Message, other: Message) -> Bool {
  (:recovered(first), :recovered(second)) = (one.outcome, other.outcome) else return false
  one.kind == link.anchor
    and other.kind == link.anchor
    and one.name.first() == other.name.first()
    and link.anchor_fields.map(field => number_in(field, first.bits))
      == link.anchor_fields.map(field => number_in(field, second.bits))
}
