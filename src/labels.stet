// What the track and the account call messages and positions. They are named by what they hold,
// since a line number would change with the order of the input.
import ./anchors { AnchorKey }
import ./layout { Layout, Role }
import ./messages { Message, Title }
import ./position { moment_text }

pub fn label(layout: Layout, title: Title) -> Text {
  kind = layout.kinds[title.kind]
  var text = copy kind.name
  for index, field in kind.naming { text.add(" {field.name}={title.name[index]}") }
  if title.heard is some(heard) { text.add(" heard {moment_text(heard)}") }
  text
}

pub fn position_label(layout: Layout, message: Message, slot: Size) -> Text {
  has_several = layout.kinds[message.kind].role is :offset(_, slots) and slots.size > 1
  which = if has_several { ", position {slot + 1}" } else { "" }
  "{label(layout, message.title())}{which}"
}

pub fn anchor_label(layout: Layout, role: Role, key: AnchorKey) -> Text {
  :offset(link, _) = role else panic("only an offset has an anchor")
  kind = layout.kinds[link.anchor]
  var text = "{kind.name} {kind.animal.name}={key.collar}"
  for index, field in link.anchor_fields { text.add(" {field.name}={key.values[index]}") }
  text
}
