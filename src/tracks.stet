// Turns recovered messages into each animal's track.
import ./layout { Layout, PositionFields }
import ./messages { Message }
import ./position { Position, Shift }

// `message` is an index into the messages.
pub data Point { animal: i128, position: Position, message: Size }

// A position of a recovered message that isn't in the track.
pub data Withheld { message: Size, reason: Reason }

pub type Reason = no_fix | impossible

pub data Tracks { points: List<Point> = [], withheld: List<Withheld> = [] }

pub fn build(layout: Layout, messages: [Message]) -> Tracks {
  var tracks = Tracks {}
  for index, message in messages {
    :recovered(recovered) = message.outcome else continue
    :anchor(fields) = layout.kinds[message.kind].role else continue
    place = locate(position.origin(layout.epoch), fields, recovered.bits) catch reason {
      tracks.withheld.push(Withheld { message: index, reason })
      continue
    }

    tracks.points.push(Point { animal: message.animal(), position: place, message: index })
  }

  tracks.points.sort_by(point => (point.animal, point.position.time))
  tracks
}

fn locate(from: Position, fields: PositionFields, message: [Bool]) -> Position {
  shift = Shift.read(fields, message) else fail Reason.no_fix
  from.shifted(shift) else fail Reason.impossible
}
