// What a layout file declares. The notation module reads one.
import ./bits { Bits }
import ./checksum { Checksum }
import ./field { Field }

pub data Layout { epoch: Moment, window: Window, min_copies: Int?, kinds: List<Kind> }

// What the `window` line says about a collar's numbers.
pub type Window =
  | unstated                   // There is no such line, so offsets are withheld if reuse shows.
  | never_reused               // It's `window none`, so reuse isn't looked for.
  | lasting(length: Duration)  // An anchor and its offsets are all heard within this long.

// Only a length is measured against the times of receptions, and then each has to have one.
pub fn Window.needs_times(self) -> Bool { self is :lasting(_) }

pub spec fn heard_together(first: Moment?, second: Moment?, window: Window) -> Bool {
  :lasting(limit) = window else return true
  first is some(a) and second is some(b) and max(a, b) - min(a, b) <= limit
}

// Whether two things were heard close enough together for a number to mean the same in both.
pub fn within_window(window: Window, first: Moment?, second: Moment?) -> Bool {
  :lasting(limit) = window else return true
  (some(a), some(b)) = (first, second) else return false
  a - b <= limit and b - a <= limit
}

// One kind of message.
pub data Kind {
  name: Text,
  size: Size,  // in bits
  role: Role,
  animal: Field,
  constants: List<Field>,
  naming: List<Field>,  // the fields that tell one message from another, beginning with the animal
  identifying: List<Int>,  // the positions of their bits, and of the constants'
  checksum: Checksum?,
}
  where naming.first() == animal
    and animal.is_plain()
    and every position in animal.span.start..animal.span.start + animal.span.width {
      identifying.has(position)
    }

pub type Role = anchor(PositionFields) | offset(Link, List<PositionFields>) | other

// How an offset names its anchor. Each of its own fields has to equal the matching one of the
// anchor's, and the two messages have to be from the same animal.
pub data Link {
  anchor: Size,  // the anchor's kind
  anchor_fields: List<Field>,
  own_fields: List<Field>,
}

pub data PositionFields {
  time: Field,
  latitude: Field,
  longitude: Field,
  flags: List<Field>,  // fields in no position, which can mark the whole message as having no fix
}

// Whether a reception of this many bits is the right length. A receiver pads a message to a whole
// hex digit or a whole byte.
pub fn Kind.fits(self, size: Int) -> Bool { size == @size.round_up(4) or size == @size.round_up(8) }

pub fn Kind.matches(self, received: Bits) -> Bool {
  @fits(received.size) and @constants.all(field => field.constant == field.span.read(received))
}

pub fn Kind.identity(self, message: [Bool]) -> Bits {
  @identifying.map(position => message[position])
}

pub fn Kind.passes_checksum(self, message: [Bool]) -> Bool { @checksum?.passes(message) else true }

const min_strong_width = 8

// Whether one copy that passes the checksum is good evidence that the message was sent. Heavy
// damage seldom passes a byte or more that covers every field, and light damage has to fail it too.
pub fn Kind.has_strong_checksum(self) -> Bool {
  checksum = @checksum else return false
  checksum.stored.width >= min_strong_width
    and checksum.covered.size + checksum.stored.width == @size
    and checksum.catches_pairs()
}

// How many copies it takes to rule out that a message is one damaged copy of another.
pub fn Kind.copies_to_confirm(self) -> Int {
  if @has_strong_checksum() { 1 } else { 2 }
}

// Whether some reception would match both kinds.
pub fn Kind.overlaps(self, other: Kind) -> Bool {
  if not @fits(other.size.round_up(4)) and not @fits(other.size.round_up(8)) { return false }
  theirs = other.constant_bits()
  @constant_bits().all((position, bit) => theirs.get(position) != (not bit))
}

fn Kind.constant_bits(self) -> Map<Int, Bool> {
  var bits = Map<Int, Bool>()
  for field in @constants {
    value = field.constant else panic("a constant has a value")
    for position in field.span.positions() {
      bits[position] = ((value >> (field.span.end() - 1 - position)) & 1) == 1
    }
  }

  bits
}
