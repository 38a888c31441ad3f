// Reads a layout file. README.md describes the notation.
import time
import ./bits { Span }
import ./checksum { Checksum, Method }
import ./field { Field, Scale, Sign }
import ./layout { Kind, Layout, Link, PositionFields, Role, Window }
import ./statement { LayoutError, Statement, at_most_one }

const headings: List<Text> = ["anchor", "offset", "other"]
const setting_keywords: List<Text> = ["epoch", "window", "min-copies"]
const kind_keywords: List<Text> = ["field", "checksum", "animal", "identify", "from", "position"]

// The lines that describe one kind of message, and the bits that they lay out.
type Section {
  heading: Statement,
  name: Text,
  body: List<Statement> = [],
  fields: List<Field> = [],
  stored_checksum: Span? = none,
  size: Size = 0,
}

pub fn parse(text: Str) -> Layout {
  var settings = List<Statement>(), sections = List<Section>()
  for line in statement.split(text) {
    if headings.has(line.keyword) {
      [name] = line.words else fail line.expected("NAME")
      check_name(line, name, sections.map(section => section.name))
      sections.push(Section { heading: line, name })
    } else if setting_keywords.has(line.keyword) {
      if not sections.is_empty() { fail line.error("`{line.keyword}` goes above the messages") }
      settings.push(line)
    } else if kind_keywords.has(line.keyword) {
      edit section = sections.last() else fail line.error("expected a line such as `anchor NAME`")
      section.add(line)
    } else {
      fail line.error("`{line.keyword}` isn't a keyword")
    }
  }

  if not sections.any(section => section.heading.keyword == "anchor") {
    fail LayoutError { line: none, message: "there is no `anchor` message" }
  }

  var kinds = List<Kind>()
  for section in sections {
    kind = section.kind(sections)
    if kinds.first_where(earlier => earlier.overlaps(kind)) is some(twin) {
      advice = "Give each a field with its own value, as in `field type 2 = 1`"
      fail section.heading.error("`{kind.name}` can't be told from `{twin.name}`. {advice}")
    }

    kinds.push(kind)
  }

  Layout {
    epoch: parse_epoch(settings),
    window: parse_window(settings),
    min_copies: parse_min_copies(settings),
    kinds,
  }
}

// Names are printed in CSV cells and in the account, so they are kept plain.
fn check_name(line: Statement, name: Str, taken: [Text]) {
  if not name[0].is_letter()
      or not name.bytes.all(c => c.is_letter() or c is '0'..='9' | '_' | '-') {
    fail line.error("`{name}` isn't a name. Use a letter, and then letters, digits, _ or -")
  }

  if taken.any(other => other == name) { fail line.error("the name `{name}` is used twice") }
}

fn parse_epoch(settings: [Statement]) -> Moment {
  line = at_most_one(settings, "epoch") else return Moment.epoch()
  if line.words is [word] and time.parse(word) is some(epoch) { return epoch }
  fail line.expected("2026-01-01T00:00:00Z")
}

fn parse_window(settings: [Statement]) -> Window {
  line = at_most_one(settings, "window") else return :unstated
  if line.words is ["none"] { return :never_reused }
  if line.words is [word] and time.parse_duration(word) is some(length) and length > 0s {
    return :lasting(length)
  }

  fail line.error("expected a length of time, as in `window 36h` or `window 5d`, or `window none`")
}

fn parse_min_copies(settings: [Statement]) -> Int? {
  line = try at_most_one(settings, "min-copies")
  if line.words is [word] and word.parse_digits(10) is some(count) and count >= 1 { return count }
  fail line.error("expected `min-copies N`, where N is at least 1")
}

fn Section.add(edit self, line: Statement) {
  if line.keyword == "field" {
    [name, width, ..] = line.words else fail line.expected("NAME WIDTH")
    check_name(line, name, @fields.map(field => field.name))
    span = @next_span(line.width(width))
    @fields.push(parse_field(line, name, span))
  } else if line.keyword == "checksum" {
    [_, width, ..] = line.words else fail line.expected("METHOD WIDTH")
    @stored_checksum = @next_span(line.width(width))
  }

  @body.push(line)
}

fn Section.next_span(edit self, width: bits.Width) -> Span {
  span = Span { start: @size, width }
  @size += width
  span
}

fn parse_field(line: Statement, name: Str, span: Span) -> Field {
  signs: List<(Str, Sign)> = [
    ("unsigned", :unsigned),
    ("signed", :twos_complement),
    ("sign-magnitude", :sign_magnitude),
  ]
  options = line.options(["=", "scale", "plus", "missing"], signs.map(sign => sign.0))
  var field = Field { name, span }
  match signs.filter(sign => options.has(sign.0)) {
    [] => {}
    [(_, sign)] => field.sign = sign
    else => fail line.error("a field has only one kind of sign")
  }

  if options.get("scale") is some(word) {
    field.scale = Scale.parse(word)
      else fail line.error("`{word}` isn't a scale, such as 60, 0.00001 or 180/8388608")
  }

  if options.get("plus") is some(word) {
    amount = Bias.read(word) else fail line.error("`{word}` isn't a number of up to 9 places")
    field.plus = amount.units
  }

  field.constant = line.pattern(options.get("="), span.width)
  field.missing = line.pattern(options.get("missing"), span.width)
  field
}

type Bias = Decimal(9)

fn Section.field(self, line: Statement, name: Str) -> Field {
  @fields.first_where(field => field.name == name)
    else fail line.error("`{@name}` has no field named `{name}`")
}

fn Section.required(self, keyword: Str) -> Statement {
  at_most_one(@body, keyword) else fail @heading.error("`{@name}` has no `{keyword}` line")
}

fn Section.animal(self) -> Field {
  line = @required("animal")
  [name] = line.words else fail line.expected("FIELD")
  animal = @field(line, name)
  if not animal.is_plain() {
    fail line.error("`{name}` says whose track this is, so it can't have a `scale` or a `plus`")
  }

  animal
}

fn Section.kind(self, sections: [Section]) -> Kind {
  animal = @animal()
  constants = @fields.filter(field => field.constant is not none)
  line = @required("identify")
  if line.words.is_empty() { fail line.expected("FIELD...") }

  // Copies from two animals, or of two kinds, are never the same message.
  var naming: List<Field> = [animal]
  for name in line.words { naming.push_unique(@field(line, name)) }
  var identifying = (constants + naming).flat_map(field => field.span.positions()).sorted()
  identifying.dedup()
  Kind {
    name: @name,
    size: @size,
    role: @role(sections),
    animal,
    constants,
    naming,
    identifying,
    checksum: @checksum(),
  }
}

fn Section.role(self, sections: [Section]) -> Role {
  match @heading.keyword {
    "anchor" => {
      @forbid("from")
      :anchor(@position(@required("position")))
    }
    "offset" => {
      lines = @body.filter(line => line.keyword == "position")
      if lines.is_empty() { fail @heading.error("`{@name}` has no `position` line") }
      :offset(@link(sections), lines.map(line => @position(line)))
    }
    else => {
      @forbid("from")
      @forbid("position")
      :other
    }
  }
}

fn Section.forbid(self, keyword: Str) {
  line = @body.first_where(line => line.keyword == keyword) else return
  fail line.error("an `{@heading.keyword}` message can't have a `{keyword}` line")
}

fn Section.link(self, sections: [Section]) -> Link {
  line = @required("from")
  form = "ANCHOR ITS_FIELD=OWN_FIELD..."
  [name, _, ..] = line.words else fail line.expected(form)
  index = sections.find_where(
    section => section.name == name and section.heading.keyword == "anchor"
  ) else fail line.error("there is no anchor named `{name}`")
  anchor = sections[index]
  check_comparable(line, anchor.animal(), @animal())

  var link = Link { anchor: index, anchor_fields: [], own_fields: [] }
  for pair in line.words[1..] {
    (anchor_name, some(own_name)) = pair.cut('=') else fail line.expected(form)
    anchor_field = anchor.field(line, anchor_name)
    own_field = @field(line, own_name)
    check_comparable(line, anchor_field, own_field)
    link.anchor_fields.push(anchor_field)
    link.own_fields.push(own_field)
  }

  link
}

// An offset that held only the low bits of its anchor's number, say, would match the wrong anchor.
fn check_comparable(line: Statement, anchor_field: Field, own_field: Field) {
  if own_field.is_coded_like(anchor_field) { return }
  fail line.error(
    "`{own_field.name}` needs the same width, sign and scale as the anchor's `{anchor_field.name}`"
  )
}

fn Section.position(self, line: Statement) -> PositionFields {
  [time_name, latitude, longitude] = line.words else fail line.expected("TIME LATITUDE LONGITUDE")
  PositionFields {
    time: @field(line, time_name),
    latitude: @field(line, latitude),
    longitude: @field(line, longitude),
    flags: @fields.filter(field => field.missing is not none and not @is_in_a_position(field)),
  }
}

fn Section.is_in_a_position(self, field: Field) -> Bool {
  @body.any(line => line.keyword == "position" and line.words.has(field.name))
}

fn Section.checksum(self) -> Checksum? {
  line = try at_most_one(@body, "checksum")
  stored = try @stored_checksum
  name = line.words[0]
  options = match name {
    "crc" => line.options(["poly", "init", "xorout", "over"], ["reflect"])
    "xor" | "sum" => line.options(["word", "init", "xorout", "over"], [])
    else => fail line.error("`{name}` isn't a checksum. The methods are crc, sum and xor")
  }

  covered = @covered_fields(line, options.get("over")).flat_map(field => field.span.positions())
  method: Method = if name == "crc" {
    poly =
      line.pattern(options.get("poly"), stored.width) else fail line.error("a CRC needs a `poly`")
    if poly % 2 == 0 {
      fail line.error("`poly` has to be odd. Write it unreflected, as in 0x1021")
    }

    if options.has("reflect") and covered.size % 8 != 0 {
      fail line.error("`reflect` needs whole bytes, but the checksum covers {covered.size} bits")
    }

    :crc(poly, options.has("reflect"))
  } else {
    word = if options.get("word") is some(given) { line.width(given) } else { stored.width }
    if word > stored.width { fail line.error("`word` is wider than the checksum") }
    if name == "xor" { :xor(word) } else { :sum(word) }
  }

  Checksum {
    stored,
    covered,
    method,
    init: line.pattern(options.get("init"), stored.width) else 0,
    xorout: line.pattern(options.get("xorout"), stored.width) else 0,
  }
}

fn Section.covered_fields(self, line: Statement, over: Str?) -> List<Field> {
  range = over else return @fields
  (first, some(last)) = range.cut_text("..") else fail line.error("expected `over FIRST..LAST`")
  start = @field(line, first).span.start
  end = @field(line, last).span.start
  if end < start { fail line.error("`{last}` comes before `{first}`") }
  @fields.filter(field => start <= field.span.start <= end)
}
