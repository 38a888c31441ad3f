// The lines of a layout file, split into words.
import ./bits { Width, all_ones }

pub data LayoutError { line: Int?, message: Text }

pub data Statement { line: Int, keyword: Text, words: List<Text> }

// Leaves out comments and blank lines.
pub fn split(text: Str) -> List<Statement> {
  var statements = List<Statement>()
  for index, line in text.replace("\r\n", "\n").replace("\r", "\n").lines() {
    words: List<Text> = line.cut('#').0.words().map(word => "{word}")
    keyword = words.first() else continue
    statements.push(Statement { line: index + 1, keyword, words: words[1..] })
  }

  statements
}

// Returns the statement with this keyword, which may not be given twice.
pub fn at_most_one(statements: [Statement], keyword: Str) -> Statement? {
  found = statements.filter(statement => statement.keyword == keyword)
  if found.get(1) is some(second) { fail second.error("`{keyword}` is given twice") }
  found.first()
}

pub fn Statement.error(self, message: Str) -> LayoutError { LayoutError { line: @line, message } }

pub fn Statement.expected(self, form: Str) -> LayoutError { @error("expected `{@keyword} {form}`") }

// Reads the words after the first two as options. A flag's value is empty.
pub fn Statement.options(self, with_value: [Str], flags: [Str]) -> Map<Text, Text> {
  var options = Map<Text, Text>(), at = 2
  while @words.get(at) is some(name) {
    if options.has(name) { fail @error("`{name}` is given twice") }
    if flags.has(name) {
      options[name] = ""
      at += 1
    } else if with_value.has(name) {
      options[name] = @words.get(at + 1) else fail @error("`{name}` needs a value")
      at += 2
    } else {
      known = "{with_value.join(", ")}{flags.map(flag => ", {flag}").join("")}"
      fail @error("`{name}` isn't an option here. The options are: {known}")
    }
  }

  options
}

pub fn Statement.width(self, word: Str) -> Width {
  if word.parse_digits(10) is some(number) and Width.of(number) is some(width) { return width }
  fail @error("expected a width from 1 to 64 bits, but found `{word}`")
}

// Reads an option's value, if it was given, as a number that fits in `width` bits.
pub fn Statement.pattern(self, given: Str?, width: Width) -> u64? {
  word = try given
  if parse_unsigned(word) is some(number) and number <= all_ones(width) { return number }
  fail @error("expected a number from 0 to {all_ones(width)}, but found `{word}`")
}

// Reads a number in decimal, in hex after 0x, or in binary after 0b.
fn parse_unsigned(word: Str) -> u64? {
  radix = if word.starts_with("0x") { 16 } else if word.starts_with("0b") { 2 } else { 10 }
  digits = if radix == 10 { word.bytes } else { word.bytes[2..] }
  if digits.is_empty() { return none }

  var number: u64 = 0
  for digit in digits {
    number = try (try number.checked_mul(u64(radix))).checked_add(u64(try digit.to_digit(radix)))
  }

  number
}

expect split("\n# a comment\n  field a\t8 # another\r\n")
  == [Statement { line: 3, keyword: "field", words: ["a", "8"] }]

expect ["10", "0x10", "0b10"].map(word => parse_unsigned(word)) == [10, 16, 2]
expect parse_unsigned("0xFFFFffffFFFFffff") == u64.max_value()
expect parse_unsigned(each("", "0x", "0b2", "-1", "0x10000000000000000")) is none
