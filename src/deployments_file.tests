import random

const header = "animal,collar,start,end\n"
const noon = "1970-01-01T12:00:00Z"
const noon_time = 12 * 3600 * billion

fn read(text: Str) -> List<Deployment> { parse(text.bytes).by_animal }

fn mistake(bytes: [u8]) -> Text {
  _ = parse(bytes) catch e { return "{e.line}: {e.message}" }
  "none"
}

test "a header alone is valid" {
  expect read(each(header, header.trim(), ",\n\n{header}  \n, ,\"\"\n")).is_empty()
}

test "a row is read alike however a spreadsheet saved it" {
  lines = each<List<Text>>(
    ["animal,collar,start,end", "Ada B,7,{noon},"],
    [`"end",notes,collar,animal,notes,,,start`, `"","a, ""b""","7",Ada B,#,,,` + noon],
    [` "animal" , collar ," start ",end `, ",,", "  \" Ada B \" , 007 , {noon} , ", ",,,,,,"],
    ["animal,collar,start,end,notes", "Ada B\u{a0},7,{noon},,\"two", "lines\""],
  )
  text = each("", "\u{feff}") + lines.join(each("\n", "\r\n", "\r"))
  expect read(text) == [Deployment { animal: "Ada B", collar: 7, start: noon_time, end: none }]
}

const spaces = [" ", "\u{a0}", "\u{2009}", "\u{202f}", "\u{3000}"]

fn run_of(edit rng: random.Rng, parts: [Str], most: Int) -> Text {
  List.filled_by(rng.below(most + 1), _ => parts[rng.below(parts.size)]).join("")
}

test "any spaces at a cell's ends are ignored, and those within it are kept" (seed: u32) {
  var rng = random.new(seed), written = List<Text>(), cells = List<Text>()
  for _ in 0..5 {
    cell = "a{run_of(edit rng, spaces[..] + [",", `"`, "\n"], 5)}b"
    padded = run_of(edit rng, spaces, 2) + cell + run_of(edit rng, spaces, 2)
    cells.push(cell)
    written.push(
      if cell.bytes.any(c => c is ',' | '"' | '\n') or rng.chance(0.5) {
        "{run_of(edit rng, spaces, 2)}\"{padded.replace(`"`, `""`)}\"{run_of(edit rng, spaces, 2)}"
      } else {
        padded
      }
    )
  }

  expect split("{written.join(",")}\n".repeat(2)).map(row => row.cells) == [cells, cells]
}

fn split_or_mistake(text: Str) -> Text {
  rows = split(text) catch e { return "{e.line}: {e.message}" }
  rows.map(row => "{row.line}|{row.cells.join("|")}").join(";")
}

test "a file is split or refused alike, whichever space it has" (seed: u32) {
  var rng = random.new(seed)
  for _ in 0..20 {
    text = run_of(edit rng, [" ", " ", "\t", `"`, `"a"`, ",", "\n", "a"], 8) + "\n"
    space = spaces[rng.below(spaces.size)]
    expect (text, split_or_mistake(text.replace(" ", space)).replace(space, " "))
      == (text, split_or_mistake(text))
  }
}

test "there are no comments" {
  expect read("{header}#2,7,{noon},")[0].animal == "#2"
  expect mistake("{header}# spring") == "2: expected 4 cells, but found 1"
}

test "a collar may be any number that a field can hold" {
  collar = each<i128>(0, i128(u64.max_value()), i128(Int.min_value()))
  expect read("{header}Ada,{collar},{noon},")[0].collar == collar
}

test "times are exact, in any zone and any year" {
  row = read("{header}Ada,7,1970-01-01T04:00:00-08:00,1970-01-01t12:00:00.000000001z")[0]
  expect row.start == noon_time and row.end == noon_time + 1

  widest = read("{header}Ada,7,0000-01-01T00:00:00Z,9999-12-31T23:59:59.999999999Z")[0]
  expect widest.start == -62_167_219_200_000_000_000 and widest.end == 253_402_300_799_999_999_999
}

test "each of the four columns has to be named just once" {
  name = each("animal", "collar", "start", "end")
  expect mistake(header.replace(name, name.upper_ascii())) == "1: the column `{name}` is missing"
  expect mistake("\n{name} ,{header}") == "2: the column `{name}` is named twice"
}

expect mistake(each("", "\u{feff}", ",,,\n")).starts_with("1: expected a header")

test "a mistake in a row is reported with its line" {
  not_a_time = "expected a time such as 2026-05-01T06:00:00Z, but found"
  (row, message) = each<(Text, Text)>(
    ("Ada,7,{noon},", "expected 5 cells, but found 4"),
    ("Ada,7,{noon},,,", "expected 5 cells, but found 6"),
    (" ,7,{noon},,", "the animal has no name"),
    (",,,,a note", "the animal has no name"),
    ("Ada\t,7,{noon},,", "the animal's name has a control character"),
    ("A\u{85}da,7,{noon},,", "the animal's name has a control character"),
    ("\"A\rda\",7,{noon},,", "the animal's name has a control character"),
    ("Ada,,{noon},,", "expected a collar's number, but found ``"),
    ("Ada,7.0,{noon},,", "expected a collar's number, but found `7.0`"),
    ("Ada,0x7,{noon},,", "expected a collar's number, but found `0x7`"),
    ("Ada,7,,,", "{not_a_time} ``"),
    ("Ada,7,2026-05-01,,", "{not_a_time} `2026-05-01`"),
    ("Ada,7,2026-05-01 06:00:00Z,,", "{not_a_time} `2026-05-01 06:00:00Z`"),
    ("Ada,7,{noon},2026-05-01T06:00:00,", "{not_a_time} `2026-05-01T06:00:00`"),
    ("Ada,7,{noon},1970-01-01T13:00:00+01:00,", "the end isn't after the start"),
    ("Ada,7,{noon},1970-01-01T11:00:00Z,", "the end isn't after the start"),
    ("\"Ada,7,{noon},,", "a quote isn't closed"),
  )
  before = "animal,collar,start,end,notes\r\nBo,1,{noon},,\"two\r\nlines\"\r\n\r\n"
  expect mistake("{before}{row}\r\nCy,2,{noon},,\r\n") == "5: {message}"
}

expect mistake(concat([header, "\nZo", [0xeb], ",7,{noon},"])) == "3: this isn't UTF-8"

test "an overlap gives both lines, and what they share" {
  (row, shared) = each<(Text, Text)>(
    ("Bo,7,1969-01-01T00:00:00Z,", "collar 7"),
    ("Ada,8,2026-01-01T00:00:00Z,", "animal Ada"),
    ("Ada,7,{noon},", "collar 7"),
  )
  expect mistake("{header}Ada,7,{noon},\n\nCy,1,{noon},\n{row}")
    == "5: lines 2 and 5 overlap in time, and both have {shared}"
}

test "a damaged file is read, or refused at one of its lines" (at: u8, cut: u8, noise: List<u8>) {
  whole =
    "{header}\"A, \"\"B\"\"\",7,{noon},2026-01-01T00:00:00Z\r\nBo,7,2026-01-01T00:00:00Z,\n".bytes
  start = at % whole.size
  bytes = concat([whole[..start], noise, whole[min(start + cut % 4, whole.size)..]])
  _ = parse(bytes) catch e {
    expect 1 <= e.line <= bytes.count(byte => byte is '\n' | '\r') + 1
  }
}
