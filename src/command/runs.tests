// Runs the real main on a simulated machine, for main.tests and the other tests in this folder.
import server/scenarios { CommandResult, run_command }
import ../main

pub const header = "animal,time,latitude,longitude,message,anchor,copies,checksum\n"

// Runs one command on a new machine that has these files.
pub fn run(arguments: Str, files: [(Str, Text)], input: Str = "") -> CommandResult {
  var result = CommandResult {}
  scenarios.run(
    main.main,
    autostart: false,
    files: files.map(file => (file.0, file.1.bytes)),
    () => { result = run_command(arguments, input: input) },
  )

  result
}

// Runs the command with the lines on standard input. Any deployments are in the file d.csv.
pub fn decode(
  layout: Str,
  lines: [Str],
  deployments: Str? = none,
  no_duplicates: Bool = false,
) -> CommandResult {
  var options = "", files: List<(Str, Text)> = [("layout", layout)]
  if no_duplicates { options.add("--no-duplicates ") }
  if deployments is some(text) {
    options.add("--deployments d.csv ")
    files.push(("d.csv", text))
  }

  run("{options}layout", files, lines.join("\n"))
}

const examples = embed "../../examples/"

// The text of a file in examples/.
pub fn example(name: Str) -> Text {
  (_, bytes) = examples.first_where(file => file.0 == name) else panic("there is no {name}")
  bytes.utf8_lossy()
}

// README.md's layout, with any other settings above it.
pub fn caribou_layout(settings: Str = "") -> Text { "{settings}\n{example("caribou.layout")}" }

pub fn unchecked_caribou_layout() -> Text { caribou_layout().replace("checksum", "#") }

pub fn with_anchor_crc_over(fields: Str, settings: Str = "") -> Text {
  (anchor, some(offset)) =
    caribou_layout(settings).cut_text("offset step") else panic("it has both")
  "{anchor.replace("init 0xffff", "init 0xffff over {fields}")}offset step{offset}"
}

// Each step has a second position.
pub fn two_position_layout() -> Text {
  caribou_layout().replace(
    "field east    12 signed scale 0.0001",
    """
      field east 12 signed scale 0.0001
      field later 12 scale 60
      field north2 12 signed scale 0.0001
      field east2 12 signed scale 0.0001
      """,
  ) + "position later north2 east2"
}

// A step's time is in tenths of a millisecond.
pub fn fine_step_layout() -> Text { caribou_layout().replace("12 scale 60", "12 scale 0.0001") }
