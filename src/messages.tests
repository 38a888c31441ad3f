import ./samples { Collar, as_lines, flip, heard_on }

const checked = Collar {}
const unchecked = Collar { check: none }

pub fn gathered(layout: Layout, lines: [Text]) -> Gathered {
  gather(layout, receptions.parse(as_lines(lines), layout.window.needs_times()).receptions)
}

// Each message's bits, or why it was lost.
pub fn outcomes(layout: Layout, lines: [Text]) -> List<Text> {
  gathered(layout, lines).messages.map(message => match message.outcome {
    :recovered(recovered) => bits.to_hex(recovered.bits)
    :lost(:tied(_)) => "tied"
    :lost(:fails_checksum) => "fails checksum"
    :lost(:too_few_copies(_)) => "too few copies"
    :lost(:too_unlike(_)) => "too unlike"
    :lost(:reused_identity(_)) => "reused identity"
    :lost(:tipped(_)) => "tipped"
  })
}

test "copies are grouped by their kind, animal and identifying fields" {
  first = checked.fix(1, 60, 100, 200)
  second = checked.fix(2, 90, 300, 400)
  other_animal = Collar { id: 8 }.fix(1, 60, 100, 200)
  battery = checked.battery(1)
  lines = [other_animal, flip(first, [20]), second, flip(first, [50]), battery, flip(first, [99])]
  expect outcomes(checked.layout(), lines) == [first, second, battery, other_animal]
}

test "padding takes no part in the vote" {
  battery = unchecked.battery(1)
  expect outcomes(unchecked.layout(), [battery, flip(battery, [23])]) == [battery]
}

test "a reception of the wrong length or type is unrecognized" {
  fix = checked.fix(1, 60, 100, 200)
  found = gathered(checked.layout(), [each(fix + "0", "{fix[1..]}", flip(fix, [1]))])
  expect found.messages.is_empty() and found.unrecognized.size == 1
}

test "a window keeps apart the messages that have had one number" {
  early = checked.fix(1, 60, 6_100_000, 200)
  late = checked.fix(1, 9000, 5_500_000, 9000)
  lines = [heard_on(6, late), heard_on(3, flip(early, [20])), heard_on(1, flip(early, [30]))]
  expect outcomes(checked.layout("window 2d"), lines) == [early, late]
}
