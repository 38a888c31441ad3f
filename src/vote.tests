fn binary(digits: Str) -> Bits { digits.bytes.map(digit => digit == '1') }

fn tally_of(copies: [Str]) -> Text {
  var text = ""
  for bit in tally(copies.map(digits => binary(digits)), copies[0].size) {
    text.add(if bit is some(value) { "{Int(value)}" } else { "?" })
  }

  text
}

test "the vote mends a message of which no copy is whole" {
  expect tally_of(["0011", "1111", "1001"]) == "1011"
}

test "an even split is left open" {
  expect tally_of(["1010", "1001"]) == "10??"
  expect tally_of(["10", "11", "01", "11"]) == "11"
}
