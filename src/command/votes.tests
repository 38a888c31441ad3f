// How the command settles copies: repeated lines, outvoted rounds and strays.
import server/scenarios { CommandResult }
import ./runs {
  caribou_layout, decode, header, run, unchecked_caribou_layout, with_anchor_crc_over,
}

with scenarios

// Fixes 4 and 5 each have two steps, which differ from the other's only in their anchor's number.
fn resting(step_copies: [Int]) -> List<Text> {
  steps = ["87040078000000", "87050078000000", "870410F0001FFF", "870510F0001FFF"]
  var lines = List<Text>()
  for fix in ["470401CD419FCAE71BD0AF", "470501FA419FCAF71BD0B3"] { lines.grow_by(3, fix) }
  for index, step in steps { lines.grow_by(step_copies[index], step) }
  lines
}

test "a damaged copy doesn't confirm itself by being in two downloads" {
  may1 = """
    2026-05-01T06:12:00Z 47011523419FCAE71BD0AF
    2026-05-01T06:13:30Z 47011523419FCAE71BD0AF
    2026-05-02T06:20:00Z 4702155041BFD5D71BCD2B
    """
  may2 = """
    2026-05-01T06:13:30Z 47011523419FCAE71BD0AF
    2026-05-02T08:20:00+02:00 47 02 15 50 41 bf d5 d7 1b cd 2b
    4704157D419FF4631BDDA8
    4704157D419FF4631BDDA8
    """
  files = [("layout", unchecked_caribou_layout()), ("may1", may1), ("may2", may2)]
  expect run("layout may1 may2", files) == CommandResult {
    stdout: """
      {header}7,2026-05-01T06:00:00Z,68.12345,-149.54321,fix collar=7 number=1,,2,none
      7,2026-05-03T06:00:00Z,68.15,-149.51,fix collar=7 number=4,,2,none

      """,
    stderr: """
      lost fix collar=7 number=2 (1 copy): it takes 2 copies to confirm it (see min-copies)
      receptions: 5 voted, 0 stray, 0 unrecognized, 0 unreadable, 2 repeated
      messages: 2 recovered, 1 lost
      positions: 2 placed, 0 withheld

      """,
  }
}

test "a damaged copy doesn't outvote a sound one by being repeated, with a window" {
  lines = List<Text>.filled(3, "2026-05-01T06:12:00Z 47011523419FEAE71BD0AF6D46")
    + ["2026-05-01T06:13:30Z 47011523419FCAE71BD0AF6D46"]
  result = decode(caribou_layout("window 3d"), lines)
  expect result.exit_code == 0 and result.stdout == """
    {header}7,2026-05-01T06:00:00Z,68.12345,-149.54321,fix collar=7 number=1 heard 2026-05-01T06:13:30Z,,2,broke tie

    """
  expect result.stderr.contains("0 unreadable, 2 repeated\n")
}

test "one round doesn't outvote another under a CRC that leaves out some fields" {
  lines = [
    "47010000019F0A031CA4E0FA5E", "47010000019F0A031CA4E0FA5E", "47012D0001A831C325CCA0269A",
    "8701007800A00A7D51",
  ]
  settings = each("", "min-copies 1")
  result = decode(with_anchor_crc_over("number..lon", settings), lines)
  expect result.exit_code == 0 and result.stdout == header
  expect result.stderr.lines()[..2] == [
    "lost fix collar=7 number=1 (3 copies): two different messages have this identity (see window)",
    "withheld step collar=7 anchor=1 index=0: its anchor (fix collar=7 number=1) couldn't be recovered",
  ]
}

// The odd copy of fix 1 has another longitude, and that of fix 2 has another time.
test "a copy that only differs outside the CRC is outvoted" {
  lines = [
    "47010001E19F0A031CA4E09377", "47010001E19F0A031CA4E09377", "47010001E19F0A031CA4B59377",
    "8701007800A00A7D51",
    "47020018619F1D4B1C8EB26B1C", "47020018619F1D4B1C8EB26B1C", "47021698619F1D4B1C8EB2105B",
    "87020078FDBFDBDAA3",
  ]
  result = decode(with_anchor_crc_over("collar..minutes"), lines)
  expect result.exit_code == 0 and result.stdout == """
    {header}7,2026-01-01T01:00:00Z,68,-149,fix collar=7 number=1,,3,passed
    7,2026-01-01T03:00:00Z,68.001,-148.999,step collar=7 anchor=1 index=0,fix collar=7 number=1,1,passed

    """
  expect result.stderr.lines()[0]
    == "lost fix collar=7 number=2 (3 copies): two different messages have this identity (see window)"
}

test "a resting animal's steps aren't dropped as strays of those with a few more copies" {
  result = decode(unchecked_caribou_layout(), resting([11, 10, 11, 3]))
  expect result.exit_code == 0 and result.stdout == """
    {header}7,2026-01-11T06:00:00Z,68.12345,-149.54321,fix collar=7 number=4,,3,none
    7,2026-01-11T08:00:00Z,68.12345,-149.54321,step collar=7 anchor=4 index=0,fix collar=7 number=4,11,none
    7,2026-01-11T10:00:00Z,68.12355,-149.54331,step collar=7 anchor=4 index=1,fix collar=7 number=4,11,none
    7,2026-01-12T06:00:00Z,68.12349,-149.54317,fix collar=7 number=5,,3,none
    7,2026-01-12T08:00:00Z,68.12349,-149.54317,step collar=7 anchor=5 index=0,fix collar=7 number=5,10,none
    7,2026-01-12T10:00:00Z,68.12359,-149.54327,step collar=7 anchor=5 index=1,fix collar=7 number=5,3,none

    """
  expect result.stderr.contains(" 0 stray")
}

test "without a checksum, three copies are strays of twelve, and two of three" {
  result = decode(unchecked_caribou_layout(), resting([12, 3, 3, 2]))
  expect result.exit_code == 0 and result.stdout == """
    {header}7,2026-01-11T06:00:00Z,68.12345,-149.54321,fix collar=7 number=4,,3,none
    7,2026-01-11T08:00:00Z,68.12345,-149.54321,step collar=7 anchor=4 index=0,fix collar=7 number=4,12,none
    7,2026-01-11T10:00:00Z,68.12355,-149.54331,step collar=7 anchor=4 index=1,fix collar=7 number=4,3,none
    7,2026-01-12T06:00:00Z,68.12349,-149.54317,fix collar=7 number=5,,3,none

    """
  expect result.stderr.contains(" 5 stray")
}

test "a sum breaks a tie that has one answer, but doesn't confirm a lone copy" {
  layout = caribou_layout().replace("crc  16 poly 0x1021 init 0xffff", "sum 8")
  lines = [
    "47010001E1DF0A031CA4E076", "47010001E19F0A031EA4E076", "470600DAC199B0671A4A0F0B",
    "470600DAC1B990671A4A0F0B", "4718011941A693031DFB111F",
  ]
  expect decode(layout, lines) == CommandResult {
    stdout: """
      {header}7,2026-01-01T01:00:00Z,68,-149,fix collar=7 number=1,,2,broke tie

      """,
    stderr: """
      lost fix collar=7 number=6 (2 copies): the vote is tied on 2 bits
      lost fix collar=7 number=24 (1 copy): it takes 2 copies to confirm it (see min-copies)
      receptions: 5 voted, 0 stray, 0 unrecognized, 0 unreadable
      messages: 1 recovered, 2 lost
      positions: 1 placed, 0 withheld

      """,
  }
}

test "without a checksum, an unlike copy loses a message only if it tips the vote" {
  lines = [
    "47010001E19F0A031CA4E0", "47010001E19F0A011CA4E0", "47011E84814FB180002329",
    "470600DAC199B0671A4A0F", "470600DAC199B0671A4A0F", "4706249F01499C07FFFCF7",
  ]
  expect decode(unchecked_caribou_layout(), lines) == CommandResult {
    stdout: """
      {header}7,2026-01-05T20:40:00Z,67.12345,-150.54321,fix collar=7 number=6,,3,none

      """,
    stderr: """
      lost fix collar=7 number=1 (3 copies): copies that look like another message decided the vote
      receptions: 6 voted, 0 stray, 0 unrecognized, 0 unreadable
      messages: 1 recovered, 1 lost
      positions: 1 placed, 0 withheld

      """,
  }
}
