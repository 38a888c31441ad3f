// The command with --no-duplicates.
import server/scenarios { CommandResult }
import ./runs { caribou_layout, decode, fine_step_layout, header, two_position_layout }

with scenarios

// The step reaches the time of the next fix.
const overlapping = [
  "47011523419FCAE71BD0AF6D46", "870152D0064F38E768", "870152D0064F38E768", "870152D0064F38E768",
  "47021539C19FDA971BC8E28E24",
]

const first_fix = "7,2026-05-01T06:00:00Z,68.12345,-149.54321,fix collar=7 number=1,,1,passed\n"
const second_fix = "7,2026-05-01T18:00:00Z,68.13349,-149.56318,fix collar=7 number=2,,1,passed\n"

test "with --no-duplicates, an anchor's position displaces an offset's" {
  expect decode(caribou_layout(), overlapping, no_duplicates: true) == CommandResult {
    stdout: "{header}{first_fix}{second_fix}",
    stderr: """
      withheld step collar=7 anchor=1 index=5: same time as fix collar=7 number=2
      receptions: 5 voted, 0 stray, 0 unrecognized, 0 unreadable
      messages: 3 recovered, 0 lost
      positions: 2 placed, 1 withheld

      """,
  }
}

test "without --no-duplicates, two positions at one time are both listed" {
  result = decode(caribou_layout(), overlapping)
  expect result.exit_code == 0 and result.stdout == """
    {header}{first_fix}{second_fix}7,2026-05-01T18:00:00Z,68.13345,-149.56321,step collar=7 anchor=1 index=5,fix collar=7 number=1,3,passed

    """
  expect result.stderr.ends_with("positions: 3 placed, 0 withheld\n")
}

test "a duplicate and the position that was kept are named with their numbers" {
  lines = [
    "47011523419FCAE71BD0AF6D46", "87010000000000078024F90926C", "87010000000000078024F90926C",
    "87011078024F900F0032FA6F519", "87011078024F900F0032FA6F519", "87011078024F900F0032FA6F519",
    "870120F0032FA6168047FC0BF88",
  ]
  result = decode(two_position_layout(), lines, no_duplicates: true)
  expect result.exit_code == 0 and result.stdout == """
    {header}{first_fix}7,2026-05-01T08:00:00Z,68.12705,-149.55441,step collar=7 anchor=1 index=1,fix collar=7 number=1,3,passed
    7,2026-05-01T10:00:00Z,68.12845,-149.55221,step collar=7 anchor=1 index=1,fix collar=7 number=1,3,passed
    7,2026-05-01T12:00:00Z,68.13055,-149.54961,step collar=7 anchor=1 index=2,fix collar=7 number=1,1,passed

    """
  expect result.stderr.lines()[..3] == [
    "withheld step collar=7 anchor=1 index=0, position 1: same time as fix collar=7 number=1",
    "withheld step collar=7 anchor=1 index=0, position 2: "
      + "same time as step collar=7 anchor=1 index=1, position 1",
    "withheld step collar=7 anchor=1 index=2, position 1: "
      + "same time as step collar=7 anchor=1 index=1, position 2",
  ]
}

test "of four positions at one time, the better message's first is kept" {
  lines = [
    "47011523419FCAE71BD0AF6D46", "8701107800A00A07800B00B3764", "87012078024F90078FD8F6AE1C0",
    "87012078024F90078FD8F6AE1C0",
  ]
  result = decode(two_position_layout(), lines, no_duplicates: true)
  expect result.exit_code == 0 and result.stdout == """
    {header}{first_fix}7,2026-05-01T08:00:00Z,68.12705,-149.55441,step collar=7 anchor=1 index=2,fix collar=7 number=1,2,passed

    """
  expect result.stderr.count("same time as step collar=7 anchor=1 index=2, position 1\n") == 3
  expect result.stderr.ends_with("positions: 2 placed, 3 withheld\n")
}

test "an anchor that loses its row still places its offsets" {
  lines = [
    "47011523419FCAE71BD0AF6D46", "87010078024F90314E", "47021523419FCBC31BD060A3C4",
    "47021523419FCBC31BD060A3C4",
  ]
  result = decode(caribou_layout(), lines, no_duplicates: true)
  expect result.exit_code == 0 and result.stdout == """
    {header}7,2026-05-01T06:00:00Z,68.124,-149.544,fix collar=7 number=2,,2,passed
    7,2026-05-01T08:00:00Z,68.12705,-149.55441,step collar=7 anchor=1 index=0,fix collar=7 number=1,1,passed

    """
  expect result.stderr.lines()[0]
    == "withheld fix collar=7 number=1: same time as fix collar=7 number=2"
}

test "of duplicates with as many copies, the message that came in first is kept" {
  lines = [
    "2026-05-01T06:10:00Z 47011523419FCAE71BD0AF6D46",
    "2026-05-01T08:10:00Z 87011078024F903514",
    "2026-05-01T08:20:00Z 87011078024F903514",
    "2026-05-01T10:10:00Z 87010078023F921955",
    "2026-05-01T10:20:00Z 87010078023F921955",
  ]
  result = decode(caribou_layout("window 2d"), lines, no_duplicates: true)
  expect result.exit_code == 0 and result.stdout == """
    {header}7,2026-05-01T06:00:00Z,68.12345,-149.54321,fix collar=7 number=1 heard 2026-05-01T06:10:00Z,,1,passed
    7,2026-05-01T08:00:00Z,68.12705,-149.55441,step collar=7 anchor=1 index=1 heard 2026-05-01T08:20:00Z,fix collar=7 number=1 heard 2026-05-01T06:10:00Z,2,passed

    """
  expect result.stderr.lines()[0]
    == "withheld step collar=7 anchor=1 index=0 heard 2026-05-01T10:20:00Z: "
      + "same time as step collar=7 anchor=1 index=1 heard 2026-05-01T08:20:00Z"
}

test "a deployment counts only the rows that are kept" {
  lines = [
    "47011523419FCAE71BD0AF6D46", "870100000010011581", "87011078024F903514", "87011078024F903514",
    "87012078024F9039FA",
  ]
  deployed = "animal,collar,start,end\nAda,7,2026-05-01T07:00:00Z,\n"
  expect decode(caribou_layout(), lines, deployments: deployed, no_duplicates: true)
    == CommandResult {
      stdout: """
        {header}Ada,2026-05-01T08:00:00Z,68.12705,-149.55441,step collar=7 anchor=1 index=1,fix collar=7 number=1,2,passed

        """,
      stderr: """
        withheld fix collar=7 number=1: collar 7 wasn't on an animal at 2026-05-01T06:00:00Z
        withheld step collar=7 anchor=1 index=0: collar 7 wasn't on an animal at 2026-05-01T06:00:00Z
        withheld step collar=7 anchor=1 index=2: same time as step collar=7 anchor=1 index=1
        deployment Ada (collar 7): 1 placed, 2026-05-01T08:00:00Z to 2026-05-01T08:00:00Z
        receptions: 5 voted, 0 stray, 0 unrecognized, 0 unreadable
        messages: 4 recovered, 0 lost
        positions: 1 placed, 3 withheld

        """,
    }
}

test "nothing is displaced by a near time, another animal or a withheld position" {
  lines = [
    "47011523419FCAE71BD0AF6D46", "870100010000007067", "4C281523419E6F7B1ACE59F69A",
    "87011078024F903514", "470215270243D5831BD0AF8B5D", "470215270243D5831BD0AF8B5D",
  ]
  result = decode(caribou_layout(), lines, no_duplicates: true)
  expect result.exit_code == 0 and result.stdout == """
    {header}{first_fix}7,2026-05-01T06:01:00Z,68.12345,-149.54321,step collar=7 anchor=1 index=0,fix collar=7 number=1,1,passed
    7,2026-05-01T08:00:00Z,68.12705,-149.55441,step collar=7 anchor=1 index=1,fix collar=7 number=1,1,passed
    12,2026-05-01T06:00:00Z,67.9011,-150.20455,fix collar=12 number=40,,1,passed

    """
  expect result.stderr.lines()[0]
    == "withheld fix collar=7 number=2: its place or time is out of range"
  expect result.stderr.ends_with("positions: 4 placed, 1 withheld\n")
}

test "rows that would show one time are duplicates, however their times were rounded" {
  lines = ["47010020099F0A031CA4E04AC5", "8701040100A00A4555", "47020040119F0B931CA54478F5"]
  result = decode(caribou_layout().replace("scale 60", "scale 1/1024"), lines, no_duplicates: true)
  expect result.exit_code == 0 and result.stdout == """
    {header}7,2026-01-01T00:00:01Z,68,-149,fix collar=7 number=1,,1,passed
    7,2026-01-01T00:00:02.001Z,68.001,-148.999,fix collar=7 number=2,,1,passed

    """
  expect result.stderr.lines()[0]
    == "withheld step collar=7 anchor=1 index=0: same time as fix collar=7 number=2"
}

test "being earlier within the millisecond gives a duplicate no advantage" {
  lines = [
    "47010001E19F0A031CA4E0FD30", "87010009001001E6F6", "8701100A014014026B", "8701201312C12C6394",
    "8701201312C12C6394",
  ]
  result = decode(fine_step_layout(), lines, no_duplicates: true)
  expect result.exit_code == 0 and result.stdout == """
    {header}7,2026-01-01T01:00:00Z,68,-149,fix collar=7 number=1,,1,passed
    7,2026-01-01T01:00:00.001Z,68.03,-148.97,step collar=7 anchor=1 index=2,fix collar=7 number=1,2,passed

    """
  expect result.stderr.lines()[..2] == [
    "withheld step collar=7 anchor=1 index=0: same time as fix collar=7 number=1",
    "withheld step collar=7 anchor=1 index=1: same time as step collar=7 anchor=1 index=2",
  ]
}

test "positions from two of an animal's deployments can be duplicates" {
  deployed = """
    animal,collar,start,end
    Ada,12,2026-01-01T00:00:00Z,2026-01-01T01:00:00.0005Z
    Ada,7,2026-01-01T01:00:00.0005Z,
    """
  lines = [
    "4C010001E19E6DC31CA4E0AF48", "47010001E19F0A031CA4E0FD30", "87010009001001E6F6",
    "870117D0014014A517",
  ]
  result = decode(fine_step_layout(), lines, deployments: deployed, no_duplicates: true)
  expect result.exit_code == 0 and result.stdout == """
    {header}Ada,2026-01-01T01:00:00Z,67.9,-149,fix collar=12 number=1,,1,passed
    Ada,2026-01-01T01:00:00.200Z,68.002,-148.998,step collar=7 anchor=1 index=1,fix collar=7 number=1,1,passed

    """
  expect result.stderr.lines()[1..4] == [
    "withheld step collar=7 anchor=1 index=0: same time as fix collar=12 number=1",
    "deployment Ada (collar 12): 1 placed, 2026-01-01T01:00:00Z to 2026-01-01T01:00:00Z",
    "deployment Ada (collar 7): 1 placed, 2026-01-01T01:00:00.200Z to 2026-01-01T01:00:00.200Z",
  ]
}

test "under `window none`, times choose among duplicates, but part no copies" {
  lines = [
    "2026-01-01T01:05:00Z 47010001E19F0A031CA4E0FD30",
    "2026-09-01T00:00:00Z 47010001E19F0A031CA4E0FD30",
    "2026-06-01T00:00:00.000000002Z 8701007800A00A7D51",
    "2026-06-01T00:00:00.000000001Z 87011078014014AD76",
  ]
  expect decode(caribou_layout("window none"), lines, no_duplicates: true) == CommandResult {
    stdout: """
      {header}7,2026-01-01T01:00:00Z,68,-149,fix collar=7 number=1,,2,passed
      7,2026-01-01T03:00:00Z,68.002,-148.998,step collar=7 anchor=1 index=1,fix collar=7 number=1,1,passed

      """,
    stderr: """
      withheld step collar=7 anchor=1 index=0: same time as step collar=7 anchor=1 index=1
      receptions: 4 voted, 0 stray, 0 unrecognized, 0 unreadable
      messages: 3 recovered, 0 lost
      positions: 2 placed, 1 withheld

      """,
  }
}
