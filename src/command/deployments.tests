// The command with --deployments.
import server/scenarios { CommandResult }
import ../samples { Collar }
import ./runs { caribou_layout, decode, example, header, run, two_position_layout }

with scenarios

// Collar 7 is tested at the office, worn, dropped and fitted again.
const refitted = [
  "47011507218BDB131E667CE98E", "47021523419FCAE71BD0AFDC89", "87020078023F90F7F7",
  "47031C6EC195E2431A0CD03E43", "47042009419E6F7B1ACE599B47",
]

test "the README's example of deployments" {
  files = [
    ("layout", example("caribou.layout")),
    ("heard", example("caribou.txt")),
    ("d.csv", example("deployments.csv")),
  ]
  result = run("--deployments d.csv layout heard", files)
  expect result.exit_code == 0
  expect result.stdout == example("deployed_track.csv")
    and result.stderr == example("deployed_account.txt")
}

test "each position goes to the animal that wore the collar, or is withheld" {
  deployed = """
    animal,collar,start,end
    Bo,7,2026-07-01T20:00:00Z,
    Ada,7,2026-05-01T02:00:00Z,2026-06-10T00:00:00Z
    """
  expect decode(caribou_layout(), refitted, deployments: deployed) == CommandResult {
    stdout: """
      {header}Ada,2026-05-01T06:00:00Z,68.12345,-149.54321,fix collar=7 number=2,,1,passed
      Ada,2026-05-01T08:00:00Z,68.12695,-149.55441,step collar=7 anchor=2 index=0,fix collar=7 number=2,1,passed
      Bo,2026-07-02T06:00:00Z,67.9011,-150.20455,fix collar=7 number=4,,1,passed

      """,
    stderr: """
      withheld fix collar=7 number=1: collar 7 wasn't on an animal at 2026-04-30T15:00:00Z
      withheld fix collar=7 number=3: collar 7 wasn't on an animal at 2026-06-11T18:00:00Z
      deployment Ada (collar 7): 2 placed, 2026-05-01T06:00:00Z to 2026-05-01T08:00:00Z
      deployment Bo (collar 7): 1 placed, 2026-07-02T06:00:00Z to 2026-07-02T06:00:00Z
      receptions: 5 voted, 0 stray, 0 unrecognized, 0 unreadable
      messages: 5 recovered, 0 lost
      positions: 3 placed, 2 withheld

      """,
  }
}

test "rows go by name and then by time, and a name is quoted if it has to be" {
  rows: List<Text> = [
    "\u{feff}collar,notes,end,animal,start",
    `7,"recaptured, healthy",,F9,2026-06-01T12:00:00Z`,
    "12,,2026-06-01T12:00:00Z, F9 ,2026-04-01T00:00:00Z",
    ",,,,",
    "3,,,ada,2026-04-01T00:00:00Z",
    "4,,,F10,2026-04-01T00:00:00Z",
    `5,,,"#2 ""Red"", calf",2026-04-01T00:00:00Z`,
  ]
  lines = [
    "4C281524319E6F7B1ACE59B5E3", "47011AC3419FCAE71BD0AF852B", "43011523419F0A031CA4E0B984",
    "44011523419FA6431C7DD0C606", "4501152341A042831C56C03D43",
  ]
  result = decode(caribou_layout(), lines, deployments: rows.join("\r\n") + "\r\n")
  expect result.exit_code == 0 and result.stdout == """
    {header}"#2 ""Red"", calf",2026-05-01T06:00:00Z,68.2,-149.2,fix collar=5 number=1,,1,passed
    F10,2026-05-01T06:00:00Z,68.1,-149.1,fix collar=4 number=1,,1,passed
    F9,2026-05-01T06:30:00Z,67.9011,-150.20455,fix collar=12 number=40,,1,passed
    F9,2026-06-02T06:00:00Z,68.12345,-149.54321,fix collar=7 number=1,,1,passed
    ada,2026-05-01T06:00:00Z,68,-149,fix collar=3 number=1,,1,passed

    """
  expect result.stderr.lines()[2]
    == "deployment F9 (collar 12): 1 placed, 2026-05-01T06:30:00Z to 2026-05-01T06:30:00Z"
}

test "a no-break space beside a cell's quotes is ignored" {
  deployed = """
    animal,collar,start,end
    "Ada"\u{a0},7,2026-01-01T00:00:00Z,
    \u{a0}"Bo, the calf" \u{a0},\u{a0}"12",2026-01-01T00:00:00Z,
    """
  lines = ["47010001E19F0A031CA4E0FD30", "4C010002D19E6DC31CA4E03EB0"]
  result = decode(caribou_layout(), lines, deployments: deployed)
  expect result.exit_code == 0 and result.stdout == """
    {header}Ada,2026-01-01T01:00:00Z,68,-149,fix collar=7 number=1,,1,passed
    "Bo, the calf",2026-01-01T01:30:00Z,67.9,-149,fix collar=12 number=1,,1,passed

    """
  expect result.stderr.ends_with("positions: 2 placed, 0 withheld\n")
}

test "each of an offset's positions is judged by itself, wherever its anchor lies" {
  layout = two_position_layout()
  deployed = """
    animal,collar,start,end
    Zed,7,2026-05-01T00:00:00-08:00,2026-05-01T10:00:00Z
    Ada,7,2026-05-01T10:00:00Z,2026-05-01T12:00:00Z
    """
  lines = [
    "47011523419FCAE71BD0AF6D46", "8701007700A00A078014014D283", "870110EF01E01E0F0028028C0CE",
    "8701216703203216803C03CF3A0",
  ]
  result = decode(layout, lines, deployments: deployed)
  expect result.exit_code == 0 and result.stdout == """
    {header}Ada,2026-05-01T10:00:00Z,68.12745,-149.53921,step collar=7 anchor=1 index=1,fix collar=7 number=1,1,passed
    Ada,2026-05-01T11:59:00Z,68.12845,-149.53821,step collar=7 anchor=1 index=2,fix collar=7 number=1,1,passed
    Zed,2026-05-01T08:00:00Z,68.12545,-149.54121,step collar=7 anchor=1 index=0,fix collar=7 number=1,1,passed
    Zed,2026-05-01T09:59:00Z,68.12645,-149.54021,step collar=7 anchor=1 index=1,fix collar=7 number=1,1,passed

    """
  expect result.stderr.lines()[2]
    == "withheld step collar=7 anchor=1 index=2, position 2: "
      + "collar 7 wasn't on an animal at 2026-05-01T12:00:00Z"
}

test "when a position was heard doesn't matter, and anchors still go by collar" {
  deployed = """
    animal,collar,start,end
    Ada,12,2026-04-01T00:00:00Z,2026-05-01T12:00:00Z
    Ada,7,2026-05-01T12:00:00Z,
    """
  lines = [
    "2026-05-02T09:00:00Z 4C281524319E6F7B1ACE59B5E3",
    "2026-05-02T09:05:00Z 8C280078023F900FD2",
    "2026-05-02T09:10:00Z 87280078005005E295",
    "2026-05-02T09:15:00Z 47271525218BDB131E667C57F2",
  ]
  result = decode(caribou_layout("window 5d"), lines, deployments: deployed)
  expect result.exit_code == 0 and result.stdout == """
    {header}Ada,2026-05-01T06:30:00Z,67.9011,-150.20455,fix collar=12 number=40 heard 2026-05-02T09:00:00Z,,1,passed
    Ada,2026-05-01T08:30:00Z,67.9046,-150.21575,step collar=12 anchor=40 index=0 heard 2026-05-02T09:05:00Z,fix collar=12 number=40 heard 2026-05-02T09:00:00Z,1,passed

    """
  expect result.stderr.contains("its anchor (fix collar=7 number=40) never arrived")
}

test "a collar with no deployment is named, and so is a silent one" {
  deployed = "animal,collar,start,end\nAda,7,2026-05-01T02:00:00Z,\nBo,12,2026-05-01T03:00:00Z,\n"
  lines = [
    "49011523419F0A031CA4E0BBB9", "89010078001001E0BF", "890200780010012E5F",
    "47021523419FCAE71BD0AFDC89", "87020078023F90F7F7",
  ]
  expect decode(caribou_layout(), lines, deployments: deployed) == CommandResult {
    stdout: """
      {header}Ada,2026-05-01T06:00:00Z,68.12345,-149.54321,fix collar=7 number=2,,1,passed
      Ada,2026-05-01T08:00:00Z,68.12695,-149.55441,step collar=7 anchor=2 index=0,fix collar=7 number=2,1,passed

      """,
    stderr: """
      withheld step collar=9 anchor=2 index=0: its anchor (fix collar=9 number=2) never arrived
      withheld fix collar=9 number=1: collar 9 has no deployment
      withheld step collar=9 anchor=1 index=0: collar 9 has no deployment
      deployment Ada (collar 7): 2 placed, 2026-05-01T06:00:00Z to 2026-05-01T08:00:00Z
      deployment Bo (collar 12): 0 placed
      receptions: 5 voted, 0 stray, 0 unrecognized, 0 unreadable
      messages: 5 recovered, 0 lost
      positions: 2 placed, 3 withheld

      """,
  }
}

test "reuse is judged over all of a collar's deployments, and names the collar" {
  layout = caribou_layout().replace("identify number", "identify number minutes")
  deployed = """
    animal,collar,start,end
    Ada,7,2026-05-01T00:00:00Z,2026-06-01T00:00:00Z
    Bo,7,2026-09-01T00:00:00Z,
    """
  lines = [
    "47011523419FA6471BE190E4DF", "47021550419FA64B1BE190625B", "47012AC2419E6DC71AD0205EF3",
    "47022AEF419E6DCB1AD0208D02", "47032B1C419E6DCF1AD020466D", "870300780010015977",
  ]
  result = decode(layout, lines, deployments: deployed)
  expect result.exit_code == 0 and result.stdout == """
    {header}Ada,2026-05-01T06:00:00Z,68.10001,-149.5,fix collar=7 number=1 minutes=173160,,1,passed
    Ada,2026-05-02T06:00:00Z,68.10002,-149.5,fix collar=7 number=2 minutes=174600,,1,passed
    Bo,2026-09-01T06:00:00Z,67.90001,-150.2,fix collar=7 number=1 minutes=350280,,1,passed
    Bo,2026-09-02T06:00:00Z,67.90002,-150.2,fix collar=7 number=2 minutes=351720,,1,passed
    Bo,2026-09-03T06:00:00Z,67.90003,-150.2,fix collar=7 number=3 minutes=353160,,1,passed

    """
  expect result.stderr.lines()[2..4] == [
    "deployment Bo (collar 7): 3 placed, 2026-09-01T06:00:00Z to 2026-09-03T06:00:00Z",
    "warning: collar 7 seems to reuse the numbers of fix (see window)",
  ]
}

test "deployments that overlap, or can't be read, stop the run" {
  (rows, message) = each<(Text, Text)>(
    (
      "Ada,7,2026-05-01T02:00:00Z,\nCy,12,2026-05-01T02:00:00Z,\nBo,7,2026-07-01T20:00:00Z,2026-08-01T00:00:00Z",
      "4: lines 2 and 4 overlap in time, and both have collar 7",
    ),
    (
      "Ada,7,2026-05-01T02:00:00Z,2026-06-10T00:00:01Z\nAda,12,2026-06-10T00:00:00Z,",
      "3: lines 2 and 3 overlap in time, and both have animal Ada",
    ),
    ("Ada,7", "2: expected 4 cells, but found 2"),
  )
  expect decode(caribou_layout(), refitted, deployments: "animal,collar,start,end\n{rows}\n")
    == CommandResult { exit_code: 2, stderr: "collar: d.csv:{message}\n" }
  expect run("--deployments x layout", [("layout", caribou_layout())])
    == CommandResult { exit_code: 2, stderr: "collar: \"x\": no such file or folder\n" }
}
