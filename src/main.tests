// These tests run the real main on a simulated machine.
import server/scenarios { CommandResult, start_command }
import ./command/runs {
  caribou_layout, decode, example, fine_step_layout, header, run, two_position_layout,
  unchecked_caribou_layout, with_anchor_crc_over,
}
import ./samples { Collar, flip, heard_on }

with scenarios

const collar = Collar {}

test "the track goes to standard output, and the account to standard error" {
  mended = collar.fix(1, 60, 6_112_345, -14_954_321)
  tied = collar.fix(2, 120, 6_112_400, -14_954_300)
  lines = [
    flip(mended, [20]),
    flip(mended, [50]),
    flip(mended, [90]),
    flip(mended, [7]),
    flip(tied, [30]),
    flip(tied, [60]),
    flip(collar.fix(200, 180, 0, 0), [40]),
    collar.fix(4, 240, 0x1000000, 0),
    collar.step(1, 0, 30, 5, -5),
    collar.step(9, 0, 30, 5, -5),
    collar.step(200, 0, 30, 5, -5),
    collar.battery(1),
    "FFFF",
  ]
  files = [("layout", collar.layout_text()), ("heard", lines.join("\r\n"))]
  expect run("layout heard", files) == CommandResult {
    stdout: """
      {header}7,2026-01-01T01:00:00Z,61.12345,-149.54321,fix collar=7 number=1,,3,passed
      7,2026-01-01T01:30:00Z,61.1235,-149.54326,step collar=7 fix=1 index=0,fix collar=7 number=1,1,passed
      7,2026-01-01T02:00:00Z,61.124,-149.543,fix collar=7 number=2,,2,broke tie

      """,
    stderr: """
      lost fix collar=7 number=200 (1 copy): it fails its checksum
      withheld fix collar=7 number=4: the collar marked it as missing
      withheld step collar=7 fix=9 index=0: its anchor (fix collar=7 number=9) never arrived
      withheld step collar=7 fix=200 index=0: its anchor (fix collar=7 number=200) couldn't be recovered
      stray {flip(mended, [7])}: probably a damaged copy of fix collar=7 number=1
      unrecognized FFFF: no message has this length and type
      receptions: 11 voted, 1 stray, 1 unrecognized, 0 unreadable
      messages: 7 recovered, 1 lost
      positions: 3 placed, 3 withheld

      """,
  }
}

test "copies in several files and on standard input vote together" {
  fix = collar.fix(1, 0, 0, 0)
  files = [("layout", collar.layout_text()), ("a", flip(fix, [20])), ("b", flip(fix, [30]))]
  expect run("layout a - b", files, input: flip(fix, [40])).stdout
    == "{header}7,2026-01-01T00:00:00Z,0,0,fix collar=7 number=1,,3,passed\n"
}

test "a line that isn't a reception is reported, and the rest are still decoded" {
  result = decode(collar.layout_text(), ["oops\u{1b}", collar.fix(1, 0, 0, 0), ""])
  expect result.exit_code == 1 and result.stdout.lines().size == 2
  expect result.stderr.starts_with(`unreadable "oops\x1b": expected hex`)
}

test "a line may end in any of the usual ways, even after a comment" {
  ending = each("\n", "\r\n", "\r")
  fix = collar.fix(1, 0, 0, 0)
  heard = ["# from the receiver", fix, "{fix} # again", fix].join(ending)
  layout = each(collar.layout_text(), collar.layout_text("# no settings").replace("\n", ending))
  expect run("layout heard", [("layout", layout), ("heard", heard)]).stdout
    == "{header}7,2026-01-01T00:00:00Z,0,0,fix collar=7 number=1,,3,passed\n"
}

test "no input gives an empty track" {
  result = decode(collar.layout_text(), [])
  expect result.exit_code == 0 and result.stdout == header
}

test "a file that's missing or a mistake in the layout stops the run" {
  files = [("layout", collar.layout_text()), ("bad", "anchor fix\nfield a\n")]
  expect run(each("x", "layout x"), files)
    == CommandResult { exit_code: 2, stderr: "collar: \"x\": no such file or folder\n" }
  expect run("bad", files)
    == CommandResult { exit_code: 2, stderr: "collar: bad:2: expected `field NAME WIDTH`\n" }
  expect run("", files).exit_code == 2
}

test "a track that can't be written ends the run with 3" {
  scenarios.run(
    main,
    autostart: false,
    files: [("layout", collar.layout_text()), ("heard", "")],
    () => {
      process = start_command("layout heard")
      process.close_output()
      expect process.wait_for_exit(1m) == 3
    },
  )
}

test "with a window, each line needs a time, and messages are named with theirs" {
  result =
    decode(collar.layout_text("window 2d"), [heard_on(5, collar.step(1, 0, 0, 0, 0)), "FF", ""])
  expect result.exit_code == 1
  expect result.stderr.lines()[..2] == [
    "withheld step collar=7 fix=1 index=0 heard 2026-01-05T00:00:00Z: "
      + "its anchor (fix collar=7 number=1) never arrived within the window",
    `unreadable "FF": expected a time and then hex`,
  ]
}

test "the account says when an anchor was heard only partly within the window" {
  fix = collar.fix(1, 0, 0, 0)
  lines = [heard_on(1, fix), heard_on(3, fix), heard_on(4, collar.step(1, 0, 0, 0, 0))]
  expect decode(collar.layout_text("window 2d"), lines).stderr.lines()[0]
    == "withheld step collar=7 fix=1 index=0 heard 2026-01-04T00:00:00Z: "
      + "its anchor (fix collar=7 number=1) was heard only partly within the window"
}

test "the README's example" {
  result =
    run("layout heard", [("layout", example("caribou.layout")), ("heard", example("caribou.txt"))])
  expect result.exit_code == 0
  expect result.stdout == example("track.csv") and result.stderr == example("account.txt")
}

// Animal 7 has used the numbers 1, 2 and 3 twice each. Both animals have a fix 9, and a step from
// it.
const three_reused: List<Text> = [
  "470111CC419FD5D71BCD2BB13B", "470111CC419FD5D71BCD2BB13B", "4701284C41AAAC7F22BD83AB29",
  "470211F9419FE0C71BC9A7A648", "470211F9419FE0C71BC9A7A648", "4702287941AAB44F22BEAF8EA7",
  "47031226419FEBB71BC62364D6", "47031226419FEBB71BC62364D6", "470328A641AABC1F22BFDB74F1",
  "4709133441A042831BBA80EF14", "87090078023F903455",
  "4C091334419E6F7B1ACE5900F6", "8C09007800A014C8C3",
]

const fix_of_7 = "7,2026-04-20T06:00:00Z,68.2,-149.6,fix collar=7 number=9,,1,passed\n"
const step_of_7 = "7,2026-04-20T08:00:00Z,68.2035,-149.6112,step collar=7 anchor=9 index=0,fix collar=7 number=9,1,passed\n"
const track_of_12 = """
  12,2026-04-20T06:00:00Z,67.9011,-150.20455,fix collar=12 number=9,,1,passed
  12,2026-04-20T08:00:00Z,67.9021,-150.20255,step collar=12 anchor=9 index=0,fix collar=12 number=9,1,passed

  """

test "`window none` needs no times, and takes each number to be used once" {
  result = decode(caribou_layout("window none"), three_reused)
  expect result.exit_code == 0 and result.stdout == "{header}{fix_of_7}{step_of_7}{track_of_12}"
  expect result.stderr.contains("4 placed") and not result.stderr.contains("warning")
}

test "no offset takes an anchor of an animal that shows three reused numbers" {
  expect decode(caribou_layout(), three_reused) == CommandResult {
    stdout: "{header}{fix_of_7}{track_of_12}",
    stderr: """
      lost fix collar=7 number=1 (3 copies): two different messages have this identity (see window)
      lost fix collar=7 number=2 (3 copies): two different messages have this identity (see window)
      lost fix collar=7 number=3 (3 copies): two different messages have this identity (see window)
      withheld step collar=7 anchor=9 index=0: its anchor (fix collar=7 number=9) may be from another round of its number (see window)
      warning: animal 7 seems to reuse the numbers of fix (see window)
      receptions: 13 voted, 0 stray, 0 unrecognized, 0 unreadable
      messages: 4 recovered, 3 lost
      positions: 3 placed, 1 withheld

      """,
  }
}

test "two reused numbers aren't enough for that" {
  lines = three_reused.filter(line => not line.starts_with("4703"))
  result = decode(caribou_layout(), lines)
  expect result.exit_code == 0 and result.stdout == "{header}{fix_of_7}{step_of_7}{track_of_12}"
  expect result.stderr.contains("4 placed") and not result.stderr.contains("warning")
}

test "recovered anchors that share their numbers show reuse too, and are placed" {
  lines = [
    "470111CC419FCAE71BD0AF5852", "4701284C41AAA4AF22BC57B9CF",
    "470211F9419FD5D71BCD2B0E96", "4702287941AAAC7F22BD831484",
    "4709133441A042831BBA80EF14", "87090078023F903455",
  ]
  result = decode(caribou_layout().replace("identify number", "identify number minutes"), lines)
  expect result.exit_code == 0 and result.stdout == """
    {header}7,2026-04-12T06:00:00Z,68.12345,-149.54321,fix collar=7 number=1 minutes=145800,,1,passed
    7,2026-04-13T06:00:00Z,68.13045,-149.55221,fix collar=7 number=2 minutes=147240,,1,passed
    7,2026-04-20T06:00:00Z,68.2,-149.6,fix collar=7 number=9 minutes=157320,,1,passed
    7,2026-08-18T06:00:00Z,69.90123,-145.00777,fix collar=7 number=1 minutes=330120,,1,passed
    7,2026-08-19T06:00:00Z,69.90623,-145.00477,fix collar=7 number=2 minutes=331560,,1,passed

    """
  expect result.stderr.contains("may be from another round of its number (see window)")
}

const window_warning =
  "seems to reuse the numbers of fix within the window (try a shorter one)\nreceptions: "

test "a window that's too long gets a warning, and the offsets are still placed" {
  lines = [
    "2026-01-01T12:05:00Z 47010016819F0A031CA4E0B486",
    "2026-01-01T12:10:00Z 47010016819F0A031CA4E0B486",
    "2026-01-02T00:05:00Z 4702002D019F0A031CA4E03EC3",
    "2026-01-02T00:10:00Z 4702002D019F0A031CA4E03EC3",
    "2026-01-02T12:05:00Z 47030043819F0A031CA4E0E9D6",
    "2026-01-02T12:10:00Z 47030043819F0A031CA4E0E9D6",
    "2026-05-09T12:05:00Z 4701169681A831C325CCA0657A",
    "2026-05-10T00:05:00Z 470216AD01A831C325CCA0EF3F",
    "2026-05-10T12:05:00Z 470316C381A831C325CCA0382A",
    "2026-05-11T00:05:00Z 470416DA01A831C325CCA0EB94",
    "2026-05-11T02:05:00Z 8704007800A00A3E50",
  ]
  layout = caribou_layout("window 180d")
  result = decode(layout, lines)
  expect result.exit_code == 0 and result.stdout == """
    {header}7,2026-05-11T00:00:00Z,69.5,-143,fix collar=7 number=4 heard 2026-05-11T00:05:00Z,,1,passed
    7,2026-05-11T02:00:00Z,69.501,-142.999,step collar=7 anchor=4 index=0 heard 2026-05-11T02:05:00Z,fix collar=7 number=4 heard 2026-05-11T00:05:00Z,1,passed

    """
  expect result.stderr.contains("warning: animal 7 {window_warning}11 voted")

  deployed =
    decode(layout, lines, deployments: "animal,collar,start,end\nAda,7,2026-01-01T00:00:00Z,")
  expect deployed.stderr.contains("02:00:00Z\nwarning: collar 7 {window_warning}11 voted")
}

// Collar 7's numbers come round after 20 days, and collar 12's after 70.
test "recovered anchors only show reuse if they were heard within the window" {
  lines = [
    "2026-01-01T12:12:00Z 47010016B9A0C4871CA7E9BB8A",
    "2026-01-02T00:12:00Z 4702002D39A0C98B1CAAF28A81",
    "2026-01-21T12:12:00Z 4701039AB9A9EC471D9249F39D",
    "2026-01-22T00:12:00Z 470203B139A9F14B1D955214B3",
    "2026-01-01T12:17:00Z 4C010016E1A1FD071CA7E924CE",
    "2026-01-02T00:17:00Z 4C02002D61A2020B1CAAF2A0F0",
    "2026-03-12T12:17:00Z 4C010C64E1AB24C71D92497CF6",
    "2026-03-13T00:17:00Z 4C020C7B61AB29CB1D9552D633",
  ]
  layout = caribou_layout().replace("identify number", "identify minutes")
  result = decode("window 30d\n{layout}", lines)
  expect result.exit_code == 0 and result.stdout == """
    {header}7,2026-01-01T12:07:00Z,68.28321,-148.99223,fix collar=7 minutes=727 heard 2026-01-01T12:12:00Z,,1,passed
    7,2026-01-02T00:07:00Z,68.28642,-148.98446,fix collar=7 minutes=1447 heard 2026-01-02T00:12:00Z,,1,passed
    7,2026-01-21T12:07:00Z,69.78321,-148.39223,fix collar=7 minutes=29527 heard 2026-01-21T12:12:00Z,,1,passed
    7,2026-01-22T00:07:00Z,69.78642,-148.38446,fix collar=7 minutes=30247 heard 2026-01-22T00:12:00Z,,1,passed
    12,2026-01-01T12:12:00Z,68.48321,-148.99223,fix collar=12 minutes=732 heard 2026-01-01T12:17:00Z,,1,passed
    12,2026-01-02T00:12:00Z,68.48642,-148.98446,fix collar=12 minutes=1452 heard 2026-01-02T00:17:00Z,,1,passed
    12,2026-03-12T12:12:00Z,69.98321,-148.39223,fix collar=12 minutes=101532 heard 2026-03-12T12:17:00Z,,1,passed
    12,2026-03-13T00:12:00Z,69.98642,-148.38446,fix collar=12 minutes=102252 heard 2026-03-13T00:17:00Z,,1,passed

    """
  expect result.stderr.starts_with("warning: animal 7 {window_warning}8 voted")
}

test "one round doesn't outvote another under a CRC that leaves out some fields" {
  lines = [
    "47010000019F0A031CA4E0FA5E", "47010000019F0A031CA4E0FA5E", "47012D0001A831C325CCA0269A",
    "8701007800A00A7D51",
  ]
  settings = each("", "min-copies 1")
  result = decode(with_anchor_crc_over("number..lon", settings), lines)
  expect result.exit_code == 0 and result.stdout == header
  expect result.stderr.lines()[..2] == [
    "lost fix collar=7 number=1 (3 copies): two different messages have this identity (see window)",
    "withheld step collar=7 anchor=1 index=0: its anchor (fix collar=7 number=1) couldn't be recovered",
  ]
}

// The odd copy of fix 1 has another longitude, and that of fix 2 has another time.
test "but a copy that only differs outside the CRC is outvoted" {
  lines = [
    "47010001E19F0A031CA4E09377", "47010001E19F0A031CA4E09377", "47010001E19F0A031CA4B59377",
    "8701007800A00A7D51",
    "47020018619F1D4B1C8EB26B1C", "47020018619F1D4B1C8EB26B1C", "47021698619F1D4B1C8EB2105B",
    "87020078FDBFDBDAA3",
  ]
  result = decode(with_anchor_crc_over("collar..minutes"), lines)
  expect result.exit_code == 0 and result.stdout == """
    {header}7,2026-01-01T01:00:00Z,68,-149,fix collar=7 number=1,,3,passed
    7,2026-01-01T03:00:00Z,68.001,-148.999,step collar=7 anchor=1 index=0,fix collar=7 number=1,1,passed

    """
  expect result.stderr.lines()[0]
    == "lost fix collar=7 number=2 (3 copies): two different messages have this identity (see window)"
}

test "a damaged copy doesn't confirm itself by being in two downloads" {
  may1 = """
    2026-05-01T06:12:00Z 47011523419FCAE71BD0AF
    2026-05-01T06:13:30Z 47011523419FCAE71BD0AF
    2026-05-02T06:20:00Z 4702155041BFD5D71BCD2B
    """
  may2 = """
    2026-05-01T06:13:30Z 47011523419FCAE71BD0AF
    2026-05-02T08:20:00+02:00 47 02 15 50 41 bf d5 d7 1b cd 2b
    4704157D419FF4631BDDA8
    4704157D419FF4631BDDA8
    """
  files = [("layout", unchecked_caribou_layout()), ("may1", may1), ("may2", may2)]
  expect run("layout may1 may2", files) == CommandResult {
    stdout: """
      {header}7,2026-05-01T06:00:00Z,68.12345,-149.54321,fix collar=7 number=1,,2,none
      7,2026-05-03T06:00:00Z,68.15,-149.51,fix collar=7 number=4,,2,none

      """,
    stderr: """
      lost fix collar=7 number=2 (1 copy): it takes 2 copies to confirm it (see min-copies)
      receptions: 5 voted, 0 stray, 0 unrecognized, 0 unreadable, 2 repeated
      messages: 2 recovered, 1 lost
      positions: 2 placed, 0 withheld

      """,
  }
}

test "nor does it outvote a sound copy, with a window" {
  lines = List<Text>.filled(3, "2026-05-01T06:12:00Z 47011523419FEAE71BD0AF6D46")
    + ["2026-05-01T06:13:30Z 47011523419FCAE71BD0AF6D46"]
  result = decode(caribou_layout("window 3d"), lines)
  expect result.exit_code == 0 and result.stdout == """
    {header}7,2026-05-01T06:00:00Z,68.12345,-149.54321,fix collar=7 number=1 heard 2026-05-01T06:13:30Z,,2,broke tie

    """
  expect result.stderr.contains("0 unreadable, 2 repeated\n")
}

// Fixes 4 and 5 each have two steps, which differ from the other's only in their anchor's number.
fn resting(step_copies: [Int]) -> List<Text> {
  steps = ["87040078000000", "87050078000000", "870410F0001FFF", "870510F0001FFF"]
  var lines = List<Text>()
  for fix in ["470401CD419FCAE71BD0AF", "470501FA419FCAF71BD0B3"] { lines.grow_by(3, fix) }
  for index, step in steps { lines.grow_by(step_copies[index], step) }
  lines
}

test "a resting animal's steps aren't dropped as strays of those with a few more copies" {
  result = decode(unchecked_caribou_layout(), resting([11, 10, 11, 3]))
  expect result.exit_code == 0 and result.stdout == """
    {header}7,2026-01-11T06:00:00Z,68.12345,-149.54321,fix collar=7 number=4,,3,none
    7,2026-01-11T08:00:00Z,68.12345,-149.54321,step collar=7 anchor=4 index=0,fix collar=7 number=4,11,none
    7,2026-01-11T10:00:00Z,68.12355,-149.54331,step collar=7 anchor=4 index=1,fix collar=7 number=4,11,none
    7,2026-01-12T06:00:00Z,68.12349,-149.54317,fix collar=7 number=5,,3,none
    7,2026-01-12T08:00:00Z,68.12349,-149.54317,step collar=7 anchor=5 index=0,fix collar=7 number=5,10,none
    7,2026-01-12T10:00:00Z,68.12359,-149.54327,step collar=7 anchor=5 index=1,fix collar=7 number=5,3,none

    """
  expect result.stderr.contains(" 0 stray")
}

test "but three copies are strays of twelve, and two of three" {
  result = decode(unchecked_caribou_layout(), resting([12, 3, 3, 2]))
  expect result.exit_code == 0 and result.stdout == """
    {header}7,2026-01-11T06:00:00Z,68.12345,-149.54321,fix collar=7 number=4,,3,none
    7,2026-01-11T08:00:00Z,68.12345,-149.54321,step collar=7 anchor=4 index=0,fix collar=7 number=4,12,none
    7,2026-01-11T10:00:00Z,68.12355,-149.54331,step collar=7 anchor=4 index=1,fix collar=7 number=4,3,none
    7,2026-01-12T06:00:00Z,68.12349,-149.54317,fix collar=7 number=5,,3,none

    """
  expect result.stderr.contains(" 5 stray")
}

// Collar 7 is tested at the office, worn, dropped and fitted again.
const refitted = [
  "47011507218BDB131E667CE98E", "47021523419FCAE71BD0AFDC89", "87020078023F90F7F7",
  "47031C6EC195E2431A0CD03E43", "47042009419E6F7B1ACE599B47",
]

test "each position goes to the animal that wore the collar, or is withheld" {
  deployed = """
    animal,collar,start,end
    Bo,7,2026-07-01T20:00:00Z,
    Ada,7,2026-05-01T02:00:00Z,2026-06-10T00:00:00Z
    """
  expect decode(caribou_layout(), refitted, deployments: deployed) == CommandResult {
    stdout: """
      {header}Ada,2026-05-01T06:00:00Z,68.12345,-149.54321,fix collar=7 number=2,,1,passed
      Ada,2026-05-01T08:00:00Z,68.12695,-149.55441,step collar=7 anchor=2 index=0,fix collar=7 number=2,1,passed
      Bo,2026-07-02T06:00:00Z,67.9011,-150.20455,fix collar=7 number=4,,1,passed

      """,
    stderr: """
      withheld fix collar=7 number=1: collar 7 wasn't on an animal at 2026-04-30T15:00:00Z
      withheld fix collar=7 number=3: collar 7 wasn't on an animal at 2026-06-11T18:00:00Z
      deployment Ada (collar 7): 2 placed, 2026-05-01T06:00:00Z to 2026-05-01T08:00:00Z
      deployment Bo (collar 7): 1 placed, 2026-07-02T06:00:00Z to 2026-07-02T06:00:00Z
      receptions: 5 voted, 0 stray, 0 unrecognized, 0 unreadable
      messages: 5 recovered, 0 lost
      positions: 3 placed, 2 withheld

      """,
  }
}

test "rows go by name and then by time, and a name is quoted if it has to be" {
  rows: List<Text> = [
    "\u{feff}collar,notes,end,animal,start",
    `7,"recaptured, healthy",,F9,2026-06-01T12:00:00Z`,
    "12,,2026-06-01T12:00:00Z, F9 ,2026-04-01T00:00:00Z",
    ",,,,",
    "3,,,ada,2026-04-01T00:00:00Z",
    "4,,,F10,2026-04-01T00:00:00Z",
    `5,,,"#2 ""Red"", calf",2026-04-01T00:00:00Z`,
  ]
  lines = [
    "4C281524319E6F7B1ACE59B5E3", "47011AC3419FCAE71BD0AF852B", "43011523419F0A031CA4E0B984",
    "44011523419FA6431C7DD0C606", "4501152341A042831C56C03D43",
  ]
  result = decode(caribou_layout(), lines, deployments: rows.join("\r\n") + "\r\n")
  expect result.exit_code == 0 and result.stdout == """
    {header}"#2 ""Red"", calf",2026-05-01T06:00:00Z,68.2,-149.2,fix collar=5 number=1,,1,passed
    F10,2026-05-01T06:00:00Z,68.1,-149.1,fix collar=4 number=1,,1,passed
    F9,2026-05-01T06:30:00Z,67.9011,-150.20455,fix collar=12 number=40,,1,passed
    F9,2026-06-02T06:00:00Z,68.12345,-149.54321,fix collar=7 number=1,,1,passed
    ada,2026-05-01T06:00:00Z,68,-149,fix collar=3 number=1,,1,passed

    """
  expect result.stderr.lines()[2]
    == "deployment F9 (collar 12): 1 placed, 2026-05-01T06:30:00Z to 2026-05-01T06:30:00Z"
}

test "a no-break space beside a cell's quotes is ignored" {
  deployed = """
    animal,collar,start,end
    "Ada"\u{a0},7,2026-01-01T00:00:00Z,
    \u{a0}"Bo, the calf" \u{a0},\u{a0}"12",2026-01-01T00:00:00Z,
    """
  lines = ["47010001E19F0A031CA4E0FD30", "4C010002D19E6DC31CA4E03EB0"]
  result = decode(caribou_layout(), lines, deployments: deployed)
  expect result.exit_code == 0 and result.stdout == """
    {header}Ada,2026-01-01T01:00:00Z,68,-149,fix collar=7 number=1,,1,passed
    "Bo, the calf",2026-01-01T01:30:00Z,67.9,-149,fix collar=12 number=1,,1,passed

    """
  expect result.stderr.ends_with("positions: 2 placed, 0 withheld\n")
}

test "each of an offset's positions is judged by itself, wherever its anchor lies" {
  layout = two_position_layout()
  deployed = """
    animal,collar,start,end
    Zed,7,2026-05-01T00:00:00-08:00,2026-05-01T10:00:00Z
    Ada,7,2026-05-01T10:00:00Z,2026-05-01T12:00:00Z
    """
  lines = [
    "47011523419FCAE71BD0AF6D46", "8701007700A00A078014014D283", "870110EF01E01E0F0028028C0CE",
    "8701216703203216803C03CF3A0",
  ]
  result = decode(layout, lines, deployments: deployed)
  expect result.exit_code == 0 and result.stdout == """
    {header}Ada,2026-05-01T10:00:00Z,68.12745,-149.53921,step collar=7 anchor=1 index=1,fix collar=7 number=1,1,passed
    Ada,2026-05-01T11:59:00Z,68.12845,-149.53821,step collar=7 anchor=1 index=2,fix collar=7 number=1,1,passed
    Zed,2026-05-01T08:00:00Z,68.12545,-149.54121,step collar=7 anchor=1 index=0,fix collar=7 number=1,1,passed
    Zed,2026-05-01T09:59:00Z,68.12645,-149.54021,step collar=7 anchor=1 index=1,fix collar=7 number=1,1,passed

    """
  expect result.stderr.lines()[2]
    == "withheld step collar=7 anchor=1 index=2, position 2: "
      + "collar 7 wasn't on an animal at 2026-05-01T12:00:00Z"
}

test "when a position was heard doesn't matter, and anchors still go by collar" {
  deployed = """
    animal,collar,start,end
    Ada,12,2026-04-01T00:00:00Z,2026-05-01T12:00:00Z
    Ada,7,2026-05-01T12:00:00Z,
    """
  lines = [
    "2026-05-02T09:00:00Z 4C281524319E6F7B1ACE59B5E3",
    "2026-05-02T09:05:00Z 8C280078023F900FD2",
    "2026-05-02T09:10:00Z 87280078005005E295",
    "2026-05-02T09:15:00Z 47271525218BDB131E667C57F2",
  ]
  result = decode(caribou_layout("window 5d"), lines, deployments: deployed)
  expect result.exit_code == 0 and result.stdout == """
    {header}Ada,2026-05-01T06:30:00Z,67.9011,-150.20455,fix collar=12 number=40 heard 2026-05-02T09:00:00Z,,1,passed
    Ada,2026-05-01T08:30:00Z,67.9046,-150.21575,step collar=12 anchor=40 index=0 heard 2026-05-02T09:05:00Z,fix collar=12 number=40 heard 2026-05-02T09:00:00Z,1,passed

    """
  expect result.stderr.contains("its anchor (fix collar=7 number=40) never arrived")
}

test "a collar with no deployment is named, and so is a silent one" {
  deployed = "animal,collar,start,end\nAda,7,2026-05-01T02:00:00Z,\nBo,12,2026-05-01T03:00:00Z,\n"
  lines = [
    "49011523419F0A031CA4E0BBB9", "89010078001001E0BF", "890200780010012E5F",
    "47021523419FCAE71BD0AFDC89", "87020078023F90F7F7",
  ]
  expect decode(caribou_layout(), lines, deployments: deployed) == CommandResult {
    stdout: """
      {header}Ada,2026-05-01T06:00:00Z,68.12345,-149.54321,fix collar=7 number=2,,1,passed
      Ada,2026-05-01T08:00:00Z,68.12695,-149.55441,step collar=7 anchor=2 index=0,fix collar=7 number=2,1,passed

      """,
    stderr: """
      withheld step collar=9 anchor=2 index=0: its anchor (fix collar=9 number=2) never arrived
      withheld fix collar=9 number=1: collar 9 has no deployment
      withheld step collar=9 anchor=1 index=0: collar 9 has no deployment
      deployment Ada (collar 7): 2 placed, 2026-05-01T06:00:00Z to 2026-05-01T08:00:00Z
      deployment Bo (collar 12): 0 placed
      receptions: 5 voted, 0 stray, 0 unrecognized, 0 unreadable
      messages: 5 recovered, 0 lost
      positions: 2 placed, 3 withheld

      """,
  }
}

test "reuse is judged over all of a collar's deployments, and names the collar" {
  layout = caribou_layout().replace("identify number", "identify number minutes")
  deployed = """
    animal,collar,start,end
    Ada,7,2026-05-01T00:00:00Z,2026-06-01T00:00:00Z
    Bo,7,2026-09-01T00:00:00Z,
    """
  lines = [
    "47011523419FA6471BE190E4DF", "47021550419FA64B1BE190625B", "47012AC2419E6DC71AD0205EF3",
    "47022AEF419E6DCB1AD0208D02", "47032B1C419E6DCF1AD020466D", "870300780010015977",
  ]
  result = decode(layout, lines, deployments: deployed)
  expect result.exit_code == 0 and result.stdout == """
    {header}Ada,2026-05-01T06:00:00Z,68.10001,-149.5,fix collar=7 number=1 minutes=173160,,1,passed
    Ada,2026-05-02T06:00:00Z,68.10002,-149.5,fix collar=7 number=2 minutes=174600,,1,passed
    Bo,2026-09-01T06:00:00Z,67.90001,-150.2,fix collar=7 number=1 minutes=350280,,1,passed
    Bo,2026-09-02T06:00:00Z,67.90002,-150.2,fix collar=7 number=2 minutes=351720,,1,passed
    Bo,2026-09-03T06:00:00Z,67.90003,-150.2,fix collar=7 number=3 minutes=353160,,1,passed

    """
  expect result.stderr.lines()[2..4] == [
    "deployment Bo (collar 7): 3 placed, 2026-09-01T06:00:00Z to 2026-09-03T06:00:00Z",
    "warning: collar 7 seems to reuse the numbers of fix (see window)",
  ]
}

test "deployments that overlap, or can't be read, stop the run" {
  (rows, message) = each<(Text, Text)>(
    (
      "Ada,7,2026-05-01T02:00:00Z,\nCy,12,2026-05-01T02:00:00Z,\nBo,7,2026-07-01T20:00:00Z,2026-08-01T00:00:00Z",
      "4: lines 2 and 4 overlap in time, and both have collar 7",
    ),
    (
      "Ada,7,2026-05-01T02:00:00Z,2026-06-10T00:00:01Z\nAda,12,2026-06-10T00:00:00Z,",
      "3: lines 2 and 3 overlap in time, and both have animal Ada",
    ),
    ("Ada,7", "2: expected 4 cells, but found 2"),
  )
  expect decode(caribou_layout(), refitted, deployments: "animal,collar,start,end\n{rows}\n")
    == CommandResult { exit_code: 2, stderr: "collar: d.csv:{message}\n" }
  expect run("--deployments x layout", [("layout", caribou_layout())])
    == CommandResult { exit_code: 2, stderr: "collar: \"x\": no such file or folder\n" }
}

test "the README's example of deployments" {
  files = [
    ("layout", example("caribou.layout")),
    ("heard", example("caribou.txt")),
    ("d.csv", example("deployments.csv")),
  ]
  result = run("--deployments d.csv layout heard", files)
  expect result.exit_code == 0
  expect result.stdout == example("deployed_track.csv")
    and result.stderr == example("deployed_account.txt")
}

const first_fix = "7,2026-05-01T06:00:00Z,68.12345,-149.54321,fix collar=7 number=1,,1,passed\n"

// The step reaches the time of the next fix.
const overlapping = [
  "47011523419FCAE71BD0AF6D46", "870152D0064F38E768", "870152D0064F38E768", "870152D0064F38E768",
  "47021539C19FDA971BC8E28E24",
]

const second_fix = "7,2026-05-01T18:00:00Z,68.13349,-149.56318,fix collar=7 number=2,,1,passed\n"

test "with --no-duplicates, an anchor's position displaces an offset's" {
  expect decode(caribou_layout(), overlapping, no_duplicates: true) == CommandResult {
    stdout: "{header}{first_fix}{second_fix}",
    stderr: """
      withheld step collar=7 anchor=1 index=5: same time as fix collar=7 number=2
      receptions: 5 voted, 0 stray, 0 unrecognized, 0 unreadable
      messages: 3 recovered, 0 lost
      positions: 2 placed, 1 withheld

      """,
  }
}

test "without it, both are listed" {
  result = decode(caribou_layout(), overlapping)
  expect result.exit_code == 0 and result.stdout == """
    {header}{first_fix}{second_fix}7,2026-05-01T18:00:00Z,68.13345,-149.56321,step collar=7 anchor=1 index=5,fix collar=7 number=1,3,passed

    """
  expect result.stderr.ends_with("positions: 3 placed, 0 withheld\n")
}

test "a duplicate and the position that was kept are named with their numbers" {
  lines = [
    "47011523419FCAE71BD0AF6D46", "87010000000000078024F90926C", "87010000000000078024F90926C",
    "87011078024F900F0032FA6F519", "87011078024F900F0032FA6F519", "87011078024F900F0032FA6F519",
    "870120F0032FA6168047FC0BF88",
  ]
  result = decode(two_position_layout(), lines, no_duplicates: true)
  expect result.exit_code == 0 and result.stdout == """
    {header}{first_fix}7,2026-05-01T08:00:00Z,68.12705,-149.55441,step collar=7 anchor=1 index=1,fix collar=7 number=1,3,passed
    7,2026-05-01T10:00:00Z,68.12845,-149.55221,step collar=7 anchor=1 index=1,fix collar=7 number=1,3,passed
    7,2026-05-01T12:00:00Z,68.13055,-149.54961,step collar=7 anchor=1 index=2,fix collar=7 number=1,1,passed

    """
  expect result.stderr.lines()[..3] == [
    "withheld step collar=7 anchor=1 index=0, position 1: same time as fix collar=7 number=1",
    "withheld step collar=7 anchor=1 index=0, position 2: "
      + "same time as step collar=7 anchor=1 index=1, position 1",
    "withheld step collar=7 anchor=1 index=2, position 1: "
      + "same time as step collar=7 anchor=1 index=1, position 2",
  ]
}

test "of four positions at one time, the better message's first is kept" {
  lines = [
    "47011523419FCAE71BD0AF6D46", "8701107800A00A07800B00B3764", "87012078024F90078FD8F6AE1C0",
    "87012078024F90078FD8F6AE1C0",
  ]
  result = decode(two_position_layout(), lines, no_duplicates: true)
  expect result.exit_code == 0 and result.stdout == """
    {header}{first_fix}7,2026-05-01T08:00:00Z,68.12705,-149.55441,step collar=7 anchor=1 index=2,fix collar=7 number=1,2,passed

    """
  expect result.stderr.count("same time as step collar=7 anchor=1 index=2, position 1\n") == 3
  expect result.stderr.ends_with("positions: 2 placed, 3 withheld\n")
}

test "an anchor that loses its row still places its offsets" {
  lines = [
    "47011523419FCAE71BD0AF6D46", "87010078024F90314E", "47021523419FCBC31BD060A3C4",
    "47021523419FCBC31BD060A3C4",
  ]
  result = decode(caribou_layout(), lines, no_duplicates: true)
  expect result.exit_code == 0 and result.stdout == """
    {header}7,2026-05-01T06:00:00Z,68.124,-149.544,fix collar=7 number=2,,2,passed
    7,2026-05-01T08:00:00Z,68.12705,-149.55441,step collar=7 anchor=1 index=0,fix collar=7 number=1,1,passed

    """
  expect result.stderr.lines()[0]
    == "withheld fix collar=7 number=1: same time as fix collar=7 number=2"
}

test "with as many copies, the message that came in first is kept" {
  lines = [
    "2026-05-01T06:10:00Z 47011523419FCAE71BD0AF6D46",
    "2026-05-01T08:10:00Z 87011078024F903514",
    "2026-05-01T08:20:00Z 87011078024F903514",
    "2026-05-01T10:10:00Z 87010078023F921955",
    "2026-05-01T10:20:00Z 87010078023F921955",
  ]
  result = decode(caribou_layout("window 2d"), lines, no_duplicates: true)
  expect result.exit_code == 0 and result.stdout == """
    {header}7,2026-05-01T06:00:00Z,68.12345,-149.54321,fix collar=7 number=1 heard 2026-05-01T06:10:00Z,,1,passed
    7,2026-05-01T08:00:00Z,68.12705,-149.55441,step collar=7 anchor=1 index=1 heard 2026-05-01T08:20:00Z,fix collar=7 number=1 heard 2026-05-01T06:10:00Z,2,passed

    """
  expect result.stderr.lines()[0]
    == "withheld step collar=7 anchor=1 index=0 heard 2026-05-01T10:20:00Z: "
      + "same time as step collar=7 anchor=1 index=1 heard 2026-05-01T08:20:00Z"
}

test "a deployment counts only the rows that are kept" {
  lines = [
    "47011523419FCAE71BD0AF6D46", "870100000010011581", "87011078024F903514", "87011078024F903514",
    "87012078024F9039FA",
  ]
  deployed = "animal,collar,start,end\nAda,7,2026-05-01T07:00:00Z,\n"
  expect decode(caribou_layout(), lines, deployments: deployed, no_duplicates: true)
    == CommandResult {
      stdout: """
        {header}Ada,2026-05-01T08:00:00Z,68.12705,-149.55441,step collar=7 anchor=1 index=1,fix collar=7 number=1,2,passed

        """,
      stderr: """
        withheld fix collar=7 number=1: collar 7 wasn't on an animal at 2026-05-01T06:00:00Z
        withheld step collar=7 anchor=1 index=0: collar 7 wasn't on an animal at 2026-05-01T06:00:00Z
        withheld step collar=7 anchor=1 index=2: same time as step collar=7 anchor=1 index=1
        deployment Ada (collar 7): 1 placed, 2026-05-01T08:00:00Z to 2026-05-01T08:00:00Z
        receptions: 5 voted, 0 stray, 0 unrecognized, 0 unreadable
        messages: 4 recovered, 0 lost
        positions: 1 placed, 3 withheld

        """,
    }
}

test "nothing is displaced by a near time, another animal or a withheld position" {
  lines = [
    "47011523419FCAE71BD0AF6D46", "870100010000007067", "4C281523419E6F7B1ACE59F69A",
    "87011078024F903514", "470215270243D5831BD0AF8B5D", "470215270243D5831BD0AF8B5D",
  ]
  result = decode(caribou_layout(), lines, no_duplicates: true)
  expect result.exit_code == 0 and result.stdout == """
    {header}{first_fix}7,2026-05-01T06:01:00Z,68.12345,-149.54321,step collar=7 anchor=1 index=0,fix collar=7 number=1,1,passed
    7,2026-05-01T08:00:00Z,68.12705,-149.55441,step collar=7 anchor=1 index=1,fix collar=7 number=1,1,passed
    12,2026-05-01T06:00:00Z,67.9011,-150.20455,fix collar=12 number=40,,1,passed

    """
  expect result.stderr.lines()[0]
    == "withheld fix collar=7 number=2: its place or time is out of range"
  expect result.stderr.ends_with("positions: 4 placed, 1 withheld\n")
}

test "rows that would show one time are duplicates, however their times were rounded" {
  lines = ["47010020099F0A031CA4E04AC5", "8701040100A00A4555", "47020040119F0B931CA54478F5"]
  result = decode(caribou_layout().replace("scale 60", "scale 1/1024"), lines, no_duplicates: true)
  expect result.exit_code == 0 and result.stdout == """
    {header}7,2026-01-01T00:00:01Z,68,-149,fix collar=7 number=1,,1,passed
    7,2026-01-01T00:00:02.001Z,68.001,-148.999,fix collar=7 number=2,,1,passed

    """
  expect result.stderr.lines()[0]
    == "withheld step collar=7 anchor=1 index=0: same time as fix collar=7 number=2"
}

test "being earlier within the millisecond gives no advantage" {
  lines = [
    "47010001E19F0A031CA4E0FD30", "87010009001001E6F6", "8701100A014014026B", "8701201312C12C6394",
    "8701201312C12C6394",
  ]
  result = decode(fine_step_layout(), lines, no_duplicates: true)
  expect result.exit_code == 0 and result.stdout == """
    {header}7,2026-01-01T01:00:00Z,68,-149,fix collar=7 number=1,,1,passed
    7,2026-01-01T01:00:00.001Z,68.03,-148.97,step collar=7 anchor=1 index=2,fix collar=7 number=1,2,passed

    """
  expect result.stderr.lines()[..2] == [
    "withheld step collar=7 anchor=1 index=0: same time as fix collar=7 number=1",
    "withheld step collar=7 anchor=1 index=1: same time as step collar=7 anchor=1 index=2",
  ]
}

test "positions from two of an animal's deployments can be duplicates" {
  deployed = """
    animal,collar,start,end
    Ada,12,2026-01-01T00:00:00Z,2026-01-01T01:00:00.0005Z
    Ada,7,2026-01-01T01:00:00.0005Z,
    """
  lines = [
    "4C010001E19E6DC31CA4E0AF48", "47010001E19F0A031CA4E0FD30", "87010009001001E6F6",
    "870117D0014014A517",
  ]
  result = decode(fine_step_layout(), lines, deployments: deployed, no_duplicates: true)
  expect result.exit_code == 0 and result.stdout == """
    {header}Ada,2026-01-01T01:00:00Z,67.9,-149,fix collar=12 number=1,,1,passed
    Ada,2026-01-01T01:00:00.200Z,68.002,-148.998,step collar=7 anchor=1 index=1,fix collar=7 number=1,1,passed

    """
  expect result.stderr.lines()[1..4] == [
    "withheld step collar=7 anchor=1 index=0: same time as fix collar=12 number=1",
    "deployment Ada (collar 12): 1 placed, 2026-01-01T01:00:00Z to 2026-01-01T01:00:00Z",
    "deployment Ada (collar 7): 1 placed, 2026-01-01T01:00:00.200Z to 2026-01-01T01:00:00.200Z",
  ]
}
