// How the command treats numbers that are reused, with each kind of `window` line or none.
import server/scenarios { CommandResult }
import ../samples { Collar, heard_on }
import ./runs { caribou_layout, decode, header }

with scenarios

const collar = Collar {}

// Animal 7 has used the numbers 1, 2 and 3 twice each. Both animals have a fix 9, and a step from
// it.
const three_reused: List<Text> = [
  "470111CC419FD5D71BCD2BB13B", "470111CC419FD5D71BCD2BB13B", "4701284C41AAAC7F22BD83AB29",
  "470211F9419FE0C71BC9A7A648", "470211F9419FE0C71BC9A7A648", "4702287941AAB44F22BEAF8EA7",
  "47031226419FEBB71BC62364D6", "47031226419FEBB71BC62364D6", "470328A641AABC1F22BFDB74F1",
  "4709133441A042831BBA80EF14", "87090078023F903455",
  "4C091334419E6F7B1ACE5900F6", "8C09007800A014C8C3",
]

const fix_of_7 = "7,2026-04-20T06:00:00Z,68.2,-149.6,fix collar=7 number=9,,1,passed\n"
const step_of_7 = "7,2026-04-20T08:00:00Z,68.2035,-149.6112,step collar=7 anchor=9 index=0,fix collar=7 number=9,1,passed\n"
const track_of_12 = """
  12,2026-04-20T06:00:00Z,67.9011,-150.20455,fix collar=12 number=9,,1,passed
  12,2026-04-20T08:00:00Z,67.9021,-150.20255,step collar=12 anchor=9 index=0,fix collar=12 number=9,1,passed

  """

const window_warning =
  "seems to reuse the numbers of fix within the window (try a shorter one)\nreceptions: "

test "no offset takes an anchor of an animal that shows three reused numbers" {
  expect decode(caribou_layout(), three_reused) == CommandResult {
    stdout: "{header}{fix_of_7}{track_of_12}",
    stderr: """
      lost fix collar=7 number=1 (3 copies): two different messages have this identity (see window)
      lost fix collar=7 number=2 (3 copies): two different messages have this identity (see window)
      lost fix collar=7 number=3 (3 copies): two different messages have this identity (see window)
      withheld step collar=7 anchor=9 index=0: its anchor (fix collar=7 number=9) may be from another round of its number (see window)
      warning: animal 7 seems to reuse the numbers of fix (see window)
      receptions: 13 voted, 0 stray, 0 unrecognized, 0 unreadable
      messages: 4 recovered, 3 lost
      positions: 3 placed, 1 withheld

      """,
  }
}

test "offsets still take the anchors of an animal that shows just two reused numbers" {
  lines = three_reused.filter(line => not line.starts_with("4703"))
  result = decode(caribou_layout(), lines)
  expect result.exit_code == 0 and result.stdout == "{header}{fix_of_7}{step_of_7}{track_of_12}"
  expect result.stderr.contains("4 placed") and not result.stderr.contains("warning")
}

test "recovered anchors that share their numbers show reuse, and are placed" {
  lines = [
    "470111CC419FCAE71BD0AF5852", "4701284C41AAA4AF22BC57B9CF",
    "470211F9419FD5D71BCD2B0E96", "4702287941AAAC7F22BD831484",
    "4709133441A042831BBA80EF14", "87090078023F903455",
  ]
  result = decode(caribou_layout().replace("identify number", "identify number minutes"), lines)
  expect result.exit_code == 0 and result.stdout == """
    {header}7,2026-04-12T06:00:00Z,68.12345,-149.54321,fix collar=7 number=1 minutes=145800,,1,passed
    7,2026-04-13T06:00:00Z,68.13045,-149.55221,fix collar=7 number=2 minutes=147240,,1,passed
    7,2026-04-20T06:00:00Z,68.2,-149.6,fix collar=7 number=9 minutes=157320,,1,passed
    7,2026-08-18T06:00:00Z,69.90123,-145.00777,fix collar=7 number=1 minutes=330120,,1,passed
    7,2026-08-19T06:00:00Z,69.90623,-145.00477,fix collar=7 number=2 minutes=331560,,1,passed

    """
  expect result.stderr.contains("may be from another round of its number (see window)")
}

test "`window none` needs no times, and takes each number to be used once" {
  result = decode(caribou_layout("window none"), three_reused)
  expect result.exit_code == 0 and result.stdout == "{header}{fix_of_7}{step_of_7}{track_of_12}"
  expect result.stderr.contains("4 placed") and not result.stderr.contains("warning")
}

test "with a window, each line needs a time, and messages are named with theirs" {
  result =
    decode(collar.layout_text("window 2d"), [heard_on(5, collar.step(1, 0, 0, 0, 0)), "FF", ""])
  expect result.exit_code == 1
  expect result.stderr.lines()[..2] == [
    "withheld step collar=7 fix=1 index=0 heard 2026-01-05T00:00:00Z: "
      + "its anchor (fix collar=7 number=1) never arrived within the window",
    `unreadable "FF": expected a time and then hex`,
  ]
}

test "the account says when an anchor was heard only partly within the window" {
  fix = collar.fix(1, 0, 0, 0)
  lines = [heard_on(1, fix), heard_on(3, fix), heard_on(4, collar.step(1, 0, 0, 0, 0))]
  expect decode(collar.layout_text("window 2d"), lines).stderr.lines()[0]
    == "withheld step collar=7 fix=1 index=0 heard 2026-01-04T00:00:00Z: "
      + "its anchor (fix collar=7 number=1) was heard only partly within the window"
}

test "a window that's too long gets a warning, and the offsets are still placed" {
  lines = [
    "2026-01-01T12:05:00Z 47010016819F0A031CA4E0B486",
    "2026-01-01T12:10:00Z 47010016819F0A031CA4E0B486",
    "2026-01-02T00:05:00Z 4702002D019F0A031CA4E03EC3",
    "2026-01-02T00:10:00Z 4702002D019F0A031CA4E03EC3",
    "2026-01-02T12:05:00Z 47030043819F0A031CA4E0E9D6",
    "2026-01-02T12:10:00Z 47030043819F0A031CA4E0E9D6",
    "2026-05-09T12:05:00Z 4701169681A831C325CCA0657A",
    "2026-05-10T00:05:00Z 470216AD01A831C325CCA0EF3F",
    "2026-05-10T12:05:00Z 470316C381A831C325CCA0382A",
    "2026-05-11T00:05:00Z 470416DA01A831C325CCA0EB94",
    "2026-05-11T02:05:00Z 8704007800A00A3E50",
  ]
  layout = caribou_layout("window 180d")
  result = decode(layout, lines)
  expect result.exit_code == 0 and result.stdout == """
    {header}7,2026-05-11T00:00:00Z,69.5,-143,fix collar=7 number=4 heard 2026-05-11T00:05:00Z,,1,passed
    7,2026-05-11T02:00:00Z,69.501,-142.999,step collar=7 anchor=4 index=0 heard 2026-05-11T02:05:00Z,fix collar=7 number=4 heard 2026-05-11T00:05:00Z,1,passed

    """
  expect result.stderr.contains("warning: animal 7 {window_warning}11 voted")

  deployed =
    decode(layout, lines, deployments: "animal,collar,start,end\nAda,7,2026-01-01T00:00:00Z,")
  expect deployed.stderr.contains("02:00:00Z\nwarning: collar 7 {window_warning}11 voted")
}

// Collar 7's numbers come round after 20 days, and collar 12's after 70.
test "recovered anchors only show reuse if they were heard within the window" {
  lines = [
    "2026-01-01T12:12:00Z 47010016B9A0C4871CA7E9BB8A",
    "2026-01-02T00:12:00Z 4702002D39A0C98B1CAAF28A81",
    "2026-01-21T12:12:00Z 4701039AB9A9EC471D9249F39D",
    "2026-01-22T00:12:00Z 470203B139A9F14B1D955214B3",
    "2026-01-01T12:17:00Z 4C010016E1A1FD071CA7E924CE",
    "2026-01-02T00:17:00Z 4C02002D61A2020B1CAAF2A0F0",
    "2026-03-12T12:17:00Z 4C010C64E1AB24C71D92497CF6",
    "2026-03-13T00:17:00Z 4C020C7B61AB29CB1D9552D633",
  ]
  layout = caribou_layout().replace("identify number", "identify minutes")
  result = decode("window 30d\n{layout}", lines)
  expect result.exit_code == 0 and result.stdout == """
    {header}7,2026-01-01T12:07:00Z,68.28321,-148.99223,fix collar=7 minutes=727 heard 2026-01-01T12:12:00Z,,1,passed
    7,2026-01-02T00:07:00Z,68.28642,-148.98446,fix collar=7 minutes=1447 heard 2026-01-02T00:12:00Z,,1,passed
    7,2026-01-21T12:07:00Z,69.78321,-148.39223,fix collar=7 minutes=29527 heard 2026-01-21T12:12:00Z,,1,passed
    7,2026-01-22T00:07:00Z,69.78642,-148.38446,fix collar=7 minutes=30247 heard 2026-01-22T00:12:00Z,,1,passed
    12,2026-01-01T12:12:00Z,68.48321,-148.99223,fix collar=12 minutes=732 heard 2026-01-01T12:17:00Z,,1,passed
    12,2026-01-02T00:12:00Z,68.48642,-148.98446,fix collar=12 minutes=1452 heard 2026-01-02T00:17:00Z,,1,passed
    12,2026-03-12T12:12:00Z,69.98321,-148.39223,fix collar=12 minutes=101532 heard 2026-03-12T12:17:00Z,,1,passed
    12,2026-03-13T00:12:00Z,69.98642,-148.38446,fix collar=12 minutes=102252 heard 2026-03-13T00:17:00Z,,1,passed

    """
  expect result.stderr.starts_with("warning: animal 7 {window_warning}8 voted")
}

test "an anchor whose copies span the window places only the offsets that are near them all" {
  lines = [
    "2026-01-01T12:00:00Z 47010001E19F0A031CA4E0FD30",
    "2026-01-03T12:00:00Z 47010001E19F0A031CA4E0FD30",
    "2026-01-03T12:00:00Z 8701007800A00A7D51",
    "2026-01-04T12:00:00Z 870110F000A00A21F0",
    "8701216800A00AC413",
  ]
  expect decode(caribou_layout("window 2d"), lines) == CommandResult {
    exit_code: 1,
    stdout: """
      {header}7,2026-01-01T01:00:00Z,68,-149,fix collar=7 number=1 heard 2026-01-03T12:00:00Z,,2,passed
      7,2026-01-01T03:00:00Z,68.001,-148.999,step collar=7 anchor=1 index=0 heard 2026-01-03T12:00:00Z,fix collar=7 number=1 heard 2026-01-03T12:00:00Z,1,passed

      """,
    stderr: """
      withheld step collar=7 anchor=1 index=1 heard 2026-01-04T12:00:00Z: its anchor (fix collar=7 number=1) was heard only partly within the window
      unreadable "8701216800A00AC413": expected a time and then hex
      receptions: 4 voted, 0 stray, 0 unrecognized, 1 unreadable
      messages: 3 recovered, 0 lost
      positions: 2 placed, 1 withheld

      """,
  }
}

test "an offset takes a round of its anchor only if no other is within the window" {
  lines = [
    "2026-01-01T12:00:00Z 47010001E19F0A031CA4E0FD30",
    "2026-01-04T12:00:00Z 47010088E19FA6431C7DD00F87",
    "2026-01-02T12:00:00Z 8701007800A00A7D51",
    "2026-01-06T12:00:00Z 870110F000A00A21F0",
    "2026-01-07T12:00:00Z 87012168FE202823F8",
  ]
  expect decode(caribou_layout("window 2d"), lines) == CommandResult {
    stdout: """
      {header}7,2026-01-01T01:00:00Z,68,-149,fix collar=7 number=1 heard 2026-01-01T12:00:00Z,,1,passed
      7,2026-01-04T01:00:00Z,68.1,-149.1,fix collar=7 number=1 heard 2026-01-04T12:00:00Z,,1,passed
      7,2026-01-04T05:00:00Z,68.101,-149.099,step collar=7 anchor=1 index=1 heard 2026-01-06T12:00:00Z,fix collar=7 number=1 heard 2026-01-04T12:00:00Z,1,passed

      """,
    stderr: """
      withheld step collar=7 anchor=1 index=0 heard 2026-01-02T12:00:00Z: its anchor (fix collar=7 number=1) could be any of several messages
      withheld step collar=7 anchor=1 index=2 heard 2026-01-07T12:00:00Z: its anchor (fix collar=7 number=1) never arrived within the window
      receptions: 5 voted, 0 stray, 0 unrecognized, 0 unreadable
      messages: 5 recovered, 0 lost
      positions: 3 placed, 2 withheld

      """,
  }
}

test "`window none` and a length can't both be given" {
  expect decode(caribou_layout("window none\nwindow 2d"), ["47010001E19F0A031CA4E0FD30"])
    == CommandResult { exit_code: 2, stderr: "collar: layout:2: `window` is given twice\n" }
}
