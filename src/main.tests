// The command's files, streams and exit codes. Its other tests are in command/, by subject.
import server/scenarios { CommandResult, start_command }
import ./command/runs { caribou_layout, decode, example, header, run }
import ./samples { Collar, flip }

with scenarios

const collar = Collar {}

test "the track goes to standard output, and the account to standard error" {
  mended = collar.fix(1, 60, 6_112_345, -14_954_321)
  tied = collar.fix(2, 120, 6_112_400, -14_954_300)
  lines = [
    flip(mended, [20]),
    flip(mended, [50]),
    flip(mended, [90]),
    flip(mended, [7]),
    flip(tied, [30]),
    flip(tied, [60]),
    flip(collar.fix(200, 180, 0, 0), [40]),
    collar.fix(4, 240, 0x1000000, 0),
    collar.step(1, 0, 30, 5, -5),
    collar.step(9, 0, 30, 5, -5),
    collar.step(200, 0, 30, 5, -5),
    collar.battery(1),
    "FFFF",
  ]
  files = [("layout", collar.layout_text()), ("heard", lines.join("\r\n"))]
  expect run("layout heard", files) == CommandResult {
    stdout: """
      {header}7,2026-01-01T01:00:00Z,61.12345,-149.54321,fix collar=7 number=1,,3,passed
      7,2026-01-01T01:30:00Z,61.1235,-149.54326,step collar=7 fix=1 index=0,fix collar=7 number=1,1,passed
      7,2026-01-01T02:00:00Z,61.124,-149.543,fix collar=7 number=2,,2,broke tie

      """,
    stderr: """
      lost fix collar=7 number=200 (1 copy): it fails its checksum
      withheld fix collar=7 number=4: the collar marked it as missing
      withheld step collar=7 fix=9 index=0: its anchor (fix collar=7 number=9) never arrived
      withheld step collar=7 fix=200 index=0: its anchor (fix collar=7 number=200) couldn't be recovered
      stray {flip(mended, [7])}: probably a damaged copy of fix collar=7 number=1
      unrecognized FFFF: no message has this length and type
      receptions: 11 voted, 1 stray, 1 unrecognized, 0 unreadable
      messages: 7 recovered, 1 lost
      positions: 3 placed, 3 withheld

      """,
  }
}

test "copies in several files and on standard input vote together" {
  fix = collar.fix(1, 0, 0, 0)
  files = [("layout", collar.layout_text()), ("a", flip(fix, [20])), ("b", flip(fix, [30]))]
  expect run("layout a - b", files, input: flip(fix, [40])).stdout
    == "{header}7,2026-01-01T00:00:00Z,0,0,fix collar=7 number=1,,3,passed\n"
}

test "a line that isn't a reception is reported, and the rest are still decoded" {
  result = decode(collar.layout_text(), ["oops\u{1b}", collar.fix(1, 0, 0, 0), ""])
  expect result.exit_code == 1 and result.stdout.lines().size == 2
  expect result.stderr.starts_with(`unreadable "oops\x1b": expected hex`)
}

test "a line may end in any of the usual ways, even after a comment" {
  ending = each("\n", "\r\n", "\r")
  fix = collar.fix(1, 0, 0, 0)
  heard = ["# from the receiver", fix, "{fix} # again", fix].join(ending)
  layout = each(collar.layout_text(), collar.layout_text("# no settings").replace("\n", ending))
  expect run("layout heard", [("layout", layout), ("heard", heard)]).stdout
    == "{header}7,2026-01-01T00:00:00Z,0,0,fix collar=7 number=1,,3,passed\n"
}

test "no input gives an empty track" {
  result = decode(collar.layout_text(), [])
  expect result.exit_code == 0 and result.stdout == header
}

test "a file that's missing or a mistake in the layout stops the run" {
  files = [("layout", collar.layout_text()), ("bad", "anchor fix\nfield a\n")]
  expect run(each("x", "layout x"), files)
    == CommandResult { exit_code: 2, stderr: "collar: \"x\": no such file or folder\n" }
  expect run("bad", files)
    == CommandResult { exit_code: 2, stderr: "collar: bad:2: expected `field NAME WIDTH`\n" }
  expect run("", files).exit_code == 2
}

test "a track that can't be written ends the run with 3" {
  scenarios.run(
    main,
    autostart: false,
    files: [("layout", collar.layout_text()), ("heard", "")],
    () => {
      process = start_command("layout heard")
      process.close_output()
      expect process.wait_for_exit(1m) == 3
    },
  )
}

test "the README's example" {
  result =
    run("layout heard", [("layout", example("caribou.layout")), ("heard", example("caribou.txt"))])
  expect result.exit_code == 0
  expect result.stdout == example("track.csv") and result.stderr == example("account.txt")
}

test "the account gives every kind of line in its order" {
  deployed = "animal,collar,start,end\nBo,7,2026-01-01T02:00:00Z,\nAda,12,2026-01-01T00:00:00Z,\n"
  lines = [
    "4C01002D019969071B2B43EED9", "4C01002D019969071B2B43EED9", "4C01189701A8400725AE7BF98F",
    "4C02005A0199E28B1B384672A2", "4C02005A0199E28B1B384672A2", "4C0218C401A84E4B2590567602",
    "4C030087019A5C0F1B4549CA33", "4C030087019A5C0F1B4549CA33", "4C0318F101A85C8F2572314438",
    "4C0901C2019E6F7B1ACE5985C5", "8C09007800A00A3B3C", "47010001E19F0A031CA4E0FD30",
    "4F010001E19F0A031CA4E0FD30", "8701007800A00A7D51", "8701107800B00C1ABE",
    "8701107800B00C1ABE", "FFFF", "no signal",
  ]
  expect decode(caribou_layout(), lines, deployments: deployed, no_duplicates: true)
    == CommandResult {
      exit_code: 1,
      stdout: """
        {header}Ada,2026-01-11T00:00:00Z,67.9011,-150.20455,fix collar=12 number=9,,1,passed
        Bo,2026-01-01T03:00:00Z,68.0011,-148.9988,step collar=7 anchor=1 index=1,fix collar=7 number=1,2,passed

        """,
      stderr: """
        lost fix collar=12 number=1 (3 copies): two different messages have this identity (see window)
        lost fix collar=12 number=2 (3 copies): two different messages have this identity (see window)
        lost fix collar=12 number=3 (3 copies): two different messages have this identity (see window)
        withheld step collar=12 anchor=9 index=0: its anchor (fix collar=12 number=9) may be from another round of its number (see window)
        withheld fix collar=7 number=1: collar 7 wasn't on an animal at 2026-01-01T01:00:00Z
        withheld step collar=7 anchor=1 index=0: same time as step collar=7 anchor=1 index=1
        stray 4F010001E19F0A031CA4E0FD30: probably a damaged copy of fix collar=7 number=1
        unrecognized FFFF: no message has this length and type
        unreadable "no signal": expected hex
        deployment Ada (collar 12): 1 placed, 2026-01-11T00:00:00Z to 2026-01-11T00:00:00Z
        deployment Bo (collar 7): 1 placed, 2026-01-01T03:00:00Z to 2026-01-01T03:00:00Z
        warning: collar 12 seems to reuse the numbers of fix (see window)
        receptions: 15 voted, 1 stray, 1 unrecognized, 1 unreadable
        messages: 5 recovered, 3 lost
        positions: 2 placed, 3 withheld

        """,
    }
}

test "signs, scales, flags and a reflected CRC are decoded as the layout says" {
  layout = """
    epoch 2026-01-01T00:00:00Z
    anchor fix
      field type 2 = 1
      field collar 6
      field number 8
      field valid 1 missing 0
      field hours 15 scale 3600
      field lat 16 scale 180/65536 plus -90
      field lon 16 sign-magnitude scale 0.01
      checksum crc 16 poly 0x8005 reflect init 0xffff
      animal collar
      identify number
      position hours lat lon
    offset step
      field type 2 = 2
      field collar 6
      field anchor 8
      field minutes 8 signed scale 60
      field north 8 signed scale 0.01 missing 0x80
      field east 8 sign-magnitude scale 0.01
      checksum crc 16 poly 0x8005 reflect init 0xffff
      animal collar
      identify anchor minutes
      from fix number=anchor
      position minutes north east
    other battery
      field type 2 = 3
      field collar 6
      field day 8
      field volts 8
      checksum crc 16 poly 0x8005 reflect init 0xffff
      animal collar
      identify day
    """
  lines = [
    "47018006E000C64B8AA6", "47020012E000C64B49BA", "8701E203948B30",
    "87013C80002E30", "87023C0101FA91", "C70124B6C1",
  ]
  expect decode(layout, lines) == CommandResult {
    stdout: """
      {header}7,2026-01-01T05:30:00Z,67.53,179.85,step collar=7 anchor=1 minutes=-30,fix collar=7 number=1,1,passed
      7,2026-01-01T06:00:00Z,67.5,-179.95,fix collar=7 number=1,,1,passed

      """,
    stderr: """
      withheld fix collar=7 number=2: the collar marked it as missing
      withheld step collar=7 anchor=1 minutes=60: the collar marked it as missing
      withheld step collar=7 anchor=2 minutes=60: its anchor (fix collar=7 number=2) couldn't be recovered
      receptions: 6 voted, 0 stray, 0 unrecognized, 0 unreadable
      messages: 6 recovered, 0 lost
      positions: 2 placed, 3 withheld

      """,
  }
}
