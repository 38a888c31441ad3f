// The command's files, streams and exit codes. Its other tests are in command/, by subject.
import server/scenarios { CommandResult, start_command }
import ./command/runs { decode, example, header, run }
import ./samples { Collar, flip }

with scenarios

const collar = Collar {}

test "the track goes to standard output, and the account to standard error" {
  mended = collar.fix(1, 60, 6_112_345, -14_954_321)
  tied = collar.fix(2, 120, 6_112_400, -14_954_300)
  lines = [
    flip(mended, [20]),
    flip(mended, [50]),
    flip(mended, [90]),
    flip(mended, [7]),
    flip(tied, [30]),
    flip(tied, [60]),
    flip(collar.fix(200, 180, 0, 0), [40]),
    collar.fix(4, 240, 0x1000000, 0),
    collar.step(1, 0, 30, 5, -5),
    collar.step(9, 0, 30, 5, -5),
    collar.step(200, 0, 30, 5, -5),
    collar.battery(1),
    "FFFF",
  ]
  files = [("layout", collar.layout_text()), ("heard", lines.join("\r\n"))]
  expect run("layout heard", files) == CommandResult {
    stdout: """
      {header}7,2026-01-01T01:00:00Z,61.12345,-149.54321,fix collar=7 number=1,,3,passed
      7,2026-01-01T01:30:00Z,61.1235,-149.54326,step collar=7 fix=1 index=0,fix collar=7 number=1,1,passed
      7,2026-01-01T02:00:00Z,61.124,-149.543,fix collar=7 number=2,,2,broke tie

      """,
    stderr: """
      lost fix collar=7 number=200 (1 copy): it fails its checksum
      withheld fix collar=7 number=4: the collar marked it as missing
      withheld step collar=7 fix=9 index=0: its anchor (fix collar=7 number=9) never arrived
      withheld step collar=7 fix=200 index=0: its anchor (fix collar=7 number=200) couldn't be recovered
      stray {flip(mended, [7])}: probably a damaged copy of fix collar=7 number=1
      unrecognized FFFF: no message has this length and type
      receptions: 11 voted, 1 stray, 1 unrecognized, 0 unreadable
      messages: 7 recovered, 1 lost
      positions: 3 placed, 3 withheld

      """,
  }
}

test "copies in several files and on standard input vote together" {
  fix = collar.fix(1, 0, 0, 0)
  files = [("layout", collar.layout_text()), ("a", flip(fix, [20])), ("b", flip(fix, [30]))]
  expect run("layout a - b", files, input: flip(fix, [40])).stdout
    == "{header}7,2026-01-01T00:00:00Z,0,0,fix collar=7 number=1,,3,passed\n"
}

test "a line that isn't a reception is reported, and the rest are still decoded" {
  result = decode(collar.layout_text(), ["oops\u{1b}", collar.fix(1, 0, 0, 0), ""])
  expect result.exit_code == 1 and result.stdout.lines().size == 2
  expect result.stderr.starts_with(`unreadable "oops\x1b": expected hex`)
}

test "a line may end in any of the usual ways, even after a comment" {
  ending = each("\n", "\r\n", "\r")
  fix = collar.fix(1, 0, 0, 0)
  heard = ["# from the receiver", fix, "{fix} # again", fix].join(ending)
  layout = each(collar.layout_text(), collar.layout_text("# no settings").replace("\n", ending))
  expect run("layout heard", [("layout", layout), ("heard", heard)]).stdout
    == "{header}7,2026-01-01T00:00:00Z,0,0,fix collar=7 number=1,,3,passed\n"
}

test "no input gives an empty track" {
  result = decode(collar.layout_text(), [])
  expect result.exit_code == 0 and result.stdout == header
}

test "a file that's missing or a mistake in the layout stops the run" {
  files = [("layout", collar.layout_text()), ("bad", "anchor fix\nfield a\n")]
  expect run(each("x", "layout x"), files)
    == CommandResult { exit_code: 2, stderr: "collar: \"x\": no such file or folder\n" }
  expect run("bad", files)
    == CommandResult { exit_code: 2, stderr: "collar: bad:2: expected `field NAME WIDTH`\n" }
  expect run("", files).exit_code == 2
}

test "a track that can't be written ends the run with 3" {
  scenarios.run(
    main,
    autostart: false,
    files: [("layout", collar.layout_text()), ("heard", "")],
    () => {
      process = start_command("layout heard")
      process.close_output()
      expect process.wait_for_exit(1m) == 3
    },
  )
}

test "the README's example" {
  result =
    run("layout heard", [("layout", example("caribou.layout")), ("heard", example("caribou.txt"))])
  expect result.exit_code == 0
  expect result.stdout == example("track.csv") and result.stderr == example("account.txt")
}
