const fix = """
  anchor fix
    field type 2 = 0b01
    field collar 6
    field time 8 scale 60
    field lat 8 signed scale 1/2
    field lon 8 scale 2 plus -180 missing 0xff
    animal collar
    identify time
    position time lat lon

  """

fn error_in(text: Str) -> Text {
  _ = parse(text) catch e { return "{e.line else 0}: {e.message}" }
  "no error"
}

test "fields are laid out in order" {
  layout = parse("epoch 1970-01-01T01:00:00Z\n{fix}")
  expect layout.epoch == Moment.epoch() + 1h
  [kind] = layout.kinds else panic("there is one kind")
  expect kind.size == 32 and kind.checksum is none
  expect kind.identifying == List.filled_by(16, position => position)
  :anchor(position) = kind.role else panic("it's an anchor")
  expect position.latitude.sign == :twos_complement
  expect position.longitude == Field {
    name: "lon",
    span: Span { start: 24, width: 8 },
    scale: Scale { numerator: 2_000_000_000, denominator: 1 },
    plus: -180_000_000_000,
    missing: 255,
  }
}

test "`window none` gives no window, but isn't the same as saying nothing" {
  (line, window) = each<(Text, Window)>(
    ("", :unstated),
    ("window none", :never_reused),
    ("window 2h", :lasting(2h)),
  )
  expect parse("{line}\n{fix}").window == window
}

test "a checksum covers the fields on both sides of it, unless `over` says otherwise" {
  whole = parse("{fix}checksum crc 8 poly 7 init 1 xorout 2\nfield spare 1").kinds[0].checksum
  expect whole == Checksum {
    stored: Span { start: 32, width: 8 },
    covered: List.filled_by(32, position => position) + [40],
    method: :crc(7, false),
    init: 1,
    xorout: 2,
  }

  part = parse("{fix}checksum sum 4 word 2 over type..collar").kinds[0].checksum
  expect part?.covered == [0, 1, 2, 3, 4, 5, 6, 7] and part?.method == Method.sum(2)
}

test "kinds have to differ in a constant or in length" {
  status = "other status\nfield type 2 = 1\nfield collar 6\nanimal collar\nidentify rest\n"
  expect error_in("{fix}{status}field rest 17").starts_with("10: `status` can't be told from `fix`")
  expect error_in("{fix}{status}field rest 16") == "no error"
  expect error_in("{fix}{status.replace("= 1", "= 3")}field rest 24") == "no error"
}

test "a mistake in a layout is reported with its line" {
  (from, to, error) = each(
    ("anchor fix", "anchor", "1: expected `anchor NAME`"),
    ("anchor fix", "", "2: expected a line such as `anchor NAME`"),
    ("anchor fix", "other fix", "0: there is no `anchor` message"),
    ("anchor fix", "anchor =1", "1: `=1` isn't a name"),
    ("anchor fix", "epoch 2026\nanchor fix", "1: expected `epoch 2026-01-01T00:00:00Z`"),
    ("anchor fix", "min-copies 0\nanchor fix", "1: expected `min-copies N`"),
    ("anchor fix", "window 5\nanchor fix", "1: expected a length of time"),
    ("anchor fix", "window none 5d\nanchor fix", "1: expected a length of time"),
    ("anchor fix", "window none\nwindow 5d\nanchor fix", "2: `window` is given twice"),
    ("0b01", "4", "2: expected a number from 0 to 3, but found `4`"),
    ("collar 6", "collar 65", "3: expected a width from 1 to 64 bits, but found `65`"),
    ("collar 6", "type 6", "3: the name `type` is used twice"),
    ("scale 60", "scale", "4: `scale` needs a value"),
    ("scale 60", "scale 0", "4: `0` isn't a scale"),
    ("scale 60", "scale 6 scale 6", "4: `scale` is given twice"),
    ("signed", "singed", "5: `singed` isn't an option here"),
    ("signed", "signed unsigned", "5: a field has only one kind of sign"),
    ("-180", "west", "6: `west` isn't a number"),
    ("animal collar", "", "1: `fix` has no `animal` line"),
    ("identify time", "identify when", "8: `fix` has no field named `when`"),
    ("time lat lon", "lat lon", "9: expected `position TIME LATITUDE LONGITUDE`"),
  )
  expect error_in(fix.replace(from, to)).starts_with(error)
}

test "an animal's field can't have a scale or a bias, which the track wouldn't show" {
  option = each("plus 100", "scale 2")
  expect error_in(fix.replace("collar 6", "collar 6 {option}"))
    == "7: `collar` says whose track this is, so it can't have a `scale` or a `plus`"
}

test "a line that doesn't belong in a layout is reported with its number" {
  (line, error) = each(
    ("feild a 1", "10: `feild` isn't a keyword"),
    ("epoch 2026-01-01T00:00:00Z", "10: `epoch` goes above the messages"),
    ("position time lat lon", "10: `position` is given twice"),
    ("checksum md5 8", "10: `md5` isn't a checksum"),
    ("checksum crc 8", "10: a CRC needs a `poly`"),
    ("checksum crc 16 poly 0x8408", "10: `poly` has to be odd"),
    ("checksum crc 8 poly 7 reflect over type..type", "10: `reflect` needs whole bytes"),
    ("checksum sum 8 word 9", "10: `word` is wider than the checksum"),
    ("checksum xor 8 over lon..lat", "10: `lat` comes before `lon`"),
    ("checksum xor 8\nchecksum xor 8", "11: `checksum` is given twice"),
  )
  expect error_in(fix + line).starts_with(error)
}

const step = """
  offset step
    field type 2 = 2
    field collar 6
    field since 8 scale 60
    field d 8
    animal collar
    identify since d
    from fix time=since
    position d d d

  """

test "an offset names its anchor by fields that are coded like the anchor's" {
  expect error_in(step + fix) == "no error"
  (from, to, error) = each(
    ("from fix time=since", "", "1: `step` has no `from` line"),
    ("position d d d", "", "1: `step` has no `position` line"),
    (" time=since", "", "8: expected `from ANCHOR ITS_FIELD=OWN_FIELD...`"),
    ("from fix", "from step", "8: there is no anchor named `step`"),
    ("time=since", "since=time", "8: `fix` has no field named `since`"),
    ("since 8", "since 4", "8: `since` needs the same width, sign and scale"),
    ("scale 60", "scale 30", "8: `since` needs the same width, sign and scale"),
    ("collar 6", "collar 5", "8: `collar` needs the same width, sign and scale"),
    ("offset step", "anchor step", "8: an `anchor` message can't have a `from` line"),
  )
  expect error_in(step.replace(from, to) + fix).starts_with(error)
}
