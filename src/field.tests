import ./bits { Width, from_hex }

fn value_of(hex: Str, width: Width, sign: Sign, scale: Str = "1") -> Billionths? {
  field = Field {
    name: "x",
    span: Span { start: 0, width },
    sign,
    scale: Scale.parse(scale) else panic("that's a scale"),
  }

  field.value(from_hex(hex) else panic("that's hex"))
}

test "a field is read by its kind of sign" {
  expect value_of("FE", 8, :unsigned) == 254 * billion
  expect value_of("FE", 8, :twos_complement) == -2 * billion
  expect value_of("80", 8, :twos_complement) == -128 * billion
  expect value_of("7F", 8, :twos_complement) == 127 * billion
  expect value_of("FE", 8, :sign_magnitude) == -126 * billion
  expect value_of("80", 8, :sign_magnitude) == 0
  expect value_of("8", 1, :twos_complement) == -billion
}

test "a scale is applied exactly, and then rounded to a billionth" {
  expect value_of("03", 8, :unsigned, "0.1") == 300_000_000
  expect value_of("03", 8, :unsigned, "-60") == -180 * billion
  expect value_of("02", 8, :unsigned, "1/3") == 666_666_667
  expect value_of("800000", 24, :twos_complement, "180/8388608") == -180 * billion
  expect Scale.parse("0.000021457672119140625") == Scale.parse("180/8388608")
}

test "the widest field takes the largest and the finest scales" {
  largest = i128(u64.max_value())
  expect value_of("FFFFFFFFFFFFFFFF", 64, :unsigned, "1000000000") == largest * billion * billion
  expect value_of("FFFFFFFFFFFFFFFF", 64, :unsigned, "0.9999999999999999999999999999")
    == largest * billion - 2
}

test "a scale that's malformed, zero or too large is refused" {
  expect Scale.parse(each("", ".", "-", "0", "1/0", "1/", "1e5", "1.2.3", "1000000001")) is none
}

test "a bias is added, and a marker means that there's no value" {
  field = Field { name: "x", span: Span { start: 0, width: 2 }, plus: -90 * billion, missing: 3 }
  expect field.value([true, false]) == -88 * billion
  expect field.value([true, true]) is none
}
