// A named number in a message, and what its bits mean.
import ./bits { Span, number_at }

pub type Sign = unsigned | twos_complement | sign_magnitude

// Seconds and degrees are both counted in billionths, so that adding an offset is exact.
pub type Billionths = i128
pub const billion = 1_000_000_000

// The number of billionths that one step of a field stands for, as a fraction.
pub data Scale { numerator: i128, denominator: i128 } where denominator > 0

pub data Field {
  name: Text,
  span: Span,
  sign: Sign = :unsigned,
  scale: Scale = Scale { numerator: billion, denominator: 1 },
  plus: Billionths = 0,
  constant: u64? = none,  // what this field holds in every message of its kind
  missing: u64? = none,   // what it holds when the collar got no fix
}

// The whole number that the field holds. The highest bit is worth a negative amount in two's
// complement, and is just the sign in sign-magnitude.
pub spec fn number_in(field: Field, message: [Bool]) -> Int {
  width = field.span.width
  raw = number_at(message, field.span.start, width)
  top = 1 << (width - 1)
  match field.sign {
    :twos_complement if raw >= top => (raw - top) - top
    :sign_magnitude if raw >= top => -(raw - top)
    else => raw
  }
}

// The nearest whole number to a fraction, or the even one of two that are as near.
pub spec fn rounded(numerator: Int, denominator: Int) -> Int {
  if denominator <= 0 { return 0 }
  below = numerator.floor_div(denominator)
  twice_left = 2 * (numerator - below * denominator)
  below + Int(twice_left > denominator or (twice_left == denominator and below % 2 != 0))
}

pub spec fn is_missing(field: Field, message: [Bool]) -> Bool {
  field.missing is some(marker) and marker == number_at(message, field.span.start, field.span.width)
}

// The field's number × `scale` + `plus`, in billionths.
pub spec fn value_in(field: Field, message: [Bool]) -> Int {
  rounded(number_in(field, message) * field.scale.numerator, field.scale.denominator) + field.plus
}

// The whole number that was sent, before it's scaled.
pub fn Field.count(self, message: [Bool]) -> i128 {
  claim result == number_in(self, message)

  raw = i128(@span.read(message))
  sign_bit = i128(u64(1) << (@span.width - 1))
  if raw < sign_bit { return raw }
  match @sign {
    :unsigned => raw
    :twos_complement => raw - 2 * sign_bit
    :sign_magnitude => sign_bit - raw
  }
}

// Returns none if the collar marked the value as missing.
pub fn Field.value(self, message: [Bool]) -> Billionths? {
  claim (result is none) == is_missing(self, message)
  claim if result is some(value) { value == value_in(self, message) }

  if @missing == @span.read(message) { return none }
  scaled = @count(message).mul_div(@scale.numerator, @scale.denominator, :half_even)
    else panic("`Scale.parse` refuses a scale that could overflow")
  scaled + @plus
}

// Whether the field's value is just the number that was sent.
pub fn Field.is_plain(self) -> Bool {
  @scale == Scale { numerator: billion, denominator: 1 } and @plus == 0
}

// Whether the same bits mean the same thing in both fields.
pub fn Field.is_coded_like(self, other: Field) -> Bool {
  (@span.width, @sign, @scale, @plus) == (other.span.width, other.sign, other.scale, other.plus)
}

// Reads a decimal such as 0.00001, or a fraction such as 180/8388608. It can't be zero, and can't
// be over a billion, which keeps the value of the widest field within an i128.
pub fn Scale.parse(text: Str) -> Scale? {
  (top, bottom) = text.cut('/')
  (digits, power) = try parse_decimal(top)
  divisor = try (bottom else "1").to_u64()
  numerator = try digits.checked_mul(billion)
  denominator = try power.checked_mul(divisor)
  if numerator == 0 or denominator <= 0 { return none }
  if numerator.abs() / denominator > billion * billion { return none }

  // In lowest terms, equal scales compare equal.
  var common = numerator.abs(), rest = denominator
  while rest != 0 { common = replace(edit rest, common % rest) }
  Scale { numerator: numerator / common, denominator: denominator / common }
}

// Reads -1.25 as (-125, 100).
fn parse_decimal(text: Str) -> (i128, i128)? {
  (whole, after_point) = text.trim_prefix("-").cut('.')
  fraction = after_point else ""
  var digits: i128 = 0, power: i128 = 1
  for digit in (whole + fraction).bytes {
    digits = try (try digits.checked_mul(10)).checked_add(try digit.to_digit(10))
  }

  for _ in 0..fraction.size { power = try power.checked_mul(10) }
  (if text.starts_with("-") { -digits } else { digits }, power)
}
