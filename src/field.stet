// A named number in a message, and what its bits mean.
import ./bits { Span }

pub type Sign = unsigned | twos_complement | sign_magnitude

// Seconds and degrees are both counted in billionths, so that adding an offset is exact.
pub type Billionths = i128
pub const billion = 1_000_000_000

// The number of billionths that one step of a field stands for, as a fraction.
pub data Scale { numerator: i128, denominator: i128 } where denominator > 0

pub data Field {
  name: Text,
  span: Span,
  sign: Sign = :unsigned,
  scale: Scale = Scale { numerator: billion, denominator: 1 },
  plus: Billionths = 0,
  constant: u64? = none,  // what this field holds in every message of its kind
  missing: u64? = none,   // what it holds when the collar got no fix
}

// The whole number that was sent, before it's scaled.
pub fn Field.count(self, message: [Bool]) -> i128 {
  raw = i128(@span.read(message))
  sign_bit = i128(u64(1) << (@span.width - 1))
  if raw < sign_bit { return raw }
  match @sign {
    :unsigned => raw
    :twos_complement => raw - 2 * sign_bit
    :sign_magnitude => sign_bit - raw
  }
}

// Returns none if the collar marked the value as missing.
pub fn Field.value(self, message: [Bool]) -> Billionths? {
  if @missing == @span.read(message) { return none }
  scaled = @count(message).mul_div(@scale.numerator, @scale.denominator, :half_even)
    else panic("`Scale.parse` refuses a scale that could overflow")
  scaled + @plus
}

// Whether the same bits mean the same thing in both fields.
pub fn Field.is_coded_like(self, other: Field) -> Bool {
  (@span.width, @sign, @scale, @plus) == (other.span.width, other.sign, other.scale, other.plus)
}

// Reads a decimal such as 0.00001, or a fraction such as 180/8388608. It can't be zero, and can't
// be over a billion, which keeps the value of the widest field within an i128.
pub fn Scale.parse(text: Str) -> Scale? {
  (top, bottom) = text.cut('/')
  (digits, power) = try parse_decimal(top)
  divisor = try (bottom else "1").to_u64()
  numerator = try digits.checked_mul(billion)
  denominator = try power.checked_mul(divisor)
  if numerator == 0 or denominator <= 0 { return none }
  if numerator.abs() / denominator > billion * billion { return none }

  // In lowest terms, equal scales compare equal.
  var common = numerator.abs(), rest = denominator
  while rest != 0 { common = replace(edit rest, common % rest) }
  Scale { numerator: numerator / common, denominator: denominator / common }
}

// Reads -1.25 as (-125, 100).
fn parse_decimal(text: Str) -> (i128, i128)? {
  (whole, after_point) = text.trim_prefix("-").cut('.')
  fraction = after_point else ""
  var digits: i128 = 0, power: i128 = 1
  for digit in (whole + fraction).bytes {
    digits = try (try digits.checked_mul(10)).checked_add(try digit.to_digit(10))
  }

  for _ in 0..fraction.size { power = try power.checked_mul(10) }
  (if text.starts_with("-") { -digits } else { digits }, power)
}
