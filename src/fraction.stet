// Exact numbers of any size, and how they're read and written.

import big { Integer, Nat }
import system

pub const zero = Integer.from_int(0)
pub const one = Integer.from_int(1)

pub type Positive = Integer where it.sign() > 0

// A fraction needn't be in its lowest terms.
pub data Fraction { numerator: Integer, denominator: Positive }

// Reads a number such as "12", "-0.25", ".5" or "1/3".
pub fn Fraction.parse(text: Str) -> Fraction? {
  if text.cut('/') is (above, some(below)) {
    numerator = try Integer.parse_decimal(above, system.no_limit)
    denominator = (try Nat.parse_decimal(below, system.no_limit)).to_integer()
    return Fraction { numerator, denominator: try Positive.of(denominator) }
  }

  (whole, after_point) = text.cut('.')
  places = after_point else ""
  if not places.bytes.all(byte => byte.is_digit()) { return none }
  numerator = try Integer.parse_decimal("{whole}{places}", system.no_limit)
  Fraction { numerator, denominator: power_of_ten(places.size) }
}

// Returns 1 divided by this fraction, or none if it's 0.
pub fn Fraction.inverse(self) -> Fraction? {
  Fraction {
    numerator: @denominator.mul_int(@numerator.sign()),
    denominator: try Positive.of(@numerator.abs()),
  }
}

pub fn Fraction.is_below(self, other: Fraction) -> Bool {
  claim result
    == (@numerator.value() * other.denominator.value()
      < other.numerator.value() * @denominator.value())

  @numerator.mul(other.denominator).compare(other.numerator.mul(@denominator)) < 0
}

// Writes a decimal if that's exact, and otherwise a fraction in its lowest terms.
pub Fraction is Shown {
  fn text(self) -> Text {
    common = gcd(@numerator, @denominator)
    numerator = divide_exactly(@numerator, common)
    denominator = divide_exactly(@denominator, common)
    if denominator == one { return "{numerator}" }

    // A denominator has fewer factors of 2 or of 5 than it has bits.
    places = denominator.magnitude.bit_length()
    scale =
      exact_quotient(power_of_ten(places), denominator) else return "{numerator}/{denominator}"
    digits = "{numerator.abs().mul(scale)}".pad_start(places + 1, '0')
    point = digits.size - places
    sign = if numerator.negative { "-" } else { "" }
    "{sign}{digits[..point]}.{digits[point..]}".without_trailing_zeros()
  }
}

// The steps that arithmetic on a number takes. Multiplying and dividing are quadratic in its
// length.
pub fn steps_for(number: Integer) -> Int { max(1, number.magnitude.limbs.size.pow(2)) }

pub fn gcd(a: Integer, b: Integer) -> Integer { a.magnitude.gcd(b.magnitude).to_integer() }

pub fn lcm(a: Positive, b: Positive) -> Positive { a.mul(divide_exactly(b, gcd(a, b))) }

// Divides a number by one of its factors.
pub fn divide_exactly(number: Integer, factor: Integer) -> Integer {
  claim result.value() * factor.value() == number.value()

  exact_quotient(number, factor) else panic("the divisor is a factor")
}

fn exact_quotient(number: Integer, divisor: Integer) -> Integer? {
  division = try number.div_rem_truncated(divisor)
  if division.remainder.is_zero() { division.quotient } else { none }
}

fn power_of_ten(exponent: Size) -> Integer { Integer.from_int(10).pow(exponent) }
