// Decimal numbers as a geologist writes them, kept exactly however many digits they have.
import big { Integer, Nat }

// The fraction numerator / denominator. It isn't reduced, so use `compare` and not `==`.
pub type Number { pub readonly numerator: Nat, pub readonly denominator: Nat }
  claim @denominator.value() > 0

pub type Order = less | equal | greater

pub spec fn is_less(a: Number, b: Number) -> Bool {
  a.numerator.value() * b.denominator.value() < b.numerator.value() * a.denominator.value()
}

pub spec fn is_equal(a: Number, b: Number) -> Bool {
  a.numerator.value() * b.denominator.value() == b.numerator.value() * a.denominator.value()
}

spec fn is_decimal(text: [u8]) -> Bool {
  (any byte in text { '0' <= byte <= '9' })
    and (every byte in text { '0' <= byte <= '9' or byte == '.' })
    and text.count_of('.') <= 1
}

// Reads digits with an optional point, as in 12, 0.25 or .25. There's no sign or exponent.
pub fn Number.parse(text: Str) -> Number? {
  claim (result is not none) == is_decimal(text)

  // No digit is rounded or dropped.
  claim if result is some(number) {
    number.numerator.value() == value_of_digits(text.cut('.').0 + (text.cut('.').1 else ""), 10)
      and number.denominator.value() == big.power(10, (text.cut('.').1 else "").size)
  }

  (whole, after_point) = text.cut('.')
  fraction = after_point else ""
  digits = whole + fraction
  Number {
    numerator: try Nat.parse_decimal(digits, max_digits: digits.size),
    denominator: Nat.from_u64(10).pow(fraction.size),
  }
}

pub fn Number.ratio(numerator: u64, denominator: u64) -> Number {
  require denominator > 0

  Number { numerator: Nat.from_u64(numerator), denominator: Nat.from_u64(denominator) }
}

pub fn Number.is_zero(self) -> Bool { @numerator.is_zero() }

pub fn Number.compare(self, other: Number) -> Order {
  claim (result == :less) == is_less(self, other)
  claim (result == :equal) == is_equal(self, other)

  sign = @numerator.mul(other.denominator).compare(other.numerator.mul(@denominator))
  if sign < 0 { :less } else if sign == 0 { :equal } else { :greater }
}

// The same, for a number that may be below zero.
pub type Signed { pub readonly numerator: Integer, pub readonly denominator: Nat }
  claim @denominator.value() > 0

pub spec fn is_lower(a: Signed, b: Signed) -> Bool {
  a.numerator.value() * b.denominator.value() < b.numerator.value() * a.denominator.value()
}

// Reads a number that may have a minus sign directly before it.
pub fn Signed.parse(text: Str) -> Signed? {
  claim (result is not none) == is_decimal(text.trim_prefix("-"))
  claim if result is some(signed) {
    Number.parse(text.trim_prefix("-")) is some(number)
      and signed.numerator.value()
        == if text.starts_with("-") { -number.numerator.value() } else { number.numerator.value() }
      and signed.denominator.value() == number.denominator.value()
  }

  number = try Number.parse(text.trim_prefix("-"))
  Signed {
    numerator: Integer.from_sign_and_magnitude(text.starts_with("-"), number.numerator),
    denominator: number.denominator,
  }
}

pub fn Signed.whole(number: Int) -> Signed {
  claim result.numerator.value() == number and result.denominator.value() == 1

  Signed { numerator: Integer.from_int(number), denominator: Nat.from_u64(1) }
}

pub fn Signed.is_below(self, other: Signed) -> Bool {
  claim result == is_lower(self, other)

  left = @numerator.mul(other.denominator.to_integer())
  left.compare(other.numerator.mul(@denominator.to_integer())) < 0
}
