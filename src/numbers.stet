// Decimal numbers as a geologist writes them, kept exactly however many digits they have.
import big { Nat }

// The fraction numerator / denominator. It isn't reduced, so use `compare` and not `==`.
pub type Number { pub readonly numerator: Nat, pub readonly denominator: Nat }
  claim @denominator.value() > 0

pub type Order = less | equal | greater

pub spec fn is_less(a: Number, b: Number) -> Bool {
  a.numerator.value() * b.denominator.value() < b.numerator.value() * a.denominator.value()
}

pub spec fn is_equal(a: Number, b: Number) -> Bool {
  a.numerator.value() * b.denominator.value() == b.numerator.value() * a.denominator.value()
}

spec fn is_decimal(text: [u8]) -> Bool {
  (any byte in text { '0' <= byte <= '9' })
    and (every byte in text { '0' <= byte <= '9' or byte == '.' })
    and text.count_of('.') <= 1
}

// Reads digits with an optional point, as in 12, 0.25 or .25. There's no sign or exponent.
pub fn Number.parse(text: Str) -> Number? {
  claim (result is not none) == is_decimal(text)

  // No digit is rounded or dropped.
  claim if result is some(number) {
    number.numerator.value() == value_of_digits(text.cut('.').0 + (text.cut('.').1 else ""), 10)
      and number.denominator.value() == big.power(10, (text.cut('.').1 else "").size)
  }

  (whole, after_point) = text.cut('.')
  fraction = after_point else ""
  digits = whole + fraction
  Number {
    numerator: try Nat.parse_decimal(digits, max_digits: digits.size),
    denominator: Nat.from_u64(10).pow(fraction.size),
  }
}

pub fn Number.ratio(numerator: u64, denominator: u64) -> Number {
  require denominator > 0

  Number { numerator: Nat.from_u64(numerator), denominator: Nat.from_u64(denominator) }
}

pub fn Number.is_zero(self) -> Bool { @numerator.is_zero() }

pub fn Number.compare(self, other: Number) -> Order {
  claim (result == :less) == is_less(self, other)
  claim (result == :equal) == is_equal(self, other)

  sign = @numerator.mul(other.denominator).compare(other.numerator.mul(@denominator))
  if sign < 0 { :less } else if sign == 0 { :equal } else { :greater }
}
