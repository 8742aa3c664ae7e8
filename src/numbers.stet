// Decimal numbers as a geologist writes them, kept exactly however many digits they have.
import big { Integer, Nat }

// The fraction numerator / denominator. Trailing zeros are kept, so use `compare` and not `==`.
pub type Number {
  pub readonly numerator: Integer,
  pub readonly denominator: Integer,  // kept, since it's slow to work out for very many places
  places: Size,
}
  claim @denominator.value() > 0
  claim @denominator.value() == big.power(10, @places)

pub type Order = less | equal | greater

pub table Order.reversed(self) -> Order {
  :less    => :greater
  :equal   => :equal
  :greater => :less
}

pub spec fn is_less(a: Number, b: Number) -> Bool {
  a.numerator.value() * b.denominator.value() < b.numerator.value() * a.denominator.value()
}

pub spec fn is_equal(a: Number, b: Number) -> Bool {
  a.numerator.value() * b.denominator.value() == b.numerator.value() * a.denominator.value()
}

spec fn is_decimal(text: [u8]) -> Bool {
  (any byte in text { '0' <= byte <= '9' })
    and (every byte in text { '0' <= byte <= '9' or byte == '.' })
    and text.count_of('.') <= 1
}

// The number whose last `places` digits come after the point.
pub fn Number.new(take digits: Integer, places: Size) -> Number {
  Number { numerator: digits, denominator: power_of_ten(places), places }
}

pub fn Number.whole(number: Int) -> Number {
  claim result.numerator.value() == number and result.denominator.value() == 1

  Number(Integer.from_int(number), places: 0)
}

fn power_of_ten(exponent: Size) -> Integer {
  claim result.value() == big.power(10, exponent)

  // Nearly every number has few places, and this way is much quicker.
  if exponent <= 18 { return Integer.from_int(Int(10).pow(exponent)) }
  Nat.from_u64(10).pow(exponent).to_integer()
}

// Reads digits with an optional point, as in 12, 0.25 or .25. There's no sign or exponent.
pub fn Number.parse(text: Str) -> Number? {
  claim (result is not none) == is_decimal(text)

  // No digit is rounded or dropped.
  claim if result is some(number) {
    number.numerator.value() == value_of_digits(text.cut('.').0 + (text.cut('.').1 else ""), 10)
      and number.denominator.value() == big.power(10, (text.cut('.').1 else "").size)
  }

  (whole, after_point) = text.cut('.')
  fraction = after_point else ""
  digits = whole + fraction
  Number((try Nat.parse_decimal(digits, max_digits: digits.size)).to_integer(), fraction.size)
}

// Reads a number that may have a minus sign directly before it.
pub fn Number.parse_signed(text: Str) -> Number? {
  claim (result is not none) == is_decimal(text.trim_prefix("-"))
  claim if result is some(signed) {
    Number.parse(text.trim_prefix("-")) is some(number)
      and signed.numerator.value()
        == if text.starts_with("-") { -number.numerator.value() } else { number.numerator.value() }
      and signed.denominator.value() == number.denominator.value()
  }

  number = try Number.parse(text.trim_prefix("-"))
  if text.starts_with("-") { number.negated() } else { number }
}

pub fn Number.is_zero(self) -> Bool { @numerator.is_zero() }

pub fn Number.compare(self, other: Number) -> Order {
  claim (result == :less) == is_less(self, other)
  claim (result == :equal) == is_equal(self, other)

  order_of(@numerator.mul(other.denominator), other.numerator.mul(@denominator))
}

// Compares this with numerator / denominator, which is quicker than making a Number of that.
pub fn Number.compare_fraction(self, numerator: Int, denominator: Int) -> Order {
  require denominator > 0

  order_of(@numerator.mul_int(denominator), @denominator.mul_int(numerator))
}

fn order_of(a: Integer, b: Integer) -> Order {
  sign = a.compare(b)
  if sign < 0 { :less } else if sign == 0 { :equal } else { :greater }
}

pub fn Number.plus(self, other: Number) -> Number {
  if @places >= other.places {
    Number { ..copy self, numerator: @numerator.add(other.digits_at(@places)) }
  } else {
    Number { ..other, numerator: other.numerator.add(@digits_at(other.places)) }
  }
}

pub fn Number.minus(self, other: Number) -> Number { @plus(other.negated()) }

fn Number.negated(take self) -> Number { Number { ..self, numerator: @numerator.neg() } }

pub fn sum(take terms: List<Number>) -> Number {
  // Otherwise one term with very many places would slow down every addition after it.
  terms.sort_by_int(term => term.places)

  var total = Number.whole(0)
  for term in terms { total = total.plus(term) }
  total
}

// Its numerator, if it were written with that many places.
fn Number.digits_at(self, places: Size) -> Integer {
  require places >= @places

  @numerator.mul(power_of_ten(places - @places))
}

// Rounded down to one place. Returns none if `whole` is zero.
pub fn Number.percent_of(self, whole: Number) -> Number? {
  places = max(@places, whole.places)
  tenths = try @digits_at(places).mul_int(1000).div_rem_floor(whole.digits_at(places))
  Number(tenths.quotient, places: 1)
}

// With all of its places.
pub fn Number.text(self) -> Text {
  var digits = @numerator.magnitude.decimal().pad_start(@places + 1, '0')
  if @places > 0 { digits.insert(digits.size - @places, ".") }
  if @numerator.negative { "-" + digits } else { digits }
}
