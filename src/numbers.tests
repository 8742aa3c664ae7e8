fn order(a: Str, b: Str) -> Order? { (try Number.parse(a)).compare(try Number.parse(b)) }

test "the same number can be written in several ways" {
  expect order("0.5", each(".5", "0.50", "00.500000000000000000000000")) == :equal
  expect order("12", each("12.", "12.0", "012")) == :equal
}

test "the last digit counts, however far out it is" {
  expect order("0.3", "0.30000000000000000000000000001") == :less
  expect order("100000000000000000000001", "100000000000000000000000") == :greater
}

test "anything but digits and one point is refused" {
  expect Number.parse(each("", ".", "-1", "+1", "1e3", "1,5", "1.2.3", "1 2", "1/16", "٣")) is none
}

test "orders hundredths as it does whole numbers" (a: u16, b: u16) {
  expected: Order = if a < b { :less } else if a == b { :equal } else { :greater }
  expect order("{a / 100}.{Int(a % 100).zero_pad(2)}", "{b / 100}.{Int(b % 100).zero_pad(2)}0")
    == expected
}

fn is_below(a: Str, b: Str) -> Bool? {
  (try Number.parse_signed(a)).compare(try Number.parse_signed(b)) == :less
}

test "a signed number may have one minus, directly before it" {
  expect is_below(each("-.5", "-0.50", "-12."), "0") == true
  expect Number.parse_signed(each("", "-", "-.", "--1", "- 1", "+1", "1-", "\u{2212}1", "-1e3"))
    is none
}

test "minus zero is zero" { expect is_below(each("-0", "0"), each("-0.0", "0")) == false }

test "orders signed hundredths as it does whole numbers" (a: i16, b: i16) {
  expect is_below((F64(a) / 100.0).to_fixed(2), (F64(b) / 100.0).to_fixed(3)) == (a < b)
}

fn hundredths(count: Int) -> Number { Number(Integer.from_int(count), places: 2) }

test "adds and subtracts across signs and places as whole hundredths do" (a: i16, b: i16) {
  expect hundredths(a).plus(Number.whole(b)).text() == (F64(a) / 100.0 + F64(b)).to_fixed(2)
  expect Number.whole(b).minus(hundredths(a)).text() == (F64(b) - F64(a) / 100.0).to_fixed(2)
}
