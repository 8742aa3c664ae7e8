fn order(a: Str, b: Str) -> Order? { (try Number.parse(a)).compare(try Number.parse(b)) }

test "the same number can be written in several ways" {
  expect order("0.5", each(".5", "0.50", "00.500000000000000000000000")) == :equal
  expect order("12", each("12.", "12.0", "012")) == :equal
}

test "the last digit counts, however far out it is" {
  expect order("0.3", "0.30000000000000000000000000001") == :less
  expect order("100000000000000000000001", "100000000000000000000000") == :greater
}

test "anything but digits and one point is refused" {
  expect Number.parse(each("", ".", "-1", "+1", "1e3", "1,5", "1.2.3", "1 2", "1/16", "٣")) is none
}

test "orders hundredths as it does whole numbers" (a: u16, b: u16) {
  expected: Order = if a < b { :less } else if a == b { :equal } else { :greater }
  expect order("{a / 100}.{Int(a % 100).zero_pad(2)}", "{b / 100}.{Int(b % 100).zero_pad(2)}0")
    == expected
}
