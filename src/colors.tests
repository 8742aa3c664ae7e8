fn error_in(text: Str) -> ColorError? {
  _ = parse(text) catch e { return e }
  none
}

expect parse("10YR 5/3") == :chromatic("10", "YR", Value { whole: 5, has_half: false }, 3)
expect parse("N 2.5/") == :neutral(Value { whole: 2, has_half: true })

test "a color is accepted exactly when its step, value and chroma are all in range" {
  hue = each("R YR Y GY G BG B PB P RP".words().list())
  for step in 0..=25 {  // in halves, as the value is
    for value in 0..=21 {
      for chroma in 0..=10 {
        text = "{F64(step) / 2.0}{hue} {F64(value) / 2.0}/{chroma}"
        is_in_range = step is 5 | 10 | 15 | 20 and 2 <= value <= 19 and 1 <= chroma <= 8
        expect (error_in(text) is none) == is_in_range
      }
    }
  }
}

test "a gray is accepted as any of the charts writes it" {
  expect error_in(each("N5", "N 5", "N 5/", "N 5/0", "N1", "N 9.5/")) is none
}

test "the error names the part that's wrong" {
  expect error_in(each("", "brown", "10YR", "10YR5/3", "10YR 5", "10YR 5-3")) == :shape
  expect error_in(each("0YR 5/3", "12.5YR 5/3", "YR 5/3", "-5YR 5/3")) == :step
  expect error_in(each("10RY 5/3", "10yr 5/3", "10N 5/3", "10É 5/3", "10 YR 5/3")) == :hue
  expect error_in(each("10YR 0/3", "10YR 10/3", "10YR 5.2/3", "10YR /3", "N", "N 10/")) == :value
  expect error_in(each("10YR 5/0", "10YR 5/9", "10YR 5/", "10YR 5/3/1", "10YR 5/3 wet")) == :chroma
  expect error_in("N 5/1") == :tinted
}

test "any text gets an answer" (text: Text) { _ = error_in(text) }
