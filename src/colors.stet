// Munsell colors, as in 10YR 5/3: hue step 10, hue YR, value 5 and chroma 3.

pub type Step = Text where it == "2.5" or it == "5" or it == "7.5" or it == "10"
pub type Hue = Text where hues.has(it)
pub type Digit = Int where 1 <= it <= 9
pub data Value { whole: Digit, has_half: Bool }  // 1 to 9.5
pub type Chroma = Int where 1 <= it <= 8

pub type Color = chromatic(Step, Hue, Value, Chroma) | neutral(Value)

const hues: List<Text> = ["R", "YR", "Y", "GY", "G", "BG", "B", "PB", "P", "RP"]
const step_characters = ascii_set("0123456789.")

pub table ColorError | reason: Str {
  shape              | "should be written like 10YR 5/3 or N 5/"
  step               | "needs a hue step of 2.5, 5, 7.5 or 10"
  hue                | "needs a hue of R, YR, Y, GY, G, BG, B, PB, P or RP"
  value              | "needs a value from 1 to 9.5, in halves"
  chroma             | "needs a whole chroma from 1 to 8"
  tinted             | "is neutral, so it can't have a chroma"
}

spec fn value_spelling(value: Value) -> [u8] {
  [u8('0' + value.whole)] + if value.has_half { ".5".bytes } else { [] }
}

pub spec fn spells(text: [u8], color: Color) -> Bool {
  match color {
    :chromatic(step, hue, value, chroma) =>
      text == step + hue + " " + value_spelling(value) + "/" + [u8('0' + chroma)]
    :neutral(value) => {
      gray = value_spelling(value)
      any start in ["N", "N "] {
        any end in ["", "/", "/0"] { text == start + gray + end }
      }
    }
  }
}

// The chart's ranges as README.md gives them. This shares nothing with the types above.
pub spec fn is_on_chart(text: [u8]) -> Bool {
  if text.strip_prefix("N") is some(rest) {
    (value, chroma) = (rest.strip_prefix(" ") else rest).cut('/')
    return is_chart_value(value) and (chroma is none or chroma == "" or chroma == "0")
  }

  (page, some(chip)) = text.cut(' ') else return false
  (value, some(chroma)) = chip.cut('/') else return false
  is_chart_page(page) and is_chart_value(value) and chroma is ['1'..='8']
}

spec fn is_chart_page(page: [u8]) -> Bool {
  any step in ["2.5", "5", "7.5", "10"] {
    any hue in ["R", "YR", "Y", "GY", "G", "BG", "B", "PB", "P", "RP"] { page == step + hue }
  }
}

spec fn is_chart_value(value: [u8]) -> Bool { value is ['1'..='9'] | ['1'..='9', '.', '5'] }

pub proof fn has_value(text: [u8]) {
  require is_on_chart(text)
  claim any byte in text { '1' <= byte <= '9' }
}

pub fn parse(text: Str) -> Color fails ColorError {
  claim succeeds == is_on_chart(text)
  claim if succeeds { spells(text, result) }

  if text.strip_prefix("N") is some(rest) { return :neutral(parse_gray(rest.trim_prefix(" "))) }

  (page, some(chip)) = text.cut(' ') else fail ColorError.shape
  (value, some(chroma)) = chip.cut('/') else fail ColorError.shape
  step_size = page.skip(0, step_characters)
  :chromatic(
    Step.of(page[..step_size]) else fail ColorError.step,
    Hue.of(page[step_size..]) else fail ColorError.hue,
    parse_value(value) else fail ColorError.value,
    parse_chroma(chroma) else fail ColorError.chroma,
  )
}

// Reads what follows the N. The charts write N5, N 5/ and N 5/0.
fn parse_gray(text: Str) -> Value fails ColorError {
  (value, chroma) = text.cut('/')
  if chroma is some(digits) and digits != "" and digits != "0" { fail ColorError.tinted }
  parse_value(value) else fail ColorError.value
}

fn parse_value(text: Str) -> Value? {
  claim if result is some(value) { text == value_spelling(value) }

  match text.bytes {
    [digit] => Value { whole: try Digit.of(Int(digit) - '0'), has_half: false }
    [digit, '.', '5'] => Value { whole: try Digit.of(Int(digit) - '0'), has_half: true }
    else => none
  }
}

fn parse_chroma(text: Str) -> Chroma? {
  [digit] = text.bytes else return none
  Chroma.of(Int(digit) - '0')
}
