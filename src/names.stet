// Names that people type, and the project's list of rock names.
import unicode

// The words of `text`, with one space between them.
pub fn single_spaced(text: Str) -> Text { unicode.words(text).join(" ") }

// Two names are the same if they differ only in case, in spacing or in how an accent is encoded.
pub fn key(name: Str) -> Text { unicode.name_key(single_spaced(name)) }

pub type RockList { keys: Set<Text> }

// Reads one name from each line, leaving out blank lines and those that start with #.
pub fn RockList.parse(text: Str) -> RockList {
  claim every name: Text {
    result.has(name) == any line in text.lines() {
      key(line) == key(name) and key(line) != "" and not key(line).starts_with("#")
    }
  }

  names = text.lines().map(key).filter(name => not name.is_empty() and not name.starts_with("#"))
  RockList { keys: Set.of(names) }
}

pub fn RockList.is_empty(self) -> Bool { @keys.is_empty() }

pub fn RockList.has(self, name: Str) -> Bool { @keys.has(key(name)) }

test single_spaced {
  " 10YR\t\u{a0}5/3 \r" => "10YR 5/3"
  "1 2.5"               => "1 2.5"
  " "                   => ""
}

test key {
  " Very\t FINE\u{a0}sand\r" => "very fine sand"
  "veryfine sand"            => "veryfine sand"
  "Sandstone, 2-mica"        => "sandstone, 2-mica"
}

test "a rock is found whatever its case and spacing, but only by its whole name" {
  rocks = RockList.parse("\u{feff}Shale\r\n\n  # clastics\nsandstone,  arkosic\nGrès")
  expect rocks.has(each("shale", "SHALE", "Sandstone,\u{a0}arkosic", "GRE\u{300}S"))
  expect not rocks.has(each("", "sandstone", "shal", "shales", "gres", "# clastics"))
}

expect RockList.parse("# nothing yet\n\n").is_empty()
