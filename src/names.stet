// Names that people type, and the project's list of rock names.
import unicode

// The words of `text`, with one space between them.
pub fn single_spaced(text: Str) -> Text { unicode.words(text).join(" ") }

// Two names are the same if they differ only in case, in spacing or in how an accent is encoded.
pub fn key(name: Str) -> Text { unicode.name_key(single_spaced(name)) }

pub type RockList { keys: Set<Text>, size_optional_keys: Set<Text> }

// A line of the list has a |, but is neither a comment nor `NAME | size optional`.
pub data BadListLine { line_number: Int }

spec fn lists(line: Str, name: Str) -> Bool {
  listed = key(line.cut('|').0)
  listed == key(name) and listed != "" and not listed.starts_with("#")
}

spec fn is_bad_line(line: Str) -> Bool {
  (name, some(option)) = line.cut('|') else return false
  not key(name).starts_with("#") and (key(name) == "" or key(option) != "size optional")
}

// Reads one name from each line, leaving out blank lines and those that start with #.
pub fn RockList.parse(text: Str) -> RockList fails BadListLine {
  claim fails == any line in text.lines() { is_bad_line(line) }
  claim if succeeds {
    every name: Text {
      result.has(name) == any line in text.lines() { lists(line, name) }
    }
  }

  claim if succeeds {
    every name: Text {
      result.is_size_optional(name)
        == any line in text.lines() { lists(line, name) and line.has('|') }
    }
  }

  var keys = Set<Text>(), size_optional_keys = Set<Text>()
  lines = text.lines()
  for index, line in lines {
    invariant every name: Text {
      size_optional_keys.has(key(name))
        == any above in lines[..index] { lists(above, name) and above.has('|') }
    }

    (written, option) = line.cut('|')
    name = key(written)
    if name.starts_with("#") { continue }
    if option is some(words) {
      if name.is_empty() or key(words) != "size optional" {
        fail BadListLine { line_number: index + 1 }
      }

      size_optional_keys.add(name)
    }

    if not name.is_empty() { keys.add(name) }
  }

  RockList { keys, size_optional_keys }
}

pub fn RockList.is_empty(self) -> Bool { @keys.is_empty() }

pub fn RockList.has(self, name: Str) -> Bool { @keys.has(key(name)) }

pub fn RockList.is_size_optional(self, name: Str) -> Bool { @size_optional_keys.has(key(name)) }

test single_spaced {
  " 10YR\t\u{a0}5/3 \r" => "10YR 5/3"
  "1 2.5"               => "1 2.5"
  " "                   => ""
}

test key {
  " Very\t FINE\u{a0}sand\r" => "very fine sand"
  "veryfine sand"            => "veryfine sand"
  "Sandstone, 2-mica"        => "sandstone, 2-mica"
}

test "a rock is found whatever its case and spacing, but only by its whole name" {
  rocks = RockList.parse("\u{feff}Shale\r\n\n  # clastics\nsandstone,  arkosic\nGrès")
  expect rocks.has(each("shale", "SHALE", "Sandstone,\u{a0}arkosic", "GRE\u{300}S"))
  expect not rocks.has(each("", "sandstone", "shal", "shales", "gres", "# clastics"))
}

expect RockList.parse("# nothing yet\n\n").is_empty()

test "one line is enough to list a rock and make its size optional" {
  line = each("coal | size optional", " Coal|SIZE \t optional\r")
  rocks = RockList.parse(each("shale\n{line}", "coal\n{line}\nshale", "{line}\ncoal\nshale"))
  expect rocks.has("coal") and rocks.is_size_optional("COAL")
  expect rocks.has("shale") and not rocks.is_size_optional(each("shale", "basalt", ""))
}

test "any other | is refused with its line's number, unless it's in a comment" {
  line = each(
    "basalt | no size",
    "| size optional",
    "basalt |",
    "basalt | sizeoptional",
    "basalt | size optional |",
    "basalt | size optional # flows",
    "basalt # a | b",
  )

  expect RockList.parse("# rocks\n\n{line}\n|") fails BadListLine { line_number: 3 }
  expect RockList.parse(" # {line}\n#{line}").is_empty()
}
