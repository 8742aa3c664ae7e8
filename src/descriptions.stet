// One line of a hole's log, and the rules that it has to meet by itself.
part proofs/descriptions

import unicode
import ./colors
import ./faults { Fault }
import ./markers
import ./names { RockList }
import ./numbers { Number }
import ./sizes

pub const columns = "top | base | rock | color | size in mm | grain class"

pub data Description { top: Text, base: Text, rock: Text, color: Text, size: Text, class: Text }

pub type Line =
  | note  // blank, or a comment
  | interval(Description)
  | unreadable(reason: Text)

// A line without a byte-order mark, or the white space at its ends.
spec fn content(line: Str) -> Str { unicode.trim(line.trim_prefix("\u{feff}")) }

spec fn is_damaged(line: Str) -> Bool {
  content(line).contains("\u{fffd}") or any at in 0..line.size - 1 { line[at] == '\r' }
}

pub spec fn is_note(line: Str) -> Bool {
  not is_damaged(line) and (content(line) == "" or content(line)[0] == '#')
}

// Lost core may leave out its last three columns, which then read as dashes.
spec fn column_words(line: Str, column: Int) -> Text {
  fields = content(line).parts('|')
  if 0 <= column < fields.size { names.single_spaced(fields[column]) } else { "-" }
}

pub spec fn is_interval(line: Str) -> Bool {
  fields = content(line).parts('|')
  not is_damaged(line)
    and not content(line).starts_with("#")
    and not content(line).starts_with("!! ")
    and (6 <= fields.size <= 7
      or (fields.size == 3 and names.key(column_words(line, 2)) == "lost core"))
}

pub fn read_line(line: Str) -> Line {
  claim (result is :note) == is_note(line)
  claim (result is :interval(_)) == is_interval(line)

  // Each field is its own column's words, with one space between them.
  claim if result is :interval(found) {
    every column, field in [
      found.top,
      found.base,
      found.rock,
      found.color,
      found.size,
      found.class,
    ] {
      field == column_words(line, column)
    }
  }

  text = unicode.trim(line.trim_prefix("\u{feff}"))

  // These come before the test for a comment. Bytes that weren't UTF-8 have already been replaced,
  // and a lone carriage return could hide whole intervals behind a #.
  if text.contains("\u{fffd}") {
    return :unreadable("retype \u{fffd}, and save the file as UTF-8")
  }

  if line.trim_suffix("\r").has('\r') {
    return :unreadable("end each line with LF or CR LF, not with CR alone")
  }

  if text.is_empty() or text.starts_with("#") { return :note }
  if text.starts_with(markers.prefix) {
    return :unreadable("this is an old or edited marker: delete it, but keep any text of yours")
  }

  fields = text.split('|').list().map(names.single_spaced)
  match fields {
    // A remark can't hold a |, or two lines that were joined could hide an interval in one.
    [top, base, rock, color, size, class] | [top, base, rock, color, size, class, _] =>
      :interval(Description { top, base, rock, color, size, class })
    [top, base, rock] if is_lost_core(rock) =>
      :interval(Description { top, base, rock, color: "-", size: "-", class: "-" })
    else => :unreadable("expected 6 or 7 fields ({columns} | remark), but found {fields.size}")
  }
}

pub fn is_lost_core(rock: Str) -> Bool { names.key(rock) == "lost core" }

pub spec fn goes_down(description: Description) -> Bool {
  Number.parse(description.top) is some(top)
    and Number.parse(description.base) is some(base)
    and numbers.is_less(top, base)
}

pub spec fn has_right_colors(description: Description) -> Bool {
  every color in description.color.parts(',') { colors.is_on_chart(color.trim()) }
}

pub spec fn has_right_grains(description: Description, rocks: RockList) -> Bool {
  sizes.is_right_class(description.size, description.class)
    or (description.size == "-"
      and description.class == "-"
      and rocks.is_size_optional(description.rock))
}

pub spec fn is_valid(description: Description, rocks: RockList) -> Bool {
  opaque

  goes_down(description)
    and if names.key(description.rock) == "lost core" {
      description.color == "-" and description.size == "-" and description.class == "-"
    } else {
      rocks.has(description.rock)
        and has_right_colors(description)
        and has_right_grains(description, rocks)
    }
}

// Says all that's wrong with the description, in the order of its fields.
pub fn Description.errors(self, rocks: RockList) -> List<Fault> {
  claim result.is_empty() == is_valid(self, rocks)

  var errors = @depth_errors()
  if is_lost_core(@rock) {
    if @color != "-" or @has_grains() {
      reason = "a lost interval needs a dash for its color, size and class"
      errors.push(Fault { message: reason, marker: reason })
    }

    return errors
  }

  is_listed = rocks.has(@rock)
  if not is_listed {
    errors.push(Fault.in_field("rock", @rock, "isn't on the project's list"))
  }

  if @color_error() is some(error) { errors.push(error) }
  if @has_grains() {
    if sizes.class_error(@size, @class) is some(error) { errors.push(error) }
  } else if is_listed and not rocks.is_size_optional(@rock) {
    errors.push(Fault.in_field("rock", @rock, "needs a size and a class"))
  }

  errors
}

fn Description.has_grains(self) -> Bool { @size != "-" or @class != "-" }

fn Description.depth_errors(self) -> List<Fault> {
  claim result.is_empty() == goes_down(self)

  top = Number.parse(@top)
  base = Number.parse(@base)
  var errors = List<Fault>()
  if top is none {
    errors.push(Fault.in_field("top", @top, "should be a depth such as 12.5"))
  }

  if base is none {
    errors.push(Fault.in_field("base", @base, "should be a depth such as 12.5"))
  }

  if top is some(upper) and base is some(lower) and upper.compare(lower) != :less {
    errors.push(Fault {
      message: "base {@base} should be deeper than top {@top}",
      marker: "the base should be deeper than the top",
    })
  }

  errors
}

// Mottled rock has several colors, and only the first that's wrong is reported.
fn Description.color_error(self) -> Fault? {
  claim (result is none) == has_right_colors(self)

  for written in @color.split(',').list() {
    color = written.trim()
    _ = colors.parse(color) catch e { return Fault.in_field("color", color, e.reason) }
  }

  none
}
