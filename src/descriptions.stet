// One line of a hole's log, and the rules that it has to meet by itself.
import unicode
import ./colors
import ./faults { Fault }
import ./grains { Span }
import ./markers
import ./names { RockList }
import ./numbers { Number }

pub const columns = "top | base | rock | color | size in mm | grain class"

pub data Description { top: Text, base: Text, rock: Text, color: Text, size: Text, class: Text }

pub type Line =
  | note  // blank, or a comment
  | interval(Description)
  | unreadable(reason: Text)

// A line without a byte-order mark, or the white space at its ends.
spec fn content(line: Str) -> Str { unicode.trim(line.trim_prefix("\u{feff}")) }

spec fn is_damaged(line: Str) -> Bool {
  content(line).contains("\u{fffd}") or any at in 0..line.size - 1 { line[at] == '\r' }
}

pub spec fn is_note(line: Str) -> Bool {
  not is_damaged(line) and (content(line) == "" or content(line)[0] == '#')
}

// Lost core may leave out its last three columns, which then read as dashes.
spec fn column_words(line: Str, column: Int) -> Text {
  fields = content(line).parts('|')
  if 0 <= column < fields.size { names.single_spaced(fields[column]) } else { "-" }
}

pub spec fn is_interval(line: Str) -> Bool {
  fields = content(line).parts('|')
  not is_damaged(line)
    and not content(line).starts_with("#")
    and not content(line).starts_with("!! ")
    and (6 <= fields.size <= 7
      or (fields.size == 3 and names.key(column_words(line, 2)) == "lost core"))
}

pub fn read_line(line: Str) -> Line {
  claim (result is :note) == is_note(line)
  claim (result is :interval(_)) == is_interval(line)

  // Each field is its own column's words, with one space between them.
  claim if result is :interval(found) {
    every column, field in [
      found.top,
      found.base,
      found.rock,
      found.color,
      found.size,
      found.class,
    ] {
      field == column_words(line, column)
    }
  }

  text = unicode.trim(line.trim_prefix("\u{feff}"))

  // These come before the test for a comment. Bytes that weren't UTF-8 have already been replaced,
  // and a lone carriage return could hide whole intervals behind a #.
  if text.contains("\u{fffd}") {
    return :unreadable("retype \u{fffd}, and save the file as UTF-8")
  }

  if line.trim_suffix("\r").has('\r') {
    return :unreadable("end each line with LF or CR LF, not with CR alone")
  }

  if text.is_empty() or text.starts_with("#") { return :note }
  if text.starts_with(markers.prefix) {
    return :unreadable("this is an old or edited marker: delete it, but keep any text of yours")
  }

  fields = text.split('|').list().map(names.single_spaced)
  match fields {
    // A remark can't hold a |, or two lines that were joined could hide an interval in one.
    [top, base, rock, color, size, class] | [top, base, rock, color, size, class, _] =>
      :interval(Description { top, base, rock, color, size, class })
    [top, base, rock] if is_lost_core(rock) =>
      :interval(Description { top, base, rock, color: "-", size: "-", class: "-" })
    else => :unreadable("expected 6 or 7 fields ({columns} | remark), but found {fields.size}")
  }
}

pub fn is_lost_core(rock: Str) -> Bool { names.key(rock) == "lost core" }

pub spec fn goes_down(description: Description) -> Bool {
  Number.parse(description.top) is some(top)
    and Number.parse(description.base) is some(base)
    and numbers.is_less(top, base)
}

pub spec fn has_right_colors(description: Description) -> Bool {
  every color in description.color.parts(',') { colors.is_on_chart(color.trim()) }
}

pub spec fn has_right_class(description: Description) -> Bool {
  has_right_class_in_mm(description) or has_right_class_in_phi(description)
}

spec fn has_right_class_in_mm(description: Description) -> Bool {
  (first, second) = description.size.cut('-')
  low = Number.parse(first.trim()) else return false
  class = names.key(description.class)
  low.numerator.value() > 0
    and if second is some(end) {
      Number.parse(end.trim()) is some(high)
        and numbers.is_less(low, high)
        and grains.is_range_name(:at(low, :mm), :just_finer(high, :mm), class)
    } else {
      grains.is_in_class(:at(low, :mm), class)
    }
}

spec fn has_right_class_in_phi(description: Description) -> Bool {
  opaque

  ends = description.size.lower_ascii().strip_suffix("phi") else return false
  (first, second) = ends.cut_text(" to ")
  low = Number.parse_signed(first.trim()) else return false
  class = names.key(description.class)
  if second is some(end) {
    Number.parse_signed(end.trim()) is some(high)
      and numbers.is_less(low, high)
      and grains.is_range_name(:at(high, :phi), :just_finer(low, :phi), class)
  } else {
    grains.is_in_class(:at(low, :phi), class)
  }
}

// No size could be read in both units.
proof fn units_are_apart(description: Description) {
  claim if has_right_class_in_mm(description) { not ends_with_phi(description.size) }
  claim if has_right_class_in_phi(description) { ends_with_phi(description.size) }
}

proof fn size_in_phi_has_a_digit(description: Description) {
  require has_right_class_in_phi(description)
  claim any byte in description.size { '0' <= byte <= '9' }

  lowered = description.size.lower_ascii()
  ends = lowered.trim_suffix("phi")
  first = ends.cut_text(" to ").0
  prove any byte in first { '0' <= byte <= '9' }
}

pub spec fn has_right_grains(description: Description, rocks: RockList) -> Bool {
  has_right_class(description)
    or (description.size == "-"
      and description.class == "-"
      and rocks.is_size_optional(description.rock))
}

pub spec fn is_valid(description: Description, rocks: RockList) -> Bool {
  opaque

  goes_down(description)
    and if names.key(description.rock) == "lost core" {
      description.color == "-" and description.size == "-" and description.class == "-"
    } else {
      rocks.has(description.rock)
        and has_right_colors(description)
        and has_right_grains(description, rocks)
    }
}

// Only lost core passes without a color, and only that or a rock whose size is optional passes
// without a size.
pub proof fn nothing_is_left_out(description: Description, rocks: RockList) {
  require description.errors(rocks).is_empty(), names.key(description.rock) != "lost core"
  claim any byte in description.color { '1' <= byte <= '9' }
  claim rocks.is_size_optional(description.rock)
    or any byte in description.size { '0' <= byte <= '9' }

  if has_right_class_in_phi(description) { size_in_phi_has_a_digit(description) }
  first = description.color.parts(',')[0]
  prove colors.is_on_chart(first.trim())
  colors.has_value(first.trim())
  prove any byte in first { '1' <= byte <= '9' }
}

// Says all that's wrong with the description, in the order of its fields.
pub fn Description.errors(self, rocks: RockList) -> List<Fault> {
  claim result.is_empty() == is_valid(self, rocks)

  var errors = @depth_errors()
  if is_lost_core(@rock) {
    if @color != "-" or @has_grains() {
      reason = "a lost interval needs a dash for its color, size and class"
      errors.push(Fault { message: reason, marker: reason })
    }

    return errors
  }

  is_listed = rocks.has(@rock)
  if not is_listed {
    errors.push(field_error("rock", @rock, "isn't on the project's list"))
  }

  if @color_error() is some(error) { errors.push(error) }
  if @has_grains() {
    if @grain_error() is some(error) { errors.push(error) }
  } else if is_listed and not rocks.is_size_optional(@rock) {
    errors.push(field_error("rock", @rock, "needs a size and a class"))
  }

  errors
}

fn Description.has_grains(self) -> Bool { @size != "-" or @class != "-" }

fn field_error(field: Str, written: Str, reason: Str) -> Fault {
  Fault { message: "{field} \"{written}\" {reason}", marker: "the {field} {reason}" }
}

fn Description.depth_errors(self) -> List<Fault> {
  claim result.is_empty() == goes_down(self)

  top = Number.parse(@top)
  base = Number.parse(@base)
  var errors = List<Fault>()
  if top is none {
    errors.push(field_error("top", @top, "should be a depth such as 12.5"))
  }

  if base is none {
    errors.push(field_error("base", @base, "should be a depth such as 12.5"))
  }

  if top is some(upper) and base is some(lower) and upper.compare(lower) != :less {
    errors.push(Fault {
      message: "base {@base} should be deeper than top {@top}",
      marker: "the base should be deeper than the top",
    })
  }

  errors
}

// Mottled rock has several colors, and only the first that's wrong is reported.
fn Description.color_error(self) -> Fault? {
  claim (result is none) == has_right_colors(self)

  for written in @color.split(',').list() {
    color = written.trim()
    _ = colors.parse(color) catch e { return field_error("color", color, e.reason) }
  }

  none
}

fn Description.grain_error(self) -> Fault? {
  claim (result is none) == has_right_class(self)
  claim if not ends_with_phi(@size) { (result is none) == has_right_class_in_mm(self) }

  proof units_are_apart(self)
  is_in_phi = ends_with_phi(@size)
  classes = (if is_in_phi { classify_phi_size(@size) } else { classify_size(@size) }) catch fault {
    return fault
  }

  if classes.is_named(names.key(@class)) { return none }
  unit = if is_in_phi { "" } else { " mm" }
  Fault {
    message: "{@size}{unit} is {classes.label()}, not \"{@class}\"",
    marker: "this size is {classes.label()}",
  }
}

fn ends_with_phi(size: Str) -> Bool {
  claim result == size.lower_ascii().ends_with("phi")

  size.bytes.last_items(3).equals_no_case_ascii("phi")
}

// Reads one size, or a range such as 0.15-0.4.
fn classify_size(written: Str) -> Span fails Fault {
  (first, second) = written.cut('-')
  low = parse_end(first, written)
  high: Number? = if second is some(end) { parse_end(end, written) } else { none }
  if low.is_zero() or high?.is_zero() == true {
    fail Fault {
      message: "size {written} should be above zero",
      marker: "the size should be above zero",
    }
  }

  if high is some(limit) {
    if low.compare(limit) != :less {
      fail field_error("size", written, "should go from small to large")
    }

    return grains.classify_range(low, limit, :mm)
  }

  class = grains.classify(:at(low, :mm))
  Span { finest: class, coarsest: class }
}

fn parse_end(end: Str, whole_size: Str) -> Number fails Fault {
  Number.parse(end.trim())
    else fail field_error("size", whole_size, "should be a number such as 0.25")
}

// Reads one size such as 2.5 phi, or a range such as 1.5 to 2.5 phi.
fn classify_phi_size(written: Str) -> Span fails Fault {
  lowered = written.lower_ascii()
  (first, second) = lowered.trim_suffix("phi").cut_text(" to ")
  low = parse_phi_end(first, written)
  if second is some(end) {
    high = parse_phi_end(end, written)
    if low.compare(high) != :less {
      fail field_error("size", written, "should go from low phi to high")
    }

    return grains.classify_range(high, low, :phi)
  }

  class = grains.classify(:at(low, :phi))
  Span { finest: class, coarsest: class }
}

fn parse_phi_end(end: Str, whole_size: Str) -> Number fails Fault {
  Number.parse_signed(end.trim())
    else fail field_error("size", whole_size, "should be written like 2.5 phi or 1.5 to 2.5 phi")
}
