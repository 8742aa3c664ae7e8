const rock_names = "sandstone\nsiltstone\ncoal | size optional"

fn errors_in(line: Str) -> List<Text> {
  match read_line(line) {
    :note => []
    :interval(description) =>
      description.errors(RockList.parse(rock_names)).map(error => error.message)
    :unreadable(reason) => [reason]
  }
}

test "a good line has no errors, however it's spaced" {
  expect errors_in("0 | 1.5 | sandstone | 10YR 5/3 | 0.25 | medium sand") == []
  expect errors_in("\u{feff}0|1.5|Sandstone|10YR  5/3|.25|\tMedium  Sand \r") == []
  expect errors_in("0 | 1.5 | siltstone | N 5/ | 0.02 | silt") == []
}

test "each field comes from its own column, and a # only begins a comment at the start" {
  expect read_line(" a | b  b|#c |d|\te | f # g") == :interval(Description {
    top: "a",
    base: "b b",
    rock: "#c",
    color: "d",
    size: "e",
    class: "f # g",
  })
}

test "blank lines and comments are notes" {
  expect read_line(each("", " \t\r", "# DH-1", "  # 0 | 1", "\u{feff}# DH-1")) == :note
}

test "every wrong field is reported" {
  expect errors_in("-1 | 2m | sandstnoe | 10YR 5/9 | 0.25 | fine sand") == [
    "top \"-1\" should be a depth such as 12.5",
    "base \"2m\" should be a depth such as 12.5",
    "rock \"sandstnoe\" isn't on the project's list",
    "color \"10YR 5/9\" needs a whole chroma from 1 to 8",
    "0.25 mm is medium sand, not \"fine sand\"",
  ]
}

test "an interval has a thickness" {
  top = each("2", "2.00", "10")
  expect errors_in("{top} | 2 | sandstone | N5 | 2 | granule")
    == ["base 2 should be deeper than top {top}"]
}

fn color_errors(color: Str) -> List<Text> { errors_in("0 | 1 | sandstone | {color} | 2 | granule") }

test "mottled rock has several colors, with commas between them" {
  comma = each(",", ", ", " ,", "\t,\u{a0} ")
  expect color_errors("5Y 5/1{comma}10YR 5/6{comma}N 4/") == []
}

test "the first wrong color is quoted alone, and an empty one is wrong" {
  expect color_errors(each("5Y 5/1,10YR 5/9, 3Y 5/1", "10YR 5/9 , N5", "N5, N5, 10YR 5/9"))
    == ["color \"10YR 5/9\" needs a whole chroma from 1 to 8"]
  expect color_errors(each("N5,", ",N5", "N5, ,N4", ",", ""))
    == ["color \"\" should be written like 10YR 5/3 or N 5/"]
}

test "a size is a number above zero" {
  expect errors_in("0 | 1 | siltstone | N5 | 0.0 | clay") == ["size 0.0 should be above zero"]
  expect errors_in("0 | 1 | siltstone | N5 | | clay")
    == ["size \"\" should be a number such as 0.25"]
}

fn grain_errors(size: Str, class: Str) -> List<Text> {
  errors_in("0 | 1 | sandstone | N5 | {size} | {class}")
}

// A size, the names that pass, starting with the one that errors use, and some that don't.
const ranges: List<(Text, List<Text>, List<Text>)> = [
  ("0.125-0.25", ["fine sand"], ["fine to medium sand", "fine to fine sand"]),
  (
    "0.125-0.25000000000000000001",
    ["fine to medium sand", "Fine Sand to Medium Sand"],
    ["fine sand", "medium to fine sand"],
  ),
  ("0.24999999999999999999-0.5", ["fine to medium sand"], ["medium sand", "fine to coarse sand"]),
  ("64-256", ["cobble"], ["cobble to boulder", "cobble to cobble"]),
  ("2 -30", ["granule to pebble", "granule  TO pebble"], ["granule-pebble", "granule to", ""]),
  ("0.002- 0.02", ["clay to medium silt", "clay to silt"], ["silt"]),
  (
    "0.05-0.1",
    ["coarse silt to very fine sand", "silt to very fine sand"],
    ["coarse to very fine sand"],
  ),
  (
    "0.01 - 0.05",
    ["fine to coarse silt", "fine silt to coarse silt", "silt"],
    ["silt to silt", "fine silt to silt", "silt to coarse silt", "fine to silt"],
  ),
  ("0.2", ["fine sand"], ["fine to medium sand", "fine sand to fine sand"]),
]

test "a range is named by its finest and coarsest classes" {
  (size, passing, refused) = each(ranges)
  for class in passing { expect grain_errors(size, class) == [] }
  for class in refused {
    expect grain_errors(size, class) == ["{size} mm is {passing[0]}, not \"{class}\""]
  }
}

test "a range's ends are numbers, above zero, and go from small to large" {
  for size in ["0.2-", "-0.2", "0.1-0.2-0.3", "0.1--0.2", "0-x", "0.1\u{2013}0.2"] {
    expect grain_errors(size, "clay") == ["size \"{size}\" should be a number such as 0.25"]
  }

  for size in ["0-0.004", "0.4 - 0", "0-0"] {
    expect grain_errors(size, "clay") == ["size {size} should be above zero"]
  }

  for size in ["0.2-0.20", "0.4-0.15"] {
    expect grain_errors(size, "fine sand") == ["size \"{size}\" should go from small to large"]
  }
}

// As `ranges`, but in phi.
const phi_sizes: List<(Text, List<Text>, List<Text>)> = [
  ("-7 phi", ["cobble"], ["boulder"]),
  ("-.5 phi", ["very coarse sand"], ["coarse sand"]),
  ("5.5 phi", ["medium silt", "silt"], ["pebble"]),
  ("10PHI", ["clay"], ["pebble"]),
  ("2. Phi", ["medium sand"], ["fine sand", "granule"]),
  ("0 phi", ["very coarse sand"], ["coarse sand"]),
  ("-0phi", ["very coarse sand"], ["granule"]),
  ("2.2 TO 2.8 Phi", ["fine sand"], ["fine to medium sand"]),
  ("1.5 to 2.5 phi", ["fine to medium sand"], ["medium to fine sand", "fine sand"]),
  ("-0.5 to 0.5phi", ["coarse to very coarse sand"], ["coarse sand"]),
  ("4.5 to 7.5 phi", ["very fine to coarse silt", "silt"], ["silt to silt"]),
  ("6.5 to 9 phi", ["clay to fine silt", "clay to silt"], ["silt"]),
  ("2 to 3 phi", ["fine sand"], ["fine to medium sand", "very fine to fine sand"]),
  ("1.99999999999999999999 to 3 phi", ["fine to medium sand"], ["fine sand"]),
  ("2 to 3.00000000000000000001 phi", ["very fine to fine sand"], ["fine sand"]),
  ("-8 to -6 phi", ["cobble"], ["cobble to boulder"]),
]

test "a size in phi is named like any other, and its error has no mm" {
  (size, passing, refused) = each(phi_sizes)
  for class in passing { expect grain_errors(size, class) == [] }
  for class in refused {
    expect grain_errors(size, class) == ["{size} is {passing[0]}, not \"{class}\""]
  }
}

test "any other size that ends with phi is shown the two forms" {
  size = each("phi", "+2.5 phi", "- 1.5 phi", "1.5-2.5 phi", "2,5 PHI", "2 phiphi", "2 φ phi")
  expect grain_errors(size, "fine sand")
    == ["size \"{size}\" should be written like 2.5 phi or 1.5 to 2.5 phi"]
}

test "a range in phi has two ends, a spaced to between them, and phi once" {
  size = each(
    "1.5to2.5 phi",
    "1.5 to2.5 phi",
    "1.5to 2.5 phi",
    "1.5 phi to 2.5 phi",
    "1.5 to phi",
    "to 2.5 phi",
    "1 to 2 to 3 phi",
    "-2 to - 1 phi",
    "3 to x phi",
  )
  expect grain_errors(size, "fine sand")
    == ["size \"{size}\" should be written like 2.5 phi or 1.5 to 2.5 phi"]
}

test "a range in phi goes from low to high" {
  size = each("2.5 to 1.5 phi", "2.5 to 2.50 phi", "-1.5 To -4.5 PHI", "1 to -2 phi", "-0 to 0 phi")
  expect grain_errors(size, "fine sand") == ["size \"{size}\" should go from low phi to high"]
}

test "a size that doesn't end with phi is in millimetres" {
  for size in [
    "-1.5", "1.5 to 2.5", "phi 2.5", "2.5 phi.", "2.5 p hi", "2.5 φ", "2.5 ｐｈｉ", "hi",
  ] {
    expect grain_errors(size, "fine sand") == ["size \"{size}\" should be a number such as 0.25"]
  }

  expect grain_errors("2.5", "fine sand") == ["2.5 mm is granule, not \"fine sand\""]
}

// What a calculator gives for that many tenths of a phi. It's exact for a whole phi.
fn tenths_in_mm(tenths: Int) -> Text { F64(2).pow(F64(-tenths) / 10.0).to_fixed(12) }

fn tenths_in_phi(tenths: Int) -> Text { (F64(tenths) / 10.0).to_fixed(1) }

fn name_of(size: Str) -> Text? { try grain_errors(size, "?")[0].cut_text(" is ").1 }

test "a size in phi has the class that it has once it's converted" {
  for tenths in -100..=100 {
    expect name_of("{tenths_in_phi(tenths)} phi") == (name_of(tenths_in_mm(tenths)) else "no class")
  }
}

test "a range in phi has the name that it has once it's converted" {
  for low in -100..100 by 5 {
    for high in low + 5..=100 by 5 {
      expect name_of("{tenths_in_phi(low)} to {tenths_in_phi(high)} phi")
        == (name_of("{tenths_in_mm(high)}-{tenths_in_mm(low)}") else "no class")
    }
  }
}

test "a rock whose size is optional has two dashes, or else a size and a class as usual" {
  expect errors_in("0 | 1 | Coal | N1 | {each("- | -", "0.002 | clay")}") == []
  expect errors_in("0 | 1 | coal | N1 | 0.25 | -") == ["0.25 mm is medium sand, not \"-\""]
  expect errors_in("0 | 1 | coal | N1 | - | {each("clay", "")}")
    == ["size \"-\" should be a number such as 0.25"]
  expect errors_in("0 | 1 | coal | N1 | |") == ["size \"\" should be a number such as 0.25"]
  expect errors_in("0 | 1 | coal | - | - | -")
    == ["color \"-\" should be written like 10YR 5/3 or N 5/"]
}

test "two dashes are one error on another listed rock, and none on an unlisted one" {
  expect errors_in("0 | 1 | Siltstone | N1 | - | -")
    == ["rock \"Siltstone\" needs a size and a class"]
  expect errors_in("0 | 1 | caol | N1 | - | -") == ["rock \"caol\" isn't on the project's list"]
}

test "lost core needn't be on the list, and has three dashes or none" {
  name = each("lost core", "Lost  Core", "LOST\u{a0}CORE")
  rest = each("", " | - | - | -", "|-|-|-|", " | - | - | - | washed out")
  expect errors_in("8.4 | 8.7 | {name}{rest}") == []
  expect errors_in("8.7 | 8.4 | {name}{rest}") == ["base 8.4 should be deeper than top 8.7"]
}

test "anything but a dash on lost core is one error, whatever the list says" {
  rocks = RockList.parse(each("shale", "lost core", "lost core | size optional"))
  rest = each(
    "N5|-|-",
    "-|2|-",
    "- | 2.5 phi | -",
    "-|-|clay",
    "|-|-",
    "-||-",
    "-|-|",
    "||",
    "N5|2|granule",
    "-|-|--",
  )
  :interval(description) = read_line("0 | 1 | lost core | {rest}") else panic("unreadable")
  expect description.errors(rocks).map(error => error.message)
    == ["a lost interval needs a dash for its color, size and class"]
}

test "only lost core may have three fields, and it can't have four or five" {
  expect errors_in("0 | 1 | {each("sandstone", "coal", "lostcore", "")}") == [wrong_count(3)]
  expect errors_in("0 | 1 | lost core | {each("washed out", "")}") == [wrong_count(4)]
  expect errors_in("0 | 1 | lost core | - | -") == [wrong_count(5)]
}

fn wrong_count(found: Int) -> Text {
  "expected 6 or 7 fields (top | base | rock | color | size in mm | grain class | remark), "
    + "but found {found}"
}

test "a line has six fields, or seven with a remark" {
  remark = each("", " ", " mottled, box #2", "!! 0.2-0.1 \"?\"")
  expect errors_in("0|1|sandstone|N5|2|granule|{remark}") == []
  expect errors_in("0|1|sandstone|N5|2|{remark}|granule").size == 1
  expect errors_in("0|1|sandstone|N5|2|granule|{remark}|") == [wrong_count(8)]
  expect errors_in("0 | 1 | sandstone | N5 | 2") == [wrong_count(5)]
}

const good_lines: List<Text> = [
  "0 | 1 | lost core",
  "0 | 1 | lost core | - | - | - | washed out",
  "0 | 1 | sandstone | N5 | 2 | granule",
  "0 | 1 | sandstone | N5 | 2 | granule |",
  "0 | 1 | sandstone | N5 | 2 | granule | wet",
]

test "two lines that were joined are never taken for one" {
  upper = each(good_lines)
  expect errors_in(upper) == []
  expect read_line(upper + each("", " ") + each(good_lines)) is :unreadable(_)
}

test "damaged text is an error even in a comment" {
  expect read_line(each("# gr\u{fffd}s", "# DH-1\r0 | 1 | cheese")) is :unreadable(_)
}

test "a carriage return is only allowed as a line's last character" {
  line = each("", "# DH-1", "0 | 1 | sandstone | N5 | 2 | granule")
  expect errors_in(line + "\r") == []
  expect errors_in(each("\r " + line, line + "\r ", line + "\r\r"))
    == ["end each line with LF or CR LF, not with CR alone"]
}

test "a marker that was joined to its line is pointed out" {
  expect errors_in("!! size 0 should be above zero 0 | 1 | siltstone | N5 | 0.001 | clay")
    == ["this is an old or edited marker: delete it, but keep any text of yours"]
}
