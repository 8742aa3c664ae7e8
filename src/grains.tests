fn class_of(size: Str) -> Str? { classify(try Number.parse(size)).label }

// Each boundary in mm, a size that a float would round up to it, and the classes on its two sides.
const boundaries: List<(Text, Text, Text, Text)> = [
  ("256", "255.99999999999999999999999", "boulder", "cobble"),
  ("64", "63.99999999999999999999999", "cobble", "pebble"),
  ("4", "3.99999999999999999999999", "pebble", "granule"),
  ("2", "1.99999999999999999999999", "granule", "very coarse sand"),
  ("1", "0.99999999999999999999999", "very coarse sand", "coarse sand"),
  ("0.5", "0.49999999999999999999999", "coarse sand", "medium sand"),
  ("0.25", "0.24999999999999999999999", "medium sand", "fine sand"),
  ("0.125", "0.12499999999999999999999", "fine sand", "very fine sand"),
  ("0.0625", "0.06249999999999999999999", "very fine sand", "coarse silt"),
  ("0.03125", "0.03124999999999999999999", "coarse silt", "medium silt"),
  ("0.015625", "0.01562499999999999999999", "medium silt", "fine silt"),
  ("0.0078125", "0.00781249999999999999999", "fine silt", "very fine silt"),
  ("0.00390625", "0.00390624999999999999999", "very fine silt", "clay"),
]

test "a boundary is in the coarser class, and anything below it is in the finer" {
  for (boundary, below, coarser, finer) in boundaries {
    expect class_of(boundary) == coarser
    expect class_of(below) == finer
  }
}

test "the rounded boundaries of printed charts aren't boundaries" {
  expect class_of("0.062") == "coarse silt"
  expect class_of("0.0039") == "clay"
}

test "the scale is open at both ends" {
  expect class_of("1000000000000000000000000") == "boulder"
  expect class_of("0.000000000000000000000001") == "clay"
}

test "only silt has a second name" {
  class = each(GrainClass.all)
  expect class.is_named(class.label)
  expect class.is_named("silt") == class.label.ends_with(" silt")
  expect not class.is_named(each("sand", "gravel", ""))
}
