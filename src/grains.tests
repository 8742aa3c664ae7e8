fn class_of(size: Str) -> Str? { classify(:at(try Number.parse(size), :mm)).label }

// Each boundary in mm, a size that a float would round up to it, and the classes on its two sides.
const boundaries: List<(Text, Text, Text, Text)> = [
  ("256", "255.99999999999999999999999", "boulder", "cobble"),
  ("64", "63.99999999999999999999999", "cobble", "pebble"),
  ("4", "3.99999999999999999999999", "pebble", "granule"),
  ("2", "1.99999999999999999999999", "granule", "very coarse sand"),
  ("1", "0.99999999999999999999999", "very coarse sand", "coarse sand"),
  ("0.5", "0.49999999999999999999999", "coarse sand", "medium sand"),
  ("0.25", "0.24999999999999999999999", "medium sand", "fine sand"),
  ("0.125", "0.12499999999999999999999", "fine sand", "very fine sand"),
  ("0.0625", "0.06249999999999999999999", "very fine sand", "coarse silt"),
  ("0.03125", "0.03124999999999999999999", "coarse silt", "medium silt"),
  ("0.015625", "0.01562499999999999999999", "medium silt", "fine silt"),
  ("0.0078125", "0.00781249999999999999999", "fine silt", "very fine silt"),
  ("0.00390625", "0.00390624999999999999999", "very fine silt", "clay"),
]

test "a boundary is in the coarser class, and anything below it is in the finer" {
  for (boundary, below, coarser, finer) in boundaries {
    expect class_of(boundary) == coarser
    expect class_of(below) == finer
  }
}

test "the rounded boundaries of printed charts aren't boundaries" {
  expect class_of("0.062") == "coarse silt"
  expect class_of("0.0039") == "clay"
}

test "the scale is open at both ends" {
  expect class_of("1000000000000000000000000") == "boulder"
  expect class_of("0.000000000000000000000001") == "clay"
}

fn class_of_phi(phi: Str) -> Str? { classify(:at(try Number.parse_signed(phi), :phi)).label }

// Each of `boundaries` in phi, and a slightly higher phi, which a float would round down to it.
const phi_boundaries: List<(Text, Text)> = [
  ("-8", "-7.99999999999999999999999"),
  ("-6", "-5.99999999999999999999999"),
  ("-2", "-1.99999999999999999999999"),
  ("-1", "-0.99999999999999999999999"),
  ("0", "0.00000000000000000000001"),
  ("1", "1.00000000000000000000001"),
  ("2", "2.00000000000000000000001"),
  ("3", "3.00000000000000000000001"),
  ("4", "4.00000000000000000000001"),
  ("5", "5.00000000000000000000001"),
  ("6", "6.00000000000000000000001"),
  ("7", "7.00000000000000000000001"),
  ("8", "8.00000000000000000000001"),
]

test "a boundary in phi is in the coarser class too, and any higher phi is in the finer" {
  for index, (_, _, coarser, finer) in boundaries {
    (phi, higher) = phi_boundaries[index]
    expect class_of_phi(phi) == coarser
    expect class_of_phi(higher) == finer
  }
}

test "the scale is open at both ends in phi" {
  expect class_of_phi("-1000000000000000000000000") == "boulder"
  expect class_of_phi("1000000000000000000000000") == "clay"
}

test "only silt has a second name" {
  class = each(GrainClass.all)
  expect class.is_named(class.label)
  expect class.is_named("silt") == class.label.ends_with(" silt")
  expect not class.is_named(each("sand", "gravel", ""))
}

fn range_of(low: Str, high: Str) -> Span? {
  classify_range(try Number.parse(low), try Number.parse(high), :mm)
}

test "a range has the boundary that it starts on, but not the one that it ends on" {
  for (size, below, coarser, finer) in boundaries {
    above = size + if size.has('.') { "000000000000000000001" } else { ".000000000000000000001" }
    expect range_of(below, size)?.label() == finer
    expect range_of(size, above)?.label() == coarser
    expect range_of(below, above)?.is_named("{finer} to {coarser}") == true
  }
}

// Every name that a range may have, written out. The first is the one that errors use.
fn names_of(finest: Str, coarsest: Str) -> List<Text> {
  var names: List<Text> = [if finest == coarsest { finest } else { "{finest} to {coarsest}" }]
  (grade, word) = finest.cut_last(' ')
  if finest != coarsest and word is not none and word == coarsest.cut_last(' ').1 {
    names.insert(0, "{grade} to {coarsest}")
  }

  match (finest.ends_with("silt"), coarsest.ends_with("silt")) {
    (true, true) => names.push("silt")
    (true, false) => names.push("silt to {coarsest}")
    (false, true) => names.push("{finest} to silt")
    (false, false) => {}
  }

  names
}

test "each pair of classes answers to just its own names" {
  words = GrainClass.all.map(class => Text(class.label))
    + ["silt", "sand", "very fine", "fine", "medium", "coarse", "very coarse", ""]
  candidates = words + words.flat_map(first => words.map(last => "{first} to {last}"))
  for index, finest in GrainClass.all {
    for coarsest in GrainClass.all[..=index] {
      span = Span { finest, coarsest }
      names = names_of(finest.label, coarsest.label)
      expect span.label() == names[0]
      expect candidates.filter(name => span.is_named(name)).sorted() == names.sorted()
    }
  }
}
