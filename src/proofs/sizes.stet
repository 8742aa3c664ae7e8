part of sizes

// No size could be read in both units.
proof fn units_are_apart(size: Str, class: Str) {
  claim if is_right_class_in_mm(size, class) { not ends_with_phi(size) }
  claim if is_right_class_in_phi(size, class) { ends_with_phi(size) }
}

pub proof fn has_a_digit(size: Str, class: Str) {
  require is_right_class(size, class)
  claim any byte in size { '0' <= byte <= '9' }

  if is_right_class_in_phi(size, class) {
    lowered = size.lower_ascii()
    ends = lowered.trim_suffix("phi")
    first = ends.cut_text(" to ").0
    prove any byte in first { '0' <= byte <= '9' }
  }
}
