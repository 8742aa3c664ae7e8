part of descriptions

// Only lost core passes without a color, and only that or a rock whose size is optional passes
// without a size.
pub proof fn nothing_is_left_out(description: Description, rocks: RockList) {
  require description.errors(rocks).is_empty(), names.key(description.rock) != "lost core"
  claim any byte in description.color { '1' <= byte <= '9' }
  claim rocks.is_size_optional(description.rock)
    or any byte in description.size { '0' <= byte <= '9' }

  if sizes.is_right_class(description.size, description.class) {
    sizes.has_a_digit(description.size, description.class)
  }

  first = description.color.parts(',')[0]
  colors.has_value(first.trim())
}
