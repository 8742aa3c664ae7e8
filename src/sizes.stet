// A line's size field, which is a size or a range in either unit, and the class that it calls for.
part proofs/sizes

import ./faults { Fault }
import ./grains { Span, Unit }
import ./names
import ./numbers { Number }

pub spec fn is_right_class(size: Str, class: Str) -> Bool {
  opaque

  is_right_class_in_mm(size, class) or is_right_class_in_phi(size, class)
}

spec fn is_right_class_in_mm(size: Str, class: Str) -> Bool {
  (first, second) = size.cut('-')
  low = Number.parse(first.trim()) else return false
  low.numerator.value() > 0
    and if second is some(end) {
      Number.parse(end.trim()) is some(high)
        and numbers.is_less(low, high)
        and grains.is_range_name(:at(low, :mm), :just_finer(high, :mm), names.key(class))
    } else {
      grains.is_in_class(:at(low, :mm), names.key(class))
    }
}

spec fn is_right_class_in_phi(size: Str, class: Str) -> Bool {
  opaque

  ends = size.lower_ascii().strip_suffix("phi") else return false
  (first, second) = ends.cut_text(" to ")
  low = Number.parse_signed(first.trim()) else return false
  if second is some(end) {
    Number.parse_signed(end.trim()) is some(high)
      and numbers.is_less(low, high)
      and grains.is_range_name(:at(high, :phi), :just_finer(low, :phi), names.key(class))
  } else {
    grains.is_in_class(:at(low, :phi), names.key(class))
  }
}

// Says what's wrong with the size, or else with the class that's given for it.
pub fn class_error(size: Str, class: Str) -> Fault? {
  claim (result is none) == is_right_class(size, class)
  claim if not ends_with_phi(size) { (result is none) == is_right_class_in_mm(size, class) }

  proof units_are_apart(size, class)
  unit: Unit = if ends_with_phi(size) { :phi } else { :mm }
  classes = read_classes(size, unit) catch fault { return fault }
  if classes.is_named(names.key(class)) { return none }

  with_unit = if unit == :mm { "{size} mm" } else { size }
  Fault {
    message: "{with_unit} is {classes.label()}, not \"{class}\"",
    marker: "this size is {classes.label()}",
  }
}

fn ends_with_phi(size: Str) -> Bool {
  claim result == size.lower_ascii().ends_with("phi")

  size.bytes.last_items(3).equals_no_case_ascii("phi")
}

fn read_classes(size: Str, unit: Unit) -> Span fails Fault {
  (low, second) = read_ends(size, unit) else fail Fault.in_field("size", size, form_advice(unit))
  if unit == :mm and (low.is_zero() or second?.is_zero() == true) {
    fail Fault {
      message: "size {size} should be above zero",
      marker: "the size should be above zero",
    }
  }

  high = second else {
    class = grains.classify(:at(low, unit))
    return Span { finest: class, coarsest: class }
  }

  if low.compare(high) != :less { fail Fault.in_field("size", size, order_advice(unit)) }
  match unit {
    :mm => grains.classify_range(fine: low, coarse: high, unit)
    :phi => grains.classify_range(fine: high, coarse: low, unit)
  }
}

// Reads 0.25, 0.15-0.4, 2.5 phi or 1.5 to 2.5 phi. Only a range has a second number.
fn read_ends(size: Str, unit: Unit) -> (Number, Number?)? {
  match unit {
    :mm => parse_ends(size.cut('-'), Number.parse)
    :phi => parse_ends(size.lower_ascii().trim_suffix("phi").cut_text(" to "), Number.parse_signed)
  }
}

fn parse_ends(ends: (Str, Str?), parse: fn(Str) -> Number?) -> (Number, Number?)? {
  first = try parse(ends.0.trim())
  second = ends.1 else return (first, none)
  (first, try parse(second.trim()))
}

table form_advice(unit: Unit) -> Str {
  :mm  => "should be a number such as 0.25"
  :phi => "should be written like 2.5 phi or 1.5 to 2.5 phi"
}

table order_advice(unit: Unit) -> Str {
  :mm  => "should go from small to large"
  :phi => "should go from low phi to high"
}
