// The Wentworth scale. A size's phi is -log2 of its millimetres, so a boundary at phi p is exactly
// 2^-p mm, and no logarithm is ever taken.
part proofs/grains

import big { Integer }
import ./numbers { Number, Order }

type Phi = Int where -8 <= it <= 8

// From coarse to fine. `max_phi` is the class's boundary with the next one, and belongs to it.
pub table GrainClass | label: Str         | max_phi: Phi? {
  boulder            | "boulder"          | -8
  cobble             | "cobble"           | -6
  pebble             | "pebble"           | -2
  granule            | "granule"          | -1
  very_coarse_sand   | "very coarse sand" | 0
  coarse_sand        | "coarse sand"      | 1
  medium_sand        | "medium sand"      | 2
  fine_sand          | "fine sand"        | 3
  very_fine_sand     | "very fine sand"   | 4
  coarse_silt        | "coarse silt"      | 5
  medium_silt        | "medium silt"      | 6
  fine_silt          | "fine silt"        | 7
  very_fine_silt     | "very fine silt"   | 8
  clay               | "clay"             | none
}

pub type Unit = mm | phi

// A point on the scale: a size, or the sizes just finer than one, which are where a range stops.
pub type Place = at(read Number, Unit) | just_finer(read Number, Unit)

// The phi of a power of two from 1/256 mm to 256 mm, which is given in 256ths of a millimetre.
spec fn phi_of(size: Int) -> Int {
  match size {
    65536 => -8
    32768 => -7
    16384 => -6
    8192 => -5
    4096 => -4
    2048 => -3
    1024 => -2
    512 => -1
    256 => 0
    128 => 1
    64 => 2
    32 => 3
    16 => 4
    8 => 5
    4 => 6
    2 => 7
    else => 8
  }
}

// Whether that's at least numerator / denominator mm, where both are powers of two.
spec fn reaches(place: Place, numerator: Int, denominator: Int) -> Bool {
  limit = phi_of(256 * numerator / denominator)
  match place {
    :at(size, :mm) => size.numerator.value() * denominator >= numerator * size.denominator.value()
    :just_finer(size, :mm) =>
      size.numerator.value() * denominator > numerator * size.denominator.value()
    :at(phi, :phi) => phi.numerator.value() <= limit * phi.denominator.value()
    :just_finer(phi, :phi) => phi.numerator.value() < limit * phi.denominator.value()
  }
}

// The scale as it's published, by name and in millimetres. It shares nothing with the table.
pub spec fn is_in_class(size: Place, name: [u8]) -> Bool {
  (name == "boulder" and reaches(size, 256, 1))
    or (name == "cobble" and reaches(size, 64, 1) and not reaches(size, 256, 1))
    or (name == "pebble" and reaches(size, 4, 1) and not reaches(size, 64, 1))
    or (name == "granule" and reaches(size, 2, 1) and not reaches(size, 4, 1))
    or (name == "very coarse sand" and reaches(size, 1, 1) and not reaches(size, 2, 1))
    or (name == "coarse sand" and reaches(size, 1, 2) and not reaches(size, 1, 1))
    or (name == "medium sand" and reaches(size, 1, 4) and not reaches(size, 1, 2))
    or (name == "fine sand" and reaches(size, 1, 8) and not reaches(size, 1, 4))
    or (name == "very fine sand" and reaches(size, 1, 16) and not reaches(size, 1, 8))
    or (name == "silt" and reaches(size, 1, 256) and not reaches(size, 1, 16))
    or (name == "coarse silt" and reaches(size, 1, 32) and not reaches(size, 1, 16))
    or (name == "medium silt" and reaches(size, 1, 64) and not reaches(size, 1, 32))
    or (name == "fine silt" and reaches(size, 1, 128) and not reaches(size, 1, 64))
    or (name == "very fine silt" and reaches(size, 1, 256) and not reaches(size, 1, 128))
    or (name == "clay" and not reaches(size, 1, 256))
}

// Whether that's in `class` or a coarser one.
spec fn is_as_coarse(place: Place, class: GrainClass) -> Bool {
  phi = class.max_phi else return true
  reaches(place, 1 << (8 - phi), 256)
}

// How `size` compares with the boundary at `phi`, where the coarser is the greater. A size in phi
// is compared as it is, since in millimetres it's only exact when it's whole.
fn compare_with_boundary(size: Number, unit: Unit, phi: Phi) -> Order {
  match unit {
    :mm => size.compare_fraction(1 << (8 - phi), 256)
    :phi => size.compare_fraction(phi, 1).reversed()
  }
}

fn Place.reaches_boundary(self, phi: Phi) -> Bool {
  claim result == reaches(self, 1 << (8 - phi), 256)

  match self {
    :at(size, unit) => compare_with_boundary(size, unit, phi) != :less
    :just_finer(size, unit) => compare_with_boundary(size, unit, phi) == :greater
  }
}

pub fn classify(place: Place) -> GrainClass {
  // The label is what an error tells the geologist to write, so it has to be right and unambiguous.
  claim is_in_class(place, result.label) and result.label != "silt"
  claim every name: Text { result.is_named(name) == is_in_class(place, name) }
  claim every class: GrainClass { (Int(result) <= Int(class)) == is_as_coarse(place, class) }

  GrainClass.all.first_where(class => class.max_phi is some(phi) and place.reaches_boundary(phi))
    else :clay
}

// Wentworth left silt undivided, so its four classes also answer to plain "silt".
pub fn GrainClass.is_named(self, name: Str) -> Bool {
  name == @label
    or (name == "silt" and self is :coarse_silt | :medium_silt | :fine_silt | :very_fine_silt)
}

// The classes at the two ends of a range. They're the same for a single size.
pub data Span { finest: GrainClass, coarsest: GrainClass }

pub spec fn is_range_name(start: Place, end: Place, name: [u8]) -> Bool {
  if is_in_class(start, name) and is_in_class(end, name) { return true }

  (first, some(last)) = name.cut_bytes(" to ") else return false
  is_in_class(end, last)
    and not is_in_class(start, last)
    and not is_in_class(end, first)
    and (is_in_class(start, first)
      or (last.ends_with(" sand") and is_in_class(start, first + " sand"))
      or (last.ends_with(" silt") and is_in_class(start, first + " silt")))
}

// As on a grain card, a range runs from its fine end up to, but not including, its coarse end.
pub fn classify_range(fine: Number, coarse: Number, unit: Unit) -> Span {
  claim every name: Text {
    result.is_named(name) == is_range_name(:at(fine, unit), :just_finer(coarse, unit), name)
  }

  Span { finest: classify(:at(fine, unit)), coarsest: classify(:just_finer(coarse, unit)) }
}

pub fn Span.label(self) -> Text {
  if @finest == @coarsest { @finest.label } else { "{@short_start()} to {@coarsest.label}" }
}

// The finest class, without "sand" or "silt" if the coarsest ends with that too.
fn Span.short_start(self) -> Str {
  if @coarsest.label.ends_with(" sand") { return @finest.label.trim_suffix(" sand") }
  if @coarsest.label.ends_with(" silt") { return @finest.label.trim_suffix(" silt") }
  @finest.label
}

// A name that fits both ends is given alone, so "cobble to cobble" and "fine silt to silt" are
// wrong.
pub fn Span.is_named(self, name: Str) -> Bool {
  if @finest.is_named(name) and @coarsest.is_named(name) { return true }

  (first, some(last)) = name.cut_text(" to ") else return false
  (@finest.is_named(first) or first == @short_start())
    and @coarsest.is_named(last)
    and not @coarsest.is_named(first)
    and not @finest.is_named(last)
}
