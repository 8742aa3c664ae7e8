// The Wentworth scale. A size's phi is -log2 of its millimetres, so a boundary at phi p is exactly
// 2^-p mm, and no logarithm is ever taken.
import big { Integer }
import ./numbers { Number }

type Phi = Int where -8 <= it <= 8

// From coarse to fine. `max_phi` is the class's boundary with the next one, and belongs to it.
pub table GrainClass | label: Str         | max_phi: Phi? {
  boulder            | "boulder"          | -8
  cobble             | "cobble"           | -6
  pebble             | "pebble"           | -2
  granule            | "granule"          | -1
  very_coarse_sand   | "very coarse sand" | 0
  coarse_sand        | "coarse sand"      | 1
  medium_sand        | "medium sand"      | 2
  fine_sand          | "fine sand"        | 3
  very_fine_sand     | "very fine sand"   | 4
  coarse_silt        | "coarse silt"      | 5
  medium_silt        | "medium silt"      | 6
  fine_silt          | "fine silt"        | 7
  very_fine_silt     | "very fine silt"   | 8
  clay               | "clay"             | none
}

// A size, or the sizes just below one, which are where a range stops. Those have a higher phi.
pub spec type Place = at(Number) | just_below(Number) | at_phi(Number) | just_above_phi(Number)

// The phi of a power of two from 1/256 mm to 256 mm, which is given in 256ths of a millimetre.
spec fn phi_of(size: Int) -> Int {
  match size {
    65536 => -8
    32768 => -7
    16384 => -6
    8192 => -5
    4096 => -4
    2048 => -3
    1024 => -2
    512 => -1
    256 => 0
    128 => 1
    64 => 2
    32 => 3
    16 => 4
    8 => 5
    4 => 6
    2 => 7
    else => 8
  }
}

// Whether that's at least numerator / denominator mm, where both are powers of two.
spec fn reaches(place: Place, numerator: Int, denominator: Int) -> Bool {
  limit = phi_of(256 * numerator / denominator)
  match place {
    :at(size) => size.numerator.value() * denominator >= numerator * size.denominator.value()
    :just_below(size) => size.numerator.value() * denominator > numerator * size.denominator.value()
    :at_phi(phi) => phi.numerator.value() <= limit * phi.denominator.value()
    :just_above_phi(phi) => phi.numerator.value() < limit * phi.denominator.value()
  }
}

// The scale as it's published, by name and in millimetres. It shares nothing with the table.
pub spec fn is_in_class(size: Place, name: [u8]) -> Bool {
  (name == "boulder" and reaches(size, 256, 1))
    or (name == "cobble" and reaches(size, 64, 1) and not reaches(size, 256, 1))
    or (name == "pebble" and reaches(size, 4, 1) and not reaches(size, 64, 1))
    or (name == "granule" and reaches(size, 2, 1) and not reaches(size, 4, 1))
    or (name == "very coarse sand" and reaches(size, 1, 1) and not reaches(size, 2, 1))
    or (name == "coarse sand" and reaches(size, 1, 2) and not reaches(size, 1, 1))
    or (name == "medium sand" and reaches(size, 1, 4) and not reaches(size, 1, 2))
    or (name == "fine sand" and reaches(size, 1, 8) and not reaches(size, 1, 4))
    or (name == "very fine sand" and reaches(size, 1, 16) and not reaches(size, 1, 8))
    or (name == "silt" and reaches(size, 1, 256) and not reaches(size, 1, 16))
    or (name == "coarse silt" and reaches(size, 1, 32) and not reaches(size, 1, 16))
    or (name == "medium silt" and reaches(size, 1, 64) and not reaches(size, 1, 32))
    or (name == "fine silt" and reaches(size, 1, 128) and not reaches(size, 1, 64))
    or (name == "very fine silt" and reaches(size, 1, 256) and not reaches(size, 1, 128))
    or (name == "clay" and not reaches(size, 1, 256))
}

// Whether that's in `class` or a coarser one.
spec fn is_as_coarse(place: Place, class: GrainClass) -> Bool {
  phi = class.max_phi else return true
  reaches(place, 1 << (8 - phi), 256)
}

// The finest boundary is 0.00390625 mm, and each step down in phi doubles it.
fn boundary(phi: Phi) -> Number { Number(Integer.from_int(390_625 << (8 - phi)), places: 8) }

fn is_within_phi(size: Number, phi: Phi) -> Bool {
  claim result == reaches(:at(size), 1 << (8 - phi), 256)

  size.compare_fraction(1 << (8 - phi), 256) != :less
}

fn is_beyond_phi(size: Number, phi: Phi) -> Bool {
  claim result == reaches(:just_below(size), 1 << (8 - phi), 256)

  size.compare_fraction(1 << (8 - phi), 256) == :greater
}

pub fn classify(size: Number) -> GrainClass {
  // The label is what an error tells the geologist to write, so it has to be right and unambiguous.
  claim is_in_class(:at(size), result.label) and result.label != "silt"
  claim every name: Text { result.is_named(name) == is_in_class(:at(size), name) }
  claim every class: GrainClass {
    (Int(result) <= Int(class)) == is_as_coarse(:at(size), class)
  }

  GrainClass.all.first_where(class => class.max_phi is some(phi) and is_within_phi(size, phi))
    else :clay
}

fn classify_just_below(limit: Number) -> GrainClass {
  claim every name: Text {
    result.is_named(name) == is_in_class(:just_below(limit), name)
  }

  claim every class: GrainClass {
    (Int(result) <= Int(class)) == is_as_coarse(:just_below(limit), class)
  }

  GrainClass.all.first_where(class => class.max_phi is some(phi) and is_beyond_phi(limit, phi))
    else :clay
}

// Phi is compared as it is, since in millimetres it's only exact when it's whole.
fn is_phi_at_most(phi: Number, max: Phi) -> Bool {
  claim result == reaches(:at_phi(phi), 1 << (8 - max), 256)

  phi.compare_fraction(max, 1) != :greater
}

fn is_phi_below(phi: Number, max: Phi) -> Bool {
  claim result == reaches(:just_above_phi(phi), 1 << (8 - max), 256)

  phi.compare_fraction(max, 1) == :less
}

pub fn classify_phi(phi: Number) -> GrainClass {
  claim is_in_class(:at_phi(phi), result.label) and result.label != "silt"
  claim every name: Text { result.is_named(name) == is_in_class(:at_phi(phi), name) }
  claim every class: GrainClass {
    (Int(result) <= Int(class)) == is_as_coarse(:at_phi(phi), class)
  }

  GrainClass.all.first_where(class => class.max_phi is some(max) and is_phi_at_most(phi, max))
    else :clay
}

fn classify_just_above_phi(limit: Number) -> GrainClass {
  claim every name: Text {
    result.is_named(name) == is_in_class(:just_above_phi(limit), name)
  }

  claim every class: GrainClass {
    (Int(result) <= Int(class)) == is_as_coarse(:just_above_phi(limit), class)
  }

  GrainClass.all.first_where(class => class.max_phi is some(max) and is_phi_below(limit, max))
    else :clay
}

// A coarser grain is never put in a finer class.
pub proof fn classes_follow_size(finer: Number, coarser: Number) {
  require not numbers.is_less(coarser, finer)
  claim Int(classify(coarser)) <= Int(classify(finer))
}

// Wentworth left silt undivided, so its four classes also answer to plain "silt".
pub fn GrainClass.is_named(self, name: Str) -> Bool {
  name == @label
    or (name == "silt" and self is :coarse_silt | :medium_silt | :fine_silt | :very_fine_silt)
}

// The classes at the two ends of a range. They're the same for a single size.
pub data Span { finest: GrainClass, coarsest: GrainClass }

pub spec fn is_range_name(start: Place, end: Place, name: [u8]) -> Bool {
  if is_in_class(start, name) and is_in_class(end, name) { return true }

  (first, some(last)) = name.cut_bytes(" to ") else return false
  is_in_class(end, last)
    and not is_in_class(start, last)
    and not is_in_class(end, first)
    and (is_in_class(start, first)
      or (last.ends_with(" sand") and is_in_class(start, first + " sand"))
      or (last.ends_with(" silt") and is_in_class(start, first + " silt")))
}

// As on a grain card, a range runs from `low` up to, but not including, `high`.
pub fn classify_range(low: Number, high: Number) -> Span {
  claim every name: Text {
    result.is_named(name) == is_range_name(:at(low), :just_below(high), name)
  }

  Span { finest: classify(low), coarsest: classify_just_below(high) }
}

// In millimetres that's from `high` up to `low`, so it's the low phi that isn't included.
pub fn classify_phi_range(low: Number, high: Number) -> Span {
  claim every name: Text {
    result.is_named(name) == is_range_name(:at_phi(high), :just_above_phi(low), name)
  }

  Span { finest: classify_phi(high), coarsest: classify_just_above_phi(low) }
}

// No grain of a range is outside its two classes.
pub proof fn range_is_covered(low: Number, size: Number, high: Number) {
  require not numbers.is_less(size, low), numbers.is_less(size, high)
  claim Int(classify_range(low, high).coarsest) <= Int(classify(size))
  claim Int(classify(size)) <= Int(classify_range(low, high).finest)

  coarseness_is_kept(low, size, high)
}

proof fn coarseness_is_kept(low: Number, size: Number, high: Number) {
  require not numbers.is_less(size, low), numbers.is_less(size, high)
  claim every class: GrainClass {
    if is_as_coarse(:at(low), class) { is_as_coarse(:at(size), class) }
  }

  claim every class: GrainClass {
    if is_as_coarse(:at(size), class) { is_as_coarse(:just_below(high), class) }
  }
}

// And it has a grain of each: its first size, and the smallest of the coarser class.
pub proof fn range_is_filled(low: Number, high: Number) {
  require numbers.is_less(low, high)
  claim classify(low) == classify_range(low, high).finest
  claim classify(low) == classify_range(low, high).coarsest
    or (classify_range(low, high).coarsest.max_phi is some(phi)
      and numbers.is_less(low, boundary(phi))
      and numbers.is_less(boundary(phi), high)
      and classify(boundary(phi)) == classify_range(low, high).coarsest)

  coarseness_is_kept(low, low, high)
  boundary_is_in_its_class(classify_range(low, high).coarsest)
}

proof fn boundary_is_in_its_class(class: GrainClass) {
  claim if class.max_phi is some(phi) { classify(boundary(phi)) == class } by { cases class }
}

// The same two facts, for a range in phi.
pub proof fn phi_range_is_covered(low: Number, phi: Number, high: Number) {
  require numbers.is_less(low, phi), not numbers.is_less(high, phi)
  claim Int(classify_phi_range(low, high).coarsest) <= Int(classify_phi(phi))
  claim Int(classify_phi(phi)) <= Int(classify_phi_range(low, high).finest)

  coarseness_is_kept_in_phi(low, phi, high)
}

proof fn coarseness_is_kept_in_phi(low: Number, phi: Number, high: Number) {
  require numbers.is_less(low, phi), not numbers.is_less(high, phi)
  claim every class: GrainClass {
    if is_as_coarse(:at_phi(high), class) { is_as_coarse(:at_phi(phi), class) }
  }

  claim every class: GrainClass {
    if is_as_coarse(:at_phi(phi), class) { is_as_coarse(:just_above_phi(low), class) }
  }
}

pub proof fn phi_range_is_filled(low: Number, high: Number) {
  require numbers.is_less(low, high)
  claim classify_phi(high) == classify_phi_range(low, high).finest
  claim classify_phi(high) == classify_phi_range(low, high).coarsest
    or (classify_phi_range(low, high).coarsest.max_phi is some(phi)
      and numbers.is_less(low, Number.whole(phi))
      and numbers.is_less(Number.whole(phi), high)
      and classify_phi(Number.whole(phi)) == classify_phi_range(low, high).coarsest)

  coarseness_is_kept_in_phi(low, high, high)
  phi_boundary_is_in_its_class(classify_phi_range(low, high).coarsest)
}

proof fn phi_boundary_is_in_its_class(class: GrainClass) {
  claim if class.max_phi is some(phi) { classify_phi(Number.whole(phi)) == class }
}

// Converting a mark on the card, or a range between two marks, doesn't change its name.
pub proof fn units_agree(low: Phi, high: Phi) {
  claim classify_phi(Number.whole(high)) == classify(boundary(high)) by { cases high }
  claim classify_phi_range(Number.whole(low), Number.whole(high))
      == classify_range(boundary(high), boundary(low)) by {
    cases low
  }
}

pub fn Span.label(self) -> Text {
  if @finest == @coarsest { @finest.label } else { "{@short_start()} to {@coarsest.label}" }
}

// The finest class, without "sand" or "silt" if the coarsest ends with that too.
fn Span.short_start(self) -> Str {
  if @coarsest.label.ends_with(" sand") { return @finest.label.trim_suffix(" sand") }
  if @coarsest.label.ends_with(" silt") { return @finest.label.trim_suffix(" silt") }
  @finest.label
}

// A name that fits both ends is given alone, so "cobble to cobble" and "fine silt to silt" are
// wrong.
pub fn Span.is_named(self, name: Str) -> Bool {
  if @finest.is_named(name) and @coarsest.is_named(name) { return true }

  (first, some(last)) = name.cut_text(" to ") else return false
  (@finest.is_named(first) or first == @short_start())
    and @coarsest.is_named(last)
    and not @coarsest.is_named(first)
    and not @finest.is_named(last)
}
