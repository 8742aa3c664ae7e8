// The Wentworth scale. A size's phi is -log2 of its millimetres, so a boundary at phi p is exactly
// 2^-p mm, and no logarithm is ever taken.
import ./numbers { Number }

type Phi = Int where -8 <= it <= 8

// From coarse to fine. `max_phi` is the class's boundary with the next one, and belongs to it.
pub table GrainClass | label: Str         | max_phi: Phi? {
  boulder            | "boulder"          | -8
  cobble             | "cobble"           | -6
  pebble             | "pebble"           | -2
  granule            | "granule"          | -1
  very_coarse_sand   | "very coarse sand" | 0
  coarse_sand        | "coarse sand"      | 1
  medium_sand        | "medium sand"      | 2
  fine_sand          | "fine sand"        | 3
  very_fine_sand     | "very fine sand"   | 4
  coarse_silt        | "coarse silt"      | 5
  medium_silt        | "medium silt"      | 6
  fine_silt          | "fine silt"        | 7
  very_fine_silt     | "very fine silt"   | 8
  clay               | "clay"             | none
}

// Whether the size is at least numerator / denominator mm.
spec fn reaches(size: Number, numerator: Int, denominator: Int) -> Bool {
  size.numerator.value() * denominator >= numerator * size.denominator.value()
}

// The scale as it's published, by name and in millimetres. It shares nothing with the table.
pub spec fn is_in_class(size: Number, name: [u8]) -> Bool {
  (name == "boulder" and reaches(size, 256, 1))
    or (name == "cobble" and reaches(size, 64, 1) and not reaches(size, 256, 1))
    or (name == "pebble" and reaches(size, 4, 1) and not reaches(size, 64, 1))
    or (name == "granule" and reaches(size, 2, 1) and not reaches(size, 4, 1))
    or (name == "very coarse sand" and reaches(size, 1, 1) and not reaches(size, 2, 1))
    or (name == "coarse sand" and reaches(size, 1, 2) and not reaches(size, 1, 1))
    or (name == "medium sand" and reaches(size, 1, 4) and not reaches(size, 1, 2))
    or (name == "fine sand" and reaches(size, 1, 8) and not reaches(size, 1, 4))
    or (name == "very fine sand" and reaches(size, 1, 16) and not reaches(size, 1, 8))
    or (name == "silt" and reaches(size, 1, 256) and not reaches(size, 1, 16))
    or (name == "coarse silt" and reaches(size, 1, 32) and not reaches(size, 1, 16))
    or (name == "medium silt" and reaches(size, 1, 64) and not reaches(size, 1, 32))
    or (name == "fine silt" and reaches(size, 1, 128) and not reaches(size, 1, 64))
    or (name == "very fine silt" and reaches(size, 1, 256) and not reaches(size, 1, 128))
    or (name == "clay" and not reaches(size, 1, 256))
}

fn is_within_phi(size: Number, phi: Phi) -> Bool {
  claim result == reaches(size, 1 << (8 - phi), 256)

  size.compare(Number.ratio(u64(1 << (8 - phi)), 256)) != :less
}

pub fn classify(size: Number) -> GrainClass {
  // The label is what an error tells the geologist to write, so it has to be right and unambiguous.
  claim is_in_class(size, result.label) and result.label != "silt"
  claim every name: Text { result.is_named(name) == is_in_class(size, name) }

  GrainClass.all.first_where(class => class.max_phi is some(phi) and is_within_phi(size, phi))
    else :clay
}

// A coarser grain is never put in a finer class.
pub proof fn classes_follow_size(finer: Number, coarser: Number) {
  require not numbers.is_less(coarser, finer)
  claim Int(classify(coarser)) <= Int(classify(finer))
}

// Wentworth left silt undivided, so its four classes also answer to plain "silt".
pub fn GrainClass.is_named(self, name: Str) -> Bool {
  name == @label
    or (name == "silt" and self is :coarse_silt | :medium_silt | :fine_silt | :very_fine_silt)
}
