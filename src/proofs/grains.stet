// What follows from the claims on `classify`, in either unit.
part of grains

// A higher phi is a finer grain.
pub spec fn is_finer(a: Number, b: Number, unit: Unit) -> Bool {
  match unit {
    :mm => numbers.is_less(a, b)
    :phi => numbers.is_less(b, a)
  }
}

// The size at a whole phi. At 8 that's 0.00390625 mm, and each step down doubles it.
fn boundary(phi: Phi, unit: Unit) -> Number {
  match unit {
    :mm => Number(Integer.from_int(390_625 * (1 << (8 - phi))), places: 8)
    :phi => Number.whole(phi)
  }
}

// A coarser grain is never put in a finer class.
pub proof fn classes_follow_size(finer: Number, coarser: Number, unit: Unit) {
  require not is_finer(coarser, finer, unit)
  claim Int(classify(:at(coarser, unit))) <= Int(classify(:at(finer, unit)))
}

// No grain of a range is outside its two classes.
pub proof fn range_is_covered(fine: Number, size: Number, coarse: Number, unit: Unit) {
  require not is_finer(size, fine, unit), is_finer(size, coarse, unit)
  claim Int(classify_range(fine, coarse, unit).coarsest) <= Int(classify(:at(size, unit)))
  claim Int(classify(:at(size, unit))) <= Int(classify_range(fine, coarse, unit).finest)

  coarseness_is_kept(fine, size, coarse, unit)
}

// And it has a grain of each: its fine end, and the finest of the coarser class.
pub proof fn range_is_filled(fine: Number, coarse: Number, unit: Unit) {
  require is_finer(fine, coarse, unit)
  claim classify(:at(fine, unit)) == classify_range(fine, coarse, unit).finest
  claim classify(:at(fine, unit)) == classify_range(fine, coarse, unit).coarsest
      or (classify_range(fine, coarse, unit).coarsest.max_phi is some(phi)
        and is_finer(fine, boundary(phi, unit), unit)
        and is_finer(boundary(phi, unit), coarse, unit)
        and classify(:at(boundary(phi, unit), unit))
          == classify_range(fine, coarse, unit).coarsest) by {
    cases unit
  }

  coarseness_is_kept(fine, fine, coarse, unit)
  boundary_is_in_its_class(classify_range(fine, coarse, unit).coarsest, unit)
}

// Converting a mark on the card, or a range between two marks, doesn't change its name.
pub proof fn units_agree(fine: Phi, coarse: Phi) {
  claim classify(:at(boundary(fine, :phi), :phi)) == classify(:at(boundary(fine, :mm), :mm)) by {
    cases fine
  }

  claim classify_range(boundary(fine, :phi), boundary(coarse, :phi), :phi)
      == classify_range(boundary(fine, :mm), boundary(coarse, :mm), :mm) by {
    cases coarse
  }
}

proof fn coarseness_is_kept(fine: Number, size: Number, coarse: Number, unit: Unit) {
  require not is_finer(size, fine, unit), is_finer(size, coarse, unit)
  claim every class: GrainClass {
    if is_as_coarse(:at(fine, unit), class) { is_as_coarse(:at(size, unit), class) }
  }

  claim every class: GrainClass {
    if is_as_coarse(:at(size, unit), class) { is_as_coarse(:just_finer(coarse, unit), class) }
  }
}

proof fn boundary_is_in_its_class(class: GrainClass, unit: Unit) {
  claim if class.max_phi is some(phi) { classify(:at(boundary(phi, unit), unit)) == class } by {
    cases class
  }
}
