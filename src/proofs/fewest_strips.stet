// Why the strips that are found on the longest cloth say what any shorter piece would give.
part of yardage

// A piece gives every pile exactly if it holds the fewest strips that would on the longest cloth.
proof fn fewest_strips_decide(setup: Setup, wanted: Count, bought: Extent) {
  spec piece = setup.with_length(bought)
  spec bolt = setup.with_length(length.longest)

  claim if fewest_strips(bolt, wanted) returns found {
    can_supply(piece, wanted) == (found is some(fewest) and setup.length_used(fewest) <= bought)
  }

  most = piece.most_strips()

  // The piles that a number of strips gives don't depend on how much cloth is left below them.
  prove every strips in 0..=most {
    gives_enough(piece, strips, wanted) == gives_enough(bolt, strips, wanted)
  }

  if fewest_strips(bolt, wanted) returns found {
    if found is some(fewest) { prove (fewest <= most) == piece.fits(fewest) }
  }
}
