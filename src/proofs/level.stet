// Why a wedge that's cut from a strip has its whole seam allowance.
part of wedge

proof fn level_cut_leaves_allowance(
  height: Extent,
  seam: Length,
  points_up: Bool,
  cut: Triangle,
  piece: Triangle,
) {
  spec inner = height - 3 * (seam + rounding_margin)

  require inner >= 2000
  require cut == level_triangle(0, height, points_up)
  require piece == level_triangle(2 * (seam + rounding_margin), inner, points_up)

  claim leaves_allowance(cut, piece, seam)

  // No edge of the cut is longer than this.
  span = 2 * (slant(height) + 1)
  slants_are_in_proportion(height, slant(height), inner, slant(inner))
  edge_clears_by_span(cut.tip, cut.second, piece, seam, span)
  edge_clears_by_span(cut.second, cut.third, piece, seam, span)
  edge_clears_by_span(cut.third, cut.tip, piece, seam, span)
}

proof fn slants_are_in_proportion(height: Extent, half: Int, inner: Extent, inner_half: Int) {
  require half >= 0, height * height < 3 * (half + 1) * (half + 1)
  require inner_half >= 0, 3 * inner_half * inner_half <= inner * inner
  claim height * inner_half <= (half + 1) * inner
  claim height < 2 * (half + 1)

  (small, large) = (height * inner_half, (half + 1) * inner)
  mul_monotonic(height * height, 3 * (half + 1) * (half + 1), inner_half * inner_half)
  mul_monotonic(3 * inner_half * inner_half, inner * inner, (half + 1) * (half + 1))
  prove small * small <= large * large
}

proof fn edge_clears_by_span(from: Point, to: Point, piece: Triangle, seam: Length, span: Int) {
  require is_near_origin(from), is_near_origin(to)
  require is_near_origin(piece.tip), is_near_origin(piece.second), is_near_origin(piece.third)
  require span >= 0,
    (to.x - from.x) * (to.x - from.x) + (to.y - from.y) * (to.y - from.y) <= span * span
  require span * seam <= geometry.turn(from, to, piece.tip)
  require span * seam <= geometry.turn(from, to, piece.second)
  require span * seam <= geometry.turn(from, to, piece.third)
  claim edge_leaves_allowance(from, to, piece, seam)

  clears_by_span(step(from, to), step(from, piece.tip), seam, span)
  clears_by_span(step(from, to), step(from, piece.second), seam, span)
  clears_by_span(step(from, to), step(from, piece.third), seam, span)
}
