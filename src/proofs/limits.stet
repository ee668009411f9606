// The algebra behind the lemmas in limits.stet, and `Limit.rounded`.
part of limits

pub proof fn compare_by_squares(offset: Ratio, k: Ratio, sd: Ratio, variance: Ratio) {
  require offset.bottom > 0, k.bottom > 0, sd.bottom > 0, variance.bottom > 0
  require k.top >= 0, sd.top > 0
  require sd.top * sd.top * variance.bottom == variance.top * (sd.bottom * sd.bottom)
  claim (offset.top > 0 and offset.times(offset).exceeds(k.times(k).times(variance)))
    == offset.exceeds(k.times(sd))

  left = offset.top * (k.bottom * sd.bottom)
  right = k.top * sd.top * offset.bottom
  left_squared = offset.top * offset.top * (k.bottom * k.bottom * variance.bottom)
  right_squared = k.top * k.top * variance.top * (offset.bottom * offset.bottom)
  scale = sd.bottom * sd.bottom

  // Each side of the squared comparison is a side of the plain one, squared and scaled.
  prove left * left * variance.bottom == left_squared * scale

  // On the right, that's because sd² is the variance.
  prove right * right * variance.bottom == right_squared * scale
  scaling_keeps_order(left_squared, right_squared, scale)
  squaring_keeps_order(left, right)
}

proof fn squaring_keeps_order(a: Int, b: Int) {
  require b >= 0
  claim (a > b) == (a > 0 and a * a > b * b)
}

pub proof fn scaling_keeps_order(a: Int, b: Int, scale: Int) {
  require scale > 0
  claim (a * scale > b * scale) == (a > b)
}

proof fn equal_distances_agree(x: Ratio, j: Ratio, k: Ratio, variance: Ratio) {
  require j.bottom > 0, k.bottom > 0, j.top * k.bottom == k.top * j.bottom
  claim x.exceeds(j.times(j).times(variance)) == x.exceeds(k.times(k).times(variance))

  (left_j, right_j) =
    (x.top * (j.bottom * j.bottom * variance.bottom), j.top * j.top * variance.top * x.bottom)
  (left_k, right_k) =
    (x.top * (k.bottom * k.bottom * variance.bottom), k.top * k.top * variance.top * x.bottom)

  // Scaled by the square of the other's denominator, the two comparisons have the same left side,
  prove left_j * (k.bottom * k.bottom) == left_k * (j.bottom * j.bottom)

  // and the same right side.
  prove right_j * (k.bottom * k.bottom) == right_k * (j.bottom * j.bottom)

  // And the scaling tips neither the first comparison,
  scaling_keeps_order(left_j, right_j, k.bottom * k.bottom)

  // nor the second.
  scaling_keeps_order(left_k, right_k, j.bottom * j.bottom)
}

spec fn is_outside(line: Line, side: Side, x: Ratio) -> Bool {
  if side is :above { line.position_of(x) is :above } else { line.position_of(x) is :below }
}

proof fn rounding_tips_nothing(line: Line, side: Side, printed: Number, value: Number) {
  spec next = printed.stepped(if side is :above { 1 } else { -1 })

  require value.places <= printed.places
  require not is_outside(line, side, printed.ratio()), is_outside(line, side, next)

  claim is_outside(line, side, value.ratio()) == is_past(value, printed, side)

  number.none_lies_between(printed, value)
  x = value.ratio()
  if side is :above {
    if is_past(value, printed, side) {
      positions_keep_order(line, x, next)
    } else {
      positions_keep_order(line, printed.ratio(), x)
    }
  } else {
    if is_past(value, printed, side) {
      positions_keep_order(line, next, x)
    } else {
      positions_keep_order(line, x, printed.ratio())
    }
  }
}
