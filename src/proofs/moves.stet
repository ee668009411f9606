// The algebra behind the claims in moves.stet.
part of moves

proof fn within_half_is_the_same_way(a: Ratio, b: Ratio) {
  spec twice = a.minus(b).times(Ratio { top: 2, bottom: 1 })

  require a.bottom > 0, b.bottom > 0

  claim twice.squared().exceeds(a.squared())
    or ((a.top > 0) == (b.top > 0) and (a.top < 0) == (b.top < 0))

  (x, y) = (a.top * b.bottom, b.top * a.bottom)
  limits.scaling_keeps_order(4 * (x - y) * (x - y), x * x, a.bottom * a.bottom)
}

// A count falls short of the exact one if it's on the wrong side of zero, or understates the move.
proof fn falling_short(move: Move, exact: Line, count: Ratio) {
  spec per_variance = Ratio { top: move.variance.ratio().bottom, bottom: move.variance.ratio().top }

  require count.bottom > 0, exact.center.ratio() == Ratio { top: 0, bottom: 1 }
  require exact.square.ratio() == line.signed_square_of(move.amount.ratio()).times(per_variance)

  claim if move.amount.sign() < 0 {
    (exact.position_of(count) is :above) == (count.top > 0 or move.is_understated_by(count))
  } else {
    (exact.position_of(count) is :below) == (count.top < 0 or move.is_understated_by(count))
  }

  claim if count.top == 0 { move.is_understated_by(count) == (move.amount.sign() != 0) }
  claim if move.amount.sign() == 0 { not move.is_understated_by(count) }
}
