// The algebra behind `positions_keep_order` and `Line.round`.
part of line

proof fn shifting_keeps_order(x: Ratio, y: Ratio, center: Ratio) {
  require x.bottom > 0, y.bottom > 0, center.bottom > 0
  claim x.minus(center).exceeds(y.minus(center)) == x.exceeds(y)

  (a, b) = (x.minus(center), y.minus(center))

  // The shift only scales the difference of the cross products, and by a square.
  prove a.top * b.bottom - b.top * a.bottom
    == (x.top * y.bottom - y.top * x.bottom) * (center.bottom * center.bottom)
}

proof fn signed_squares_keep_order(x: Ratio, y: Ratio) {
  require x.bottom > 0, y.bottom > 0
  claim signed_square_of(x).exceeds(signed_square_of(y)) == x.exceeds(y)

  (a, b) = (x.top * y.bottom, y.top * x.bottom)
  whole_squares_keep_order(a, b)
}

proof fn whole_squares_keep_order(a: Int, b: Int) {
  claim ((if a < 0 { -(a * a) } else { a * a }) > (if b < 0 { -(b * b) } else { b * b })) == (a > b)
}

proof fn raising_a_line(line: Line, raised: Line, lift: Ratio, x: Ratio) {
  require raised.square == line.square,
    raised.center.ratio() == line.center.ratio().minus(lift.negated())
  claim raised.position_of(x) == line.position_of(x.minus(lift))
}
