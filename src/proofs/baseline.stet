// The algebra behind `add_up` and `estimate`.
part of baseline

proof fn widening_scales_the_sums(values: [Number], places: Int, wider: Int) {
  spec factor = big.power(10, wider - places)

  require places <= wider, every value in values { value.places <= places }

  claim total_of(values, wider) == total_of(values, places) * factor
  claim squares_of(values, wider) == squares_of(values, places) * squared(factor)

  if values.last() is some(last) {
    widening_scales_the_sums(values[..values.size - 1], places, wider)
    number.powers_add(places - last.places, wider - places)
  }
}

proof fn the_sums_give_the_variance(values: [Number], places: Int) {
  spec total = total_of(values, places)
  claim sample_variance_of(values, places).top
    == (squares_of(values, places) * values.size - squared(total)) * values.size

  expanding_the_squares(values, places, values.size, total)
}

// Σ(ax - b)² = a²Σx² - 2abΣx + nb²
proof fn expanding_the_squares(values: [Number], places: Int, a: Int, b: Int) {
  claim values.sum(value => squared(units_of(value, places) * a - b))
    == squared(a) * squares_of(values, places)
      - 2 * a * b * total_of(values, places)
      + values.size * squared(b)

  if values.size > 0 {
    expanding_the_squares(values[..values.size - 1], places, a, b)
  }
}
