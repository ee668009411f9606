import ./helpers { number, numbers }
import ./status { standings_for }

test "the mold's move takes three judged cavities, and one worn one doesn't shift it" {
  two = "5,A,0\n6,A,0\n5,B,900\n6,B,900\n5,C,9\n6,C,9\n5,D,0.25\n"
  expect mold_move(standings_for(two)) is none
  expect mold_move(standings_for(two + "6,D,0.25\n"))?.compare(Fraction.of(1, 4)) == 0
}

test "an odd count has one middle, and an even one is as near zero as its middle two allow" {
  (amounts, middle) = each(
    ("9 -1 0.50", "0.5"),
    ("9 -1 2 0.5", "0.5"),
    ("-9 1 -2 -0.5", "-0.5"),
    ("9 -1 2 -0.5", "0"),
    ("-2 0 -2 0", "0"),
    ("1.0 7 1 1.00", "1"),
  )
  found = middle_toward_zero(numbers(amounts).map(amount => amount.fraction()))
  expect found.compare(number(middle).fraction()) == 0
}
