// How far the whole mold has moved, going by the cavities that `status` judged.
import ./fraction { Fraction }
import ./status { Standings }

// Of two cavities, there's no telling which one moved.
const fewest_for_mold_move = 3

// Whether it's zero, or else more than half of the amounts go at least that far, the same way.
pub spec fn has_majority(amount: Fraction, amounts: [Fraction]) -> Bool {
  reach = amount.ratio()
  if reach.top > 0 {
    2 * amounts.count(each => not reach.exceeds(each.ratio())) > amounts.size
  } else {
    reach.top == 0 or 2 * amounts.count(each => not each.ratio().exceeds(reach)) > amounts.size
  }
}

// Whether comparing any two of the amounts finishes. It does, unless memory runs out, but nothing
// proves that of multiplying big numbers, and a sort is only known to sort if it does.
pub spec fn comparisons_return(amounts: [Fraction]) -> Bool {
  every a in amounts {
    every b in amounts { a.compare(b) returns _ }
  }
}

// The middle one of the judged cavities' moves, or none if there are too few of them.
pub fn mold_move(standings: Standings) -> Fraction? {
  spec judged = standings.filter_map((_, each) => {
    if each.verdict is :judged(_, recent) { recent.move.amount } else { none }
  })

  claim result == if judged.size < 3 { none } else { middle_toward_zero(judged) }

  // The mold is never said to have moved further than most of its judged cavities have. The proof
  // has to suppose that the comparisons return, so the same rule is also tested without that.
  claim if result is some(amount) and comparisons_return(judged) { has_majority(amount, judged) }

  tested claim if result is some(amount) { has_majority(amount, judged) }

  amounts = standings.filter_map((_, each) => each.recent()?.move.amount)
  if amounts.size < fewest_for_mold_move { none } else { middle_toward_zero(amounts) }
}

// Of an even count, it's whichever of the middle two is nearer zero, or zero if they go opposite
// ways. Their mean would let half of the amounts speak for them all.
pub fn middle_toward_zero(amounts: [Fraction]) -> Fraction {
  spec order = ascending(amounts)
  spec half = amounts.size / 2
  require amounts.size > 0
  claim if amounts.size % 2 == 1 {
    result == order[half]
  } else if order[half - 1].sign() > 0 {
    result == order[half - 1]
  } else if order[half].sign() < 0 {
    result == order[half]
  } else {
    result.sign() == 0
  }

  claim if comparisons_return(amounts) { has_majority(result, amounts) }

  sorted = ascending(amounts)
  middle = sorted.size / 2
  if sorted.size % 2 == 1 { return sorted[middle] }
  (low, high) = (sorted[middle - 1], sorted[middle])
  if low.sign() > 0 { low } else if high.sign() < 0 { high } else { Fraction.of(0) }
}

pub spec fn is_ascending(amounts: [Fraction]) -> Bool {
  every later in 0..amounts.size {
    every earlier in 0..later { not amounts[earlier].ratio().exceeds(amounts[later].ratio()) }
  }
}

pub fn ascending(amounts: [Fraction]) -> List<Fraction> {
  claim is_permutation(result, amounts) and result.size == amounts.size

  // As in `mold_move`, what's only proved with a condition is also tested without it.
  claim if comparisons_return(amounts) { is_ascending(result) }
  tested claim is_ascending(result)

  proof fractions_can_be_sorted(amounts)
  var sorted = amounts.list()
  sorted.sort_with((a, b) => a.compare(b) < 0)
  sorted
}

proof fn fractions_can_be_sorted(amounts: [Fraction]) {
  claim every a in amounts {
    every b in amounts {
      every c in amounts {
        not c.ratio().exceeds(a.ratio())
          or c.ratio().exceeds(b.ratio())
          or b.ratio().exceeds(a.ratio())
      }
    }
  }
}
