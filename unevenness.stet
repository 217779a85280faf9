// A measure of how far the folds are from their shares, for the proof that evening them out ends.

import ./shares { Shares }
import ./tallies { Tally }

// The sum of the squares of the folds' shortfalls.
pub spec fn unevenness(tally: Tally, shares: Shares) -> Int {
  claim result >= 0

  range_list(0, shares.of_fold.size).sum(fold => square(lack(tally, shares, fold)))
}

// Like `Tally.shortfall`, but it has a value for any fold, as a measure must.
pub spec fn lack(tally: Tally, shares: Shares, fold: Int) -> Int {
  tally.total * (shares.of_fold.get(fold) else 0) - (tally.placed.get(fold) else 0) * shares.total
}

spec fn square(n: Int) -> Int {
  claim result >= 0

  n * n
}

// Passing less than the gap between two folds, to the one that lacks more, makes them more even.
pub proof fn passing_evens(before: Tally, after: Tally, shares: Shares, giver: Int, taker: Int) {
  spec folds = range_list(0, shares.of_fold.size)
  spec passed = lack(after, shares, giver) - lack(before, shares, giver)

  require 0 <= giver < shares.of_fold.size, 0 <= taker < shares.of_fold.size
  require 0 < passed < lack(before, shares, taker) - lack(before, shares, giver)
  require lack(after, shares, taker) == lack(before, shares, taker) - passed
  require every fold in 0..shares.of_fold.size {
    fold == giver or fold == taker or lack(after, shares, fold) == lack(before, shares, fold)
  }

  claim unevenness(after, shares) < unevenness(before, shares)

  closer_squares(lack(before, shares, giver), lack(before, shares, taker), passed)
  sum_differs_at(
    folds,
    giver,
    fold => square(lack(before, shares, fold)),
    fold => square(lack(if fold == giver { after } else { before }, shares, fold)),
  )

  sum_differs_at(
    folds,
    taker,
    fold => square(lack(after, shares, fold)),
    fold => square(lack(if fold == giver { after } else { before }, shares, fold)),
  )
}

proof fn closer_squares(low: Int, high: Int, step: Int) {
  require 0 < step < high - low

  claim square(low + step) + square(high - step) < square(low) + square(high)
}
