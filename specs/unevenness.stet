// A measure of how far the folds are from their shares, for the proof that evening them out ends.

import ../shares { Shares }
import ../tallies { Tally }

// The sum of the squares of the folds' shortfalls.
pub spec fn unevenness(tally: Tally, shares: Shares) -> Int {
  claim result >= 0

  range_list(0, shares.of_fold.size).sum(fold => square(tally.lack(shares, fold)))
}

spec fn square(n: Int) -> Int {
  claim result >= 0

  n * n
}

// Passing less than the gap between two folds, to the one that lacks more, makes them more even.
pub proof fn passing_evens(before: Tally, after: Tally, shares: Shares, giver: Int, taker: Int) {
  spec folds = range_list(0, shares.of_fold.size)
  spec passed = after.lack(shares, giver) - before.lack(shares, giver)

  require 0 <= giver < shares.of_fold.size, 0 <= taker < shares.of_fold.size
  require 0 < passed < before.lack(shares, taker) - before.lack(shares, giver)
  require after.lack(shares, taker) == before.lack(shares, taker) - passed
  require every fold in 0..shares.of_fold.size {
    fold == giver or fold == taker or after.lack(shares, fold) == before.lack(shares, fold)
  }

  claim unevenness(after, shares) < unevenness(before, shares)

  closer_squares(before.lack(shares, giver), before.lack(shares, taker), passed)
  sum_differs_at(
    folds,
    giver,
    fold => square(before.lack(shares, fold)),
    fold => square((if fold == giver { after } else { before }).lack(shares, fold)),
  )

  sum_differs_at(
    folds,
    taker,
    fold => square(after.lack(shares, fold)),
    fold => square((if fold == giver { after } else { before }).lack(shares, fold)),
  )
}

proof fn closer_squares(low: Int, high: Int, step: Int) {
  require 0 < step < high - low

  claim square(low + step) + square(high - step) < square(low) + square(high)
}
