// The proportions that the folds should have. They're whole numbers, such as 80 and 20, so that two
// folds' needs can be compared exactly, and a tie is never an accident of rounding.

pub type BadShares = no_folds | negative(Int) | all_zero | too_large

pub BadShares is Shown {
  fn text(self) -> Text {
    match self {
      :no_folds => "there are no shares, and a split needs one for each fold"
      :negative(fold) => "the share of fold {fold} is negative"
      :all_zero => "every share is 0, so no fold can take a record"
      :too_large => "the shares add up to more than an Int can hold"
    }
  }
}

pub type Shares { pub readonly of_fold: List<Int>, pub readonly total: Int }
  claim @of_fold.size > 0 and @total > 0 and @total == @of_fold.sum()
  claim every share in @of_fold { share >= 0 }

pub spec fn are_usable(shares: [Int]) -> Bool {
  (every share in shares { share >= 0 }) and 0 < shares.sum() <= Int.max_value()
}

pub fn Shares.new(shares: [Int]) -> Shares fails BadShares {
  claim succeeds == are_usable(shares)
  claim if succeeds { result.of_fold == shares }

  if shares.is_empty() { fail :no_folds }
  if shares.find_where(share => share < 0) is some(fold) { fail :negative(fold) }

  var total = 0
  for share in shares { total = total.checked_add(share) else fail :too_large }
  if total == 0 { fail :all_zero }

  Shares { of_fold: shares, total }
}

pub fn Shares.fold_count(self) -> Size { @of_fold.size }

// A closed fold only holds the records that are kept in it.
pub fn Shares.is_closed(self, fold: Size) -> Bool {
  require fold < @of_fold.size

  @of_fold[fold] == 0
}

// How many of `count` things a fold would hold if they could be cut into pieces.
pub fn Shares.wanted(self, fold: Size, count: Size) -> F64 {
  require fold < @of_fold.size

  F64(count) * F64(@of_fold[fold]) / F64(@total)
}

// How many more of `count` things a fold wants, if it has `held`. It's multiplied by the total of
// the shares to keep it exact, so compare these, and not what `wanted` returns.
pub fn Shares.shortfall(self, fold: Size, count: Size, held: Size) -> i128 {
  require fold < @of_fold.size

  i128(count) * @of_fold[fold] - i128(held) * @total
}
