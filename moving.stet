// Works out where the records are after a move by hand, and refuses a move that can't be made.

import ./shares { Shares }

// The number is the record's position, or the fold. If both folds are closed, it's the one that the
// record would leave.
pub type BadMove = no_such_record(Int) | no_such_fold(Int) | closed_fold(Size)

pub BadMove is Shown {
  fn text(self) -> Text {
    match self {
      :no_such_record(position) => "there's no record at position {position}"
      :no_such_fold(fold) => "fold {fold} doesn't exist"
      :closed_fold(fold) => "fold {fold} is closed, so no record can enter or leave it"
    }
  }
}

// The record and the fold exist, and the record would neither enter nor leave a closed fold.
pub spec fn can_move(fold_of: [Size], shares: [Int], record: Int, fold: Int) -> Bool {
  home = fold_of.get(record) else return false
  0 <= fold < shares.size and (fold == home or (shares.get(home) != 0 and shares[fold] != 0))
}

// The refusal gives the first reason that applies, with the right number.
pub spec fn is_first_reason(
  problem: BadMove,
  fold_of: [Size],
  shares: [Int],
  record: Int,
  fold: Int,
) -> Bool {
  has_record = 0 <= record < fold_of.size
  has_fold = 0 <= fold < shares.size
  match problem {
    :no_such_record(position) => position == record and not has_record
    :no_such_fold(named) => named == fold and has_record and not has_fold
    :closed_fold(closed) => has_record
      and has_fold
      and shares.get(closed) == 0
      and (closed == fold_of[record] or closed == fold)
  }
}

// Returns each record's fold, once `record` and the rest of its group are in `fold`.
internal fn folds_after(
  fold_of: [Size],
  group_of: [Size],
  shares: Shares,
  record: Int,
  fold: Int,
) -> List<Size> fails BadMove {
  require group_of.size == fold_of.size
  proved require every home in fold_of { home < shares.of_fold.size }

  claim succeeds == can_move(fold_of, shares.of_fold, record, fold)
  claim if fails problem {
    is_first_reason(problem, fold_of, shares.of_fold, record, fold)
  }

  claim if succeeds {
    result.size == fold_of.size and every other, place in result {
      place == if group_of[other] == group_of[record] { fold } else { fold_of[other] }
    }
  }

  home = fold_of.get(record) else fail :no_such_record(record)
  if not (0 <= fold < shares.fold_count()) { fail :no_such_fold(fold) }
  if fold != home {
    if shares.is_closed(home) { fail :closed_fold(home) }
    if shares.is_closed(fold) { fail :closed_fold(fold) }
  }

  group = group_of[record]
  List.filled_by(fold_of.size, other => if group_of[other] == group {
    fold
  } else {
    fold_of[other]
  })
}
