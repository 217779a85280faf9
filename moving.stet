// Works out where the records are after a move by hand, and refuses a move that can't be made.

import ./shares { Shares }

// The number is the record's position, or the fold. If both folds are closed, it's the one that the
// record would leave.
pub type BadMove = no_such_record(Int) | no_such_fold(Int) | closed_fold(Size)

pub BadMove is Shown {
  fn text(self) -> Text {
    match self {
      :no_such_record(position) => "there's no record at position {position}"
      :no_such_fold(fold) => "fold {fold} doesn't exist"
      :closed_fold(fold) => "fold {fold} is closed, so no record can enter or leave it"
    }
  }
}

// Returns each record's fold, once `record` and the rest of its group are in `fold`.
internal fn folds_after(
  fold_of: [Size],
  group_of: [Size],
  shares: Shares,
  record: Int,
  fold: Int,
) -> List<Size> fails BadMove {
  require group_of.size == fold_of.size
  proved require every home in fold_of { home < shares.of_fold.size }

  home = fold_of.get(record) else fail :no_such_record(record)
  if not (0 <= fold < shares.fold_count()) { fail :no_such_fold(fold) }
  if fold != home {
    if shares.is_closed(home) { fail :closed_fold(home) }
    if shares.is_closed(fold) { fail :closed_fold(fold) }
  }

  group = group_of[record]
  List.filled_by(fold_of.size, other => if group_of[other] == group {
    fold
  } else {
    fold_of[other]
  })
}
