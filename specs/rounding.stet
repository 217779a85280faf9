// Words and lemmas for the bounds that hold with no groups and one label on each record. None of
// this runs.

import ./counting { amount, amount_at, held, is_free, total_in }
import ../groups { Dataset, Group }
import ../shares { Shares }
import ./spread { is_complete, lack_of, lacks_add_up, moving_to }

// Each group is one record, and none is kept.
pub spec fn is_ungrouped(dataset: Dataset) -> Bool {
  every group in 0..dataset.groups.size {
    amount(dataset.groups, group, none) == 1
      and is_free(dataset.groups, group)
      and every label: Int { amount(dataset.groups, group, label) <= 1 }
  }
}

// Each group is one record with one label, and none is kept.
pub spec fn is_simple(dataset: Dataset) -> Bool {
  every group in 0..dataset.groups.size {
    own = own_label(dataset.groups, group)
    amount(dataset.groups, group, none) == 1
      and is_free(dataset.groups, group)
      and 0 <= own < dataset.label_totals.size
      and every label: Int { amount(dataset.groups, group, label) == Int(label == own) }
  }
}

pub spec fn own_label(groups: [Group], number: Int) -> Int {
  group = groups.get(number) else return -1
  if group.examples.is_empty() { -1 } else { group.examples.key_at(0) }
}

// Each label's count in each fold is its share rounded up or down.
pub spec fn are_rounded(dataset: Dataset, shares: Shares, fold_of: [Int]) -> Bool {
  every label in 0..dataset.label_totals.size {
    is_label_rounded(dataset.groups, shares, fold_of, label)
  }
}

pub spec fn is_label_rounded(groups: [Group], shares: Shares, fold_of: [Int], label: Int) -> Bool {
  every fold in 0..shares.of_fold.size {
    -shares.total < lack_of(groups, shares, fold_of, fold, label) < shares.total
  }
}

// No fold has more of a label than its share rounded up, and none has more than its share until
// every fold has its own rounded down.
pub spec fn are_being_rounded(dataset: Dataset, shares: Shares, fold_of: [Int]) -> Bool {
  every label in 0..dataset.label_totals.size {
    every fold in 0..shares.of_fold.size {
      lack = lack_of(dataset.groups, shares, fold_of, fold, label)
      lack > -shares.total
        and if lack < 0 {
          every other in 0..shares.of_fold.size {
            lack_of(dataset.groups, shares, fold_of, other, label) < shares.total
          }
        }
    }
  }
}

// Moving a group of one record changes what two folds lack of its label, and no other label.
proof fn moving_one(
  dataset: Dataset,
  shares: Shares,
  before: [Int],
  after: [Int],
  group: Int,
  fold: Int,
) {
  require 0 <= group < dataset.groups.size,
    before.size == dataset.groups.size,
    after == before.with_item_at(group, fold)

  claim if is_simple(dataset) {
    every label in 0..dataset.label_totals.size {
      every other in 0..shares.of_fold.size {
        was = lack_of(dataset.groups, shares, before, other, label)
        lack_of(dataset.groups, shares, after, other, label)
          == if label != own_label(dataset.groups, group) {
            was
          } else {
            was
              - (if other == fold { shares.total } else { 0 })
              + (if other == before[group] { shares.total } else { 0 })
          }
      }
    }
  }

  moving_to(dataset.groups, before, after, group, fold)
}

pub proof fn placing_keeps_rounding(
  dataset: Dataset,
  shares: Shares,
  before: [Int],
  after: [Int],
  group: Int,
  fold: Int,
) {
  spec own = own_label(dataset.groups, group)

  require 0 <= group < dataset.groups.size,
    before.size == dataset.groups.size,
    after == before.with_item_at(group, fold)
  require before[group] == shares.of_fold.size, 0 <= fold < shares.of_fold.size
  require is_simple(dataset), are_being_rounded(dataset, shares, before)
  require lack_of(dataset.groups, shares, before, fold, own) > 0
  require every other in 0..shares.of_fold.size {
    if lack_of(dataset.groups, shares, before, other, own) >= shares.total {
      lack_of(dataset.groups, shares, before, fold, own) >= shares.total
    }
  }

  claim are_being_rounded(dataset, shares, after)

  moving_one(dataset, shares, before, after, group, fold)
}

// Once every group is placed, the folds' lacks cancel.
pub proof fn lacks_cancel(groups: [Group], shares: Shares, fold_of: [Int], label: Int?) {
  require is_complete(groups, shares, fold_of)

  claim range_list(0, shares.of_fold.size)
      .sum(fold => lack_of(groups, shares, fold_of, fold, label))
    == 0

  lacks_add_up(groups, shares, fold_of, label)
}

pub proof fn placing_all_rounds(dataset: Dataset, shares: Shares, fold_of: [Int]) {
  require is_complete(dataset.groups, shares, fold_of)

  claim if are_being_rounded(dataset, shares, fold_of) { are_rounded(dataset, shares, fold_of) }

  prove every label in 0..dataset.label_totals.size {
    every fold in 0..shares.of_fold.size {
      if lack_of(dataset.groups, shares, fold_of, fold, label) > 0 {
        any other in 0..shares.of_fold.size {
          lack_of(dataset.groups, shares, fold_of, other, label) < 0
        }
      }
    }
  } by {
    lacks_cancel(dataset.groups, shares, fold_of, label)
    some_is_negative(
      shares.of_fold.size,
      other => lack_of(dataset.groups, shares, fold_of, other, label),
      fold,
    )
  }
}

pub proof fn some_is_negative(count: Int, term: fn(Int) -> Int, at: Int) {
  require 0 <= at < count, range_list(0, count).sum(term) < term(at)

  claim any other in 0..count { term(other) < 0 }
}

// Whether the move takes each example from a fold that has too many to one that has too few.
pub spec fn rounds_other_way(
  groups: [Group],
  shares: Shares,
  fold_of: [Int],
  group: Int,
  taker: Int,
) -> Bool {
  giver = fold_of.get(group) else return false
  every label: Int {
    if amount(groups, group, label) > 0 {
      lack_of(groups, shares, fold_of, giver, label) < 0
        and lack_of(groups, shares, fold_of, taker, label) > 0
    }
  }
}
