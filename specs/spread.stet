// Words for the claims about how the groups are spread over the folds. Everything here is counted
// afresh from `fold_of`, which has each group's fold, and not from the tallies. None of it runs.

import ./counting { amount, amount_at, held, moving, total_in }
import ../groups { Group }
import ../shares { Shares }

// How much more of a label the fold wants, multiplied by the total of the shares.
pub spec fn lack_of(
  groups: [Group],
  shares: Shares,
  fold_of: [Int],
  fold: Int,
  label: Int?,
) -> Int {
  total_in(groups, label) * (shares.of_fold.get(fold) else 0)
    - held(groups, fold_of, fold, label) * shares.total
}

// Every group is in a fold that exists. That's the one that it's kept in, or else one whose share
// isn't 0.
pub spec fn is_complete(groups: [Group], shares: Shares, fold_of: [Int]) -> Bool {
  fold_of.size == groups.size
    and every number, fold in fold_of { may_hold(shares, fold, groups[number]) }
}

pub spec fn may_hold(shares: Shares, fold: Int, group: Group) -> Bool {
  0 <= fold < shares.of_fold.size
    and if group.kept_in is some(kept) { fold == kept } else { shares.of_fold[fold] > 0 }
}

pub spec fn can_be_kept(groups: [Group], shares: Shares) -> Bool {
  every group in groups {
    if group.kept_in is some(fold) { fold < shares.of_fold.size }
  }
}

// Each group's fold before any has its turn. One that isn't kept has the number after the last
// fold's.
pub spec fn kept_folds(groups: [Group], shares: Shares) -> [Int] {
  groups.map(group => if group.kept_in is some(fold) { Int(fold) } else { shares.of_fold.size })
}

// The folds lack just what's still unplaced. A group that is has the number after the last fold's.
pub proof fn lacks_add_up(groups: [Group], shares: Shares, fold_of: [Int], label: Int?) {
  spec count = shares.of_fold.size

  require fold_of.size == groups.size, every fold in fold_of { 0 <= fold <= count }

  claim range_list(0, count).sum(fold => lack_of(groups, shares, fold_of, fold, label))
    == held(groups, fold_of, count, label) * shares.total

  held_adds_up(groups, fold_of, count + 1, label)
  first_lacks(groups, shares, fold_of, count, label)
}

proof fn first_lacks(groups: [Group], shares: Shares, fold_of: [Int], count: Int, label: Int?) {
  require 0 <= count <= shares.of_fold.size
  decreases count

  claim range_list(0, count).sum(fold => lack_of(groups, shares, fold_of, fold, label))
    == total_in(groups, label) * shares.of_fold[..count].sum()
      - range_list(0, count).sum(fold => held(groups, fold_of, fold, label)) * shares.total

  if count > 0 { first_lacks(groups, shares, fold_of, count - 1, label) }
}

pub proof fn held_adds_up(groups: [Group], fold_of: [Int], count: Int, label: Int?) {
  require fold_of.size == groups.size, every fold in fold_of { 0 <= fold < count }

  claim range_list(0, count).sum(fold => held(groups, fold_of, fold, label))
    == total_in(groups, label)

  prove every group in 0..groups.size {
    range_list(0, count).sum(fold => amount_at(groups, fold_of, fold, group, label))
      == amount(groups, group, label)
  } by {
    sum_differs_at(
      range_list(0, count),
      fold_of[group],
      fold => amount_at(groups, fold_of, fold, group, label),
      _ => 0,
    )
  }

  sum_by_rows_or_columns(
    range_list(0, count),
    range_list(0, groups.size),
    (fold, group) => amount_at(groups, fold_of, fold, group, label),
    fold => held(groups, fold_of, fold, label),
    group => amount(groups, group, label),
  )
}

// `after` is `before`, with one group moved to `fold`.
pub proof fn moving_to(groups: [Group], before: [Int], after: [Int], group: Int, fold: Int) {
  require 0 <= group < groups.size,
    before.size == groups.size,
    after == before.with_item_at(group, fold)

  claim every place: Int {
    every label: Int? {
      held(groups, after, place, label)
        == held(groups, before, place, label)
          + (if place == fold { amount(groups, group, label) } else { 0 })
          - (if place == before[group] { amount(groups, group, label) } else { 0 })
    }
  } by {
    moving(groups, before, after, group, place)
  }
}

// While a group of a label is unplaced, some fold wants more of that label.
pub proof fn some_fold_lacks(
  groups: [Group],
  shares: Shares,
  fold_of: [Int],
  group: Int,
  label: Int?,
) {
  require fold_of.size == groups.size, every fold in fold_of { 0 <= fold <= shares.of_fold.size }
  require 0 <= group < groups.size,
    fold_of[group] == shares.of_fold.size,
    amount(groups, group, label) > 0

  claim any fold in 0..shares.of_fold.size { lack_of(groups, shares, fold_of, fold, label) > 0 }

  lacks_add_up(groups, shares, fold_of, label)
  prove held(groups, fold_of, shares.of_fold.size, label) > 0 by {
    moving(groups, fold_of, fold_of.with_item_at(group, -1), group, shares.of_fold.size)
  }
}
