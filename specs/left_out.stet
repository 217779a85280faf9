// Words and lemmas for the rule that a fold which wants a whole example gets one. None of it runs.

import ./counting { amount, held, total_in }
import ../groups { Dataset, Group }
import ../order { Turn, are_turns, turns_for, turns_of }
import ../shares { Shares }
import ./spread { kept_folds, moving_to }

pub spec fn wants_whole(groups: [Group], shares: Shares, fold: Int, label: Int?) -> Bool {
  total_in(groups, label) * (shares.of_fold.get(fold) else 0) >= shares.total
}

pub spec fn is_left_out(
  groups: [Group],
  shares: Shares,
  fold_of: [Int],
  fold: Int,
  label: Int?,
) -> Bool {
  wants_whole(groups, shares, fold, label) and held(groups, fold_of, fold, label) == 0
}

pub spec fn count_wanting(groups: [Group], shares: Shares, label: Int?) -> Int {
  range_list(0, shares.of_fold.size).count(fold => wants_whole(groups, shares, fold, label))
}

pub spec fn count_left_out(groups: [Group], shares: Shares, fold_of: [Int], label: Int?) -> Int {
  range_list(0, shares.of_fold.size)
    .count(fold => is_left_out(groups, shares, fold_of, fold, label))
}

// The label has too few free groups for the folds that want a whole example and keep none.
pub spec fn is_scarce(groups: [Group], shares: Shares, label: Int) -> Bool {
  groups.count(group => group.is_free() and group.examples.has(label))
    < count_left_out(groups, shares, kept_folds(groups, shares), label)
}

// One group has all the examples of the label.
pub spec fn has_one_group(groups: [Group], label: Int) -> Bool {
  any group in 0..groups.size { amount(groups, group, label) >= total_in(groups, label) }
}

// The labels that a rule covers. The very last resort breaks some for a label that has one group.
pub type Scope = all_labels | except_only_groups

// No more folds are left out of a label than before, and unless it's scarce, no others are.
pub spec fn keeps_examples(
  groups: [Group],
  shares: Shares,
  before: [Int],
  after: [Int],
  scope: Scope,
) -> Bool {
  every label: Int {
    keeps_label(groups, shares, before, after, label)
      or (scope == :except_only_groups and has_one_group(groups, label))
  }
}

pub spec fn keeps_label(
  groups: [Group],
  shares: Shares,
  before: [Int],
  after: [Int],
  label: Int,
) -> Bool {
  count_left_out(groups, shares, after, label) <= count_left_out(groups, shares, before, label)
    and every fold in 0..shares.of_fold.size {
      if is_left_out(groups, shares, after, fold, label) {
        is_left_out(groups, shares, before, fold, label) or is_scarce(groups, shares, label)
      }
    }
}

// Each group that has only one label has reached another fold that wants a whole example of it,
// unless they all have one, or it's the label's only group.
pub spec fn reaches_folds(dataset: Dataset, shares: Shares, fold_of: [Int]) -> Bool {
  every label in 0..dataset.label_totals.size {
    has_one_group(dataset.groups, label)
      or count_left_out(dataset.groups, shares, fold_of, label) <= max(
        0,
        count_wanting(dataset.groups, shares, label) - sole_holders(dataset.groups, label).size,
      )
  }
}

// The free groups that have this label and no other, and so can only be placed for it.
pub spec fn sole_holders(groups: [Group], label: Int) -> [Int] {
  range_list(0, groups.size).filter(group => is_sole_holder(groups, group, label))
}

pub spec fn is_sole_holder(groups: [Group], number: Int, label: Int) -> Bool {
  group = groups.get(number) else return false
  group.is_free()
    and group.examples.has(label)
    and every other, _ in group.examples { other == label }
}

// Placing a group leaves no more folds out, and one fewer if it goes to one that was.
pub proof fn placing_lets_in(
  groups: [Group],
  shares: Shares,
  before: [Int],
  after: [Int],
  group: Int,
  fold: Int,
) {
  require 0 <= group < groups.size, before.size == groups.size, before[group] == shares.of_fold.size
  require 0 <= fold < shares.of_fold.size, after == before.with_item_at(group, fold)

  claim every label: Int {
    count_left_out(groups, shares, after, label)
      == count_left_out(groups, shares, before, label)
        - Int(amount(groups, group, label) > 0 and is_left_out(groups, shares, before, fold, label))
  } by {
    moving_to(groups, before, after, group, fold)
    count_differs_at(
      range_list(0, shares.of_fold.size),
      fold,
      other => is_left_out(groups, shares, before, other, label),
      other => is_left_out(groups, shares, after, other, label),
    )
  }
}

// `giver` may be newly left out, but only if `taker` no longer is.
pub proof fn trading_places(
  groups: [Group],
  shares: Shares,
  before: [Int],
  after: [Int],
  label: Int,
  giver: Int,
  taker: Int,
) {
  spec folds = range_list(0, shares.of_fold.size)

  require 0 <= giver < shares.of_fold.size, 0 <= taker < shares.of_fold.size, giver != taker
  require every fold in 0..shares.of_fold.size {
    if fold != giver and is_left_out(groups, shares, after, fold, label) {
      is_left_out(groups, shares, before, fold, label)
    }
  }

  require if is_left_out(groups, shares, after, giver, label) {
    is_left_out(groups, shares, before, giver, label)
      or (is_scarce(groups, shares, label)
        and is_left_out(groups, shares, before, taker, label)
        and not is_left_out(groups, shares, after, taker, label))
  }

  claim keeps_label(groups, shares, before, after, label)

  count_differs_at(
    folds,
    giver,
    fold => is_left_out(groups, shares, after, fold, label),
    fold => fold != giver and is_left_out(groups, shares, after, fold, label),
  )
  count_differs_at(
    folds,
    taker,
    fold => is_left_out(groups, shares, before, fold, label),
    fold => fold != taker and is_left_out(groups, shares, before, fold, label),
  )
}

pub proof fn sole_holders_have_turns(groups: [Group], turns: [Turn], label: Size) {
  require are_turns(turns, groups)

  claim sole_holders(groups, label).size <= turns_for(turns, label)

  own = turns.filter(turn => turn.label == label).map(turn => Int(turn.group))
  prove every group in sole_holders(groups, label) { own.has(group) } by {
    prove turns_of(turns, group) == 1
  }

  pigeonhole(sole_holders(groups, label), group => group, own)
}
