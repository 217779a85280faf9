// Words and lemmas for the bounds that hold with two folds, no groups and a tree of labels. None of
// this runs.
//
// Say that a fold has too much of a label, or too many records. The branches below that which it
// doesn't have too much of can't account for that, since the outermost of them share no record. So
// it has a record that's in none of them, and that one can leave with each of them still rounded.

import ./closeness { are_close, is_settled, is_stuck, settled_is_close }
import ./counting { amount, amount_at, held, total_in }
import ../groups { Dataset, Group }
import ./rounding { is_simple, is_ungrouped, lacks_cancel, rounds_other_way }
import ../shares { Shares }
import ./spread { is_complete, lack_of }

pub spec fn is_tree(dataset: Dataset, shares: Shares) -> Bool {
  shares.of_fold.size == 2 and is_ungrouped(dataset) and are_nested(dataset.groups)
}

// If two labels share a group, one lies in the other.
pub spec fn are_nested(groups: [Group]) -> Bool {
  every a: Int {
    every b: Int {
      if meet(groups, a, b) { lies_in(groups, a, b) or lies_in(groups, b, a) }
    }
  }
}

pub spec fn meet(groups: [Group], a: Int, b: Int) -> Bool {
  any group in 0..groups.size {
    amount(groups, group, a) > 0 and amount(groups, group, b) > 0
  }
}

pub spec fn lies_in(groups: [Group], inner: Int, outer: Int?) -> Bool {
  every group in 0..groups.size {
    if amount(groups, group, inner) > 0 { amount(groups, group, outer) > 0 }
  }
}

// Of two labels with as many examples, the one with the lower number counts as the rarer.
pub spec fn is_rarer(groups: [Group], a: Int, b: Int) -> Bool {
  total_in(groups, a) < total_in(groups, b)
    or (total_in(groups, a) == total_in(groups, b) and a < b)
}

pub proof fn rarer_lies_in(dataset: Dataset, a: Int, b: Int) {
  spec groups = dataset.groups

  require is_ungrouped(dataset), are_nested(groups)
  require meet(groups, a, b), total_in(groups, a) <= total_in(groups, b)

  claim lies_in(groups, a, b)
}

pub proof fn two_lacks_cancel(groups: [Group], shares: Shares, fold_of: [Int]) {
  require is_complete(groups, shares, fold_of)

  claim every label: Int? {
    if shares.of_fold.size == 2 {
      lack_of(groups, shares, fold_of, 0, label) + lack_of(groups, shares, fold_of, 1, label) == 0
    }
  } by {
    lacks_cancel(groups, shares, fold_of, label)
  }
}

// The group has a label within `outer` that its fold doesn't have too much of.
pub spec fn is_pinned(
  dataset: Dataset,
  shares: Shares,
  fold_of: [Int],
  group: Int,
  outer: Int?,
) -> Bool {
  fold = fold_of.get(group) else return false
  any label in 0..dataset.label_totals.size {
    amount(dataset.groups, group, label) > 0
      and lies_in(dataset.groups, label, outer)
      and lack_of(dataset.groups, shares, fold_of, fold, label) >= 0
  }
}

// A fold doesn't have too much of a label if all its examples there are pinned.
pub proof fn pinned_are_wanted(
  dataset: Dataset,
  shares: Shares,
  fold_of: [Int],
  fold: Int,
  outer: Int?,
) {
  spec groups = dataset.groups

  require is_tree(dataset, shares), fold_of.size == groups.size, 0 <= fold < 2
  require every group in 0..groups.size {
    if fold_of[group] == fold and amount(groups, group, outer) > 0 {
      is_pinned(dataset, shares, fold_of, group, outer)
    }
  }

  claim lack_of(groups, shares, fold_of, fold, outer) >= 0

  members = range_list(0, groups.size).map(group => amount(groups, group, outer) > 0)
  branches_add_up(dataset, shares, fold_of, fold, members, dataset.label_totals.size)
  pulls_add_up(dataset, shares, fold_of, fold, outer, groups.size)
}

// What a group of one record adds to the fold's lack of each of its labels.
spec fn pull(shares: Shares, fold_of: [Int], fold: Int, group: Int) -> Int {
  (shares.of_fold.get(fold) else 0) - if fold_of.get(group) == fold { shares.total } else { 0 }
}

proof fn pulls_add_up(
  dataset: Dataset,
  shares: Shares,
  fold_of: [Int],
  fold: Int,
  label: Int?,
  count: Int,
) {
  spec groups = dataset.groups

  require is_ungrouped(dataset), 0 <= count <= groups.size
  decreases count

  claim range_list(0, count).sum(group => {
    if amount(groups, group, label) > 0 { pull(shares, fold_of, fold, group) } else { 0 }
  })
    == range_list(0, count).sum(group => amount(groups, group, label))
        * (shares.of_fold.get(fold) else 0)
      - range_list(0, count).sum(group => amount_at(groups, fold_of, fold, group, label))
        * shares.total

  if count > 0 {
    prove amount(groups, count - 1, label) <= 1
    pulls_add_up(dataset, shares, fold_of, fold, label, count - 1)
  }
}

// `members` says of each group whether it's one.
spec fn is_among(groups: [Group], label: Int, members: [Bool]) -> Bool {
  every group, is_member in members { is_member or amount(groups, group, label) == 0 }
}

spec fn is_wanted_branch(
  groups: [Group],
  shares: Shares,
  fold_of: [Int],
  fold: Int,
  members: [Bool],
  label: Int,
) -> Bool {
  is_among(groups, label, members) and lack_of(groups, shares, fold_of, fold, label) >= 0
}

// The fold doesn't have too many `members`, if each that it has is in a wanted branch whose label
// is below `count`. Each step takes out the last such branch, unless it lies in another.
proof fn branches_add_up(
  dataset: Dataset,
  shares: Shares,
  fold_of: [Int],
  fold: Int,
  members: [Bool],
  count: Int,
) {
  spec groups = dataset.groups

  require is_ungrouped(dataset), are_nested(groups), 0 <= count <= dataset.label_totals.size
  require fold_of.size == groups.size, members.size == groups.size
  require every group in 0..groups.size {
    if members[group] and fold_of[group] == fold {
      any label in 0..count {
        amount(groups, group, label) > 0
          and is_wanted_branch(groups, shares, fold_of, fold, members, label)
      }
    }
  }

  decreases count

  claim range_list(0, groups.size)
      .sum(group => if members.get(group) == true { pull(shares, fold_of, fold, group) } else { 0 })
    >= 0

  if count == 0 { return }

  last = count - 1
  if not is_wanted_branch(groups, shares, fold_of, fold, members, last) or any label in 0..last {
    lies_in(groups, last, label) and is_wanted_branch(groups, shares, fold_of, fold, members, label)
  } {
    branches_add_up(dataset, shares, fold_of, fold, members, last)
    return
  }

  rest =
    range_list(0, groups.size).map(group => members[group] and amount(groups, group, last) == 0)

  // A branch that has one of the rest neither lies in the last nor holds it, so they don't meet.
  prove every group in 0..groups.size {
    every label in 0..last {
      if rest[group]
          and amount(groups, group, label) > 0
          and is_wanted_branch(groups, shares, fold_of, fold, members, label) {
        not meet(groups, label, last)
      }
    }
  }

  branches_add_up(dataset, shares, fold_of, fold, rest, last)
  pulls_add_up(dataset, shares, fold_of, fold, last, groups.size)
  sums_add(
    groups.size,
    group => if members.get(group) == true { pull(shares, fold_of, fold, group) } else { 0 },
    group => if rest.get(group) == true { pull(shares, fold_of, fold, group) } else { 0 },
    group => if amount(groups, group, last) > 0 { pull(shares, fold_of, fold, group) } else { 0 },
  )
}

proof fn sums_add(count: Int, both: fn(Int) -> Int, one: fn(Int) -> Int, other: fn(Int) -> Int) {
  require every at in 0..count { both(at) == one(at) + other(at) }

  claim range_list(0, count).sum(both)
    == range_list(0, count).sum(one) + range_list(0, count).sum(other)
}

// The two kinds of input whose counts have proved bounds.
pub spec fn has_bounds(dataset: Dataset, shares: Shares) -> Bool {
  claim if result { is_ungrouped(dataset) }

  is_simple(dataset) or is_tree(dataset, shares)
}

pub proof fn settling(dataset: Dataset, shares: Shares, fold_of: [Int]) {
  spec groups = dataset.groups

  require has_bounds(dataset, shares)
  require is_complete(groups, shares, fold_of), is_settled(groups, shares, fold_of)

  claim are_close(groups, shares, fold_of)

  if is_simple(dataset) {
    settled_is_close(dataset, shares, fold_of)
  } else {
    // Neither fold is a whole record over its share, so neither is one under.
    two_lacks_cancel(groups, shares, fold_of)
    settled_is_not_over(dataset, shares, fold_of, 0)
    settled_is_not_over(dataset, shares, fold_of, 1)  // The same goes for the other fold.
  }
}

proof fn settled_is_not_over(dataset: Dataset, shares: Shares, fold_of: [Int], fold: Int) {
  spec groups = dataset.groups

  require is_tree(dataset, shares), 0 <= fold < 2
  require is_complete(groups, shares, fold_of), is_settled(groups, shares, fold_of)

  claim lack_of(groups, shares, fold_of, fold, none) > -shares.total

  if lack_of(groups, shares, fold_of, fold, none) > -shares.total { return }

  two_lacks_cancel(groups, shares, fold_of)
  prove lack_of(groups, shares, fold_of, 1 - fold, none) >= shares.total
  prove every group in 0..groups.size {
    if fold_of[group] == fold { is_pinned(dataset, shares, fold_of, group, none) }
  } by {
    prove not rounds_other_way(groups, shares, fold_of, group, 1 - fold)
  }

  pinned_are_wanted(dataset, shares, fold_of, fold, none)
}
