// What a split promises about the balance, in terms of the caller's own records, and the lemmas
// that carry it over from the groups. `label_sets` has each record's labels, `keys` has its group
// key and `fold_of` has its fold. None of this runs.

import ./closeness { are_close, size_limit }
import ./counting { adds_up_by_group, amount, amount_at, examples_in, held, is_example, total_in }
import ../groups { Dataset, Group }
import ../kept { are_kept }
import ./left_out { count_left_out, count_wanting, is_sole_holder, reaches_folds, sole_holders }
import ./rounding { are_rounded, is_simple, is_ungrouped, own_label }
import ../shares { Shares }
import ./spread { lack_of }
import ./trees { are_nested, has_bounds, lies_in, meet }

// With no label, these two count every record.
spec fn total<Label: Key + Copy + Owned>(label_sets: [Set<Label>], label: Label?) -> Int {
  range_list(0, label_sets.size).count(record => is_example(label_sets, record, label))
}

spec fn in_fold<Label: Key + Copy + Owned>(
  label_sets: [Set<Label>],
  fold_of: [Size],
  fold: Int,
  label: Label?,
) -> Int {
  examples_in(fold_of, label_sets, label_sets.size, fold, label)
}

// With no groups and one label on each record, each label's count in each fold is its share rounded
// up or down. With two folds, so is each fold's size. With more, each size is off by fewer records
// than there are folds.
pub spec fn keeps_bounds<Label: Key + Copy + Owned, GroupKey: Key + Copy + Owned>(
  label_sets: [Set<Label>],
  keys: [GroupKey?],
  shares: [Int],
  fold_of: [Size],
) -> Bool {
  if not are_lone(label_sets, keys) { return true }

  every fold in 0..shares.size {
    is_closer_than(
      if shares.size == 2 { 1 } else { shares.size },
      label_sets,
      shares,
      fold_of,
      fold,
      none,
    ) and every label: Label { is_closer_than(1, label_sets, shares, fold_of, fold, label) }
  }
}

spec fn are_lone<Label: Key + Copy + Owned, GroupKey: Key + Copy + Owned>(
  label_sets: [Set<Label>],
  keys: [GroupKey?],
) -> Bool {
  (every labels in label_sets { labels.size == 1 }) and are_ungrouped(keys, label_sets.size)
}

spec fn are_ungrouped<GroupKey: Key + Copy + Owned>(keys: [GroupKey?], count: Int) -> Bool {
  every a in 0..count {
    every b in 0..count { are_together(keys, a, b) == (a == b) }
  }
}

// With two folds, no groups and a tree of labels, each label's count in each fold is its share
// rounded up or down, and so is each fold's size.
pub spec fn rounds_trees<Label: Key + Copy + Owned, GroupKey: Key + Copy + Owned>(
  label_sets: [Set<Label>],
  keys: [GroupKey?],
  shares: [Int],
  fold_of: [Size],
) -> Bool {
  if shares.size != 2 or not are_ungrouped(keys, label_sets.size) or not form_tree(label_sets) {
    return true
  }

  every fold in 0..shares.size {
    is_closer_than(1, label_sets, shares, fold_of, fold, none)
      and every label: Label { is_closer_than(1, label_sets, shares, fold_of, fold, label) }
  }
}

// If two labels share a record, all the records of one have the other too.
spec fn form_tree<Label: Key + Copy + Owned>(label_sets: [Set<Label>]) -> Bool {
  every labels in label_sets {
    every a in labels {
      every b in labels { comes_with(label_sets, a, b) or comes_with(label_sets, b, a) }
    }
  }
}

spec fn comes_with<Label: Key + Copy + Owned>(
  label_sets: [Set<Label>],
  inner: Label,
  outer: Label,
) -> Bool {
  every labels in label_sets {
    if labels.has(inner) { labels.has(outer) }
  }
}

// Whether the fold is fewer than `limit` away from its share.
spec fn is_closer_than<Label: Key + Copy + Owned>(
  limit: Int,
  label_sets: [Set<Label>],
  shares: [Int],
  fold_of: [Size],
  fold: Int,
  label: Label?,
) -> Bool {
  (
    total(label_sets, label) * (shares.get(fold) else 0)
      - in_fold(label_sets, fold_of, fold, label) * shares.sum()
  ).abs() < limit * shares.sum()
}

// The folds that want a whole example of a label all have one, if that many groups have this label
// and no other. With fewer such groups, only as many folds go without as there are groups too few.
// A label whose examples are all in one group is the exception.
pub spec fn has_whole_examples<Label: Key + Copy + Owned, GroupKey: Key + Copy + Owned>(
  label_sets: [Set<Label>],
  keys: [GroupKey?],
  shares: [Int],
  fold_of: [Size],
) -> Bool {
  every label: Label {
    is_reached(label_sets, keys, shares, fold_of, label) or is_in_one_group(label_sets, keys, label)
  }
}

spec fn is_in_one_group<Label: Key + Copy + Owned, GroupKey: Key + Copy + Owned>(
  label_sets: [Set<Label>],
  keys: [GroupKey?],
  label: Label,
) -> Bool {
  every a in 0..label_sets.size {
    every b in 0..label_sets.size {
      if is_example(label_sets, a, label) and is_example(label_sets, b, label) {
        are_together(keys, a, b)
      }
    }
  }
}

spec fn is_reached<Label: Key + Copy + Owned, GroupKey: Key + Copy + Owned>(
  label_sets: [Set<Label>],
  keys: [GroupKey?],
  shares: [Int],
  fold_of: [Size],
  label: Label,
) -> Bool {
  folds = range_list(0, shares.size)
  wanting = folds.count(fold => total(label_sets, label) * shares[fold] >= shares.sum())
  without = folds.count(fold => {
    total(label_sets, label) * shares[fold] >= shares.sum()
      and in_fold(label_sets, fold_of, fold, label) == 0
  })

  without <= max(0, wanting - leaders(label_sets, keys, label).size)
}

// The first example in each of the groups that have this label and no other.
spec fn leaders<Label: Key + Copy + Owned, GroupKey: Key + Copy + Owned>(
  label_sets: [Set<Label>],
  keys: [GroupKey?],
  label: Label,
) -> [Int] {
  range_list(0, label_sets.size).filter(record => is_leader(label_sets, keys, record, label))
}

spec fn is_leader<Label: Key + Copy + Owned, GroupKey: Key + Copy + Owned>(
  label_sets: [Set<Label>],
  keys: [GroupKey?],
  record: Int,
  label: Label,
) -> Bool {
  is_example(label_sets, record, label) and every other, labels in label_sets {
    if are_together(keys, record, other) {
      every own in labels { own == label and record <= other }
    }
  }
}

pub spec fn are_together<GroupKey: Key + Copy + Owned>(keys: [GroupKey?], a: Int, b: Int) -> Bool {
  a == b
    or (0 <= a < keys.size and 0 <= b < keys.size and keys[a] is not none and keys[a] == keys[b])
}

// Every earlier fold exists, and no group has two.
pub spec fn can_keep<GroupKey: Key + Copy + Owned>(
  keys: [GroupKey?],
  earlier: [Int?],
  fold_count: Int,
) -> Bool {
  every a, own in earlier {
    if own is some(fold) {
      0 <= fold < fold_count and every b, other in earlier {
        if are_together(keys, a, b) { other is none or other == fold }
      }
    }
  }
}

// A record that has an earlier fold is in it, and no group is divided. A record is only in a closed
// fold if it or another of its group was there before.
pub spec fn keeps_records<GroupKey: Key + Copy + Owned>(
  keys: [GroupKey?],
  earlier: [Int?],
  shares: [Int],
  fold_of: [Size],
) -> Bool {
  fold_of.size == earlier.size and every a, fold in fold_of {
    (earlier[a] is none or earlier[a] == fold)
      and (every b in 0..fold_of.size {
        if are_together(keys, a, b) { fold_of[b] == fold }
      })
      and ((shares.get(fold) else 0) > 0
        or any b in 0..fold_of.size { are_together(keys, a, b) and earlier[b] == fold })
  }
}

pub proof fn keeping_groups<GroupKey: Key + Copy + Owned>(
  keys: [GroupKey?],
  earlier: [Int?],
  shares: [Int],
  group_of: [Size],
  kept_in: [Size?],
  fold_of_group: [Size],
  fold_of: [Size],
) {
  require group_of.size == earlier.size,
    fold_of.size == earlier.size,
    fold_of_group.size == kept_in.size
  require are_kept(group_of, earlier, kept_in)
  require every a in 0..group_of.size {
    every b in 0..group_of.size { (group_of[a] == group_of[b]) == are_together(keys, a, b) }
  }

  require every record, group in group_of {
    group < kept_in.size and fold_of[record] == fold_of_group[group]
  }

  require every group, fold in fold_of_group {
    if kept_in[group] is some(kept) { fold == kept } else { (shares.get(fold) else 0) > 0 }
  }

  claim keeps_records(keys, earlier, shares, fold_of)
}

// The records are in their groups' folds, and `dataset` describes them.
pub spec fn are_linked<Label: Key + Copy + Owned>(
  dataset: Dataset,
  names: [Label],
  label_sets: [Set<Label>],
  group_of: [Size],
  fold_of_group: [Size],
  fold_of: [Size],
) -> Bool {
  group_of.size == label_sets.size
    and fold_of.size == label_sets.size
    and fold_of_group.size == dataset.groups.size
    and (every record, group in group_of {
      group < dataset.groups.size and fold_of[record] == fold_of_group[group]
    })
    and dataset.describes(group_of, label_sets, names)
}

// Counting a label by its number in the groups gives the same as counting it in the records.
proof fn counts_agree<Label: Key + Copy + Owned>(
  dataset: Dataset,
  names: [Label],
  label_sets: [Set<Label>],
  group_of: [Size],
  fold_of_group: [Size],
  fold_of: [Size],
  number: Int?,
  label: Label?,
) {
  require are_linked(dataset, names, label_sets, group_of, fold_of_group, fold_of)
  require if number is some(at) {
    0 <= at < names.size and identical(label, some(names[at]))
  } else {
    label is none
  }

  claim total_in(dataset.groups, number) == total(label_sets, label)
  claim every fold: Int {
    held<Int>(dataset.groups, fold_of_group, fold, number)
      == in_fold(label_sets, fold_of, fold, label)
  }

  adds_up_by_group(
    group_of,
    label_sets,
    label_sets.size,
    dataset.groups.size,
    label,
    _ => true,
    group => amount(dataset.groups, group, number),
  )
  prove every fold: Int {
    held<Int>(dataset.groups, fold_of_group, fold, number)
      == in_fold(label_sets, fold_of, fold, label)
  } by {
    adds_up_by_group(
      group_of,
      label_sets,
      label_sets.size,
      dataset.groups.size,
      label,
      group => 0 <= group < fold_of_group.size and fold_of_group[group] == fold,
      group => amount_at<Int>(dataset.groups, fold_of_group, fold, group, number),
    )
  }
}

proof fn leaders_are_sole_holders<Label: Key + Copy + Owned, GroupKey: Key + Copy + Owned>(
  dataset: Dataset,
  names: [Label],
  label_sets: [Set<Label>],
  keys: [GroupKey?],
  group_of: [Size],
  number: Int,
) {
  require group_of.size == label_sets.size, every group in group_of { group < dataset.groups.size }
  require dataset.describes(group_of, label_sets, names), 0 <= number < names.size
  require every a in 0..group_of.size {
    every b in 0..group_of.size { (group_of[a] == group_of[b]) == are_together(keys, a, b) }
  }

  claim leaders(label_sets, keys, names[number]).size <= sole_holders(dataset.groups, number).size

  found = leaders(label_sets, keys, names[number])
  prove every record in found {
    0 <= record < group_of.size and is_leader(label_sets, keys, record, names[number])
  }

  prove every record in found { is_sole_holder(dataset.groups, group_of[record], number) } by {
    holds_solely(dataset, names, label_sets, group_of, record, number)
  }

  prove every a in found {
    every b in found {
      if group_of[a] == group_of[b] { a <= b }
    }
  }

  one_for_each_group(dataset.groups, group_of, found, number)
}

proof fn one_for_each_group(groups: [Group], group_of: [Size], records: [Int], label: Int) {
  require records.all_distinct(record => record)
  require every record in records {
    0 <= record < group_of.size and is_sole_holder(groups, group_of[record], label)
  }

  require every a in records {
    every b in records {
      if group_of[a] == group_of[b] { a <= b }
    }
  }

  claim records.size <= sole_holders(groups, label).size

  homes = records.map(record => Int(group_of[record]))

  // No two of the records are in one group, so there are at least as many groups as records.
  prove every j in 0..records.size {
    every i in 0..j { homes[i] != homes[j] }
  }

  prove every home in homes { sole_holders(groups, label).has(home) } by {
    prove range_list(0, groups.size)[home] == home
  }

  pigeonhole(homes, home => home, sole_holders(groups, label))
}

proof fn holds_solely<Label: Key + Copy + Owned>(
  dataset: Dataset,
  names: [Label],
  label_sets: [Set<Label>],
  group_of: [Size],
  record: Int,
  number: Int,
) {
  require group_of.size == label_sets.size,
    0 <= record < group_of.size,
    group_of[record] < dataset.groups.size
  require dataset.describes(group_of, label_sets, names), 0 <= number < names.size
  require is_example(label_sets, record, names[number])
  require every other, labels in label_sets {
    if group_of[other] == group_of[record] {
      every own in labels { own == names[number] }
    }
  }

  claim is_sole_holder(dataset.groups, group_of[record], number)

  group = group_of[record]
  prove examples_in(group_of, label_sets, label_sets.size, group, names[number]) > 0 by {
    prove range_list(0, label_sets.size)[record] == record
  }

  prove amount(dataset.groups, group, number) > 0
  prove every other, _ in dataset.groups[group].examples { other == number } by {
    prove examples_in(group_of, label_sets, label_sets.size, group, names[other]) > 0
    prove names[other] == names[number]
  }
}

// If a group has as many examples as there are, no other group has one.
proof fn has_every_example<Label: Key + Copy + Owned>(
  label_sets: [Set<Label>],
  group_of: [Size],
  group: Int,
  label: Label,
) {
  require group_of.size == label_sets.size
  require examples_in(group_of, label_sets, label_sets.size, group, label)
    >= total(label_sets, label)

  claim every record in 0..label_sets.size {
    if is_example(label_sets, record, label) { group_of[record] == group }
  }
}

pub proof fn gives_whole_examples<Label: Key + Copy + Owned, GroupKey: Key + Copy + Owned>(
  dataset: Dataset,
  names: [Label],
  label_sets: [Set<Label>],
  keys: [GroupKey?],
  group_of: [Size],
  shares: Shares,
  fold_of_group: [Size],
  fold_of: [Size],
) {
  require are_linked(dataset, names, label_sets, group_of, fold_of_group, fold_of)
  require every a in 0..group_of.size {
    every b in 0..group_of.size { (group_of[a] == group_of[b]) == are_together(keys, a, b) }
  }

  require reaches_folds(dataset, shares, fold_of_group)

  claim has_whole_examples(label_sets, keys, shares.of_fold, fold_of)

  prove every number, name in names {
    is_reached(label_sets, keys, shares.of_fold, fold_of, name)
      or is_in_one_group(label_sets, keys, name)
  } by {
    counts_agree(dataset, names, label_sets, group_of, fold_of_group, fold_of, number, name)
    prove every group in 0..dataset.groups.size {
      if amount(dataset.groups, group, number) >= total(label_sets, name) {
        every record in 0..label_sets.size {
          if is_example(label_sets, record, name) { group_of[record] == group }
        }
      }
    } by {
      has_every_example(label_sets, group_of, group, name)
    }

    leaders_are_sole_holders(dataset, names, label_sets, keys, group_of, number)
    prove count_wanting(dataset.groups, shares, number) == range_list(0, shares.of_fold.size)
      .count(fold => total(label_sets, name) * shares.of_fold[fold] >= shares.of_fold.sum())
    prove count_left_out(dataset.groups, shares, fold_of_group, number)
      == range_list(0, shares.of_fold.size).count(
        fold => total(label_sets, name) * shares.of_fold[fold] >= shares.of_fold.sum()
          and in_fold(label_sets, fold_of, fold, name) == 0
      )
  }

  prove every label: Label { names.has(label) or total(label_sets, label) == 0 }
}

proof fn lone_record<Label: Key + Copy + Owned>(
  dataset: Dataset,
  names: [Label],
  label_sets: [Set<Label>],
  group_of: [Size],
  record: Int,
) {
  spec group = group_of[record]
  spec own = own_label(dataset.groups, group)

  require group_of.size == label_sets.size, 0 <= record < group_of.size, group < dataset.groups.size
  require dataset.describes(group_of, label_sets, names), label_sets[record].size == 1
  require every other in 0..group_of.size { (group_of[other] == group) == (other == record) }

  claim amount(dataset.groups, group, none) == 1 and 0 <= own < names.size
  claim every number: Int { amount(dataset.groups, group, number) == Int(number == own) }

  record_alone(dataset, names, label_sets, group_of, record)
  only = label_sets[record].keys()[0]
  if names.find(only) is some(found) { prove amount(dataset.groups, group, own) > 0 }
}

pub proof fn gives_bounds<Label: Key + Copy + Owned, GroupKey: Key + Copy + Owned>(
  dataset: Dataset,
  names: [Label],
  label_sets: [Set<Label>],
  keys: [GroupKey?],
  group_of: [Size],
  shares: Shares,
  fold_of_group: [Size],
  fold_of: [Size],
) {
  require are_linked(dataset, names, label_sets, group_of, fold_of_group, fold_of)
  require every a in 0..group_of.size {
    every b in 0..group_of.size { (group_of[a] == group_of[b]) == are_together(keys, a, b) }
  }

  require if has_bounds(dataset, shares) {
    are_rounded(dataset, shares, fold_of_group) and are_close(dataset.groups, shares, fold_of_group)
  }

  claim keeps_bounds(label_sets, keys, shares.of_fold, fold_of)
  claim rounds_trees(label_sets, keys, shares.of_fold, fold_of)

  if are_lone(label_sets, keys) {
    lone_records(dataset, names, label_sets, group_of)
  } else if shares.of_fold.size == 2
      and are_ungrouped(keys, label_sets.size)
      and form_tree(label_sets) {
    nested_records(dataset, names, label_sets, group_of)
  } else {
    return
  }

  prove has_bounds(dataset, shares)
  counts_agree(dataset, names, label_sets, group_of, fold_of_group, fold_of, none, none)
  prove every number, name in names {
    every fold in 0..shares.of_fold.size {
      is_closer_than(1, label_sets, shares.of_fold, fold_of, fold, name)
    }
  } by {
    counts_agree(dataset, names, label_sets, group_of, fold_of_group, fold_of, number, name)
    prove lack_of(dataset.groups, shares, fold_of_group, fold, number).abs() < shares.total
  }

  prove every label: Label {
    every fold in 0..shares.of_fold.size {
      is_closer_than(1, label_sets, shares.of_fold, fold_of, fold, label)
    }
  } by {
    // A label is either one of those above, or one that no record has and no fold wants.
    if names.find(label) is some(number) {
      prove identical(names[number], label)
    } else {
      unused_label(label_sets, fold_of, fold, label)
    }
  }
}

proof fn lone_records<Label: Key + Copy + Owned>(
  dataset: Dataset,
  names: [Label],
  label_sets: [Set<Label>],
  group_of: [Size],
) {
  require group_of.size == label_sets.size, dataset.describes(group_of, label_sets, names)
  require every labels in label_sets { labels.size == 1 }
  require every a in 0..group_of.size {
    every b in 0..group_of.size { (group_of[a] == group_of[b]) == (a == b) }
  }

  claim is_simple(dataset)

  prove every record, group in group_of {
    if group < dataset.groups.size {
      own = own_label(dataset.groups, group)
      amount(dataset.groups, group, none) == 1
        and 0 <= own < names.size
        and every number: Int { amount(dataset.groups, group, number) == Int(number == own) }
    }
  } by {
    lone_record(dataset, names, label_sets, group_of, record)
  }
}

proof fn nested_records<Label: Key + Copy + Owned>(
  dataset: Dataset,
  names: [Label],
  label_sets: [Set<Label>],
  group_of: [Size],
) {
  spec groups = dataset.groups

  require group_of.size == label_sets.size, dataset.describes(group_of, label_sets, names)
  require form_tree(label_sets)
  require every a in 0..group_of.size {
    every b in 0..group_of.size { (group_of[a] == group_of[b]) == (a == b) }
  }

  claim is_ungrouped(dataset) and are_nested(groups)

  prove every group in 0..groups.size {
    any record in 0..group_of.size { is_alone(groups, group, names, label_sets[record]) }
  } by {
    if group_of.find_where(own => own == group) is some(record) {
      record_alone(dataset, names, label_sets, group_of, record)
    }
  }

  prove every a in 0..names.size {
    every b in 0..names.size {
      if comes_with(label_sets, names[a], names[b]) { lies_in(groups, a, b) }
    }
  }

  prove every a: Int {
    every b: Int {
      if meet(groups, a, b) { lies_in(groups, a, b) or lies_in(groups, b, a) }
    }
  }
}

// The group is one record, which has these labels.
spec fn is_alone<Label: Key + Copy + Owned>(
  groups: [Group],
  group: Int,
  names: [Label],
  labels: Set<Label>,
) -> Bool {
  amount(groups, group, none) == 1 and every number: Int {
    amount(groups, group, number) == Int(0 <= number < names.size and labels.has(names[number]))
  }
}

proof fn record_alone<Label: Key + Copy + Owned>(
  dataset: Dataset,
  names: [Label],
  label_sets: [Set<Label>],
  group_of: [Size],
  record: Int,
) {
  spec group = group_of[record]

  require group_of.size == label_sets.size, 0 <= record < group_of.size, group < dataset.groups.size
  require dataset.describes(group_of, label_sets, names)
  require every other in 0..group_of.size { (group_of[other] == group) == (other == record) }

  claim is_alone(dataset.groups, group, names, label_sets[record])

  prove every label: Label? {
    examples_in(group_of, label_sets, label_sets.size, group, label)
      == Int(is_example(label_sets, record, label))
  }
}

proof fn unused_label<Label: Key + Copy + Owned>(
  label_sets: [Set<Label>],
  fold_of: [Size],
  fold: Int,
  label: Label,
) {
  require every labels in label_sets { not labels.has(label) }

  claim total(label_sets, label) == 0 and in_fold(label_sets, fold_of, fold, label) == 0
}
