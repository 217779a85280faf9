// Gathers records into groups, which are what gets placed. A record that has no group key is a
// group of one. Groups and labels are numbered from 0, in the order that they first appear.

import ./proved_guards { count_one, in_range }
import ./shares { Shares }
import ./specs/counting { adds_up_by_group, amount, examples_in, is_example, replacing, total_in }

pub type Grouping { pub readonly group_of: List<Size>, pub readonly group_count: Size }
  claim every group in @group_of { group < @group_count }
  claim every group in 0..@group_count { @group_of.has(group) }

// `keys` has each record's group key.
pub fn Grouping.new<GroupKey: Key + Copy + Owned>(keys: [GroupKey?]) -> Grouping {
  claim result.group_of.size == keys.size

  // Two records are in one group exactly when they have a key, and it's the same.
  claim every a, key in keys {
    every b in 0..keys.size {
      (result.group_of[a] == result.group_of[b]) == (a == b or (key is not none and key == keys[b]))
    }
  }

  var numbers = Map<GroupKey, Size>(), group_of = List<Size>(), group_count: Size = 0
  for record, key in keys {
    invariant every _, group in numbers { group < group_count }
    invariant every group in group_of { group < group_count }
    invariant every earlier in 0..record {
      if keys[earlier] is some(seen) { numbers.get(seen) == group_of[earlier] }
    }

    invariant every earlier in 0..record {
      every seen, group in numbers {
        if group == group_of[earlier] { keys[earlier] == some(seen) }
      }
    }

    // No two keys share a number, which is what keeps unrelated records apart.
    invariant every first, a in numbers {
      every second, b in numbers {
        if a == b { first == second }
      }
    }

    invariant every a in 0..record {
      every b in 0..record {
        if group_of[a] == group_of[b] { a == b or (keys[a] is not none and keys[a] == keys[b]) }
      }
    }

    group = if key is some(known) { numbers.get_or_insert(known, group_count) } else { group_count }
    group_of.push(group)
    if group == group_count { group_count += 1 }
  }

  Grouping { group_of, group_count }
}

// `examples` says, for the number of each label in the group, how many of its records have it. A
// group that's `kept_in` an earlier fold is counted there, and is never placed or moved.
pub data Group { size: Size, examples: Map<Size, Size>, kept_in: Size? = none }

pub fn Group.is_free(self) -> Bool { @kept_in is none }

// A group weighs as much as its examples of the label that's being placed, or if there's no such
// label, as much as its records.
internal fn Group.weight(self, label: Size?) -> Size {
  proved require if label is some(number) { @examples.has(number) }

  if label is some(number) { @examples[number] } else { @size }
}

// The group's examples of any label, or with no label, its records.
pub fn Group.amount_of(self, label: Size?) -> Size {
  if label is some(number) { @examples.get(number) else 0 } else { @size }
}

// All that placement needs to know of the records. `label_totals` has each label's examples, and
// `in_closed_folds` has the labels that have others there.
pub type Dataset {
  pub readonly groups: List<Group>,
  pub readonly label_totals: List<Size>,
  pub readonly record_count: Size,
  pub readonly in_closed_folds: Set<Size> = Set(),
}
  claim every group in @groups {
    (group.size > 0 or not group.is_free()) and group.has_labels_below(@label_totals.size)
  }
  claim @record_count == total_in(@groups, none)
  claim every label, total in @label_totals { total == total_in(@groups, label) }

pub spec fn Group.has_labels_below(self, limit: Int) -> Bool {
  every label, count in @examples { label < limit and count > 0 }
}

// No group is kept, and the groups have just what their records have, if `names` says which label
// each number stands for.
pub spec fn Dataset.describes<Label: Key + Copy + Owned>(
  self,
  group_of: [Size],
  label_sets: [Set<Label>],
  names: [Label],
) -> Bool {
  names.size == @label_totals.size
    and (every group in @groups { group.is_free() })
    and names.all_distinct(name => name)
    and (every labels in label_sets {
      every label in labels { names.has(label) }
    })
    and every group in 0..@groups.size {
      amount(@groups, group, none)
          == examples_in(group_of, label_sets, label_sets.size, group, none)
        and every number, name in names {
          amount(@groups, group, number)
            == examples_in(group_of, label_sets, label_sets.size, group, name)
        }
    }
}

// `label_sets` has each record's labels.
pub fn Dataset.new<Label: Key + Copy + Owned>(
  grouping: Grouping,
  label_sets: [Set<Label>],
) -> Dataset {
  require label_sets.size == grouping.group_of.size

  claim result.groups.size == grouping.group_count and result.record_count == label_sets.size
  claim every group in result.groups { group.is_free() }
  claim any names: List<Label> { result.describes(grouping.group_of, label_sets, names) }

  var groups = List.filled(grouping.group_count, Group { size: 0, examples: Map() })
  var totals = Map<Label, Size>()
  for record, labels in label_sets {
    invariant groups.size == grouping.group_count
    invariant every group in groups { group.is_free() and group.has_labels_below(totals.size) }
    invariant every earlier in 0..record {
      every label in label_sets[earlier] { totals.has(label) }
    }

    invariant every label: Label {
      (totals.get(label) else 0)
        == range_list(0, record).count(at => is_example(label_sets, at, label))
    }

    invariant every number, group in groups {
      group.size == examples_in(grouping.group_of, label_sets, record, number, none)
    }

    invariant every number, group in groups {
      every label: Label {
        group.examples_of(label, totals)
          == examples_in(grouping.group_of, label_sets, record, number, label)
      }
    }

    spec before = groups
    spec known = totals
    groups[in_range(grouping.group_of[record], groups.size)].add_record(labels, edit totals)

    // A new label's number is one that no group had yet. The next step is slow to find without
    // this.
    prove every label: Label {
      if totals.position(label) is some(number) and number < known.size {
        known.position(label) == number
      }
    } by {
      if totals.position(label) is some(at) and at < known.size {
        prove totals.position(known.key_at(at)) == at
      }
    }

    prove every group in before {
      every label: Label {
        group.examples_of(label, totals) == group.examples_of(label, known)
      }
    }
  }

  proof {
    adds_up_by_group(
      grouping.group_of,
      label_sets,
      label_sets.size,
      groups.size,
      none,
      _ => true,
      group => amount(groups, group, none),
    )
    prove every number in 0..totals.size {
      totals.value_at(number) == total_in(groups, number)
    } by {
      adds_up_by_group(
        grouping.group_of,
        label_sets,
        label_sets.size,
        groups.size,
        totals.key_at(number),
        _ => true,
        group => amount(groups, group, number),
      )
    }

    prove every number, group in groups { group.size > 0 } by {
      if grouping.group_of.find(number) is some(record) {
        prove is_example(label_sets, record, none)
          and range_list(0, label_sets.size)[record] == record
      }
    }
  }

  prove every label: Label { totals.has(label) == totals.keys().has(label) }
  prove every number, name in totals.keys() { totals.position(name) == number }
  dataset = Dataset { groups, label_totals: totals.values(), record_count: label_sets.size }
  prove dataset.describes(grouping.group_of, label_sets, totals.keys())
  dataset
}

// `kept_in` has the fold that each group is kept in, if any. The open folds only share what the
// closed ones don't hold, so a closed fold's groups are emptied, and count toward no total.
internal fn Dataset.keep(edit self, kept_in: [Size?], shares: Shares) {
  proved require kept_in.size == @groups.size and every group in @groups { group.is_free() }
  proved require every kept in kept_in {
    if kept is some(fold) { fold < shares.of_fold.size }
  }

  claim @groups.size == kept_in.size
    and every number, group in @groups { group.kept_in == kept_in[number] }
  claim every number, group in @groups { group.stands_for((old @groups)[number], shares) }

  for number, kept in kept_in {
    invariant @groups.size == kept_in.size and every other, group in @groups {
      group.kept_in == if other < number { kept_in[other] } else { none }
    }

    // Only the groups of closed folds are emptied.
    invariant every other, group in @groups { group.stands_for((old @groups)[other], shares) }

    fold = kept else continue
    @keep_one(number, fold, shares.is_closed(fold))
  }
}

// The group has all that `whole` has, unless it's in a closed fold, and then it has nothing.
spec fn Group.stands_for(self, whole: Group, shares: Shares) -> Bool {
  if @kept_in is some(fold) and shares.of_fold.get(fold) == 0 {
    @size == 0 and @examples.is_empty()
  } else {
    @size == whole.size and identical(@examples, whole.examples)
  }
}

fn Dataset.keep_one(edit self, number: Size, fold: Size, is_closed: Bool) {
  proved require number < @groups.size

  claim @groups.size == old @groups.size and @groups[number].kept_in == fold
  claim every other, group in @groups { other == number or identical(group, (old @groups)[other]) }
  claim if is_closed {
    @groups[number].size == 0 and @groups[number].examples.is_empty()
  } else {
    identical(@groups[number], Group { ..(old @groups)[number], kept_in: fold })
  }

  @groups[number].kept_in = fold
  proof replacing(old @groups, @groups, number)
  if not is_closed { return }

  spec before = @groups
  group = replace(edit @groups[number], Group { size: 0, examples: Map(), kept_in: fold })
  proof replacing(before, @groups, number)
  @record_count -= group.size
  for label, count in group.examples {
    invariant @label_totals.size == old @label_totals.size and every other, total in @label_totals {
      total == total_in(if _rest.has(other) { before } else { @groups }, other)
    }

    @label_totals[label] -= count
    @in_closed_folds.add(label)
  }
}

pub fn Dataset.kept_groups(self) -> List<Size> {
  claim every number in result { number < @groups.size }
  claim every number, group in @groups { result.count_of(number) == Int(not group.is_free()) }

  var kept = List<Size>()
  for number, group in @groups {
    if not group.is_free() { kept.push(number) }
  }

  kept
}

// A label's number is its position in `totals`.
spec fn Group.examples_of<Label: Key + Copy + Owned>(
  self,
  label: Label,
  totals: Map<Label, Size>,
) -> Int {
  if totals.position(label) is some(number) { @examples.get(number) else 0 } else { 0 }
}

fn Group.add_record<Label: Key + Copy + Owned>(
  edit self,
  labels: Set<Label>,
  edit totals: Map<Label, Size>,
) {
  proved require @has_labels_below(totals.size) and @size < 1 << 48
  proved require every label: Label {
    (totals.get(label) else 0) < 1 << 48 and @examples_of(label, totals) < 1 << 48
  }

  claim @size == old @size + 1 and @has_labels_below(totals.size) and @kept_in == old @kept_in
  claim totals.size >= old totals.size
  claim every label: Label {
    if (old totals).has(label) { totals.position(label) == (old totals).position(label) }
  }

  claim every label: Label {
    (totals.get(label) else 0) == ((old totals).get(label) else 0) + Int(labels.has(label))
  }

  claim every label: Label {
    @examples_of(label, totals)
      == (old self).examples_of(label, old totals) + Int(labels.has(label))
  }

  count_one(edit @size)
  for label in labels {
    invariant @has_labels_below(totals.size) and totals.size >= old totals.size
    invariant every other: Label {
      if (old totals).has(other) { totals.position(other) == (old totals).position(other) }
    }

    invariant every other: Label {
      (totals.get(other) else 0)
        == ((old totals).get(other) else 0) + Int(labels.has(other) and not _rest.has(other))
    }

    invariant every other: Label {
      @examples_of(other, totals)
        == (old self).examples_of(other, old totals)
          + Int(labels.has(other) and not _rest.has(other))
    }

    number = totals.position_or_insert(label, 0)
    count_one(edit totals.value_at(number))
    count_one(edit @examples.get_or_insert(number, 0))
  }
}
