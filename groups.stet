// Gathers records into groups, which are what gets placed. A record that has no group key is a
// group of one. Groups and labels are numbered from 0, in the order that they first appear.

pub type Grouping { pub readonly group_of: List<Size>, pub readonly group_count: Size }
  claim every group in @group_of { group < @group_count }

// `keys` has each record's group key.
pub fn Grouping.new<GroupKey: Key + Copy + Owned>(keys: [GroupKey?]) -> Grouping {
  claim result.group_of.size == keys.size

  // Two records are in one group exactly when they have a key, and it's the same.
  claim every a, key in keys {
    every b in 0..keys.size {
      (result.group_of[a] == result.group_of[b]) == (a == b or (key is not none and key == keys[b]))
    }
  }

  // No group is empty.
  claim every group in 0..result.group_count { result.group_of.has(group) }

  var numbers = Map<GroupKey, Size>(), group_of = List<Size>(), group_count: Size = 0
  for record, key in keys {
    invariant every _, group in numbers { group < group_count }
    invariant every group in group_of { group < group_count }
    invariant every group in 0..group_count { group_of.has(group) }
    invariant every earlier in 0..record {
      if keys[earlier] is some(seen) { numbers.get(seen) == group_of[earlier] }
    }

    invariant every earlier in 0..record {
      every seen, group in numbers {
        if group == group_of[earlier] { keys[earlier] == some(seen) }
      }
    }

    invariant every first, a in numbers {
      every second, b in numbers {
        if a == b { first == second }
      }
    }

    invariant every a in 0..record {
      every b in 0..record {
        if group_of[a] == group_of[b] { a == b or (keys[a] is not none and keys[a] == keys[b]) }
      }
    }

    group = if key is some(known) { numbers.get_or_insert(known, group_count) } else { group_count }
    group_of.push(group)
    if group == group_count { group_count += 1 }
  }

  Grouping { group_of, group_count }
}

// `examples` says, for the number of each label in the group, how many of its records have it.
pub data Group { size: Size, examples: Map<Size, Size> }

// A group weighs as much as its examples of the label that's being placed, or if there's no such
// label, as much as its records.
pub fn Group.weight(self, label: Size?) -> Size {
  if label is some(number) { @examples[number] } else { @size }
}

// All that placement needs to know of the records. `label_totals` has each label's examples.
pub data Dataset { groups: List<Group>, label_totals: List<Size>, record_count: Size }

// `label_sets` has each record's labels.
pub fn Dataset.new<Label: Key + Copy + Owned>(
  grouping: Grouping,
  label_sets: [Set<Label>],
) -> Dataset {
  require label_sets.size == grouping.group_of.size

  claim result.groups.size == grouping.group_count

  var groups = List.filled(grouping.group_count, Group { size: 0, examples: Map() })
  var totals = Map<Label, Size>()
  for record, labels in label_sets {
    edit group = groups[grouping.group_of[record]]
    group.size += 1
    for label in labels {
      number = totals.position_or_insert(label, 0)
      totals.value_at(number) += 1
      group.examples.get_or_insert(number, 0) += 1
    }
  }

  Dataset { groups, label_totals: totals.values(), record_count: label_sets.size }
}
