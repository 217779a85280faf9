// Words for the claims about how many records and examples some groups have. None of this runs.

import ../groups { Group }

// Like `Group.weight`, but it's 0 for a label that the group lacks. Here and in every claim that
// takes a label that's optional, none stands for all the records.
pub spec fn amount(groups: [Group], number: Int, label: Int?) -> Int {
  claim result >= 0

  group = groups.get(number) else return 0
  if label is some(known) { group.examples.get(known) else 0 } else { group.size }
}

// The group exists, and isn't kept.
pub spec fn is_free(groups: [Group], number: Int) -> Bool {
  groups.get(number) is some(group) and group.kept_in is none
}

pub spec fn total_in(groups: [Group], label: Int?) -> Int {
  claim result >= 0

  range_list(0, groups.size).sum(group => amount(groups, group, label))
}

// How much of a label is in `place`, where `places` says where each group is.
pub spec fn held<Place: Exact + Equal>(
  groups: [Group],
  places: [Place],
  place: Place,
  label: Int?,
) -> Int {
  claim 0 <= result <= total_in(groups, label)

  range_list(0, groups.size).sum(group => amount_at(groups, places, place, group, label))
}

pub spec fn amount_at<Place: Exact + Equal>(
  groups: [Group],
  places: [Place],
  place: Place,
  group: Int,
  label: Int?,
) -> Int {
  if 0 <= group < places.size and places[group] == place { amount(groups, group, label) } else { 0 }
}

// Moving a group takes its amounts from one place to another, and changes nothing else.
pub proof fn moving<Place: Exact + Equal>(
  groups: [Group],
  before: [Place],
  after: [Place],
  group: Int,
  place: Place,
) {
  require 0 <= group < groups.size, before.size == groups.size, after.size == groups.size
  require every other in 0..groups.size { other == group or identical(before[other], after[other]) }

  claim every label: Int? {
    held(groups, after, place, label)
      == held(groups, before, place, label)
        + amount_at(groups, after, place, group, label)
        - amount_at(groups, before, place, group, label)
  }
}

// Replacing a group changes each total by the difference in its amounts.
pub proof fn replacing(before: [Group], after: [Group], group: Int) {
  require 0 <= group < before.size, after.size == before.size
  require every other in 0..before.size { other == group or identical(before[other], after[other]) }

  claim every label: Int? {
    total_in(after, label)
      == total_in(before, label) + amount(after, group, label) - amount(before, group, label)
  } by {
    sum_differs_at(
      range_list(0, before.size),
      group,
      other => amount(before, other, label),
      other => amount(after, other, label),
    )
  }
}

// How many of the first `count` records are in `group` and have `label`.
pub spec fn examples_in<Label: Key + Copy + Owned>(
  group_of: [Size],
  label_sets: [Set<Label>],
  count: Int,
  group: Int,
  label: Label?,
) -> Int {
  claim 0 <= result <= max(count, 0)

  range_list(0, count).count(record => {
    group_of.get(record) is some(own) and own == group and is_example(label_sets, record, label)
  })
}

pub spec fn is_example<Label: Key + Copy + Owned>(
  label_sets: [Set<Label>],
  record: Int,
  label: Label?,
) -> Bool {
  labels = label_sets.get(record) else return false
  if label is some(wanted) { labels.has(wanted) } else { true }
}

// Adding up some groups' examples gives the same as counting the records that are in those groups.
pub proof fn adds_up_by_group<Label: Key + Copy + Owned>(
  group_of: [Size],
  label_sets: [Set<Label>],
  count: Int,
  group_count: Int,
  label: Label?,
  is_chosen: fn(Int) -> Bool,
  examples: fn(Int) -> Int,
) {
  require 0 <= count <= group_of.size, every group in group_of { group < group_count }
  require every group in 0..group_count {
    examples(group)
      == if is_chosen(group) { examples_in(group_of, label_sets, count, group, label) } else { 0 }
  }

  decreases count

  claim range_list(0, group_count).sum(examples) == range_list(0, count)
    .count(record => is_chosen(group_of[record]) and is_example(label_sets, record, label))

  if count > 0 {
    prove every group in 0..group_count {
      examples_in(group_of, label_sets, count, group, label)
        == examples_in(group_of, label_sets, count - 1, group, label)
          + Int(group_of[count - 1] == group and is_example(label_sets, count - 1, label))
    }

    adds_up_by_group(
      group_of,
      label_sets,
      count - 1,
      group_count,
      label,
      is_chosen,
      group => if is_chosen(group) {
        examples_in(group_of, label_sets, count - 1, group, label)
      } else {
        0
      },
    )
    sum_differs_at(
      range_list(0, group_count),
      group_of[count - 1],
      examples,
      group => if is_chosen(group) {
        examples_in(group_of, label_sets, count - 1, group, label)
      } else {
        0
      },
    )
  }
}
