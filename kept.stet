// Works out which groups stay in an earlier fold, and refuses earlier folds that can't be kept.

import ./groups { Grouping }

// The numbers are positions of records. A divided group has those of its first record with an
// earlier fold, and then of the first whose earlier fold is another.
pub type BadEarlierFold = no_such_fold(Size) | divided_group(Size, Size)

pub BadEarlierFold is Shown {
  fn text(self) -> Text {
    match self {
      :no_such_fold(record) => "the earlier fold of record {record} doesn't exist"
      :divided_group(first, record) =>
        "records {first} and {record} are in one group, but have different earlier folds"
    }
  }
}

// The first record of a group that has an earlier fold.
type Anchor { record: Size, fold: Size }

// The record has no earlier fold, or one that exists and that no record before it in its group
// contradicts.
spec fn is_fine(group_of: [Size], earlier: [Int?], fold_count: Int, record: Int) -> Bool {
  fold = earlier[record] else return true
  0 <= fold < fold_count and every other in 0..record {
    if group_of[other] == group_of[record] { earlier[other] is none or earlier[other] == fold }
  }
}

// The refusal is for the first record that isn't fine, and gives the first reason that applies.
spec fn is_first_fault(
  problem: BadEarlierFold,
  group_of: [Size],
  earlier: [Int?],
  fold_count: Int,
) -> Bool {
  record = match problem {
    :no_such_fold(at) | :divided_group(_, at) => at
  }

  if record >= earlier.size { return false }

  fold = earlier[record] else return false
  exists = 0 <= fold < fold_count
  (every other in 0..record { is_fine(group_of, earlier, fold_count, other) }) and match problem {
    :no_such_fold(_) => not exists
    :divided_group(first, _) => exists
      and first < record
      and group_of[first] == group_of[record]
      and earlier[first] is not none
      and earlier[first] != fold
      and every other in 0..first {
        group_of[other] != group_of[record] or earlier[other] is none
      }
  }
}

// Each group is kept in the earlier fold of its records that have one, and otherwise isn't kept.
pub spec fn are_kept(group_of: [Size], earlier: [Int?], kept_in: [Size?]) -> Bool {
  (every record, group in group_of { earlier[record] is none or earlier[record] == kept_in[group] })
    and every group, kept in kept_in {
      kept is none
        or any record in 0..group_of.size { group_of[record] == group and earlier[record] == kept }
    }
}

// `earlier` has each record's earlier fold. Returns the fold that each group is kept in, if any.
pub fn folds_of_groups(grouping: Grouping, earlier: [Int?], fold_count: Size) -> List<Size?>
    fails BadEarlierFold {
  require earlier.size == grouping.group_of.size

  spec group_of = grouping.group_of
  claim succeeds
    == every record in 0..earlier.size { is_fine(group_of, earlier, fold_count, record) }
  claim if fails problem { is_first_fault(problem, group_of, earlier, fold_count) }
  claim if succeeds {
    result.size == grouping.group_count
      and are_kept(group_of, earlier, result)
      and every kept in result {
        if kept is some(fold) { fold < fold_count }
      }
  }

  var anchors = List<Anchor?>.filled(grouping.group_count, none)
  for record, group in grouping.group_of {
    // So a refusal is always for the first record that has a fault.
    invariant every done in 0..record { is_fine(group_of, earlier, fold_count, done) }
    invariant every done in 0..record {
      if earlier[done] is some(fold) {
        anchors[group_of[done]] is some(first) and first.fold == fold and first.record <= done
      }
    }

    invariant every number, anchor in anchors {
      if anchor is some(first) {
        first.record < record
          and first.fold < fold_count
          and group_of[first.record] == number
          and earlier[first.record] == first.fold
      }
    }

    fold = earlier[record] else continue
    if not (0 <= fold < fold_count) { fail :no_such_fold(record) }

    if anchors[group] is some(first) {
      if first.fold != fold { fail :divided_group(first.record, record) }
    } else {
      anchors[group] = Anchor { record, fold }
    }
  }

  anchors.map(anchor => anchor?.fold)
}
