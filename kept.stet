// Works out which groups stay in an earlier fold, and refuses earlier folds that can't be kept.

import ./groups { Grouping }

// The numbers are positions of records. A divided group has those of its first record with an
// earlier fold, and then of the first whose earlier fold is another.
pub type BadEarlierFold = no_such_fold(Size) | divided_group(Size, Size)

pub BadEarlierFold is Shown {
  fn text(self) -> Text {
    match self {
      :no_such_fold(record) => "the earlier fold of record {record} doesn't exist"
      :divided_group(first, record) =>
        "records {first} and {record} are in one group, but have different earlier folds"
    }
  }
}

// The first record of a group that has an earlier fold.
type Anchor { record: Size, fold: Size }

// `earlier` has each record's earlier fold. Returns the fold that each group is kept in, if any.
pub fn folds_of_groups(grouping: Grouping, earlier: [Int?], fold_count: Size) -> List<Size?>
    fails BadEarlierFold {
  require earlier.size == grouping.group_of.size

  var anchors = List<Anchor?>.filled(grouping.group_count, none)
  for record, group in grouping.group_of {
    fold = earlier[record] else continue
    if not (0 <= fold < fold_count) { fail :no_such_fold(record) }

    if anchors[group] is some(first) {
      if first.fold != fold { fail :divided_group(first.record, record) }
    } else {
      anchors[group] = Anchor { record, fold }
    }
  }

  anchors.map(anchor => anchor?.fold)
}
