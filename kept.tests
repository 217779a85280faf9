fn kept_in(keys: [Text?], earlier: [Int?]) -> List<Size?> {
  folds_of_groups(Grouping.new(keys), earlier, 2)
}

test "a group is kept in the earlier fold of any of its records" {
  expect kept_in(["ann", "bob", "ann", none, none], [none, none, 1, 0, none]) == [1, none, 0, none]
}

test "records with no group may have different earlier folds" {
  expect kept_in([none, none], [0, 1]) == [0, 1]
}

test "an earlier fold has to exist" {
  fold = each(-1, 2, Int.min_value(), Int.max_value())
  expect kept_in([none, none], [0, fold]) fails :no_such_fold(1)
}

test "a divided group is known by its first record that has an earlier fold" {
  expect kept_in(["ann", "ann", "ann", "ann"], [none, 0, 0, 1]) fails :divided_group(1, 3)
}

test "a refusal is a plain sentence" {
  expect "{BadEarlierFold.no_such_fold(4)}" == "the earlier fold of record 4 doesn't exist"
  expect "{BadEarlierFold.divided_group(1, 3)}"
    == "records 1 and 3 are in one group, but have different earlier folds"
}
