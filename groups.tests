test "records share a group only if they have the same key" {
  grouping = Grouping.new<Text>(["ann", none, "bob", "ann", none])
  expect grouping.group_of == [0, 1, 2, 0, 3]
  expect grouping.group_count == 4
}

test "a group weighs as much as its records and their labels" {
  grouping = Grouping.new<Int>([7, none, 7, 7])
  labels: List<List<Text>> = [["cat"], ["dog"], ["dog", "cat"], []]
  dataset = Dataset.new(grouping, labels.map(names => Set.of(names)))

  expect dataset.record_count == 4
  expect dataset.label_totals == [2, 2]
  expect dataset.groups == [
    Group { size: 3, examples: Map.of_pairs([(0, 2), (1, 1)]) },
    Group { size: 1, examples: Map.of_pairs([(1, 1)]) },
  ]
}

type Owner = ann | bob | cy

test "unrelated records are never put in one group" (keys: List<Owner?>) {
  group_of = Grouping.new(keys).group_of
  for a, key in keys {
    for b in 0..a {
      expect (group_of[a] == group_of[b]) == (key is not none and key == keys[b])
    }
  }
}
