import random
import ./samples { dataset_of }

fn group_order(groups: [Str], seed: Int) -> List<Size> {
  var rng = random.new(seed)
  turns(dataset_of(groups), edit rng).map(turn => turn.group)
}

fn possible_orders(groups: [Str]) -> Set<List<Size>> {
  Set.of(List.filled_by(50, seed => group_order(groups, seed)))
}

test "a group is placed for its rarest label, and one with no labels is placed last" {
  var rng = random.new(each(0..10))
  expect turns(dataset_of(["-", "a a", "ab"]), edit rng) == [
    Turn { group: 2, label: 1, groups_left: 1 },
    Turn { group: 1, label: 0, groups_left: 1 },
    Turn { group: 0, label: none, groups_left: 1 },
  ]
}

test "a label's rarity counts only the examples that are still unplaced" {
  // At first b has 4 examples and c has 3, but placing a leaves b with 1.
  expect possible_orders(["c c c", "b", "ab b b"]).keys() == [[2, 1, 0]]
}

test "a label's rarity counts records, and not groups" {
  expect group_order(["a a a", "b", "b"], each(0..10)).last() == 0
}

test "groups with more of the label go first, and then those with more records" {
  expect possible_orders(["-", "a", "a - -", "a a", "- -"]).keys() == [[3, 2, 1, 4, 0]]
}

test "the random numbers break ties between labels, and between groups" {
  groups: List<Str> = each(["a", "b"], ["a", "a"], ["-", "-"])
  expect possible_orders(groups).size == 2
}
