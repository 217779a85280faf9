import random
import ./order
import ./samples { dataset_of }

// Evens out groups that start in the folds `start`, and returns where they end.
fn evened(groups: [Str], start: [Size], of_fold: [Int]) -> List<Size> {
  dataset = dataset_of(groups)
  shares = Shares.new(of_fold)
  var tallies = Tallies.new(dataset, shares), rng = random.new(each(0..10))
  for group, fold in start { tallies.add(dataset.groups[group], fold) }
  even_out(dataset, order.turns(dataset, edit rng), shares, tallies, start)
}

test "a rare label isn't disturbed if a commoner one can even the sizes" {
  folds = evened(["a", "b", "b", "b", "b"], [0; 5], [80, 20])
  expect folds[0] == 0 and folds.count(fold => fold == 1) == 1
}

test "an exchange that costs no label anything goes before one that does" {
  // Fold 1 wants 0.25 of the b and has it all, and wants 0.75 of the a and has one.
  expect evened(["b", "a", "a", "a"], [1, 0, 0, 1], [3, 1]) == [0, 0, 0, 1]
}

test "a fold's only group of a label can be exchanged for a smaller one" {
  folds = evened(["a - - -", "a", "b - - -", "b"], [0, 1, 0, 1], [1, 1])
  expect folds == [0, 1, 1, 0] or folds == [1, 0, 0, 1]
}

test "a label doesn't pay for a gap that's less than two of its groups" {
  expect evened(["a - -", "b - -"], [0, 0], [2, 1]) == [0, 0]
}

test "a fold that wants a whole example keeps its only one" {
  expect evened(["a a", "b b", "c c", "d d"], [0; 4], [1, 1]) == [0, 0, 0, 0]
}

test "a fold whose share is 0 takes nothing, however full the others are" {
  expect evened(["a a a a a a", "-"], [0, 0], [1, 0, 1]) == [0, 2]
}
